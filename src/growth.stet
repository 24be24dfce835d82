// Pairs a planting with its sensors, and totals what they've measured since it was sown.
import zone { Zone }
import ./fraction { Fraction }
import ./nights { nights }
import ./plan { Need, Planting }
import ./readings { Channel, Quantity, Readings, unnamed_sensor }
import ./series { Instant, Series, Span, ms_per_day }

pub data Source { channel: Channel, series: read Series }

// `span` runs from the sowing to the newest reading of any sensor.
pub type Growth {
  pub readonly planting: read Planting,
  pub readonly span: Span,
  pub readonly temperature: Source,
  pub readonly light: Source,
  clocks: read Zone,
}
  claim @span.start == @planting.sown

// Nothing is known of a quantity that no sensor reports, so all of its time is one gap.
const no_readings = Series { points: [], gap_limit: 1 }

table plan_key(quantity: Quantity) -> Str {
  :temperature => "sensor"
  :light       => "light sensor"
}

// The planting should take this quantity from this sensor. That's the one that it names, or else
// its thermometer, or else the only one there is.
spec fn should_follow(
  planting: Planting,
  quantity: Quantity,
  readings: Readings,
  sensor: Str,
) -> Bool {
  named = if quantity == :light { planting.light_sensor } else { planting.sensor }
  if named is some(name) { return sensor == name and readings.has(name, quantity) }
  (is_thermometer(planting, readings, sensor) and readings.has(sensor, quantity))
    or has_no_other(readings, quantity, sensor)
}

spec fn is_thermometer(planting: Planting, readings: Readings, sensor: Str) -> Bool {
  if planting.sensor is some(name) { return sensor == name }
  readings.has(sensor, :temperature) and has_no_other(readings, :temperature, sensor)
}

spec fn has_no_other(readings: Readings, quantity: Quantity, sensor: Str) -> Bool {
  every channel, _ in readings.channels { channel.quantity != quantity or channel.sensor == sensor }
}

spec fn has_none_to_follow(planting: Planting, quantity: Quantity, readings: Readings) -> Bool {
  every sensor: Text { not should_follow(planting, quantity, readings, sensor) }
}

// This has the readings of the sensor that the planting should follow, and no others.
spec fn Source.is_for(self, planting: Planting, quantity: Quantity, readings: Readings) -> Bool {
  @channel.quantity == quantity
    and should_follow(planting, quantity, readings, @channel.sensor)
    and if readings.channels.get(@channel) is some(series) {
      @series == series
    } else {
      @series.points.size == 0
    }
}

fn thermometer(planting: Planting, readings: Readings) -> Text? {
  claim every sensor: Text {
    (result == sensor) == is_thermometer(planting, readings, sensor)
  }

  if planting.sensor is some(name) { return name }
  if readings.sensors(:temperature) is [only_sensor] { only_sensor } else { none }
}

fn choose_sensor(planting: Planting, quantity: Quantity, readings: Readings) -> Text {
  claim if succeeds { should_follow(planting, quantity, readings, result) }
  claim if fails { has_none_to_follow(planting, quantity, readings) }

  sensors = readings.sensors(quantity)
  named = match quantity {
    :temperature => planting.sensor
    :light => planting.light_sensor
  }

  if named is some(name) {
    if sensors.has(name) { return name }
    fail planting.place.mistake("there are no {quantity.name} readings from '{name}'")
  }

  if thermometer(planting, readings) is some(name) and sensors.has(name) { return name }
  if sensors.is_empty() { return unnamed_sensor }
  if sensors is [only_sensor] { return only_sensor }
  fail planting.place.mistake(
    "{planting.name} needs a '{plan_key(quantity)}' line, to choose from {sensors.join(", ")}"
  )
}

fn find_source(planting: Planting, quantity: Quantity, readings: Readings) -> Source {
  claim if succeeds { result.is_for(planting, quantity, readings) }
  claim if fails { has_none_to_follow(planting, quantity, readings) }

  channel = Channel { sensor: choose_sensor(planting, quantity, readings), quantity }
  Source { series: readings.channels.get(channel) else no_readings, channel }
}

pub fn Growth.new(planting: Planting, readings: Readings, latest: Instant, clocks: Zone) -> Growth {
  claim if succeeds {
    result.planting == planting
      and result.span.end == latest
      and result.temperature.is_for(planting, :temperature, readings)
      and result.light.is_for(planting, :light, readings)
  }

  // A planting is only refused if its plan and the defaults leave it without a sensor.
  claim if fails {
    has_none_to_follow(planting, :temperature, readings)
      or has_none_to_follow(planting, :light, readings)
  }

  temperature = find_source(planting, :temperature, readings)
  light = find_source(planting, :light, readings)
  Growth { planting, span: Span { start: planting.sown, end: latest }, temperature, light, clocks }
}

pub fn Growth.source(self, need: Need) -> read Source {
  claim result == if need == :light { @light } else { @temperature }

  match need {
    :warmth | :chill => @temperature
    :light => @light
  }
}

// What the planting should gain from `start` to `end`, in grains.
pub spec fn Growth.exact_total(self, need: Need, start: Int, end: Int) -> Int {
  match need {
    :warmth => @temperature.series.exact_total(:warmth_above(@planting.base.level), start, end)
    :chill => @temperature.series.exact_total(:time_below(@planting.chill_below.level), start, end)
    :light => @light.series.exact_total(:light, start, end)
  }
}

pub fn Growth.total(self, need: Need, span: Span) -> Fraction {
  // Each need is judged by its own sensor and threshold.
  claim result.is_exactly(@exact_total(need, span.start, span.end))

  @source(need).series.total(@planting.measure(need), span)
}

pub fn Growth.total_so_far(self, need: Need) -> Fraction {
  // Nothing from before the sowing counts.
  claim result.is_exactly(@exact_total(need, @planting.sown, @span.end))

  @total(need, @span)
}

// An amount a day, taken over `time` milliseconds.
pub data Mean { per_day: Fraction, time: Fraction }

// A light meter's nights count as dark. Other time that wasn't measured is left out, so that a gap
// doesn't pass for a cold, dark spell. Returns none if nothing in the span was measured.
pub fn Growth.daily_mean(self, need: Need, span: Span) -> Mean? {
  measured = @source(need).series.total(:time_measured, span)
  if not measured.is_positive() { return none }

  dark = match need {
    :warmth | :chill => 0
    :light => nights(@light.series, span, @clocks)
      .sum(night => span.overlap(night.start, night.end)?.length() else 0)
  }

  time = measured.plus(Fraction(dark))
  Mean { per_day: @total(need, span).times(ms_per_day).divided_by(time), time }
}
