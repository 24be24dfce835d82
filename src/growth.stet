// Pairs a planting with its sensors, and totals what they've measured since it was sown.
import ./fraction { Fraction }
import ./plan { Need, Planting }
import ./readings { Channel, Quantity, Readings, unnamed_sensor }
import ./series { Instant, Series, Span, ms_per_day }

pub data Source { channel: Channel, series: read Series }

// `span` runs from the sowing to the newest reading of any sensor.
pub data Growth { planting: read Planting, span: Span, temperature: Source, light: Source }

// Nothing is known of a quantity that no sensor reports, so all of its time is one gap.
const no_readings = Series { points: [], gap_limit: 1 }

table plan_key(quantity: Quantity) -> Str {
  :temperature => "sensor"
  :light       => "light sensor"
}

fn choose_sensor(planting: Planting, quantity: Quantity, readings: Readings) -> Text {
  sensors = readings.sensors(quantity)
  named = match quantity {
    :temperature => planting.sensor
    :light => planting.light_sensor
  }

  if named is some(name) {
    if sensors.has(name) { return name }
    fail planting.place.mistake("there are no {quantity.name} readings from '{name}'")
  }

  if planting.sensor is some(thermometer) and sensors.has(thermometer) { return thermometer }
  if sensors.is_empty() { return unnamed_sensor }
  if sensors is [only_sensor] { return only_sensor }
  fail planting.place.mistake(
    "{planting.name} needs a '{plan_key(quantity)}' line, to choose from {sensors.join(", ")}"
  )
}

fn find_source(planting: Planting, quantity: Quantity, readings: Readings) -> Source {
  channel = Channel { sensor: choose_sensor(planting, quantity, readings), quantity }
  Source { series: readings.channels.get(channel) else no_readings, channel }
}

pub fn Growth.new(planting: Planting, readings: Readings, latest: Instant) -> Growth {
  Growth {
    planting,
    span: Span { start: planting.sown, end: latest },
    temperature: find_source(planting, :temperature, readings),
    light: find_source(planting, :light, readings),
  }
}

pub fn Growth.source(self, need: Need) -> read Source {
  match need {
    :warmth | :chill => @temperature
    :light => @light
  }
}

pub fn Growth.total(self, need: Need, span: Span) -> Fraction {
  @source(need).series.total(@planting.measure(need), span)
}

// Time that wasn't measured is left out, so that a gap doesn't pass for a cold, dark spell. Returns
// none if nothing in the span was measured.
pub fn Growth.daily_mean(self, need: Need, span: Span) -> Fraction? {
  measured = @source(need).series.total(:time_measured, span)
  if not measured.is_positive() { return none }
  @total(need, span).times(ms_per_day).divided_by(measured)
}
