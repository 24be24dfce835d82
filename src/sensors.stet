// Chooses the sensors that a planting follows, from its plan and its moves. The spec functions at
// the end say the same rules again, for the claims to check the code against.
import ./mistake { Mistake, Place }
import ./plan { Move, Planting }
import ./readings { Channel, Quantity, Readings, unnamed_sensor }
import ./series { Instant, Series, Span }
import ./stays { Source, Stay, stays_come_in_order }

// Nothing is known of a quantity that no sensor reports, so all of its time is one gap.
const no_readings = Series { points: [], gap_limit: 1 }

table plan_key(quantity: Quantity) -> Str {
  :temperature => "sensor"
  :light       => "light sensor"
}

fn thermometer(planting: Planting, readings: Readings) -> Text? {
  claim every sensor: Text {
    (result == sensor) == is_thermometer(planting, readings, sensor)
  }

  if planting.sensor is some(name) { return name }
  if readings.sensors(:temperature) is [only_sensor] { only_sensor } else { none }
}

fn no_such_readings(place: Place, quantity: Quantity, sensor: Str) -> Mistake {
  place.mistake("there are no {quantity.name} readings from '{sensor}'")
}

fn choose_sensor(planting: Planting, quantity: Quantity, readings: Readings) -> Text {
  claim if succeeds { should_follow(planting, quantity, readings, result) }
  claim if fails { has_none_to_follow(planting, quantity, readings) }

  sensors = readings.sensors(quantity)
  named = match quantity {
    :temperature => planting.sensor
    :light => planting.light_sensor
  }

  if named is some(name) {
    if sensors.has(name) { return name }
    fail no_such_readings(planting.place, quantity, name)
  }

  if thermometer(planting, readings) is some(name) and sensors.has(name) { return name }
  if sensors.is_empty() { return unnamed_sensor }
  if sensors is [only_sensor] { return only_sensor }
  fail planting.place.mistake(
    "{planting.name} needs a '{plan_key(quantity)}' line, to choose from {sensors.join(", ")}"
  )
}

// The sensor that a quantity comes from after the move, or none if that's the same as before.
fn new_sensor(move: Move, quantity: Quantity, readings: Readings) -> Text? {
  if quantity == :temperature { return move.sensor }
  if move.light_sensor is some(name) { return name }
  if readings.sensors(:light).has(move.sensor) { move.sensor } else { none }
}

pub fn find_source(
  planting: Planting,
  quantity: Quantity,
  readings: Readings,
  latest: Instant,
) -> Source {
  claim if succeeds { result.span == Span { start: planting.sown, end: latest } }
  claim if succeeds { is_for(result, planting, quantity, readings) }
  claim if fails { cannot_follow(planting, quantity, readings) }

  first = choose_sensor(planting, quantity, readings)
  span = Span { start: planting.sown, end: latest }
  var source = Source(Stay {
    sensor: first,
    series: readings.channels.get(Channel { sensor: first, quantity }) else no_readings,
    span,
  })

  for i, move in planting.moves {
    spec since = if i == 0 { planting.sown } else { planting.moves[i - 1].at }

    invariant source.span == span
      and should_follow(planting, quantity, readings, source.stays[0].sensor)
    invariant source.last_stay().span.start <= since
    invariant follows(source, planting, i, quantity, readings)
    invariant every at: Int {
      at < since or should_follow_at(planting, i, at, quantity, readings, source.last_stay().sensor)
    }

    invariant every k in 0..i { not lacks_readings(planting.moves[k], quantity, readings) }

    // A move changes nothing before its time, and every stay but the last is over by then.
    proof stays_come_in_order(source)
    prove every stay in source.stays {
      every at in stay.span.start..min(stay.span.end, move.at) {
        should_follow_at(planting, i + 1, at, quantity, readings, stay.sensor)
      }
    }

    sensor = new_sensor(move, quantity, readings) else continue
    series = readings.channels.get(Channel { sensor, quantity })
      else fail no_such_readings(move.place, quantity, sensor)
    source = source.moved(move.at, sensor, series)
  }

  source
}

// The planting should take this quantity from this sensor. That's the one that it names, or else
// its thermometer, or else the only one there is.
spec fn should_follow(
  planting: Planting,
  quantity: Quantity,
  readings: Readings,
  sensor: Str,
) -> Bool {
  named = if quantity == :light { planting.light_sensor } else { planting.sensor }
  if named is some(name) { return sensor == name and readings.has(name, quantity) }
  (is_thermometer(planting, readings, sensor) and readings.has(sensor, quantity))
    or has_no_other(readings, quantity, sensor)
}

spec fn is_thermometer(planting: Planting, readings: Readings, sensor: Str) -> Bool {
  if planting.sensor is some(name) { return sensor == name }
  readings.has(sensor, :temperature) and has_no_other(readings, :temperature, sensor)
}

spec fn has_no_other(readings: Readings, quantity: Quantity, sensor: Str) -> Bool {
  every channel, _ in readings.channels { channel.quantity != quantity or channel.sensor == sensor }
}

spec fn has_none_to_follow(planting: Planting, quantity: Quantity, readings: Readings) -> Bool {
  every sensor: Text { not should_follow(planting, quantity, readings, sensor) }
}

// The planting should take this quantity from this sensor at `at`, by its first `count` moves.
spec fn should_follow_at(
  planting: Planting,
  count: Int,
  at: Int,
  quantity: Quantity,
  readings: Readings,
  sensor: Str,
) -> Bool {
  if count < 1 or count > planting.moves.size {
    return should_follow(planting, quantity, readings, sensor)
  }

  move = planting.moves[count - 1]
  if move.at <= at {
    if quantity == :light and move.light_sensor is some(name) { return sensor == name }
    if quantity == :temperature or readings.has(move.sensor, :light) {
      return sensor == move.sensor
    }
  }

  should_follow_at(planting, count - 1, at, quantity, readings, sensor)
}

// The move names a sensor for this quantity, and that has no such readings.
spec fn lacks_readings(move: Move, quantity: Quantity, readings: Readings) -> Bool {
  if quantity == :temperature { return not readings.has(move.sensor, quantity) }
  move.light_sensor is some(name) and not readings.has(name, quantity)
}

pub spec fn cannot_follow(planting: Planting, quantity: Quantity, readings: Readings) -> Bool {
  has_none_to_follow(planting, quantity, readings)
    or any move in planting.moves { lacks_readings(move, quantity, readings) }
}

// The stay has its sensor's readings, and no others.
spec fn has_own_readings(stay: Stay, quantity: Quantity, readings: Readings) -> Bool {
  if readings.channels.get(Channel { sensor: stay.sensor, quantity }) is some(series) {
    stay.series == series
  } else {
    stay.series.points.size == 0
  }
}

// Each moment of each stay has the readings of the sensor where the planting then stood, going by
// its first `count` moves.
spec fn follows(
  source: Source,
  planting: Planting,
  count: Int,
  quantity: Quantity,
  readings: Readings,
) -> Bool {
  every stay in source.stays {
    has_own_readings(stay, quantity, readings) and every at in stay.span.start..stay.span.end {
      should_follow_at(planting, count, at, quantity, readings, stay.sensor)
    }
  }
}

pub spec fn is_for(
  source: Source,
  planting: Planting,
  quantity: Quantity,
  readings: Readings,
) -> Bool {
  should_follow(planting, quantity, readings, source.stays[0].sensor)
    and follows(source, planting, planting.moves.size, quantity, readings)
    and every move in planting.moves { not lacks_readings(move, quantity, readings) }
}
