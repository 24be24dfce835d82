// Draws a whole greenhouse, and writes it down in any of the ways that a grower might.
// Times are hours since a local midnight. Readings and thresholds are notches from 0 to 4, where a
// notch is 5 °C or 250 µmol/m²/s.
import random { Rng }
import time

// The clocks move by `shift` hours at hour `change`, and move back at hour `undone`. Havana's skip
// a midnight.
pub table Town | zone: Str          | first_midnight: Str         | change: Int | undone: Int | shift: Int {
  reykjavik    | "UTC"              | "2026-02-27T00:00:00Z"      | 0           | 0           | 0
  london       | "Europe/London"    | "2026-10-24T00:00:00+01:00" | 26          | 3722        | -1
  new_york     | "America/New_York" | "2026-03-07T00:00:00-05:00" | 26          | 5737        | 1
  havana       | "America/Havana"   | "2026-03-07T00:00:00-05:00" | 24          | 5736        | 1
  kolkata      | "Asia/Kolkata"     | "2026-12-30T00:00:00+05:30" | 0           | 0           | 0
}

fn Town.moment(self, hour: Int) -> Moment {
  (time.parse(@first_midnight) else panic("that's a time")) + 1h * hour
}

// What the town's clocks show, as in "2026-03-01 14:00". This doesn't use the program's time zones.
pub fn Town.clock(self, hour: Int) -> Text {
  midnight = time.parse("{@first_midnight[..19]}Z") else panic("that's a time")
  shown = "{midnight + 1h * (if @change <= hour < @undone { hour + @shift } else { hour })}"
  "{shown[..10]} {shown[11..16]}"
}

pub fn Town.date(self, hour: Int) -> Text { @clock(hour)[..10] }

pub type Sensor = bench | frame | fridge

const meters: List<Sensor> = [:bench, :frame]  // The fridge has no light readings.

pub type Kind = warmth | chill | light

pub data Reading { hour: Int, notch: Int }

// `errors` has the hours at which the probe wrote an error value, which may have good readings too.
pub data Logger { temperatures: List<Reading>, lights: List<Reading>, errors: List<Int> = [] }

// A quota in tenths of a C-day, a chill-hour or a mol.
pub data Target { kind: Kind, tenths: Int }

pub data Relocation { hour: Int, thermometer: Sensor, light_meter: Sensor? }

pub data Crop {
  sown: Int,
  base: Int,
  chill_below: Int,
  thermometer: Sensor,
  light_meter: Sensor,
  moves: List<Relocation>,
  stages: List<List<Target>>,
}

pub fn Crop.sensor_at(self, kind: Kind, hour: Int) -> Sensor {
  for move in reverse @moves {
    if move.hour > hour { continue }
    if kind == :light and move.light_meter is some(meter) { return meter }
    if kind != :light or meters.has(move.thermometer) { return move.thermometer }
  }

  if kind == :light { @light_meter } else { @thermometer }
}

// `coldest` is notch 0, in hundredths of a degree Celsius. There's a logger for each Sensor.
pub data Greenhouse {
  town: Town,
  coldest: Int,
  gap_limit: Int,
  recent_days: Int,
  loggers: List<Logger>,
  crops: List<Crop>,
}

pub fn Greenhouse.latest(self) -> Int {
  readings = @loggers.flat_map(logger => logger.temperatures + logger.lights)
  readings.map(reading => reading.hour).max() else panic("there are readings")
}

fn pick<T: Copy>(edit rng: Rng, choices: [T]) -> T { choices[rng.below(choices.size)] }

// Every wait that isn't a gap divides 12, which the model relies on. Some gaps are as long as a
// night can be, and some are just too long.
fn draw_readings(gap_limit: Int, edit rng: Rng) -> List<Reading> {
  var readings = List<Reading>(), hour = rng.below(8)
  for _ in 0..=rng.below(30) {
    readings.push(Reading { hour, notch: rng.below(5) })
    wait = pick(edit rng, [1, 1, 1, 2, 2, 2, 3, 3, 3, 4, 4, 6, 12])
    hour += if wait > gap_limit { pick(edit rng, [wait, wait, wait, 18, 19]) } else { wait }
  }

  readings
}

// Some are drawn twice, and some come after the last good reading.
fn draw_errors(edit rng: Rng) -> List<Int> {
  count = pick(edit rng, [0, 0, 1, 10, 60])
  List.filled_by(count, _ => rng.below(150))
}

pub fn draw_moves(after: Int, count: Int, edit rng: Rng) -> List<Relocation> {
  var moves = List<Relocation>(), hour = after
  for _ in 0..count {
    longest = pick(edit rng, [3, 20, 50])
    hour += 1 + rng.below(longest)
    moves.push(Relocation {
      hour,
      thermometer: pick(edit rng, Sensor.all),
      light_meter: if rng.below(3) == 0 { pick(edit rng, meters) } else { none },
    })
  }

  moves
}

fn draw_crop(edit rng: Rng) -> Crop {
  var stages = List<List<Target>>(), tenths = [5, 5, 5]
  for _ in 0..rng.below(5) {
    first = rng.below(3)
    var targets = List<Target>()
    for i in first..=first + rng.below(3) {
      tenths[i % 3] += 5 * rng.below(8)
      targets.push(Target { kind: Kind.all[i % 3], tenths: tenths[i % 3] })
    }

    stages.push(targets)
  }

  sowings = [0, 24, rng.below(30), rng.below(100)]
  sown = pick(edit rng, sowings)
  move_count = pick(edit rng, [0, 0, 1, 2, 3, 5])
  Crop {
    sown,
    base: rng.below(4),
    chill_below: rng.below(5),
    thermometer: pick(edit rng, Sensor.all),
    light_meter: pick(edit rng, meters),
    moves: draw_moves(sown, move_count, edit rng),
    stages,
  }
}

pub fn Greenhouse.draw(edit rng: Rng) -> Greenhouse {
  gap_limit = pick(edit rng, [3, 4, 6, 11, 12, 48])
  Greenhouse {
    town: pick(edit rng, Town.all),
    coldest: rng.below(4000) - 3000,
    gap_limit,
    recent_days: 1 + rng.below(3),
    loggers: Sensor.all.map(sensor => Logger {
      temperatures: draw_readings(gap_limit, edit rng),
      lights: if meters.has(sensor) { draw_readings(gap_limit, edit rng) } else { [] },
      errors: draw_errors(edit rng),
    }),
    crops: [draw_crop(edit rng), draw_crop(edit rng)],
  }
}

// Draws five days of one greenhouse twice. In the first its light meters are silent from each dusk
// to dawn, and in the second they log zero. The log ends at a dawn, or just before one is logged.
pub fn Greenhouse.draw_asleep_and_awake(edit rng: Rng) -> (Greenhouse, Greenhouse) {
  var asleep = List<Reading>(), awake = List<Reading>(), dawn = 2 + rng.below(8)
  for day in 0..5 {
    (dusk, next_dawn) = (24 * day + 15 + rng.below(8), 24 * (day + 1) + 2 + rng.below(8))
    for hour in dawn..next_dawn {
      reading = Reading { hour, notch: if dawn < hour < dusk { rng.below(5) } else { 0 } }
      awake.push(reading)
      if hour <= dusk { asleep.push(reading) }
    }

    dawn = next_dawn
  }

  awake.push(Reading { hour: dawn, notch: 0 })
  if rng.below(2) == 0 { asleep.push(Reading { hour: dawn, notch: 0 }) }

  // The shortest of those nights is a gap, and each crop ends with more light than five days give.
  var house = Greenhouse { ..Greenhouse.draw(edit rng), gap_limit: 3 }
  for edit crop in house.crops {
    crop.stages.push([Target { kind: :light, tenths: 4000 + rng.below(4000) }])

    // With no reading after it, the last silence needn't be a night to a stay that ends in it.
    crop.moves.retain(move => not (asleep[asleep.size - 1].hour < move.hour < dawn))
  }

  temperatures = List.filled_by(dawn + 1, hour => Reading { hour, notch: rng.below(5) })
  (house.logging(temperatures, asleep), house.logging(temperatures, awake))
}

fn Greenhouse.logging(self, temperatures: [Reading], lights: [Reading]) -> Greenhouse {
  loggers = Sensor.all.map(sensor => Logger {
    temperatures,
    lights: if meters.has(sensor) { lights } else { [] },
  })

  Greenhouse { ..self, loggers }
}

type Hundredths = Decimal(2)
type Thousandths = Decimal(3)

fn Greenhouse.write_temperature(self, notch: Int, edit rng: Rng) -> Text {
  celsius = @coldest + 500 * notch
  pick(edit rng, ["{Hundredths.units(celsius)}C", "{Thousandths.units(celsius * 18) + 32}F"])
}

fn write_error(edit rng: Rng) -> Text {
  pick(edit rng, ["85C", "85.0C", "185F", "-127C", "-196.6F"])
}

fn write_light(notch: Int, edit rng: Rng) -> Text {
  pick(edit rng, [
    "{250 * notch}umol",
    "{13_500 * notch}lux",
    "{Hundredths.units(1350 * notch)}klux",
  ])
}

fn Target.write(self, edit rng: Rng) -> Text {
  amount = Hundredths.units(@tenths * 10)
  match @kind {
    :warmth => pick(edit rng, ["{amount} C-days", "{Hundredths.units(@tenths * 18)} F-days"])
    :chill => "{amount} chill-hours"
    :light => "{amount} mol"
  }
}

// A time that the clocks show twice needs an offset, since the rows are shuffled.
fn Town.write_time(self, hour: Int, edit rng: Rng) -> Text {
  local = @clock(hour)
  is_shown_twice = local == @clock(hour - 1) or local == @clock(hour + 1)
  if is_shown_twice or rng.below(2) == 0 { "{@moment(hour)}" } else { local }
}

fn Town.write_plan_time(self, hour: Int, edit rng: Rng) -> Text {
  starts_day = @date(hour) != @date(hour - 1)
  if starts_day and rng.below(2) == 0 { @date(hour) } else { @write_time(hour, edit rng) }
}

pub fn Greenhouse.write_plan(self, edit rng: Rng) -> Text {
  limit = pick(edit rng, ["{@gap_limit}h", "{@gap_limit * 60}m"])
  var plan = "zone: {@town.zone}\ngap limit: {limit}\nrecent days: {@recent_days}\n"
  if @loggers.any(logger => not logger.errors.is_empty()) or rng.below(2) == 0 {
    list = pick(edit rng, ["85C, -127C", "-196.6F, 185F", "999C, -127C, 185F"])
    plan.add("error values: {list}\n")
  }

  for number, crop in @crops {
    plan.add("planting: Crop {number}\nsown: {@town.write_plan_time(crop.sown, edit rng)}\n")
    plan.add("base: {@write_temperature(crop.base, edit rng)}\n")
    plan.add("chill below: {@write_temperature(crop.chill_below, edit rng)}\n")
    plan.add("sensor: {crop.thermometer.name}\n")
    if crop.light_meter != crop.thermometer or rng.below(2) == 0 {
      plan.add("light sensor: {crop.light_meter.name}\n")
    }

    for move in crop.moves {
      light = if move.light_meter is some(meter) { ", light {meter.name}" } else { "" }
      plan.add(
        "moved: {@town.write_plan_time(move.hour, edit rng)} to {move.thermometer.name}{light}\n"
      )
    }

    for stage, targets in crop.stages {
      plan.add("milestone M{stage}: {targets.map(target => target.write(edit rng)).join(", ")}\n")
    }
  }

  plan
}

// Shuffles the rows into two files with different headings, and puts some of them in both.
pub fn Greenhouse.write_logs(self, edit rng: Rng) -> (Text, Text) {
  var rows = List<(Sensor, Int, Text, Text)>()
  for i, logger in @loggers {
    var errors = copy logger.errors
    for hour in Set.of((logger.temperatures + logger.lights).map(reading => reading.hour)) {
      var temperature = logger.temperatures
        .first_where(reading => reading.hour == hour)
        .map(reading => @write_temperature(reading.notch, edit rng))
      if temperature is none and errors.find(hour) is some(index) {
        _ = errors.remove(index)
        temperature = write_error(edit rng)
      }

      light = logger.lights
        .first_where(reading => reading.hour == hour)
        .map(reading => write_light(reading.notch, edit rng))
      rows.push((Sensor.all[i], hour, temperature else "", light else ""))
    }

    for hour in errors { rows.push((Sensor.all[i], hour, write_error(edit rng), "")) }
  }

  rng.shuffle(edit rows)
  var first = "time,sensor,temperature,light\n", second = "Light,Temperature,battery,Time,Sensor\n"
  for (sensor, hour, temperature, light) in rows {
    files = rng.below(3)
    if files != 0 {
      first.add("{@town.write_time(hour, edit rng)},{sensor.name},{temperature},{light}\n")
    }

    if files != 1 {
      second.add(
        "{light},{temperature},low,{@town.write_time(hour, edit rng)},{sensor.name.upper_ascii()}\n"
      )
    }
  }

  (first, second)
}
