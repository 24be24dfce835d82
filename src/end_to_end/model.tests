// A slow model of the report, written from SPEC.md, README.md and NOTES.md. It shares no code with
// the program. Readings differ by at most 4 notches, so every crossing is at a twelfth of an hour.
// The model walks through those steps, and so never has to split one.
import ./greenhouse { Crop, Greenhouse, Kind, Reading, Relocation, Sensor, Target }

const per_hour = 12
const per_day = 24 * per_hour
const per_notch = 288                      // This makes the level in the middle of any step whole.
const per_unit = per_notch * per_day * 10  // Amounts count this many to a C-day, chill-hour or mol.

type Step = measured(Int) | waiting | gap | night

fn gain(crop: Crop, kind: Kind, level: Int) -> Int {
  match kind {
    :warmth => max(level - per_notch * crop.base, 0) * 5 * per_unit / (per_notch * per_day)
    :chill => if level < per_notch * crop.chill_below { per_unit / per_hour } else { 0 }
    :light => level * 250 * 3600 * per_unit / (1_000_000 * per_notch * per_hour)
  }
}

fn gained(steps: [Step]) -> Int {
  steps.sum(step => if step is :measured(n) { n } else { 0 })
}

fn measured(steps: [Step]) -> Int { steps.count(step => step is :measured(_)) }
fn averaged(steps: [Step]) -> Int { steps.count(step => step is :measured(_) | :night) }
fn has_gap(steps: [Step]) -> Bool { steps.any(step => step is :gap | :night) }

fn tenths_text(tenths: Int) -> Text { "{tenths / 10}.{tenths % 10}" }
fn rounded(over: Int, under: Int) -> Text { tenths_text((20 * over + under) / (2 * under)) }

// One kind's steps from one sensor, for a stay from hour `start` to hour `end`. There's a step for
// all the time from hour 0 to that end.
type Track { sensor: Text, start: Int, end: Int, readings: List<Reading>, steps: List<Step> }

fn Track.new(house: Greenhouse, crop: Crop, kind: Kind, start: Int, end: Int) -> Track {
  sensor = crop.sensor_at(kind, start)
  logger = house.loggers[Int(sensor)]
  readings = if kind == :light { logger.lights } else { logger.temperatures }
  steps = List.filled_by(end * per_hour, step => {
    before = readings.last_where(reading => reading.hour * per_hour <= step)
    after = readings.first_where(reading => reading.hour * per_hour > step)
    wait = (after?.hour else end) - (before?.hour else start)
    if wait > house.gap_limit {
      is_night = kind == :light
        and before is some(dusk)
        and wait <= 18
        and house.town.date(dusk.hour - 1) != house.town.date(dusk.hour + wait)
      return if is_night { Step.night } else { Step.gap }
    }

    (some(a), some(b)) = (before, after) else return Step.waiting
    half_steps = 2 * (step - a.hour * per_hour) + 1
    rise = per_notch * (b.notch - a.notch) * half_steps / (2 * wait * per_hour)
    Step.measured(gain(crop, kind, per_notch * a.notch + rise))
  })

  Track { sensor: sensor.name, start, end, readings, steps }
}

// The hours at which the kind's sensor changes.
fn changes(crop: Crop, kind: Kind) -> List<Int> {
  crop.moves
    .map(move => move.hour)
    .filter(hour => crop.sensor_at(kind, hour) != crop.sensor_at(kind, hour - 1))
}

// A kind's stays so far, and their steps spliced together as the grower once did by hand.
type History { stays: List<Track>, steps: List<Step> }

fn History.new(house: Greenhouse, crop: Crop, kind: Kind) -> History {
  latest = house.latest()
  hours = [crop.sown] + changes(crop, kind).filter(hour => hour <= latest) + [latest]
  stays = List.filled_by(hours.size - 1, i => Track(house, crop, kind, hours[i], hours[i + 1]))
  var steps = List<Step>()
  for stay in stays { steps.extend(stay.steps[steps.size..]) }
  History { stays, steps }
}

// The steps from `start` to `end` count. There's a history for each Kind.
type Model {
  house: Greenhouse,
  crop: Crop,
  start: Int,
  end: Int,
  histories: List<History>,
  in_fahrenheit: Bool,
}

fn Model.steps(self, kind: Kind, from: Int, to: Int) -> [Step] {
  @histories[Int(kind)].steps[from..to]
}

fn Model.label(self, kind: Kind) -> Str {
  [if @in_fahrenheit { "F-days" } else { "C-days" }, "chill-hours", "mol"][Int(kind)]
}

fn Model.unit(self, kind: Kind) -> Int {
  if kind == :warmth and @in_fahrenheit { per_unit * 5 / 9 } else { per_unit }
}

fn Model.total_line(self, kind: Kind) -> Text {
  steps = @steps(kind, @start, @end)
  if measured(steps) == 0 { return "{kind.name} not measured" }

  detail = match kind {
    :warmth => " above"
    :chill => " below"
    :light => ", {rounded(gained(steps) * per_day, averaged(steps) * per_unit)} a day"
  }

  amount = rounded(gained(steps), @unit(kind))
  sensors = @histories[Int(kind)].stays.map(stay => stay.sensor)
  "{kind.name} {amount} {@label(kind)}{detail} ({sensors.join(", ")})"
}

fn Model.move_line(self, move: Relocation) -> Text {
  text = "to {move.thermometer.name} on {@house.town.date(move.hour)}"
  if move.hour * per_hour > @end { return "planned {text}" }

  warmth = gained(@steps(:warmth, @start, move.hour * per_hour))
  "moved {text}, at {rounded(warmth, @unit(:warmth))} {@label(:warmth)}"
}

fn Model.gap_lines(self, kind: Kind, name: Str) -> List<Text> {
  var starts = List<Int>(), lost = 0
  for stay in @histories[Int(kind)].stays {
    for hour in stay.start..stay.end {
      if stay.steps[hour * per_hour] is not :gap | :night { continue }
      lost += 1
      if hour == stay.start or stay.readings.any(reading => reading.hour == hour) {
        starts.push(hour)
      }
    }
  }

  first = starts.first() else return []
  ["gaps {starts.size} in {name}, {lost}.0 hours in all, starting {@house.town.clock(first)}"]
}

fn Model.missing(self, target: Target, until: Int) -> Int {
  target.tenths * per_unit / 10 - gained(@steps(target.kind, @start, until))
}

fn Model.date(self, step: Int) -> Text { @house.town.date(step / per_hour) }

fn Model.mark(self, targets: [Target], until: Int) -> Str {
  is_uncertain = targets.any(target => has_gap(@steps(target.kind, @start, until)))
  if is_uncertain { " (uncertain: after a gap)" } else { "" }
}

fn Model.step_met(self, target: Target) -> Int? {
  var left = @missing(target, @start)
  for step in @start..@end {
    left -= gained(@steps(target.kind, step, step + 1))
    if left <= 0 { return step }
  }

  none
}

// The recent steps of the sensor, and the step at which they end.
fn Model.recent(self, track: Track) -> (List<Step>, Int) {
  last = track.readings[track.readings.size - 1].hour * per_hour
  settled = if @end - last > @house.gap_limit * per_hour { @end } else { last }
  (track.steps[max(settled - @house.recent_days * per_day, 0)..settled], settled)
}

type Forecast = step(Int) | reason(Text)

// Adds the target's lines, if it's unmet.
fn Model.forecast(self, target: Target, edit lines: List<Text>) -> Forecast {
  if @step_met(target) is some(step) { return :step(step) }

  (kind, missing) = (target.kind, @missing(target, @end))
  lines.push("{tenths_text((10 * missing).ceil_div(@unit(kind)))} {@label(kind)} to go")

  hours = ([@crop.sown] + changes(@crop, kind))[@histories[Int(kind)].stays.size - 1..]
  var over = i128(missing), under: i128 = 1, first_step = 0  // What's left is over / under.
  for i, hour in hours {
    track = Track(@house, @crop, kind, hour, @end / per_hour)
    (recent, settled) = @recent(track)
    if measured(recent) == 0 { return :reason("no estimate without recent readings") }

    pace = rounded(gained(recent) * per_day, averaged(recent) * @unit(kind))
    if i == 0 {
      first_step = max(settled, hour * per_hour)
      lines[lines.size - 1].add(
        ", at {pace} a day over {rounded(averaged(recent), per_hour)} recent hours"
      )
    } else {
      lines.push("then {pace} a day from {@house.town.date(hour)} ({track.sensor})")
    }

    if gained(recent) == 0 { continue }
    from = if i == 0 { first_step } else { hour * per_hour }
    done = from + Int((over * averaged(recent) - 1) / (under * gained(recent))) + 1
    if hours.get(i + 1) is some(next) and done > next * per_hour {
      over = over * averaged(recent) - under * gained(recent) * (next * per_hour - from)
      under *= averaged(recent)
    } else if done - first_step > 365 * per_day {
      return :reason("over a year away at the recent pace")
    } else {
      return :step(done - 1)
    }
  }

  :reason("no estimate without recent progress")
}

fn Model.estimate_lines(self, name: Str, targets: [Target]) -> List<Text> {
  var lines = List<Text>(), reasons = List<Text>(), expected = 0
  for target in targets {
    match @forecast(target, edit lines) {
      :step(step) => expected = max(expected, step)
      :reason(reason) => reasons.push(reason)
    }
  }

  if reasons.first() is some(reason) { return ["next {name}: {reason}"] + lines }
  ["next {name} around {@date(expected)}{@mark(targets, @end)}"] + lines
}

fn Model.milestone_lines(self) -> List<Text> {
  var lines = List<Text>(), targets = List<Target>()
  for stage, own in @crop.stages {
    targets = own + targets.filter(earlier => own.all(target => target.kind != earlier.kind))
    met = targets.filter_map(target => @step_met(target))
    if met.size < targets.size { return lines + @estimate_lines("M{stage}", targets) }

    step = met.max() else panic("a stage has a target")
    lines.push("reached M{stage} on {@date(step)}{@mark(targets, step + 1)}")
  }

  lines
}

fn Model.daily_lines(self) -> List<Text> {
  var hours_by_date = Map<Text, Int>()
  for hour in @start / per_hour..@end / per_hour { hours_by_date.increment(@house.town.date(hour)) }
  if hours_by_date.is_empty() { return [] }

  var lines: List<Text> = ["day {@label(:warmth)} chill-hours mol"], from = @start
  for date, hours in hours_by_date {
    cells = Kind.all.map(kind => {
      steps = @steps(kind, from, from + hours * per_hour)
      if measured(steps) == 0 { return Text("-") }
      rounded(gained(steps), @unit(kind)) + if has_gap(steps) { "*" } else { "" }
    })

    lines.push("{date} {cells.join(" ")}")
    from += hours * per_hour
  }

  if lines.any(line => line.has('*')) { lines.push("* A gap took part of this day.") }
  lines
}

// The sensors are declared in order of name.
fn error_lines(house: Greenhouse) -> List<Text> {
  var counts = List<Text>()
  for sensor in Sensor.all {
    count = Set.of(house.loggers[Int(sensor)].errors).size
    if count > 0 { counts.push("{count} from {sensor.name}") }
  }

  if counts.is_empty() { [] } else { ["Error values left out: {counts.join(", ")}"] }
}

// The lines after the first with --daily, with single spaces and without the thresholds.
pub fn expected_report(house: Greenhouse, in_fahrenheit: Bool) -> List<Text> {
  latest = house.latest()
  var lines = error_lines(house)
  for number, crop in house.crops {
    model = Model {
      house,
      crop,
      start: min(crop.sown, latest) * per_hour,
      end: latest * per_hour,
      histories: Kind.all.map(kind => History(house, crop, kind)),
      in_fahrenheit,
    }

    lines.push("Crop {number}, sown {house.town.date(crop.sown)}")
    lines += Kind.all.map(kind => model.total_line(kind))
    lines += crop.moves.map(move => model.move_line(move))
    lines += model.gap_lines(:warmth, "temperature") + model.gap_lines(:light, "light")
    lines += model.milestone_lines() + model.daily_lines()
  }

  lines
}
