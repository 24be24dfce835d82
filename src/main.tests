// These tests run the real main on a simulated machine.
import random { Rng }
import server/scenarios { CommandResult, run_command, start_command }
import ./end_to_end/samples { one_day, pea, plan_of, three_sensors }
import ./greenhouse { Greenhouse, Relocation, draw_moves }
import ./model { expected_report }

pub fn run_on(files: [(Str, [u8])], arguments: Str, input: [u8] = []) -> CommandResult {
  var outcome = CommandResult {}
  scenarios.run(main, autostart: false, files: files, () => {
    outcome = run_command(arguments, input)
  })

  outcome
}

// The log is on standard input too.
pub fn warmth(plan_text: [u8], log: [u8], arguments: Str = "plan log") -> CommandResult {
  run_on([("plan", plan_text), ("log", log)], arguments, input: log)
}

pub fn refused(message: Str) -> CommandResult {
  CommandResult { exit_code: 1, stderr: "warmth: {message}\n" }
}

test "each kind of failure has its exit code" with scenarios {
  expect warmth(pea + "oops", one_day) == refused("plan:6: expected 'key: value'")
  expect warmth(pea, "time,light") == refused("there are no readings")
  expect warmth(pea, [0xb0]) == refused("log:1: this isn't UTF-8 text")
  expect warmth(pea, one_day, "plan x")
    == CommandResult { exit_code: 2, stderr: "warmth: x: no such file or folder\n" }
  expect warmth(pea, one_day, "plan").exit_code == 2
}

test "a degree sign in Latin-1 is refused with its line" with scenarios {
  log = concat(["time,temperature\n2026-03-01 00:00,5C\n2026-03-01 01:00,5", [0xb0], "C\n"])
  expect warmth(pea, log) == refused("log:3: this isn't UTF-8 text")
}

test "whatever byte spoils a value in either file, it's a mistake on that line" (byte: u8)
    with scenarios {
  (file, text) = each(("plan", pea), ("log", one_day))
  lines = text.lines()
  line = each(3..=5)  // In both files, these lines end in a value that an x can't follow.
  spoiled = concat([lines[..line].join("\n"), "x", [byte], "\n", lines[line..].join("\n")])

  outcome = if file == "plan" { warmth(spoiled, one_day) } else { warmth(pea, spoiled) }
  expect outcome.exit_code == 1 and outcome.stdout == ""
  expect outcome.stderr.starts_with("warmth: {file}:{line}: ")
}

test "a reader that goes away ends the tool with 141" with scenarios {
  scenarios.run(main, autostart: false, files: [("plan", pea), ("log", one_day)], () => {
    process = start_command("plan log")
    process.close_output()
    expect process.wait_for_exit(1m) == 141
  })
}

// Writes the greenhouse down in some way, and returns the lines after the first. A threshold is
// printed as it was written, so it's checked against the plan and left out.
fn report_on(house: Greenhouse, options: Str, edit rng: Rng) -> List<Text> {
  plan_text = house.write_plan(edit rng)
  (first, second) = house.write_logs(edit rng)
  outcome = run_on([("plan", plan_text), ("a", first), ("b", second)], "plan a b --daily {options}")
  expect outcome.stderr == "" and outcome.exit_code == 0

  var lines = List<Text>(), planting = 0
  for line in outcome.stdout.lines()[1..] {
    var words = line.words().list()
    if words is ["Crop", ..] { planting += 1 }
    if words is ["warmth" | "chill", _, _, side, threshold, ..] {
      key = if side == "above" { "base" } else { "chill below" }
      expect plan_text.split_text("planting:").list()[planting].contains("{key}: {threshold}\n")
      words.remove(4)
    }

    if not words.is_empty() { lines.push(words.join(" ")) }
  }

  lines
}

// Each writing also chooses afresh which of the listed values each error was.
test "no scale, unit, offset, order or split into files changes the report" (seed: u64)
    with scenarios {
  var rng = random.new(seed)
  house = Greenhouse.draw(edit rng)
  expect report_on(house, "", edit rng) == report_on(house, "", edit rng)
}

test "the whole report agrees with a slow model" (seed: u64, in_fahrenheit: Bool) with scenarios {
  var rng = random.new(seed)
  house = Greenhouse.draw(edit rng)
  expect report_on(house, if in_fahrenheit { "-f" } else { "" }, edit rng)
    == expected_report(house, in_fahrenheit)
}

// Keeps the totals, means and milestones, and drops the table of days and all mention of gaps.
fn figures(lines: [Text]) -> List<Text> {
  lines
    .filter(line => not (line[0].is_digit() or line.starts_with("gaps") or line.starts_with("*")))
    .map(line => line.replace(" (uncertain: after a gap)", ""))
}

test "a meter that sleeps at night gives the same figures as one that logs zero" (seed: u64)
    with scenarios {
  var rng = random.new(seed)
  (asleep, awake) = Greenhouse.draw_asleep_and_awake(edit rng)
  expect figures(report_on(asleep, "", edit rng)) == figures(report_on(awake, "", edit rng))
}

fn without(lines: [Text], openings: [Str]) -> List<Text> {
  lines.filter(line => not openings.any(opening => line.starts_with(opening)))
}

test "a move that keeps both sensors changes no figure, date or mark" (seed: u64) with scenarios {
  var rng = random.new(seed)
  house = Greenhouse.draw(edit rng)
  var restless = copy house
  for edit crop in restless.crops {
    for _ in 0..4 {
      hour = crop.sown + 1 + rng.below(150)
      if crop.moves.any(move => move.hour == hour) { continue }

      (thermometer, meter) = (crop.sensor_at(:warmth, hour), crop.sensor_at(:light, hour))
      is_implied = thermometer == meter or thermometer == :fridge
      crop.moves.push(Relocation {
        hour,
        thermometer,
        light_meter: if is_implied { none } else { meter },
      })

      crop.moves.sort_by(move => move.hour)
    }
  }

  expect without(report_on(restless, "", edit rng), ["moved", "planned"])
    == without(report_on(house, "", edit rng), ["moved", "planned"])
}

fn the_past(lines: [Text]) -> List<Text> {
  without(lines, ["planned", "next", "then"]).filter(line => not line.contains(" to go"))
}

test "a planned move changes no total, and no milestone that's reached" (seed: u64) with scenarios {
  var rng = random.new(seed)
  var house = Greenhouse.draw(edit rng)
  latest = house.latest()
  for edit crop in house.crops { crop.moves.retain(move => move.hour <= latest) }
  unplanned = report_on(house, "", edit rng)

  for edit crop in house.crops {
    crop.moves += draw_moves(max(latest, crop.sown), 2, edit rng)
  }

  expect the_past(report_on(house, "", edit rng)) == the_past(unplanned)
}
