// These tests run the real main on a simulated machine.
import random { Rng }
import server/scenarios { CommandResult, run_command, start_command }
import ./end_to_end/samples { one_day, pea, plan_of, three_sensors }
import ./greenhouse { Greenhouse, Relocation, draw_moves }
import ./model { expected_report }

pub fn run_on(files: [(Str, [u8])], arguments: Str, input: [u8] = []) -> CommandResult {
  var outcome = CommandResult {}
  scenarios.run(main, autostart: false, files: files, () => {
    outcome = run_command(arguments, input)
  })

  outcome
}

// The log is on standard input too.
pub fn warmth(plan_text: [u8], log: [u8], arguments: Str = "plan log") -> CommandResult {
  run_on([("plan", plan_text), ("log", log)], arguments, input: log)
}

pub fn refused(message: Str) -> CommandResult {
  CommandResult { exit_code: 1, stderr: "warmth: {message}\n" }
}

test "a planting follows the sensors that it names" with scenarios {
  on_bench = warmth(pea + "sensor: Bench", three_sensors).stdout
  expect on_bench.contains("5.0 C-days above 10C (bench)")
    and on_bench.contains("4.3 mol, 8.6 a day (bench)")

  in_frame = warmth(pea + "sensor: frame\nlight sensor: roof", three_sensors).stdout
  expect in_frame.contains("1.0 C-days above 10C (frame)")
    and in_frame.contains("21.6 mol, 43.2 a day (roof)")
}

test "the only thermometer's own light is followed, whether or not the plan names it"
    with scenarios {
  log = three_sensors.lines().filter(row => not row.contains("frame")).join("\n")
  outcome = warmth(pea + each("sensor: bench", ""), log)
  expect outcome.stderr == ""
  expect outcome.stdout.contains("4.3 mol, 8.6 a day (bench)")
}

test "a sensor that's unknown or in doubt is refused" with scenarios {
  expect warmth(pea, three_sensors)
    == refused("plan:2: Pea needs a 'sensor' line, to choose from bench, frame")
  expect warmth(pea + "sensor: frame", three_sensors)
    == refused("plan:2: Pea needs a 'light sensor' line, to choose from bench, roof")
  expect warmth(pea + "sensor: roof", three_sensors)
    == refused("plan:2: there are no temperature readings from 'roof'")
}

test "each kind of failure has its exit code" with scenarios {
  expect warmth(pea + "oops", one_day) == refused("plan:6: expected 'key: value'")
  expect warmth(pea, "time,light") == refused("there are no readings")
  expect warmth(pea, [0xb0]) == refused("log:1: this isn't UTF-8 text")
  expect warmth(pea, one_day, "plan x")
    == CommandResult { exit_code: 2, stderr: "warmth: x: no such file or folder\n" }
  expect warmth(pea, one_day, "plan").exit_code == 2
}

test "a degree sign in Latin-1 is refused with its line" with scenarios {
  log = concat(["time,temperature\n2026-03-01 00:00,5C\n2026-03-01 01:00,5", [0xb0], "C\n"])
  expect warmth(pea, log) == refused("log:3: this isn't UTF-8 text")
}

test "whatever byte spoils a value in either file, it's a mistake on that line" (byte: u8)
    with scenarios {
  (file, text) = each(("plan", pea), ("log", one_day))
  lines = text.lines()
  line = each(3..=5)  // In both files, these lines end in a value that an x can't follow.
  spoiled = concat([lines[..line].join("\n"), "x", [byte], "\n", lines[line..].join("\n")])

  outcome = if file == "plan" { warmth(spoiled, one_day) } else { warmth(pea, spoiled) }
  expect outcome.exit_code == 1 and outcome.stdout == ""
  expect outcome.stderr.starts_with("warmth: {file}:{line}: ")
}

test "a reader that goes away ends the tool with 141" with scenarios {
  scenarios.run(main, autostart: false, files: [("plan", pea), ("log", one_day)], () => {
    process = start_command("plan log")
    process.close_output()
    expect process.wait_for_exit(1m) == 141
  })
}

// Writes the greenhouse down in some way, and returns the lines after the first. A threshold is
// printed as it was written, so it's checked against the plan and left out.
fn report_on(house: Greenhouse, options: Str, edit rng: Rng) -> List<Text> {
  plan_text = house.write_plan(edit rng)
  (first, second) = house.write_logs(edit rng)
  outcome = run_on([("plan", plan_text), ("a", first), ("b", second)], "plan a b --daily {options}")
  expect outcome.stderr == "" and outcome.exit_code == 0

  var lines = List<Text>(), planting = 0
  for line in outcome.stdout.lines()[1..] {
    var words = line.words().list()
    if words is ["Crop", ..] { planting += 1 }
    if words is ["warmth" | "chill", _, _, side, threshold, ..] {
      key = if side == "above" { "base" } else { "chill below" }
      expect plan_text.split_text("planting:").list()[planting].contains("{key}: {threshold}\n")
      words.remove(4)
    }

    if not words.is_empty() { lines.push(words.join(" ")) }
  }

  lines
}

// Each writing also chooses afresh which of the listed values each error was.
test "no scale, unit, offset, order or split into files changes the report" (seed: u64)
    with scenarios {
  var rng = random.new(seed)
  house = Greenhouse.draw(edit rng)
  expect report_on(house, "", edit rng) == report_on(house, "", edit rng)
}

test "the whole report agrees with a slow model" (seed: u64, in_fahrenheit: Bool) with scenarios {
  var rng = random.new(seed)
  house = Greenhouse.draw(edit rng)
  expect report_on(house, if in_fahrenheit { "-f" } else { "" }, edit rng)
    == expected_report(house, in_fahrenheit)
}

// Keeps the totals, means and milestones, and drops the table of days and all mention of gaps.
fn figures(lines: [Text]) -> List<Text> {
  lines
    .filter(line => not (line[0].is_digit() or line.starts_with("gaps") or line.starts_with("*")))
    .map(line => line.replace(" (uncertain: after a gap)", ""))
}

test "a meter that sleeps at night gives the same figures as one that logs zero" (seed: u64)
    with scenarios {
  var rng = random.new(seed)
  (asleep, awake) = Greenhouse.draw_asleep_and_awake(edit rng)
  expect figures(report_on(asleep, "", edit rng)) == figures(report_on(awake, "", edit rng))
}

const two_places = """
  time,sensor,temperature,light
  2026-03-01 00:00,bench,12C,
  2026-03-01 00:00,propagator,22C,
  2026-03-02 00:00,bench,12C,
  2026-03-02 00:00,propagator,22C,
  2026-03-03 00:00,bench,16C,
  2026-03-03 00:00,propagator,26C,
  2026-03-04 00:00,bench,16C,
  """

test "a bad move is refused with its own line" with scenarios {
  tomato = plan_of("Tomato", "sensor: propagator\n")
  expect warmth(
    tomato + "moved: 2026-03-02 to bench\nmoved: 2026-03-02 00:00 to propagator",
    two_places,
  ) == refused("plan:7: this move isn't later than the one above it")
  expect warmth(tomato + "moved: 2026-04-20 to bench, light propagator", two_places)
    == refused("plan:6: there are no light readings from 'propagator'")
  expect warmth(tomato + "moved: 2026-03-02 bench", two_places) == refused(
    "plan:6: '2026-03-02 bench' isn't a move such as '2026-04-20 to frame' or '2026-04-20 to frame, light roof'"
  )
  expect warmth(tomato + "moved: 2026-03-02 to bench, light unnamed", two_places)
    == refused("plan:6: there are no light readings from 'unnamed'")
  expect warmth(pea + "sensor: bench\nmoved: 2026-03-02 to roof", three_sensors)
    == refused("plan:7: there are no temperature readings from 'roof'")
}

test "a move takes the light that it names, or else its sensor's, or else keeps its meter"
    with scenarios {
  (destination, light) = each(
    ("bench, light roof", "21.6 mol, 43.2 a day (roof)"),
    ("bench", "13.0 mol, 25.9 a day (roof, bench)"),
    ("frame", "21.6 mol, 43.2 a day (roof)"),
  )
  plan_text = "{pea}sensor: bench\nlight sensor: roof\nmoved: 2026-03-01 06:00 to {destination}"
  expect warmth(plan_text, three_sensors).stdout.contains("{light}\n")
}

test "the unnamed sensor is only listed beside another" with scenarios {
  (day, ending) = each(("02", "10C (unnamed, bench)\n"), ("09", "10C\n"))
  plan_text = plan_of("Tomato", "sensor: unnamed\nmoved: 2026-03-{day} to bench")
  expect warmth(plan_text, two_places.replace("propagator", "")).stdout.contains(ending)
}

test "a move cuts each sensor's line, and gets a row with the warmth until then" with scenarios {
  plan_text = """
    gap limit: 24h
    planting: Tomato
      sown: 2026-03-01
      base: 10C
      sensor: propagator
      moved: 2026-03-02 12:00 to Bench
      milestone Sprouted: 22 C-days
      milestone Leaves: 45 C-days
    """

  expect warmth(plan_text, two_places, "plan log --daily") == CommandResult {
    stdout: """
      Readings through 2026-03-04 00:00 UTC

      Tomato, sown 2026-03-01
        warmth   27.0 C-days above 10C (propagator, bench)
        chill    0.0 chill-hours below 45F (propagator, bench)
        light    not measured
        moved    to bench on 2026-03-02, at 18.5 C-days
        reached  Sprouted on 2026-03-03
        next     Leaves around 2026-03-08
                 18.0 C-days to go, at 4.0 a day over 72.0 recent hours

        day         C-days   chill-hours   mol
        2026-03-01    12.0           0.0     -
        2026-03-02     9.0           0.0     -
        2026-03-03     6.0           0.0     -

      """,
  }
}

test "only the gaps inside a stay count against a planting" with scenarios {
  plan_text = """
    gap limit: 12h
    planting: Pepper
      sown: 2026-03-01
      base: 10C
      sensor: propagator
      moved: 2026-03-02 to bench
      milestone Sprouted: 15 C-days
    planting: Leek
      sown: 2026-03-02
      base: 10C
      sensor: bench
      moved: 2026-03-03 to frame
      moved: 2026-03-03 12:00 to bench
      milestone Swollen: 5 C-days
      milestone Sprouted: 7 C-days
    """
  log = """
    time,sensor,temperature,light
    2026-03-01 00:00,bench,15C,
    2026-03-01 00:00,frame,54.5F,
    2026-03-01 00:00,propagator,20C,
    2026-03-01 12:00,frame,54.5F,
    2026-03-01 12:00,propagator,20C,
    2026-03-01 20:00,propagator,20C,
    2026-03-02 00:00,bench,15C,
    2026-03-02 00:00,frame,54.5F,
    2026-03-02 12:00,bench,15C,
    2026-03-02 12:00,frame,54.5F,
    2026-03-03 00:00,bench,15C,
    2026-03-03 06:00,frame,54.5F,
    2026-03-03 12:00,bench,15C,
    2026-03-03 12:00,frame,54.5F,
    2026-03-04 00:00,bench,15C,
    2026-03-04 00:00,frame,54.5F,
    """

  expect warmth(plan_text, log, "plan log --daily --fahrenheit") == CommandResult {
    stdout: """
      Readings through 2026-03-04 00:00 UTC

      Pepper, sown 2026-03-01
        warmth   33.0 F-days above 10C (propagator, bench)
        chill    0.0 chill-hours below 45F (propagator, bench)
        light    not measured
        moved    to bench on 2026-03-02, at 15.0 F-days
        reached  Sprouted on 2026-03-03

        day         F-days   chill-hours   mol
        2026-03-01    15.0           0.0     -
        2026-03-02     9.0           0.0     -
        2026-03-03     9.0           0.0     -

      Leek, sown 2026-03-02
        warmth   14.6 F-days above 10C (bench, frame, bench)
        chill    0.0 chill-hours below 45F (bench, frame, bench)
        light    not measured
        moved    to frame on 2026-03-03, at 9.0 F-days
        moved    to bench on 2026-03-03, at 10.1 F-days
        gaps     1 in temperature, 6.0 hours in all, starting 2026-03-03 00:00
        reached  Swollen on 2026-03-02
        reached  Sprouted on 2026-03-03 (uncertain: after a gap)

        day         F-days   chill-hours   mol
        2026-03-02     9.0           0.0     -
        2026-03-03     5.6*          0.0*    -
        * A gap took part of this day.

      """,
  }
}

test "light has its own stays, and only their part of a night counts" with scenarios {
  plan_text = """
    gap limit: 12h
    recent days: 2
    planting: Lettuce
      sown: 2026-03-01
      base: 10C
      sensor: shelf
      moved: 2026-03-02 08:00 to bench, light roof
      moved: 2026-03-03 to frame
      milestone Green: 10 mol
      milestone Cut: 100 mol
    planting: Basil
      sown: 2026-03-01 08:00
      base: 10C
      sensor: bench
      light sensor: roof
      moved: 2026-03-01 20:00 to shelf
      milestone Green: 20 mol
    """
  log = """
    time,sensor,temperature,light
    2026-03-01 00:00,bench,15C,
    2026-03-01 00:00,frame,12C,
    2026-03-01 00:00,shelf,20C,100umol
    2026-03-01 08:00,roof,,500umol
    2026-03-01 12:00,bench,15C,
    2026-03-01 12:00,frame,12C,
    2026-03-01 12:00,shelf,20C,100umol
    2026-03-01 16:00,roof,,500umol
    2026-03-02 00:00,bench,15C,
    2026-03-02 00:00,frame,12C,
    2026-03-02 00:00,shelf,20C,100umol
    2026-03-02 08:00,roof,,500umol
    2026-03-02 12:00,bench,15C,
    2026-03-02 12:00,frame,12C,
    2026-03-02 12:00,shelf,20C,100umol
    2026-03-02 16:00,roof,,500umol
    2026-03-03 00:00,bench,15C,
    2026-03-03 00:00,frame,12C,
    2026-03-03 00:00,shelf,20C,100umol
    2026-03-03 08:00,roof,,500umol
    2026-03-03 12:00,bench,15C,
    2026-03-03 12:00,frame,12C,
    2026-03-03 12:00,shelf,20C,100umol
    2026-03-03 16:00,roof,,500umol
    2026-03-04 00:00,bench,15C,
    2026-03-04 00:00,frame,12C,
    2026-03-04 00:00,shelf,20C,100umol
    """

  expect warmth(plan_text, log) == CommandResult {
    stdout: """
      Readings through 2026-03-04 00:00 UTC

      Lettuce, sown 2026-03-01
        warmth   18.7 C-days above 10C (shelf, bench, frame)
        chill    0.0 chill-hours below 45F (shelf, bench, frame)
        light    40.3 mol, 15.1 a day (shelf, roof)
        moved    to bench on 2026-03-02, at 13.3 C-days
        moved    to frame on 2026-03-03, at 16.7 C-days
        gaps     1 in light, 16.0 hours in all, starting 2026-03-02 16:00
        reached  Green on 2026-03-02
        next     Cut around 2026-03-07 (uncertain: after a gap)
                 59.7 mol to go, at 14.4 a day over 48.0 recent hours

      Basil, sown 2026-03-01
        warmth   24.2 C-days above 10C (bench, shelf)
        chill    0.0 chill-hours below 45F (bench, shelf)
        light    33.1 mol, 12.4 a day (roof, shelf)
        moved    to shelf on 2026-03-01, at 2.5 C-days
        gaps     1 in light, 4.0 hours in all, starting 2026-03-01 16:00
        reached  Green on 2026-03-02 (uncertain: after a gap)

      """,
  }
}

test "a move has its date in the plan's zone, and 0.0 if no warmth was measured" with scenarios {
  tomato = plan_of("Tomato", "sensor: propagator\n", sown: "2026-02-01")
  plan_text = "zone: Asia/Tokyo\n{tomato}moved: 2026-02-10T20:00Z to bench"
  expect warmth(plan_text, two_places).stdout.contains("to bench on 2026-02-11, at 0.0 C-days\n")
}

test "an unmet quota goes on at each planned stay's pace, and waits at a pace of zero"
    with scenarios {
  plan_text = """
    gap limit: 24h
    planting: Columbine
      sown: 2026-03-01
      base: 10C
      sensor: fridge
      moved: 2026-03-10 to propagator
      moved: 2026-03-13 to bench
      moved: 2026-03-18 to fridge
      milestone Sprouted: 200 chill-hours, 50 C-days
    planting: Primula
      sown: 2026-03-01
      base: 10C
      sensor: fridge
      moved: 2026-03-05 to bench
      milestone Chilled: 200 chill-hours
    """
  log = """
    time,sensor,temperature,light
    2026-03-01 00:00,bench,14C,
    2026-03-01 00:00,fridge,4C,
    2026-03-01 00:00,propagator,20C,
    2026-03-02 00:00,bench,14C,
    2026-03-02 00:00,fridge,4C,
    2026-03-02 00:00,propagator,20C,
    2026-03-03 00:00,bench,14C,
    2026-03-03 00:00,fridge,4C,
    2026-03-03 00:00,propagator,20C,
    """

  expect warmth(plan_text, log) == CommandResult {
    stdout: """
      Readings through 2026-03-03 00:00 UTC

      Columbine, sown 2026-03-01
        warmth   0.0 C-days above 10C (fridge)
        chill    48.0 chill-hours below 45F (fridge)
        light    not measured
        planned  to propagator on 2026-03-10
        planned  to bench on 2026-03-13
        planned  to fridge on 2026-03-18
        next     Sprouted around 2026-03-17
                 152.0 chill-hours to go, at 24.0 a day over 48.0 recent hours
                 50.0 C-days to go, at 0.0 a day over 48.0 recent hours
                 then 10.0 a day from 2026-03-10 (propagator)
                 then 4.0 a day from 2026-03-13 (bench)

      Primula, sown 2026-03-01
        warmth   0.0 C-days above 10C (fridge)
        chill    48.0 chill-hours below 45F (fridge)
        light    not measured
        planned  to bench on 2026-03-05
        next     Chilled: no estimate without recent progress
                 152.0 chill-hours to go, at 24.0 a day over 48.0 recent hours
                 then 0.0 a day from 2026-03-05 (bench)

      """,
  }
}

test "an estimate starts no sooner than its stay, and stops at a sensor with no pace"
    with scenarios {
  plan_text = """
    gap limit: 24h
    recent days: 1
    planting: Tomato
      sown: 2026-03-01
      base: 10C
      sensor: propagator
      moved: 2026-03-04 to bench
      milestone Sprouted: 35 C-days
    planting: Pepper
      sown: 2026-03-01
      base: 10C
      sensor: propagator
      moved: 2026-03-05 to frame
      moved: 2026-03-06 to bench
      milestone Sprouted: 50 C-days
    planting: Lemon
      sown: 2026-03-01
      base: 10C
      sensor: propagator
      moved: 2026-03-02 to propagator
      moved: 2026-06-12 to bench
      milestone Flowers: 2094 C-days
    """
  log = """
    time,sensor,temperature,light
    2026-03-01 00:00,bench,14C,
    2026-03-01 00:00,frame,12C,
    2026-03-01 00:00,propagator,20C,
    2026-03-01 12:00,frame,12C,
    2026-03-02 00:00,bench,14C,
    2026-03-02 00:00,propagator,20C,
    2026-03-03 00:00,bench,14C,
    2026-03-03 00:00,propagator,20C,
    2026-03-03 12:00,bench,14C,
    2026-03-04 00:00,propagator,20C,
    """

  expect warmth(plan_text, log) == CommandResult {
    stdout: """
      Readings through 2026-03-04 00:00 UTC

      Tomato, sown 2026-03-01
        warmth  30.0 C-days above 10C (propagator, bench)
        chill   0.0 chill-hours below 45F (propagator, bench)
        light   not measured
        moved   to bench on 2026-03-04, at 30.0 C-days
        next    Sprouted around 2026-03-05
                5.0 C-days to go, at 4.0 a day over 24.0 recent hours

      Pepper, sown 2026-03-01
        warmth   30.0 C-days above 10C (propagator)
        chill    0.0 chill-hours below 45F (propagator)
        light    not measured
        planned  to frame on 2026-03-05
        planned  to bench on 2026-03-06
        next     Sprouted: no estimate without recent readings
                 20.0 C-days to go, at 10.0 a day over 24.0 recent hours

      Lemon, sown 2026-03-01
        warmth   30.0 C-days above 10C (propagator)
        chill    0.0 chill-hours below 45F (propagator)
        light    not measured
        moved    to propagator on 2026-03-02, at 10.0 C-days
        planned  to bench on 2026-06-12
        next     Flowers: over a year away at the recent pace
                 2064.0 C-days to go, at 10.0 a day over 24.0 recent hours
                 then 4.0 a day from 2026-06-12 (bench)

      """,
  }
}

// The day gives the unnamed sensor 10 C-days, the bench 5 and the fridge none. The frame has no
// pace. Returns the lines of the estimate.
fn with_moves(moves: [Str], quota: Str, sown: Str = "2026-03-01") -> List<Text> {
  var log = "time,sensor,temperature\n2026-03-01 00:00,frame,15C\n"
  for at in ["2026-03-01 00:00", "2026-03-01 12:00", "2026-03-02 00:00"] {
    log.add("{at},,20C\n{at},bench,15C\n{at},fridge,4C\n")
  }

  plan_text = pea.replace("2026-03-01", sown) + "sensor: unnamed\nmilestone A: {quota} C-days\n"
  outcome = warmth(plan_text + moves.map(move => "moved: {move}\n").join(""), log)
  (_, some(estimate)) = outcome.stdout.cut_text("next") else panic("there's an estimate")
  estimate.lines().map(line => Text(line.trim()))
}

test "a quota that's met on the stroke of a planned move doesn't come to that stay" with scenarios {
  expect with_moves(["2026-03-04 to {each("frame", "fridge")}"], "30")
    == ["A around 2026-03-03", "20.0 C-days to go, at 10.0 a day over 24.0 recent hours"]
  expect with_moves(["2026-03-04 to frame"], "30.0000000001")[0]
    == "A: no estimate without recent readings"
}

test "the 365 days cover all of a quota's stays, even those where it waits" with scenarios {
  moves = ["2026-03-03 to fridge", "2027-03-01 to bench"]
  expect with_moves(moves, "25")[0] == "A around 2027-03-01"
  expect with_moves(moves, "25.0000000001")[0] == "A: over a year away at the recent pace"
}

test "a quota comes to a stay that's over a year away" with scenarios {
  expect with_moves(["2026-03-03 to fridge", "9999-12-31 to bench"], "21") == [
    "A: over a year away at the recent pace",
    "11.0 C-days to go, at 10.0 a day over 24.0 recent hours",
    "then 0.0 a day from 2026-03-03 (fridge)",
    "then 5.0 a day from 9999-12-31 (bench)",
  ]
}

test "a sowing that's still to come starts in its first place" with scenarios {
  expect with_moves(["2026-04-03 to bench"], "30", "2026-04-01") == [
    "A around 2026-04-04",
    "30.0 C-days to go, at 10.0 a day over 24.0 recent hours",
    "then 5.0 a day from 2026-04-03 (bench)",
  ]
}

fn without(lines: [Text], openings: [Str]) -> List<Text> {
  lines.filter(line => not openings.any(opening => line.starts_with(opening)))
}

test "a move that keeps both sensors changes no figure, date or mark" (seed: u64) with scenarios {
  var rng = random.new(seed)
  house = Greenhouse.draw(edit rng)
  var restless = copy house
  for edit crop in restless.crops {
    for _ in 0..4 {
      hour = crop.sown + 1 + rng.below(150)
      if crop.moves.any(move => move.hour == hour) { continue }

      (thermometer, meter) = (crop.sensor_at(:warmth, hour), crop.sensor_at(:light, hour))
      is_implied = thermometer == meter or thermometer == :fridge
      crop.moves.push(Relocation {
        hour,
        thermometer,
        light_meter: if is_implied { none } else { meter },
      })

      crop.moves.sort_by(move => move.hour)
    }
  }

  expect without(report_on(restless, "", edit rng), ["moved", "planned"])
    == without(report_on(house, "", edit rng), ["moved", "planned"])
}

fn the_past(lines: [Text]) -> List<Text> {
  without(lines, ["planned", "next", "then"]).filter(line => not line.contains(" to go"))
}

test "a planned move changes no total, and no milestone that's reached" (seed: u64) with scenarios {
  var rng = random.new(seed)
  var house = Greenhouse.draw(edit rng)
  latest = house.latest()
  for edit crop in house.crops { crop.moves.retain(move => move.hour <= latest) }
  unplanned = report_on(house, "", edit rng)

  for edit crop in house.crops {
    crop.moves += draw_moves(max(latest, crop.sown), 2, edit rng)
  }

  expect the_past(report_on(house, "", edit rng)) == the_past(unplanned)
}

// The probe writes 20C at every hour of a morning, except for these hours.
fn glitching(gap_limit: Str, bad_hours: [Int]) -> Text {
  var log = "time,temperature\n"
  for hour in 0..=12 {
    log.add("2026-03-01 {hour.zero_pad(2)}:00,{if bad_hours.has(hour) { "85C" } else { "20C" }}\n")
  }

  warmth("error values: 85C\n{pea.replace("12h", gap_limit)}milestone A: 3 C-days", log).stdout
}

test "a glitch costs no warmth, if the good readings around it are within the gap limit"
    with scenarios {
  expect each(glitching("2h", [3]), glitching("3h", [3, 4])).ends_with("""
    Pea, sown 2026-03-01
      warmth   5.0 C-days above 10C
      chill    0.0 chill-hours below 5C
      light    not measured
      reached  A on 2026-03-01

    """)
}

test "errors never bridge a wait that's longer than the gap limit" with scenarios {
  expect glitching(each("1h", "179m"), [3, 4]).ends_with("""
    Pea, sown 2026-03-01
      warmth   3.8 C-days above 10C
      chill    0.0 chill-hours below 5C
      light    not measured
      gaps     1 in temperature, 3.0 hours in all, starting 2026-03-01 02:00
      reached  A on 2026-03-01 (uncertain: after a gap)

    """)
}

test "an error doesn't set the report's end, but the light in its row does" with scenarios {
  (light, end) = each(("", "06:00"), ("1lux", "12:00"))
  log = "time,temperature,light\n2026-03-01 06:00,20C,\n2026-03-01 12:00,85C,{light}"
  expect warmth("error values: 85C\n{pea}", log).stdout
    .starts_with("Readings through 2026-03-01 {end} UTC\n")
}

test "a sensor that has only errors has no temperature readings" with scenarios {
  plan_text = "error values: 12C\n{pea}"
  expect warmth(plan_text, three_sensors).stdout.contains("5.0 C-days above 10C (bench)")
  expect warmth(plan_text + "moved: 2026-04-01 to frame", three_sensors)
    == refused("plan:7: there are no temperature readings from 'frame'")
  expect warmth(plan_text, "time,temperature\n2026-03-01,12C") == refused("there are no readings")
}

const lists_errors = "gap limit: 24h\nerror values: 85C, -127C"
const sprouts = "milestone Sprouted: 20 C-days"

const glitchy_day = """
  time,temperature
  2026-03-01 00:00,22C
  2026-03-01 06:00,85C
  2026-03-01 12:00,22C
  2026-03-01 18:00,-127C
  2026-03-02 00:00,22C
  """

test "error values are left out, and counted under the report's end" with scenarios {
  plan_text = plan_of("Tomato", sprouts, settings: lists_errors)
  expect warmth(plan_text, glitchy_day) == CommandResult {
    stdout: """
      Readings through 2026-03-02 00:00 UTC
      Error values left out: 2 from unnamed

      Tomato, sown 2026-03-01
        warmth  12.0 C-days above 10C
        chill   0.0 chill-hours below 45F
        light   not measured
        next    Sprouted around 2026-03-02
                8.0 C-days to go, at 12.0 a day over 24.0 recent hours

      """,
  }
}

test "a plan that lists no error values believes every reading" with scenarios {
  expect warmth(plan_of("Tomato", sprouts), glitchy_day) == CommandResult {
    stdout: """
      Readings through 2026-03-02 00:00 UTC

      Tomato, sown 2026-03-01
        warmth   22.0 C-days above 10C
        chill    10.8 chill-hours below 45F
        light    not measured
        reached  Sprouted on 2026-03-01

      """,
  }
}

test "a line runs through a run of errors, and a wild reading still counts" with scenarios {
  plan_text = plan_of("Tomato", "chill below: 7C", settings: lists_errors)
  log = """
    time,temperature (C)
    2026-03-01 00:00,4
    2026-03-01 03:00,85
    2026-03-01 04:00,85.0C
    2026-03-01 12:00,16
    2026-03-02 00:00,16
    2026-03-02 12:00,84.9
    2026-03-03 00:00,16
    """

  expect warmth(plan_text, log, "plan log --daily") == CommandResult {
    stdout: """
      Readings through 2026-03-03 00:00 UTC
      Error values left out: 2 from unnamed

      Tomato, sown 2026-03-01
        warmth  44.2 C-days above 10C
        chill   3.0 chill-hours below 7C
        light   not measured

        day         C-days   chill-hours   mol
        2026-03-01     3.8           3.0     -
        2026-03-02    40.5           0.0     -

      """,
  }
}

test "errors are counted once for each sensor and time, wherever the plantings were"
    with scenarios {
  plan_text = """
    gap limit: 24h
    error values: -127C, 85C
    planting: Tomato
      sown: 2026-03-02
      base: 10C
      sensor: bench
      milestone Sprouted: 10 C-days, 15 mol
    """
  log = """
    time,sensor,temperature,light
    2026-03-01 00:00,Frame,5C,
    2026-03-01 06:00,Frame,85C,
    2026-03-01 12:00,bench,20C,0umol
    2026-03-01 18:00,bench,-127C,0umol
    2026-03-02 00:00,bench,20C,0umol
    2026-03-02 12:00,bench,85C,400umol
    """
  more = """
    time,sensor,temperature,light
    2026-03-02 12:00,bench,85C,400umol
    2026-03-03 00:00,bench,20C,0umol
    """

  expect run_on([("plan", plan_text), ("a", log), ("b", more)], "plan a b") == CommandResult {
    stdout: """
      Readings through 2026-03-03 00:00 UTC
      Error values left out: 2 from bench, 1 from frame

      Tomato, sown 2026-03-02
        warmth   10.0 C-days above 10C (bench)
        chill    0.0 chill-hours below 45F (bench)
        light    17.3 mol, 17.3 a day (bench)
        reached  Sprouted on 2026-03-02

      """,
  }
}

test "an error is counted beside a good reading, and after the report's end" with scenarios {
  plan_text = """
    gap limit: 24h
    error values: 185F, -196.6F
    planting: Tomato
      sown: 2026-03-01
      base: 50F
      milestone Sprouted: 50 F-days
    """
  log = """
    time,temperature
    2026-03-01 00:00,68F
    2026-03-01 12:00,185F
    2026-03-01 12:00,86F
    2026-03-02 00:00,68F
    2026-03-02 01:00,-196.6F
    """

  expect warmth(plan_text, log, "plan log --fahrenheit") == CommandResult {
    stdout: """
      Readings through 2026-03-02 00:00 UTC
      Error values left out: 2 from unnamed

      Tomato, sown 2026-03-01
        warmth  27.0 F-days above 50F
        chill   0.0 chill-hours below 45F
        light   not measured
        next    Sprouted around 2026-03-02
                23.0 F-days to go, at 27.0 a day over 24.0 recent hours

      """,
  }
}

test "logs with no errors get no line about them" with scenarios {
  plan_text = plan_of("Tomato", settings: "gap limit: 24h\nerror values: 85C")
  log = "time,temperature\n2026-03-01 00:00,22C\n2026-03-02 00:00,22C\n"

  expect warmth(plan_text, log) == CommandResult {
    stdout: """
      Readings through 2026-03-02 00:00 UTC

      Tomato, sown 2026-03-01
        warmth  12.0 C-days above 10C
        chill   0.0 chill-hours below 45F
        light   not measured

      """,
  }
}

test "a bad list of error values is refused with its line" with scenarios {
  expect warmth(
    plan_of("Tomato", sprouts, settings: lists_errors.replace("-127C", "-127")),
    glitchy_day,
  ) == refused("plan:2: '-127' needs C or F after the number")
}

test "a planting can't follow a sensor that has only errors" with scenarios {
  plan_text = plan_of("Tomato", "sensor: frame", settings: lists_errors)
  log = """
    time,sensor,temperature
    2026-03-01 00:00,bench,22C
    2026-03-01 00:00,frame,-127C
    2026-03-01 12:00,frame,-127C
    2026-03-02 00:00,bench,22C
    """

  expect warmth(plan_text, log) == refused("plan:3: there are no temperature readings from 'frame'")
}

test "a failing probe is spelled as in the brackets, whatever its name holds" with scenarios {
  name = "\"A\u{1b}[1m\nB\u{200e}c\""
  log = "time,sensor,temperature\n"
    + glitchy_day.lines()[1..].map(row => row.replace(",", ",{name},")).join("\n")
  lines = warmth(plan_of("Tomato", sprouts, settings: lists_errors), log).stdout.lines()
  spelled = "a\u{fffd}[1m\u{fffd}bc"
  expect lines[1] == "Error values left out: 2 from {spelled}" and lines[4].ends_with("({spelled})")
}

test "errors at a time that the clocks showed twice are counted for each hour" with scenarios {
  log = "time,temperature\n2026-10-25 00:00,5C\n2026-10-25 01:00,85C\n2026-10-25 01:00,85C"
  plan_text = plan_of("Tomato", sprouts, settings: lists_errors)
  expect warmth("zone: Europe/London\n{plan_text}", log, each("plan log", "plan log log")).stdout
    .contains("\nError values left out: 2 from unnamed\n")
}

test "a misnamed column neither merges two probes nor hides a quantity" with scenarios {
  two_probes = """
    time,sensor id,temperature
    2026-03-01 00:00,bench,20C
    2026-03-01 00:01,fridge,0C
    2026-03-02 00:00,bench,20C
    2026-03-02 00:01,fridge,0C
    """

  expect warmth(plan_of("Pea"), two_probes)
    == refused("log:1: the heading 'sensor id' should be 'sensor'")

  beside_light = "time,Temp_C,light\n2026-03-01 00:00,20,100umol\n2026-03-02 00:00,20,100umol"
  expect warmth(plan_of("Pea"), beside_light)
    == refused("log:1: the heading 'Temp_C' should be 'temperature', with any unit in brackets")
}

test "a range of hours isn't taken for a move with an offset" with scenarios {
  plan_text = "zone: Europe/London\n"
    + plan_of("Pea", "sensor: bench\nmoved: 2026-03-02 09:00-11:00 to frame")
  var log = "time,sensor,temperature\n"
  for day in 1..=3 {
    log.add("2026-03-0{day} 00:00,bench,20C\n2026-03-0{day} 00:00,frame,5C\n")
  }

  expect warmth(plan_text, log) == refused(
    "plan:7: '2026-03-02 09:00-11:00' is a range of hours or has another zone's offset, "
      + "but one time is wanted, such as 2026-03-01 14:30"
  )
}

test "a move may have its own zone's minus offset, and a log any offset" with scenarios {
  plan_text = "zone: America/New_York\n"
    + plan_of("Pea", "sensor: bench\nmoved: 2026-03-02 12:00-05:00 to frame")
  var log = "time,sensor,sensor battery,temperature (C),temperature max,humidity\n"
  for day in 1..=3 {
    log.add("2026-03-0{day} 00:00,bench,98,20,25,60\n2026-03-0{day} 02:00-03:00,frame,71,5,9,80\n")
  }

  expect warmth(plan_text, log) == CommandResult {
    stdout: """
      Readings through 2026-03-03 00:00 EST

      Pea, sown 2026-03-01
        warmth  15.0 C-days above 10C (bench, frame)
        chill   12.0 chill-hours below 45F (bench, frame)
        light   not measured
        moved   to frame on 2026-03-02, at 15.0 C-days

      """,
  }
}

// Each file's rows are "HH:MM,TEMPERATURE", on the night when London's clocks go back.
fn warmth_as_clocks_go_back(first: [Str], second: [Str]) -> CommandResult {
  plan_text = """
    zone: Europe/London
    gap limit: 1h
    planting: Pea
    sown: 2026-10-25 00:30
    base: 10C
    milestone Chilled: 1 chill-hours
    """

  logs = [first, second].map(rows => {
    "time,temperature\n" + rows.map(row => "2026-10-25 {row}\n").join("")
  })

  run_on([("plan", plan_text), ("a", logs[0]), ("b", logs[1])], "plan a b")
}

test "an offset in one copy of an export doesn't put the other an hour later" with scenarios {
  expect warmth_as_clocks_go_back(["01:10+01:00,5C", "01:40,4C"], ["01:10,5C", "01:40,4C"])
    == refused(
      "b:2: the clocks showed '2026-10-25 01:10' twice, so it needs an offset such as +01:00"
    )
}

test "a file carries on from one whose last rows have offsets" with scenarios {
  expect warmth_as_clocks_go_back(
    ["00:30,5C", "01:15+01:00,5C", "01:00+00:00,5C"],
    ["01:45,5C", "02:30,5C"],
  )
    == CommandResult {
      stdout: """
        Readings through 2026-10-25 02:30 GMT

        Pea, sown 2026-10-25
          warmth   0.0 C-days above 10C
          chill    3.0 chill-hours below 45F
          light    not measured
          reached  Chilled on 2026-10-25

        """,
    }
}
