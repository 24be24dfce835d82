// These tests run the real main on a simulated machine.
import random { Rng }
import server/scenarios { CommandResult, run_command, start_command }
import ./end_to_end/samples { one_day, pea, plan_of, three_sensors }
import ./greenhouse { Greenhouse, Relocation, draw_moves }
import ./model { expected_report }

pub fn run_on(files: [(Str, [u8])], arguments: Str, input: [u8] = []) -> CommandResult {
  var outcome = CommandResult {}
  scenarios.run(main, autostart: false, files: files, () => {
    outcome = run_command(arguments, input)
  })

  outcome
}

// The log is on standard input too.
pub fn warmth(plan_text: [u8], log: [u8], arguments: Str = "plan log") -> CommandResult {
  run_on([("plan", plan_text), ("log", log)], arguments, input: log)
}

pub fn refused(message: Str) -> CommandResult {
  CommandResult { exit_code: 1, stderr: "warmth: {message}\n" }
}

test "each kind of failure has its exit code" with scenarios {
  expect warmth(pea + "oops", one_day) == refused("plan:6: expected 'key: value'")
  expect warmth(pea, "time,light") == refused("there are no readings")
  expect warmth(pea, [0xb0]) == refused("log:1: this isn't UTF-8 text")
  expect warmth(pea, one_day, "plan x")
    == CommandResult { exit_code: 2, stderr: "warmth: x: no such file or folder\n" }
  expect warmth(pea, one_day, "plan").exit_code == 2
}

test "a degree sign in Latin-1 is refused with its line" with scenarios {
  log = concat(["time,temperature\n2026-03-01 00:00,5C\n2026-03-01 01:00,5", [0xb0], "C\n"])
  expect warmth(pea, log) == refused("log:3: this isn't UTF-8 text")
}

test "whatever byte spoils a value in either file, it's a mistake on that line" (byte: u8)
    with scenarios {
  (file, text) = each(("plan", pea), ("log", one_day))
  lines = text.lines()
  line = each(3..=5)  // In both files, these lines end in a value that an x can't follow.
  spoiled = concat([lines[..line].join("\n"), "x", [byte], "\n", lines[line..].join("\n")])

  outcome = if file == "plan" { warmth(spoiled, one_day) } else { warmth(pea, spoiled) }
  expect outcome.exit_code == 1 and outcome.stdout == ""
  expect outcome.stderr.starts_with("warmth: {file}:{line}: ")
}

test "a reader that goes away ends the tool with 141" with scenarios {
  scenarios.run(main, autostart: false, files: [("plan", pea), ("log", one_day)], () => {
    process = start_command("plan log")
    process.close_output()
    expect process.wait_for_exit(1m) == 141
  })
}

// Writes the greenhouse down in some way, and returns the lines after the first. A threshold is
// printed as it was written, so it's checked against the plan and left out.
fn report_on(house: Greenhouse, options: Str, edit rng: Rng) -> List<Text> {
  plan_text = house.write_plan(edit rng)
  (first, second) = house.write_logs(edit rng)
  outcome = run_on([("plan", plan_text), ("a", first), ("b", second)], "plan a b --daily {options}")
  expect outcome.stderr == "" and outcome.exit_code == 0

  var lines = List<Text>(), planting = 0
  for line in outcome.stdout.lines()[1..] {
    var words = line.words().list()
    if words is ["Crop", ..] { planting += 1 }
    if words is ["warmth" | "chill", _, _, side, threshold, ..] {
      key = if side == "above" { "base" } else { "chill below" }
      expect plan_text.split_text("planting:").list()[planting].contains("{key}: {threshold}\n")
      words.remove(4)
    }

    if not words.is_empty() { lines.push(words.join(" ")) }
  }

  lines
}

// Each writing also chooses afresh which of the listed values each error was.
test "no scale, unit, offset, order or split into files changes the report" (seed: u64)
    with scenarios {
  var rng = random.new(seed)
  house = Greenhouse.draw(edit rng)
  expect report_on(house, "", edit rng) == report_on(house, "", edit rng)
}

test "the whole report agrees with a slow model" (seed: u64, in_fahrenheit: Bool) with scenarios {
  var rng = random.new(seed)
  house = Greenhouse.draw(edit rng)
  expect report_on(house, if in_fahrenheit { "-f" } else { "" }, edit rng)
    == expected_report(house, in_fahrenheit)
}

// Keeps the totals, means and milestones, and drops the table of days and all mention of gaps.
fn figures(lines: [Text]) -> List<Text> {
  lines
    .filter(line => not (line[0].is_digit() or line.starts_with("gaps") or line.starts_with("*")))
    .map(line => line.replace(" (uncertain: after a gap)", ""))
}

test "a meter that sleeps at night gives the same figures as one that logs zero" (seed: u64)
    with scenarios {
  var rng = random.new(seed)
  (asleep, awake) = Greenhouse.draw_asleep_and_awake(edit rng)
  expect figures(report_on(asleep, "", edit rng)) == figures(report_on(awake, "", edit rng))
}

fn without(lines: [Text], openings: [Str]) -> List<Text> {
  lines.filter(line => not openings.any(opening => line.starts_with(opening)))
}

test "a move that keeps both sensors changes no figure, date or mark" (seed: u64) with scenarios {
  var rng = random.new(seed)
  house = Greenhouse.draw(edit rng)
  var restless = copy house
  for edit crop in restless.crops {
    for _ in 0..4 {
      hour = crop.sown + 1 + rng.below(150)
      if crop.moves.any(move => move.hour == hour) { continue }

      (thermometer, meter) = (crop.sensor_at(:warmth, hour), crop.sensor_at(:light, hour))
      is_implied = thermometer == meter or thermometer == :fridge
      crop.moves.push(Relocation {
        hour,
        thermometer,
        light_meter: if is_implied { none } else { meter },
      })

      crop.moves.sort_by(move => move.hour)
    }
  }

  expect without(report_on(restless, "", edit rng), ["moved", "planned"])
    == without(report_on(house, "", edit rng), ["moved", "planned"])
}

fn the_past(lines: [Text]) -> List<Text> {
  without(lines, ["planned", "next", "then"]).filter(line => not line.contains(" to go"))
}

test "a planned move changes no total, and no milestone that's reached" (seed: u64) with scenarios {
  var rng = random.new(seed)
  var house = Greenhouse.draw(edit rng)
  latest = house.latest()
  for edit crop in house.crops { crop.moves.retain(move => move.hour <= latest) }
  unplanned = report_on(house, "", edit rng)

  for edit crop in house.crops {
    crop.moves += draw_moves(max(latest, crop.sown), 2, edit rng)
  }

  expect the_past(report_on(house, "", edit rng)) == the_past(unplanned)
}

// The probe writes 20C at every hour of a morning, except for these hours.
fn glitching(gap_limit: Str, bad_hours: [Int]) -> Text {
  var log = "time,temperature\n"
  for hour in 0..=12 {
    log.add("2026-03-01 {hour.zero_pad(2)}:00,{if bad_hours.has(hour) { "85C" } else { "20C" }}\n")
  }

  warmth("error values: 85C\n{pea.replace("12h", gap_limit)}milestone A: 3 C-days", log).stdout
}

test "a glitch costs no warmth, if the good readings around it are within the gap limit"
    with scenarios {
  expect each(glitching("2h", [3]), glitching("3h", [3, 4])).ends_with("""
    Pea, sown 2026-03-01
      warmth   5.0 C-days above 10C
      chill    0.0 chill-hours below 5C
      light    not measured
      reached  A on 2026-03-01

    """)
}

test "errors never bridge a wait that's longer than the gap limit" with scenarios {
  expect glitching(each("1h", "179m"), [3, 4]).ends_with("""
    Pea, sown 2026-03-01
      warmth   3.8 C-days above 10C
      chill    0.0 chill-hours below 5C
      light    not measured
      gaps     1 in temperature, 3.0 hours in all, starting 2026-03-01 02:00
      reached  A on 2026-03-01 (uncertain: after a gap)

    """)
}

test "an error doesn't set the report's end, but the light in its row does" with scenarios {
  (light, end) = each(("", "06:00"), ("1lux", "12:00"))
  log = "time,temperature,light\n2026-03-01 06:00,20C,\n2026-03-01 12:00,85C,{light}"
  expect warmth("error values: 85C\n{pea}", log).stdout
    .starts_with("Readings through 2026-03-01 {end} UTC\n")
}

test "a sensor that has only errors has no temperature readings" with scenarios {
  plan_text = "error values: 12C\n{pea}"
  expect warmth(plan_text, three_sensors).stdout.contains("5.0 C-days above 10C (bench)")
  expect warmth(plan_text + "moved: 2026-04-01 to frame", three_sensors)
    == refused("plan:7: there are no temperature readings from 'frame'")
  expect warmth(plan_text, "time,temperature\n2026-03-01,12C") == refused("there are no readings")
}

const lists_errors = "gap limit: 24h\nerror values: 85C, -127C"
const sprouts = "milestone Sprouted: 20 C-days"

const glitchy_day = """
  time,temperature
  2026-03-01 00:00,22C
  2026-03-01 06:00,85C
  2026-03-01 12:00,22C
  2026-03-01 18:00,-127C
  2026-03-02 00:00,22C
  """

test "error values are left out, and counted under the report's end" with scenarios {
  plan_text = plan_of("Tomato", sprouts, settings: lists_errors)
  expect warmth(plan_text, glitchy_day) == CommandResult {
    stdout: """
      Readings through 2026-03-02 00:00 UTC
      Error values left out: 2 from unnamed

      Tomato, sown 2026-03-01
        warmth  12.0 C-days above 10C
        chill   0.0 chill-hours below 45F
        light   not measured
        next    Sprouted around 2026-03-02
                8.0 C-days to go, at 12.0 a day over 24.0 recent hours

      """,
  }
}

test "a plan that lists no error values believes every reading" with scenarios {
  expect warmth(plan_of("Tomato", sprouts), glitchy_day) == CommandResult {
    stdout: """
      Readings through 2026-03-02 00:00 UTC

      Tomato, sown 2026-03-01
        warmth   22.0 C-days above 10C
        chill    10.8 chill-hours below 45F
        light    not measured
        reached  Sprouted on 2026-03-01

      """,
  }
}

test "a line runs through a run of errors, and a wild reading still counts" with scenarios {
  plan_text = plan_of("Tomato", "chill below: 7C", settings: lists_errors)
  log = """
    time,temperature (C)
    2026-03-01 00:00,4
    2026-03-01 03:00,85
    2026-03-01 04:00,85.0C
    2026-03-01 12:00,16
    2026-03-02 00:00,16
    2026-03-02 12:00,84.9
    2026-03-03 00:00,16
    """

  expect warmth(plan_text, log, "plan log --daily") == CommandResult {
    stdout: """
      Readings through 2026-03-03 00:00 UTC
      Error values left out: 2 from unnamed

      Tomato, sown 2026-03-01
        warmth  44.2 C-days above 10C
        chill   3.0 chill-hours below 7C
        light   not measured

        day         C-days   chill-hours   mol
        2026-03-01     3.8           3.0     -
        2026-03-02    40.5           0.0     -

      """,
  }
}

test "errors are counted once for each sensor and time, wherever the plantings were"
    with scenarios {
  plan_text = """
    gap limit: 24h
    error values: -127C, 85C
    planting: Tomato
      sown: 2026-03-02
      base: 10C
      sensor: bench
      milestone Sprouted: 10 C-days, 15 mol
    """
  log = """
    time,sensor,temperature,light
    2026-03-01 00:00,Frame,5C,
    2026-03-01 06:00,Frame,85C,
    2026-03-01 12:00,bench,20C,0umol
    2026-03-01 18:00,bench,-127C,0umol
    2026-03-02 00:00,bench,20C,0umol
    2026-03-02 12:00,bench,85C,400umol
    """
  more = """
    time,sensor,temperature,light
    2026-03-02 12:00,bench,85C,400umol
    2026-03-03 00:00,bench,20C,0umol
    """

  expect run_on([("plan", plan_text), ("a", log), ("b", more)], "plan a b") == CommandResult {
    stdout: """
      Readings through 2026-03-03 00:00 UTC
      Error values left out: 2 from bench, 1 from frame

      Tomato, sown 2026-03-02
        warmth   10.0 C-days above 10C (bench)
        chill    0.0 chill-hours below 45F (bench)
        light    17.3 mol, 17.3 a day (bench)
        reached  Sprouted on 2026-03-02

      """,
  }
}

test "an error is counted beside a good reading, and after the report's end" with scenarios {
  plan_text = """
    gap limit: 24h
    error values: 185F, -196.6F
    planting: Tomato
      sown: 2026-03-01
      base: 50F
      milestone Sprouted: 50 F-days
    """
  log = """
    time,temperature
    2026-03-01 00:00,68F
    2026-03-01 12:00,185F
    2026-03-01 12:00,86F
    2026-03-02 00:00,68F
    2026-03-02 01:00,-196.6F
    """

  expect warmth(plan_text, log, "plan log --fahrenheit") == CommandResult {
    stdout: """
      Readings through 2026-03-02 00:00 UTC
      Error values left out: 2 from unnamed

      Tomato, sown 2026-03-01
        warmth  27.0 F-days above 50F
        chill   0.0 chill-hours below 45F
        light   not measured
        next    Sprouted around 2026-03-02
                23.0 F-days to go, at 27.0 a day over 24.0 recent hours

      """,
  }
}

test "logs with no errors get no line about them" with scenarios {
  plan_text = plan_of("Tomato", settings: "gap limit: 24h\nerror values: 85C")
  log = "time,temperature\n2026-03-01 00:00,22C\n2026-03-02 00:00,22C\n"

  expect warmth(plan_text, log) == CommandResult {
    stdout: """
      Readings through 2026-03-02 00:00 UTC

      Tomato, sown 2026-03-01
        warmth  12.0 C-days above 10C
        chill   0.0 chill-hours below 45F
        light   not measured

      """,
  }
}

test "a bad list of error values is refused with its line" with scenarios {
  expect warmth(
    plan_of("Tomato", sprouts, settings: lists_errors.replace("-127C", "-127")),
    glitchy_day,
  ) == refused("plan:2: '-127' needs C or F after the number")
}

test "a planting can't follow a sensor that has only errors" with scenarios {
  plan_text = plan_of("Tomato", "sensor: frame", settings: lists_errors)
  log = """
    time,sensor,temperature
    2026-03-01 00:00,bench,22C
    2026-03-01 00:00,frame,-127C
    2026-03-01 12:00,frame,-127C
    2026-03-02 00:00,bench,22C
    """

  expect warmth(plan_text, log) == refused("plan:3: there are no temperature readings from 'frame'")
}

test "a failing probe is spelled as in the brackets, whatever its name holds" with scenarios {
  name = "\"A\u{1b}[1m\nB\u{200e}c\""
  log = "time,sensor,temperature\n"
    + glitchy_day.lines()[1..].map(row => row.replace(",", ",{name},")).join("\n")
  lines = warmth(plan_of("Tomato", sprouts, settings: lists_errors), log).stdout.lines()
  spelled = "a\u{fffd}[1m\u{fffd}bc"
  expect lines[1] == "Error values left out: 2 from {spelled}" and lines[4].ends_with("({spelled})")
}

test "errors at a time that the clocks showed twice are counted for each hour" with scenarios {
  log = "time,temperature\n2026-10-25 00:00,5C\n2026-10-25 01:00,85C\n2026-10-25 01:00,85C"
  plan_text = plan_of("Tomato", sprouts, settings: lists_errors)
  expect warmth("zone: Europe/London\n{plan_text}", log, each("plan log", "plan log log")).stdout
    .contains("\nError values left out: 2 from unnamed\n")
}

test "a misnamed column neither merges two probes nor hides a quantity" with scenarios {
  two_probes = """
    time,sensor id,temperature
    2026-03-01 00:00,bench,20C
    2026-03-01 00:01,fridge,0C
    2026-03-02 00:00,bench,20C
    2026-03-02 00:01,fridge,0C
    """

  expect warmth(plan_of("Pea"), two_probes)
    == refused("log:1: the heading 'sensor id' should be 'sensor'")

  beside_light = "time,Temp_C,light\n2026-03-01 00:00,20,100umol\n2026-03-02 00:00,20,100umol"
  expect warmth(plan_of("Pea"), beside_light)
    == refused("log:1: the heading 'Temp_C' should be 'temperature', with any unit in brackets")
}

// Each file's rows are "HH:MM,TEMPERATURE", on the night when London's clocks go back.
fn warmth_as_clocks_go_back(first: [Str], second: [Str]) -> CommandResult {
  plan_text = """
    zone: Europe/London
    gap limit: 1h
    planting: Pea
    sown: 2026-10-25 00:30
    base: 10C
    milestone Chilled: 1 chill-hours
    """

  logs = [first, second].map(rows => {
    "time,temperature\n" + rows.map(row => "2026-10-25 {row}\n").join("")
  })

  run_on([("plan", plan_text), ("a", logs[0]), ("b", logs[1])], "plan a b")
}

test "an offset in one copy of an export doesn't put the other an hour later" with scenarios {
  expect warmth_as_clocks_go_back(["01:10+01:00,5C", "01:40,4C"], ["01:10,5C", "01:40,4C"])
    == refused(
      "b:2: the clocks showed '2026-10-25 01:10' twice, so it needs an offset such as +01:00"
    )
}

test "a file carries on from one whose last rows have offsets" with scenarios {
  expect warmth_as_clocks_go_back(
    ["00:30,5C", "01:15+01:00,5C", "01:00+00:00,5C"],
    ["01:45,5C", "02:30,5C"],
  )
    == CommandResult {
      stdout: """
        Readings through 2026-10-25 02:30 GMT

        Pea, sown 2026-10-25
          warmth   0.0 C-days above 10C
          chill    3.0 chill-hours below 45F
          light    not measured
          reached  Chilled on 2026-10-25

        """,
    }
}
