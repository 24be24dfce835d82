// A probe that glitches, and the plan's list of its error values.
import server/scenarios { CommandResult }
import ../main { refused, run_on, warmth }
import ./samples { pea, plan_of, three_sensors }

const lists_errors = "gap limit: 24h\nerror values: 85C, -127C"
const sprouts = "milestone Sprouted: 20 C-days"

const glitchy_day = """
  time,temperature
  2026-03-01 00:00,22C
  2026-03-01 06:00,85C
  2026-03-01 12:00,22C
  2026-03-01 18:00,-127C
  2026-03-02 00:00,22C
  """

// The probe writes 20C at every hour of a morning, except for these hours.
fn glitching(gap_limit: Str, bad_hours: [Int]) -> Text {
  var log = "time,temperature\n"
  for hour in 0..=12 {
    log.add("2026-03-01 {hour.zero_pad(2)}:00,{if bad_hours.has(hour) { "85C" } else { "20C" }}\n")
  }

  warmth("error values: 85C\n{pea.replace("12h", gap_limit)}milestone A: 3 C-days", log).stdout
}

test "error values are left out, and counted under the report's end" with scenarios {
  plan_text = plan_of("Tomato", sprouts, settings: lists_errors)
  expect warmth(plan_text, glitchy_day) == CommandResult {
    stdout: """
      Readings through 2026-03-02 00:00 UTC
      Error values left out: 2 from unnamed

      Tomato, sown 2026-03-01
        warmth  12.0 C-days above 10C
        chill   0.0 chill-hours below 45F
        light   not measured
        next    Sprouted around 2026-03-02
                8.0 C-days to go, at 12.0 a day over 24.0 recent hours

      """,
  }
}

test "a plan that lists no error values believes every reading" with scenarios {
  expect warmth(plan_of("Tomato", sprouts), glitchy_day) == CommandResult {
    stdout: """
      Readings through 2026-03-02 00:00 UTC

      Tomato, sown 2026-03-01
        warmth   22.0 C-days above 10C
        chill    10.8 chill-hours below 45F
        light    not measured
        reached  Sprouted on 2026-03-01

      """,
  }
}

test "a bad list of error values is refused with its line" with scenarios {
  expect warmth(
    plan_of("Tomato", sprouts, settings: lists_errors.replace("-127C", "-127")),
    glitchy_day,
  ) == refused("plan:2: '-127' needs C or F after the number")
}

test "a line runs through a run of errors, and a wild reading still counts" with scenarios {
  plan_text = plan_of("Tomato", "chill below: 7C", settings: lists_errors)
  log = """
    time,temperature (C)
    2026-03-01 00:00,4
    2026-03-01 03:00,85
    2026-03-01 04:00,85.0C
    2026-03-01 12:00,16
    2026-03-02 00:00,16
    2026-03-02 12:00,84.9
    2026-03-03 00:00,16
    """

  expect warmth(plan_text, log, "plan log --daily") == CommandResult {
    stdout: """
      Readings through 2026-03-03 00:00 UTC
      Error values left out: 2 from unnamed

      Tomato, sown 2026-03-01
        warmth  44.2 C-days above 10C
        chill   3.0 chill-hours below 7C
        light   not measured

        day         C-days   chill-hours   mol
        2026-03-01     3.8           3.0     -
        2026-03-02    40.5           0.0     -

      """,
  }
}

test "a glitch costs no warmth, if the good readings around it are within the gap limit"
    with scenarios {
  expect each(glitching("2h", [3]), glitching("3h", [3, 4])).ends_with("""
    Pea, sown 2026-03-01
      warmth   5.0 C-days above 10C
      chill    0.0 chill-hours below 5C
      light    not measured
      reached  A on 2026-03-01

    """)
}

test "errors never bridge a wait that's longer than the gap limit" with scenarios {
  expect glitching(each("1h", "179m"), [3, 4]).ends_with("""
    Pea, sown 2026-03-01
      warmth   3.8 C-days above 10C
      chill    0.0 chill-hours below 5C
      light    not measured
      gaps     1 in temperature, 3.0 hours in all, starting 2026-03-01 02:00
      reached  A on 2026-03-01 (uncertain: after a gap)

    """)
}

test "an error doesn't set the report's end, but the light in its row does" with scenarios {
  (light, end) = each(("", "06:00"), ("1lux", "12:00"))
  log = "time,temperature,light\n2026-03-01 06:00,20C,\n2026-03-01 12:00,85C,{light}"
  expect warmth("error values: 85C\n{pea}", log).stdout
    .starts_with("Readings through 2026-03-01 {end} UTC\n")
}

test "a sensor that has only errors has no temperature readings" with scenarios {
  plan_text = "error values: 12C\n{pea}"
  expect warmth(plan_text, three_sensors).stdout.contains("5.0 C-days above 10C (bench)")
  expect warmth(plan_text + "moved: 2026-04-01 to frame", three_sensors)
    == refused("plan:7: there are no temperature readings from 'frame'")
  expect warmth(plan_text, "time,temperature\n2026-03-01,12C") == refused("there are no readings")
}

test "a planting can't follow a sensor that has only errors" with scenarios {
  plan_text = plan_of("Tomato", "sensor: frame", settings: lists_errors)
  log = """
    time,sensor,temperature
    2026-03-01 00:00,bench,22C
    2026-03-01 00:00,frame,-127C
    2026-03-01 12:00,frame,-127C
    2026-03-02 00:00,bench,22C
    """

  expect warmth(plan_text, log) == refused("plan:3: there are no temperature readings from 'frame'")
}

test "errors are counted once for each sensor and time, wherever the plantings were"
    with scenarios {
  plan_text = """
    gap limit: 24h
    error values: -127C, 85C
    planting: Tomato
      sown: 2026-03-02
      base: 10C
      sensor: bench
      milestone Sprouted: 10 C-days, 15 mol
    """
  log = """
    time,sensor,temperature,light
    2026-03-01 00:00,Frame,5C,
    2026-03-01 06:00,Frame,85C,
    2026-03-01 12:00,bench,20C,0umol
    2026-03-01 18:00,bench,-127C,0umol
    2026-03-02 00:00,bench,20C,0umol
    2026-03-02 12:00,bench,85C,400umol
    """
  more = """
    time,sensor,temperature,light
    2026-03-02 12:00,bench,85C,400umol
    2026-03-03 00:00,bench,20C,0umol
    """

  expect run_on([("plan", plan_text), ("a", log), ("b", more)], "plan a b") == CommandResult {
    stdout: """
      Readings through 2026-03-03 00:00 UTC
      Error values left out: 2 from bench, 1 from frame

      Tomato, sown 2026-03-02
        warmth   10.0 C-days above 10C (bench)
        chill    0.0 chill-hours below 45F (bench)
        light    17.3 mol, 17.3 a day (bench)
        reached  Sprouted on 2026-03-02

      """,
  }
}

test "an error is counted beside a good reading, and after the report's end" with scenarios {
  plan_text = """
    gap limit: 24h
    error values: 185F, -196.6F
    planting: Tomato
      sown: 2026-03-01
      base: 50F
      milestone Sprouted: 50 F-days
    """
  log = """
    time,temperature
    2026-03-01 00:00,68F
    2026-03-01 12:00,185F
    2026-03-01 12:00,86F
    2026-03-02 00:00,68F
    2026-03-02 01:00,-196.6F
    """

  expect warmth(plan_text, log, "plan log --fahrenheit") == CommandResult {
    stdout: """
      Readings through 2026-03-02 00:00 UTC
      Error values left out: 2 from unnamed

      Tomato, sown 2026-03-01
        warmth  27.0 F-days above 50F
        chill   0.0 chill-hours below 45F
        light   not measured
        next    Sprouted around 2026-03-02
                23.0 F-days to go, at 27.0 a day over 24.0 recent hours

      """,
  }
}

test "errors at a time that the clocks showed twice are counted for each hour" with scenarios {
  log = "time,temperature\n2026-10-25 00:00,5C\n2026-10-25 01:00,85C\n2026-10-25 01:00,85C"
  plan_text = plan_of("Tomato", sprouts, settings: lists_errors)
  expect warmth("zone: Europe/London\n{plan_text}", log, each("plan log", "plan log log")).stdout
    .contains("\nError values left out: 2 from unnamed\n")
}

test "logs with no errors get no line about them" with scenarios {
  plan_text = plan_of("Tomato", settings: "gap limit: 24h\nerror values: 85C")
  log = "time,temperature\n2026-03-01 00:00,22C\n2026-03-02 00:00,22C\n"

  expect warmth(plan_text, log) == CommandResult {
    stdout: """
      Readings through 2026-03-02 00:00 UTC

      Tomato, sown 2026-03-01
        warmth  12.0 C-days above 10C
        chill   0.0 chill-hours below 45F
        light   not measured

      """,
  }
}

test "a failing probe is spelled as in the brackets, whatever its name holds" with scenarios {
  name = "\"A\u{1b}[1m\nB\u{200e}c\""
  log = "time,sensor,temperature\n"
    + glitchy_day.lines()[1..].map(row => row.replace(",", ",{name},")).join("\n")
  lines = warmth(plan_of("Tomato", sprouts, settings: lists_errors), log).stdout.lines()
  spelled = "a\u{fffd}[1m\u{fffd}bc"
  expect lines[1] == "Error values left out: 2 from {spelled}" and lines[4].ends_with("({spelled})")
}
