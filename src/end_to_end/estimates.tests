// The estimate of the next milestone, for a planting that stays where it is.
import server/scenarios { CommandResult }
import ../main { warmth }
import ./samples { one_day, pea, progress }

const warm_day: List<Text> = [
  "01 00:00,20C,500umol",
  "01 12:00,20C,500umol",
  "02 00:00,20C,500umol",
]

fn after_warm_day(milestones: Str, later_rows: [Str] = [], settings: Str = "") -> List<Text> {
  progress(milestones, warm_day.map(row => row[..]) + later_rows, settings)
}

test "only the next milestone is estimated, by its slowest quota" with scenarios {
  expect after_warm_day("milestone A: 30 C-days, 200 mol\nmilestone B: 99 C-days") == [
    "next A around 2026-03-05",
    "20.0 C-days to go, at 10.0 a day over 24.0 recent hours",
    "156.8 mol to go, at 43.2 a day over 24.0 recent hours",
  ]
}

test "an estimate treats midnight as a reached milestone does" with scenarios {
  expect after_warm_day("milestone A: 30 C-days")[0] == "next A around 2026-03-03"
  expect after_warm_day("milestone A: 10.0000000001 C-days")
    == ["next A around 2026-03-02", "0.1 C-days to go, at 10.0 a day over 24.0 recent hours"]
}

test "the pace comes from the recent days alone" with scenarios {
  expect after_warm_day(
    "milestone A: 100 C-days",
    ["02 12:00,40C,", "03 00:00,20C,"],
    "recent days: 1",
  ) == ["next A around 2026-03-06", "70.0 C-days to go, at 20.0 a day over 24.0 recent hours"]
}

test "a gap marks an estimate, but doesn't slow its pace" with scenarios {
  expect after_warm_day("milestone A: 30 C-days", [each("05 00:00,20C,", "05 00:00,,0lux")]) == [
    "next A around 2026-03-06 (uncertain: after a gap)",
    "20.0 C-days to go, at 10.0 a day over 24.0 recent hours",
  ]
}

test "a sowing that's still to come is estimated from its own date" with scenarios {
  output = warmth(pea.replace("03-01", "04-01") + "milestone A: 5 C-days", one_day).stdout
  expect output.contains("warmth  not measured\n") and output.contains("A around 2026-04-03\n")
}

test "an estimate that can't be made says why" with scenarios {
  expect after_warm_day("milestone A: 9 chill-hours")[0]
    == "next A: no estimate without recent progress"
  expect after_warm_day("milestone A: 999999999999 C-days")[0]
    == "next A: over a year away at the recent pace"
  expect after_warm_day("milestone A: 30 C-days", ["20 00:00,20C,"])
    == ["next A: no estimate without recent readings", "20.0 C-days to go"]
  expect progress("milestone A: 5 mol", ["01 00:00,20C,", "01 12:00,20C,"])
    == ["next A: no estimate without recent readings", "5.0 mol to go"]
}

test "an estimate may be 365 days away, and no more" with scenarios {
  expect after_warm_day("milestone A: 3660 C-days")[0] == "next A around 2027-03-01"
  expect after_warm_day("milestone A: 3660.0000001 C-days")[0]
    == "next A: over a year away at the recent pace"
}

test "a date after the year 9999 is printed as its last day" with scenarios {
  plan_text = pea.replace("2026-03-01", "9999-12-30") + "milestone A: 100 C-days"
  log = "time,temperature\n9999-12-30 00:00,20C\n9999-12-30 12:00,20C"
  expect warmth(plan_text, log).stdout.contains("A around 9999-12-31\n")
}

test "a sensor that's merely slower than another isn't estimated late" with scenarios {
  expect after_warm_day("milestone A: 30 C-days", ["02 11:00,,0lux"])[0]
    == "next A around 2026-03-03"
}

test "an estimate may be before the report's end when its sensor lags" with scenarios {
  rows = ["01 00:00,34C,", "01 12:00,34C,", "01 18:00,34C,", "02 05:00,,0lux"]
  expect progress("milestone A: 19 C-days", rows)[0] == "next A around 2026-03-01"
}

test "an estimate isn't before the milestone above it, when temperature lags light" with scenarios {
  plan_text = """
    gap limit: 36h
    planting: Pea
    sown: 2026-03-01 08:00
    base: 10C
    milestone Sprouted: 35 mol
    milestone Leaves: 32 C-days
    """

  log = """
    time,sensor,temperature,light
    2026-03-01 08:00,bench,20C,100umol
    2026-03-02 08:00,bench,20C,100umol
    2026-03-03 08:00,bench,20C,100umol
    2026-03-04 08:00,bench,20C,100umol
    2026-03-05 12:00,bench,,100umol
    """

  expect warmth(plan_text, log) == CommandResult {
    stdout: """
      Readings through 2026-03-05 12:00 UTC

      Pea, sown 2026-03-01
        warmth   30.0 C-days above 10C (bench)
        chill    0.0 chill-hours below 45F (bench)
        light    36.0 mol, 8.6 a day (bench)
        reached  Sprouted on 2026-03-05
        next     Leaves around 2026-03-05
                 2.0 C-days to go, at 10.0 a day over 72.0 recent hours

      """,
  }
}

test "an estimate isn't before its own quota was met, when light lags temperature" with scenarios {
  plan_text = """
    gap limit: 3h
    planting: Pea
    sown: 2026-03-01 16:00
    base: 10C
    milestone Sprouted: 4.25 C-days, 2.5 mol
    """

  log = """
    time,sensor,temperature,light
    2026-03-01 16:00,bench,22C,100umol
    2026-03-01 19:00,bench,22C,100umol
    2026-03-01 22:00,bench,22C,100umol
    2026-03-02 01:00,bench,22C,
    """

  expect warmth(plan_text, log) == CommandResult {
    stdout: """
      Readings through 2026-03-02 01:00 UTC

      Pea, sown 2026-03-01
        warmth  4.5 C-days above 10C (bench)
        chill   0.0 chill-hours below 45F (bench)
        light   2.2 mol, 8.6 a day (bench)
        next    Sprouted around 2026-03-02
                0.4 mol to go, at 8.6 a day over 6.0 recent hours

      """,
  }
}

// Each hour gives a C-day, or a chill-hour in the cold, and 9 mol.
test "in steady weather a milestone has the same date, whichever readings lag" with scenarios {
  (temperature, unit) = each(("34C", "C-days"), ("0C", "chill-hours"))
  last_row = each("{temperature},", ",2500umol")
  (hours, lit_hours) = (each(17, 24, 25, 49), each(17, 24, 25, 49))
  rows =
    ["00", "09", "18"].map(hour => "01 {hour}:00,{temperature},2500umol") + ["02 03:00,{last_row}"]

  lines = progress("milestone A: {hours} {unit}, {9 * lit_hours} mol", rows.map(row => row[..]))
  expect lines[0].ends_with(" 2026-03-0{max(hours, lit_hours).ceil_div(24)}")
}
