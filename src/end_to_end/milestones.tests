// When a milestone was reached, and whether its date is uncertain.
import server/scenarios { CommandResult }
import ../main { warmth }
import ./samples { progress }

test "a quota that's met at midnight belongs to the day that earned it" with scenarios {
  rows = ["01 00:00,20C,", "01 12:00,20C,", "02 00:00,20C,", "02 12:00,20C,"]
  expect progress("milestone A: 18 F-days\nmilestone B: 10.000000001 C-days", rows)
    == ["reached A on 2026-03-01", "reached B on 2026-03-02"]
}

test "a day's chill and light meet their quotas exactly, and not a hair more" with scenarios {
  rows = [
    "01 00:00,0C,500umol",
    "01 12:00,0C,500umol",
    "02 00:00,0C,500umol",
    "02 12:00,0C,500umol",
  ]
  (number, unit) = each(("24.0", "chill-hours"), ("43.2", "mol"))
  hair = "0".repeat(22) + "1"
  expect progress("milestone A: {number} {unit}\nmilestone B: {number}{hair} {unit}", rows)
    == ["reached A on 2026-03-01", "reached B on 2026-03-02"]
}

test "a seventh and six sevenths of an hour meet a quota of one" with scenarios {
  rows = ["01 00:00,4C,", "01 01:00,11C,", "01 02:00,6C,", "01 03:00,-1C,"]
  expect progress("milestone A: 1 chill-hours", rows) == ["reached A on 2026-03-01"]
}

test "warmth that comes early waits for the quota of cold" with scenarios {
  rows = ["01 00:00,30C,", "01 12:00,30C,", "02 00:00,5C,", "02 12:00,0C,"]
  expect progress("milestone A: 1 C-days\nmilestone B: 6 chill-hours\nmilestone C: 2 C-days", rows)
    == ["reached A on 2026-03-01", "reached B on 2026-03-02", "reached C on 2026-03-02"]
}

test "dates are the grower's own" with scenarios {
  rows = ["01 05:00Z,34C,", "01 17:00Z,34C,", "02 05:00Z,34C,"]
  expect progress("milestone A: 23 C-days", rows, "zone: America/New_York")
    == ["reached A on 2026-03-01"]
}

test "a day when the clocks go forward has 23 hours, for a quota and for a pace" with scenarios {
  plan_text = """
    zone: Europe/London
    gap limit: 24h
    planting: Primula
      sown: 2026-03-28
      base: 10C
      milestone Swollen: 47 chill-hours
      milestone Chilled: 47.1 chill-hours
    planting: Columbine
      sown: 2026-04-10
      base: 10C
      milestone Chilled: 48 chill-hours
    """
  log = """
    time,temperature
    2026-03-28 00:00,4C
    2026-03-29 00:00,4C
    2026-03-30 00:00,4C
    2026-03-31 00:00,4C
    """

  expect warmth(plan_text, log, "plan log --daily") == CommandResult {
    stdout: """
      Readings through 2026-03-31 00:00 BST

      Primula, sown 2026-03-28
        warmth   0.0 C-days above 10C
        chill    71.0 chill-hours below 45F
        light    not measured
        reached  Swollen on 2026-03-29
        reached  Chilled on 2026-03-30

        day         C-days   chill-hours   mol
        2026-03-28     0.0          24.0     -
        2026-03-29     0.0          23.0     -
        2026-03-30     0.0          24.0     -

      Columbine, sown 2026-04-10
        warmth  not measured
        chill   not measured
        light   not measured
        next    Chilled around 2026-04-11
                48.0 chill-hours to go, at 24.0 a day over 71.0 recent hours

      """,
  }
}

test "a gap marks the dates after it, and not one earlier that day" with scenarios {
  rows = ["01 00:00,34C,", "01 02:00,34C,", "01 14:01,34C,", "01 16:00,34C,"]
  expect progress("milestone A: 2 C-days\nmilestone B: 3 C-days", rows)
    == ["reached A on 2026-03-01", "reached B on 2026-03-01 (uncertain: after a gap)"]
}

test "readings that start long after the sowing leave a gap" with scenarios {
  expect progress("milestone A: 1 C-days", ["02 00:00,34C,", "02 02:00,34C,"])
    == ["reached A on 2026-03-02 (uncertain: after a gap)"]
}

test "a gap in the light only marks the milestones that need light" with scenarios {
  rows = ["01 00:00,20C,0lux", "01 12:00,20C,", "02 00:00,20C,500umol", "02 12:00,20C,500umol"]
  expect progress("milestone A: 12 C-days\nmilestone B: 20 mol", rows)
    == ["reached A on 2026-03-02", "reached B on 2026-03-02 (uncertain: after a gap)"]
}

test "a sensor that has gone silent marks a date, whether or not it comes back" with scenarios {
  rows = ["01 00:00,34C,500umol", "01 02:00,34C,500umol", "01 12:00,,500umol"]
  last_row = each("01 14:01,,500umol", "01 14:01,34C,500umol")
  expect progress("milestone A: 1 C-days, 6 mol", rows + [last_row])
    == ["reached A on 2026-03-01 (uncertain: after a gap)"]
}
