// A planting's totals, how they're printed, and the table of days.
import server/scenarios { CommandResult }
import ../main { warmth }
import ./samples { one_day, pea }

test "totals start at the sowing, and leave out gaps" with scenarios {
  expect warmth(pea, one_day, each("plan log", "plan -", "plan log log")) == CommandResult {
    stdout: """
      Readings through 2026-03-03 00:00 UTC

      Pea, sown 2026-03-01
        warmth  2.5 C-days above 10C
        chill   6.0 chill-hours below 5C
        light   21.6 mol, 21.6 a day
        gaps    1 in temperature, 24.0 hours in all, starting 2026-03-02 00:00
        gaps    1 in light, 24.0 hours in all, starting 2026-03-02 00:00

      """,
  }
}

test "warmth can be shown in Fahrenheit" with scenarios {
  expect warmth(pea, one_day, "plan log -f").stdout.contains("warmth  4.5 F-days above 10C\n")
}

test "the report's end is in the grower's time" with scenarios {
  expect warmth("zone: America/New_York\n" + pea, "time,temperature\n2026-03-02 01:00Z,5C").stdout
    .starts_with("Readings through 2026-03-01 20:00 EST\n")
}

test "hours are printed to the nearest tenth" with scenarios {
  (minutes, hours) = each(("02", "12.0"), ("03", "12.1"))
  expect warmth(pea, "time,temperature\n2026-03-01 12:{minutes},5C").stdout
    .contains("{hours} hours in all")
}

test "days are cut at the grower's midnights, and show their gaps" with scenarios {
  log = """
    time,temperature
    2026-03-28 18:00,10C
    2026-03-29 07:00,34C
    2026-03-29 13:00,4C
    2026-03-30 00:00,4C
    2026-03-31 12:00,4C
    2026-04-01 00:00,4C
    """
  expected = """
    day         C-days   chill-hours   mol
    2026-03-28     1.5           0.0     -
    2026-03-29     6.9          11.2     -
    2026-03-30       -             -     -
    2026-03-31     0.0*         12.0*    -
    * A gap took part of this day.
    """

  in_london = "zone: Europe/London\n" + pea.replace("03-01", "03-28 18:00")
  lines =
    warmth(in_london, log, "plan log --daily").stdout.lines().map(line => Text(line.trim_start()))
  expect lines.last_items(6).join("\n") == expected
  expect lines.has("warmth  8.4 C-days above 10C")
}

test "no day reaches back before the sowing, even if the clocks do" with scenarios {
  plan_text = "zone: America/St_Johns\n" + pea.replace("2026-03-01", "2006-10-28T23:30-03:30")
  log = "time,temperature\n2006-10-28 20:00,0C\n2006-10-29 01:00,0C"
  output = warmth(plan_text, log, "plan log --daily").stdout
  expect output.contains("1.5 chill-hours") and output.ends_with("1.5     -\n")
}

test "a day is listed even if the clocks then go back to the day before" with scenarios {
  plan_text = "zone: America/St_Johns\n" + pea.replace("2026-03-01", "2006-10-29")
  log = "time,temperature\n2006-10-28 20:00,0C\n2006-10-28 23:30-03:30,0C"
  output = warmth(plan_text, log, "plan log --daily").stdout
  expect output.contains("0.5 chill-hours")
  expect output.ends_with("2006-10-29     0.0           0.5     -\n")
}
