// Logs as the command reads them: their headings, their overlaps and the repeated hour.
import server/scenarios { CommandResult }
import ../main { refused, run_on, warmth }
import ./samples { pea, plan_of }

test "a misnamed column neither merges two probes nor hides a quantity" with scenarios {
  two_probes = """
    time,sensor id,temperature
    2026-03-01 00:00,bench,20C
    2026-03-01 00:01,fridge,0C
    2026-03-02 00:00,bench,20C
    2026-03-02 00:01,fridge,0C
    """

  expect warmth(plan_of("Pea"), two_probes)
    == refused("log:1: the heading 'sensor id' should be 'sensor'")

  beside_light = "time,Temp_C,light\n2026-03-01 00:00,20,100umol\n2026-03-02 00:00,20,100umol"
  expect warmth(plan_of("Pea"), beside_light)
    == refused("log:1: the heading 'Temp_C' should be 'temperature', with any unit in brackets")
}

test "standard input may overlap a file, in other units" with scenarios {
  log = "time,temperature,light\n2026-03-01 00:00,0C,0umol\n2026-03-01 12:00,20C,500umol\n"
  input = "time,temperature (F),light\r\n2026-03-02 00:00,32,0lux\r\n2026-03-01 12:00,68,27klux\r\n"
  plan_text = pea.replace("10C", "50F")
  expect run_on([("plan", plan_text), ("log", log)], "plan - log --fahrenheit", input)
    == CommandResult {
      stdout: """
        Readings through 2026-03-02 00:00 UTC

        Pea, sown 2026-03-01
          warmth  4.5 F-days above 50F
          chill   6.0 chill-hours below 5C
          light   21.6 mol, 21.6 a day

        """,
    }
}

test "two files may repeat a reading in either scale, but not differ" with scenarios {
  a = "time,temperature\n2026-03-01 00:00,20C\n2026-03-02 00:00,20C\n"
  b = "time,temperature\n2026-03-01 00:00,68F\n2026-03-02 00:00,68.1F\n"
  expect run_on([("plan", plan_of("Pea")), ("a", a), ("b", b)], "plan a b")
    == refused("b:3: this temperature differs from the one at a:3, for the same sensor and time")
}

const hourly_in_london = "zone: Europe/London\ngap limit: 1h"
const garlic = plan_of("Garlic", settings: hourly_in_london, sown: "2026-10-25")

// Each row is "HH:MM,TEMPERATURE", on the night when London's clocks go back.
fn october_log(rows: [Str]) -> Text {
  "time,temperature\n" + rows.map(row => "2026-10-25 {row}\n").join("")
}

fn warmth_as_clocks_go_back(first: [Str], second: [Str]) -> CommandResult {
  plan_text = plan_of(
    "Pea",
    "milestone Chilled: 1 chill-hours",
    settings: hourly_in_london,
    sown: "2026-10-25 00:30",
  )
  (a, b) = (october_log(first), october_log(second))
  run_on([("plan", plan_text), ("a", a), ("b", b)], "plan a b")
}

test "an offset in one copy of an export doesn't put the other an hour later" with scenarios {
  expect warmth_as_clocks_go_back(["01:10+01:00,5C", "01:40,4C"], ["01:10,5C", "01:40,4C"])
    == refused(
      "b:2: the clocks showed '2026-10-25 01:10' twice, so it needs an offset such as +01:00"
    )
}

test "a file carries on from one whose last rows have offsets" with scenarios {
  expect warmth_as_clocks_go_back(
    ["00:30,5C", "01:15+01:00,5C", "01:00+00:00,5C"],
    ["01:45,5C", "02:30,5C"],
  )
    == CommandResult {
      stdout: """
        Readings through 2026-10-25 02:30 GMT

        Pea, sown 2026-10-25
          warmth   0.0 C-days above 10C
          chill    3.0 chill-hours below 45F
          light    not measured
          reached  Chilled on 2026-10-25

        """,
    }
}

test "an hourly log that writes 01:00 twice has both hours counted" with scenarios {
  log = october_log(["00:00,5C", "01:00,5C", "01:00,5C", "02:00,5C"])
  expect warmth(garlic, log) == CommandResult {
    stdout: """
      Readings through 2026-10-25 02:00 GMT

      Garlic, sown 2026-10-25
        warmth  0.0 C-days above 10C
        chill   3.0 chill-hours below 45F
        light   not measured

      """,
  }
}

test "a file can't carry on from one that's given twice, with another between" with scenarios {
  a = october_log(["00:40,1C", "01:20,2C"])
  b = october_log(["01:10,3C"])
  c = october_log(["01:40,4C", "02:10,5C"])
  expect run_on([("plan", garlic), ("a", a), ("b", b), ("c", c)], "plan a b a c") == refused(
    "c:2: the clocks showed '2026-10-25 01:40' twice, so it needs an offset such as +01:00"
  )
}
