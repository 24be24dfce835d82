// Logs as the command reads them: their headings, their overlaps and the repeated hour.
import server/scenarios { CommandResult }
import ../main { refused, run_on, warmth }
import ./samples { plan_of }

// Each file's rows are "HH:MM,TEMPERATURE", on the night when London's clocks go back.
fn warmth_as_clocks_go_back(first: [Str], second: [Str]) -> CommandResult {
  plan_text = """
    zone: Europe/London
    gap limit: 1h
    planting: Pea
    sown: 2026-10-25 00:30
    base: 10C
    milestone Chilled: 1 chill-hours
    """

  logs = [first, second].map(rows => {
    "time,temperature\n" + rows.map(row => "2026-10-25 {row}\n").join("")
  })

  run_on([("plan", plan_text), ("a", logs[0]), ("b", logs[1])], "plan a b")
}

test "a misnamed column neither merges two probes nor hides a quantity" with scenarios {
  two_probes = """
    time,sensor id,temperature
    2026-03-01 00:00,bench,20C
    2026-03-01 00:01,fridge,0C
    2026-03-02 00:00,bench,20C
    2026-03-02 00:01,fridge,0C
    """

  expect warmth(plan_of("Pea"), two_probes)
    == refused("log:1: the heading 'sensor id' should be 'sensor'")

  beside_light = "time,Temp_C,light\n2026-03-01 00:00,20,100umol\n2026-03-02 00:00,20,100umol"
  expect warmth(plan_of("Pea"), beside_light)
    == refused("log:1: the heading 'Temp_C' should be 'temperature', with any unit in brackets")
}

test "an offset in one copy of an export doesn't put the other an hour later" with scenarios {
  expect warmth_as_clocks_go_back(["01:10+01:00,5C", "01:40,4C"], ["01:10,5C", "01:40,4C"])
    == refused(
      "b:2: the clocks showed '2026-10-25 01:10' twice, so it needs an offset such as +01:00"
    )
}

test "a file carries on from one whose last rows have offsets" with scenarios {
  expect warmth_as_clocks_go_back(
    ["00:30,5C", "01:15+01:00,5C", "01:00+00:00,5C"],
    ["01:45,5C", "02:30,5C"],
  )
    == CommandResult {
      stdout: """
        Readings through 2026-10-25 02:30 GMT

        Pea, sown 2026-10-25
          warmth   0.0 C-days above 10C
          chill    3.0 chill-hours below 45F
          light    not measured
          reached  Chilled on 2026-10-25

        """,
    }
}
