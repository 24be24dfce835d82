const pea = "gap limit: 3h\nplanting: Pea\nsown: 2026-03-01\nbase: 5C\n"

fn refusal(text: Str) -> Text {
  _ = Plan.parse("plan", text) catch e { return e.text() }
  "accepted"
}

test "every setting is read" {
  plan = Plan.parse(
    "plan",
    """
      # The lean-to
      Zone: America/New_York
      gap limit: 1h30m
      recent days: 10

      planting: Tomato #2
        sown: 2026-03-01 09:30
        base: 50F
        chill below: 10C
        sensor: Bench
        light sensor: roof
        Milestone First truss: 90 F-days, 20 mol
      """,
  )

  expect plan.gap_limit == 90 * 60_000 and plan.recent_days == 10
  [tomato] = plan.plantings else panic("there's one planting")
  expect tomato.name == "Tomato #2" and tomato.milestones[0].name == "First truss"
  expect tomato.sown == time.parse("2026-03-01T14:30:00Z")?.ms()
  expect tomato.base.level == tomato.chill_below.level
  expect tomato.sensor == "bench" and tomato.light_sensor == "roof"
}

test "what's left out has a default" {
  plan = Plan.parse("plan", each("", "\u{feff}") + pea)
  expect plan.recent_days == 7 and plan.clocks.name() == "UTC" and plan.error_values.is_empty()
  expect plan.plantings[0].chill_below.written == "45F"
}

test "a sowing on a day with no midnight starts when that day does" {
  plan = Plan.parse("plan", "zone: America/Havana\n" + pea.replace("03-01", "03-08"))
  expect plan.plantings[0].sown == time.parse("2026-03-08T01:00:00-04:00")?.ms()
}

test "a quota of warmth is the same in either scale" {
  place = Place { file: "plan", line: 1 }
  expect parse_quota("0.5 C-days", place).amount.compare(parse_quota("0.9f-days", place).amount)
    == 0
}

test "a milestone also needs what the earlier ones did" {
  plan = Plan.parse("plan", pea + "milestone A: 9 chill-hours, 1 C-days\nmilestone B: 2 C-days")
  expect plan.plantings[0].milestones[1].quotas.map(quota => quota.need) == [:warmth, :chill]
}

test "a plan's layout is checked" {
  expect refusal("") == "plan:1: the plan needs a 'planting' line"
  expect refusal(pea.replace("gap limit: 3h", "")) == "plan:1: the plan needs a 'gap limit' line"
  expect refusal(pea.replace("base: 5C", "")) == "plan:2: Pea needs a 'base' line"
  expect refusal(pea + "base: 6C") == "plan:5: 'base' is given twice"
  expect refusal(pea + "sensor") == "plan:5: expected 'key: value'"
  expect refusal(pea + "sensor: ") == "plan:5: 'sensor' has no value"
  expect refusal("base: 5C\n" + pea)
    == "plan:1: the plan has no 'base', only gap limit, zone, recent days, error values"
  expect refusal(pea + "zone: UTC")
    == "plan:5: Pea has no 'zone', only sown, base, chill below, sensor, light sensor, milestone, moved"
}

test "a plan's values are checked" {
  expect refusal(pea.replace("3h", "3")) == "plan:1: '3' isn't a length of time such as 90m or 3h"
  expect refusal(pea.replace("3h", "0h")) == "plan:1: '0h' isn't between 1ms and 365d"
  expect refusal("zone: Mars\n" + pea) == "plan:1: 'Mars' isn't a time zone such as Europe/London"
  expect refusal("recent days: 0\n" + pea) == "plan:1: '0' isn't a number of days such as 7"
  expect refusal(pea.replace("03-01", "02-30"))
    == "plan:3: '2026-02-30' isn't a date such as 2026-03-01"
  expect refusal(pea.replace("5C", "5")) == "plan:4: '5' needs C or F after the number"
}

test "a plan's milestones are checked" {
  expect refusal(pea + "milestone: 1 mol") == "plan:5: expected 'milestone NAME: QUOTA'"
  expect refusal(pea + "milestone A: 0 mol") == "plan:5: '0 mol' isn't more than zero"
  expect refusal(pea + "milestone A: 60")
    == "plan:5: '60' needs C-days, F-days, chill-hours or mol after the number"
  expect refusal(pea + "milestone A: 1 C-days, 2 F-days")
    == "plan:5: there are two quotas of warmth"
  expect refusal(pea + "milestone A: 5 C-days\nmilestone B: 1 mol\nmilestone C: 8 F-days")
    == "plan:7: this needs less warmth than an earlier milestone, but quotas count from sowing"
}

fn destination(text: Str) -> (Text, Text?) {
  plan = Plan.parse("plan", "{pea}Moved: 2026-03-02 {text}")
  [move] = plan.plantings[0].moves else panic("there's one move")
  (move.sensor, move.light_sensor)
}

test destination {
  "to Bench"                         => ("bench", none)
  "to frame, light roof"             => ("frame", "roof")
  " TO  frame ,Light  Roof"          => ("frame", "roof")
  "to next to door"                  => ("next to door", none)
  "to light shelf"                   => ("light shelf", none)
  "to bench, left, light roof, east" => ("bench, left", "roof, east")
}

test "a move's time is read as a sowing's is" {
  when = each("2026-03-08", "2026-03-08 00:30", "2026-11-01 00:30", "2026-04-20T14:30:00,5+02:00")
  in_havana = "zone: America/Havana\n" + pea
  expect Plan.parse("plan", "{in_havana}moved: {when} to bench").plantings[0].moves[0].at
    == Plan.parse("plan", in_havana.replace("2026-03-01", when)).plantings[0].sown
}

// A zone and a day. Then each number of hours that its clocks are behind UTC on that day, with the
// first and last hours that they show while they are.
const hours_behind: List<(Text, Text, List<(Int, Int, Int)>)> = [
  ("UTC", "2026-03-02", [(0, 0, 23)]),
  ("Europe/Paris", "2026-03-02", []),
  ("Europe/London", "2026-03-29", [(0, 0, 0)]),
  ("America/New_York", "2026-03-08", [(5, 0, 1), (4, 3, 23)]),
  ("America/New_York", "2026-11-01", [(4, 0, 1), (5, 1, 23)]),
]

fn timed_refusal(zone_name: Str, key: Str, when: Str) -> Text {
  lines = if key == "sown" { "sown: {when}" } else { "moved: {when} to frame\nsown: 2026-01-01" }
  refusal("zone: {zone_name}\n" + pea.replace("sown: 2026-03-01", lines))
}

test "a range of hours is only read as a time if the plan's clocks showed that, at that offset" {
  (zone_name, date, periods) = each(hours_behind)
  (key, minutes) = (each("sown", "moved"), each("", ":00"))
  for from in [0, 1, 2, 3, 8, 23] {
    for to in [0, 1, 4, 5, 18] {
      when = "{date} {from.zero_pad(2)}{minutes}-{to.zero_pad(2)}{minutes}"
      answer = timed_refusal(zone_name, key, when)
      if periods.any(((behind, first, last)) => behind == to and first <= from <= last) {
        expect answer == "accepted"
      } else {
        expect answer.starts_with("plan:4: '{when}' ") and answer.contains("one time is wanted")
      }
    }
  }
}

test "only a minus offset has to be the zone's, however it's written" {
  key = each("sown", "moved")
  for offset in ["", "Z", "+00:00", "+18", "Z[u-ca=iso8601]", "+03[Etc/GMT-3]", "-03:30"] {
    expect timed_refusal("America/St_Johns", key, "2026-03-02 08:00{offset}") == "accepted"
  }

  for offset in ["-03", "-0000", " -18:00", "-18:00[UTC]"] {
    expect timed_refusal("America/St_Johns", key, "2026-03-02 08:00{offset}")
      .contains("one time is wanted")
  }
}

test "a move that can't be read is refused" {
  text = each("2026-03-02", "2026-03-02 to", "to bench", "2026-03-02 to , light roof")
  expect refusal("{pea}moved: {text}").starts_with("plan:5: '{text}' isn't a move such as ")
  expect refusal(pea + "moved: May to bench") == "plan:5: 'May' isn't a date such as 2026-03-01"
}

test "a move has to be later than the sowing and the move above it" {
  expect refusal("{pea}moved: {each("2026-03-01", "2026-02-01")} to bench")
    == "plan:5: this move isn't later than the sowing"
  expect refusal("{pea}moved: 2026-03-03 to a\nmoved: 2026-03-0{each(2, 3)} to b")
    == "plan:6: this move isn't later than the one above it"
  expect refusal(pea + "moved: 2026-03-01 00:00:00.001 to bench") == "accepted"
}

test "each error value is read as a base is" {
  bases =
    ["85C", "-127C"].map(text => Plan.parse("plan", pea.replace("5C", text)).plantings[0].base)
  list = each("85C, -127C", "-196.6F,185 °f", "+85.0c , -127C, 185F")
  expect Plan.parse("plan", "Error values: {list}\n{pea}").error_values
    == Set.of(bases.map(base => base.level))
}

test "a list of error values that can't be read is refused" {
  (list, message) = each(
    ("85C, -127", "'-127' needs C or F after the number"),
    ("85C -127C", "'85C -127C' needs C or F after the number"),
    ("85,5C", "'85' needs C or F after the number"),
    ("85C,", "'' isn't a number such as 21 or -3.5"),
    ("NaN", "'NaN' isn't a number such as 21 or -3.5"),
    ("-999C", "'-999C' isn't between absolute zero and 1000C"),
    ("", "'error values' has no value"),
  )
  expect refusal("zone: UTC\nerror values: {list}\n{pea}") == "plan:2: {message}"
}

test "error values are listed once, at the top" {
  line = "error values: 85C\n"
  expect refusal(line + line + pea) == "plan:2: 'error values' is given twice"
  expect refusal(pea + line).starts_with("plan:5: Pea has no 'error values'")
}
