// The plans and logs that several files of tests start from.
import ../main { warmth }

// A plan of one planting, which ends with these `lines`.
pub fn plan_of(
  name: Str,
  lines: Str = "",
  settings: Str = "gap limit: 24h",
  sown: Str = "2026-03-01",
) -> Text {
  "{settings}\nplanting: {name}\nsown: {sown}\nbase: 10C\n{lines}"
}

pub const pea = plan_of("Pea", "chill below: 5C\n", settings: "gap limit: 12h")

// From midnight it's 0, 20 and 0 degrees at 12-hour steps, and then a day is missing.
pub const one_day = """
  time,temperature,light
  2026-02-28 21:00,-5C,0lux
  2026-03-01 06:00,50F,0lux
  2026-03-01 12:00,20C,1000umol
  2026-03-01 18:00,,0lux
  2026-03-02 00:00,32F,0lux
  2026-03-03 00:00,30C,
  """

pub const three_sensors = """
  time,sensor,temperature,light
  2026-03-01 00:00,bench,20C,100umol
  2026-03-01 12:00,bench,20C,100umol
  2026-03-01 00:00,frame,12C,
  2026-03-01 12:00,frame,12C,
  2026-03-01 00:00,roof,,500umol
  2026-03-01 12:00,roof,,500umol
  """

// Runs the pea's plan with these milestones, and returns the lines from the first milestone on.
// Each row is "DAY HH:MM,TEMPERATURE,LIGHT", in March.
pub fn progress(milestones: Str, rows: [Str], settings: Str = "") -> List<Text> {
  log = "time,temperature,light\n" + rows.map(row => "2026-03-{row}\n").join("")
  outcome = warmth("{settings}\n{pea}{milestones}", log)
  expect outcome.stderr == ""

  lines = outcome.stdout.lines().map(line => line.words().list().join(" "))
  first = lines.find_where(line => line.starts_with("reached") or line.starts_with("next"))
  lines[(first else panic("there's a milestone"))..]
}
