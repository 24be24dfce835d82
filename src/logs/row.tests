import ./helpers { glitches, good_readings, quoted, read_files, refusal }

fn row_refusal(row: Str) -> Text { refusal(["time,temperature,light\n{row}"]) }

test "a bad row is refused with its line" {
  expect row_refusal("2026-03-01 08:00,20,")
    == "1.csv:2: the temperature '20' needs C or F after the number"
  expect row_refusal("2026-03-01 08:00,,-1lux")
    == "1.csv:2: the light '-1lux' isn't between 0 and 2000klux"
  expect row_refusal("2026-02-30 08:00,20C,")
    == "1.csv:2: '2026-02-30 08:00' isn't a time such as 2026-03-01 14:30"
  expect row_refusal("2026-03-29 01:30,20C,") == "1.csv:2: the clocks skipped '2026-03-29 01:30'"
  expect row_refusal("2026-03-01 08:00,20,5C,").starts_with("1.csv:2: ")
}

// Rows that are read, or that have no reading. The last takes two lines.
const good_rows: List<Text> = [
  "2026-03-01 08:00,5,0,",
  "",
  ",,,",
  "no time,,,the battery was changed",
  "2026-03-01 09:00,6,,\"opened\nthe vent\"",
]

test "a row that can't be understood is refused with its own line, wherever it is" {
  value = each("NaN", "error", "-", "?", "1e3", "5 5", "5K", "5..0", `"5,5"`, "9999999")
  bad = each(
    "2026-03-01 10:00,{value},0,",
    "2026-03-01 10:00,5,{value},",
    "{value},5,,",
    ",,0,",
    "2026-03-01 10:00,5",
    "2026-03-01 10:00,5,0,,",
  )
  position = each(0..=good_rows.size)
  above =
    "time,temperature (C),light (lux),note\n" + good_rows[..position].map(row => "{row}\n").join("")
  below = good_rows[position..].join("\n")
  line_end = each("\n", "\r\n")

  expect refusal([(above + below).replace("\n", line_end)]) == "accepted"
  expect refusal(["time,light", "{above}{bad}\n{below}".replace("\n", line_end)])
    .starts_with("2.csv:{above.count("\n") + 1}: ")
}

test "whatever is in a cell, it's either kept or refused" (cell: Text, quantity: Quantity) {
  unit = if quantity == :light { "lux" } else { "C" }
  log = "time,{quantity.name} ({unit})\n2026-03-01 08:00,{quoted(cell)}"
  readings = read_files([log]) catch e {
    expect e.place.line == 2
    return
  }

  expect readings.channels.values().sum(series => series.points.size)
    == if cell.is_blank() { 0 } else { 1 }
}

// The rows are all at one time. A level of 644,670 lux is the same number as that of 85C.
fn at_eight(rows: [Str]) -> Text {
  "time,temperature (C),light\n" + rows.map(row => "2026-03-01 08:00,{row}\n").join("")
}

test "an error is left out however it's written, and its row's light is kept" {
  error = each("85C", "85.0C", "85", "185F", "-127 °C", "-196.6F", "85.000001")
  expect good_readings([at_eight(["{error},644670lux"])])
    == read_files([at_eight([",644670lux"])]).channels
}

test "every other reading counts, however wild" {
  log = at_eight(["{each("85F", "84.9999", "85.0001", "-85", "127", "1000", "-273.15")},"])
  expect read_files([log], glitches) == read_files([log])
}

test "an error conflicts with no reading, and hides no conflict" {
  expect good_readings([at_eight(["85,", "20,", "-127,"])]) == good_readings([at_eight(["20,"])])
  expect refusal([at_eight(["20,", "85,", "21,"])], glitches)
    == "1.csv:4: this temperature differs from the one at 1.csv:2, for the same sensor and time"
}

test "an error's row is checked as any other is" {
  log = "time,temperature,light\n2026-03-01 08:00,,1lux\n" + each(
    "soon,85C,",
    "2026-03-29 01:30,85C,",
    "2026-03-01 09:00,85,",
    "2026-03-01 09:00,85C",
    "2026-03-01 09:00,85C,-1lux",
    "2026-03-01 08:00,85C,2lux",
  )
  expect refusal([log], glitches) == refusal([log]) and refusal([log]).starts_with("1.csv:3: ")
}
