import random { Rng }
import time
import tzdata
import ../readings { unnamed_sensor }
import ../units { Measurement }

fn temperature(text: Str) -> Level {
  Measurement.parse(text).temperature() catch _ { panic("that's a temperature") }
}

fn read_files(texts: [Str], error_values: [Str] = []) -> Readings {
  london = tzdata.load("Europe/London") else panic("that's a zone")
  var collector = Collector(Set.of(error_values.map(text => temperature(text))))
  for i, text in texts { collector.add_file("{i + 1}.csv", text, london) }
  collector.readings(series.ms_per_hour)
}

fn refusal(texts: [Str], error_values: [Str] = []) -> Text {
  _ = read_files(texts, error_values) catch e { return e.text() }
  "accepted"
}

fn utc_times(text: Str, quantity: Quantity = :temperature) -> Text {
  points = read_files([text]).channels[Channel { sensor: unnamed_sensor, quantity }].points
  points.map(point => zone.format("%H:%M", Moment.from_ms(point.at))).join(" ")
}

test "units, order, repeats and the split into files make no difference" {
  plain =
    "time,sensor,temperature,light\n2026-03-01 08:00,bench,10C,\n2026-03-01 09:00,bench,20C,100umol"
  warm = "Temperature (°F), Time ,battery,Sensor\r\n68,2026-03-01T10:00+01:00,low,Bench\r\n"
  rest = "time,sensor,light (lux),temperature\n2026-03-01 09:00,bench,5400,20C\n\n2026-03-01 08:00, BENCH, , 50F\n"
  expect read_files([warm, rest]) == read_files([plain])
}

test "sensors are kept apart" {
  readings = read_files([
    "time,sensor,temperature\n2026-03-01 08:00,a,1C\n2026-03-01 08:00,b,2C\n2026-03-01 09:00,b,2C",
  ])
  expect readings.channels.map((channel, series) => "{channel.sensor} {series.points.size}")
    == ["a 1", "b 2"]
  expect readings.latest() == time.parse("2026-03-01T09:00:00Z")?.ms()
}

test "a log in local time runs straight through the clocks going back" {
  rows = ["00:40", "01:10", "01:40", "01:10", "01:40", "02:10"].map(at => "2026-10-25 {at},5C\n")
  expect utc_times("time,temperature\n" + rows.join("")) == "23:40 00:10 00:40 01:10 01:40 02:10"
  expect refusal(["time,temperature\n" + rows.reversed().join("")])
    == "1.csv:3: the clocks showed '2026-10-25 01:40' twice, so it needs an offset such as +01:00"
}

// Each row is "HH:MM,TEMPERATURE,LIGHT", on the night when 01:00 to 02:00 comes twice.
fn long_night(rows: [Str]) -> Text {
  "time,temperature,light\n" + rows.map(row => "2026-10-25 {row}\n").join("")
}

test "a repeated time follows the sensor's previous row, whichever readings that had" {
  log = long_night(["00:10,1C,1lux", "01:40,1C,", each("01:10,1C,1lux", "01:10,,1lux")])
  expect utc_times(log, :light) == "23:10 01:10"
}

test "while the clocks go back, a row that repeats the last is an hour later" {
  expect utc_times(long_night(["00:40,1C,", "01:10,1C,", "01:10,1C,", "01:40,1C,"]))
    == "23:40 00:10 01:10 01:40"
}

test "a log that never shows the clocks going back is in the first of the two hours" {
  expect utc_times(long_night(["00:40,1C,", "01:30,1C,", "02:20,1C,"])) == "23:40 00:30 02:20"
}

test "temperature and light may have their own rows while the clocks go back" {
  log = each(
    long_night(["01:10,1C,", "01:10,,1lux", "01:10,1C,", "01:10,,1lux"]),
    long_night(["01:10,1C,", "01:10,,1lux", "01:10,,1lux", "01:10,1C,"]),
  )
  expect utc_times(log, each(Quantity.all)) == "00:10 01:10"
}

test "a log that's split into files runs straight through the clocks going back" {
  rows = ["00:10,1C,1lux", "00:40,1C,1lux", "01:40,1C,", "01:10,1C,"]
  split = each(0..=rows.size)
  expect read_files([long_night(rows[..split]), long_night(rows[split..])])
    == read_files([long_night(rows)])
}

fn needs_offset(place: Str, at: Str) -> Text {
  "{place}: the clocks showed '2026-10-25 {at}' twice, so it needs an offset such as +01:00"
}

test "files that overlap while the clocks go back don't add an hour" {
  earlier = long_night(["00:40,1C,", "01:10,2C,", "01:20,3C,"])
  later = long_night(["01:10,2C,", "01:20,3C,", "01:30,4C,"])
  expect refusal([earlier, later]) == needs_offset("2.csv:2", "01:10")
}

test "a log that's newest first isn't taken for the clocks going back" {
  expect refusal([long_night(["01:40,3C,", "01:10,2C,", "00:40,1C,"])])
    == needs_offset("1.csv:3", "01:10")
}

test "an offset on a file's first row settles the rest" {
  rows = ["00:40,1C,", "01:10,2C,", "01:20,3C,", "01:30,4C,"]
  later = long_night(rows[1..]).replace("01:10", "01:10+01:00")
  expect read_files([long_night(rows[..3]), later]) == read_files([long_night(rows)])
}

test "a file that opens in a repeated hour can show the clocks going back with an offset" {
  other = long_night(["00:40,1C,", "01:20{each("", "+01:00")},1C,", "02:30,1C,"])
  expect read_files([other, long_night(["01:40,2C,", "01:10Z,3C,"])])
    == read_files([other, long_night(["01:40+01:00,2C,", "01:10Z,3C,"])])
  expect refusal([other, long_night(["01:10,2C,", "01:50Z,3C,", "01:30Z,3C,"])])
    == needs_offset("2.csv:2", "01:10")
}

test "a file that carries on is only refused for a copy that could move it" {
  first = long_night(["00:40,1C,", "01:20,2C,"])
  second = long_night(["01:10,3C,"])
  third = long_night(["01:40,4C,", "02:10,5C,"])
  expect refusal([first, second, long_night(["01:10+01:00,3C,"])])
    == needs_offset("2.csv:2", "01:10")
  expect refusal([first, second, first, third]) == needs_offset("4.csv:2", "01:40")
  expect read_files([first, first, second, long_night(["01:10Z,3C,"]), third, first])
    == read_files([first, second, third])
}

test "no other sensor or year has a say in a repeated time" {
  heading = "time,sensor,temperature\n"
  other = heading + each("2026-10-25 01:40,b,1C", "2025-10-26 01:40,a,1C")
  expect read_files([other, heading + "2026-10-25 01:10,a,1C"])
    == read_files([other, heading + "2026-10-25 00:10Z,a,1C"])
}

// What a sensor logs at one time. There are few values, so that both hours often have the same.
table Logged | cells: Str {
  nothing    | ""
  cold       | "1C,"
  mild       | "2C,"
  light      | ",1lux"
  together   | "1C,1lux"
  apart      | "1C, ,1lux"
}

// The clock's time and its offset, from before the repeated hour to after it.
const ticks: List<(Text, Text)> = [
  ("00:40", "+01"),
  ("01:00", "+01"),
  ("01:20", "+01"),
  ("01:40", "+01"),
  ("01:00", "Z"),
  ("01:20", "Z"),
  ("01:40", "Z"),
  ("02:00", "Z"),
]

fn night_rows(night: [Logged], has_offsets: Bool = false) -> List<Text> {
  var rows: List<Text> = ["00:00,1C,"]
  for i, (at, offset) in ticks {
    for cells in night[i].cells.words() {
      rows.push(if has_offsets { "{at}{offset},{cells}" } else { "{at},{cells}" })
    }
  }

  rows
}

fn shows_the_change(rows: [Text]) -> Bool { not rows.map(row => row[..5]).is_sorted() }

fn expect_same_or_refused(texts: [Str], whole: Readings, is_clear: Bool) {
  if is_clear or not refusal(texts).contains("needs an offset") {
    expect read_files(texts) == whole
  }
}

test "no overlap, cut or order of files moves a reading while the clocks go back" (
  night: [Logged; 8],
) {
  rows = night_rows(night)
  whole = read_files([long_night(rows)])
  if shows_the_change(rows) {
    expect whole == read_files([long_night(night_rows(night, has_offsets: true))])
  }

  for end in 0..=rows.size {
    for start in 0..=end {
      (earlier, later) = (long_night(rows[..end]), long_night(rows[start..]))
      is_clear =
        start == rows.size or not rows[start].starts_with("01:") or shows_the_change(rows[start..])
      expect_same_or_refused([earlier, later], whole, is_clear)
      expect_same_or_refused([later, earlier], whole, is_clear)
    }
  }

  misses_the_hour = rows.all(row => not row.starts_with("01:"))
  expect_same_or_refused([long_night(rows.reversed())], whole, is_clear: misses_the_hour)
}

// Gives some of the rows the offset that they're read with when their file is alone.
fn spelled_out(rows: [Text], edit rng: Rng) -> List<Text> {
  alone = read_files([long_night(rows)])
  var spelled = copy rows
  for i, row in rows {
    if rng.below(3) == 0 { continue }
    spelled[i] = "{row[..5]}+01:00{row[5..]}"
    log = long_night(spelled)
    if refusal([log]) != "accepted" or read_files([log]) != alone {
      spelled[i] = "{row[..5]}Z{row[5..]}"
    } else if row.starts_with("01") and rng.below(2) == 0 {
      spelled[i] = "00{row[2..5]}Z{row[5..]}"
    }
  }

  expect read_files([long_night(spelled)]) == alone
  spelled
}

type Answer = accepted(Readings) | refused(Text)

fn answer_for(files: [List<Text>]) -> Answer {
  logs = files.map(rows => long_night(rows))
  :accepted(read_files(logs.map(log => log[..])) catch e { return :refused(e.text()) })
}

test "a file is read the same way whether or not another's rows have offsets" (
  night: [Logged; 8],
  seed: u64,
) {
  var rng = random.new(seed)
  rows = night_rows(night)
  for end in 1..=rows.size {
    (bare, spelled) = (copy rows[..end], spelled_out(rows[..end], edit rng))
    for start in 0..rows.size {
      later = copy rows[start..=start + rng.below(rows.size - start)]
      expect answer_for([spelled, later]) == answer_for([bare, later])
      expect answer_for([later, spelled]) == answer_for([later, bare])
    }
  }
}

test "a second copy of any file of a log changes no reading, or is refused" (
  night: [Logged; 8],
  seed: u64,
) {
  var rng = random.new(seed), files = List<List<Text>>()
  for row in night_rows(night) {
    if files.is_empty() or rng.below(3) == 0 { files.push([]) }
    files[files.size - 1].push(row)
  }

  :accepted(whole) = answer_for(files) else return
  for index, original in files {
    for position in 0..=files.size {
      for extra in [original, spelled_out(original, edit rng)] {
        var named = files[..position] + [extra] + files[position..]
        :accepted(twice) = answer_for(named) else continue

        // The order of files matters, so the second copy is the one that's named second.
        _ = named.remove(max(position, index + 1))
        expect twice == if answer_for(named) is :accepted(once) { once } else { whole }
      }
    }
  }
}

test "a file of light doesn't follow on from a file of temperatures" {
  warm = "time,temperature\n2026-10-26 00:00,1C"
  expect read_files([warm, "time,light\n2026-10-25 01:10,1lux"])
    == read_files([warm, "time,light\n2026-10-25 00:10Z,1lux"])
}

test "readings that contradict each other are refused" {
  expect refusal([
    "time,temperature\n2026-03-01 08:00,10C",
    "time,temperature\n\n2026-03-01 08:00,10F",
  ]) == "2.csv:3: this temperature differs from the one at 1.csv:2, for the same sensor and time"
}

test "a bad heading is refused" {
  expect refusal([each("", "when,temperature")]) == "1.csv:1: the heading needs a time column"
  expect refusal(["time,heat"]) == "1.csv:1: the heading needs a temperature or a light column"
  expect refusal(["time,temp"])
    == "1.csv:1: the heading 'temp' should be 'temperature', with any unit in brackets"
  expect refusal(["time,light,Light (lux)"]) == "1.csv:1: there are two light columns"
  expect refusal(["time (UTC),light"])
    == "1.csv:1: give the time zone in the plan or in each time, and not in the heading"
}

test "a no-break space beside a name hides no column and makes no new sensor" {
  log = "time,sensor,temperature (F),light\n2026-03-01 08:00,a,50,1lux\n2026-03-01 09:00,,50,1lux"
  (plain, spaced) = each((" (F)", "\u{a0}(F)"), ("sensor", "sensor\u{a0}"), (",,", ",\u{a0},"))
  expect read_files([log.replace(plain, spaced)]) == read_files([log])
}

test "columns that are ignored may share a name" {
  expect refusal(["time,temperature,status,light,status\n2026-03-01 08:00,5C,ok,1lux,ok"])
    == "accepted"
}

fn quoted(cell: Str) -> Text { "\"{cell.replace("\"", "\"\"")}\"" }

const other_headings: List<Text> = ["", "status", "Status", "uptime", "soil temperature (C)"]

test "no other columns change the readings, whatever they hold" (others: List<(u8, u8, Text)>) {
  var headings: List<Text> = ["time", "sensor", "temperature", "light"]
  var cells: List<Text> = ["2026-03-01 08:00", "bench", "5C", "1lux"]
  expected = read_files(["{headings.join(",")}\n{cells.join(",")}"])
  for (position, name, cell) in others {
    index = Int(position) % (headings.size + 1)
    headings.insert(index, other_headings[Int(name) % other_headings.size])
    cells.insert(index, quoted(cell))
  }

  expect read_files(["{headings.join(",")}\n{cells.join(",")}"]) == expected
}

// Each kind of column, and names that a grower could mean it by.
const near_names: List<(Text, List<Text>)> = [
  ("sensor", ["sensor id", "SENSORS", "Sensor_1 (name)"]),
  ("temperature", ["temp", "Temp (C)", "temperature °C", "TEMPERATUR"]),
  ("light", ["light_lux", "Light level (lux)", "lighté"]),
]

test "a heading that's nearly a column's name is ignored beside that column, and else refused" (
  seed: u64,
) {
  var rng = random.new(seed)
  var headings: List<Text> = ["time", "probe", "tem", "daylight"], misnamed = List<(Text, Text)>()
  for (name, others) in near_names {
    is_present = rng.below(3) > 0
    if is_present { headings.push(name) }
    for other in others {
      if rng.below(4) > 0 { continue }
      headings.push(["", " ", "\u{a0}"][rng.below(3)] + other)
      if not is_present { misnamed.push((other, name)) }
    }
  }

  rng.shuffle(edit headings)
  line = 1 + rng.below(3)
  answer = refusal(["\n".repeat(line - 1) + headings.join(",")])
  if not misnamed.is_empty() {
    expect misnamed.any(((other, name)) => {
      answer.starts_with("1.csv:{line}: the heading '{other}' should be '{name}'")
    })
  } else if headings.has("temperature") or headings.has("light") {
    expect answer == "accepted"
  } else {
    expect answer == "1.csv:{line}: the heading needs a temperature or a light column"
  }
}

fn row_refusal(row: Str) -> Text { refusal(["time,temperature,light\n{row}"]) }

test "a bad row is refused with its line" {
  expect row_refusal("2026-03-01 08:00,20,")
    == "1.csv:2: the temperature '20' needs C or F after the number"
  expect row_refusal("2026-03-01 08:00,,-1lux")
    == "1.csv:2: the light '-1lux' isn't between 0 and 2000klux"
  expect row_refusal("2026-02-30 08:00,20C,")
    == "1.csv:2: '2026-02-30 08:00' isn't a time such as 2026-03-01 14:30"
  expect row_refusal("2026-03-29 01:30,20C,") == "1.csv:2: the clocks skipped '2026-03-29 01:30'"
  expect row_refusal("2026-03-01 08:00,20,5C,").starts_with("1.csv:2: ")
}

// Rows that are read, or that have no reading. The last takes two lines.
const good_rows: List<Text> = [
  "2026-03-01 08:00,5,0,",
  "",
  ",,,",
  "no time,,,the battery was changed",
  "2026-03-01 09:00,6,,\"opened\nthe vent\"",
]

test "a row that can't be understood is refused with its own line, wherever it is" {
  value = each("NaN", "error", "-", "?", "1e3", "5 5", "5K", "5..0", `"5,5"`, "9999999")
  bad = each(
    "2026-03-01 10:00,{value},0,",
    "2026-03-01 10:00,5,{value},",
    "{value},5,,",
    ",,0,",
    "2026-03-01 10:00,5",
    "2026-03-01 10:00,5,0,,",
  )
  position = each(0..=good_rows.size)
  above =
    "time,temperature (C),light (lux),note\n" + good_rows[..position].map(row => "{row}\n").join("")
  below = good_rows[position..].join("\n")
  line_end = each("\n", "\r\n")

  expect refusal([(above + below).replace("\n", line_end)]) == "accepted"
  expect refusal(["time,light", "{above}{bad}\n{below}".replace("\n", line_end)])
    .starts_with("2.csv:{above.count("\n") + 1}: ")
}

test "whatever is in a cell, it's either kept or refused" (cell: Text, quantity: Quantity) {
  unit = if quantity == :light { "lux" } else { "C" }
  log = "time,{quantity.name} ({unit})\n2026-03-01 08:00,{quoted(cell)}"
  readings = read_files([log]) catch e {
    expect e.place.line == 2
    return
  }

  expect readings.channels.values().sum(series => series.points.size)
    == if cell.is_blank() { 0 } else { 1 }
}

const glitches: List<Text> = ["85C", "-127C"]

fn good_readings(texts: [Str]) -> Map<Channel, Series> { read_files(texts, glitches).channels }

// The rows are all at one time. A level of 644,670 lux is the same number as that of 85C.
fn at_eight(rows: [Str]) -> Text {
  "time,temperature (C),light\n" + rows.map(row => "2026-03-01 08:00,{row}\n").join("")
}

test "an error is left out however it's written, and its row's light is kept" {
  error = each("85C", "85.0C", "85", "185F", "-127 °C", "-196.6F", "85.000001")
  expect good_readings([at_eight(["{error},644670lux"])])
    == read_files([at_eight([",644670lux"])]).channels
}

test "every other reading counts, however wild" {
  log = at_eight(["{each("85F", "84.9999", "85.0001", "-85", "127", "1000", "-273.15")},"])
  expect read_files([log], glitches) == read_files([log])
}

test "an error conflicts with no reading, and hides no conflict" {
  expect good_readings([at_eight(["85,", "20,", "-127,"])]) == good_readings([at_eight(["20,"])])
  expect refusal([at_eight(["20,", "85,", "21,"])], glitches)
    == "1.csv:4: this temperature differs from the one at 1.csv:2, for the same sensor and time"
}

test "an error's row is checked as any other is" {
  log = "time,temperature,light\n2026-03-01 08:00,,1lux\n" + each(
    "soon,85C,",
    "2026-03-29 01:30,85C,",
    "2026-03-01 09:00,85,",
    "2026-03-01 09:00,85C",
    "2026-03-01 09:00,85C,-1lux",
    "2026-03-01 08:00,85C,2lux",
  )
  expect refusal([log], glitches) == refusal([log]) and refusal([log]).starts_with("1.csv:3: ")
}

test "an error's row can show that the clocks went back" {
  log = long_night(["00:40,1C,", "{each("01:10", "01:40")},85C,", "01:10,2C,"])
  expect good_readings([log]) == good_readings([long_night(["00:40,1C,", "01:10Z,2C,"])])
}

test "files that overlap at an error while the clocks go back don't add an hour" {
  earlier = long_night(["00:40,1C,", "01:10,{each(glitches)},", "01:20,3C,"])
  later = long_night(["01:10,{each(glitches)},", "01:20,3C,"])
  expect refusal([earlier, later], glitches) == needs_offset("2.csv:2", "01:10")
}

test "no choice of error values changes a night when the clocks go back" (
  night: [Logged; 8],
  seed: u64,
) {
  var rng = random.new(seed)
  rows = night_rows(night)
  end = rng.below(rows.size + 1)
  start = rng.below(end + 1)
  plain = [rows[..end], rows[start..]].map(part => long_night(part).replace("2C", "85C"))
  mixed = [rows[..end], rows[start..]].map(part => {
    glitched = part.map(row => row.replace("2C", glitches[rng.below(2)]))
    long_night(glitched)
  })

  expect refusal(mixed, glitches) == refusal(plain)
  if refusal(plain) == "accepted" {
    expect read_files(mixed, glitches) == read_files(plain, glitches)
  }
}
