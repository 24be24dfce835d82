import random { Rng }
import zone
import ../readings { Channel, Readings, unnamed_sensor }
import ./helpers { glitches, good_readings, read_files, refusal }

// Each row is "HH:MM,TEMPERATURE,LIGHT", on the night when 01:00 to 02:00 comes twice.
fn long_night(rows: [Str]) -> Text {
  "time,temperature,light\n" + rows.map(row => "2026-10-25 {row}\n").join("")
}

fn utc_times(text: Str, quantity: Quantity = :temperature) -> Text {
  points = read_files([text]).channels[Channel { sensor: unnamed_sensor, quantity }].points
  points.map(point => zone.format("%H:%M", Moment.from_ms(point.at))).join(" ")
}

fn needs_offset(place: Str, at: Str) -> Text {
  "{place}: the clocks showed '2026-10-25 {at}' twice, so it needs an offset such as +01:00"
}

test "a log in local time runs straight through the clocks going back" {
  rows = ["00:40", "01:10", "01:40", "01:10", "01:40", "02:10"].map(at => "2026-10-25 {at},5C\n")
  expect utc_times("time,temperature\n" + rows.join("")) == "23:40 00:10 00:40 01:10 01:40 02:10"
  expect refusal(["time,temperature\n" + rows.reversed().join("")])
    == "1.csv:3: the clocks showed '2026-10-25 01:40' twice, so it needs an offset such as +01:00"
}

test "a repeated time follows the sensor's previous row, whichever readings that had" {
  log = long_night(["00:10,1C,1lux", "01:40,1C,", each("01:10,1C,1lux", "01:10,,1lux")])
  expect utc_times(log, :light) == "23:10 01:10"
}

test "while the clocks go back, a row that repeats the last is an hour later" {
  expect utc_times(long_night(["00:40,1C,", "01:10,1C,", "01:10,1C,", "01:40,1C,"]))
    == "23:40 00:10 01:10 01:40"
}

test "a log that never shows the clocks going back is in the first of the two hours" {
  expect utc_times(long_night(["00:40,1C,", "01:30,1C,", "02:20,1C,"])) == "23:40 00:30 02:20"
}

test "temperature and light may have their own rows while the clocks go back" {
  log = each(
    long_night(["01:10,1C,", "01:10,,1lux", "01:10,1C,", "01:10,,1lux"]),
    long_night(["01:10,1C,", "01:10,,1lux", "01:10,,1lux", "01:10,1C,"]),
  )
  expect utc_times(log, each(Quantity.all)) == "00:10 01:10"
}

test "a log that's newest first isn't taken for the clocks going back" {
  expect refusal([long_night(["01:40,3C,", "01:10,2C,", "00:40,1C,"])])
    == needs_offset("1.csv:3", "01:10")
}

test "a log that's split into files runs straight through the clocks going back" {
  rows = ["00:10,1C,1lux", "00:40,1C,1lux", "01:40,1C,", "01:10,1C,"]
  split = each(0..=rows.size)
  expect read_files([long_night(rows[..split]), long_night(rows[split..])])
    == read_files([long_night(rows)])
}

test "files that overlap while the clocks go back don't add an hour" {
  earlier = long_night(["00:40,1C,", "01:10,2C,", "01:20,3C,"])
  later = long_night(["01:10,2C,", "01:20,3C,", "01:30,4C,"])
  expect refusal([earlier, later]) == needs_offset("2.csv:2", "01:10")
}

test "an offset on a file's first row settles the rest" {
  rows = ["00:40,1C,", "01:10,2C,", "01:20,3C,", "01:30,4C,"]
  later = long_night(rows[1..]).replace("01:10", "01:10+01:00")
  expect read_files([long_night(rows[..3]), later]) == read_files([long_night(rows)])
}

test "a file that opens in a repeated hour can show the clocks going back with an offset" {
  other = long_night(["00:40,1C,", "01:20{each("", "+01:00")},1C,", "02:30,1C,"])
  expect read_files([other, long_night(["01:40,2C,", "01:10Z,3C,"])])
    == read_files([other, long_night(["01:40+01:00,2C,", "01:10Z,3C,"])])
  expect refusal([other, long_night(["01:10,2C,", "01:50Z,3C,", "01:30Z,3C,"])])
    == needs_offset("2.csv:2", "01:10")
}

test "a file that carries on is only refused for a copy that could move it" {
  first = long_night(["00:40,1C,", "01:20,2C,"])
  second = long_night(["01:10,3C,"])
  third = long_night(["01:40,4C,", "02:10,5C,"])
  expect refusal([first, second, long_night(["01:10+01:00,3C,"])])
    == needs_offset("2.csv:2", "01:10")
  expect refusal([first, second, first, third]) == needs_offset("4.csv:2", "01:40")
  expect read_files([first, first, second, long_night(["01:10Z,3C,"]), third, first])
    == read_files([first, second, third])
}

test "no other sensor or year has a say in a repeated time" {
  heading = "time,sensor,temperature\n"
  other = heading + each("2026-10-25 01:40,b,1C", "2025-10-26 01:40,a,1C")
  expect read_files([other, heading + "2026-10-25 01:10,a,1C"])
    == read_files([other, heading + "2026-10-25 00:10Z,a,1C"])
}

test "a file of light doesn't follow on from a file of temperatures" {
  warm = "time,temperature\n2026-10-26 00:00,1C"
  expect read_files([warm, "time,light\n2026-10-25 01:10,1lux"])
    == read_files([warm, "time,light\n2026-10-25 00:10Z,1lux"])
}

test "an error's row can show that the clocks went back" {
  log = long_night(["00:40,1C,", "{each("01:10", "01:40")},85C,", "01:10,2C,"])
  expect good_readings([log]) == good_readings([long_night(["00:40,1C,", "01:10Z,2C,"])])
}

test "files that overlap at an error while the clocks go back don't add an hour" {
  earlier = long_night(["00:40,1C,", "01:10,{each(glitches)},", "01:20,3C,"])
  later = long_night(["01:10,{each(glitches)},", "01:20,3C,"])
  expect refusal([earlier, later], glitches) == needs_offset("2.csv:2", "01:10")
}

// What a sensor logs at one time. There are few values, so that both hours often have the same.
table Logged | cells: Str {
  nothing    | ""
  cold       | "1C,"
  mild       | "2C,"
  light      | ",1lux"
  together   | "1C,1lux"
  apart      | "1C, ,1lux"
}

// The clock's time and its offset, from before the repeated hour to after it.
const ticks: List<(Text, Text)> = [
  ("00:40", "+01"),
  ("01:00", "+01"),
  ("01:20", "+01"),
  ("01:40", "+01"),
  ("01:00", "Z"),
  ("01:20", "Z"),
  ("01:40", "Z"),
  ("02:00", "Z"),
]

fn night_rows(night: [Logged], has_offsets: Bool = false) -> List<Text> {
  var rows: List<Text> = ["00:00,1C,"]
  for i, (at, offset) in ticks {
    for cells in night[i].cells.words() {
      rows.push(if has_offsets { "{at}{offset},{cells}" } else { "{at},{cells}" })
    }
  }

  rows
}

fn shows_the_change(rows: [Text]) -> Bool { not rows.map(row => row[..5]).is_sorted() }

fn expect_same_or_refused(texts: [Str], whole: Readings, is_clear: Bool) {
  if is_clear or not refusal(texts).contains("needs an offset") {
    expect read_files(texts) == whole
  }
}

test "no overlap, cut or order of files moves a reading while the clocks go back" (
  night: [Logged; 8],
) {
  rows = night_rows(night)
  whole = read_files([long_night(rows)])
  if shows_the_change(rows) {
    expect whole == read_files([long_night(night_rows(night, has_offsets: true))])
  }

  for end in 0..=rows.size {
    for start in 0..=end {
      (earlier, later) = (long_night(rows[..end]), long_night(rows[start..]))
      is_clear =
        start == rows.size or not rows[start].starts_with("01:") or shows_the_change(rows[start..])
      expect_same_or_refused([earlier, later], whole, is_clear)
      expect_same_or_refused([later, earlier], whole, is_clear)
    }
  }

  misses_the_hour = rows.all(row => not row.starts_with("01:"))
  expect_same_or_refused([long_night(rows.reversed())], whole, is_clear: misses_the_hour)
}

// Gives some of the rows the offset that they're read with when their file is alone.
fn spelled_out(rows: [Text], edit rng: Rng) -> List<Text> {
  alone = read_files([long_night(rows)])
  var spelled = copy rows
  for i, row in rows {
    if rng.below(3) == 0 { continue }
    spelled[i] = "{row[..5]}+01:00{row[5..]}"
    log = long_night(spelled)
    if refusal([log]) != "accepted" or read_files([log]) != alone {
      spelled[i] = "{row[..5]}Z{row[5..]}"
    } else if row.starts_with("01") and rng.below(2) == 0 {
      spelled[i] = "00{row[2..5]}Z{row[5..]}"
    }
  }

  expect read_files([long_night(spelled)]) == alone
  spelled
}

type Answer = accepted(Readings) | refused(Text)

fn answer_for(files: [List<Text>]) -> Answer {
  logs = files.map(rows => long_night(rows))
  :accepted(read_files(logs.map(log => log[..])) catch e { return :refused(e.text()) })
}

test "a file is read the same way whether or not another's rows have offsets" (
  night: [Logged; 8],
  seed: u64,
) {
  var rng = random.new(seed)
  rows = night_rows(night)
  for end in 1..=rows.size {
    (bare, spelled) = (copy rows[..end], spelled_out(rows[..end], edit rng))
    for start in 0..rows.size {
      later = copy rows[start..=start + rng.below(rows.size - start)]
      expect answer_for([spelled, later]) == answer_for([bare, later])
      expect answer_for([later, spelled]) == answer_for([later, bare])
    }
  }
}

test "a second copy of any file of a log changes no reading, or is refused" (
  night: [Logged; 8],
  seed: u64,
) {
  var rng = random.new(seed), files = List<List<Text>>()
  for row in night_rows(night) {
    if files.is_empty() or rng.below(3) == 0 { files.push([]) }
    files[files.size - 1].push(row)
  }

  :accepted(whole) = answer_for(files) else return
  for index, original in files {
    for position in 0..=files.size {
      for extra in [original, spelled_out(original, edit rng)] {
        var named = files[..position] + [extra] + files[position..]
        :accepted(twice) = answer_for(named) else continue

        // The order of files matters, so the second copy is the one that's named second.
        _ = named.remove(max(position, index + 1))
        expect twice == if answer_for(named) is :accepted(once) { once } else { whole }
      }
    }
  }
}

test "no choice of error values changes a night when the clocks go back" (
  night: [Logged; 8],
  seed: u64,
) {
  var rng = random.new(seed)
  rows = night_rows(night)
  end = rng.below(rows.size + 1)
  start = rng.below(end + 1)
  plain = [rows[..end], rows[start..]].map(part => long_night(part).replace("2C", "85C"))
  mixed = [rows[..end], rows[start..]].map(part => {
    glitched = part.map(row => row.replace("2C", glitches[rng.below(2)]))
    long_night(glitched)
  })

  expect refusal(mixed, glitches) == refusal(plain)
  if refusal(plain) == "accepted" {
    expect read_files(mixed, glitches) == read_files(plain, glitches)
  }
}
