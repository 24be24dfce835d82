import random
import ./helpers { quoted, read_files, refusal }

test "a bad heading is refused" {
  expect refusal([each("", "when,temperature")]) == "1.csv:1: the heading needs a time column"
  expect refusal(["time,heat"]) == "1.csv:1: the heading needs a temperature or a light column"
  expect refusal(["time,temp"])
    == "1.csv:1: the heading 'temp' should be 'temperature', with any unit in brackets"
  expect refusal(["time,light,Light (lux)"]) == "1.csv:1: there are two light columns"
  expect refusal(["time (UTC),light"])
    == "1.csv:1: give the time zone in the plan or in each time, and not in the heading"
}

test "a no-break space beside a name hides no column and makes no new sensor" {
  log = "time,sensor,temperature (F),light\n2026-03-01 08:00,a,50,1lux\n2026-03-01 09:00,,50,1lux"
  (plain, spaced) = each((" (F)", "\u{a0}(F)"), ("sensor", "sensor\u{a0}"), (",,", ",\u{a0},"))
  expect read_files([log.replace(plain, spaced)]) == read_files([log])
}

test "columns that are ignored may share a name" {
  expect refusal(["time,temperature,status,light,status\n2026-03-01 08:00,5C,ok,1lux,ok"])
    == "accepted"
}

const other_headings: List<Text> = ["", "status", "Status", "uptime", "soil temperature (C)"]

test "no other columns change the readings, whatever they hold" (others: List<(u8, u8, Text)>) {
  var headings: List<Text> = ["time", "sensor", "temperature", "light"]
  var cells: List<Text> = ["2026-03-01 08:00", "bench", "5C", "1lux"]
  expected = read_files(["{headings.join(",")}\n{cells.join(",")}"])
  for (position, name, cell) in others {
    index = Int(position) % (headings.size + 1)
    headings.insert(index, other_headings[Int(name) % other_headings.size])
    cells.insert(index, quoted(cell))
  }

  expect read_files(["{headings.join(",")}\n{cells.join(",")}"]) == expected
}

// Each kind of column, and names that a grower could mean it by.
const near_names: List<(Text, List<Text>)> = [
  ("sensor", ["sensor id", "SENSORS", "Sensor_1 (name)"]),
  ("temperature", ["temp", "Temp (C)", "temperature °C", "TEMPERATUR"]),
  ("light", ["light_lux", "Light level (lux)", "lighté"]),
]

test "a heading that's nearly a column's name is ignored beside that column, and else refused" (
  seed: u64,
) {
  var rng = random.new(seed)
  var headings: List<Text> = ["time", "probe", "tem", "daylight"], misnamed = List<(Text, Text)>()
  for (name, others) in near_names {
    is_present = rng.below(3) > 0
    if is_present { headings.push(name) }
    for other in others {
      if rng.below(4) > 0 { continue }
      headings.push(["", " ", "\u{a0}"][rng.below(3)] + other)
      if not is_present { misnamed.push((other, name)) }
    }
  }

  rng.shuffle(edit headings)
  line = 1 + rng.below(3)
  answer = refusal(["\n".repeat(line - 1) + headings.join(",")])
  if not misnamed.is_empty() {
    expect misnamed.any(((other, name)) => {
      answer.starts_with("1.csv:{line}: the heading '{other}' should be '{name}'")
    })
  } else if headings.has("temperature") or headings.has("light") {
    expect answer == "accepted"
  } else {
    expect answer == "1.csv:{line}: the heading needs a temperature or a light column"
  }
}
