// What this folder's tests share. They read whole files, which are in London's time.
import tzdata
import ../readings { Channel, Readings }
import ../series { Series }
import ../units { Level, Measurement }
import ./collector { Collector }

fn temperature(text: Str) -> Level {
  Measurement.parse(text).temperature() catch _ { panic("that's a temperature") }
}

pub fn read_files(texts: [Str], error_values: [Str] = []) -> Readings {
  london = tzdata.load("Europe/London") else panic("that's a zone")
  var collector = Collector(Set.of(error_values.map(text => temperature(text))))
  for i, text in texts { collector.add_file("{i + 1}.csv", text, london) }
  collector.readings(series.ms_per_hour)
}

pub fn refusal(texts: [Str], error_values: [Str] = []) -> Text {
  _ = read_files(texts, error_values) catch e { return e.text() }
  "accepted"
}

pub const glitches: List<Text> = ["85C", "-127C"]

pub fn good_readings(texts: [Str]) -> Map<Channel, Series> { read_files(texts, glitches).channels }

pub fn quoted(cell: Str) -> Text { "\"{cell.replace("\"", "\"\"")}\"" }
