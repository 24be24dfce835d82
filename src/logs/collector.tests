import time
import ./helpers { read_files, refusal }

test "units, order, repeats and the split into files make no difference" {
  plain =
    "time,sensor,temperature,light\n2026-03-01 08:00,bench,10C,\n2026-03-01 09:00,bench,20C,100umol"
  warm = "Temperature (°F), Time ,battery,Sensor\r\n68,2026-03-01T10:00+01:00,low,Bench\r\n"
  rest = "time,sensor,light (lux),temperature\n2026-03-01 09:00,bench,5400,20C\n\n2026-03-01 08:00, BENCH, , 50F\n"
  expect read_files([warm, rest]) == read_files([plain])
}

test "sensors are kept apart" {
  readings = read_files([
    "time,sensor,temperature\n2026-03-01 08:00,a,1C\n2026-03-01 08:00,b,2C\n2026-03-01 09:00,b,2C",
  ])
  expect readings.channels.map((channel, series) => "{channel.sensor} {series.points.size}")
    == ["a 1", "b 2"]
  expect readings.latest() == time.parse("2026-03-01T09:00:00Z")?.ms()
}

test "readings that contradict each other are refused" {
  expect refusal([
    "time,temperature\n2026-03-01 08:00,10C",
    "time,temperature\n\n2026-03-01 08:00,10F",
  ]) == "2.csv:3: this temperature differs from the one at 1.csv:2, for the same sensor and time"
}
