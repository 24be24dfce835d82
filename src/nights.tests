import time
import tzdata
import ./series { Point }

fn instant(text: Str) -> Instant { (time.parse(text) else panic("that's a time")).ms() }

// The answer has to be the same whether the silence ends at a reading or at the report's end.
fn is_night(zone_name: Str, from: Str, to: Str) -> Bool {
  clocks = tzdata.load(zone_name) else panic("that's a zone")
  (start, end) = (instant(from), instant(to))
  var points: List<Point> = [Point { at: start, level: 0 }]
  if each(false, true) { points.push(Point { at: end, level: 0 }) }

  found = nights(Series { points, gap_limit: ms_per_hour }, Span { start, end }, clocks)
  expect found.is_empty() or found == [Span { start, end }]
  not found.is_empty()
}

test "a night is longer than the gap limit, and at most 18 hours of real time" {
  expect not is_night("UTC", "2026-03-01T23:30:00Z", "2026-03-02T00:30:00Z")
  expect not is_night("UTC", "2026-03-01T15:00:00Z", "2026-03-02T09:00:00.001Z")
  expect is_night("Europe/London", "2026-03-28T15:00:00Z", "2026-03-29T10:00:00+01:00")
  expect not is_night("Europe/London", "2026-10-24T15:00:00+01:00", "2026-10-25T09:00:00Z")
}

test "a night has to touch a midnight" {
  expect is_night("UTC", "2026-03-01T18:00:00Z", "2026-03-02T00:00:00Z")
  expect not is_night("UTC", "2026-03-01T18:00:00Z", "2026-03-01T23:59:59.999Z")
  expect is_night("UTC", "2026-03-02T00:00:00Z", "2026-03-02T06:00:00Z")
  expect not is_night("UTC", "2026-03-02T00:00:00.001Z", "2026-03-02T06:00:00Z")
}

test "a day starts once, even if the clocks skip its midnight or show it twice" {
  expect is_night("America/Havana", "2026-03-08T01:00:00-04:00", "2026-03-08T06:00:00-04:00")
  expect is_night("America/Havana", "2026-11-01T00:00:00-04:00", "2026-11-01T06:00:00-05:00")
  expect not is_night("America/Havana", "2026-11-01T00:00:00-05:00", "2026-11-01T06:00:00-05:00")
}

test "a night may end on the date that it began, or two dates later" {
  expect is_night("America/St_Johns", "2006-10-28T18:00:00-02:30", "2006-10-28T23:30:00-03:30")
  expect is_night("Pacific/Apia", "2011-12-29T18:00:00-10:00", "2011-12-31T06:00:00+14:00")
}

test "the calendar's last day has its own midnight" {
  expect is_night("UTC", "9999-12-31T00:00:00Z", "9999-12-31T06:00:00Z")
  expect not is_night("UTC", "9999-12-31T18:00:00Z", "9999-12-31T23:00:00Z")
}

// All of these times are hours since a midnight.
fn nights_between(readings: [Int], start: Int, end: Int) -> List<(Int, Int)> {
  points = readings.map(hour => Point { at: hour * ms_per_hour, level: 0 })
  span = Span { start: start * ms_per_hour, end: end * ms_per_hour }
  clocks = tzdata.load("UTC") else panic("that's a zone")
  nights(Series { points, gap_limit: ms_per_hour }, span, clocks)
    .map(night => (night.start / ms_per_hour, night.end / ms_per_hour))
}

test "a gap between readings is judged whole, wherever a span cuts it" {
  expect nights_between([18, 30, 42, 54], 19, 20) == [(18, 30)]
  expect nights_between([18, 30, 42, 54], 29, 43) == [(18, 30), (42, 54)]
  expect nights_between([18, 30, 42, 54], 30, 42).is_empty()
  expect nights_between([18, 37], 20, 30).is_empty()
}

test "the silence after the last reading is judged as far as the span's end" {
  expect nights_between([18], 20, 30) == [(18, 30)]
  expect nights_between([18], 20, each(23, 37)).is_empty()
}

test "the wait for the first reading is no night in any span" {
  expect nights_between([30], 20, each(26, 30)).is_empty()
}
