import time
import tzdata
import ./series { Point }

fn instant(text: Str) -> Instant { (time.parse(text) else panic("that's a time")).ms() }

// The answer has to be the same whether the silence ends at a reading or at the report's end.
fn is_night(zone_name: Str, from: Str, to: Str) -> Bool {
  clocks = tzdata.load(zone_name) else panic("that's a zone")
  (start, end) = (instant(from), instant(to))
  var points: List<Point> = [Point { at: start, level: 0 }]
  if each(false, true) { points.push(Point { at: end, level: 0 }) }

  found = nights(Series { points, gap_limit: ms_per_hour }, end, clocks)
  expect found.is_empty() or found == [Span { start, end }]
  not found.is_empty()
}

test "a night is longer than the gap limit, and at most 18 hours of real time" {
  expect not is_night("UTC", "2026-03-01T23:30:00Z", "2026-03-02T00:30:00Z")
  expect not is_night("UTC", "2026-03-01T15:00:00Z", "2026-03-02T09:00:00.001Z")
  expect is_night("Europe/London", "2026-03-28T15:00:00Z", "2026-03-29T10:00:00+01:00")
  expect not is_night("Europe/London", "2026-10-24T15:00:00+01:00", "2026-10-25T09:00:00Z")
}

test "a night has to touch a midnight" {
  expect is_night("UTC", "2026-03-01T18:00:00Z", "2026-03-02T00:00:00Z")
  expect not is_night("UTC", "2026-03-01T18:00:00Z", "2026-03-01T23:59:59.999Z")
  expect is_night("UTC", "2026-03-02T00:00:00Z", "2026-03-02T06:00:00Z")
  expect not is_night("UTC", "2026-03-02T00:00:00.001Z", "2026-03-02T06:00:00Z")
}

test "a day starts once, even if the clocks skip its midnight or show it twice" {
  expect is_night("America/Havana", "2026-03-08T01:00:00-04:00", "2026-03-08T06:00:00-04:00")
  expect is_night("America/Havana", "2026-11-01T00:00:00-04:00", "2026-11-01T06:00:00-05:00")
  expect not is_night("America/Havana", "2026-11-01T00:00:00-05:00", "2026-11-01T06:00:00-05:00")
}

test "a night may end on the date that it began, or two dates later" {
  expect is_night("America/St_Johns", "2006-10-28T18:00:00-02:30", "2006-10-28T23:30:00-03:30")
  expect is_night("Pacific/Apia", "2011-12-29T18:00:00-10:00", "2011-12-31T06:00:00+14:00")
}

test "the calendar's last day has its own midnight" {
  expect is_night("UTC", "9999-12-31T00:00:00Z", "9999-12-31T06:00:00Z")
  expect not is_night("UTC", "9999-12-31T18:00:00Z", "9999-12-31T23:00:00Z")
}
