import ./series { Point }

fn steady(level: Int, times: [Instant]) -> Series {
  Series { points: times.map(at => Point { at, level }), gap_limit: 10 }
}

fn span(start: Instant, end: Instant) -> Span { Span { start, end } }

// Sown at 0, with the report's end at 40.
fn moved_once(first: Series, at: Instant, second: Series) -> Source {
  Source(Stay { sensor: "first", series: first, span: span(0, 40) }).moved(at, "second", second)
}

test "each stay counts its own sensor's lines, cut at the move" {
  (dim, bright) = (steady(1, [0, 10, 20, 30, 40]), steady(100, [0, 10, 20, 30, 40]))
  source = moved_once(dim, 13, bright)
  expect source.total(:light, span(0, 40)).compare(Fraction(2 * 2713)) == 0
  expect source.total(:light, span(11, 14)).compare(Fraction(2 * 102)) == 0
}

test "no line joins two sensors, and the waits on either side of a move are judged apart" {
  (early, late) = (steady(1, [0, 10]), steady(1, [30, 40]))
  expect moved_once(early, 20, late).total(:time_measured, span(0, 40)).compare(Fraction(20)) == 0
  expect moved_once(early, 20, late).gaps().is_empty()
  expect moved_once(early, 19, late).gaps() == [span(19, 30)]
  expect moved_once(early, 21, late).gaps() == [span(10, 21)]
}

test "only a gap's part inside a stay counts, and each stay's is counted separately" {
  patchy = steady(1, [0, 10, 30, 40])
  expect moved_once(patchy, 11, patchy).gaps() == [span(10, 11), span(11, 30)]

  whole = steady(1, [0, 10, 20, 30, 40])
  expect not moved_once(patchy, 10, whole).has_gap_before(40)
  expect not moved_once(whole, 30, patchy).has_gap_before(40)
  expect moved_once(whole, 29, patchy).has_gap_before(30)
}

test "a planned move doesn't stretch the wait after the last reading" {
  lagging = steady(1, [0, 10, 20, 30])
  expect moved_once(lagging, 99, lagging).gaps().is_empty()
}

test "a move that keeps the sensor doesn't end its stay" {
  logged = steady(1, [0])
  expect moved_once(logged, 10, logged).moved(20, "second", logged).stays.map(stay => stay.span)
    == [span(0, 10), span(10, 40)]
}
