import ./fraction { Fraction }

fn Series.total(self, measure: Measure, asked: Span) -> Fraction {
  var sum = Sum()
  @add_total(measure, asked, edit sum)
  sum.total()
}

fn series_of(points: [(Instant, Level)], gap_limit: GapLimit) -> Series {
  Series { points: points.map(((at, level)) => Point { at, level }), gap_limit }
}

fn span(start: Instant, end: Instant) -> Span { Span { start, end } }

fn is_exactly(total: Fraction, expected: Int) -> Bool { total.compare(Fraction(expected)) == 0 }

test "a wait of exactly the limit is bridged, and a longer one adds nothing" {
  series = series_of([(0, 5), (10, 5), (21, 5)], 10)
  expect is_exactly(series.total(:warmth_above(2), span(0, 21)), 60)
  expect is_exactly(series.total(:time_below(9), span(0, 21)), 10)
  expect is_exactly(series.total(:light, span(0, 21)), 100)
  expect series.gaps(span(0, 21)) == [span(10, 21)]
}

test "a gap is judged by its whole length, even if little of it is in the span" {
  series = series_of([(0, 5), (20, 5), (25, 5)], 10)
  expect series.gaps(span(19, 25)) == [span(19, 20)]
  expect series.gaps(span(20, 25)).is_empty()
}

test "a long wait before the first reading or after the last is a gap" {
  series = series_of([(20, 5), (25, 5)], 10)
  expect series.gaps(span(10, 35)).is_empty()
  expect series.gaps(span(9, 36)) == [span(9, 20), span(25, 36)]
  expect series_of([], 10).gaps(span(0, 11)) == [span(0, 11)]
  expect series_of([], 10).gaps(span(0, 10)).is_empty()
}

type Small = Int where 0 <= it <= 4
type Time = Int where -3 <= it <= 30
type Wait = Int where 1 <= it <= 4

// Levels differ by at most 4, so every crossing is at a twelfth of a millisecond. The model steps
// through those twelfths, and so never has to split one.
test "totals match a model that takes tiny steps" (
  steps: List<(Wait, Small)>,
  gap_limit: Wait,
  threshold: Small,
  start: Time,
  end: Time,
) {
  var points = List<Point>(), at = 0
  for (wait, level) in steps {
    at += wait
    points.push(Point { at, level })
  }

  var warmth = 0, chill = 0, light = 0, measured = 0
  for i in 1..points.size {
    (a, b) = (points[i - 1], points[i])
    if b.at - a.at > gap_limit { continue }
    for tick in 12 * a.at..12 * b.at {
      if tick < 12 * start or tick >= 12 * end { continue }

      // This is the level in the middle of the step, in 288ths.
      middle =
        288 * a.level + (b.level - a.level) * (2 * (tick - 12 * a.at) + 1) * 12 / (b.at - a.at)
      if middle < 288 * threshold { chill += 1 } else { warmth += middle - 288 * threshold }
      light += middle
      measured += 1
    }
  }

  series = Series { points, gap_limit }
  asked = span(start, end)
  expect series.total(:warmth_above(threshold), asked).compare(Fraction(2 * warmth, 12 * 288)) == 0
  expect series.total(:light, asked).compare(Fraction(2 * light, 12 * 288)) == 0
  expect series.total(:time_below(threshold), asked).compare(Fraction(chill, 12)) == 0
  expect series.total(:time_measured, asked).compare(Fraction(measured, 12)) == 0
}
