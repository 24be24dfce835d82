import ./series { Point, Series }
import ./stays { Stay }

type Small = Int where 0 <= it <= 7
type Amount = Int where 1 <= it <= 100

test "the search finds the same millisecond as trying each in turn" (
  steps: List<(Small, Small)>,
  threshold: Small,
  sown: Small,
  thirds: Amount,
) {
  var points = List<Point>(), at = 0
  for (wait, level) in steps {
    at += wait + 1
    points.push(Point { at, level })
  }

  series = Series { points, gap_limit: 6 }
  source = Source(Stay { sensor: "bench", series, span: Span { start: sown, end: at } })
  measure = each(Measure.warmth_above(threshold), Measure.time_below(threshold))
  amount = Fraction(thirds, 3)

  var expected: Instant? = none
  for ms in reverse sown..at {
    if source.total(measure, Span { start: sown, end: ms + 1 }).compare(amount) >= 0 {
      expected = ms
    }
  }

  expect when_total_was_reached(source, measure, source.span, amount) == expected
}
