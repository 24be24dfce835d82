fn Ratio.is_exactly(self, numerator: i128, denominator: Int) -> Bool {
  @numerator * denominator == numerator * @denominator
}

fn Ratio.is_sum_of(self, a: Ratio, b: Ratio) -> Bool {
  @is_exactly(
    a.numerator * b.denominator + b.numerator * a.denominator,
    a.denominator * b.denominator,
  )
}

fn whole(first: Level, last: Level, length: Offset) -> Piece {
  Piece { first, last, length, start: 0, end: length }
}

test "a crossing between two milliseconds isn't rounded" {
  piece = each(whole(8, 15, 10), whole(15, 8, 10))
  expect piece.time_below(10).is_exactly(20, 7)
  expect piece.doubled_area_above(10).is_exactly(5 * 50, 7)
}

test "a line along the threshold is neither warm nor cold" {
  expect whole(10, 10, 60).time_below(10).is_exactly(0, 1)
  expect whole(10, 10, 60).doubled_area_above(10).is_exactly(0, 1)
}

test "a line that only touches the threshold counts in full" {
  expect whole(10, 4, 60).time_below(10).is_exactly(60, 1)
  expect whole(10, 14, 60).doubled_area_above(10).is_exactly(240, 1)
}

test "the longest and steepest lines fit" {
  hottest = 229_167_000
  area = whole(each(0, hottest), hottest, max_length).doubled_area_above(1)
  expect area.numerator / area.denominator >= i128(hottest - 2) * max_length
}

type Small = Int where 0 <= it <= 12

test "cutting a piece in two loses and adds nothing" (
  first: Small,
  last: Small,
  threshold: Small,
  widths: [Small; 4],
) {
  start = widths[0]
  cut = start + widths[1] + 1
  end = cut + widths[2] + 1
  piece = Piece { first, last, length: end + widths[3], start, end }
  (left, right) = (Piece { ..piece, end: cut }, Piece { ..piece, start: cut })

  expect piece.time_below(threshold)
    .is_sum_of(left.time_below(threshold), right.time_below(threshold))
  expect piece.doubled_area_above(threshold)
    .is_sum_of(left.doubled_area_above(threshold), right.doubled_area_above(threshold))
}
