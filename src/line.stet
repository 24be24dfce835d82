// Measures the straight line between two readings against a threshold. The answers are ratios,
// since a crossing can fall at any fraction of a millisecond.
part proofs/line

import ./grains { equal_ratios_have_equal_grains, grains_in_one, grains_in_part }
import ./units { Level }

pub const max_length = 365 * 86_400_000  // A longer line's area might not fit in 128 bits.

// Milliseconds since a line's first reading.
pub type Offset = Int where 0 <= it <= max_length

pub data Ratio { numerator: i128, denominator: Int = 1 } where numerator >= 0 and denominator > 0

pub spec fn Ratio.grains(self) -> Int { @numerator * grains_in_part(@denominator) }

// The part between `start` and `end` of a line, which goes from `first` at offset 0 to `last` at
// offset `length`. A sowing or a midnight cuts a line into such pieces.
pub data Piece { first: Level, last: Level, length: Offset, start: Offset, end: Offset }
  where start < end <= length

pub fn Piece.width(self) -> Offset { @end - @start }

// How far the line is above the threshold at an offset, times the line's length to keep it whole.
fn Piece.excess(self, threshold: Level, at: Offset) -> Int {
  require at <= @length

  Int(i128(@first - threshold) * @length + i128(@last - @first) * at)
}

// Twice the area between the piece and the threshold, where the piece is the higher, in levels
// times milliseconds. Doubling it makes it a whole number for most lines.
pub fn Piece.doubled_area_above(self, threshold: Level) -> Ratio {
  claim never panics

  (at_start, at_end) = (@excess(threshold, @start), @excess(threshold, @end))
  peak = max(at_start, at_end)
  if peak <= 0 { return Ratio { numerator: 0 } }
  if min(at_start, at_end) >= 0 {
    prove 0 <= at_start + at_end <= 1 << 64
    return Ratio { numerator: (i128(at_start) + at_end) * @width(), denominator: @length }
  }

  Ratio { numerator: i128(peak) * peak, denominator: @length * (@last - @first).abs() }
}

// The milliseconds for which the piece is below the threshold.
pub fn Piece.time_below(self, threshold: Level) -> Ratio {
  claim never panics
  claim result.numerator <= @width() * result.denominator

  (at_start, at_end) = (@excess(threshold, @start), @excess(threshold, @end))
  trough = min(at_start, at_end)
  if trough >= 0 { return Ratio { numerator: 0 } }
  if max(at_start, at_end) <= 0 { return Ratio { numerator: @width() } }
  Ratio { numerator: -trough, denominator: (@last - @first).abs() }
}

spec fn equals(ratio: Ratio, numerator: Int, denominator: Int) -> Bool {
  ratio.numerator * denominator == numerator * ratio.denominator
}

// The line's height over the threshold as a weighted mean of its readings, times its length.
spec fn height(piece: Piece, threshold: Int, at: Int) -> Int {
  piece.first * (piece.length - at) + piece.last * at - threshold * piece.length
}

// The piece slopes, and is exactly at the threshold at offset `n / d`.
spec fn crosses_at(piece: Piece, threshold: Int, n: Int, d: Int) -> Bool {
  d > 0
    and piece.first != piece.last
    and piece.start * d <= n <= piece.end * d
    and piece.first * (piece.length * d - n) + piece.last * n == threshold * piece.length * d
}

// The height at either end is the slope times the distance from the crossing.
proof fn heights_around_crossing(piece: Piece, threshold: Level, n: Int, d: Int) {
  require crosses_at(piece, threshold, n, d)

  spec at_start = piece.excess(threshold, piece.start)
  spec at_end = piece.excess(threshold, piece.end)
  spec rise = piece.last - piece.first

  claim at_start * d == rise * (piece.start * d - n)
  claim at_end * d == rise * (piece.end * d - n)
  claim if rise > 0 { at_start <= 0 <= at_end } else { at_end <= 0 <= at_start }
  claim (at_start == 0) == (n == piece.start * d)
  claim (at_end == 0) == (n == piece.end * d)
}

// The cold time runs from the piece's cold end to the exact crossing.
pub proof fn cold_stops_at_the_crossing(piece: Piece, threshold: Level, n: Int, d: Int) {
  require crosses_at(piece, threshold, n, d)

  claim if piece.first < piece.last { equals(piece.time_below(threshold), n - piece.start * d, d) }
  claim if piece.first > piece.last { equals(piece.time_below(threshold), piece.end * d - n, d) }

  heights_around_crossing(piece, threshold, n, d)
}

// The area is the triangle between the exact crossing and the piece's warm end.
pub proof fn warmth_starts_at_the_crossing(piece: Piece, threshold: Level, n: Int, d: Int) {
  require crosses_at(piece, threshold, n, d)

  claim if piece.first < piece.last {
    equals(
      piece.doubled_area_above(threshold),
      (piece.end * d - n) * height(piece, threshold, piece.end),
      d * piece.length,
    )
  }

  claim if piece.first > piece.last {
    equals(
      piece.doubled_area_above(threshold),
      (n - piece.start * d) * height(piece, threshold, piece.start),
      d * piece.length,
    )
  }

  heights_around_crossing(piece, threshold, n, d)
}

// A piece that stays on one side is a whole trapezoid of warmth, or is cold throughout.
pub proof fn one_side_counts_in_full(piece: Piece, threshold: Level) {
  spec at_start = height(piece, threshold, piece.start)
  spec at_end = height(piece, threshold, piece.end)
  spec width = piece.end - piece.start

  claim if at_start >= 0 and at_end >= 0 {
    equals(piece.doubled_area_above(threshold), (at_start + at_end) * width, piece.length)
      and equals(piece.time_below(threshold), 0, 1)
  }

  claim if at_start < 0 and at_end < 0 {
    equals(piece.doubled_area_above(threshold), 0, 1)
      and equals(piece.time_below(threshold), width, 1)
  }
}

// Cutting a piece in two, as a sowing or a midnight does, loses nothing and counts nothing twice.
pub proof fn halves_add_up(piece: Piece, threshold: Level, cut: Offset) {
  require piece.start < cut < piece.end

  spec left = Piece { ..piece, end: cut }
  spec right = Piece { ..piece, start: cut }

  claim piece.time_below(threshold).grains()
    == left.time_below(threshold).grains() + right.time_below(threshold).grains()
  claim piece.doubled_area_above(threshold).grains()
    == left.doubled_area_above(threshold).grains() + right.doubled_area_above(threshold).grains()

  cold_is_a_difference(piece, threshold)
  cold_is_a_difference(left, threshold)
  cold_is_a_difference(right, threshold)
  area_is_a_difference(piece, threshold)
  area_is_a_difference(left, threshold)
  area_is_a_difference(right, threshold)
}
