// The lemmas behind line.stet's claims.
part of line

// These two are antiderivatives along the piece's whole line, in grains.
spec fn cold_until(piece: Piece, threshold: Int, at: Int) -> Int {
  rise = piece.last - piece.first
  if rise == 0 {
    return if piece.first < threshold { at * grains_in_one() } else { 0 }
  }

  depth = min(height(piece, threshold, at), 0)
  if rise > 0 { depth * grains_in_part(rise) } else { -depth * grains_in_part(-rise) }
}

spec fn area_until(piece: Piece, threshold: Int, at: Int) -> Int {
  rise = piece.last - piece.first
  if rise == 0 {
    return 2 * max(piece.first - threshold, 0) * at * grains_in_one()
  }

  above = max(height(piece, threshold, at), 0)
  triangle = above * above * grains_in_part(piece.length * max(rise, -rise))
  if rise > 0 { triangle } else { -triangle }
}

proof fn cold_is_a_difference(piece: Piece, threshold: Level) {
  claim piece.time_below(threshold).grains()
    == cold_until(piece, threshold, piece.end) - cold_until(piece, threshold, piece.start)

  rise = piece.last - piece.first
  prove height(piece, threshold, piece.end) - height(piece, threshold, piece.start)
    == rise * piece.width()
  if rise != 0 {
    equal_ratios_have_equal_grains(piece.width(), 1, rise.abs() * piece.width(), rise.abs())
  }
}

proof fn area_is_a_difference(piece: Piece, threshold: Level) {
  claim piece.doubled_area_above(threshold).grains()
    == area_until(piece, threshold, piece.end) - area_until(piece, threshold, piece.start)

  rise = piece.last - piece.first
  (a, b) = (height(piece, threshold, piece.start), height(piece, threshold, piece.end))
  prove a == piece.excess(threshold, piece.start) and b == piece.excess(threshold, piece.end)
  prove b - a == rise * piece.width()
  trapezoid = (a + b) * piece.width()
  if rise == 0 {
    equal_ratios_have_equal_grains(
      trapezoid,
      piece.length,
      2 * (piece.first - threshold) * piece.width(),
      1,
    )
  } else {
    difference = if rise > 0 { b * b - a * a } else { a * a - b * b }
    equal_ratios_have_equal_grains(trapezoid, piece.length, difference, piece.length * rise.abs())
  }
}
