// The lemmas behind series.stet's claims.
part of series

proof fn times_rise(series: Series) {
  claim every j in 0..series.points.size {
    every i in 0..j { series.points[i].at < series.points[j].at }
  }
}

proof fn line_totals_add_up(
  series: Series,
  i: Int,
  measure: Measure,
  start: Int,
  cut: Int,
  end: Int,
) {
  require 1 <= i < series.points.size, start <= cut <= end

  claim series.line_total(i, measure, start, end)
    == series.line_total(i, measure, start, cut) + series.line_total(i, measure, cut, end)

  (a, b) = (series.points[i - 1], series.points[i])
  length = b.at - a.at
  (from, to) = (max(start - a.at, 0), min(end - a.at, length))
  if length <= series.gap_limit and from < cut - a.at < to {
    threshold = match measure {
      :warmth_above(level) | :time_below(level) => level
      :light | :time_measured => 0
    }

    line.halves_add_up(
      Piece { first: a.level, last: b.level, length, start: from, end: to },
      threshold,
      cut - a.at,
    )
  }
}

proof fn chill_fits_until(series: Series, threshold: Level, start: Int, end: Int, last: Int) {
  require start <= end, 0 <= last < series.points.size

  claim range_list(1, last + 1).sum(i => series.line_total(i, :time_below(threshold), start, end))
    <= max(min(series.points[last].at, end) - start, 0) * grains_in_one()

  if last > 0 {
    chill_fits_until(series, threshold, start, end, last - 1)
    (a, b) = (series.points[last - 1], series.points[last])
    prove series.line_total(last, :time_below(threshold), start, end)
      <= max(min(b.at, end) - max(a.at, start), 0) * grains_in_one()
  }
}

pub proof fn no_line_follows_the_last(series: Series, measure: Measure, start: Int, end: Int) {
  require series.points.last() is some(last) and last.at <= start

  claim series.exact_total(measure, start, end) == 0
}
