// The lemmas behind stays.stet's claims.
part of stays

pub proof fn stays_come_in_order(source: Source) {
  claim every j in 0..source.stays.size {
    every i in 0..j { source.stays[i].span.end <= source.stays[j].span.start }
  }

  claim every stay in source.stays {
    source.span.start <= stay.span.start and stay.span.end <= source.span.end
  }
}

proof fn counts_once_until(source: Source, at: Int, last: Int) {
  require 0 <= last < source.stays.size

  claim source.stays[..last + 1].count(stay => stay.span.start <= at < stay.span.end)
    == if source.span.start <= at < source.stays[last].span.end { 1 } else { 0 }

  if last > 0 { counts_once_until(source, at, last - 1) }
}

proof fn chill_fits_until(source: Source, threshold: Level, start: Int, end: Int, last: Int) {
  require start <= end, 0 <= last < source.stays.size

  claim source.stays[..last + 1].sum(stay => stay.exact_total(:time_below(threshold), start, end))
    <= max(min(source.stays[last].span.end, end) - start, 0) * grains_in_one()

  if last > 0 { chill_fits_until(source, threshold, start, end, last - 1) }
  stay = source.stays[last]
  (from, to) = (max(start, stay.span.start), min(end, stay.span.end))
  if from <= to {
    series.chill_fits_in_its_span(stay.series, threshold, from, to)
  }

  prove stay.exact_total(:time_below(threshold), start, end) <= max(to - from, 0) * grains_in_one()
  prove last == 0 or source.stays[last - 1].span.end <= min(stay.span.start, stay.span.end)
}

pub proof fn a_settled_total_is_whole(source: Source, measure: Measure, at: Int) {
  claim if source.is_settled_by(at) {
    source.exact_total(measure, source.span.start, at)
      == source.exact_total(measure, source.span.start, source.span.end)
  }

  stays_come_in_order(source)
  if source.is_settled_by(at) and at < source.span.end {
    present = source.stays[source.present()]
    series.no_line_follows_the_last(present.series, measure, at, present.span.end)
    prove every stay in source.stays { stay.exact_total(measure, at, source.span.end) == 0 }
    totals_add_up(source, measure, source.span.start, at, source.span.end)
  }
}
