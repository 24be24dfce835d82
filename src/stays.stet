// Where a planting gets one quantity from as it's moved. Each stay counts its own sensor's lines,
// so no line joins two sensors.
part proofs/stays

import ./fraction { Fraction, Sum }
import ./grains { grains_in_one }
import ./series { Instant, Measure, Series, Span }
import ./units { Level }

// An unbroken time with one sensor. Its span is cut at the report's end, so a stay that's still to
// come has its true start, and no time in it.
pub data Stay { sensor: Text, series: read Series, span: Span }

// `span` runs from the sowing to the report's end.
pub type Source { pub readonly span: Span, pub readonly stays: List<Stay> }
  claim @stays.size > 0
    and @stays[0].span.start == @span.start
    and @stays[@stays.size - 1].span.end == @span.end

  // A stay lasts until the next begins, and that's with another sensor.
  claim every i in 1..@stays.size {
    @stays[i - 1].span.start < @stays[i].span.start
      and @stays[i - 1].span.end == min(@stays[i].span.start, @span.end)
      and @stays[i - 1].sensor != @stays[i].sensor
  }

pub fn Source.new(take first: Stay) -> Source {
  claim result.span == first.span and result.stays == [first]

  Source { span: first.span, stays: [first] }
}

pub fn Source.last_stay(self) -> read Stay { @stays[@stays.size - 1] }

// The position of the stay that the planting is in at the report's end, or will be sown in. Those
// after it are planned.
pub fn Source.present(self) -> Size {
  claim result < @stays.size
  claim every i in result + 1..@stays.size { @stays[i].span.start > @span.end }

  @stays[1..].count(stay => stay.span.start <= @span.end)
}

// No line that counts so far runs past `at`.
pub spec fn Source.is_settled_by(self, at: Int) -> Bool {
  stay = @stays[@present()]
  at >= min(max(stay.span.start, stay.series.settled_until(@span.end)), @span.end)
}

// A move that keeps the sensor doesn't end its stay.
pub fn Source.moved(take self, at: Instant, sensor: Str, series: Series) -> Source {
  from self, series

  require at > @last_stay().span.start

  claim if sensor == (old self).last_stay().sensor { result == old self }

  if @last_stay().sensor == sensor { return self }

  var stays = take @stays
  stays[stays.size - 1].span.end = min(at, @span.end)
  stays.push(Stay { sensor, series, span: Span { start: at, end: @span.end } })
  Source { span: @span, stays }
}

// What the total from `start` to `end` should be, in grains.
pub spec fn Source.exact_total(self, measure: Measure, start: Int, end: Int) -> Int {
  claim result >= 0
  claim if end <= start { result == 0 }

  @stays.sum(stay => stay.exact_total(measure, start, end))
}

spec fn Stay.exact_total(self, measure: Measure, start: Int, end: Int) -> Int {
  claim result >= 0
  claim if end <= start { result == 0 }

  @series.exact_total(measure, max(start, @span.start), min(end, @span.end))
}

pub fn Source.total(self, measure: Measure, span: Span) -> Fraction {
  // A total is the sum of each stay's part of the span, with no rounding.
  claim result.is_exactly(@exact_total(measure, span.start, span.end))

  var sum = Sum()
  for i, stay in @stays {
    invariant sum.grains()
      == @stays[..i].sum(done => done.exact_total(measure, span.start, span.end))

    if span.overlap(stay.span.start, stay.span.end) is some(counted) {
      stay.series.add_total(measure, counted, edit sum)
    }
  }

  sum.total()
}

// This millisecond is lost to a gap of the sensor that the planting then had.
pub spec fn Source.is_in_gap(self, at: Int) -> Bool {
  any stay in @stays { stay.series.is_in_gap(stay.span, at) }
}

// The parts of the stays that fall in gaps, in order. Two that meet at a move are kept apart.
pub fn Source.gaps(self) -> List<Span> { @stays.flat_map(stay => stay.series.gaps(stay.span)) }

pub fn Source.has_gap_before(self, at: Instant) -> Bool {
  claim result == any earlier in @span.start..at { @is_in_gap(earlier) }

  proof stays_come_in_order(self)
  @stays.any(stay => stay.series.has_gap_before(stay.span, at))
}

// No time is lost or counted twice, wherever a span is cut.
pub proof fn totals_add_up(source: Source, measure: Measure, start: Int, cut: Int, end: Int) {
  require start <= cut <= end

  claim source.exact_total(measure, start, end)
    == source.exact_total(measure, start, cut) + source.exact_total(measure, cut, end)

  prove every stay in source.stays {
    stay.exact_total(measure, start, end)
      == stay.exact_total(measure, start, cut) + stay.exact_total(measure, cut, end)
  } by {
    if stay.span.start <= cut <= stay.span.end {
      series.totals_add_up(
        stay.series,
        measure,
        max(start, stay.span.start),
        cut,
        min(end, stay.span.end),
      )
    }
  }
}

// Each moment from the sowing to the report's end is in one stay, and no other moment is in any.
pub proof fn each_moment_counts_once(source: Source, at: Int) {
  claim source.stays.count(stay => stay.span.start <= at < stay.span.end)
    == if source.span.start <= at < source.span.end { 1 } else { 0 }

  counts_once_until(source, at, source.stays.size - 1)
}

// A total stands still for the whole of a gap, whatever the other stays' sensors measured then.
pub proof fn a_gap_adds_nothing(source: Source, measure: Measure, at: Int) {
  require source.is_in_gap(at)

  claim source.exact_total(measure, source.span.start, at + 1)
    == source.exact_total(measure, source.span.start, at)

  stays_come_in_order(source)
  prove every stay in source.stays { stay.exact_total(measure, at, at + 1) == 0 } by {
    if stay.series.is_in_gap(stay.span, at) {
      series.a_gap_adds_nothing(stay.series, measure, stay.span, at)
      series.totals_add_up(stay.series, measure, stay.span.start, at, at + 1)
    }
  }

  totals_add_up(source, measure, source.span.start, at, at + 1)
}

// There are never more hours of chill than hours that have passed, however many sensors were cold.
pub proof fn chill_fits_in_its_span(source: Source, threshold: Level, start: Int, end: Int) {
  require start <= end

  claim source.exact_total(:time_below(threshold), start, end) <= (end - start) * grains_in_one()

  chill_fits_until(source, threshold, start, end, source.stays.size - 1)
}

// Totals and gaps are all that decide when a milestone was reached, and whether it's marked.
pub proof fn a_planned_move_changes_nothing(
  source: Source,
  at: Instant,
  sensor: Str,
  next: Series,
  measure: Measure,
  start: Int,
  end: Int,
) {
  require at > source.span.end, at > source.last_stay().span.start

  claim source.moved(at, sensor, next).exact_total(measure, start, end)
    == source.exact_total(measure, start, end)
  claim source.moved(at, sensor, next).is_in_gap(start) == source.is_in_gap(start)
}
