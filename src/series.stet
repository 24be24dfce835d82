// One sensor's temperatures or light levels, joined by straight lines except across gaps.
part proofs/series

import ./fraction { Sum }
import ./grains { grains_in_one }
import ./line { Piece, Ratio }
import ./units { Level }

pub const ms_per_hour = 3_600_000
pub const ms_per_day = 24 * ms_per_hour

// Milliseconds since 1970. Unlike a Moment it has no finer part, so lines have whole lengths.
pub type Instant = SafeInt

// The longest wait between two readings, in milliseconds, that a line is drawn across.
pub type GapLimit = Int where 1 <= it <= line.max_length

// A span is empty if it doesn't end after it starts, as for a sowing that's still to come.
pub data Span { start: Instant, end: Instant }

pub fn Span.length(self) -> Int { max(@end - @start, 0) }

pub fn Span.overlap(self, start: Instant, end: Instant) -> Span? {
  shared_part = Span { start: max(@start, start), end: min(@end, end) }
  if shared_part.length() > 0 { shared_part } else { none }
}

// What to add up along the lines. Warmth and light are doubled areas, and the others milliseconds.
pub type Measure = warmth_above(Level) | time_below(Level) | light | time_measured

fn Measure.amount(self, piece: Piece) -> Ratio {
  claim result.grains() == @grains(piece)

  match self {
    :warmth_above(base) => piece.doubled_area_above(base)
    :time_below(threshold) => piece.time_below(threshold)
    :light => piece.doubled_area_above(0)
    :time_measured => Ratio { numerator: piece.width() }
  }
}

pub data Point { at: Instant, level: Level }

pub data Series { points: List<Point>, gap_limit: GapLimit }
  where every i in 1..points.size { points[i - 1].at < points[i].at }

fn Series.is_gap(self, start: Instant, end: Instant) -> Bool { end - start > @gap_limit }

// The part of the line between two neighboring readings that counts toward a span's total.
fn Series.piece(self, earlier: Point, later: Point, span: Span) -> Piece? {
  // A gap adds nothing, and every other line that reaches into the span is counted.
  claim (result is not none)
    == (later.at - earlier.at <= @gap_limit
      and max(earlier.at, span.start) < min(later.at, span.end))

  // The piece lies on the line between the readings, and has just the time that's in the span.
  claim if result is some(piece) {
    piece.first == earlier.level
      and piece.last == later.level
      and piece.length == later.at - earlier.at
  }

  claim if result is some(piece) {
    every at in earlier.at..later.at {
      (piece.start <= at - earlier.at < piece.end) == (span.start <= at < span.end)
    }
  }

  if @is_gap(earlier.at, later.at) { return none }
  counted = try span.overlap(earlier.at, later.at)
  Piece {
    first: earlier.level,
    last: later.level,
    length: later.at - earlier.at,
    start: counted.start - earlier.at,
    end: counted.end - earlier.at,
  }
}

pub fn Series.add_total(self, measure: Measure, span: Span, edit sum: Sum) {
  // A total takes each line's time in the span once, and nothing else, with no rounding.
  claim sum.grains() == (old sum).grains() + @exact_total(measure, span.start, span.end)

  proof times_rise(self)
  first_after_start = @points.partition_point(point => point.at <= span.start)
  for i in max(first_after_start, 1)..@points.size {
    invariant sum.grains()
      == (old sum).grains()
        + range_list(1, i).sum(k => @line_total(k, measure, span.start, span.end))

    if @points[i - 1].at >= span.end {
      prove every k in i..@points.size { @line_total(k, measure, span.start, span.end) == 0 }
      prove range_list(i, @points.size).sum(k => @line_total(k, measure, span.start, span.end)) == 0
      break
    }

    spec before = sum.grains()
    if @piece(@points[i - 1], @points[i], span) is some(piece) { sum.add(measure.amount(piece)) }
    prove sum.grains() == before + @line_total(i, measure, span.start, span.end)
  }
}

// What the total from `start` to `end` should be, in grains.
pub spec fn Series.exact_total(self, measure: Measure, start: Int, end: Int) -> Int {
  claim result >= 0
  claim if end <= start { result == 0 }

  range_list(1, @points.size).sum(i => @line_total(i, measure, start, end))
}

// The share of that total that comes from the line that ends at reading `i`.
spec fn Series.line_total(self, i: Int, measure: Measure, start: Int, end: Int) -> Int {
  claim result >= 0
  claim if end <= start { result == 0 }

  if i < 1 or i >= @points.size { return 0 }

  (a, b) = (@points[i - 1], @points[i])
  length = b.at - a.at
  (from, to) = (max(start - a.at, 0), min(end - a.at, length))
  if length > @gap_limit or from >= to { return 0 }
  measure.grains(Piece { first: a.level, last: b.level, length, start: from, end: to })
}

// This is kept apart from `amount`, so that one slip can't change both.
spec fn Measure.grains(self, piece: Piece) -> Int {
  claim result >= 0
  claim if self is :time_below(_) { result <= (piece.end - piece.start) * grains_in_one() }

  match self {
    :warmth_above(base) => piece.doubled_area_above(base).grains()
    :time_below(threshold) => piece.time_below(threshold).grains()
    :light => piece.doubled_area_above(0).grains()
    :time_measured => (piece.end - piece.start) * grains_in_one()
  }
}

// The time up to which the next reading can't change the totals. That's the last reading, unless
// the silence since then is already a gap.
pub fn Series.settled_until(self, now: Instant) -> Instant {
  if @points.last() is some(last) and not @is_gap(last.at, now) { last.at } else { now }
}

// The parts of a span that fall in gaps, in order. Waiting too long for the first reading, or after
// the last, is a gap too.
pub fn Series.gaps(self, span: Span) -> List<Span> {
  claim every gap in result { gap.start < gap.end }
  claim every at: Int { any_has(result, at) == @is_in_gap(span, at) }

  if @points.is_empty() {
    return if @is_gap(span.start, span.end) { [span] } else { [] }
  }

  var gaps = List<Span>()
  proof times_rise(self)
  if @gap(span.start, @points[0].at, span) is some(gap) { gaps.push(gap) }
  first_after_start = @points.partition_point(point => point.at <= span.start)
  for i in max(first_after_start, 1)..@points.size {
    invariant every at: Int {
      any_has(gaps, at)
        == (span.start <= at < span.end
          and (@misses(span.start, @points[0].at, at)
            or any k in 1..i { @misses(@points[k - 1].at, @points[k].at, at) }))
    }

    if @points[i - 1].at >= span.end { break }
    if @gap(@points[i - 1].at, @points[i].at, span) is some(gap) { gaps.push(gap) }
  }

  if @gap(@points[@points.size - 1].at, span.end, span) is some(gap) { gaps.push(gap) }
  gaps
}

// Returns true if one of the span's gaps began before `at`. Cutting the span short at `at` wouldn't
// do, since a silence that runs to its end could then look too short to be a gap.
pub fn Series.has_gap_before(self, span: Span, at: Instant) -> Bool {
  claim result == any earlier in span.start..at { @is_in_gap(span, earlier) }

  gaps = @gaps(span)
  prove every gap in gaps { any_has(gaps, gap.start) and @is_in_gap(span, gap.start) }
  gaps.any(gap => gap.start < at)
}

fn Series.gap(self, start: Instant, end: Instant, span: Span) -> Span? {
  if @is_gap(start, end) { span.overlap(start, end) } else { none }
}

spec fn any_has(spans: [Span], at: Int) -> Bool {
  any span in spans { span.start <= at < span.end }
}

// A silence from `start` to `end` is longer than the limit, and has the millisecond `at` in it.
pub spec fn Series.misses(self, start: Int, end: Int, at: Int) -> Bool {
  end - start > @gap_limit and start <= at < end
}

// This millisecond of the span is lost to a gap.
pub spec fn Series.is_in_gap(self, span: Span, at: Int) -> Bool {
  if at < span.start or at >= span.end { return false }
  if @points.size == 0 { return @misses(span.start, span.end, at) }
  @misses(span.start, @points[0].at, at)
    or @misses(@points[@points.size - 1].at, span.end, at)
    or any i in 1..@points.size { @misses(@points[i - 1].at, @points[i].at, at) }
}

// No time is lost or counted twice, wherever a span is cut. So a total never falls as time passes.
pub proof fn totals_add_up(series: Series, measure: Measure, start: Int, cut: Int, end: Int) {
  require start <= cut <= end

  claim series.exact_total(measure, start, end)
    == series.exact_total(measure, start, cut) + series.exact_total(measure, cut, end)

  prove every i in 1..series.points.size {
    series.line_total(i, measure, start, end)
      == series.line_total(i, measure, start, cut) + series.line_total(i, measure, cut, end)
  } by {
    line_totals_add_up(series, i, measure, start, cut, end)
  }
}

// A total stands still for the whole of a gap.
pub proof fn a_gap_adds_nothing(series: Series, measure: Measure, span: Span, at: Int) {
  require series.is_in_gap(span, at)

  claim series.exact_total(measure, span.start, at + 1)
    == series.exact_total(measure, span.start, at)

  times_rise(series)

  // The readings are in order, so no line but the gap's own reaches this millisecond.
  prove every i in 1..series.points.size { series.line_total(i, measure, at, at + 1) == 0 }
}

// There are never more hours of chill than hours that have passed.
pub proof fn chill_fits_in_its_span(series: Series, threshold: Level, start: Int, end: Int) {
  require start <= end

  claim series.exact_total(:time_below(threshold), start, end) <= (end - start) * grains_in_one()

  if series.points.size > 0 {
    chill_fits_until(series, threshold, start, end, series.points.size - 1)
  }
}
