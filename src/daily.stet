// A table of what a planting gained on each of the grower's calendar days.
import time
import unicode
import ./growth { Growth }
import ./plan { Need }
import ./series { Span }
import ./stays { totals_add_up }
import ./style { Style }

// A day isn't 24 hours long when the clocks change, and a span's first and last may be partial.
fn days_of(span: Span, style: Style) -> List<(time.Date, Span)> {
  claim if span.start < span.end {
    cuts_up(result, span.start, span.end)
  } else {
    result.is_empty()
  }

  if span.length() == 0 { return [] }

  // Where the clocks go back across midnight, a span may end on an earlier date than it starts, and
  // the next day may have begun before the span did.
  (first, last) = (style.date(span.start), style.date(span.end - 1))
  dates = first.through(if last.is_before(first) { first } else { last })
  var days = List<(time.Date, Span)>(), start = span.start
  for i, date in dates {
    invariant days.size == i
      and span.start <= start <= span.end
      and cuts_up(days, span.start, start)
    invariant i < dates.size or start == span.end

    end = if dates.get(i + 1) is some(next) {
      style.clocks.start_of_day(next).ms().clamp(start, span.end)
    } else {
      span.end
    }

    days.push((date, Span { start, end }))
    start = end
  }

  days
}

// The days run from `start` to `end`, and each begins where the one before it ended.
spec fn cuts_up(days: [(time.Date, Span)], start: Int, end: Int) -> Bool {
  if days.size == 0 { return start == end }
  days[0].1.start == start
    and days[days.size - 1].1.end == end
    and (every i in 0..days.size { days[i].1.start <= days[i].1.end })
    and every i in 1..days.size { days[i - 1].1.end == days[i].1.start }
}

// Before they're rounded, the days' amounts add up to the planting's total.
pub proof fn days_add_up(
  growth: Growth,
  need: Need,
  days: [(time.Date, Span)],
  start: Int,
  end: Int,
) {
  require cuts_up(days, start, end)

  claim start <= end
  claim days.sum(day => growth.exact_total(need, day.1.start, day.1.end))
    == growth.exact_total(need, start, end)

  if days.last() is some((_, last)) {
    days_add_up(growth, need, days[..days.size - 1], start, last.start)
    totals_add_up(growth.source(need), growth.planting.measure(need), start, last.start, end)
  }
}

fn cell(growth: Growth, need: Need, day: Span, gaps: [Span], style: Style) -> Text {
  if not growth.source(need).total(:time_measured, day).is_positive() { return "- " }

  next_gap = gaps.get(gaps.partition_point(gap => gap.end <= day.start))
  mark = if next_gap is some(gap) and gap.start < day.end { "*" } else { " " }
  style.number(need, growth.total(need, day)) + mark
}

pub fn daily_table(growth: Growth, style: Style) -> Text {
  days = days_of(growth.span, style)
  if days.is_empty() { return "" }

  columns = Need.all.map(need => (need, growth.source(need).gaps()))
  var rows: List<List<Text>> = [["  day"] + Need.all.map(need => "{style.unit(need).label} ")]
  for (date, day) in days {
    rows.push(["  {date}"] + columns.map(((need, gaps)) => cell(growth, need, day, gaps, style)))
  }

  lines = unicode.format_table(rows, [:left, :right, :right, :right])
  legend = if lines.has('*') { "  * A gap took part of this day.\n" } else { "" }
  "\n" + lines.lines().map(line => "{line.trim_end()}\n").join("") + legend
}
