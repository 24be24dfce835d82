// A table of what a planting gained on each of the grower's calendar days.
import time
import unicode
import ./growth { Growth }
import ./plan { Need }
import ./series { Span }
import ./style { Style }

// A day isn't 24 hours long when the clocks change, and a span's first and last may be partial.
fn days_of(span: Span, style: Style) -> List<(time.Date, Span)> {
  if span.length() == 0 { return [] }

  dates = style.date(span.start).through(style.date(span.end - 1))
  var days = List<(time.Date, Span)>(), start = span.start
  for i, date in dates {
    end = if dates.get(i + 1) is some(next) {
      style.clocks.start_of_day(next).ms()
    } else {
      span.end
    }

    days.push((date, Span { start, end }))

    // Where the clocks go back across midnight, the next day may have begun before the span did.
    start = max(start, end)
  }

  days
}

fn cell(growth: Growth, need: Need, day: Span, gaps: [Span], style: Style) -> Text {
  if not growth.source(need).series.total(:time_measured, day).is_positive() { return "- " }

  next_gap = gaps.get(gaps.partition_point(gap => gap.end <= day.start))
  mark = if next_gap is some(gap) and gap.start < day.end { "*" } else { " " }
  style.number(need, growth.total(need, day)) + mark
}

pub fn daily_table(growth: Growth, style: Style) -> Text {
  days = days_of(growth.span, style)
  if days.is_empty() { return "" }

  columns = Need.all.map(need => (need, growth.source(need).series.gaps(growth.span)))
  var rows: List<List<Text>> = [["  day"] + Need.all.map(need => "{style.unit(need).label} ")]
  for (date, day) in days {
    rows.push(["  {date}"] + columns.map(((need, gaps)) => cell(growth, need, day, gaps, style)))
  }

  lines = unicode.format_table(rows, [:left, :right, :right, :right])
  legend = if lines.has('*') { "  * A gap took part of this day.\n" } else { "" }
  "\n" + lines.lines().map(line => "{line.trim_end()}\n").join("") + legend
}
