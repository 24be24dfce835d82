// The report that the command prints.
import printf { replace_control_chars }
import unicode
import ./fraction { Fraction }
import ./growth { Growth, Source }
import ./milestones { reached }
import ./plan { Need, Plan }
import ./readings { Readings, unnamed_sensor }
import ./series { Instant, Span }
import ./style { Style, hours }

fn indented_table(rows: [List<Text>]) -> Text {
  unicode.format_table(rows.map(row => [""] + row), [])
}

fn total_row(growth: Growth, need: Need, style: Style) -> List<Text> {
  mean = growth.daily_mean(need, growth.span) else return [need.name, "not measured"]
  amount = style.amount(need, growth.total(need, growth.span))
  total = match need {
    :warmth => "{amount} above {growth.planting.base.written}"
    :chill => "{amount} below {growth.planting.chill_below.written}"
    :light => "{amount}, {style.number(need, mean)} a day"
  }

  sensor = growth.source(need).channel.sensor
  [need.name, if sensor == unnamed_sensor { total } else { "{total} ({sensor})" }]
}

fn gap_row(source: Source, span: Span, style: Style) -> List<Text>? {
  if source.series.points.is_empty() { return none }

  gaps = source.series.gaps(span)
  first = try gaps.first()
  lost = hours(Fraction(gaps.sum(gap => gap.length())))
  starting = style.date_and_time(first.start)
  [
    "gaps",
    "{gaps.size} in {source.channel.quantity.name}, {lost} hours in all, starting {starting}",
  ]
}

fn dated(name: Str, at: Instant, is_uncertain: Bool, style: Style) -> Text {
  mark = if is_uncertain { " (uncertain: after a gap)" } else { "" }
  "{name} on {style.date(at)}{mark}"
}

fn milestone_rows(growth: Growth, style: Style) -> List<List<Text>> {
  var rows = List<List<Text>>()
  for milestone in growth.planting.milestones {
    found = reached(growth, milestone) else return rows + [["next", milestone.name]]
    rows.push(["reached", dated(milestone.name, found.at, found.is_uncertain, style)])
  }

  rows
}

fn planting_report(growth: Growth, style: Style) -> Text {
  title = "{replace_control_chars(growth.planting.name)}, sown {style.date(growth.planting.sown)}"
  totals = Need.all.map(need => total_row(growth, need, style))
  gaps =
    [growth.temperature, growth.light].filter_map(source => gap_row(source, growth.span, style))
  "{title}\n{indented_table(totals + gaps + milestone_rows(growth, style))}"
}

pub fn report(plan: Plan, readings: Readings, latest: Instant, style: Style) -> Text {
  var text = "Readings through {style.clocks.format("%F %H:%M %Z", Moment.from_ms(latest))}\n"
  for planting in plan.plantings {
    text.add("\n" + planting_report(Growth(planting, readings, latest), style))
  }

  text
}
