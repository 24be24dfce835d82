// The report that the command prints.
import printf { replace_control_chars }
import unicode
import ./daily { daily_table }
import ./estimate { Estimate, Shortfall, estimate }
import ./fraction { Fraction }
import ./growth { Growth }
import ./milestones { reached }
import ./plan { Need, Plan, RecentDays }
import ./readings { Quantity, Readings, unnamed_sensor }
import ./route { Leg }
import ./series { Instant, Span }
import ./stays { Source }
import ./style { Style, hours }

fn indented_table(rows: [List<Text>]) -> Text {
  unicode.format_table(rows.map(row => [""] + row), [])
}

fn total_row(growth: Growth, need: Need, style: Style) -> List<Text> {
  source = growth.source(need)
  mean = growth.daily_mean(need, source) else return [need.name, "not measured"]
  amount = style.amount(need, growth.total_so_far(need))
  total = match need {
    :warmth => "{amount} above {growth.planting.base.written}"
    :chill => "{amount} below {growth.planting.chill_below.written}"
    :light => "{amount}, {style.number(need, mean.per_day)} a day"
  }

  sensors = source.stays[..source.present() + 1].map(stay => stay.sensor).join(", ")
  [need.name, if sensors == unnamed_sensor { total } else { "{total} ({sensors})" }]
}

fn move_rows(growth: Growth, style: Style) -> List<List<Text>> {
  // A running total reads the log once, however many moves there are.
  var rows = List<List<Text>>(), warmth = Fraction(0), start = growth.span.start
  for move in growth.planting.moves {
    text = "to {move.sensor} on {style.date(move.at)}"
    if move.at > growth.span.end {
      rows.push(["planned", text])
    } else {
      warmth = warmth.plus(growth.total(:warmth, Span { start, end: move.at }))
      start = move.at
      rows.push(["moved", "{text}, at {style.amount(:warmth, warmth)}"])
    }
  }

  rows
}

fn gap_rows(source: Source, quantity: Quantity, style: Style) -> List<List<Text>> {
  if source.stays.all(stay => stay.series.points.is_empty()) { return [] }

  gaps = source.gaps()
  first = gaps.first() else return []
  lost = hours(Fraction(gaps.sum(gap => gap.length())))
  starting = style.date_and_time(first.start)
  [["gaps", "{gaps.size} in {quantity.name}, {lost} hours in all, starting {starting}"]]
}

fn marked_date(at: Instant, is_uncertain: Bool, style: Style) -> Text {
  mark = if is_uncertain { " (uncertain: after a gap)" } else { "" }
  "{style.date(at)}{mark}"
}

fn shortfall_lines(missing: Shortfall, style: Style) -> List<Text> {
  // Rounding up keeps an unmet quota from showing 0.0 to go.
  to_go = "{style.amount(missing.need, missing.amount, :ceiling)} to go"
  pace = missing.route.pace(missing.route.legs[0]) else return [to_go]
  per_day = style.number(missing.need, pace.per_day)
  ["{to_go}, at {per_day} a day over {hours(pace.time)} recent hours"]
    + missing.route.legs[1..].filter_map(leg => planned_line(missing, leg, style))
}

fn planned_line(missing: Shortfall, leg: Leg, style: Style) -> Text? {
  pace = try missing.route.pace(leg)
  per_day = style.number(missing.need, pace.per_day)
  "then {per_day} a day from {style.date(leg.start)} ({leg.sensor})"
}

fn estimate_rows(name: Str, next: Estimate, style: Style) -> List<List<Text>> {
  headline = match next.outlook {
    :expected(at) => "{name} around {marked_date(at, next.is_uncertain, style)}"
    :undated(why) => "{name}: {why.reason}"
  }

  lines = next.shortfalls.flat_map(missing => shortfall_lines(missing, style))
  [["next", headline]] + lines.map(line => ["", line])
}

// A milestone has the quotas of those before it, so none is reached after the first that isn't.
fn milestone_rows(growth: Growth, recent_days: RecentDays, style: Style) -> List<List<Text>> {
  var rows = List<List<Text>>()
  for milestone in growth.planting.milestones {
    found = reached(growth, milestone) else return rows
      + estimate_rows(milestone.name, estimate(growth, milestone, recent_days), style)

    rows.push(["reached", "{milestone.name} on {marked_date(found.at, found.is_uncertain, style)}"])
  }

  rows
}

fn planting_report(growth: Growth, recent_days: RecentDays, style: Style) -> Text {
  title = "{replace_control_chars(growth.planting.name)}, sown {style.date(growth.planting.sown)}"
  totals = Need.all.map(need => total_row(growth, need, style))
  moves = move_rows(growth, style)
  gaps = gap_rows(growth.temperature, :temperature, style) + gap_rows(growth.light, :light, style)
  "{title}\n{indented_table(totals + moves + gaps + milestone_rows(growth, recent_days, style))}"
}

fn errors_line(readings: Readings) -> Text {
  if readings.error_times.is_empty() { return "" }

  sensors = readings.error_times.keys().sorted()
  counts = sensors.map(sensor => "{readings.error_times[sensor].size} from {sensor}")

  // A table makes the names safe to print, in just the way that it does in a total's brackets.
  unicode.format_table([["Error values left out: {counts.join(", ")}"]], [])
}

pub fn report(plan: Plan, readings: Readings, latest: Instant, style: Style) -> Text {
  var text = "Readings through {style.clocks.format("%F %H:%M %Z", Moment.from_ms(latest))}\n"
  text.add(errors_line(readings))
  for planting in plan.plantings {
    growth = Growth(planting, readings, latest, plan.clocks)
    text.add("\n" + planting_report(growth, plan.recent_days, style))
    if style.lists_days { text.add(daily_table(growth, style)) }
  }

  text
}
