// Finds when a planting reached a milestone, and whether that date can be trusted.
import ./fraction { Fraction }
import ./growth { Growth }
import ./plan { Milestone }
import ./series { Instant, Measure, Series, Span }

// Returns the millisecond during which the total since the span's start got to `amount`. So a quota
// that's met on the stroke of midnight belongs to the day that earned it.
fn time_met(series: Series, measure: Measure, span: Span, amount: Fraction) -> Instant? {
  if series.total(measure, span).compare(amount) < 0 { return none }

  // Each step totals half of what's left, so the whole search reads the series about once.
  var candidates = span, remaining = amount
  while candidates.length() > 1 {
    first_half = Span { ..candidates, end: candidates.start + candidates.length() / 2 }
    gained = series.total(measure, first_half)
    if gained.compare(remaining) >= 0 {
      candidates = first_half
    } else {
      candidates = Span { ..candidates, start: first_half.end }
      remaining = remaining.minus(gained)
    }
  }

  candidates.start
}

pub data Reached { at: Instant, is_uncertain: Bool }

// Returns true if, between the sowing and `end`, there's a gap in readings that the milestone
// needs.
pub fn follows_gap(growth: Growth, milestone: Milestone, end: Instant) -> Bool {
  claim result == any quota in milestone.quotas {
    any at in growth.span.start..end { growth.source(quota.need).series.is_in_gap(growth.span, at) }
  }

  milestone.quotas.any(quota => growth.source(quota.need).series.has_gap_before(growth.span, end))
}

pub fn reached(growth: Growth, milestone: Milestone) -> Reached? {
  // A date is uncertain exactly when a gap came before it.
  claim if result is some(found) {
    found.is_uncertain == any quota in milestone.quotas {
      any at in growth.span.start..found.at {
        growth.source(quota.need).series.is_in_gap(growth.span, at)
      }
    }
  }

  var at = growth.span.start
  for quota in milestone.quotas {
    series = growth.source(quota.need).series
    at = max(
      at,
      try time_met(series, growth.planting.measure(quota.need), growth.span, quota.amount),
    )
  }

  Reached { at, is_uncertain: follows_gap(growth, milestone, at) }
}
