// Finds when a planting reached a milestone, and whether that date can be trusted.
import ./fraction { Fraction, comparing_is_exact, subtracting_is_exact }
import ./growth { Growth }
import ./plan { Milestone, Quota, are_stages }
import ./series { Instant, Measure, Span }
import ./stays { Source, totals_add_up }

// Returns the millisecond during which the total since the span's start got to `amount`. So a quota
// that's met on the stroke of midnight belongs to the day that earned it.
fn when_total_was_reached(
  source: Source,
  measure: Measure,
  span: Span,
  amount: Fraction,
) -> Instant? {
  require amount.is_positive()

  claim (result is none) == (source.exact_total(measure, span.start, span.end) < amount.grains())
  claim if result is some(at) {
    span.start <= at < span.end
      and source.exact_total(measure, span.start, at)
        < amount.grains()
        <= source.exact_total(measure, span.start, at + 1)
  }

  total = source.total(measure, span)
  proof comparing_is_exact(total, source.exact_total(measure, span.start, span.end), amount)
  if total.compare(amount) < 0 { return none }

  // Each step totals half of what's left, so the whole search goes through the readings about once.
  var candidates = span, remaining = amount
  while candidates.length() > 1 {
    spec earlier = source.exact_total(measure, span.start, candidates.start)

    invariant span.start <= candidates.start < candidates.end <= span.end
    invariant earlier < amount.grains() <= source.exact_total(measure, span.start, candidates.end)
    invariant remaining.grains() == amount.grains() - earlier

    first_half = Span { ..candidates, end: candidates.start + candidates.length() / 2 }
    gained = source.total(measure, first_half)
    spec grains = source.exact_total(measure, first_half.start, first_half.end)
    proof totals_add_up(source, measure, span.start, first_half.start, first_half.end)
    proof comparing_is_exact(gained, grains, remaining)
    if gained.compare(remaining) >= 0 {
      candidates = first_half
    } else {
      candidates = Span { ..candidates, start: first_half.end }
      rest = remaining.minus(gained)
      proof subtracting_is_exact(remaining, gained, grains, rest)
      remaining = rest
    }
  }

  candidates.start
}

pub data Reached { at: Instant, is_uncertain: Bool }

// Returns true if, between the sowing and `end`, there's a gap in readings that the milestone
// needs.
pub fn follows_gap(growth: Growth, milestone: Milestone, end: Instant) -> Bool {
  claim result == any quota in milestone.quotas {
    any at in growth.span.start..end { growth.source(quota.need).is_in_gap(at) }
  }

  milestone.quotas.any(quota => growth.source(quota.need).has_gap_before(end))
}

// The planting has gained all of the milestone's quotas between its sowing and `end`.
pub spec fn is_met_by(growth: Growth, milestone: Milestone, end: Int) -> Bool {
  every quota in milestone.quotas { has_gained(growth, quota, end) }
}

pub spec fn has_gained(growth: Growth, quota: Quota, end: Int) -> Bool {
  growth.exact_total(quota.need, growth.planting.sown, end) >= quota.amount.grains()
}

pub fn when_quota_was_met(growth: Growth, quota: Quota) -> Instant? {
  claim (result is not none) == has_gained(growth, quota, growth.span.end)
  claim if result is some(at) {
    growth.planting.sown <= at < growth.span.end
      and every end: Int { has_gained(growth, quota, end) == (end > at) }
  }

  source = growth.source(quota.need)
  measure = growth.planting.measure(quota.need)
  at = try when_total_was_reached(source, measure, growth.span, quota.amount)
  prove every end: Int { has_gained(growth, quota, end) == (end > at) } by {
    if end > at {
      totals_add_up(source, measure, growth.span.start, at + 1, end)
    } else if end > growth.span.start {
      totals_add_up(source, measure, growth.span.start, end, at)
    }
  }

  at
}

pub fn reached(growth: Growth, milestone: Milestone) -> Reached? {
  // A milestone is reached exactly when all of its quotas have been met.
  claim (result is not none) == is_met_by(growth, milestone, growth.span.end)

  // It's dated to the millisecond during which the last of them was, never earlier or later.
  claim if result is some(found) {
    every end: Int { is_met_by(growth, milestone, end) == (end > found.at) }
  }

  // No date is before the sowing, or after the newest reading.
  claim if result is some(found) { growth.planting.sown <= found.at < growth.span.end }

  // A date is uncertain exactly when a gap came before it.
  claim if result is some(found) {
    found.is_uncertain == any quota in milestone.quotas {
      any at in growth.span.start..found.at { growth.source(quota.need).is_in_gap(at) }
    }
  }

  var at = growth.span.start
  for i, quota in milestone.quotas {
    invariant growth.planting.sown <= at
      and (if i == 0 { at == growth.planting.sown } else { at < growth.span.end })
    invariant i == 0 or every end: Int {
      (every k in 0..i { has_gained(growth, milestone.quotas[k], end) }) == (end > at)
    }

    at = max(at, try when_quota_was_met(growth, quota))
  }

  Reached { at, is_uncertain: follows_gap(growth, milestone, at) }
}

// No milestone is met before the one that's listed above it.
pub proof fn stages_come_in_order(growth: Growth, i: Size, end: Int) {
  spec milestones = growth.planting.milestones

  require are_stages(milestones), 1 <= i < milestones.size

  claim if is_met_by(growth, milestones[i], end) { is_met_by(growth, milestones[i - 1], end) }
}

// Whatever the planting has gained so far, it had by the time that its readings were settled.
pub proof fn nothing_is_gained_once_settled(growth: Growth) {
  claim every quota: Quota, at: Int {
    if growth.source(quota.need).is_settled_by(at) and has_gained(growth, quota, growth.span.end) {
      has_gained(growth, quota, at)
    }
  } by {
    stays.a_settled_total_is_whole(
      growth.source(quota.need),
      growth.planting.measure(quota.need),
      at,
    )
  }
}
