// Estimates when a milestone will be reached, if the greenhouse keeps the pace of its recent days.
import ./fraction { Fraction, subtracting_is_exact }
import ./growth { Growth }
import ./milestones {
  follows_gap, has_gained, is_met_by, nothing_is_gained_once_settled, when_quota_was_met,
}
import ./plan { Milestone, Need, Quota, RecentDays, includes }
import ./route { Route }
import ./series { Instant, ms_per_day }

// What's missing from one quota, and the stays that it would be gained in.
pub data Shortfall { need: Need, amount: Fraction, route: Route } where amount.is_positive()

pub table NoDate | reason: Str {
  no_readings    | "no estimate without recent readings"
  stalled        | "no estimate without recent progress"
  too_far        | "over a year away at the recent pace"
}

pub type Outlook = expected(Instant) | undated(NoDate)

pub data Estimate { outlook: Outlook, is_uncertain: Bool, shortfalls: List<Shortfall> }

fn shortfall(growth: Growth, quota: Quota, recent_days: RecentDays) -> Shortfall? {
  spec gained = growth.exact_total(quota.need, growth.planting.sown, growth.span.end)

  claim (result is none) == has_gained(growth, quota, growth.span.end)
  claim if result is some(missing) {
    missing.need == quota.need
      and missing.amount.grains() == quota.amount.grains() - gained
      and every leg in missing.route.legs {
        leg.start >= growth.planting.sown and growth.source(quota.need).is_settled_by(leg.start)
      }
  }

  total = growth.total_so_far(quota.need)
  amount = quota.amount.minus(total)
  proof subtracting_is_exact(quota.amount, total, gained, amount)
  if not amount.is_positive() { return none }

  Shortfall { need: quota.need, amount, route: Route(growth, quota.need, amount, recent_days) }
}

// Returns the millisecond during which the quota would be met, as for a milestone that's reached.
fn Shortfall.forecast(self) -> Instant {
  claim if succeeds { result >= @route.last_leg().start }

  (first, last) = (@route.legs[0], @route.last_leg())
  pace = @route.pace(last)?.per_day else fail NoDate.no_readings
  if not pace.is_positive() { fail NoDate.stalled }

  wait = @route.left.divided_by(pace).times(ms_per_day)
  if wait.compare(Fraction(first.start + 365 * ms_per_day - last.start)) > 0 { fail NoDate.too_far }
  last.start + (wait.rounded(:ceiling).to_int() else panic("it's at most a year")) - 1
}

// `met` says when each quota that isn't short was met. One of those can be the latest, if its
// readings run further than a short one's.
fn outlook(shortfalls: [Shortfall], met: [Instant]) -> Outlook {
  proved require not shortfalls.is_empty()

  claim if result is :expected(at) {
    (every time in met { time <= at })
      and every missing in shortfalls { missing.route.last_leg().start <= at }
  }

  forecasts = shortfalls.map(missing => missing.forecast()) catch why { return :undated(why) }
  :expected(
    (forecasts + met).max() else panic("a milestone that isn't reached is short of something")
  )
}

pub fn estimate(growth: Growth, milestone: Milestone, recent_days: RecentDays) -> Estimate {
  proved require not is_met_by(growth, milestone, growth.span.end)

  // Nothing is expected before it's sown.
  claim if result.outlook is :expected(at) { at >= growth.planting.sown }

  // Nor is it expected before anything that it needs and already has. That covers its own quotas,
  // and the smaller ones of the milestones above it.
  claim if result.outlook is :expected(at) {
    every quota: Quota {
      if includes(milestone.quotas, quota) and has_gained(growth, quota, growth.span.end) {
        has_gained(growth, quota, at + 1)
      }
    }
  }

  // An estimate is uncertain exactly when there has been a gap since the sowing.
  claim result.is_uncertain == any quota in milestone.quotas {
    any at in growth.span.start..growth.span.end { growth.source(quota.need).is_in_gap(at) }
  }

  shortfalls = milestone.quotas.filter_map(quota => shortfall(growth, quota, recent_days))
  met = milestone.quotas.filter_map(quota => when_quota_was_met(growth, quota))
  proof nothing_is_gained_once_settled(growth)
  Estimate {
    outlook: outlook(shortfalls, met),
    is_uncertain: follows_gap(growth, milestone, growth.span.end),
    shortfalls,
  }
}
