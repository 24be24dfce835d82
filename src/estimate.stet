// Estimates when a milestone will be reached, if the greenhouse keeps the pace of its recent days.
import ./fraction { Fraction, subtracting_is_exact }
import ./growth { Growth, Mean }
import ./milestones { follows_gap, has_gained, is_met_by }
import ./plan { Milestone, Need, Quota, RecentDays }
import ./series { Instant, Span, ms_per_day }
import ./stays { Source, Stay }

// What's missing from one quota. `pace` is supposed to hold from `resumes` on.
pub data Shortfall { need: Need, amount: Fraction, pace: Mean?, resumes: Instant }
  where amount.is_positive()

pub table NoDate | reason: Str {
  no_readings    | "no estimate without recent readings"
  stalled        | "no estimate without recent progress"
  too_far        | "over a year away at the recent pace"
}

pub type Outlook = expected(Instant) | undated(NoDate)

pub data Estimate { outlook: Outlook, is_uncertain: Bool, shortfalls: List<Shortfall> }

// The recent days are whole ones, so that day and night weigh the same whenever the log ends. They
// may reach back before the sowing, since the pace is the greenhouse's and not the plant's.
fn shortfall(growth: Growth, quota: Quota, recent_days: RecentDays) -> Shortfall? {
  spec gained = growth.exact_total(quota.need, growth.planting.sown, growth.span.end)

  claim (result is none) == has_gained(growth, quota, growth.span.end)
  claim if result is some(missing) {
    missing.need == quota.need
      and missing.amount.grains() == quota.amount.grains() - gained
      and missing.resumes >= growth.planting.sown
  }

  total = growth.total_so_far(quota.need)
  amount = quota.amount.minus(total)
  proof subtracting_is_exact(quota.amount, total, gained, amount)
  if not amount.is_positive() { return none }

  source = growth.source(quota.need)
  stay = source.stays[source.present()]
  settled = stay.series.settled_until(growth.span.end)
  recent = Span { start: settled - recent_days * ms_per_day, end: settled }
  Shortfall {
    need: quota.need,
    amount,
    pace: growth.daily_mean(quota.need, Source(Stay { ..stay, span: recent })),
    resumes: max(settled, stay.span.start),
  }
}

// Returns the millisecond during which the quota would be met, as for a milestone that's reached.
fn Shortfall.time_met(self) -> Instant {
  claim if succeeds { result >= @resumes }

  pace = @pace?.per_day else fail NoDate.no_readings
  if not pace.is_positive() { fail NoDate.stalled }

  days = @amount.divided_by(pace)
  if days.compare(Fraction(365)) > 0 { fail NoDate.too_far }
  wait = days.times(ms_per_day).rounded(:ceiling).to_int() else panic("it's at most a year")
  @resumes + wait - 1
}

fn outlook(shortfalls: [Shortfall]) -> Outlook {
  proved require not shortfalls.is_empty()

  times = shortfalls.map(missing => missing.time_met()) catch why { return :undated(why) }
  :expected(times.max() else panic("a milestone that isn't reached is short of something"))
}

pub fn estimate(growth: Growth, milestone: Milestone, recent_days: RecentDays) -> Estimate {
  proved require not is_met_by(growth, milestone, growth.span.end)

  // Nothing is expected before it's sown.
  claim if result.outlook is :expected(at) { at >= growth.planting.sown }

  // An estimate is uncertain exactly when there has been a gap since the sowing.
  claim result.is_uncertain == any quota in milestone.quotas {
    any at in growth.span.start..growth.span.end { growth.source(quota.need).is_in_gap(at) }
  }

  shortfalls = milestone.quotas.filter_map(quota => shortfall(growth, quota, recent_days))
  Estimate {
    outlook: outlook(shortfalls),
    is_uncertain: follows_gap(growth, milestone, growth.span.end),
    shortfalls,
  }
}
