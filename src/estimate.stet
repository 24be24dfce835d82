// Estimates when a milestone will be reached, if the greenhouse keeps the pace of its recent days.
import ./fraction { Fraction, subtracting_is_exact }
import ./growth { Growth, Mean }
import ./milestones {
  follows_gap, has_gained, is_met_by, nothing_is_gained_once_settled, time_gained,
}
import ./plan { Milestone, Need, Quota, RecentDays, includes }
import ./series { Instant, Span, ms_per_day }
import ./stays { Source, Stay }

// A stay that an unmet quota comes to. Its sensor's pace is supposed to hold from `start` on.
pub data Leg { sensor: Text, start: Instant, pace: Frozen<Mean>? }

// What's missing from one quota, and how much of that is left when its last leg starts. The first
// leg is in the present stay, and the rest are planned.
pub data Shortfall { need: Need, amount: Fraction, legs: List<Leg>, left: Fraction }
  where amount.is_positive() and left.is_positive() and not legs.is_empty()

pub table NoDate | reason: Str {
  no_readings    | "no estimate without recent readings"
  stalled        | "no estimate without recent progress"
  too_far        | "over a year away at the recent pace"
}

pub type Outlook = expected(Instant) | undated(NoDate)

pub data Estimate { outlook: Outlook, is_uncertain: Bool, shortfalls: List<Shortfall> }

// One need's pace at each sensor that has been asked for.
type Paces = Map<Text, Frozen<Mean>?>

// The recent days are whole ones, so that day and night weigh the same whenever the log ends. They
// may lie outside the stay, since the pace is the sensor's and not the plant's.
fn Leg.new(
  growth: Growth,
  need: Need,
  stay: Stay,
  recent_days: RecentDays,
  edit paces: Paces,
) -> Leg {
  claim result.start == max(stay.series.settled_until(growth.span.end), stay.span.start)

  settled = stay.series.settled_until(growth.span.end)
  recent = Span { start: settled - recent_days * ms_per_day, end: settled }
  pace = paces.get_or_insert_by(stay.sensor, () => {
    growth.daily_mean(need, Source(Stay { ..stay, span: recent })).map(mean => Frozen.of(mean))
  })

  Leg { sensor: stay.sensor, start: max(settled, stay.span.start), pace }
}

fn gain(pace: Mean, ms: Int) -> Fraction { pace.per_day.times(ms).divided_by(Fraction(ms_per_day)) }

// What's still left of `amount` after these times at each sensor. Each subtraction multiplies the
// denominator by a pace's, which can have thousands of digits, so there isn't one for every leg.
fn left_after(amount: Fraction, times: Map<Text, Int>, paces: Paces) -> Fraction {
  var left = amount
  for sensor, ms in times {
    pace = paces[sensor] else panic("a quota only goes past a sensor with a pace")
    left = left.minus(gain(pace.value, ms))
  }

  left
}

fn shortfall(growth: Growth, quota: Quota, recent_days: RecentDays) -> Shortfall? {
  spec gained = growth.exact_total(quota.need, growth.planting.sown, growth.span.end)

  claim (result is none) == has_gained(growth, quota, growth.span.end)
  claim if result is some(missing) {
    missing.need == quota.need
      and missing.amount.grains() == quota.amount.grains() - gained
      and every leg in missing.legs {
        leg.start >= growth.planting.sown and growth.source(quota.need).is_settled_by(leg.start)
      }
  }

  total = growth.total_so_far(quota.need)
  amount = quota.amount.minus(total)
  proof subtracting_is_exact(quota.amount, total, gained, amount)
  if not amount.is_positive() { return none }

  source = growth.source(quota.need)
  var legs = List<Leg>(), paces: Paces = Map(), times = Map<Text, Int>()

  // This is never more than what's left, so the slow, exact test can wait until it's used up.
  var surely_left = amount.rounded(:floor)
  for stay in source.stays[source.present()..] {
    if legs.last() is some(leg) {
      pace = leg.pace else break
      ms = stay.span.start - leg.start
      surely_left = surely_left.sub(gain(pace.value, ms).rounded(:ceiling))
      if surely_left.sign() <= 0
          and left_after(amount, times, paces).compare(gain(pace.value, ms)) <= 0 {
        break
      }

      times.get_or_insert(leg.sensor, 0) += ms
    }

    legs.push(Leg(growth, quota.need, stay, recent_days, edit paces))
  }

  Shortfall { need: quota.need, amount, legs, left: left_after(amount, times, paces) }
}

// Returns the millisecond during which the quota would be met, as for a milestone that's reached.
fn Shortfall.time_met(self) -> Instant {
  claim if succeeds { result >= @legs[@legs.size - 1].start }

  (first, last) = (@legs[0], @legs[@legs.size - 1])
  pace = last.pace?.per_day else fail NoDate.no_readings
  if not pace.is_positive() { fail NoDate.stalled }

  wait = @left.divided_by(pace).times(ms_per_day)
  if wait.compare(Fraction(first.start + 365 * ms_per_day - last.start)) > 0 { fail NoDate.too_far }
  last.start + (wait.rounded(:ceiling).to_int() else panic("it's at most a year")) - 1
}

// `met` has the times of the quotas that aren't short. One of those can be the latest, if its
// readings run further than a short one's.
fn outlook(shortfalls: [Shortfall], met: [Instant]) -> Outlook {
  proved require not shortfalls.is_empty()

  claim if result is :expected(at) {
    (every time in met { time <= at })
      and every missing in shortfalls { missing.legs[missing.legs.size - 1].start <= at }
  }

  times = shortfalls.map(missing => missing.time_met()) catch why { return :undated(why) }
  :expected((times + met).max() else panic("a milestone that isn't reached is short of something"))
}

pub fn estimate(growth: Growth, milestone: Milestone, recent_days: RecentDays) -> Estimate {
  proved require not is_met_by(growth, milestone, growth.span.end)

  // Nothing is expected before it's sown.
  claim if result.outlook is :expected(at) { at >= growth.planting.sown }

  // Nor is it expected before anything that it needs and already has. That covers its own quotas,
  // and the smaller ones of the milestones above it.
  claim if result.outlook is :expected(at) {
    every quota: Quota {
      if includes(milestone.quotas, quota) and has_gained(growth, quota, growth.span.end) {
        has_gained(growth, quota, at + 1)
      }
    }
  }

  // An estimate is uncertain exactly when there has been a gap since the sowing.
  claim result.is_uncertain == any quota in milestone.quotas {
    any at in growth.span.start..growth.span.end { growth.source(quota.need).is_in_gap(at) }
  }

  shortfalls = milestone.quotas.filter_map(quota => shortfall(growth, quota, recent_days))
  met = milestone.quotas.filter_map(quota => time_gained(growth, quota))
  proof nothing_is_gained_once_settled(growth)
  Estimate {
    outlook: outlook(shortfalls, met),
    is_uncertain: follows_gap(growth, milestone, growth.span.end),
    shortfalls,
  }
}
