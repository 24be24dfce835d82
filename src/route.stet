// Runs an unmet quota on through a planting's present and planned stays, at each sensor's pace.
import big { Integer }
import ./fraction { Fraction }
import ./growth { Growth, Mean }
import ./plan { Need, RecentDays }
import ./series { Instant, Span, ms_per_day }
import ./stays { Source, Stay }

// A stay that the quota comes to. Its sensor's pace is supposed to hold from `start` on.
pub data Leg { sensor: Text, start: Instant }

fn Leg.new(growth: Growth, stay: Stay) -> Leg {
  claim result.start == max(stay.series.settled_until(growth.span.end), stay.span.start)

  settled = stay.series.settled_until(growth.span.end)
  Leg { sensor: stay.sensor, start: max(settled, stay.span.start) }
}

// Each sensor's pace, which is none if it has no recent readings.
type Paces = Map<Text, Mean?>

// The first leg is in the present stay, and the rest are planned. `left` is what's still missing
// when the last one starts.
pub type Route { pub readonly legs: List<Leg>, pub readonly left: Fraction, paces: Paces }
  where left.is_positive() and not legs.is_empty()

pub fn Route.new(growth: Growth, need: Need, missing: Fraction, recent_days: RecentDays) -> Route {
  claim every leg in result.legs {
    leg.start >= growth.planting.sown and growth.source(need).is_settled_by(leg.start)
  }

  source = growth.source(need)
  var legs = List<Leg>(), paces: Paces = Map(), countdown = Countdown(missing)
  for stay in source.stays[source.present()..] {
    if legs.last() is some(leg) and not countdown.pass(leg, stay.span.start, paces) { break }

    legs.push(Leg(growth, stay))
    if not paces.has(stay.sensor) {
      paces[stay.sensor] = recent_pace(growth, need, stay, recent_days)
    }
  }

  Route { legs, left: countdown.left(paces), paces }
}

pub fn Route.last_leg(self) -> read Leg { @legs[@legs.size - 1] }

pub fn Route.pace(self, leg: Leg) -> read Mean? { @paces[leg.sensor] }

// The recent days are whole ones, so that day and night weigh the same whenever the log ends. They
// may lie outside the stay, since the pace is the sensor's and not the plant's.
fn recent_pace(growth: Growth, need: Need, stay: Stay, recent_days: RecentDays) -> Mean? {
  end = stay.series.settled_until(growth.span.end)
  recent = Span { start: end - recent_days * ms_per_day, end }
  growth.daily_mean(need, Source(Stay { ..stay, span: recent }))
}

// What's left of `amount` as legs go by. Each exact subtraction multiplies the denominator by a
// pace's, which can have thousands of digits, so this adds up the time at each sensor instead.
// `surely_left` is a whole number that's never more than what's left.
type Countdown { amount: Fraction, ms_by_sensor: Map<Text, Int> = Map(), surely_left: Integer }

fn Countdown.new(amount: Fraction) -> Countdown {
  Countdown { amount, surely_left: amount.rounded(:floor) }
}

// Takes off what the leg gains by `end`. Returns false, and takes nothing, if the quota stops at
// this leg, because it's met there or there's no pace.
fn Countdown.pass(edit self, leg: Leg, end: Instant, paces: Paces) -> Bool {
  pace = paces[leg.sensor] else return false
  ms = end - leg.start
  gained = gain(pace, ms)

  // The slow, exact test can wait until what's surely left is used up.
  surely_left = @surely_left.sub(gained.rounded(:ceiling))
  if surely_left.sign() <= 0 and @left(paces).compare(gained) <= 0 { return false }

  @surely_left = surely_left
  @ms_by_sensor.get_or_insert(leg.sensor, 0) += ms
  true
}

fn Countdown.left(self, paces: Paces) -> Fraction {
  var left = @amount
  for sensor, ms in @ms_by_sensor {
    pace = paces[sensor] else panic("a quota only goes past a sensor with a pace")
    left = left.minus(gain(pace, ms))
  }

  left
}

fn gain(pace: Mean, ms: Int) -> Fraction { pace.per_day.times(ms).divided_by(Fraction(ms_per_day)) }
