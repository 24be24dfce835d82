import random
import ./logs/collector { Collector }
import ./plan { Plan }

// The sensors cross the thresholds, so their paces aren't whole, and the stays can be tiny.
test "a quota comes to just the stays that begin before it's met, however near the tie" (
  seed: u64,
) {
  var rng = random.new(seed), log = "time,sensor,temperature\n"
  for sensor in 0..3 {
    for minute in ["00", "07", "13"] {
      log.add("2026-03-01 00:{minute},{sensor},{rng.below(20)}C\n")
    }
  }

  var text = "gap limit: 1h\nplanting: Pea\nsown: 2026-03-01\nbase: 9C\nsensor: 0\n"
  for second in 10..20 {
    text.add("moved: 2026-03-01 00:13:{second}.{rng.below(1000)} to {rng.below(3)}\n")
  }

  parsed = Plan.parse("plan", text)
  var collector = Collector(Set())
  collector.add_file("log", log, parsed.clocks)
  collected = collector.readings(parsed.gap_limit)
  latest = collected.latest() else panic("there are readings")
  pea = Growth(parsed.plantings[0], collected, latest, parsed.clocks)
  need = each(Need.warmth, :chill)

  endless = Quota { need, amount: Fraction(Int.max_value()) }
  whole_route = shortfall(pea, endless, 7)?.route else panic("it's short")
  legs = whole_route.legs
  expect legs.size == pea.temperature.stays.size

  // The total as each leg starts, by adding one leg at a time.
  var totals: List<Fraction> = [pea.total_so_far(need)]
  for i in 1..legs.size {
    pace = whole_route.pace(legs[i - 1]) else panic("every sensor has a pace")
    gain = pace.per_day.times(legs[i].start - legs[i - 1].start).divided_by(Fraction(ms_per_day))
    totals.push(totals[i - 1].plus(gain))
  }

  for tie in totals {
    for hair in [-1, 0, 1] {
      amount = tie.plus(Fraction(hair, 1_000_000_000))
      count = totals.count(total => total.compare(amount) < 0)
      if count == 0 { continue }

      missing = shortfall(pea, Quota { need, amount }, 7) else panic("it's short")
      expect missing.route.legs.size == count
      expect missing.route.left.compare(amount.minus(totals[count - 1])) == 0
    }
  }
}
