// Some light meters only write in daylight. A log can't show that a silence was dark, so one simple
// rule says which gaps are taken for nights.
import zone { Zone }
import ./series { Instant, Series, Span, ms_per_hour }

const longest_night = 18 * ms_per_hour

// A day starts inside the gap or on either end. That isn't at 00:00 if the clocks skip it.
fn has_midnight(gap: Span, clocks: Zone) -> Bool {
  date = clocks.to_local(Moment.from_ms(gap.start)).date
  [0, 1]
    .filter_map(days => date.plus_days(days))
    .any(day => gap.start <= clocks.start_of_day(day).ms() <= gap.end)
}

// The meter's nights up to the report's end, each of them whole.
pub fn nights(meter: Series, latest: Instant, clocks: Zone) -> List<Span> {
  // Whenever a planting was sown, a night since then is a gap to it. So the night adds nothing to
  // its totals, and makes its later dates uncertain.
  claim every night in result {
    every sown: Instant {
      every at in max(night.start, sown)..night.end {
        meter.is_in_gap(Span { start: sown, end: latest }, at)
      }
    }
  }

  first = meter.points.first() else return []
  meter.gaps(Span { start: first.at, end: latest })
    .filter(gap => gap.length() <= longest_night and has_midnight(gap, clocks))
}
