// Some light meters only write in daylight. A log can't show that a silence was dark, so one simple
// rule says which gaps are taken for nights.
import zone { Zone }
import ./plan { Need }
import ./series { Instant, Series, Span, ms_per_hour }
import ./stays { Source }

const longest_night = 18 * ms_per_hour

// A day starts inside the gap or on either end. That isn't at 00:00 if the clocks skip it.
fn has_midnight(gap: Span, clocks: Zone) -> Bool {
  date = clocks.to_local(Moment.from_ms(gap.start)).date
  [0, 1]
    .filter_map(days => date.plus_days(days))
    .any(day => gap.start <= clocks.start_of_day(day).ms() <= gap.end)
}

// The meter's nights that reach into the span, each of them whole. The silence after its last
// reading is judged as far as the span's end.
fn nights(meter: Series, span: Span, clocks: Zone) -> List<Span> {
  // A night's part of the span is a gap. So it adds nothing to a planting's totals, and makes its
  // later dates uncertain.
  claim every night in result {
    every at in max(night.start, span.start)..min(night.end, span.end) { meter.is_in_gap(span, at) }
  }

  if meter.points.is_empty() or span.length() == 0 { return [] }

  // Reaching out to the readings on either side keeps the span from cutting a gap short.
  first_after_start = meter.points.partition_point(point => point.at <= span.start)
  first_from_end = meter.points.partition_point(point => point.at < span.end)
  widened = Span {
    start: meter.points[max(first_after_start - 1, 0)].at,
    end: meter.points.get(first_from_end)?.at else span.end,
  }

  meter.gaps(widened).filter(gap => gap.length() <= longest_night and has_midnight(gap, clocks))
}

// The milliseconds that a mean counts as dark, which are each stay's part of its meter's nights.
// A thermometer has no nights.
pub fn dark_time(need: Need, source: Source, clocks: Zone) -> Int {
  match need {
    :warmth | :chill => 0
    :light => source.stays.sum(stay => {
      nights(stay.series, stay.span, clocks)
        .sum(night => stay.span.overlap(night.start, night.end)?.length() else 0)
    })
  }
}
