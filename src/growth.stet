// Totals what a planting's sensors have measured since it was sown.
import zone { Zone }
import ./fraction { Fraction }
import ./nights { dark_time }
import ./plan { Need, Planting }
import ./readings { Readings }
import ./sensors { cannot_follow, find_source, is_for }
import ./series { Instant, Span, ms_per_day }
import ./stays { Source }

// `span` runs from the sowing to the newest reading of any sensor.
pub type Growth {
  pub readonly planting: read Planting,
  pub readonly span: Span,
  pub readonly temperature: Source,
  pub readonly light: Source,
  clocks: read Zone,
}
  claim @span.start == @planting.sown and @temperature.span == @span and @light.span == @span

pub fn Growth.new(planting: Planting, readings: Readings, latest: Instant, clocks: Zone) -> Growth {
  claim if succeeds {
    result.planting == planting
      and result.span.end == latest
      and is_for(result.temperature, planting, :temperature, readings)
      and is_for(result.light, planting, :light, readings)
  }

  // A planting is only refused if its plan and the defaults leave it without a sensor, or a move
  // names one that has no such readings.
  claim if fails {
    cannot_follow(planting, :temperature, readings) or cannot_follow(planting, :light, readings)
  }

  temperature = find_source(planting, :temperature, readings, latest)
  light = find_source(planting, :light, readings, latest)
  Growth { planting, span: Span { start: planting.sown, end: latest }, temperature, light, clocks }
}

pub fn Growth.source(self, need: Need) -> read Source {
  claim result == if need == :light { @light } else { @temperature }

  match need {
    :warmth | :chill => @temperature
    :light => @light
  }
}

// What the planting should gain from `start` to `end`, in grains.
pub spec fn Growth.exact_total(self, need: Need, start: Int, end: Int) -> Int {
  match need {
    :warmth => @temperature.exact_total(:warmth_above(@planting.base.level), start, end)
    :chill => @temperature.exact_total(:time_below(@planting.chill_below.level), start, end)
    :light => @light.exact_total(:light, start, end)
  }
}

pub fn Growth.total(self, need: Need, span: Span) -> Fraction {
  // Each need is judged by its own sensor and threshold.
  claim result.is_exactly(@exact_total(need, span.start, span.end))

  @source(need).total(@planting.measure(need), span)
}

pub fn Growth.total_so_far(self, need: Need) -> Fraction {
  // Nothing from before the sowing counts.
  claim result.is_exactly(@exact_total(need, @planting.sown, @span.end))

  @total(need, @span)
}

// An amount a day, taken over `time` milliseconds.
pub data Mean { per_day: Fraction, time: Fraction }

// A light meter's nights count as dark. Other time that wasn't measured is left out, so that a gap
// doesn't pass for a cold, dark spell. Returns none if nothing in any of the stays was measured.
pub fn Growth.daily_mean(self, need: Need, source: Source) -> Mean? {
  measured = source.total(:time_measured, source.span)
  if not measured.is_positive() { return none }

  time = measured.plus(Fraction(dark_time(need, source, @clocks)))
  total = source.total(@planting.measure(need), source.span)
  Mean { per_day: total.times(ms_per_day).divided_by(time), time }
}
