// Writes amounts and times for the grower. This is the only place where a total is rounded.
import time
import zone { Zone }
import ./fraction { Fraction }
import ./plan { Need, Unit }
import ./series { Instant, ms_per_day, ms_per_hour }

pub data Style { clocks: Zone, warmth_unit: Unit, lists_days: Bool }

pub fn Style.unit(self, need: Need) -> Unit {
  match need {
    :warmth => @warmth_unit
    :chill => :chill_hours
    :light => :moles
  }
}

fn to_one_place(amount: Fraction, unit_size: Int, rounding: Round) -> Text {
  tenths = amount.times(10).divided_by(Fraction(unit_size)).rounded(rounding)
  digits = tenths.decimal().pad_start(2, '0')
  "{digits[..digits.size - 1]}.{digits[digits.size - 1..]}"
}

pub fn Style.number(self, need: Need, amount: Fraction, rounding: Round = :half_up) -> Text {
  to_one_place(amount, @unit(need).size, rounding)
}

pub fn Style.amount(self, need: Need, amount: Fraction, rounding: Round = :half_up) -> Text {
  "{@number(need, amount, rounding)} {@unit(need).label}"
}

pub fn hours(ms: Fraction) -> Text { to_one_place(ms, ms_per_hour, :half_up) }

pub fn Style.date(self, at: Instant) -> time.Date { @clocks.to_local(Moment.from_ms(at)).date }

pub fn Style.date_and_time(self, at: Instant) -> Text {
  @clocks.format("%F %H:%M", Moment.from_ms(at))
}
