// Reads temperatures and light levels as people write them, and puts each kind on one scale, so
// that the rest of the program never knows which unit a sensor used.

// A temperature in 100,000ths of a Fahrenheit degree above absolute zero, or light in 100ths of a
// lux. These steps hold four decimal places of Celsius and five of Fahrenheit exactly.
pub type Level = Int where 0 <= it <= max_level

const max_level = 229_167_000  // This is 1000 °C, and keeps the areas under lines within 128 bits.
const levels_per_lux = 100
pub const levels_per_micromole = 54 * levels_per_lux  // In sunlight, 54 lux is 1 µmol/m²/s.

pub table Scale | letter: Str | levels_per_degree: Int {
  celsius       | "C"         | 180_000
  fahrenheit    | "F"         | 100_000
}

// A written number, multiplied by `one`. There's room for every digit of a logger's float, so that
// a reading is only rounded after it's converted, and so rounds the same way in either scale.
pub type Number = i128 where -max_number <= it <= max_number

const places = 24
pub const one: i128 = 1_000_000_000_000_000_000_000_000
const max_number: i128 = 1_000_000_000_000 * one

// A number and the word after it, which is in lower case, and is empty if there was none.
pub data Measurement { number: Number, unit: Text }

pub table Problem        | message: Str {
  not_a_number           | "isn't a number such as 21 or -3.5"
  too_many_digits        | "has too many digits"
  no_scale               | "needs C or F after the number"
  no_light_unit          | "needs lux, klux or umol after the number"
  impossible_temperature | "isn't between absolute zero and 1000C"
  impossible_light       | "isn't between 0 and 2000klux"
}

const digits = ascii_set("0123456789")
const number_chars = ascii_set("0123456789+-.")

fn is_digits(text: Str) -> Bool { not text.is_empty() and text.bytes.all(c => digits.has(c)) }

fn parse_number(text: Str) -> Number {
  (whole, after_point) = text.cut('.')
  fraction = after_point else "0"
  unsigned = whole.strip_prefix("-") else whole.trim_prefix("+")
  if not is_digits(unsigned) or not is_digits(fraction) { fail Problem.not_a_number }
  if fraction.size > places { fail Problem.too_many_digits }

  number = i128.parse(whole + fraction.pad_end(places, '0')) catch _ {
    fail Problem.too_many_digits
  }

  Number.of(number) else fail Problem.too_many_digits
}

// Reads text such as "21.5C" or "400 chill-hours". A bare number gets `default_unit`.
pub fn Measurement.parse(text: Str, default_unit: Str = "") -> Measurement {
  number_end = text.bytes.skip(0, number_chars)
  unit = text[number_end..].trim()
  Measurement {
    number: parse_number(text[..number_end]),
    unit: (if unit.is_empty() { default_unit } else { unit }).lower_ascii(),
  }
}

// Rounds `number / step` to a level, or returns none if that's out of range.
fn nearest_level(number: i128, step: i128) -> Level? {
  require step > 0

  Level.of((number + step / 2).floor_div(step))
}

fn temperature_level(degrees: Number, scale: Scale) -> Level? {
  // Counting fifths of a Fahrenheit degree avoids a division.
  fifths_above_absolute_zero = match scale {
    :celsius => 9 * (degrees + one / 100 * 27_315)
    :fahrenheit => 5 * (degrees + one / 100 * 45_967)
  }

  nearest_level(fifths_above_absolute_zero, 5 * one / Scale.fahrenheit.levels_per_degree)
}

// A temperature becomes the same level in either scale, and a possible one is never refused.
pub proof fn scales_agree(celsius: Number, fahrenheit: Number) {
  require 5 * (fahrenheit - 32 * one) == 9 * celsius

  claim temperature_level(celsius, :celsius) == temperature_level(fahrenheit, :fahrenheit)
  claim if -273 * one <= celsius <= 1000 * one { temperature_level(celsius, :celsius) is not none }
}

// A degree of a reading is as large as a degree in the units of warmth.
pub proof fn degrees_are_even(degrees: Number, warmer: Number, scale: Scale) {
  require warmer == degrees + one

  claim if temperature_level(degrees, scale) is some(low)
      and temperature_level(warmer, scale) is some(high) {
    high - low == scale.levels_per_degree
  }
}

pub fn Measurement.temperature(self) -> Level {
  scale = match @unit.trim_prefix("°") {
    "c" => Scale.celsius
    "f" => Scale.fahrenheit
    else => fail Problem.no_scale
  }

  temperature_level(@number, scale) else fail Problem.impossible_temperature
}

pub fn Measurement.light(self) -> Level {
  levels_per_unit = match @unit {
    "lux" | "lx" => levels_per_lux
    "klux" | "klx" => 1000 * levels_per_lux
    "umol" | "µmol" | "μmol" => levels_per_micromole  // The micro sign and Greek mu look alike.
    else => fail Problem.no_light_unit
  }

  levels = @number.checked_mul(levels_per_unit) else fail Problem.impossible_light
  if levels < 0 or levels > one * 2_000_000 * levels_per_lux { fail Problem.impossible_light }
  nearest_level(levels, one) else panic("2000 klux is a level")
}
