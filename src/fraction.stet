// Exact totals. Each crossing brings its own denominator, so a season's total needs big integers.
// Rounding instead would leave a quota that's met exactly a hair short, and misdate its milestone.
part proofs/fraction

import big { Integer }
import ./grains { equal_ratios_have_equal_grains, grains_in_one, grains_in_part }
import ./line { Ratio }

// A fraction isn't kept in lowest terms, so use `compare` and not `==`.
pub type Fraction { numerator: Integer, denominator: Integer } where denominator.sign() > 0

pub spec fn Fraction.equals(self, numerator: Int, denominator: Int) -> Bool {
  @numerator.value() * denominator == numerator * @denominator.value()
}

pub spec fn Fraction.is_exactly(self, grains: Int) -> Bool { @equals(grains, grains_in_one()) }

// The fewest grains that come to at least this much.
pub spec fn Fraction.grains(self) -> Int {
  opaque

  claim (result - 1) * @denominator.value()
    < @numerator.value() * grains_in_one()
    <= result * @denominator.value()

  (@numerator.value() * grains_in_one()).ceil_div(@denominator.value())
}

pub fn Fraction.new(numerator: i128, denominator: i128 = 1) -> Fraction {
  require denominator > 0

  claim result.numerator.value() == numerator and result.denominator.value() == denominator

  Fraction { numerator: Integer.from_i128(numerator), denominator: Integer.from_i128(denominator) }
}

pub fn Fraction.is_positive(self) -> Bool {
  claim result == (@grains() > 0)

  @numerator.sign() > 0
}

// Returns -1, 0 or 1, as this is less than, equal to or greater than `other`.
pub fn Fraction.compare(self, other: Fraction) -> Int {
  claim result == if @is_less(other) { -1 } else if other.is_less(self) { 1 } else { 0 }

  @numerator.mul(other.denominator).compare(other.numerator.mul(@denominator))
}

pub fn Fraction.plus(self, other: Fraction) -> Fraction {
  claim result.is_sum(self, other)

  Fraction {
    numerator: @numerator.mul(other.denominator).add(other.numerator.mul(@denominator)),
    denominator: @denominator.mul(other.denominator),
  }
}

pub fn Fraction.minus(self, other: Fraction) -> Fraction {
  claim result.is_difference(self, other)

  @plus(Fraction { ..other, numerator: other.numerator.neg() })
}

pub fn Fraction.times(self, factor: Int) -> Fraction {
  Fraction { ..self, numerator: @numerator.mul_int(factor) }
}

pub fn Fraction.divided_by(self, divisor: Fraction) -> Fraction {
  require divisor.is_positive()

  Fraction {
    numerator: @numerator.mul(divisor.denominator),
    denominator: @denominator.mul(divisor.numerator),
  }
}

pub fn Fraction.rounded(self, rounding: Round) -> Integer {
  @numerator.div_rounded(@denominator, rounding) else panic("a denominator is positive")
}

// Adds up many ratios quickly, by using big integers only once for each different denominator.
pub type Sum { whole: i128 = 0, numerators_by_denominator: Map<Int, i128> = Map() }

pub spec fn Sum.grains(self) -> Int {
  @whole * grains_in_one()
    + @numerators_by_denominator.entry_list().sum(part => part.value * grains_in_part(part.key))
}

pub fn Sum.new() -> Sum {
  claim result.grains() == 0

  Sum {}
}

pub fn Sum.add(edit self, ratio: Ratio) {
  claim @grains() == (old self).grains() + ratio.grains()

  @whole += ratio.numerator / ratio.denominator
  remainder = Int(ratio.numerator % ratio.denominator)
  prove ratio.grains()
    == ratio.numerator / ratio.denominator * grains_in_one()
      + remainder * grains_in_part(ratio.denominator)
  if remainder == 0 { return }
  common = remainder.gcd(ratio.denominator)
  proof equal_ratios_have_equal_grains(
    remainder,
    ratio.denominator,
    remainder / common,
    ratio.denominator / common,
  )
  @numerators_by_denominator.get_or_insert(ratio.denominator / common, 0) += remainder / common
}

pub fn Sum.total(self) -> Fraction {
  claim result.is_exactly(@grains())

  var terms =
    @numerators_by_denominator.map((denominator, numerator) => Ratio { numerator, denominator })
  terms.push(Ratio { numerator: @whole })
  sum_by_halves(terms)
}

// Halving keeps most of the additions small, where a running total would make each one large.
fn sum_by_halves(terms: [Ratio]) -> Fraction {
  require not terms.is_empty()

  claim result.is_exactly(grains_of(terms))

  if terms.size == 1 { return Fraction(terms[0].numerator, terms[0].denominator) }
  half = terms.size / 2
  sum_by_halves(terms[..half]).plus(sum_by_halves(terms[half..]))
}

spec fn grains_of(terms: [Ratio]) -> Int { terms.sum(term => term.grains()) }

spec fn Fraction.is_sum(self, a: Fraction, b: Fraction) -> Bool {
  @numerator.value()
      == a.numerator.value() * b.denominator.value() + b.numerator.value() * a.denominator.value()
    and @denominator.value() == a.denominator.value() * b.denominator.value()
}

pub spec fn Fraction.is_less(self, other: Fraction) -> Bool {
  @numerator.value() * other.denominator.value() < other.numerator.value() * @denominator.value()
}

pub spec fn Fraction.is_difference(self, a: Fraction, b: Fraction) -> Bool {
  @numerator.value()
      == a.numerator.value() * b.denominator.value() - b.numerator.value() * a.denominator.value()
    and @denominator.value() == a.denominator.value() * b.denominator.value()
}
