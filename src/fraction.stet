// Exact totals. Each crossing brings its own denominator, so a season's total needs big integers.
// Rounding instead would leave a quota that's met exactly a hair short, and misdate its milestone.
import big { Integer }
import ./line { Ratio }

// A fraction isn't kept in lowest terms, so use `compare` and not `==`.
pub type Fraction { numerator: Integer, denominator: Integer } where denominator.sign() > 0

pub fn Fraction.new(numerator: i128, denominator: i128 = 1) -> Fraction {
  require denominator > 0

  Fraction { numerator: Integer.from_i128(numerator), denominator: Integer.from_i128(denominator) }
}

pub fn Fraction.is_positive(self) -> Bool { @numerator.sign() > 0 }

// Returns -1, 0 or 1, as this is less than, equal to or greater than `other`.
pub fn Fraction.compare(self, other: Fraction) -> Int {
  @numerator.mul(other.denominator).compare(other.numerator.mul(@denominator))
}

pub fn Fraction.plus(self, other: Fraction) -> Fraction {
  Fraction {
    numerator: @numerator.mul(other.denominator).add(other.numerator.mul(@denominator)),
    denominator: @denominator.mul(other.denominator),
  }
}

pub fn Fraction.minus(self, other: Fraction) -> Fraction {
  @plus(Fraction { ..other, numerator: other.numerator.neg() })
}

pub fn Fraction.times(self, factor: Int) -> Fraction {
  Fraction { ..self, numerator: @numerator.mul_int(factor) }
}

pub fn Fraction.divided_by(self, divisor: Fraction) -> Fraction {
  require divisor.is_positive()

  Fraction {
    numerator: @numerator.mul(divisor.denominator),
    denominator: @denominator.mul(divisor.numerator),
  }
}

pub fn Fraction.rounded(self, rounding: Round) -> Integer {
  @numerator.div_rounded(@denominator, rounding) else panic("a denominator is positive")
}

// Adds up many ratios quickly, by using big integers only once for each different denominator.
pub type Sum { whole: i128 = 0, numerators_by_denominator: Map<Int, i128> = Map() }

pub fn Sum.new() -> Sum { Sum {} }

pub fn Sum.add(edit self, ratio: Ratio) {
  @whole += ratio.numerator / ratio.denominator
  remainder = Int(ratio.numerator % ratio.denominator)
  if remainder == 0 { return }
  common = remainder.gcd(ratio.denominator)
  @numerators_by_denominator.get_or_insert(ratio.denominator / common, 0) += remainder / common
}

pub fn Sum.total(self) -> Fraction {
  var terms =
    @numerators_by_denominator.map((denominator, numerator) => Fraction(numerator, denominator))
  terms.push(Fraction(@whole))
  sum_by_halves(terms)
}

// Halving keeps most of the additions small, where a running total would make each one large.
fn sum_by_halves(terms: [Fraction]) -> Fraction {
  require not terms.is_empty()

  if terms.size == 1 { return terms[0] }
  half = terms.size / 2
  sum_by_halves(terms[..half]).plus(sum_by_halves(terms[half..]))
}
