// The lemmas behind fraction.stet's claims.
part of fraction

proof fn adding_is_exact(a: Fraction, a_grains: Int, b: Fraction, b_grains: Int, sum: Fraction) {
  require a.is_exactly(a_grains), b.is_exactly(b_grains), sum.is_sum(a, b)

  claim sum.is_exactly(a_grains + b_grains)
}

// An exact total meets an amount just when its grains do.
pub proof fn comparing_is_exact(total: Fraction, grains: Int, amount: Fraction) {
  require total.is_exactly(grains)

  claim total.is_less(amount) == (grains < amount.grains())

  (n, d) = (amount.numerator.value(), amount.denominator.value())
  prove (total.numerator.value() * d - n * total.denominator.value()) * grains_in_one()
    == (grains * d - n * grains_in_one()) * total.denominator.value()
  prove total.is_less(amount) == (grains * d < n * grains_in_one())
}

pub proof fn subtracting_is_exact(amount: Fraction, total: Fraction, grains: Int, rest: Fraction) {
  require total.is_exactly(grains), rest.is_difference(amount, total)

  claim rest.grains() == amount.grains() - grains

  (n, d) = (amount.numerator.value(), amount.denominator.value())
  left = amount.grains() - grains
  prove rest.numerator.value() * grains_in_one()
    == (n * grains_in_one() - grains * d) * total.denominator.value()
  prove (left - 1) * d < n * grains_in_one() - grains * d <= left * d
  prove (left - 1) * rest.denominator.value()
    < rest.numerator.value() * grains_in_one()
    <= left * rest.denominator.value()
}

pub proof fn grains_keep_order(a: Fraction, b: Fraction) {
  claim a.is_less(b) or a.grains() >= b.grains()

  (a_under, b_under) = (a.denominator.value(), b.denominator.value())
  if not a.is_less(b) {
    prove a.numerator.value() * grains_in_one() * b_under
      >= b.numerator.value() * grains_in_one() * a_under
    prove a.grains() * a_under * b_under >= a.numerator.value() * grains_in_one() * b_under
    prove b.numerator.value() * grains_in_one() * a_under > (b.grains() - 1) * a_under * b_under
  }
}
