// The lemmas behind fraction.stet's claims.
part of fraction

// An exact total meets an amount just when its grains do.
pub proof fn comparing_is_exact(total: Fraction, grains: Int, amount: Fraction) {
  require total.is_exactly(grains)

  claim total.is_less(amount) == (grains < amount.grains())
}

pub proof fn subtracting_is_exact(amount: Fraction, total: Fraction, grains: Int, rest: Fraction) {
  require total.is_exactly(grains), rest.is_difference(amount, total)

  claim rest.grains() == amount.grains() - grains

  (n, d) = (amount.numerator.value(), amount.denominator.value())
  prove rest.numerator.value() * grains_in_one()
    == (n * grains_in_one() - grains * d) * total.denominator.value()
}

pub proof fn grains_keep_order(a: Fraction, b: Fraction) {
  claim a.is_less(b) or a.grains() >= b.grains()
}
