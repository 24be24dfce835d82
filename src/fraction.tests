type Denominator = Int where 1 <= it <= 10

const common_multiple = 2520  // Every Denominator divides this.

test "a sum equals the same sum over a common denominator" (terms: List<(u32, Denominator)>) {
  var sum = Sum(), expected = 0
  for (numerator, denominator) in terms {
    sum.add(Ratio { numerator, denominator })
    expected += Int(numerator) * (common_multiple / denominator)
  }

  expect sum.total().compare(Fraction(expected, common_multiple)) == 0
}

test "a sum stays exact when its denominator outgrows 128 bits" {
  var sum = Sum()
  for n in 1..=999 { sum.add(Ratio { numerator: 1, denominator: n * (n + 1) }) }
  expect sum.total().compare(Fraction(999, 1000)) == 0
}

test "fractions subtract, scale, divide, compare and round" {
  (half, third) = (Fraction(1, 2), Fraction(1, 3))
  expect half.compare(third) == 1 and third.compare(half) == -1
  expect half.minus(third).compare(Fraction(1, 6)) == 0
  expect not third.minus(half).is_positive() and not half.minus(half).is_positive()
  expect half.divided_by(third).compare(half.times(3)) == 0
  expect third.rounded(:ceiling).to_int() == 1 and third.rounded(:half_up).to_int() == 0
}
