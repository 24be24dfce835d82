// A common denominator for proofs. A grain is so small that every Ratio is a whole number of them,
// so claims can add and compare exact amounts as plain integers. No code ever counts grains.

spec fn factorial(n: Int) -> Int {
  opaque

  claim result > 0

  if n <= 1 { 1 } else { n * factorial(n - 1) }
}

// The factorial of `n`, with the factor `k` left out.
spec fn factorial_without(n: Int, k: Int) -> Int {
  opaque

  require 1 <= k <= n
  claim result * k == factorial(n) by { unfold factorial(n) }

  if n == k { factorial(n - 1) } else { n * factorial_without(n - 1, k) }
}

// Every positive Int divides this.
pub spec fn grains_in_one() -> Int {
  opaque

  claim result > 0

  factorial(Int.max_value())
}

// The grains in `1 / denominator`. Every Ratio's denominator is in this range.
pub spec fn grains_in_part(denominator: Int) -> Int {
  opaque

  claim result > 0
  claim if 1 <= denominator <= Int.max_value() { result * denominator == grains_in_one() } by {
    unfold grains_in_one()
  }

  if 1 <= denominator <= Int.max_value() {
    factorial_without(Int.max_value(), denominator)
  } else {
    1
  }
}

pub proof fn equal_ratios_have_equal_grains(a: Int, b: Int, c: Int, d: Int) {
  require 1 <= b <= Int.max_value(), 1 <= d <= Int.max_value(), a * d == c * b

  claim a * grains_in_part(b) == c * grains_in_part(d)
}
