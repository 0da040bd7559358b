import big

// A product of two Ints is small or large, and often close to the border between them.
fn product(factors: (Int, Int)) -> Whole { Whole(factors.0).mul(Whole(factors.1)) }

fn big_product(factors: (Int, Int)) -> big.Integer {
  big.Integer.from_int(factors.0).mul_int(factors.1)
}

test "arithmetic agrees with big integers" (a: (Int, Int), b: (Int, Int)) {
  expect product(a).add(product(b)).to_big() == big_product(a).add(big_product(b))
  expect product(a).sub(product(b)).to_big() == big_product(a).sub(big_product(b))
  expect product(a).mul(product(b)).to_big() == big_product(a).mul(big_product(b))
  expect product(a).compare(product(b)) == big_product(a).compare(big_product(b))
}

test "a number that outgrows an Int and shrinks again equals one that never did" {
  beyond = Whole(Int.max_value()).add(Whole(1))
  expect "{beyond}" == "9223372036854775808"
  expect beyond.sub(Whole(1)) == Whole(Int.max_value())
}

test "dividing two numbers by their gcd leaves no common factor" (a: (Int, Int), b: (Int, Int)) {
  if not product(b).is_positive() { return }
  common = product(a).gcd(product(b))
  expect product(a).div_exact(common).mul(common) == product(a)
  expect product(a).div_exact(common).gcd(product(b).div_exact(common)) == Whole(1)
}

expect Whole(Int.min_value()).gcd(Whole(12)) == Whole(4)
expect Whole(0).gcd(Whole(12)) == Whole(12)
