import big

// The product of any number of Ints, each of which counts as 1 if it's 0.
fn product(factors: [Int]) -> big.Integer {
  var total = big.Integer.from_int(1)
  for factor in factors {
    if factor != 0 { total = total.mul_int(factor) }
  }

  total
}

test "it agrees with big's own gcd" (common: List<Int>, a: List<Int>, b: List<Int>) {
  (x, y) = (product(common + a), product(common + b).abs())
  expect of_big(x, y).magnitude == x.magnitude.gcd(y.magnitude)
}

// Any steps give the right answer, so only this would notice if they stopped saving time.
test "a run of steps takes many bits off two numbers of the same size" {
  (a, b) = (big.Integer.from_int(3).pow(300), big.Integer.from_int(7).pow(169))
  steps = leading_steps(a.magnitude, b.magnitude) else panic("there are steps to take")
  (next_a, next_b) = steps.apply(a, b)
  expect next_a.magnitude.bit_length() <= b.magnitude.bit_length() - 20
  expect next_b.compare(next_a) < 0
}

test "neighbors in Fibonacci's sequence, which take Euclid longest, share only what they're given" {
  var a = big.Integer.from_int(6), b = big.Integer.from_int(6)
  for _ in 0..500 {
    (a, b) = (b, a.add(b))
    expect of_big(a, b).to_int() == 6 and of_big(b.neg(), a).to_int() == 6
  }
}

test "a number may be 0, or the same as the other, or far smaller" {
  huge = big.Integer.from_int(10).pow(100)
  expect of_big(big.Integer.from_int(0), huge) == huge and of_big(huge, huge) == huge
  expect of_big(big.Integer.from_int(12), huge).to_int() == 4
  expect of_big(huge, big.Integer.from_int(12)).to_int() == 4
}
