import big

type Positive = Int where it > 0

fn is_in_lowest_terms(fraction: Fraction) -> Bool {
  fraction.numerator().magnitude.gcd(fraction.denominator().magnitude) == big.Nat.from_u64(1)
    and fraction.denominator().sign() == 1
}

expect "{Fraction(-14, 4)}" == "-7/2"
expect "{Fraction(6, 2)}" == "3"
expect "{Fraction(0, 5)}" == "0"
expect Fraction(1, 6).add(Fraction(1, 3)) == Fraction(1, 2)
expect Fraction(1, 6).sub(Fraction(1, 6)) == Fraction(0)
expect Fraction(1, 3).compare(Fraction(1, 2)) == -1
expect Fraction(-7, 2).to_float() == -3.5

test "every result is in lowest terms" (a: Int, b: Positive, c: Int, d: Positive) {
  (x, y) = (Fraction(a, b), Fraction(c, d))
  for result in [
    x,
    x.add(y),
    x.sub(y),
    x.mul(y),
    x.div(Fraction(b, d)),
    x.times(Whole(c)),
    x.over(Whole(d)),
  ] {
    expect is_in_lowest_terms(result)
  }
}

test "each operation can be undone exactly" (a: Int, b: Positive, c: Int, d: Positive) {
  (x, y) = (Fraction(a, b), Fraction(c, d))
  expect x.add(y).sub(y) == x
  expect x.over(Whole(d)).times(Whole(d)) == x
  expect x.mul(y) == x.times(Whole(c)).over(Whole(d))
  expect x.div(Fraction(b, d)).mul(Fraction(b, d)) == x
  expect x.add(y).compare(x) == c.sign()
}

test "fractions that are too close for a float are told apart" {
  most = Int.max_value()
  gap = Fraction(most - 1, most).sub(Fraction(most - 2, most - 1))
  expect "{gap}" == "1/85070591730234615838173535747377725442"
  expect Fraction(most - 1, most).compare(Fraction(most - 2, most - 1)) == 1
}

test "a fraction prints as its two parts do" (a: Int, b: Positive, c: Int, d: Positive) {
  sum = Fraction(a, b).add(Fraction(c, d))
  (top, bottom) = (sum.numerator(), sum.denominator())
  expect "{sum}" == if bottom.to_int() == 1 { "{top}" } else { "{top}/{bottom}" }
}

test "a float is the nearest one" (a: i32, b: u32) {
  expect Fraction(a, Int(b) + 1).to_float() == F64(a) / (F64(b) + 1.0)
}

test "a fraction has a float even if its parts are too large for one" {
  var huge = Whole(1)
  for _ in 0..400 { huge = huge.mul(Whole(10)) }
  expect from_whole(huge).to_float() is none
  expect from_whole(huge.add(Whole(1))).over(huge.mul(Whole(4))).to_float() == 0.25
  expect Fraction(1).over(huge).to_float() == 0.0
}
