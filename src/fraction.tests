type Bottom = u16 where it > 0

fn fraction(top: Int, bottom: Int) -> Fraction {
  Fraction.whole(u64(top)).over(Fraction.whole(u64(bottom)))
}

// Reduces with machine integers, and uses none of the module's arithmetic.
fn lowest_terms(top: Int, bottom: Int) -> Fraction {
  common = top.gcd(bottom)
  Fraction { top: Nat.from_u64(u64(top / common)), bottom: Nat.from_u64(u64(bottom / common)) }
}

test "every result is in lowest terms" (a: u16, b: Bottom, c: u16, d: Bottom) {
  left = fraction(a, b)
  right = fraction(c, d)
  (ad, cb, bd) = (Int(a) * d, Int(c) * b, Int(b) * d)

  expect left == lowest_terms(a, b)
  expect left.plus(right) == lowest_terms(ad + cb, bd)
  expect left.times(right) == lowest_terms(Int(a) * c, bd)
  expect left.compare(right) == (ad - cb).sign()
  if ad < cb {
    expect left.minus(right) is none
  } else {
    expect left.minus(right) == lowest_terms(ad - cb, bd)
  }

  if c > 0 { expect left.over(right) == lowest_terms(ad, cb) }
}

test "a sum stays exact far beyond 64 bits" {
  var sum = Fraction.zero()
  for n in 1..=200 { sum = sum.plus(fraction(1, n)) }
  expect sum.bottom.bit_length() > 256

  for n in 2..=200 {
    sum = sum.minus(fraction(1, n)) else panic("it was added above")
  }

  expect sum == Fraction.whole(1)
}
