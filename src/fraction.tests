type Bottom = u16 where it > 0

fn fraction(top: Int, bottom: Int) -> Fraction {
  Fraction.whole(u64(top)).over(Fraction.whole(u64(bottom)))
}

// `==` on Fractions only compares their values, so a test of lowest terms compares these.
fn Fraction.terms(self) -> (Nat, Nat) { (@top, @bottom) }

// Reduces with machine integers, and uses none of the module's arithmetic.
fn lowest_terms(top: Int, bottom: Int) -> (Nat, Nat) {
  common = top.gcd(bottom)
  (Nat.from_u64(u64(top / common)), Nat.from_u64(u64(bottom / common)))
}

test "every result is in lowest terms" (a: u16, b: Bottom, c: u16, d: Bottom) {
  left = fraction(a, b)
  right = fraction(c, d)
  (ad, cb, bd) = (Int(a) * d, Int(c) * b, Int(b) * d)

  expect left.terms() == lowest_terms(a, b)
  expect left.plus(right).terms() == lowest_terms(ad + cb, bd)
  expect left.times(right).terms() == lowest_terms(Int(a) * c, bd)
  expect left.compare(right) == (ad - cb).sign()
  if ad < cb {
    expect left.minus(right) is none
  } else {
    expect left.minus(right)?.terms() == lowest_terms(ad - cb, bd)
  }

  if c > 0 { expect left.over(right).terms() == lowest_terms(ad, cb) }
}

test "fractions are equal by value, even if one wasn't reduced" {
  two_quarters = Fraction { top: Nat.from_u64(2), bottom: Nat.from_u64(4) }
  expect two_quarters == fraction(1, 2)
  expect two_quarters != fraction(1, 4)
}

test "a sum stays exact far beyond 64 bits" {
  var sum = Fraction.zero()
  for n in 1..=200 { sum = sum.plus(fraction(1, n)) }
  expect sum.bottom.bit_length() > 256

  for n in 2..=200 {
    sum = sum.minus(fraction(1, n)) else panic("it was added above")
  }

  expect sum.terms() == lowest_terms(1, 1)
}

// One over a number that is too long for a Sum to cancel as it goes.
fn tiny() -> Fraction {
  Fraction { top: Nat.from_u64(1), bottom: Nat.from_u64(6).pow(short_bits) }
}

test "a running total is in lowest terms, however long its terms are" (
  terms: List<(u8, Bottom, Bool)>,
) {
  var sum = Sum.new(), expected = Fraction.zero()
  for (top, bottom, is_long) in terms {
    term = fraction(top, bottom).times(if is_long { tiny() } else { Fraction.whole(1) })
    sum.add(term)
    expected = expected.plus(term)
    expect sum.total().terms() == expected.terms()
  }
}

// A flow does this when it splits over two paths that share a link.
test "a running total stays short when its terms cancel each other" {
  var sum = Sum.new()
  for n in 1_000_000..1_001_000 {
    sum.add(fraction(1, n).times(tiny()))
    sum.add(fraction(n - 1, n).times(tiny()))
    expect sum.so_far.bottom.bit_length() <= 5 * tiny().bottom.bit_length()
  }

  expect sum.total().terms() == Fraction.whole(1000).times(tiny()).terms()
}

test "whole numbers, decimals and quotients are read exactly" {
  expect Fraction.read("007")?.terms() == lowest_terms(7, 1)
  expect Fraction.read("0.1")?.terms() == lowest_terms(1, 10)
  expect Fraction.read("2.050")?.terms() == lowest_terms(41, 20)
  expect Fraction.read("4/6")?.terms() == lowest_terms(2, 3)
  expect Fraction.read("0/5")?.terms() == lowest_terms(0, 1)
}

test "nothing else is a number" {
  text = each("", "-1", "+1", "1/0", "1/", "/2", ".5", "5.", "1.2.3", "1/2/3", "1.5/2", "1e3", " 1")
  expect Fraction.read(text) is none
}

test "what is printed reads back" (top: u16, bottom: Bottom) {
  expect Fraction.read("{fraction(top, bottom)}")?.terms() == lowest_terms(top, bottom)
}

test "a long number reads back" {
  text = "1{"0".repeat(6000)}/3"
  expect Fraction.read(text).map(number => "{number}") == text
}

test "a decimal is marked only if it was rounded" {
  expect fraction(0, 1).decimal() == "0.000"
  expect fraction(81, 8).decimal() == "10.125"
  expect fraction(10, 3).decimal() == "~3.333"
  expect fraction(2, 3).decimal() == "~0.667"
  expect fraction(1, 2000).decimal() == "~0.001"
  expect fraction(1, 2001).decimal() == "~0.000"
  expect fraction(99_999, 10_000).decimal() == "~10.000"
}
