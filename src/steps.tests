import ./tests/samples { fraction_of }

type AboveZero = u8 where it > 0

test "rounding agrees with machine integers" (a: u8, b: AboveZero, c: AboveZero, d: AboveZero) {
  (rate, step) = (fraction_of("{a}/{b}"), fraction_of("{c}/{d}"))
  (top, bottom) = (Int(a) * d, Int(b) * c)

  expect "{within(rate, step)}" == "{top / bottom}"
  expect "{covering(rate, step)}" == "{top.ceil_div(bottom)}"
  expect "{nearest(rate, step)}" == "{(2 * top + bottom) / (2 * bottom)}"
  expect amount(Nat.from_u64(a), step) == fraction_of("{Int(a) * c}/{d}")
}

test "a half rounds up, and a hair less rounds down" {
  expect nearest(fraction_of("0.625"), fraction_of("1/4")) == Nat.from_u64(3)
  expect nearest(fraction_of("0.62499999999999999999999"), fraction_of("1/4")) == Nat.from_u64(2)
}

test "a count may be far beyond 64 bits" {
  expect "{nearest(fraction_of("2/3"), fraction_of("1/1{"0".repeat(40)}"))}" == "{"6".repeat(39)}7"
}
