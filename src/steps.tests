type AboveZero = u8 where it > 0

fn read(text: Str) -> Fraction { Fraction.read(text) else panic("a test's number is valid") }

test "rounding agrees with machine integers" (a: u8, b: AboveZero, c: AboveZero, d: AboveZero) {
  (rate, step) = (read("{a}/{b}"), read("{c}/{d}"))
  (top, bottom) = (Int(a) * d, Int(b) * c)

  expect "{within(rate, step)}" == "{top / bottom}"
  expect "{covering(rate, step)}" == "{top.ceil_div(bottom)}"
  expect "{nearest(rate, step)}" == "{(2 * top + bottom) / (2 * bottom)}"
  expect amount(Nat.from_u64(a), step) == read("{Int(a) * c}/{d}")
}

test "a half rounds up, and a hair less rounds down" {
  expect nearest(read("0.625"), read("1/4")) == Nat.from_u64(3)
  expect nearest(read("0.62499999999999999999999"), read("1/4")) == Nat.from_u64(2)
}

test "a count may be far beyond 64 bits" {
  expect "{nearest(read("2/3"), read("1/1{"0".repeat(40)}"))}" == "{"6".repeat(39)}7"
}
