// Exact fractions of any size. They are never negative, as no quantity in a network is.
part proofs/fraction

import big { Nat }
import system
import ./proofs/ratio { Ratio }

const decimal_places = 3
const short_bits = 256  // Common divisors of numbers up to this length are quick to find.

// Kept in lowest terms, to be short and to print well. That rests on the library's `gcd`, which
// isn't proved, so no comparison relies on it.
pub type Fraction { top: Nat, bottom: Nat } where not bottom.is_zero()

pub type Positive = Fraction where not it.is_zero()

pub spec fn Fraction.value(self) -> Ratio {
  opaque
  ratio.of(@top.value(), @bottom.value())
}

pub fn Fraction.whole(n: u64) -> Fraction {
  claim result.value() == ratio.of(n, 1)

  Fraction { top: Nat.from_u64(n), bottom: Nat.from_u64(1) }
}

pub fn Fraction.from_nat(n: Nat) -> Fraction {
  claim result.value() == ratio.of(n.value(), 1)

  Fraction { top: n, bottom: Nat.from_u64(1) }
}

pub fn Fraction.zero() -> Fraction { Fraction.whole(0) }

pub fn Fraction.half() -> Fraction {
  claim result.value() == ratio.of(1, 2)

  Fraction { top: Nat.from_u64(1), bottom: Nat.from_u64(2) }
}

pub fn Fraction.is_zero(self) -> Bool {
  claim result == (@value() == ratio.zero())

  @top.is_zero()
}

// Returns -1, 0 or 1, as this is less than, equal to or greater than `other`.
pub fn Fraction.compare(self, other: Fraction) -> Int {
  claim (result < 0) == @value().below(other.value())
  claim (result == 0) == (@value() == other.value())
  claim (result <= 0) == @value().at_most(other.value())

  proof textbook_rules(self, other)
  if @bottom == other.bottom { return @top.compare(other.top) }
  @top.mul(other.bottom).compare(other.top.mul(@bottom))
}

Fraction is Equal {
  fn equals(self, other: Self) -> Bool {
    claim result == (@value() == other.value())

    @compare(other) == 0
  }
}

pub fn Fraction.is_below(self, other: Fraction) -> Bool {
  claim result == @value().below(other.value())

  @compare(other) < 0
}

pub fn Fraction.lesser(self, other: Fraction) -> Fraction {
  claim result.value() == if other.value().below(@value()) { other.value() } else { @value() }

  if other.is_below(self) { other } else { self }
}

pub fn Fraction.plus(self, other: Fraction) -> Fraction {
  claim result.value() == @value().plus(other.value())

  bottoms = factor(@bottom, other.bottom)
  sum = over_common_bottom(@top.mul(bottoms.right).add(other.top.mul(bottoms.left)), bottoms)
  proof is_sum(sum, self, other)
  sum
}

// Returns none if `other` is larger.
pub fn Fraction.minus(self, other: Fraction) -> Fraction? {
  claim (result is none) == @value().below(other.value())
  claim if result is some(rest) { rest.value().plus(other.value()) == @value() }

  bottoms = factor(@bottom, other.bottom)
  proof textbook_rules(self, other)
  top = try @top.mul(bottoms.right).checked_sub(other.top.mul(bottoms.left))
  rest = over_common_bottom(top, bottoms)
  proof is_sum(self, rest, other)
  proof ratio.adding_never_lowers(other.value(), rest.value())
  rest
}

pub fn Fraction.times(self, other: Fraction) -> Fraction {
  claim result.value() == @value().times(other.value())

  first = factor(@top, other.bottom)
  second = factor(other.top, @bottom)
  product = Fraction { top: first.left.mul(second.left), bottom: first.right.mul(second.right) }
  proof is_product(product, self, other)
  product
}

pub fn Fraction.over(self, divisor: Positive) -> Fraction {
  claim result.value().times(divisor.value()) == @value()

  inverse = Fraction { top: divisor.bottom, bottom: divisor.top }
  proof inverse_undoes(self, inverse, divisor)
  @times(inverse)
}

pub fn Fraction.floor(self) -> Nat {
  claim ratio.of(result.value(), 1).at_most(@value())
  claim @value().below(ratio.of(result.value() + 1, 1))

  whole = (@top.div_rem(@bottom) else panic("a denominator isn't zero")).quotient
  proof ratio.order_of(@top.value(), @bottom.value(), whole.value(), 1)
  proof ratio.order_of(@top.value(), @bottom.value(), whole.value() + 1, 1)
  whole
}

// A running total. Rates share long denominators, and canceling after each term would take most of
// the program's time, so that is usually left until the total is asked for.
pub type Sum { so_far: Fraction, is_reduced: Bool }

pub spec fn Sum.value(self) -> Ratio { @so_far.value() }

pub fn Sum.new() -> Sum {
  claim result.value() == ratio.zero()

  Sum { so_far: Fraction.zero(), is_reduced: true }
}

pub fn Sum.add(edit self, term: Fraction) {
  claim @value() == (old self).value().plus(term.value())

  bottoms = factor(@so_far.bottom, term.bottom)
  top = @so_far.top.mul(bottoms.right).add(term.top.mul(bottoms.left))
  cancels_now = is_worth_canceling(bottoms)
  sum = if cancels_now {
    over_common_bottom(top, bottoms)
  } else {
    Fraction { top, bottom: @so_far.bottom.mul(bottoms.right) }
  }

  proof is_sum(sum, @so_far, term)
  self = Sum { so_far: sum, is_reduced: @is_reduced and cancels_now }
}

// Canceling takes time by the length of the common factor, so it's cheap if that is short. It's
// also done if that is only a quarter of the total's denominator, to stop that from growing.
fn is_worth_canceling(bottoms: Factored) -> Bool {
  bottoms.common.bit_length() <= max(short_bits, bottoms.left.bit_length() / 3)
}

pub fn Sum.total(self) -> Fraction {
  claim result.value() == @value()

  if @is_reduced { return @so_far }
  quotient(@so_far.top, @so_far.bottom) else panic("a denominator isn't zero")
}

// Prints as 10 or 10/3.
Fraction is Shown {
  fn text(self) -> Text {
    if @bottom.to_u64() == 1 { "{@top}" } else { "{@top}/{@bottom}" }
  }
}

// The number that a word such as 10, 2.5 or 10/3 stands for.
pub spec fn written(word: [u8]) -> Ratio? {
  opaque
  if word.cut('/') is (top, some(bottom)) {
    return quotient_value(try number_in(top), try number_in(bottom))
  }

  if word.cut('.') is (units, some(places)) {
    return decimal_value(try number_in(units), try number_in(places), places.size)
  }

  quotient_value(try number_in(word), 1)
}

spec fn number_in(word: [u8]) -> Int? {
  if word.size > 0 and word.all(byte => '0' <= byte <= '9') {
    value_of_digits(word, 10)
  } else {
    none
  }
}

spec fn decimal_value(units: Int, places: Int, count: Int) -> Ratio? {
  opaque

  require count >= 0

  quotient_value(units * big.power(10, count) + places, big.power(10, count))
}

spec fn quotient_value(top: Int, bottom: Int) -> Ratio? {
  if top >= 0 and bottom > 0 { ratio.of(top, bottom) } else { none }
}

pub Fraction is FromText {
  fn read(text: Str) -> Fraction? {
    claim result?.value() == written(text)

    if text.cut('/') is (top, some(bottom)) { return quotient(try digits(top), try digits(bottom)) }
    if text.cut('.') is (units, some(places)) {
      return with_places(try digits(units), try digits(places), places.size)
    }

    quotient(try digits(text), Nat.from_u64(1))
  }
}

// Returns a short decimal for people to read. It begins with ~ if it had to be rounded.
pub fn Fraction.decimal(self) -> Text {
  rounded = @rounded()
  padded = rounded.thousandths.decimal().pad_start(decimal_places + 1, '0')
  point = padded.size - decimal_places
  number = "{padded[..point]}.{padded[point..]}"
  if rounded.is_exact { number } else { "~{number}" }
}

data Rounded { thousandths: Nat, is_exact: Bool }

fn Fraction.rounded(self) -> Rounded {
  // The error is in thousandths, times the denominator. It's at most a half, and a half rounds up.
  spec error = result.thousandths.value() * @bottom.value() - 1000 * @top.value()
  claim -@bottom.value() < 2 * error <= @bottom.value()
  claim result.is_exact == (error == 0)

  scaled = @top.mul(Nat.from_u64(10).pow(decimal_places))
  division = scaled.div_rem(@bottom) else panic("a denominator isn't zero")
  rounds_up = division.remainder.shl(1).compare(@bottom) >= 0
  Rounded {
    thousandths: if rounds_up { division.quotient.add(Nat.from_u64(1)) } else { division.quotient },
    is_exact: division.remainder.is_zero(),
  }
}

fn digits(text: Str) -> Nat? {
  claim result?.value() == number_in(text)

  Nat.parse_decimal(text, system.no_limit)
}

// `places` is the number that the `count` digits after the point spell.
fn with_places(units: Nat, places: Nat, count: Size) -> Fraction? {
  claim result?.value() == decimal_value(units.value(), places.value(), count)

  scale = Nat.from_u64(10).pow(count)
  quotient(units.mul(scale).add(places), scale)
}

fn quotient(top: Nat, bottom: Nat) -> Fraction? {
  claim result?.value() == quotient_value(top.value(), bottom.value())

  if bottom.is_zero() { return none }
  reduced = factor(top, bottom)
  proof ratio.equality_of(reduced.left.value(), reduced.right.value(), top.value(), bottom.value())
  Fraction { top: reduced.left, bottom: reduced.right }
}

// Two numbers, written as `common * left` and `common * right`.
data Factored { common: Nat, left: Nat, right: Nat }

// Takes the greatest common divisor out of both numbers. The operations above cancel before they
// multiply, which is far cheaper than reducing afterward when only one operand is long.
fn factor(a: Nat, b: Nat) -> Factored {
  require not b.is_zero()
  claim result.common.value() > 0 and result.right.value() > 0
  claim a.value() == result.common.value() * result.left.value()
  claim b.value() == result.common.value() * result.right.value()

  common = a.gcd(b)
  Factored { left: divide_exactly(a, common), right: divide_exactly(b, common), common }
}

fn divide_exactly(number: Nat, divisor: Nat) -> Nat {
  claim divisor.value() > 0 and number.value() == divisor.value() * result.value()

  division = number.div_rem(divisor) else panic("a common divisor isn't zero")
  if not division.remainder.is_zero() { panic("a common divisor leaves no remainder") }
  division.quotient
}

// Returns `top` over the least common multiple of two denominators. In a sum or a difference of
// reduced fractions, only their common factor can cancel.
fn over_common_bottom(top: Nat, bottoms: Factored) -> Fraction {
  claim result.top.value() * bottoms.common.value() * bottoms.left.value() * bottoms.right.value()
    == top.value() * result.bottom.value()

  reduced = factor(top, bottoms.common)
  Fraction { top: reduced.left, bottom: reduced.right.mul(bottoms.left).mul(bottoms.right) }
}
