// Rational numbers for claims, and the laws of their arithmetic. Nothing here runs. A Ratio is
// never negative, and is always in lowest terms, so a proof can put equals for equals.

pub spec data Ratio { top: Int, bottom: Int }
  where top >= 0 and bottom > 0 and lowest_terms(top, bottom) == Terms { top, bottom }

pub spec fn of(top: Int, bottom: Int) -> Ratio {
  opaque

  require top >= 0, bottom > 0
  claim result.top * bottom == top * result.bottom

  terms = lowest_terms(top, bottom)
  proof lowest_terms_are_unique(terms.top, terms.bottom, top, bottom)
  Ratio { top: terms.top, bottom: terms.bottom }
}

pub spec fn zero() -> Ratio { of(0, 1) }

pub spec fn one() -> Ratio { of(1, 1) }

pub spec fn Ratio.plus(self, other: Ratio) -> Ratio {
  opaque
  of(@top * other.bottom + other.top * @bottom, @bottom * other.bottom)
}

pub spec fn Ratio.times(self, other: Ratio) -> Ratio {
  opaque
  of(@top * other.top, @bottom * other.bottom)
}

pub spec fn Ratio.below(self, other: Ratio) -> Bool {
  opaque
  @top * other.bottom < other.top * @bottom
}

pub inline spec fn Ratio.at_most(self, other: Ratio) -> Bool { not other.below(self) }

spec data Terms { top: Int, bottom: Int }

// Euclid's algorithm: take out the whole part, and reduce what's left upside down.
spec fn lowest_terms(top: Int, bottom: Int) -> Terms {
  opaque

  require top >= 0, bottom > 0
  decreases bottom
  claim result.top >= 0 and result.bottom > 0
  claim result.top * bottom == top * result.bottom

  if top % bottom == 0 { return Terms { top: top / bottom, bottom: 1 } }
  rest = lowest_terms(bottom, top % bottom)
  Terms { top: top / bottom * rest.top + rest.bottom, bottom: rest.top }
}

proof fn lowest_terms_are_unique(a: Int, b: Int, c: Int, d: Int) {
  require a >= 0, b > 0, c >= 0, d > 0, a * d == c * b
  decreases b
  claim lowest_terms(a, b) == lowest_terms(c, d)

  rest = c - a / b * d
  prove rest * b == a % b * d
  division_is_unique(c, d, a / b, rest)
  if a % b != 0 { lowest_terms_are_unique(b, a % b, d, c % d) }
}

// The textbook's rules for a/b and c/d, whether or not those are in lowest terms.

pub proof fn equality_of(a: Int, b: Int, c: Int, d: Int) {
  require a >= 0, b > 0, c >= 0, d > 0
  claim (of(a, b) == of(c, d)) == (a * d == c * b)

  if a * d == c * b { lowest_terms_are_unique(a, b, c, d) }
}

pub proof fn order_of(a: Int, b: Int, c: Int, d: Int) {
  require a >= 0, b > 0, c >= 0, d > 0
  claim of(a, b).below(of(c, d)) == (a * d < c * b)
}

pub proof fn sum_of(a: Int, b: Int, c: Int, d: Int) {
  require a >= 0, b > 0, c >= 0, d > 0
  claim of(a, b).plus(of(c, d)) == of(a * d + c * b, b * d)

  (x, y) = (of(a, b), of(c, d))
  equality_of(x.top * y.bottom + y.top * x.bottom, x.bottom * y.bottom, a * d + c * b, b * d)
}

pub proof fn product_of(a: Int, b: Int, c: Int, d: Int) {
  require a >= 0, b > 0, c >= 0, d > 0
  claim of(a, b).times(of(c, d)) == of(a * c, b * d)

  (x, y) = (of(a, b), of(c, d))
  equality_of(x.top * y.top, x.bottom * y.bottom, a * c, b * d)
}

// The laws of order. The prover applies these by itself.

proof fn order_is_total(a: Ratio, b: Ratio) {
  about a.below(b)
  claim a.below(b) == (a != b and not b.below(a))

  equality_of(a.top, a.bottom, b.top, b.bottom)
}

proof fn order_is_transitive(a: Ratio, b: Ratio, c: Ratio) {
  about a.below(b), b.below(c)
  claim if a.below(b) and b.below(c) { a.below(c) }
  claim if b.at_most(a) and c.at_most(b) { c.at_most(a) }
}

proof fn zero_is_least(a: Ratio) {
  about a.below(zero())
  claim zero().at_most(a)
}

// The laws of arithmetic.

proof fn adding_zero(a: Ratio) {
  about a.plus(zero())
  claim a.plus(zero()) == a
}

pub proof fn laws_of_zero(a: Ratio) {
  claim a.plus(zero()) == a and zero().plus(a) == a
  claim a.times(zero()) == zero() and zero().times(a) == zero()

  equality_of(0, a.bottom, 0, 1)
}

pub proof fn adding_keeps_order(a: Ratio, b: Ratio, added: Ratio) {
  claim a.plus(added).below(b.plus(added)) == a.below(b)
  claim added.plus(a).below(added.plus(b)) == a.below(b)

  order_of(
    a.top * added.bottom + added.top * a.bottom,
    a.bottom * added.bottom,
    b.top * added.bottom + added.top * b.bottom,
    b.bottom * added.bottom,
  )
}

pub proof fn sums_cancel(a: Ratio, b: Ratio, added: Ratio) {
  claim if a.plus(added) == b.plus(added) { a == b }

  adding_keeps_order(a, b, added)
  adding_keeps_order(b, a, added)
}

pub proof fn sums_keep_order(a: Ratio, b: Ratio, c: Ratio, d: Ratio) {
  claim if a.at_most(b) and c.at_most(d) { a.plus(c).at_most(b.plus(d)) }
  claim if a.below(b) and c.at_most(d) { a.plus(c).below(b.plus(d)) }
  claim if a.at_most(b) and c.below(d) { a.plus(c).below(b.plus(d)) }

  adding_keeps_order(a, b, c)
  adding_keeps_order(c, d, b)
}

pub proof fn scaling_keeps_order(factor: Ratio, a: Ratio, b: Ratio) {
  require factor != zero()
  claim factor.times(a).below(factor.times(b)) == a.below(b)

  equality_of(factor.top, factor.bottom, 0, 1)
  order_of(
    factor.top * a.top,
    factor.bottom * a.bottom,
    factor.top * b.top,
    factor.bottom * b.bottom,
  )
}

pub proof fn adding_never_lowers(a: Ratio, added: Ratio) {
  claim a.at_most(a.plus(added))
  claim a.below(a.plus(added)) == (added != zero())

  adding_keeps_order(zero(), added, a)
}

pub proof fn sums_commute(a: Ratio, b: Ratio) { claim a.plus(b) == b.plus(a) }

pub proof fn sums_associate(a: Ratio, b: Ratio, c: Ratio) {
  claim a.plus(b).plus(c) == a.plus(b.plus(c))

  sum_of(a.top * b.bottom + b.top * a.bottom, a.bottom * b.bottom, c.top, c.bottom)
  sum_of(a.top, a.bottom, b.top * c.bottom + c.top * b.bottom, b.bottom * c.bottom)
}

pub proof fn sums_regroup(a: Ratio, b: Ratio, c: Ratio, d: Ratio) {
  claim a.plus(b).plus(c.plus(d)) == a.plus(c).plus(b.plus(d))

  // Both sides are a + (b + c + d).
  sums_associate(a, b, c.plus(d))
  sums_associate(b, c, d)
  sums_associate(c, b, d)
  sums_associate(a, c, b.plus(d))  // This ends the chain at the right side.
}

pub proof fn products_associate(a: Ratio, b: Ratio, c: Ratio) {
  claim a.times(b).times(c) == a.times(b.times(c))

  product_of(a.top * b.top, a.bottom * b.bottom, c.top, c.bottom)
  product_of(a.top, a.bottom, b.top * c.top, b.bottom * c.bottom)
}

pub proof fn products_commute(a: Ratio, b: Ratio) { claim a.times(b) == b.times(a) }

pub proof fn only_one_changes_nothing(factor: Ratio, a: Ratio) {
  require a != zero(), factor.times(a) == a
  claim factor == one()

  equality_of(a.top, a.bottom, 0, 1)
  equality_of(factor.top * a.top, factor.bottom * a.bottom, a.top, a.bottom)
  equality_of(factor.top, factor.bottom, 1, 1)
}

pub proof fn products_distribute(a: Ratio, b: Ratio, c: Ratio) {
  claim a.times(b.plus(c)) == a.times(b).plus(a.times(c))
  claim b.plus(c).times(a) == b.times(a).plus(c.times(a))

  top = a.top * (b.top * c.bottom + c.top * b.bottom)
  bottom = a.bottom * b.bottom * c.bottom
  product_of(a.top, a.bottom, b.top * c.bottom + c.top * b.bottom, b.bottom * c.bottom)
  sum_of(a.top * b.top, a.bottom * b.bottom, a.top * c.top, a.bottom * c.bottom)
  equality_of(top, bottom, a.bottom * top, a.bottom * bottom)
}
