// Rational numbers as a textbook defines them, for claims. Nothing here runs.

pub spec data Ratio { top: Int, bottom: Int } where bottom > 0

pub spec fn whole(n: Int) -> Ratio { Ratio { top: n, bottom: 1 } }

pub spec fn Ratio.plus(self, other: Ratio) -> Ratio {
  Ratio { top: @top * other.bottom + other.top * @bottom, bottom: @bottom * other.bottom }
}

pub spec fn Ratio.times(self, other: Ratio) -> Ratio {
  Ratio { top: @top * other.top, bottom: @bottom * other.bottom }
}

pub spec fn Ratio.equals(self, other: Ratio) -> Bool { @top * other.bottom == other.top * @bottom }

pub spec fn Ratio.at_most(self, other: Ratio) -> Bool { @top * other.bottom <= other.top * @bottom }

pub spec fn Ratio.below(self, other: Ratio) -> Bool { @top * other.bottom < other.top * @bottom }

pub proof fn scaling_keeps_order(factor: Ratio, a: Ratio, b: Ratio) {
  require factor.top > 0
  claim factor.times(a).at_most(factor.times(b)) == a.at_most(b)
  claim factor.times(a).below(factor.times(b)) == a.below(b)
}

pub proof fn adding_keeps_order(a: Ratio, b: Ratio, c: Ratio, d: Ratio) {
  claim if a.at_most(b) and c.at_most(d) { a.plus(c).at_most(b.plus(d)) }
  claim if a.below(b) and c.at_most(d) { a.plus(c).below(b.plus(d)) }
  claim if a.at_most(b) and c.below(d) { a.plus(c).below(b.plus(d)) }
}
