// Rational numbers as a textbook defines them, for claims. Nothing here runs.

pub spec data Ratio { top: Int, bottom: Int } where bottom > 0

pub spec fn whole(n: Int) -> Ratio { Ratio { top: n, bottom: 1 } }

pub spec fn Ratio.plus(self, other: Ratio) -> Ratio {
  Ratio { top: @top * other.bottom + other.top * @bottom, bottom: @bottom * other.bottom }
}

pub spec fn Ratio.times(self, other: Ratio) -> Ratio {
  Ratio { top: @top * other.top, bottom: @bottom * other.bottom }
}

pub spec fn Ratio.equals(self, other: Ratio) -> Bool { @top * other.bottom == other.top * @bottom }

pub spec fn Ratio.at_most(self, other: Ratio) -> Bool { @top * other.bottom <= other.top * @bottom }

pub spec fn Ratio.below(self, other: Ratio) -> Bool { @top * other.bottom < other.top * @bottom }
