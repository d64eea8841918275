// Sums over a link's crossings, for claims. Nothing here runs.
import ../network { Crossing }
import ./ratio { Ratio }

// The sum, over these crossings, of the part that crosses times some amount for the flow.
pub spec fn total(crossings: [Crossing], amount: fn(Size) -> Ratio) -> Ratio {
  last = crossings.last() else return ratio.zero()
  total(crossings[..crossings.size - 1], amount).plus(last.part.value().times(amount(last.flow)))
}

pub proof fn keep_order(crossings: [Crossing], low: fn(Size) -> Ratio, high: fn(Size) -> Ratio) {
  require every crossing in crossings { low(crossing.flow).at_most(high(crossing.flow)) }
  claim total(crossings, low).at_most(total(crossings, high))
  claim total(crossings, low).below(total(crossings, high))
    == crossings.any(crossing => low(crossing.flow).below(high(crossing.flow)))

  if crossings.last() is some(last) {
    rest = crossings[..crossings.size - 1]
    keep_order(rest, low, high)
    part = last.part.value()
    ratio.scaling_keeps_order(part, low(last.flow), high(last.flow))
    ratio.sums_keep_order(
      total(rest, low),
      total(rest, high),
      part.times(low(last.flow)),
      part.times(high(last.flow)),
    )
  }
}

pub proof fn are_equal(crossings: [Crossing], a: fn(Size) -> Ratio, b: fn(Size) -> Ratio) {
  require every crossing in crossings { a(crossing.flow) == b(crossing.flow) }
  claim total(crossings, a) == total(crossings, b)

  if crossings.size > 0 { are_equal(crossings[..crossings.size - 1], a, b) }
}

pub proof fn add_up(
  crossings: [Crossing],
  sum: fn(Size) -> Ratio,
  a: fn(Size) -> Ratio,
  b: fn(Size) -> Ratio,
) {
  require every crossing in crossings {
    sum(crossing.flow) == a(crossing.flow).plus(b(crossing.flow))
  }

  claim total(crossings, sum) == total(crossings, a).plus(total(crossings, b))

  if crossings.last() is some(last) {
    rest = crossings[..crossings.size - 1]
    add_up(rest, sum, a, b)
    part = last.part.value()
    ratio.products_distribute(part, a(last.flow), b(last.flow))
    ratio.sums_regroup(
      total(rest, a),
      total(rest, b),
      part.times(a(last.flow)),
      part.times(b(last.flow)),
    )
  }
}

pub proof fn scale(crossings: [Crossing], amount: fn(Size) -> Ratio, factor: Ratio) {
  claim total(crossings, flow => amount(flow).times(factor))
    == total(crossings, amount).times(factor)

  if crossings.last() is some(last) {
    rest = crossings[..crossings.size - 1]
    scale(rest, amount, factor)
    ratio.products_associate(last.part.value(), amount(last.flow), factor)
    ratio.products_distribute(
      factor,
      total(rest, amount),
      last.part.value().times(amount(last.flow)),
    )
  }
}

pub proof fn of_zeros(crossings: [Crossing], amount: fn(Size) -> Ratio) {
  require every crossing in crossings { amount(crossing.flow) == ratio.zero() }
  claim total(crossings, amount) == ratio.zero()

  if crossings.last() is some(last) {
    of_zeros(crossings[..crossings.size - 1], amount)
    ratio.laws_of_zero(last.part.value())
  }
}
