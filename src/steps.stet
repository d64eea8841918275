// Amounts in whole steps, which is how a policer takes a rate.
import big { Nat }
import ./fraction { Fraction, Positive }
import ./proofs/ratio { Ratio }

pub spec fn worth(count: Int, step: Fraction) -> Ratio {
  require count >= 0

  step.value().times(ratio.of(count, 1))
}

pub proof fn more_are_worth_more(a: Int, b: Int, step: Positive) {
  require a >= 0, b >= 0
  claim worth(a, step).below(worth(b, step)) == (a < b)

  ratio.scaling_keeps_order(step.value(), ratio.of(a, 1), ratio.of(b, 1))
}

// Steps are worth less than a step above `need` exactly when all but the last fall short of it.
pub proof fn last_is_needed(count: Int, step: Fraction, need: Ratio) {
  require count > 0
  claim worth(count, step).below(need.plus(step.value())) == worth(count - 1, step).below(need)

  ratio.sum_of(count - 1, 1, 1, 1)
  ratio.products_distribute(step.value(), ratio.of(count - 1, 1), ratio.one())
  ratio.product_of(step.value().top, step.value().bottom, 1, 1)
  prove worth(count, step) == worth(count - 1, step).plus(step.value())
  ratio.adding_keeps_order(worth(count - 1, step), need, step.value())
}

pub fn amount(count: Nat, step: Fraction) -> Fraction {
  claim result.value() == worth(count.value(), step)

  step.times(Fraction.from_nat(count))
}

// Rounds down.
pub fn within(limit: Fraction, step: Positive) -> Nat {
  claim worth(result.value(), step).at_most(limit.value())
  claim limit.value().below(worth(result.value() + 1, step))

  exact = limit.over(step)
  count = exact.floor()
  proof ratio.scaling_keeps_order(step.value(), exact.value(), ratio.of(count.value(), 1))
  count
}

// These are the fewest steps that are worth at least `need`.
pub spec fn just_cover(count: Nat, need: Ratio, step: Fraction) -> Bool {
  need.at_most(worth(count.value(), step))
    and (count.value() == 0 or worth(count.value() - 1, step).below(need))
}

// Rounds up.
pub fn covering(need: Fraction, step: Positive) -> Nat {
  claim just_cover(result, need.value(), step)

  count = within(need, step)
  proof more_are_worth_more(max(count.value() - 1, 0), count.value(), step)
  if amount(count, step) == need { count } else { count.add(Nat.from_u64(1)) }
}

// The rate is at most half a step below what these steps are worth, and less than half above.
pub spec fn are_nearest(count: Nat, rate: Ratio, step: Fraction) -> Bool {
  raised = rate.plus(step.value().times(ratio.of(1, 2)))
  worth(count.value(), step).at_most(raised) and raised.below(worth(count.value() + 1, step))
}

// A half rounds up.
pub fn nearest(rate: Fraction, step: Positive) -> Nat {
  claim are_nearest(result, rate.value(), step)

  within(rate.plus(step.times(Fraction.half())), step)
}
