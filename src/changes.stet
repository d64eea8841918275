// Which flows an upgrade or a failure affects, and by how much.
import ./allocation { Allocation }
import ./fraction { Fraction }
import ./network { Network }
import ./proofs/ratio
import ./rerouting

// Changes are listed in this order, and then in the file's.
pub type Effect = gains | loses | cut_off

// A flow that is cut off has a change even if its `amount` is 0.
pub data Change { flow: Size, effect: Effect, amount: Fraction }

pub fn of_upgrade(before: Allocation, after: Allocation) -> List<Change> {
  var found = List<Change>()
  for at, was in before.rates { found.push(between(at, was, after.rates[at]) else continue) }
  by_effect(found)
}

pub fn of_failure(
  network: Network,
  down: Set<Size>,
  before: Allocation,
  after: Allocation,
) -> List<Change> {
  var found = List<Change>()
  for at, was in before.rates {
    if rerouting.is_cut_off(network.flows[at], down) {
      found.push(Change { flow: at, effect: :cut_off, amount: was })
    } else {
      found.push(between(at, was, after.rates[at]) else continue)
    }
  }

  by_effect(found)
}

// Returns none if the flow's rate is unchanged.
fn between(flow: Size, before: Fraction, after: Fraction) -> Change? {
  claim (result is none) == (before.value() == after.value())
  claim if result is some(change) {
    change.flow == flow and not change.amount.is_zero() and match change.effect {
      :gains => change.amount.value().plus(before.value()) == after.value()
      :loses => change.amount.value().plus(after.value()) == before.value()
      :cut_off => false
    }
  }

  if after.minus(before) is some(gain) {
    proof ratio.adding_never_lowers(before.value(), gain.value())
    return if gain.is_zero() { none } else { Change { flow, effect: :gains, amount: gain } }
  }

  loss = before.minus(after) else panic("one of two numbers is the larger")
  Change { flow, effect: :loses, amount: loss }
}

fn by_effect(take found: List<Change>) -> List<Change> {
  found.sort_by_int(change => Int(change.effect))
  found
}
