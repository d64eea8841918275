// What it would cost if each link, or each group, failed alone.
import parallel
import ./allocation { Allocation, is_fair }
import ./fraction { Fraction, Sum }
import ./loads { Overload, value_at }
import ./network { Flow, Group, Network }
import ./proofs/ratio { Ratio }
import ./proofs/unused_links
import ./rerouting { has_path_left }

pub data Row { name: Text, cut_off: Int, guarantees_lost: Int, outcome: Outcome }

// If the rerouted guarantees overload a link, there are no rates to compare.
pub type Outcome = fits(Losses) | overloads(List<Overload>)

// The flows that are cut off count toward `rate_lost`, but not toward `losing`.
pub data Losses { losing: Int, rate_lost: Fraction }

// These are the terms in which `fail` is proved right too.
spec fn is_row(row: Row, network: Network, before: Allocation, failure: Group) -> Bool {
  down = Set.of(failure.links)
  row.name == failure.name
    and row.cut_off == network.flows.count(flow => not has_path_left(flow, down))
    and row.guarantees_lost == network.flows.count(flow => rerouting.loses_guarantee(flow, down))
    and match row.outcome {
      :overloads(found) => rerouting.are_overloads_after(network, down, found)
      :fits(found) => any after: Allocation {
        rerouting.is_fair_after(network, down, after)
          and found.losing == count_losing(network.flows, down, before.rates, after.rates)
          and is_total_drop(found.rate_lost.value(), network.flows.size, before.rates, after.rates)
      }
    }
}

spec fn drops(flow: Int, before: [Fraction], after: [Fraction]) -> Bool {
  value_at(after, flow).below(value_at(before, flow))
}

spec fn count_losing(flows: [Flow], down: Set<Size>, before: [Fraction], after: [Fraction]) -> Int {
  last = flows.last() else return 0
  is_losing = has_path_left(last, down) and drops(flows.size - 1, before, after)
  count_losing(flows[..flows.size - 1], down, before, after) + if is_losing { 1 } else { 0 }
}

// Together, the flows whose rates drop had this much more before than after.
spec fn is_total_drop(amount: Ratio, count: Int, before: [Fraction], after: [Fraction]) -> Bool {
  amount.plus(total_of_dropping(after, count, before, after))
    == total_of_dropping(before, count, before, after)
}

// Adds up `rates` for those of the first `count` flows whose rates drop.
spec fn total_of_dropping(
  rates: [Fraction],
  count: Int,
  before: [Fraction],
  after: [Fraction],
) -> Ratio {
  if count <= 0 { return ratio.zero() }
  earlier = total_of_dropping(rates, count - 1, before, after)
  if drops(count - 1, before, after) { earlier.plus(value_at(rates, count - 1)) } else { earlier }
}

// Returns the worst first. Ties have links before groups, each in the file's order.
pub fn rows(network: Network, before: Allocation) -> List<Row> {
  proved require is_fair(network, before)
  spec failures = network.failures()
  claim result.size == failures.size
  claim every failure in failures {
    any row in result { is_row(row, network, before, failure) }
  }

  var all = parallel.map(network.failures(), failure => row_for(network, before, failure))
  all.sort_with(is_worse)
  all
}

pub fn Row.breaks_a_guarantee(self) -> Bool { @outcome is :overloads(_) or @guarantees_lost > 0 }

fn row_for(network: Network, before: Allocation, failure: Group) -> Row {
  proved require is_fair(network, before)
  claim is_row(result, network, before, failure)

  down = Set.of(failure.links)

  // An inventory may have thousands of links that no flow crosses, so this looks at no flow.
  if failure.links.all(link => network.links[link].crossings.is_empty()) {
    proof unused_links.change_nothing(network, down, before)
    proof no_flow_drops(network.flows, down, before.rates)
    outcome = Outcome.fits(Losses { losing: 0, rate_lost: Fraction.zero() })
    return Row { name: failure.name, cut_off: 0, guarantees_lost: 0, outcome }
  }

  outcome = Outcome.fits(
    losses(network, down, before, rerouting.fair_rates(network, down))
  ) catch e {
    Outcome.overloads(e.links)
  }

  Row {
    name: failure.name,
    cut_off: network.flows.count(flow => rerouting.is_cut_off(flow, down)),
    guarantees_lost: rerouting.lost_guarantees(network, down).size,
    outcome,
  }
}

// Two rates of one flow seldom share a denominator, while many of one allocation's do. So it's
// cheaper to subtract two totals than to add up the drops.
fn losses(network: Network, down: Set<Size>, before: Allocation, after: Allocation) -> Losses {
  claim result.losing == count_losing(network.flows, down, before.rates, after.rates)
  claim is_total_drop(result.rate_lost.value(), network.flows.size, before.rates, after.rates)

  var losing = 0, had = Sum.new(), kept = Sum.new()
  for at, flow in network.flows {
    invariant had.value() == total_of_dropping(before.rates, at, before.rates, after.rates)
    invariant kept.value() == total_of_dropping(after.rates, at, before.rates, after.rates)

    if after.rates[at].is_below(before.rates[at]) {
      had.add(before.rates[at])
      kept.add(after.rates[at])
      if not rerouting.is_cut_off(flow, down) { losing += 1 }
    }
  }

  Losses { losing, rate_lost: had.total().minus(kept.total()) else panic("those flows had more") }
}

fn is_worse(a: Row, b: Row) -> Bool {
  match (a.outcome, b.outcome) {
    (:overloads(_), :fits(_)) => true
    (:fits(_), :overloads(_)) => false
    (:fits(first), :fits(second)) if a.guarantees_lost == b.guarantees_lost =>
      second.rate_lost.is_below(first.rate_lost)
    else => a.guarantees_lost > b.guarantees_lost
  }
}

proof fn no_flow_drops(flows: [Flow], down: Set<Size>, rates: [Fraction]) {
  claim count_losing(flows, down, rates, rates) == 0
  claim total_of_dropping(rates, flows.size, rates, rates) == ratio.zero()

  if flows.size > 0 { no_flow_drops(flows[..flows.size - 1], down, rates) }
}
