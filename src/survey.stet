// What it would cost if each link, or each group, failed alone.
import parallel
import ./allocation { Allocation, allocate }
import ./fraction { Fraction, Sum }
import ./loads { Overload }
import ./network { Group, Network }
import ./rerouting

pub data Row { name: Text, cut_off: Int, guarantees_lost: Int, outcome: Outcome }

// If the rerouted guarantees overload a link, there are no rates to compare.
pub type Outcome = fits(Losses) | overloads(List<Overload>)

// The flows that are cut off count toward `rate_lost`, but not toward `losing`.
pub data Losses { losing: Int, rate_lost: Fraction }

// Returns the worst first. Ties have links before groups, each in the file's order.
pub fn rows(network: Network, before: Allocation) -> List<Row> {
  var all = parallel.map(network.failures(), failure => row_for(network, before, failure))
  all.sort_with(is_worse)
  all
}

pub fn Row.breaks_a_guarantee(self) -> Bool { @outcome is :overloads(_) or @guarantees_lost > 0 }

fn row_for(network: Network, before: Allocation, failure: Group) -> Row {
  down = Set.of(failure.links)
  outcome = Outcome.fits(
    losses(network, down, before, allocate(rerouting.reroute(network, down)))
  ) catch e {
    Outcome.overloads(e.links)
  }

  Row {
    name: failure.name,
    cut_off: network.flows.count(flow => rerouting.is_cut_off(flow, down)),
    guarantees_lost: rerouting.lost_guarantees(network, down).size,
    outcome,
  }
}

// Two rates of one flow seldom share a denominator, while many of one allocation's do. So it's
// cheaper to subtract two totals than to add up the drops.
fn losses(network: Network, down: Set<Size>, before: Allocation, after: Allocation) -> Losses {
  var losing = 0, had = Sum.new(), kept = Sum.new()
  for at, flow in network.flows {
    if after.rates[at].is_below(before.rates[at]) {
      had.add(before.rates[at])
      kept.add(after.rates[at])
      if not rerouting.is_cut_off(flow, down) { losing += 1 }
    }
  }

  Losses { losing, rate_lost: had.total().minus(kept.total()) else panic("those flows had more") }
}

fn is_worse(a: Row, b: Row) -> Bool {
  match (a.outcome, b.outcome) {
    (:overloads(_), :fits(_)) => true
    (:fits(_), :overloads(_)) => false
    (:fits(first), :fits(second)) if a.guarantees_lost == b.guarantees_lost =>
      second.rate_lost.is_below(first.rate_lost)
    else => a.guarantees_lost > b.guarantees_lost
  }
}
