// How far it pays to raise one link's capacity.
//
// Filling goes the same way, whatever a link's capacity, until that link is full. So one run with
// the link unlimited covers every capacity: the link stops holding a flow back once it can carry
// what it had on it, in that run, when the flow froze.
import ./allocation
import ./fraction { Fraction }
import ./loads
import ./network { Link, Network }
import ./ratio { Ratio }

// From `capacity` up, the flow gains nothing more. It's then held back by `next_bottlenecks`, or
// satisfied if there are none.
pub data Handover { flow: Size, capacity: Fraction, next_bottlenecks: List<Size> }

// Beyond `capacity`, the link isn't full and no rate changes. `links` take over the last flows that
// it held back, and there are none if those flows are satisfied.
pub data Takeover { capacity: Fraction, links: List<Size> }

// Returns a handover for each flow that crosses the link, by rising capacity. Fails if the
// guarantees overload another link.
pub fn handovers(network: Network, link: Size) -> List<Handover> {
  require link < network.links.size
  claim fails
    == any at, other in network.links { at != link and loads.is_overloaded(network, other) }

  upgraded = network.links[link]
  unlimited = allocation.allocate(network.with_capacity(link, never_full(network, upgraded)))

  // For each flow, how fast it adds to the link's load as the level rises.
  var weights = Map<Size, Fraction>(), rising = Fraction.zero()
  for crossing in upgraded.crossings {
    added = crossing.part.times(network.flows[crossing.flow].weight)
    edit weight = weights.get_or_insert(crossing.flow, Fraction.zero())
    weight = weight.plus(added)
    rising = rising.plus(added)
  }

  var order = weights.entry_list()
  order.sort_with((a, b) => unlimited.levels[a.key].is_below(unlimited.levels[b.key]))

  var found = List<Handover>(), level = Fraction.zero()
  var load = loads.carried(upgraded, network.minimums())
  for entry in order {
    flow = entry.key
    rise = unlimited.levels[flow].minus(level) else panic("the flows are sorted by level")
    level = unlimited.levels[flow]
    load = load.plus(rising.times(rise))
    rising = rising.minus(entry.value) else panic("a rising flow's weight is counted")
    found.push(Handover { flow, capacity: load, next_bottlenecks: unlimited.bottlenecks[flow] })
  }

  found
}

// Returns none if no flow crosses the link.
pub fn last_of(all: [Handover]) -> Takeover? {
  capacity = (try all.last()).capacity
  var links = Set<Size>()
  for handover in all {
    if handover.capacity == capacity { links.extend(handover.next_bottlenecks) }
  }

  Takeover { capacity, links: links.keys().sorted() }
}

// Returns a capacity that the link's flows can't fill, even at their full demands.
fn never_full(network: Network, link: Link) -> Fraction {
  claim demanded_load(network, link).below(result.value())
  claim loads.guaranteed_load(network, link).below(result.value())

  demands = network.flows.map(flow => flow.demand)
  most = loads.carried(link, demands)
  proof ratio.equality_of(1, 1, 0, 1)
  proof ratio.adding_never_lowers(most.value(), ratio.of(1, 1))
  proof loads.load_rises_with_rates(
    link.crossings,
    network.flows.map(flow => flow.minimum),
    demands,
  )
  most.plus(Fraction.whole(1))
}

spec fn demanded_load(network: Network, link: Link) -> Ratio {
  loads.load(link.crossings, network.flows.map(flow => flow.demand))
}
