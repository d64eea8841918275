// Fair rates and their bottlenecks. The filling module proposes a level for each flow, and nothing
// leaves here until a proved check has accepted them.
import ./filling
import ./fraction { Fraction }
import ./loads { Overload, load }
import ./network { Link, Network, crosses }
import ./proofs/ratio

pub data Allocation {
  levels: List<Fraction>,  // for each flow, what it gets above its starting rate per unit of weight
  rates: List<Fraction>,  // for each flow
  bottlenecks: List<List<Size>>,  // for each flow, the links that hold it back
  loads: List<Fraction>,  // for each link
}

pub data Overloaded { links: List<Overload> }

pub spec fn is_full(link: Link, rates: [Fraction]) -> Bool {
  load(link.crossings, rates) == link.capacity.value()
}

// The flow crosses the link, and no flow that does has a higher level.
pub spec fn leads(flow: Int, link: Link, levels: [Fraction]) -> Bool {
  crosses(flow, link.crossings) and every crossing in link.crossings {
    0 <= flow < levels.size
      and crossing.flow < levels.size
      and levels[crossing.flow].value().at_most(levels[flow].value())
  }
}

// These are positions in a list of this size, in order and without repeats.
pub spec fn is_in_order(positions: [Size], size: Int) -> Bool {
  every j, position in positions {
    position < size and every i in 0..j { positions[i] < position }
  }
}

pub spec fn is_fair(network: Network, allocation: Allocation) -> Bool {
  Allocation { levels, rates, bottlenecks, .. } = allocation
  if levels.size != network.flows.size or rates.size != levels.size { return false }
  if bottlenecks.size != levels.size or allocation.loads.size != network.links.size { return false }

  // These count in full, even where a flow leaves part of its guarantee idle.
  guarantees_fit = every link in network.links { not loads.is_overloaded(network, link) }

  links_fit = every at, link in network.links {
    load(link.crossings, rates).at_most(link.capacity.value())
      and allocation.loads[at].value() == load(link.crossings, rates)
  }

  rates_follow_levels = every at, flow in network.flows {
    rates[at].value() == flow.rate_at_level(levels[at].value())
      and rates[at].value().at_most(flow.demand.value())
  }

  shortfalls_are_explained = every at, flow in network.flows {
    rates[at].value().below(flow.demand.value()) == (bottlenecks[at].size > 0)
  }

  bottlenecks_are_real = every flow, named in bottlenecks {
    every at in named {
      at < network.links.size
        and is_full(network.links[at], rates)
        and leads(flow, network.links[at], levels)
    }
  }

  ties_are_all_named = every flow, named in bottlenecks {
    is_in_order(named, network.links.size) and every at, link in network.links {
      if named.size > 0 and is_full(link, rates) and leads(flow, link, levels) { named.has(at) }
    }
  }

  guarantees_fit
    and links_fit
    and rates_follow_levels
    and shortfalls_are_explained
    and bottlenecks_are_real
    and ties_are_all_named
}

pub fn allocate(network: Network) -> Allocation {
  claim fails == network.links.any(link => loads.is_overloaded(network, link))
  claim if fails Overloaded(overloaded) { loads.lists_overloads(network, overloaded.links) }
  claim if succeeds { is_fair(network, result) }

  overloads = loads.find_overloads(network)
  if not overloads.is_empty() { fail Overloaded { links: overloads } }
  accept(network, filling.levels(network)) else panic("progressive filling gives fair levels")
}

// Works out the rates and bottlenecks that these levels mean. Returns none unless they're fair.
fn accept(network: Network, take levels: List<Fraction>) -> Allocation? {
  proved require every link in network.links { not loads.is_overloaded(network, link) }
  claim if result is some(allocation) { is_fair(network, allocation) }

  if levels.size != network.flows.size { return none }
  rates = rates_at(network, levels)
  carried = try loads_that_fit(network, rates)
  bottlenecks = try explain_shortfalls(network, rates, full_links_led(network, levels, carried))
  Allocation { levels, rates, bottlenecks, loads: carried }
}

fn rates_at(network: Network, levels: [Fraction]) -> List<Fraction> {
  require levels.size == network.flows.size
  claim result.size == levels.size
  claim every at, flow in network.flows {
    result[at].value() == flow.rate_at_level(levels[at].value())
  }

  var rates = List<Fraction>()
  for at, flow in network.flows { rates.push(flow.rate_at(levels[at])) }
  rates
}

// Returns none if a link would carry more than its capacity.
fn loads_that_fit(network: Network, rates: [Fraction]) -> List<Fraction>? {
  claim if result is some(carried) {
    carried.size == network.links.size and every at, link in network.links {
      carried[at].value() == load(link.crossings, rates)
        and carried[at].value().at_most(link.capacity.value())
    }
  }

  var carried = List<Fraction>()
  for link in network.links {
    total = loads.carried(link, rates)
    if link.capacity.is_below(total) { return none }
    carried.push(total)
  }

  carried
}

// Keeps the links in `led` for each flow that is short of its demand. Returns none if such a flow
// has no link to blame, or if a flow is above its demand.
fn explain_shortfalls(network: Network, rates: [Fraction], led: [List<Size>]) -> List<List<Size>>? {
  require rates.size == network.flows.size, led.size == network.flows.size
  claim if result is some(bottlenecks) {
    bottlenecks.size == led.size and every at, flow in network.flows {
      rates[at].value().at_most(flow.demand.value())
        and rates[at].value().below(flow.demand.value()) == (bottlenecks[at].size > 0)
        and (bottlenecks[at].size == 0 or bottlenecks[at] == led[at])
    }
  }

  var bottlenecks = List<List<Size>>()
  for at, flow in network.flows {
    versus_demand = rates[at].compare(flow.demand)
    if versus_demand > 0 or (versus_demand < 0 and led[at].is_empty()) { return none }
    bottlenecks.push(if versus_demand < 0 { led[at] } else { [] })
  }

  bottlenecks
}

// Returns, for each flow, the full links on which no other flow has a higher level.
fn full_links_led(network: Network, levels: [Fraction], carried: [Fraction]) -> List<List<Size>> {
  require levels.size == network.flows.size, carried.size == network.links.size
  claim result.size == levels.size
  claim every named in result { is_in_order(named, network.links.size) }
  claim every flow, named in result {
    every at, link in network.links {
      named.has(at) == (carried[at].value() == link.capacity.value() and leads(flow, link, levels))
    }
  }

  var led = List.filled(levels.size, List<Size>())
  for at, link in network.links {
    invariant led.size == levels.size and every named in led { is_in_order(named, at) }
    invariant every flow, named in led {
      every seen in 0..at {
        named.has(seen)
          == (carried[seen].value() == network.links[seen].capacity.value()
            and leads(flow, network.links[seen], levels))
      }
    }

    if carried[at] == link.capacity { name_link(edit led, at, leaders(link, levels)) }
  }

  led
}

// Adds the link to the end of each of these flows' lists, once.
fn name_link(edit led: List<List<Size>>, link: Size, flows: [Size]) {
  proved require every named in led { is_in_order(named, link) }
  claim led.size == old led.size
  claim every flow, named in led {
    named == if flows.has(flow) { (old led)[flow] + [link] } else { (old led)[flow] }
  }

  for flow in flows {
    if led[flow].last() != link { led[flow].push(link) }
  }
}

// Returns the flows on this link that have the highest level, once for each of their crossings.
fn leaders(link: Link, levels: [Fraction]) -> List<Size> {
  claim every flow in 0..levels.size { result.has(flow) == leads(flow, link, levels) }

  var highest = Fraction.zero(), found = List<Size>()
  for at, crossing in link.crossings {
    spec seen = link.crossings[..at]

    invariant every earlier in seen {
      earlier.flow < levels.size and levels[earlier.flow].value().at_most(highest.value())
    }

    invariant if found.is_empty() { at == 0 and highest.value() == ratio.zero() }
    invariant every flow in 0..levels.size {
      found.has(flow) == (crosses(flow, seen) and levels[flow].value() == highest.value())
    }

    versus_highest = levels[crossing.flow].compare(highest)
    if versus_highest > 0 {
      highest = levels[crossing.flow]
      found.clear()
    }

    if versus_highest >= 0 { found.push(crossing.flow) }
  }

  prove if found.size > 0 {
    found.has(found[0])
      and crosses(found[0], link.crossings)
      and levels[found[0]].value() == highest.value()
  }

  found
}
