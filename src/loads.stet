// What links carry at given rates, and which of them can't even carry the guarantees.
import ./fraction { Fraction }
import ./network { Crossing, Link, Network }
import ./ratio { Ratio }

// The sum, over these crossings, of the part that crosses times the flow's rate.
pub spec fn load(crossings: [Crossing], rates: [Fraction]) -> Ratio {
  last = crossings.last() else return ratio.zero()
  rate = if last.flow < rates.size { rates[last.flow].value() } else { ratio.zero() }
  load(crossings[..crossings.size - 1], rates).plus(last.part.value().times(rate))
}

pub fn carried(link: Link, rates: [Fraction]) -> Fraction {
  claim result.value() == load(link.crossings, rates)

  var total = Fraction.zero()
  for at, crossing in link.crossings {
    invariant total.value() == load(link.crossings[..at], rates)

    total = total.plus(crossing.part.times(rates[crossing.flow]))
  }

  total
}

pub data Overload { link: Size, guaranteed: Fraction }

pub spec fn guaranteed_load(network: Network, link: Link) -> Ratio {
  load(link.crossings, network.flows.map(flow => flow.minimum))
}

pub spec fn is_overloaded(network: Network, link: Link) -> Bool {
  link.capacity.value().below(guaranteed_load(network, link))
}

pub spec fn lists_overloads(network: Network, overloads: [Overload]) -> Bool {
  is_complete = every at, link in network.links {
    is_overloaded(network, link) == overloads.any(overload => overload.link == at)
  }

  is_complete and every overload in overloads {
    overload.link < network.links.size
      and overload.guaranteed.value() == guaranteed_load(network, network.links[overload.link])
  }
}

pub fn find_overloads(network: Network) -> List<Overload> {
  claim lists_overloads(network, result)

  minimums = network.minimums()
  var overloads = List<Overload>()
  for at, link in network.links {
    guaranteed = carried(link, minimums)
    if link.capacity.is_below(guaranteed) { overloads.push(Overload { link: at, guaranteed }) }
  }

  overloads
}
