// What links carry at given rates, and which of them can't even carry the guarantees.
import ./fraction { Fraction, Sum }
import ./network { Crossing, Link, Network }
import ./proofs/ratio { Ratio }
import ./proofs/totals

pub spec fn value_at(numbers: [Fraction], at: Int) -> Ratio {
  if 0 <= at < numbers.size { numbers[at].value() } else { ratio.zero() }
}

// The sum, over these crossings, of the part that crosses times the flow's rate.
pub spec fn load(crossings: [Crossing], rates: [Fraction]) -> Ratio {
  totals.total(crossings, flow => value_at(rates, flow))
}

pub proof fn load_rises_with_rates(crossings: [Crossing], low: [Fraction], high: [Fraction]) {
  require every crossing in crossings {
    value_at(low, crossing.flow).at_most(value_at(high, crossing.flow))
  }

  claim load(crossings, low).at_most(load(crossings, high))
  claim load(crossings, low).below(load(crossings, high))
    == crossings.any(crossing => value_at(low, crossing.flow).below(value_at(high, crossing.flow)))

  totals.keep_order(crossings, flow => value_at(low, flow), flow => value_at(high, flow))
}

pub fn carried(link: Link, rates: [Fraction]) -> Fraction {
  claim result.value() == load(link.crossings, rates)

  var sum = Sum.new()
  for at, crossing in link.crossings {
    invariant sum.value() == load(link.crossings[..at], rates)

    sum.add(crossing.part.times(rates[crossing.flow]))
  }

  sum.total()
}

pub fn on_each_link(network: Network, rates: [Fraction]) -> List<Fraction> {
  claim result.size == network.links.size
  claim every at, link in network.links { result[at].value() == load(link.crossings, rates) }

  network.links.map(link => carried(link, rates))
}

pub data Overload { link: Size, guaranteed: Fraction }

pub spec fn guaranteed_load(network: Network, link: Link) -> Ratio {
  load(link.crossings, network.flows.map(flow => flow.minimum))
}

// The capacity that the link's guarantees need.
pub fn needed(network: Network, link: Link) -> Fraction {
  claim result.value() == guaranteed_load(network, link)

  carried(link, network.minimums())
}

pub spec fn is_overloaded(network: Network, link: Link) -> Bool {
  link.capacity.value().below(guaranteed_load(network, link))
}

pub spec fn lists_overloads(network: Network, overloads: [Overload]) -> Bool {
  is_complete = every at, link in network.links {
    is_overloaded(network, link) == overloads.any(overload => overload.link == at)
  }

  is_complete and every overload in overloads {
    overload.link < network.links.size
      and overload.guaranteed.value() == guaranteed_load(network, network.links[overload.link])
  }
}

pub fn find_overloads(network: Network) -> List<Overload> {
  claim lists_overloads(network, result)

  overloads_given(network, on_each_link(network, network.minimums()))
}

// `needs` has what the guarantees put on each link. Returns the links that can't carry that.
pub fn overloads_given(network: Network, needs: [Fraction]) -> List<Overload> {
  require needs.size == network.links.size
  claim every at, link in network.links {
    link.capacity.value().below(needs[at].value()) == result.any(overload => overload.link == at)
  }

  claim every overload in result {
    overload.link < needs.size and overload.guaranteed.value() == needs[overload.link].value()
  }

  var overloads = List<Overload>()
  for at, link in network.links {
    guaranteed = needs[at]
    if link.capacity.is_below(guaranteed) { overloads.push(Overload { link: at, guaranteed }) }
  }

  overloads
}
