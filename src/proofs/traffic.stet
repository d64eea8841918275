// The other claims are about a link's crossings. These lemmas say what those mean in terms of the
// flows' paths, as the file gives them. Nothing here runs.
import ../fraction { Fraction }
import ../loads { load, value_at }
import ../network { Crossing, Flow, Network, Path, crosses, crossing_part, part_on, times_listed }
import ./ratio { Ratio }
import ./totals { total }

// The sum, over these flows, of the part that their paths send over the link times their rate.
pub spec fn on_link(flows: [Flow], link: Int, rates: [Fraction]) -> Ratio {
  last = flows.last() else return ratio.zero()
  earlier = flows[..flows.size - 1]
  on_link(earlier, link, rates).plus(part_on(last.paths, link).times(value_at(rates, earlier.size)))
}

pub spec fn uses_link(paths: [Path], link: Int) -> Bool {
  any path in paths {
    path.fraction.value() != ratio.zero() and path.links.any(listed => listed == link)
  }
}

pub proof fn load_is_what_paths_send(network: Network, link: Size, rates: [Fraction]) {
  require link < network.links.size
  claim load(network.links[link].crossings, rates) == on_link(network.flows, link, rates)

  count = network.flows.size
  first_flows_add_up(network, link, rates, count)
  totals.are_equal(
    network.links[link].crossings,
    flow => value_at(rates, flow),
    flow => rate_if(rates, flow, flow < count),
  )
}

pub proof fn crossing_is_using(network: Network, link: Size, flow: Size) {
  require link < network.links.size, flow < network.flows.size
  claim crosses(flow, network.links[link].crossings) == uses_link(network.flows[flow].paths, link)

  crossings_have_a_part(network.links[link].crossings, flow)
  paths_have_a_part(network.flows[flow].paths, link)
}

spec fn rate_if(rates: [Fraction], flow: Int, counts: Bool) -> Ratio {
  if counts { value_at(rates, flow) } else { ratio.zero() }
}

proof fn first_flows_add_up(network: Network, link: Size, rates: [Fraction], count: Int) {
  require link < network.links.size, 0 <= count <= network.flows.size
  claim total(network.links[link].crossings, flow => rate_if(rates, flow, flow < count))
    == on_link(network.flows[..count], link, rates)

  crossings = network.links[link].crossings
  if count == 0 {
    no_flows_add_nothing(crossings, rates, count)
  } else {
    last = count - 1
    first_flows_add_up(network, link, rates, last)
    one_flow_adds_its_part(crossings, rates, last)
    totals.add_up(
      crossings,
      flow => rate_if(rates, flow, flow < count),
      flow => rate_if(rates, flow, flow < last),
      flow => rate_if(rates, flow, flow == last),
    )
  }
}

proof fn no_flows_add_nothing(crossings: [Crossing], rates: [Fraction], count: Int) {
  require count == 0
  claim total(crossings, flow => rate_if(rates, flow, flow < count)) == ratio.zero()

  if crossings.last() is some(last) {
    no_flows_add_nothing(crossings[..crossings.size - 1], rates, count)
    ratio.laws_of_zero(last.part.value())
  }
}

proof fn one_flow_adds_its_part(crossings: [Crossing], rates: [Fraction], only: Int) {
  claim total(crossings, flow => rate_if(rates, flow, flow == only))
    == crossing_part(crossings, only).times(value_at(rates, only))

  rate = value_at(rates, only)
  if crossings.last() is some(last) {
    rest = crossings[..crossings.size - 1]
    one_flow_adds_its_part(rest, rates, only)
    ratio.laws_of_zero(last.part.value())
    ratio.products_distribute(rate, crossing_part(rest, only), last.part.value())
  }
}

proof fn crossings_have_a_part(crossings: [Crossing], flow: Int) {
  claim (crossing_part(crossings, flow) != ratio.zero()) == crosses(flow, crossings)

  if crossings.last() is some(last) {
    rest = crossings[..crossings.size - 1]
    crossings_have_a_part(rest, flow)
    ratio.adding_never_lowers(crossing_part(rest, flow), last.part.value())
  }
}

proof fn paths_have_a_part(paths: [Path], link: Int) {
  claim (part_on(paths, link) != ratio.zero()) == uses_link(paths, link)

  if paths.last() is some(last) {
    rest = paths[..paths.size - 1]
    paths_have_a_part(rest, link)
    listed_links_have_a_part(last.fraction, last.links, link)
  }
}

proof fn listed_links_have_a_part(fraction: Fraction, links: [Size], link: Int) {
  claim (times_listed(fraction, links, link) != ratio.zero())
    == (fraction.value() != ratio.zero() and links.any(listed => listed == link))

  if links.size > 0 {
    rest = links[..links.size - 1]
    listed_links_have_a_part(fraction, rest, link)
    ratio.adding_never_lowers(times_listed(fraction, rest, link), fraction.value())
  }
}
