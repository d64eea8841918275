// How fair rates depend on one link's capacity. Nothing here runs.
//
// Two fair allocations, for two capacities, agree on every flow that stops below some level. The
// flow that stops there in only one of them is held back by that link, since any other link would
// have no room for it in the second allocation either.
import ../allocation { Allocation, is_fair, is_full, leads }
import ../loads { load, value_at }
import ../network { Link, Network, crosses }
import ./ratio { Ratio }
import ./totals

// A network with some capacity on one link, and rates for it.
pub spec data Trial { network: Network, fair: Allocation }

// The trial differs from `network` in at most this link's capacity, and its rates are fair.
pub spec fn Trial.is_of(self, network: Network, link: Int) -> Bool {
  0 <= link < network.links.size
    and identical(@network.flows, network.flows)
    and @network.links.size == network.links.size
    and (every at, original in network.links {
      identical(@network.links[at].crossings, original.crossings)
        and (at == link or @capacity(at) == original.capacity.value())
    })
    and is_fair(@network, @fair)
}

pub spec fn Trial.capacity(self, link: Int) -> Ratio {
  if 0 <= link < @network.links.size { @network.links[link].capacity.value() } else { ratio.zero() }
}

pub spec fn Trial.level(self, flow: Int) -> Ratio { value_at(@fair.levels, flow) }

pub spec fn Trial.rate(self, flow: Int) -> Ratio { value_at(@fair.rates, flow) }

pub spec fn Trial.is_held_by(self, flow: Int, link: Int) -> Bool {
  0 <= flow < @fair.bottlenecks.size and @fair.bottlenecks[flow].any(named => named == link)
}

// What a link carries at the moment when the flows that still rise have reached `level`.
pub spec fn Trial.load_by(self, link: Link, level: Ratio) -> Ratio {
  totals.total(link.crossings, flow => @rate_by(flow, level))
}

pub spec fn Trial.rate_by(self, flow: Int, level: Ratio) -> Ratio {
  if not (0 <= flow < @network.flows.size) { return ratio.zero() }
  @network.flows[flow].rate_at_level(lesser(@level(flow), level))
}

spec fn lesser(a: Ratio, b: Ratio) -> Ratio {
  if a.below(b) { a } else { b }
}

// Each flow that stops below `level` in either trial stops at the same level in both.
pub spec fn agree_below(a: Trial, b: Trial, level: Ratio) -> Bool {
  every flow in 0..a.network.flows.size {
    a.level(flow) == b.level(flow)
      or (level.at_most(a.level(flow)) and level.at_most(b.level(flow)))
  }
}

// Of the first `count` flows, the one that stops soonest among those whose levels differ.
pub spec fn first_to_differ(a: Trial, b: Trial, count: Int) -> Int? {
  claim if result is some(first) { 0 <= first < count and a.level(first) != b.level(first) }
  claim every flow in 0..count {
    a.level(flow) == b.level(flow)
      or (result is some(first) and stop(a, b, first).at_most(stop(a, b, flow)))
  }

  if count <= 0 { return none }
  last = count - 1
  earlier = first_to_differ(a, b, last)
  if a.level(last) == b.level(last) { return earlier }
  if earlier is some(first) and stop(a, b, first).at_most(stop(a, b, last)) {
    earlier
  } else {
    last
  }
}

spec fn stop(a: Trial, b: Trial, flow: Int) -> Ratio { lesser(a.level(flow), b.level(flow)) }

// A flow's rate by some level is at most its final rate, and equal once it has stopped.
pub proof fn load_by_is_at_most_final(trial: Trial, at: Int, level: Ratio) {
  require is_fair(trial.network, trial.fair), 0 <= at < trial.network.links.size

  link = trial.network.links[at]
  claim trial.load_by(link, level).at_most(load(link.crossings, trial.fair.rates))

  prove every crossing in link.crossings {
    trial.rate_by(crossing.flow, level).at_most(trial.rate(crossing.flow))
  } by {
    flow = crossing.flow
    trial.network.flows[flow].rate_rises(trial.level(flow), lesser(trial.level(flow), level))
  }

  totals.keep_order(
    link.crossings,
    flow => trial.rate_by(flow, level),
    flow => value_at(trial.fair.rates, flow),
  )
}

// A link's load goes on rising for as long as one of its flows does.
pub proof fn load_by_rises(trial: Trial, link: Link, low: Ratio, high: Ratio) {
  require every crossing in link.crossings { crossing.flow < trial.network.flows.size }
  require low.at_most(high)
  claim trial.load_by(link, low).at_most(trial.load_by(link, high))
  claim if low.below(high)
      and link.crossings.any(crossing => low.below(trial.level(crossing.flow))) {
    trial.load_by(link, low).below(trial.load_by(link, high))
  }

  prove every crossing in link.crossings {
    trial.rate_by(crossing.flow, low).at_most(trial.rate_by(crossing.flow, high))
      and if low.below(high) and low.below(trial.level(crossing.flow)) {
        trial.rate_by(crossing.flow, low).below(trial.rate_by(crossing.flow, high))
      }
  } by {
    stops = trial.level(crossing.flow)
    trial.network.flows[crossing.flow].rate_rises(lesser(stops, low), lesser(stops, high))
  }

  totals.keep_order(
    link.crossings,
    flow => trial.rate_by(flow, low),
    flow => trial.rate_by(flow, high),
  )
}

// A flow's bottleneck in `a` is exactly filled by what `b` has put on it by that flow's level.
pub proof fn bottleneck_fills_in_both(
  network: Network,
  link: Int,
  a: Trial,
  b: Trial,
  flow: Int,
  at: Int,
) {
  require a.is_of(network, link), b.is_of(network, link)
  require a.is_held_by(flow, at), agree_below(a, b, a.level(flow))
  claim 0 <= at < network.links.size and leads(flow, network.links[at], a.fair.levels)
  claim b.load_by(network.links[at], a.level(flow)) == a.capacity(at)

  prove 0 <= at < network.links.size
    and is_full(a.network.links[at], a.fair.rates)
    and leads(flow, a.network.links[at], a.fair.levels)

  crossings = network.links[at].crossings
  level = a.level(flow)

  totals.are_equal(
    crossings,
    other => b.rate_by(other, level),
    other => value_at(a.fair.rates, other),
  )
}

pub proof fn rates_follow_levels(network: Network, link: Int, a: Trial, b: Trial, flow: Int) {
  require a.is_of(network, link), b.is_of(network, link), 0 <= flow < network.flows.size
  claim a.rate(flow).below(b.rate(flow)) == a.level(flow).below(b.level(flow))
  claim (a.rate(flow) == b.rate(flow)) == (a.level(flow) == b.level(flow))

  network.flows[flow].rate_rises(a.level(flow), b.level(flow))
}

// If `flow` is the first to differ, and stops sooner in `a`, it's the link that stops it.
pub proof fn only_the_link_differs(network: Network, link: Int, a: Trial, b: Trial, flow: Int) {
  require a.is_of(network, link), b.is_of(network, link), 0 <= flow < network.flows.size
  require a.level(flow).below(b.level(flow)), agree_below(a, b, a.level(flow))
  claim a.is_held_by(flow, link)
  claim a.capacity(link).below(load(network.links[link].crossings, b.fair.rates))

  rates_follow_levels(network, link, a, b, flow)
  at = a.fair.bottlenecks[flow][0]
  bottleneck_fills_in_both(network, link, a, b, flow, at)
  load_by_rises(b, network.links[at], a.level(flow), b.level(flow))
  load_by_is_at_most_final(b, at, b.level(flow))
  prove a.capacity(at).below(load(network.links[at].crossings, b.fair.rates))
  prove a.capacity(at).below(b.capacity(at))
}

// If the link's own flows get the same in both trials, so does every flow.
pub proof fn changes_start_on_the_link(network: Network, link: Int, a: Trial, b: Trial) {
  require a.is_of(network, link), b.is_of(network, link)
  require every crossing in network.links[link].crossings {
    a.rate(crossing.flow) == b.rate(crossing.flow)
  }

  claim every flow in 0..network.flows.size { a.rate(flow) == b.rate(flow) }

  if first_to_differ(a, b, network.flows.size) is some(first) {
    rates_follow_levels(network, link, a, b, first)
    if a.level(first).below(b.level(first)) {
      only_the_link_differs(network, link, a, b, first)
    } else {
      only_the_link_differs(network, link, b, a, first)
    }
  }
}
