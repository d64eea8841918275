// What a fair allocation means to the people who rely on it. These are stated without levels or
// named bottlenecks where they can be, so that a slip in `is_fair` would show up here.
import ../allocation { Allocation, is_fair, is_full }
import ../fraction { Fraction }
import ../loads { load }
import ../network { Network }
import ../policing { Settings }
import ../rerouting
import ../steps
import ../takeover
import ./ratio
import ./totals
import ./traffic
import ./trials { Trial }

pub proof fn paths_overfill_no_link(network: Network, fair: Allocation, link: Size) {
  require is_fair(network, fair), link < network.links.size

  sent = traffic.on_link(network.flows, link, fair.rates)
  claim sent.at_most(network.links[link].capacity.value()) and sent == fair.loads[link].value()

  traffic.load_is_what_paths_send(network, link, fair.rates)
}

pub proof fn a_bottleneck_is_a_full_link_on_a_path(
  network: Network,
  fair: Allocation,
  flow: Size,
  link: Size,
) {
  require is_fair(network, fair), flow < network.flows.size, fair.bottlenecks[flow].has(link)
  claim traffic.uses_link(network.flows[flow].paths, link)
  claim traffic.on_link(network.flows, link, fair.rates) == network.links[link].capacity.value()

  traffic.crossing_is_using(network, link, flow)
  traffic.load_is_what_paths_send(network, link, fair.rates)
}

pub proof fn no_guarantee_is_cut(network: Network, fair: Allocation, flow: Size) {
  require is_fair(network, fair), flow < network.flows.size

  (terms, rate) = (network.flows[flow], fair.rates[flow].value())
  claim terms.minimum.value().at_most(rate) or rate == terms.demand.value()
  claim rate.at_most(terms.demand.value())

  ratio.adding_never_lowers(terms.start(), terms.weight.value().times(fair.levels[flow].value()))
}

// Were every customer to use all of its guarantee at once, each link could still carry that.
pub proof fn no_link_with_rates_is_oversold(network: Network, fair: Allocation, link: Size) {
  require is_fair(network, fair), link < network.links.size

  minimums = network.flows.map(flow => flow.minimum)
  claim traffic.on_link(network.flows, link, minimums).at_most(network.links[link].capacity.value())

  traffic.load_is_what_paths_send(network, link, minimums)
}

pub proof fn a_short_flow_crosses_a_full_link(network: Network, fair: Allocation, flow: Size) {
  require is_fair(network, fair), flow < network.flows.size
  require fair.rates[flow].value().below(network.flows[flow].demand.value())
  claim any link in network.links {
    is_full(link, fair.rates) and link.crossings.any(crossing => crossing.flow == flow)
  }

  prove is_full(network.links[fair.bottlenecks[flow][0]], fair.rates)
}

// Max-min fairness: any other rates that fit the links, and give a short flow more, take it from a
// flow that was no better off.
pub proof fn more_costs_a_flow_no_better_off(
  network: Network,
  fair: Allocation,
  other_rates: [Fraction],
  flow: Size,
) {
  require is_fair(network, fair), flow < network.flows.size, other_rates.size == network.flows.size
  require every link in network.links {
    load(link.crossings, other_rates).at_most(link.capacity.value())
  }

  require fair.rates[flow].value().below(network.flows[flow].demand.value())
  require fair.rates[flow].value().below(other_rates[flow].value())
  claim any loser in 0..network.flows.size {
    other_rates[loser].value().below(fair.rates[loser].value())
      and fair.levels[loser].value().at_most(fair.levels[flow].value())
  }

  // The flow's bottleneck is full, so its load can't rise. It would if nobody on it got less.
  link = network.links[fair.bottlenecks[flow][0]]
  prove is_full(link, fair.rates) and allocation.leads(flow, link, fair.levels)

  // The other rates fit this link too.
  prove not load(link.crossings, fair.rates).below(load(link.crossings, other_rates))
  if every crossing in link.crossings {
    fair.rates[crossing.flow].value().at_most(other_rates[crossing.flow].value())
  } {
    loads.load_rises_with_rates(link.crossings, fair.rates, other_rates)
  }
}

// The rules leave no choice, so rates that pass the check are the only ones that could.
pub proof fn fair_rates_are_unique(network: Network, one: Allocation, other: Allocation) {
  require is_fair(network, one), is_fair(network, other)
  claim every flow in 0..network.flows.size { one.rates[flow].value() == other.rates[flow].value() }

  if network.links.size > 0 {
    (a, b) = (Trial { network, fair: one }, Trial { network, fair: other })
    if trials.first_to_differ(a, b, network.flows.size) is some(flow) {
      if a.level(flow).below(b.level(flow)) {
        trials.only_the_link_differs(network, 0, a, b, flow)
      } else {
        trials.only_the_link_differs(network, 0, b, a, flow)
      }
    }
  }
}

// A planner who buys the takeover capacity loses nothing to one who buys more, and couldn't have
// bought less. This is stated without trials, so that a slip in `Trial.is_of` would show up here.
pub proof fn the_takeover_capacity_is_worth_buying(
  network: Network,
  link: Size,
  point: Fraction,
  other: Fraction,
  at_point: Allocation,
  at_other: Allocation,
) {
  require link < network.links.size, takeover.is_takeover_point(network, link, point.value())
  require is_fair(network.with_capacity(link, point), at_point)
  require is_fair(network.with_capacity(link, other), at_other)
  claim if other.value().below(point.value()) {
    any flow in 0..network.flows.size {
      at_other.rates[flow].value().below(at_point.rates[flow].value())
    }
  } else {
    every flow in 0..network.flows.size {
      at_other.rates[flow].value() == at_point.rates[flow].value()
    }
  }

  prove Trial { network: network.with_capacity(link, point), fair: at_point }.is_of(network, link)
  prove Trial { network: network.with_capacity(link, other), fair: at_other }.is_of(network, link)
}

// Nor does buying just that much leave the link unable to carry its guarantees.
pub proof fn the_takeover_capacity_cuts_no_guarantee(
  network: Network,
  link: Size,
  point: Fraction,
) {
  require link < network.links.size, takeover.is_takeover_point(network, link, point.value())

  bought = network.with_capacity(link, point)
  claim not loads.is_overloaded(bought, bought.links[link])
}

// Whatever is rerouted, nothing is left on a link that is down.
pub proof fn a_down_link_carries_nothing(
  network: Network,
  down: Set<Size>,
  after: Allocation,
  link: Size,
) {
  require rerouting.is_fair_after(network, down, after), link < network.links.size, down.has(link)
  claim after.loads[link].value() == ratio.zero()

  prove every rerouted: Network {
    if rerouting.is_rerouted(rerouted, network, down) and is_fair(rerouted, after) {
      after.loads[link].value() == ratio.zero()
    }
  } by {
    crossings = rerouted.links[link].crossings
    prove every crossing in crossings { after.rates[crossing.flow].value() == ratio.zero() } by {
      traffic.crossing_is_using(rerouted, link, crossing.flow)
    }

    totals.of_zeros(crossings, flow => loads.value_at(after.rates, flow))
  }
}

// After a failure, a customer gets its minimum or its demand, or else its guarantee counts as lost.
pub proof fn no_guarantee_is_lost_silently(
  network: Network,
  down: Set<Size>,
  after: Allocation,
  flow: Size,
) {
  require rerouting.is_fair_after(network, down, after), flow < network.flows.size

  (terms, rate) = (network.flows[flow], after.rates[flow].value())
  claim terms.minimum.value().at_most(rate)
    or rate == terms.demand.value()
    or rerouting.lost_guarantees(network, down).has(flow)
  claim if not rerouting.has_path_left(terms, down) { rate == ratio.zero() }

  ratio.adding_never_lowers(terms.start(), terms.weight.value().times(after.levels[flow].value()))
}

// With every flow sending at its setting, the paths put just the load that's shown on each link.
pub proof fn settings_overfill_no_link(
  network: Network,
  step: Fraction,
  settings: Settings,
  link: Size,
) {
  require policing.are_safe(network, step, settings), link < network.links.size

  sent = traffic.on_link(network.flows, link, settings.rates)
  claim sent.at_most(network.links[link].capacity.value()) and sent == settings.loads[link].value()

  traffic.load_is_what_paths_send(network, link, settings.rates)
}

// The idle part of a guarantee may still be cut, which is what `policing.cuts_guarantee` asks.
pub proof fn settings_cover_minimum_or_demand(
  network: Network,
  step: Fraction,
  settings: Settings,
  flow: Size,
) {
  require policing.are_safe(network, step, settings), flow < network.flows.size

  (terms, rate) = (network.flows[flow], steps.worth(settings.counts[flow].value(), step))
  claim terms.minimum.value().at_most(rate) or terms.demand.value().at_most(rate)
}

// With one step fewer, any setting would hold its flow below its demand.
pub proof fn settings_waste_no_step(
  network: Network,
  step: Fraction,
  settings: Settings,
  flow: Size,
) {
  require policing.are_safe(network, step, settings), flow < network.flows.size

  (count, demand) = (settings.counts[flow].value(), network.flows[flow].demand.value())
  claim count == 0 or steps.worth(count - 1, step).below(demand)

  if count > 0 { steps.last_is_needed(count, step, demand) }
}
