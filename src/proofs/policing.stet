// Why the nearest and the lowest settings are the only ones that have to be tried.
part of policing

proof fn nearest_are_alike(
  network: Network,
  fair: Allocation,
  step: Positive,
  one: Settings,
  other: Settings,
) {
  require add_up(network, step, one), are_nearest(one, fair, step)
  claim if are_nearest(other, fair, step) and are_safe(network, step, other) {
    are_safe(network, step, one)
  }

  if are_nearest(other, fair, step) and are_safe(network, step, other) {
    prove every at in 0..network.flows.size {
      one.rates[at].value() == other.rates[at].value()
    } by {
      (a, b) = (one.counts[at].value(), other.counts[at].value())
      steps.more_are_worth_more(a, b + 1, step)
      steps.more_are_worth_more(b, a + 1, step)
    }

    less_fits_too(network, step, one, other)
  }
}

proof fn lowest_keep_to_demands(network: Network, step: Positive, lowest: Settings) {
  require are_lowest(network, step, lowest)
  claim every at, flow in network.flows {
    lowest.rates[at].value().below(flow.demand.value().plus(step.value()))
  } by {
    count = lowest.counts[at].value()
    if count > 0 { steps.last_is_needed(count, step, flow.demand.value()) }
    ratio.laws_of_zero(step.value())
    ratio.adding_never_lowers(flow.demand.value(), step.value())
  }
}

proof fn lowest_are_safest(network: Network, step: Positive, lowest: Settings, other: Settings) {
  require are_lowest(network, step, lowest)
  claim if are_safe(network, step, other) { are_safe(network, step, lowest) }

  if are_safe(network, step, other) {
    prove every at in 0..network.flows.size {
      lowest.rates[at].value().at_most(other.rates[at].value())
    } by {
      (a, b) = (lowest.counts[at].value(), other.counts[at].value())
      steps.more_are_worth_more(max(a - 1, 0), b, step)
      steps.more_are_worth_more(b, a, step)
    }

    less_fits_too(network, step, lowest, other)
  }
}

proof fn less_fits_too(network: Network, step: Positive, low: Settings, high: Settings) {
  require add_up(network, step, low), are_safe(network, step, high)
  require every at in 0..network.flows.size {
    low.rates[at].value().at_most(high.rates[at].value())
  }

  claim every at, link in network.links {
    low.loads[at].value().at_most(link.capacity.value())
  } by {
    loads.load_rises_with_rates(link.crossings, low.rates, high.rates)
  }
}
