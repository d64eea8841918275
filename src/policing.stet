// Policer settings. Flows may send at their settings, so those have to keep the rules about
// capacities and guarantees, as fair rates do. The nearest steps are used if they keep them.
// Otherwise the fitting module proposes others, and nothing leaves here until a proved check has
// accepted it.
part proofs/policing

import big { Nat }
import ./allocation { Allocation, is_in_order }
import ./fitting
import ./fraction { Fraction, Positive }
import ./loads { Overload, load }
import ./network { Network }
import ./proofs/ratio
import ./steps

pub data Settings {
  counts: List<Nat>,      // for each flow, its steps
  rates: List<Fraction>,  // for each flow, what its steps are worth
  loads: List<Fraction>,  // for each link
}

// These links can't carry the guarantees once they're rounded up.
pub data TooCoarse { links: List<Overload> }

// A flow whose steps aren't the `nearest` to its fair rate.
pub data Departure { flow: Size, nearest: Nat, reason: Reason }

pub type Reason = keeps_guarantee | fits_links

// The rates are just what the steps are worth, and the loads are just what the rates give.
pub spec fn add_up(network: Network, step: Fraction, settings: Settings) -> Bool {
  Settings { counts, rates, .. } = settings
  counts.size == network.flows.size
    and rates.size == counts.size
    and settings.loads.size == network.links.size
    and (every at, count in counts { rates[at].value() == steps.worth(count.value(), step) })
    and every at, link in network.links {
      settings.loads[at].value() == load(link.crossings, rates)
    }
}

// A setting is a ceiling, so it may be its demand rounded up, which is less than a step more.
pub spec fn are_safe(network: Network, step: Fraction, settings: Settings) -> Bool {
  if not add_up(network, step, settings) { return false }

  links_fit = every at, link in network.links {
    settings.loads[at].value().at_most(link.capacity.value())
  }

  links_fit and every at, flow in network.flows {
    rate = settings.rates[at].value()
    flow.start().at_most(rate) and rate.below(flow.demand.value().plus(step.value()))
  }
}

pub spec fn are_nearest(settings: Settings, fair: Allocation, step: Fraction) -> Bool {
  settings.counts.size == fair.rates.size and every at, count in settings.counts {
    steps.are_nearest(count, fair.rates[at].value(), step)
  }
}

// A safe setting may still deny a flow the part of its guarantee that it leaves idle.
pub spec fn cuts_guarantee(network: Network, settings: Settings, flow: Int) -> Bool {
  0 <= flow < network.flows.size
    and loads.value_at(settings.rates, flow).below(network.flows[flow].minimum.value())
}

pub spec fn cuts_any_guarantee(network: Network, settings: Settings) -> Bool {
  any flow in 0..network.flows.size { cuts_guarantee(network, settings, flow) }
}

// Each flow has just the steps that its guarantee needs.
spec fn are_lowest(network: Network, step: Fraction, settings: Settings) -> Bool {
  add_up(network, step, settings) and every at, flow in network.flows {
    steps.just_cover(settings.counts[at], flow.start(), step)
  }
}

pub fn settings(network: Network, fair: Allocation, step: Positive) -> Settings {
  claim if succeeds { are_safe(network, step, result) }
  claim every other: Settings {
    if are_safe(network, step, other) {
      succeeds and if are_nearest(other, fair, step) { are_nearest(result, fair, step) }
    }
  }

  // Only a link can stand in the way.
  claim if fails {
    any lowest: Settings {
      are_lowest(network, step, lowest)
        and any at, link in network.links { link.capacity.value().below(lowest.loads[at].value()) }
    }
  }

  nearest = settings_for(network, step, fair.rates.map(rate => steps.nearest(rate, step)))
  if passes_safety_check(network, step, nearest) { return nearest }

  prove every other: Settings {
    if are_nearest(other, fair, step) { not are_safe(network, step, other) }
  } by {
    nearest_are_alike(network, fair, step, nearest, other)
  }

  lowest = lowest_settings(network, step)
  if not passes_safety_check(network, step, lowest) {
    prove every other: Settings { not are_safe(network, step, other) } by {
      lowest_are_safest(network, step, lowest, other)
    }

    proof lowest_keep_to_demands(network, step, lowest)
    fail TooCoarse { links: loads.overloads_given(network, lowest.loads) }
  }

  fitted = settings_for(network, step, fitting.counts(network, fair.rates, step, lowest.counts))
  if not passes_safety_check(network, step, fitted) { panic("fitted settings are safe") }
  fitted
}

// Returns them in the file's order. Fitting gives a flow more than its nearest steps only for its
// guarantee, and fewer only for its links, so the direction tells the reason.
pub fn departures(fair: Allocation, step: Positive, settings: Settings) -> List<Departure> {
  var found = List<Departure>()
  for flow, count in settings.counts {
    nearest = steps.nearest(fair.rates[flow], step)
    if count == nearest { continue }

    reason: Reason = if count.compare(nearest) > 0 { :keeps_guarantee } else { :fits_links }
    found.push(Departure { flow, nearest, reason })
  }

  found
}

// The flows whose settings are below their minimums, in the file's order.
pub fn cut_guarantees(network: Network, settings: Settings) -> List<Size> {
  require settings.rates.size == network.flows.size
  claim is_in_order(result, network.flows.size)
  claim every at in 0..network.flows.size {
    result.has(at) == cuts_guarantee(network, settings, at)
  }

  var cut = List<Size>()
  for at, flow in network.flows {
    if settings.rates[at].is_below(flow.minimum) { cut.push(at) }
  }

  cut
}

fn settings_for(network: Network, step: Fraction, take counts: List<Nat>) -> Settings {
  require counts.size == network.flows.size
  claim add_up(network, step, result) and identical(result.counts, counts)

  rates = counts.map(count => steps.amount(count, step))
  Settings { loads: loads.on_each_link(network, rates), counts, rates }
}

fn lowest_settings(network: Network, step: Positive) -> Settings {
  claim are_lowest(network, step, result)

  settings_for(network, step, network.flows.map(flow => steps.covering(flow.starting_rate(), step)))
}

fn passes_safety_check(network: Network, step: Fraction, settings: Settings) -> Bool {
  claim if add_up(network, step, settings) { result == are_safe(network, step, settings) }

  for at, link in network.links {
    if link.capacity.is_below(settings.loads[at]) { return false }
  }

  for at, flow in network.flows {
    rate = settings.rates[at]
    if rate.is_below(flow.starting_rate()) or not rate.is_below(flow.demand.plus(step)) {
      return false
    }
  }

  true
}
