// Policer settings. Flows send at their settings, so those have to keep the rules about capacities,
// guarantees and demands, as fair rates do. The nearest steps are used if they keep them. Otherwise
// the fitting module proposes others, and nothing leaves here until a proved check has accepted it.
import big { Nat }
import ./allocation { Allocation }
import ./fitting
import ./fraction { Fraction, Positive }
import ./loads { Overload, load }
import ./network { Network }
import ./steps

pub data Settings {
  counts: List<Nat>,      // for each flow, its steps
  rates: List<Fraction>,  // for each flow, what its steps are worth
  loads: List<Fraction>,  // for each link
}

// No settings can keep the rules.
pub data TooCoarse {
  flows: List<Size>,      // those with no whole step from their guarantee to their demand
  links: List<Overload>,  // those that can't carry the guarantees once they're rounded up
}

// The rates are just what the steps are worth, and the loads are just what the rates give.
pub spec fn add_up(network: Network, step: Fraction, settings: Settings) -> Bool {
  Settings { counts, rates, .. } = settings
  counts.size == network.flows.size
    and rates.size == counts.size
    and settings.loads.size == network.links.size
    and (every at, count in counts { rates[at].value() == steps.worth(count.value(), step) })
    and every at, link in network.links {
      settings.loads[at].value() == load(link.crossings, rates)
    }
}

pub spec fn are_safe(network: Network, step: Fraction, settings: Settings) -> Bool {
  if not add_up(network, step, settings) { return false }

  links_fit = every at, link in network.links {
    settings.loads[at].value().at_most(link.capacity.value())
  }

  links_fit and every at, flow in network.flows {
    rate = settings.rates[at].value()
    flow.start().at_most(rate) and rate.at_most(flow.demand.value())
  }
}

pub fn settings(network: Network, fair: Allocation, step: Positive) -> Settings {
  claim if succeeds { are_safe(network, step, result) }

  nearest = settings_for(network, step, fair.rates.map(rate => steps.nearest(rate, step)))
  if keep_the_rules(network, nearest) { return nearest }

  lowest = lowest_settings(network, step)
  if not keep_the_rules(network, lowest) { fail obstacles(network, lowest) }

  fitted = settings_for(network, step, fitting.counts(network, fair.rates, step, lowest.counts))
  if not keep_the_rules(network, fitted) { panic("fitting keeps the rules") }
  fitted
}

fn settings_for(network: Network, step: Fraction, take counts: List<Nat>) -> Settings {
  require counts.size == network.flows.size
  claim add_up(network, step, result) and identical(result.counts, counts)

  rates = counts.map(count => steps.amount(count, step))
  Settings { loads: network.links.map(link => loads.carried(link, rates)), counts, rates }
}

// Gives each flow just the steps that its guarantee needs.
fn lowest_settings(network: Network, step: Positive) -> Settings {
  settings_for(network, step, network.flows.map(flow => steps.covering(flow.starting_rate(), step)))
}

fn keep_the_rules(network: Network, settings: Settings) -> Bool {
  for at, link in network.links {
    if link.capacity.is_below(settings.loads[at]) { return false }
  }

  for at, flow in network.flows {
    rate = settings.rates[at]
    if rate.is_below(flow.starting_rate()) or flow.demand.is_below(rate) { return false }
  }

  true
}

fn obstacles(network: Network, lowest: Settings) -> TooCoarse {
  var found = TooCoarse { flows: [], links: [] }
  for at, flow in network.flows {
    if flow.demand.is_below(lowest.rates[at]) { found.flows.push(at) }
  }

  for at, link in network.links {
    guaranteed = lowest.loads[at]
    if link.capacity.is_below(guaranteed) { found.links.push(Overload { link: at, guaranteed }) }
  }

  found
}
