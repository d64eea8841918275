// Why one run with the link unlimited settles what happens at every capacity.
part of takeover

// Fair rates for a capacity so large that the link isn't full.
spec fn is_unlimited(network: Network, link: Int, trial: Trial) -> Bool {
  trial.is_of(network, link)
    and loads.load(network.links[link].crossings, trial.fair.rates).below(trial.capacity(link))
}

// The handover is at the load that the unlimited link has as the flow stops.
spec fn is_read_from(unlimited: Trial, link: Link, handover: Handover) -> Bool {
  crosses(handover.flow, link.crossings)
    and handover.capacity.value() == unlimited.load_by(link, unlimited.level(handover.flow))
    and unlimited.fair.bottlenecks.get(handover.flow) == handover.next_bottlenecks
}

// The handover is the reading, but no lower than `needed`.
spec fn is_raised(handover: Handover, reading: Handover, needed: Ratio) -> Bool {
  handover.flow == reading.flow
    and identical(handover.next_bottlenecks, reading.next_bottlenecks)
    and handover.capacity.value()
      == if reading.capacity.value().below(needed) { needed } else { reading.capacity.value() }
}

proof fn reading_is_right(
  network: Network,
  link: Int,
  unlimited: Trial,
  reading: Handover,
  handover: Handover,
) {
  require is_unlimited(network, link, unlimited)
  require is_read_from(unlimited, network.links[link], reading)
  require is_raised(handover, reading, loads.guaranteed_load(network, network.links[link]))
  claim is_handover(network, link, handover)

  flow = handover.flow
  point = handover.capacity.value()
  prove every trial: Trial {
    if trial.is_of(network, link) {
      (if trial.capacity(link).below(point) {
        trial.is_held_by(flow, link) and trial.rate(flow).below(unlimited.rate(flow))
      } else {
        trial.rate(flow) == unlimited.rate(flow)
      })
        and if point.below(trial.capacity(link)) {
          trial.fair.bottlenecks[flow] == handover.next_bottlenecks
        }
    }
  } by {
    // No trial is below what the guarantees need, so raising the reading to that passes none.
    prove fits_guarantees(network, link, trial.capacity(link))
    compare_with_unlimited(network, link, unlimited, trial, flow)
    trials.rates_follow_levels(network, link, trial, unlimited, flow)
    if point.below(trial.capacity(link)) { same_bottlenecks(network, link, unlimited, trial, flow) }
  }
}

proof fn compare_with_unlimited(
  network: Network,
  link: Int,
  unlimited: Trial,
  trial: Trial,
  flow: Size,
) {
  require is_unlimited(network, link, unlimited), trial.is_of(network, link)
  require crosses(flow, network.links[link].crossings)

  (level, capacity) = (unlimited.level(flow), trial.capacity(link))
  point = unlimited.load_by(network.links[link], level)
  claim if capacity.below(point) {
    trial.is_held_by(flow, link) and trial.level(flow).below(level)
  }

  claim if point.at_most(capacity) { trial.level(flow) == level }
  claim if point.below(capacity) { agree_up_to(trial, unlimited, level) }

  upgraded = network.links[link]
  if trials.first_to_differ(trial, unlimited, network.flows.size) is some(first) {
    // The link stops `first` in the trial, at the level where the unlimited run would fill it.
    fills = trial.level(first)
    if unlimited.level(first).below(fills) {
      trials.only_the_link_differs(network, link, unlimited, trial, first)
    }

    prove fills.below(unlimited.level(first)) and trials.agree_below(trial, unlimited, fills)
    trials.only_the_link_differs(network, link, trial, unlimited, first)
    trials.bottleneck_fills_in_both(network, link, trial, unlimited, first, link)
    prove trial.level(flow).at_most(fills)
    if fills.below(level) {
      trials.load_by_rises(unlimited, upgraded, fills, level)
      trials.rates_follow_levels(network, link, trial, unlimited, flow)
      prove trial.level(flow) == fills
      prove allocation.leads(flow, trial.network.links[link], trial.fair.levels)
      prove trial.is_held_by(flow, link)
    } else {
      trials.load_by_rises(unlimited, upgraded, level, fills)
    }
  } else {
    same_load(network, link, unlimited, trial, link)
    trials.load_by_is_at_most_final(unlimited, link, level)
  }
}

// Each flow that stops at or below `level` in either trial stops at the same level in both.
spec fn agree_up_to(a: Trial, b: Trial, level: Ratio) -> Bool {
  every flow in 0..a.network.flows.size {
    a.level(flow) == b.level(flow) or (level.below(a.level(flow)) and level.below(b.level(flow)))
  }
}

proof fn same_load(network: Network, link: Int, a: Trial, b: Trial, at: Int) {
  require a.is_of(network, link), b.is_of(network, link), 0 <= at < network.links.size

  crossings = network.links[at].crossings

  require every crossing in crossings { a.level(crossing.flow) == b.level(crossing.flow) }

  claim loads.load(crossings, a.fair.rates) == loads.load(crossings, b.fair.rates)

  totals.are_equal(
    crossings,
    flow => loads.value_at(a.fair.rates, flow),
    flow => loads.value_at(b.fair.rates, flow),
  )
}

// Any other link that holds a flow back in `a` does so in `b`, if they agree up to its level.
proof fn bottleneck_carries_over(
  network: Network,
  link: Int,
  a: Trial,
  b: Trial,
  flow: Size,
  at: Int,
) {
  require a.is_of(network, link), b.is_of(network, link)
  require a.is_held_by(flow, at), at != link, agree_up_to(a, b, a.level(flow))
  claim b.is_held_by(flow, at)

  trials.bottleneck_fills_in_both(network, link, a, b, flow, at)
  same_load(network, link, a, b, at)
  trials.rates_follow_levels(network, link, a, b, flow)
  prove allocation.is_full(b.network.links[at], b.fair.rates)
  prove allocation.leads(flow, b.network.links[at], b.fair.levels)
}

proof fn same_bottlenecks(network: Network, link: Int, unlimited: Trial, trial: Trial, flow: Size) {
  require is_unlimited(network, link, unlimited),
    trial.is_of(network, link),
    flow < network.flows.size
  require agree_up_to(trial, unlimited, unlimited.level(flow))
  require unlimited.load_by(network.links[link], unlimited.level(flow)).below(trial.capacity(link))
  claim trial.fair.bottlenecks[flow] == unlimited.fair.bottlenecks[flow]

  if trial.is_held_by(flow, link) {
    trials.bottleneck_fills_in_both(network, link, trial, unlimited, flow, link)
  }

  // The link has room at the flow's level in both, so only other links can be named.
  prove not trial.is_held_by(flow, link) and not unlimited.is_held_by(flow, link)
  (now, then) = (trial.fair.bottlenecks[flow], unlimited.fair.bottlenecks[flow])
  prove every at in now { then.has(at) } by {
    bottleneck_carries_over(network, link, trial, unlimited, flow, at)
  }

  prove every at in then { now.has(at) } by {
    bottleneck_carries_over(network, link, unlimited, trial, flow, at)
  }

  same_members_sorted(now, then, (a, b) => a < b)
}

proof fn last_handover_is_takeover(network: Network, link: Int, all: [Handover]) {
  require 0 <= link < network.links.size, are_in_turn(network.links[link], all)
  require every handover in all { is_handover(network, link, handover) }
  claim is_takeover_point(network, link, last_capacity(all))

  point = last_capacity(all)
  prove every trial: Trial {
    every ample: Trial {
      if trial.is_of(network, link)
          and ample.is_of(network, link)
          and point.at_most(trial.capacity(link))
          and point.at_most(ample.capacity(link)) {
        every flow in 0..network.flows.size { trial.rate(flow) == ample.rate(flow) }
      }
    }
  } by {
    trials.changes_start_on_the_link(network, link, trial, ample)
  }
}

// The rest shows that the running sums in `read_handovers` follow the unlimited link's load.

spec fn is_stopping_order(link: Link, levels: [Fraction], order: [Size]) -> Bool {
  (every crossing in link.crossings { order.has(crossing.flow) }) and every j, flow in order {
    crosses(flow, link.crossings) and every i in 0..j { stops_before(levels, order[i], flow) }
  }
}

spec fn stops_before(levels: [Fraction], a: Size, b: Size) -> Bool {
  (first, second) = (loads.value_at(levels, a), loads.value_at(levels, b))
  first.below(second) or (first == second and a < b)
}

spec fn weight_if(network: Network, flow: Size, counts: Bool) -> Ratio {
  if counts and flow < network.flows.size {
    network.flows[flow].weight.value()
  } else {
    ratio.zero()
  }
}

// How fast one flow adds to the load.
spec fn speed_of(network: Network, crossings: [Crossing], flow: Int) -> Ratio {
  totals.total(crossings, other => weight_if(network, other, other == flow))
}

// How fast the load rises once these flows have stopped.
spec fn speed_without(network: Network, link: Link, stopped: [Size]) -> Ratio {
  totals.total(link.crossings, flow => weight_if(network, flow, not stopped.has(flow)))
}

proof fn crossing_adds_speed(network: Network, crossings: [Crossing], at: Int, flow: Int) {
  require 0 <= at < crossings.size, crossings[at].flow < network.flows.size

  crossing = crossings[at]
  before = speed_of(network, crossings[..at], flow)
  claim speed_of(network, crossings[..at + 1], flow)
    == if crossing.flow == flow {
      before.plus(crossing.part.value().times(network.flows[flow].weight.value()))
    } else {
      before
    }

  ratio.laws_of_zero(before)
  ratio.laws_of_zero(crossing.part.value())
}

proof fn filling_starts(
  trial: Trial,
  link: Link,
  starts: [Fraction],
  weights: [Fraction],
  stopped: [Size],
) {
  flows = trial.network.flows

  require every crossing in link.crossings { crossing.flow < flows.size }, stopped.is_empty()
  require every at, flow in flows { loads.value_at(starts, at) == flow.start() }
  require every at, flow in flows { loads.value_at(weights, at) == flow.weight.value() }

  claim trial.load_by(link, ratio.zero()) == loads.load(link.crossings, starts)
  claim speed_without(trial.network, link, stopped) == loads.load(link.crossings, weights)

  prove every crossing in link.crossings {
    trial.rate_by(crossing.flow, ratio.zero()) == flows[crossing.flow].start()
  } by {
    ratio.laws_of_zero(flows[crossing.flow].weight.value())
    ratio.laws_of_zero(flows[crossing.flow].start())
  }

  totals.are_equal(
    link.crossings,
    flow => trial.rate_by(flow, ratio.zero()),
    flow => loads.value_at(starts, flow),
  )

  network = trial.network
  totals.are_equal(
    link.crossings,
    flow => weight_if(network, flow, not stopped.has(flow)),
    flow => loads.value_at(weights, flow),
  )
}

// No flow stops between one in the order and the next, so the load rises at a steady speed.
proof fn filling_advances(
  trial: Trial,
  link: Link,
  order: [Size],
  at: Int,
  low: Ratio,
  rise: Ratio,
) {
  require every crossing in link.crossings { crossing.flow < trial.network.flows.size }
  require is_stopping_order(link, trial.fair.levels, order), 0 <= at < order.size
  require low == if at == 0 { ratio.zero() } else { trial.level(order[at - 1]) }

  require rise.plus(low) == trial.level(order[at])
  claim trial.load_by(link, trial.level(order[at]))
    == trial.load_by(link, low).plus(speed_without(trial.network, link, order[..at]).times(rise))

  (high, stopped, network) = (trial.level(order[at]), order[..at], trial.network)

  prove every crossing in link.crossings {
    trial.rate_by(crossing.flow, high) == trial.rate_by(crossing.flow, low)
      .plus(weight_if(network, crossing.flow, not stopped.has(crossing.flow)).times(rise))
  } by {
    flow = crossing.flow
    terms = network.flows[flow]
    prove low.at_most(high)
    if stopped.has(flow) {
      ratio.laws_of_zero(rise)
    } else {
      ratio.products_distribute(terms.weight.value(), low, rise)
      ratio.sums_associate(
        terms.start(),
        terms.weight.value().times(low),
        terms.weight.value().times(rise),
      )
    }
  }

  totals.scale(link.crossings, flow => weight_if(network, flow, not stopped.has(flow)), rise)
  totals.add_up(
    link.crossings,
    flow => trial.rate_by(flow, high),
    flow => trial.rate_by(flow, low),
    flow => weight_if(network, flow, not stopped.has(flow)).times(rise),
  )
}

proof fn flow_stops(network: Network, link: Link, order: [Size], at: Int, rest: Ratio) {
  require 0 <= at < order.size, every i in 0..at { order[i] != order[at] }

  require rest.plus(speed_of(network, link.crossings, order[at]))
    == speed_without(network, link, order[..at])
  claim rest == speed_without(network, link, order[..at + 1])

  (flow, before, after) = (order[at], order[..at], order[..at + 1])

  totals.add_up(
    link.crossings,
    other => weight_if(network, other, not before.has(other)),
    other => weight_if(network, other, not after.has(other)),
    other => weight_if(network, other, other == flow),
  )

  speed = speed_of(network, link.crossings, flow)
  ratio.adding_keeps_order(rest, speed_without(network, link, after), speed)
  ratio.adding_keeps_order(speed_without(network, link, after), rest, speed)
}

proof fn readings_are_in_turn(trial: Trial, link: Link, order: [Size], found: [Handover]) {
  require every crossing in link.crossings { crossing.flow < trial.network.flows.size }
  require is_stopping_order(link, trial.fair.levels, order), found.size == order.size
  require every i, handover in found {
    handover.flow == order[i] and is_read_from(trial, link, handover)
  }

  claim are_in_turn(link, found)

  prove every j in 0..found.size {
    every i in 0..j {
      found[i].capacity.value().below(found[j].capacity.value())
        or (found[i].capacity.value() == found[j].capacity.value() and order[i] < order[j])
    }
  } by {
    trials.load_by_rises(trial, link, trial.level(order[i]), trial.level(order[j]))
  }
}
