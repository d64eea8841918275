// Why one run with the link unlimited settles what happens at every capacity.
part of takeover

// Fair rates for a capacity so large that the link isn't full.
spec fn is_unlimited(network: Network, link: Int, trial: Trial) -> Bool {
  trial.is_of(network, link)
    and loads.load(network.links[link].crossings, trial.fair.rates).below(trial.capacity(link))
}

spec fn UnlimitedRun.trial(self) -> Trial { Trial { network: @network, fair: @fair } }

spec fn UnlimitedRun.is_of(self, network: Network) -> Bool {
  is_unlimited(network, @link, @trial())
    and is_stopping_order(network.links[@link], @fair.levels, @order)
}

// The load that the unlimited link has as the flow stops.
spec fn stopping_load(unlimited: Trial, link: Link, flow: Size) -> Ratio {
  unlimited.load_by(link, unlimited.level(flow))
}

// A flow is handed over at its stopping load, but no lower than the guarantees need.
spec fn point_for(network: Network, link: Link, unlimited: Trial, flow: Size) -> Ratio {
  (load, needed) = (stopping_load(unlimited, link, flow), loads.guaranteed_load(network, link))
  if load.below(needed) { needed } else { load }
}

proof fn point_is_right(network: Network, link: Int, unlimited: Trial, flow: Size) {
  require is_unlimited(network, link, unlimited), crosses(flow, network.links[link].crossings)

  point = point_for(network, network.links[link], unlimited, flow)
  claim hands_over(network, link, flow, point, unlimited.fair.bottlenecks[flow])

  prove every trial: Trial {
    if trial.is_of(network, link) {
      (if trial.capacity(link).below(point) {
        trial.is_held_by(flow, link) and trial.rate(flow).below(unlimited.rate(flow))
      } else {
        trial.rate(flow) == unlimited.rate(flow)
      })
        and if point.below(trial.capacity(link)) {
          trial.fair.bottlenecks[flow] == unlimited.fair.bottlenecks[flow]
        }
    }
  } by {
    // No trial is below what the guarantees need, so raising the point to that passes none.
    prove fits_guarantees(network, link, trial.capacity(link))
    compare_with_unlimited(network, link, unlimited, trial, flow)
    trials.rates_follow_levels(network, link, trial, unlimited, flow)
    if point.below(trial.capacity(link)) { same_bottlenecks(network, link, unlimited, trial, flow) }
  }
}

proof fn compare_with_unlimited(
  network: Network,
  link: Int,
  unlimited: Trial,
  trial: Trial,
  flow: Size,
) {
  require is_unlimited(network, link, unlimited), trial.is_of(network, link)
  require crosses(flow, network.links[link].crossings)

  (level, capacity) = (unlimited.level(flow), trial.capacity(link))
  point = unlimited.load_by(network.links[link], level)
  claim if capacity.below(point) {
    trial.is_held_by(flow, link) and trial.level(flow).below(level)
  }

  claim if point.at_most(capacity) { trial.level(flow) == level }
  claim if point.below(capacity) { agree_up_to(trial, unlimited, level) }

  upgraded = network.links[link]
  if trials.first_to_differ(trial, unlimited, network.flows.size) is some(first) {
    // The link stops `first` in the trial, at the level where the unlimited run would fill it.
    fills = trial.level(first)
    if unlimited.level(first).below(fills) {
      trials.only_the_link_differs(network, link, unlimited, trial, first)
    }

    prove fills.below(unlimited.level(first)) and trials.agree_below(trial, unlimited, fills)
    trials.only_the_link_differs(network, link, trial, unlimited, first)
    trials.bottleneck_fills_in_both(network, link, trial, unlimited, first, link)
    prove trial.level(flow).at_most(fills)
    if fills.below(level) {
      trials.load_by_rises(unlimited, upgraded, fills, level)
      trials.rates_follow_levels(network, link, trial, unlimited, flow)
      prove trial.level(flow) == fills
      prove allocation.leads(flow, trial.network.links[link], trial.fair.levels)
      prove trial.is_held_by(flow, link)
    } else {
      trials.load_by_rises(unlimited, upgraded, level, fills)
    }
  } else {
    same_load(network, link, unlimited, trial, link)
    trials.load_by_is_at_most_final(unlimited, link, level)
  }
}

// Each flow that stops at or below `level` in either trial stops at the same level in both.
spec fn agree_up_to(a: Trial, b: Trial, level: Ratio) -> Bool {
  every flow in 0..a.network.flows.size {
    a.level(flow) == b.level(flow) or (level.below(a.level(flow)) and level.below(b.level(flow)))
  }
}

proof fn same_load(network: Network, link: Int, a: Trial, b: Trial, at: Int) {
  require a.is_of(network, link), b.is_of(network, link), 0 <= at < network.links.size

  crossings = network.links[at].crossings

  require every crossing in crossings { a.level(crossing.flow) == b.level(crossing.flow) }

  claim loads.load(crossings, a.fair.rates) == loads.load(crossings, b.fair.rates)

  totals.are_equal(
    crossings,
    flow => loads.value_at(a.fair.rates, flow),
    flow => loads.value_at(b.fair.rates, flow),
  )
}

// Any other link that holds a flow back in `a` does so in `b`, if they agree up to its level.
proof fn bottleneck_carries_over(
  network: Network,
  link: Int,
  a: Trial,
  b: Trial,
  flow: Size,
  at: Int,
) {
  require a.is_of(network, link), b.is_of(network, link)
  require a.is_held_by(flow, at), at != link, agree_up_to(a, b, a.level(flow))
  claim b.is_held_by(flow, at)

  trials.bottleneck_fills_in_both(network, link, a, b, flow, at)
  same_load(network, link, a, b, at)
  trials.rates_follow_levels(network, link, a, b, flow)
  prove allocation.is_full(b.network.links[at], b.fair.rates)
  prove allocation.leads(flow, b.network.links[at], b.fair.levels)
}

proof fn same_bottlenecks(network: Network, link: Int, unlimited: Trial, trial: Trial, flow: Size) {
  require is_unlimited(network, link, unlimited),
    trial.is_of(network, link),
    flow < network.flows.size
  require agree_up_to(trial, unlimited, unlimited.level(flow))
  require unlimited.load_by(network.links[link], unlimited.level(flow)).below(trial.capacity(link))
  claim trial.fair.bottlenecks[flow] == unlimited.fair.bottlenecks[flow]

  if trial.is_held_by(flow, link) {
    trials.bottleneck_fills_in_both(network, link, trial, unlimited, flow, link)
  }

  // The link has room at the flow's level in both, so only other links can be named.
  prove not trial.is_held_by(flow, link) and not unlimited.is_held_by(flow, link)
  (now, then) = (trial.fair.bottlenecks[flow], unlimited.fair.bottlenecks[flow])
  prove every at in now { then.has(at) } by {
    bottleneck_carries_over(network, link, trial, unlimited, flow, at)
  }

  prove every at in then { now.has(at) } by {
    bottleneck_carries_over(network, link, unlimited, trial, flow, at)
  }

  same_members_sorted(now, then, (a, b) => a < b)
}

proof fn last_handover_is_takeover(cutoff: Ratio, network: Network, link: Int, all: [Handover]) {
  require lists_handovers_from(cutoff, network, link, all)
  claim is_takeover_point(network, link, last_capacity(all))
  claim all.is_empty() == network.links[link].crossings.is_empty()

  if network.links[link].crossings.first() is some(first) {
    prove all.any(handover => handover.flow == first.flow)
      or is_early(network, link, first.flow, cutoff, last_capacity(all))
  }

  point = last_capacity(all)
  prove every trial: Trial {
    every ample: Trial {
      if trial.is_of(network, link)
          and ample.is_of(network, link)
          and point.at_most(trial.capacity(link))
          and point.at_most(ample.capacity(link)) {
        every flow in 0..network.flows.size { trial.rate(flow) == ample.rate(flow) }
      }
    }
  } by {
    trials.changes_start_on_the_link(network, link, trial, ample)
  }
}

spec fn Threshold.admits(self, load: Ratio) -> Bool {
  match self {
    :at_least(bound) => bound.value().at_most(load)
    :above(bound) => bound.value().below(load)
  }
}

spec fn is_at_stopping_load(handover: Handover, trial: Trial, link: Link, flow: Size) -> Bool {
  handover.flow == flow
    and handover.capacity.value() == stopping_load(trial, link, flow)
    and trial.fair.bottlenecks.get(flow) == handover.next_bottlenecks
}

// These are at the stopping loads of the last flows in the order, back to the first one that the
// threshold doesn't admit.
spec fn lists_stopping_loads(
  late: [Handover],
  trial: Trial,
  link: Link,
  order: [Size],
  threshold: Threshold,
) -> Bool {
  skipped = order.size - late.size
  if skipped < 0 { return false }

  (skipped == 0 or not threshold.admits(load_after(trial, link, order, skipped)))
    and every i, handover in late {
      is_at_stopping_load(handover, trial, link, order[skipped + i])
        and threshold.admits(handover.capacity.value())
    }
}

spec fn lists_ties(all: [Handover], capacity: Ratio, fair: Allocation, flows: [Size]) -> Bool {
  is_rising(all)
    and (every flow in flows { all.any(handover => handover.flow == flow) })
    and every handover in all {
      flows.has(handover.flow)
        and handover.capacity.value() == capacity
        and fair.bottlenecks.get(handover.flow) == handover.next_bottlenecks
    }
}

// The link's other flows have the right handovers, which are above what the guarantees need.
spec fn lists_handovers_except(
  rest: [Size],
  network: Network,
  link: Size,
  late: [Handover],
) -> Bool {
  upgraded = network.links.get(link) else return false
  is_rising(late)
    and (every flow in rest { crosses(flow, upgraded.crossings) })
    and (every crossing in upgraded.crossings {
      rest.has(crossing.flow) or late.any(handover => handover.flow == crossing.flow)
    })
    and every handover in late {
      crosses(handover.flow, upgraded.crossings)
        and not rest.has(handover.flow)
        and is_handover(network, link, handover)
        and loads.guaranteed_load(network, upgraded).below(handover.capacity.value())
    }
}

// Stopping loads rise with the order, so the threshold admits none of those that were skipped.
proof fn late_are_right(
  network: Network,
  run: UnlimitedRun,
  threshold: Threshold,
  late: [Handover],
) {
  require run.is_of(network)

  (link, order, unlimited) = (run.link, run.order, run.trial())
  upgraded = network.links[link]

  require lists_stopping_loads(late, unlimited, upgraded, order, threshold)
  require not threshold.admits(loads.guaranteed_load(network, upgraded))

  skipped = order.size - late.size
  rest = order[..skipped]
  claim lists_handovers_except(rest, network, link, late)
  claim every flow in rest {
    not threshold.admits(point_for(network, upgraded, unlimited, flow))
  }

  prove every j in 0..late.size {
    every i in 0..j {
      late[i].capacity.value().below(late[j].capacity.value())
        or (late[i].capacity.value() == late[j].capacity.value() and late[i].flow < late[j].flow)
    }
  } by {
    prove stops_before(unlimited.fair.levels, order[skipped + i], order[skipped + j])
    trials.load_by_rises(
      unlimited,
      upgraded,
      unlimited.level(late[i].flow),
      unlimited.level(late[j].flow),
    )
  }

  prove every handover in late { is_handover(network, link, handover) } by {
    point_is_right(network, link, unlimited, handover.flow)
  }

  prove every flow in rest {
    not threshold.admits(stopping_load(unlimited, upgraded, flow))
  } by {
    (low, high) = (unlimited.level(flow), unlimited.level(order[skipped - 1]))
    trials.load_by_rises(unlimited, upgraded, low, high)
  }
}

proof fn skipped_flows_are_early(
  network: Network,
  run: UnlimitedRun,
  lowest: Fraction,
  late: [Handover],
) {
  require run.is_of(network)

  (link, unlimited) = (run.link, run.trial())
  upgraded = network.links[link]

  require loads.guaranteed_load(network, upgraded).below(lowest.value())
  require lowest.value().at_most(run.fair.loads[link].value())
  require lists_stopping_loads(late, unlimited, upgraded, run.order, :at_least(lowest))

  claim lists_handovers_from(lowest.value(), network, link, late)

  late_are_right(network, run, :at_least(lowest), late)
  filling_ends(unlimited, link, run.order)
  prove every flow in run.order[..run.order.size - late.size] {
    is_early(network, link, flow, lowest.value(), last_capacity(late))
  } by {
    point_is_right(network, link, unlimited, flow)

    // The replay began at the link's final load, so the last handover wasn't skipped.
    prove lowest.value().at_most(last_capacity(late))
  }
}

proof fn skipped_flows_tie(
  network: Network,
  run: UnlimitedRun,
  needed: Fraction,
  tied: [Handover],
  late: [Handover],
) {
  require run.is_of(network)

  (link, unlimited) = (run.link, run.trial())
  upgraded = network.links[link]

  require needed.value() == loads.guaranteed_load(network, upgraded)
  require lists_stopping_loads(late, unlimited, upgraded, run.order, :above(needed))

  rest = run.order[..run.order.size - late.size]

  require lists_ties(tied, needed.value(), run.fair, rest)

  claim lists_handovers_from(ratio.zero(), network, link, tied + late)

  late_are_right(network, run, :above(needed), late)
  prove every flow in rest {
    flow < run.fair.bottlenecks.size
      and hands_over(network, link, flow, needed.value(), run.fair.bottlenecks[flow])
  } by {
    point_is_right(network, link, unlimited, flow)

    // Its handover is neither below what the guarantees need, nor above it.
    prove point_for(network, upgraded, unlimited, flow) == needed.value()
  }
}

// The rest shows that the running sums in `replay_backward` follow the unlimited link's load.

spec fn is_stopping_order(link: Link, levels: [Fraction], order: [Size]) -> Bool {
  (every crossing in link.crossings { order.has(crossing.flow) }) and every j, flow in order {
    crosses(flow, link.crossings) and every i in 0..j { stops_before(levels, order[i], flow) }
  }
}

spec fn stops_before(levels: [Fraction], a: Size, b: Size) -> Bool {
  (first, second) = (loads.value_at(levels, a), loads.value_at(levels, b))
  first.below(second) or (first == second and a < b)
}

spec fn weight_if(network: Network, flow: Size, counts: Bool) -> Ratio {
  if counts and flow < network.flows.size {
    network.flows[flow].weight.value()
  } else {
    ratio.zero()
  }
}

// How fast one flow adds to the load.
spec fn speed_of(network: Network, crossings: [Crossing], flow: Int) -> Ratio {
  totals.total(crossings, other => weight_if(network, other, other == flow))
}

// How fast the load rises once these flows have stopped.
spec fn speed_without(network: Network, link: Link, stopped: [Size]) -> Ratio {
  totals.total(link.crossings, flow => weight_if(network, flow, not stopped.has(flow)))
}

proof fn crossing_adds_speed(network: Network, crossings: [Crossing], at: Int, flow: Int) {
  require 0 <= at < crossings.size, crossings[at].flow < network.flows.size

  crossing = crossings[at]
  before = speed_of(network, crossings[..at], flow)
  claim speed_of(network, crossings[..at + 1], flow)
    == if crossing.flow == flow {
      before.plus(crossing.part.value().times(network.flows[flow].weight.value()))
    } else {
      before
    }

  ratio.laws_of_zero(before)
  ratio.laws_of_zero(crossing.part.value())
}

// The link's load at the moment when the first `count` flows in the order have stopped.
spec fn load_after(trial: Trial, link: Link, order: [Size], count: Int) -> Ratio {
  trial.load_by(
    link,
    if 0 < count <= order.size { trial.level(order[count - 1]) } else { ratio.zero() },
  )
}

proof fn filling_ends(trial: Trial, at: Size, order: [Size]) {
  require allocation.is_fair(trial.network, trial.fair), at < trial.network.links.size

  (network, link) = (trial.network, trial.network.links[at])

  require is_stopping_order(link, trial.fair.levels, order)

  claim load_after(trial, link, order, order.size) == trial.fair.loads[at].value()
  claim speed_without(network, link, order) == ratio.zero()

  level = if order.last() is some(last) { trial.level(last) } else { ratio.zero() }
  totals.are_equal(
    link.crossings,
    flow => trial.rate_by(flow, level),
    flow => loads.value_at(trial.fair.rates, flow),
  )

  totals.of_zeros(link.crossings, flow => weight_if(network, flow, not order.has(flow)))
}

// No flow stops between one in the order and the next, so the load rises at a steady speed.
proof fn filling_advances(
  trial: Trial,
  link: Link,
  order: [Size],
  at: Int,
  low: Ratio,
  rise: Ratio,
) {
  require every crossing in link.crossings { crossing.flow < trial.network.flows.size }
  require is_stopping_order(link, trial.fair.levels, order), 0 <= at < order.size
  require low == if at == 0 { ratio.zero() } else { trial.level(order[at - 1]) }

  require rise.plus(low) == trial.level(order[at])
  claim trial.load_by(link, trial.level(order[at]))
    == trial.load_by(link, low).plus(speed_without(trial.network, link, order[..at]).times(rise))

  (high, stopped, network) = (trial.level(order[at]), order[..at], trial.network)

  prove every crossing in link.crossings {
    trial.rate_by(crossing.flow, high) == trial.rate_by(crossing.flow, low)
      .plus(weight_if(network, crossing.flow, not stopped.has(crossing.flow)).times(rise))
  } by {
    flow = crossing.flow
    terms = network.flows[flow]
    prove low.at_most(high)
    if stopped.has(flow) {
      ratio.laws_of_zero(rise)
    } else {
      ratio.products_distribute(terms.weight.value(), low, rise)
      ratio.sums_associate(
        terms.start(),
        terms.weight.value().times(low),
        terms.weight.value().times(rise),
      )
    }
  }

  totals.scale(link.crossings, flow => weight_if(network, flow, not stopped.has(flow)), rise)
  totals.add_up(
    link.crossings,
    flow => trial.rate_by(flow, high),
    flow => trial.rate_by(flow, low),
    flow => weight_if(network, flow, not stopped.has(flow)).times(rise),
  )
}

proof fn flow_stops(network: Network, link: Link, order: [Size], at: Int) {
  require 0 <= at < order.size, every i in 0..at { order[i] != order[at] }
  claim speed_without(network, link, order[..at])
    == speed_without(network, link, order[..at + 1])
      .plus(speed_of(network, link.crossings, order[at]))

  (flow, before, after) = (order[at], order[..at], order[..at + 1])

  totals.add_up(
    link.crossings,
    other => weight_if(network, other, not before.has(other)),
    other => weight_if(network, other, not after.has(other)),
    other => weight_if(network, other, other == flow),
  )
}
