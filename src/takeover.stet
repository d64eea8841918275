// How far it pays to raise one link's capacity.
//
// Filling goes the same way, whatever a link's capacity, until that link is full. So one run with
// the link unlimited covers every capacity: the link stops holding a flow back once it can carry
// what it had on it, in that run, when the flow froze. Idle guarantees are no load in that run,
// but there are no rates unless the link can carry them too, so no handover is below what they
// need.
part proofs/takeover

import ./allocation { Allocation }
import ./fraction { Fraction }
import ./loads
import ./network { Crossing, Link, Network, crosses }
import ./ratio { Ratio }
import ./totals
import ./trials { Trial }

// From `capacity` up, the flow gains nothing more. It's then held back by `next_bottlenecks`, or
// satisfied if there are none.
pub data Handover { flow: Size, capacity: Fraction, next_bottlenecks: List<Size> }

// Beyond `capacity`, the link isn't full and no rate changes. `links` take over the last flows that
// it held back, and there are none if those flows are satisfied.
pub data Takeover { capacity: Fraction, links: List<Size> }

// No rates are fair at a capacity that fails this, so rules about fair rates can't rule one out.
pub spec fn fits_guarantees(network: Network, link: Int, capacity: Ratio) -> Bool {
  0 <= link < network.links.size
    and loads.guaranteed_load(network, network.links[link]).at_most(capacity)
}

// What a Handover promises, about the fair rates at every capacity that the link could have.
pub spec fn is_handover(network: Network, link: Int, handover: Handover) -> Bool {
  (flow, point) = (handover.flow, handover.capacity.value())
  bottleneck_changes = every trial: Trial {
    if trial.is_of(network, link) {
      (if trial.capacity(link).below(point) { trial.is_held_by(flow, link) })
        and if point.below(trial.capacity(link)) {
          trial.fair.bottlenecks.get(flow) == handover.next_bottlenecks
        }
    }
  }

  rate_stops_rising = every trial: Trial {
    every ample: Trial {
      if trial.is_of(network, link)
          and ample.is_of(network, link)
          and point.at_most(ample.capacity(link)) {
        if trial.capacity(link).below(point) {
          trial.rate(flow).below(ample.rate(flow))
        } else {
          trial.rate(flow) == ample.rate(flow)
        }
      }
    }
  }

  fits_guarantees(network, link, point) and bottleneck_changes and rate_stops_rising
}

// From `point` up, the link's capacity changes no rate. With any less, it holds some flow to less.
pub spec fn is_takeover_point(network: Network, link: Int, point: Ratio) -> Bool {
  fits_guarantees(network, link, point) and every trial: Trial {
    every ample: Trial {
      if trial.is_of(network, link)
          and ample.is_of(network, link)
          and point.at_most(ample.capacity(link)) {
        if trial.capacity(link).below(point) {
          any flow in 0..network.flows.size {
            trial.is_held_by(flow, link) and trial.rate(flow).below(ample.rate(flow))
          }
        } else {
          every flow in 0..network.flows.size { trial.rate(flow) == ample.rate(flow) }
        }
      }
    }
  }
}

// The links that take over are the next bottlenecks of the flows that are handed over last.
pub spec fn names_successors(takeover: Takeover, all: [Handover]) -> Bool {
  (every j, later in takeover.links {
    every i in 0..j { takeover.links[i] < later }
  })
    and every link: Size {
      takeover.links.has(link) == is_next_at(all, takeover.capacity.value(), link)
    }
}

spec fn is_next_at(all: [Handover], capacity: Ratio, link: Size) -> Bool {
  any handover in all {
    handover.capacity.value() == capacity and handover.next_bottlenecks.has(link)
  }
}

// There's one for each flow that crosses the link, and they're in order.
pub spec fn are_in_turn(link: Link, all: [Handover]) -> Bool {
  (every crossing in link.crossings { all.any(handover => handover.flow == crossing.flow) })
    and (every handover in all { crosses(handover.flow, link.crossings) })
    and is_rising(all)
}

// No flow is repeated. They go by rising capacity, with ties in the file's order.
spec fn is_rising(all: [Handover]) -> Bool {
  every j, later in all {
    every i in 0..j {
      all[i].flow != later.flow
        and all[i].capacity.value().at_most(later.capacity.value())
        and if all[i].capacity.value() == later.capacity.value() { all[i].flow < later.flow }
    }
  }
}

pub spec fn last_capacity(all: [Handover]) -> Ratio {
  if all.last() is some(last) { last.capacity.value() } else { ratio.zero() }
}

// Fails if the guarantees overload another link.
pub fn handovers(network: Network, link: Size) -> List<Handover> {
  require link < network.links.size
  claim fails
    == any at, other in network.links { at != link and loads.is_overloaded(network, other) }
  claim if succeeds { are_in_turn(network.links[link], result) }
  claim if succeeds {
    every handover in result { is_handover(network, link, handover) }
  }

  claim if succeeds { is_takeover_point(network, link, last_capacity(result)) }

  ample = network.with_capacity(link, never_full(network, network.links[link]))
  fair = allocation.allocate(ample)
  var found = read_handovers(ample, fair, link)
  spec readings = found
  needed = loads.needed(network, network.links[link])
  raise_to(needed, edit found)

  spec unlimited = Trial { network: ample, fair }
  proof loads.load_rises_with_rates(
    ample.links[link].crossings,
    fair.rates,
    network.flows.map(flow => flow.demand),
  )

  // No flow is above its demand, so the link isn't full.
  prove is_unlimited(network, link, unlimited)
  prove every handover in found { is_handover(network, link, handover) } by {
    if readings.first_where(reading => is_raised(handover, reading, needed.value()))
        is some(reading) {
      reading_is_right(network, link, unlimited, reading, handover)
    }
  }

  proof last_handover_is_takeover(network, link, found)
  found
}

// The handovers at or below `needed` all tie there, so they go in the file's order.
fn raise_to(needed: Fraction, edit all: List<Handover>) {
  proved require is_rising(all)
  claim is_rising(all)
  claim every handover in all {
    (old all).any(reading => is_raised(handover, reading, needed.value()))
  }

  claim every reading in old all { all.any(handover => handover.flow == reading.flow) }

  early = all.find_where(handover => needed.is_below(handover.capacity)) else all.size
  all[..early].sort_by_int(handover => handover.flow)
  for at in 0..early { all[at].capacity = needed }
}

// Replays the filling of one link, and notes its load as each of its flows stops.
fn read_handovers(network: Network, fair: Allocation, link: Size) -> List<Handover> {
  require link < network.links.size
  proved require allocation.is_fair(network, fair)
  spec trial = Trial { network, fair }
  claim are_in_turn(network.links[link], result)
  claim every handover in result { is_read_from(trial, network.links[link], handover) }

  upgraded = network.links[link]
  speeds = speeds_on(network, upgraded)
  order = by_rising_level(upgraded, fair.levels)

  var found = List<Handover>(), level = Fraction.zero()
  starts = network.starting_rates()
  var load = loads.carried(upgraded, starts)
  weights: List<Fraction> = network.flows.map(flow => flow.weight)
  var rising = loads.carried(upgraded, weights)
  proof filling_starts(trial, upgraded, starts, weights, order[..0])
  for at, flow in order {
    invariant level.value() == if at == 0 { ratio.zero() } else { trial.level(order[at - 1]) }
    invariant load.value() == trial.load_by(upgraded, level.value())
    invariant rising.value() == speed_without(network, upgraded, order[..at])
    invariant found.size == at and every i, handover in found {
      handover.flow == order[i] and is_read_from(trial, upgraded, handover)
    }

    rise = fair.levels[flow].minus(level) else panic("the flows are sorted by level")
    proof filling_advances(trial, upgraded, order, at, level.value(), rise.value())
    level = fair.levels[flow]
    load = load.plus(rising.times(rise))

    still_rising = rising.minus(speeds[flow]) else panic("a rising flow's speed is counted")
    proof flow_stops(network, upgraded, order, at, still_rising.value())
    rising = still_rising
    found.push(Handover { flow, capacity: load, next_bottlenecks: fair.bottlenecks[flow] })
  }

  proof readings_are_in_turn(trial, upgraded, order, found)
  found
}

// Returns, for each flow, how fast it adds to the link's load as the level rises.
fn speeds_on(network: Network, link: Link) -> List<Fraction> {
  claim result.size == network.flows.size
  claim every flow, speed in result { speed.value() == speed_of(network, link.crossings, flow) }

  var speeds = List.filled(network.flows.size, Fraction.zero())
  for at, crossing in link.crossings {
    invariant speeds.size == network.flows.size and every flow, speed in speeds {
      speed.value() == speed_of(network, link.crossings[..at], flow)
    }

    added = crossing.part.times(network.flows[crossing.flow].weight)
    speeds[crossing.flow] = speeds[crossing.flow].plus(added)
    prove every flow, speed in speeds {
      speed.value() == speed_of(network, link.crossings[..at + 1], flow)
    } by {
      crossing_adds_speed(network, link.crossings, at, flow)
    }
  }

  speeds
}

// Returns the flows that cross the link, in the order that they stop, with ties in the file's.
fn by_rising_level(link: Link, levels: [Fraction]) -> List<Size> {
  proved require every crossing in link.crossings { crossing.flow < levels.size }
  claim is_stopping_order(link, levels, result)

  var flows = Set.of(link.crossings.map(crossing => crossing.flow)).keys()
  flows.sort_with((a, b) => stops_sooner(levels, a, b))

  // The sort's own claim needs comparisons that can't run out of memory, so the order is checked.
  for at, flow in flows {
    invariant every j in 0..at {
      every i in 0..j { stops_before(levels, flows[i], flows[j]) }
    }

    if at > 0 and not stops_sooner(levels, flows[at - 1], flow) { panic("the flows are sorted") }
  }

  flows
}

fn stops_sooner(levels: [Fraction], a: Size, b: Size) -> Bool {
  claim result == stops_before(levels, a, b)

  order = levels[a].compare(levels[b])
  order < 0 or (order == 0 and a < b)
}

// Returns none if no flow crosses the link.
pub fn last_of(all: [Handover]) -> Takeover? {
  claim (result is none) == all.is_empty()
  claim if result is some(takeover) {
    takeover.capacity.value() == last_capacity(all) and names_successors(takeover, all)
  }

  capacity = (try all.last()).capacity
  var links = Set<Size>()
  for at, handover in all {
    invariant every link: Size {
      links.has(link) == is_next_at(all[..at], capacity.value(), link)
    }

    if handover.capacity == capacity { links.extend(handover.next_bottlenecks) }
  }

  Takeover { capacity, links: links.keys().sorted() }
}

// Returns a capacity that the link's flows can't fill, even at their full demands, and that
// carries their guarantees.
fn never_full(network: Network, link: Link) -> Fraction {
  claim demanded_load(network, link).below(result.value())
  claim loads.guaranteed_load(network, link).below(result.value())

  demands = network.flows.map(flow => flow.demand)
  (demanded, needed) = (loads.carried(link, demands), loads.needed(network, link))
  most = if demanded.is_below(needed) { needed } else { demanded }
  proof ratio.adding_never_lowers(most.value(), ratio.one())
  most.plus(Fraction.whole(1))
}

spec fn demanded_load(network: Network, link: Link) -> Ratio {
  loads.load(link.crossings, network.flows.map(flow => flow.demand))
}
