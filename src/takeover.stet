// How far it pays to raise one link's capacity.
//
// Filling goes the same way, whatever a link's capacity, until that link is full. So one run with
// the link unlimited covers every capacity: the link stops holding a flow back once it can carry
// the flow's stopping load, which is what it had on it, in that run, when the flow froze. Idle
// guarantees are no load in that run, but there are no rates unless the link can carry them too, so
// no handover is below what they need.
part proofs/takeover

import ./allocation { Allocation }
import ./fraction { Fraction }
import ./loads
import ./network { Crossing, Link, Network, crosses }
import ./proofs/ratio { Ratio }
import ./proofs/totals
import ./proofs/trials { Trial }

// From `capacity` up, the flow gains nothing more. It's then held back by `next_bottlenecks`, or
// satisfied if there are none.
pub data Handover { flow: Size, capacity: Fraction, next_bottlenecks: List<Size> }

// Beyond `capacity`, the link isn't full and no rate changes. `links` take over the last flows that
// it held back, and there are none if those flows are satisfied.
pub data Takeover { capacity: Fraction, links: List<Size> }

// The network with more capacity on `link` than its flows can fill, and the fair rates there.
// `order` has the link's flows in the order that they stop.
type UnlimitedRun { network: Network, link: Size, fair: Allocation, order: List<Size> }

// The loads that a replay is asked for.
type Threshold = at_least(Fraction) | above(Fraction)

// No rates are fair at a capacity that fails this, so rules about fair rates can't rule one out.
pub spec fn fits_guarantees(network: Network, link: Int, capacity: Ratio) -> Bool {
  0 <= link < network.links.size
    and loads.guaranteed_load(network, network.links[link]).at_most(capacity)
}

pub spec fn is_handover(network: Network, link: Int, handover: Handover) -> Bool {
  hands_over(network, link, handover.flow, handover.capacity.value(), handover.next_bottlenecks)
}

// What a Handover promises, about the fair rates at every capacity that the link could have.
spec fn hands_over(network: Network, link: Int, flow: Size, point: Ratio, next: [Size]) -> Bool {
  bottleneck_changes = every trial: Trial {
    if trial.is_of(network, link) {
      (if trial.capacity(link).below(point) { trial.is_held_by(flow, link) })
        and if point.below(trial.capacity(link)) {
          trial.fair.bottlenecks.get(flow) is some(named) and named == next
        }
    }
  }

  rate_stops_rising = every trial: Trial {
    every ample: Trial {
      if trial.is_of(network, link)
          and ample.is_of(network, link)
          and point.at_most(ample.capacity(link)) {
        if trial.capacity(link).below(point) {
          trial.rate(flow).below(ample.rate(flow))
        } else {
          trial.rate(flow) == ample.rate(flow)
        }
      }
    }
  }

  fits_guarantees(network, link, point) and bottleneck_changes and rate_stops_rising
}

// From `point` up, the link's capacity changes no rate. With any less, it holds some flow to less.
pub spec fn is_takeover_point(network: Network, link: Int, point: Ratio) -> Bool {
  fits_guarantees(network, link, point) and every trial: Trial {
    every ample: Trial {
      if trial.is_of(network, link)
          and ample.is_of(network, link)
          and point.at_most(ample.capacity(link)) {
        if trial.capacity(link).below(point) {
          any flow in 0..network.flows.size {
            trial.is_held_by(flow, link) and trial.rate(flow).below(ample.rate(flow))
          }
        } else {
          every flow in 0..network.flows.size { trial.rate(flow) == ample.rate(flow) }
        }
      }
    }
  }
}

// The links that take over are the next bottlenecks of the flows that are handed over last.
pub spec fn names_successors(takeover: Takeover, all: [Handover]) -> Bool {
  (every j, later in takeover.links {
    every i in 0..j { takeover.links[i] < later }
  })
    and every link: Size {
      takeover.links.has(link) == is_next_at(all, takeover.capacity.value(), link)
    }
}

spec fn is_next_at(all: [Handover], capacity: Ratio, link: Size) -> Bool {
  any handover in all {
    handover.capacity.value() == capacity and handover.next_bottlenecks.has(link)
  }
}

// These are right and in order. Each flow that crosses the link has one, unless it comes too early.
pub spec fn lists_handovers_from(
  cutoff: Ratio,
  network: Network,
  link: Int,
  all: [Handover],
) -> Bool {
  if not (0 <= link < network.links.size) { return false }
  crossings = network.links[link].crossings
  is_rising(all)
    and (every handover in all {
      crosses(handover.flow, crossings) and is_handover(network, link, handover)
    })
    and every crossing in crossings {
      all.any(handover => handover.flow == crossing.flow)
        or is_early(network, link, crossing.flow, cutoff, last_capacity(all))
    }
}

// The flow's handover is below both the cutoff and the last one.
spec fn is_early(network: Network, link: Int, flow: Size, cutoff: Ratio, last: Ratio) -> Bool {
  any point: Ratio {
    any next: List<Size> {
      hands_over(network, link, flow, point, next) and point.below(cutoff) and point.below(last)
    }
  }
}

// No flow is repeated. They go by rising capacity, with ties in the file's order.
spec fn is_rising(all: [Handover]) -> Bool {
  every j, later in all {
    every i in 0..j {
      all[i].flow != later.flow
        and all[i].capacity.value().at_most(later.capacity.value())
        and if all[i].capacity.value() == later.capacity.value() { all[i].flow < later.flow }
    }
  }
}

pub spec fn last_capacity(all: [Handover]) -> Ratio {
  if all.last() is some(last) { last.capacity.value() } else { ratio.zero() }
}

// Returns the handovers from `cutoff` up, or else the last ones. The others aren't worked out,
// since their exact capacities can be very long. Fails if the guarantees overload another link.
pub fn handovers(network: Network, link: Size, cutoff: Fraction) -> List<Handover> {
  require link < network.links.size
  claim fails
    == any at, other in network.links { at != link and loads.is_overloaded(network, other) }
  claim if succeeds {
    result.is_empty() == network.links[link].crossings.is_empty()
  }

  claim if succeeds { lists_handovers_from(cutoff.value(), network, link, result) }
  claim if succeeds { is_takeover_point(network, link, last_capacity(result)) }

  run = run_unlimited(network, link)
  needed = loads.needed(network, network.links[link])

  // The last flow to stop does so at the link's final load. Its handover gives the takeover, so
  // it's wanted even if the cutoff is higher.
  lowest_wanted = cutoff.lesser(run.fair.loads[link])
  found = if needed.is_below(lowest_wanted) {
    handovers_from(lowest_wanted, network, run)
  } else {
    every_handover(network, run, needed)
  }

  proof last_handover_is_takeover(cutoff.value(), network, link, found)
  found
}

fn run_unlimited(network: Network, link: Size) -> UnlimitedRun {
  require link < network.links.size
  claim fails
    == any at, other in network.links { at != link and loads.is_overloaded(network, other) }
  claim if succeeds { result.link == link and result.is_of(network) }

  ample = network.with_capacity(link, never_full(network, network.links[link]))
  fair = allocation.allocate(ample)

  // No flow is above its demand, so the link isn't full.
  proof loads.load_rises_with_rates(
    ample.links[link].crossings,
    fair.rates,
    network.flows.map(flow => flow.demand),
  )

  order = by_rising_level(ample.links[link], fair.levels)
  UnlimitedRun { network: ample, link, fair, order }
}

// Above what the guarantees need, each handover is at its flow's stopping load.
fn handovers_from(lowest: Fraction, network: Network, run: UnlimitedRun) -> List<Handover> {
  proved require run.is_of(network)
  proved require loads.guaranteed_load(network, network.links[run.link]).below(lowest.value())
  proved require lowest.value().at_most(run.fair.loads[run.link].value())
  claim lists_handovers_from(lowest.value(), network, run.link, result)

  late = replay_backward(run, :at_least(lowest))
  proof skipped_flows_are_early(network, run, lowest, late)
  late
}

// The flows that stop before the link carries what its guarantees need all tie at that capacity.
fn every_handover(network: Network, run: UnlimitedRun, needed: Fraction) -> List<Handover> {
  proved require run.is_of(network)
  proved require needed.value() == loads.guaranteed_load(network, network.links[run.link])
  claim lists_handovers_from(ratio.zero(), network, run.link, result)

  late = replay_backward(run, :above(needed))
  tied = tied_at(needed, run.fair, run.order[..run.order.size - late.size])
  proof skipped_flows_tie(network, run, needed, tied, late)
  tied + late
}

// Ties go in the file's order.
fn tied_at(capacity: Fraction, fair: Allocation, flows: [Size]) -> List<Handover> {
  proved require every j, flow in flows {
    flow < fair.bottlenecks.size and every i in 0..j { flows[i] != flow }
  }

  claim lists_ties(result, capacity.value(), fair, flows)

  flows.sorted().map(flow => Handover { flow, capacity, next_bottlenecks: fair.bottlenecks[flow] })
}

// Replays the filling of the link backward from its end. Returns a handover at each flow's stopping
// load, for as long as those meet the threshold.
fn replay_backward(run: UnlimitedRun, threshold: Threshold) -> List<Handover> {
  proved require run.link < run.network.links.size and allocation.is_fair(run.network, run.fair)
  proved require is_stopping_order(run.network.links[run.link], run.fair.levels, run.order)
  spec trial = run.trial()
  claim lists_stopping_loads(result, trial, run.network.links[run.link], run.order, threshold)

  UnlimitedRun { network, link, fair, order } = run
  upgraded = network.links[link]
  speeds = speeds_on(network, upgraded)
  var found = List<Handover>(), load = fair.loads[link], rising = Fraction.zero()
  proof filling_ends(trial, link, order)
  for at, flow in reverse order {
    invariant load.value() == load_after(trial, upgraded, order, at)
    invariant rising.value() == speed_without(network, upgraded, order[..at])
    invariant found.size == order.size - at and every i, handover in found {
      is_at_stopping_load(handover, trial, upgraded, order[order.size - 1 - i])
        and threshold.admits(handover.capacity.value())
    }

    if not threshold.is_met_by(load) { break }
    found.push(Handover { flow, capacity: load, next_bottlenecks: fair.bottlenecks[flow] })

    earlier = if at == 0 { Fraction.zero() } else { fair.levels[order[at - 1]] }
    rise = fair.levels[flow].minus(earlier) else panic("the flows are sorted by level")
    rising = rising.plus(speeds[flow])
    proof flow_stops(network, upgraded, order, at)
    load = load.minus(rising.times(rise)) else panic("the load includes what the flows added")
    proof filling_advances(trial, upgraded, order, at, earlier.value(), rise.value())
    proof ratio.sums_cancel(
      load.value(),
      load_after(trial, upgraded, order, at),
      rising.value().times(rise.value()),
    )
  }

  found.reverse()
  found
}

fn Threshold.is_met_by(self, load: Fraction) -> Bool {
  claim result == @admits(load.value())

  match self {
    :at_least(bound) => not load.is_below(bound)
    :above(bound) => bound.is_below(load)
  }
}

// Returns, for each flow, how fast it adds to the link's load as the level rises.
fn speeds_on(network: Network, link: Link) -> List<Fraction> {
  claim result.size == network.flows.size
  claim every flow, speed in result { speed.value() == speed_of(network, link.crossings, flow) }

  var speeds = List.filled(network.flows.size, Fraction.zero())
  for at, crossing in link.crossings {
    invariant speeds.size == network.flows.size and every flow, speed in speeds {
      speed.value() == speed_of(network, link.crossings[..at], flow)
    }

    added = crossing.part.times(network.flows[crossing.flow].weight)
    speeds[crossing.flow] = speeds[crossing.flow].plus(added)
    prove every flow, speed in speeds {
      speed.value() == speed_of(network, link.crossings[..at + 1], flow)
    } by {
      crossing_adds_speed(network, link.crossings, at, flow)
    }
  }

  speeds
}

// Returns the flows that cross the link, in the order that they stop, with ties in the file's.
fn by_rising_level(link: Link, levels: [Fraction]) -> List<Size> {
  proved require every crossing in link.crossings { crossing.flow < levels.size }
  claim is_stopping_order(link, levels, result)

  var flows = Set.of(link.crossings.map(crossing => crossing.flow)).keys()
  flows.sort_with((a, b) => stops_sooner(levels, a, b))

  // The sort's own claim needs comparisons that can't run out of memory, so the order is checked.
  for at, flow in flows {
    invariant every j in 0..at {
      every i in 0..j { stops_before(levels, flows[i], flows[j]) }
    }

    if at > 0 and not stops_sooner(levels, flows[at - 1], flow) { panic("the flows are sorted") }
  }

  flows
}

fn stops_sooner(levels: [Fraction], a: Size, b: Size) -> Bool {
  claim result == stops_before(levels, a, b)

  order = levels[a].compare(levels[b])
  order < 0 or (order == 0 and a < b)
}

// Returns none if no flow crosses the link.
pub fn last_of(all: [Handover]) -> Takeover? {
  claim (result is none) == all.is_empty()
  claim if result is some(takeover) {
    takeover.capacity.value() == last_capacity(all) and names_successors(takeover, all)
  }

  capacity = (try all.last()).capacity
  var links = Set<Size>()
  for at, handover in all {
    invariant every link: Size {
      links.has(link) == is_next_at(all[..at], capacity.value(), link)
    }

    if handover.capacity == capacity { links.extend(handover.next_bottlenecks) }
  }

  Takeover { capacity, links: links.keys().sorted() }
}

// Returns a capacity that the link's flows can't fill, even at their full demands, and that
// carries their guarantees.
fn never_full(network: Network, link: Link) -> Fraction {
  claim demanded_load(network, link).below(result.value())
  claim loads.guaranteed_load(network, link).below(result.value())

  demands = network.flows.map(flow => flow.demand)
  (demanded, needed) = (loads.carried(link, demands), loads.needed(network, link))
  most = if demanded.is_below(needed) { needed } else { demanded }
  proof ratio.adding_never_lowers(most.value(), ratio.one())
  most.plus(Fraction.whole(1))
}

spec fn demanded_load(network: Network, link: Link) -> Ratio {
  loads.load(link.crossings, network.flows.map(flow => flow.demand))
}
