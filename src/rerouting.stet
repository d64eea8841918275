// Where traffic goes while some links are down, and which guarantees that costs.
import ./allocation { Allocation, Overloaded, is_fair, is_in_order }
import ./fraction { Fraction, Positive }
import ./loads { Overload }
import ./network { Flow, Network, Path, add_fractions, are_same_links, sum_of_fractions }
import ./proofs/ratio { Ratio }

pub spec fn avoids(path: Path, down: Set<Size>) -> Bool {
  every link in path.links { not down.has(link) }
}

pub spec fn has_path_left(flow: Flow, down: Set<Size>) -> Bool {
  any path in flow.paths { avoids(path, down) }
}

pub spec fn loses_guarantee(flow: Flow, down: Set<Size>) -> Bool {
  not has_path_left(flow, down) and flow.minimum.value() != ratio.zero()
}

pub spec fn is_rerouted(now: Network, was: Network, down: Set<Size>) -> Bool {
  are_same_links(now.links, was.links)
    and now.flows.size == was.flows.size
    and every at, flow in was.flows { is_rerouted_flow(now.flows[at], flow, down) }
}

pub spec fn is_fair_after(network: Network, down: Set<Size>, after: Allocation) -> Bool {
  any rerouted: Network {
    is_rerouted(rerouted, network, down) and is_fair(rerouted, after)
  }
}

pub spec fn are_overloads_after(network: Network, down: Set<Size>, found: [Overload]) -> Bool {
  found.size > 0 and any rerouted: Network {
    is_rerouted(rerouted, network, down) and loads.lists_overloads(rerouted, found)
  }
}

pub spec fn is_rerouted_flow(now: Flow, was: Flow, down: Set<Size>) -> Bool {
  if has_path_left(was, down) {
    identical(now, Flow { ..was, paths: now.paths })
      and (every path in now.paths { avoids(path, down) })
      and shares_traffic(now.paths, was.paths.filter(path => avoids(path, down)))
  } else {
    now.minimum.value() == ratio.zero() and now.demand.value() == ratio.zero()
  }
}

spec fn shares_traffic(paths: [Path], surviving: [Path]) -> Bool {
  total = sum_of_fractions(surviving)
  if total == ratio.zero() {
    paths.size == 1
      and surviving.size > 0
      and paths[0].links == surviving[0].links
      and paths[0].fraction.value() == ratio.one()
  } else {
    paths.size == surviving.size and every at, path in paths {
      path.links == surviving[at].links
        and path.fraction.value().times(total) == surviving[at].fraction.value()
    }
  }
}

// Fails if the rerouted guarantees overload a link.
pub fn fair_rates(network: Network, down: Set<Size>) -> Allocation {
  claim if succeeds { is_fair_after(network, down, result) }
  claim if fails Overloaded(overloaded) { are_overloads_after(network, down, overloaded.links) }

  allocation.allocate(reroute(network, down))
}

// Every link and flow keeps its position. A flow that is cut off asks for nothing and is guaranteed
// nothing, so it gets a rate of 0, and counts toward no load or overload.
fn reroute(network: Network, down: Set<Size>) -> Network {
  claim is_rerouted(result, network, down)

  network.with_flows(network.flows.map(flow => reroute_flow(flow, down)))
}

pub fn is_cut_off(flow: Flow, down: Set<Size>) -> Bool {
  claim result == not has_path_left(flow, down)

  not flow.paths.any(path => survives(path, down))
}

// The flows that are cut off and have a minimum, even an idle one, in the file's order.
pub fn lost_guarantees(network: Network, down: Set<Size>) -> List<Size> {
  claim result.size == network.flows.count(flow => loses_guarantee(flow, down))
  claim is_in_order(result, network.flows.size)
  claim every at, flow in network.flows { result.has(at) == loses_guarantee(flow, down) }

  var lost = List<Size>()
  for at, flow in network.flows {
    if is_cut_off(flow, down) and not flow.minimum.is_zero() { lost.push(at) }
  }

  lost
}

fn survives(path: Path, down: Set<Size>) -> Bool {
  claim result == avoids(path, down)

  not path.links.any(link => down.has(link))
}

fn reroute_flow(flow: Flow, down: Set<Size>) -> Flow {
  proved require sum_of_fractions(flow.paths) == ratio.one()
  claim is_rerouted_flow(result, flow, down) and sum_of_fractions(result.paths) == ratio.one()

  surviving = flow.paths.filter(path => survives(path, down))
  if surviving.is_empty() {
    return Flow { ..flow, minimum: Fraction.zero(), demand: Fraction.zero() }
  }

  Flow { ..flow, paths: share_traffic(surviving) }
}

// The paths share all of a flow's traffic in proportion to their fractions. If those are all 0, the
// first path is the standby, and takes it all.
fn share_traffic(paths: [Path]) -> List<Path> {
  require not paths.is_empty()
  claim shares_traffic(result, paths) and sum_of_fractions(result) == ratio.one()

  total = Positive.of(add_fractions(paths))
    else return [Path { fraction: Fraction.whole(1), links: paths[0].links }]
  scaled = paths.map(path => Path { fraction: path.fraction.over(total), links: path.links })
  proof sums_scale(scaled, paths, total.value())
  proof ratio.only_one_changes_nothing(sum_of_fractions(scaled), total.value())
  scaled
}

proof fn sums_scale(small: [Path], large: [Path], factor: Ratio) {
  require small.size == large.size
  require every at, path in small {
    path.fraction.value().times(factor) == large[at].fraction.value()
  }

  claim sum_of_fractions(small).times(factor) == sum_of_fractions(large)

  if small.last() is some(last) {
    rest = small[..small.size - 1]
    sums_scale(rest, large[..rest.size], factor)
    ratio.products_distribute(factor, sum_of_fractions(rest), last.fraction.value())
  }
}
