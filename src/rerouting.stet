// Where traffic goes while some links are down, and which guarantees that costs.
import ./fraction { Fraction, Positive }
import ./network { Flow, Network, Path, add_fractions }

// Every link and flow keeps its position. A flow that is cut off asks for nothing and is guaranteed
// nothing, so it gets a rate of 0, and counts toward no load or overload.
pub fn reroute(network: Network, down: Set<Size>) -> Network {
  network.with_flows(network.flows.map(flow => reroute_flow(flow, down)))
}

pub fn is_cut_off(flow: Flow, down: Set<Size>) -> Bool {
  not flow.paths.any(path => survives(path, down))
}

// The flows that are cut off and have a minimum, even an idle one, in the file's order.
pub fn lost_guarantees(network: Network, down: Set<Size>) -> List<Size> {
  var lost = List<Size>()
  for at, flow in network.flows {
    if is_cut_off(flow, down) and not flow.minimum.is_zero() { lost.push(at) }
  }

  lost
}

fn survives(path: Path, down: Set<Size>) -> Bool { not path.links.any(link => down.has(link)) }

fn reroute_flow(flow: Flow, down: Set<Size>) -> Flow {
  surviving = flow.paths.filter(path => survives(path, down))
  if surviving.is_empty() {
    return Flow { ..flow, minimum: Fraction.zero(), demand: Fraction.zero() }
  }

  Flow { ..flow, paths: share_traffic(surviving) }
}

// The paths share all of a flow's traffic in proportion to their fractions. If those are all 0, the
// first path is the standby, and takes it all.
fn share_traffic(paths: [Path]) -> List<Path> {
  require not paths.is_empty()

  total = Positive.of(add_fractions(paths))
    else return [Path { fraction: Fraction.whole(1), links: paths[0].links }]
  paths.map(path => Path { fraction: path.fraction.over(total), links: path.links })
}
