// Why the survey needn't solve the network again if no flow crosses the links that fail.
import ../allocation { Allocation, is_fair }
import ../network { Flow, Network, Path, part_on, sum_of_fractions }
import ../rerouting { avoids, has_path_left, is_fair_after, is_rerouted_flow }
import ./ratio
import ./traffic

// Only paths with a fraction of 0 can name a link that no flow crosses, so the others all survive.
pub proof fn change_nothing(network: Network, down: Set<Size>, fair: Allocation) {
  require is_fair(network, fair)
  require every link in down {
    link < network.links.size and network.links[link].crossings.is_empty()
  }

  claim is_fair_after(network, down, fair)
  claim every flow in network.flows { has_path_left(flow, down) }

  prove every at, flow in network.flows { loses_no_traffic(flow.paths, down) } by {
    prove every link in down { not traffic.uses_link(flow.paths, link) } by {
      traffic.crossing_is_using(network, link, Size(at))
    }
  }

  flows = network.flows.map(flow => without_down_paths(flow, down))
  prove every at, flow in network.flows {
    is_rerouted_flow(flows[at], flow, down)
      and has_path_left(flow, down)
      and sum_of_fractions(flows[at].paths) == ratio.one()
  } by {
    keeps_its_fractions(flow, down)
  }

  prove every at, flow in network.flows {
    every link in 0..network.links.size {
      part_on(flows[at].paths, link) == part_on(flow.paths, link)
    }
  } by {
    empty_paths_add_nothing(flow.paths, down, link)
  }

  rerouted = network.with_like_flows(flows)
  prove identical(flows.map(flow => flow.minimum), network.flows.map(flow => flow.minimum))
  prove is_fair(rerouted, fair)
}

spec fn loses_no_traffic(paths: [Path], down: Set<Size>) -> Bool {
  every path in paths { avoids(path, down) or path.fraction.value() == ratio.zero() }
}

spec fn without_down_paths(flow: Flow, down: Set<Size>) -> Flow {
  Flow { ..flow, paths: flow.paths.filter(path => avoids(path, down)) }
}

proof fn keeps_its_fractions(flow: Flow, down: Set<Size>) {
  require loses_no_traffic(flow.paths, down), sum_of_fractions(flow.paths) == ratio.one()

  left = without_down_paths(flow, down)
  claim is_rerouted_flow(left, flow, down) and has_path_left(flow, down)
  claim sum_of_fractions(left.paths) == ratio.one()

  empty_paths_add_nothing(flow.paths, down, 0)
  prove every path in left.paths {
    path.fraction.value().times(ratio.one()) == path.fraction.value()
  }
}

proof fn empty_paths_add_nothing(paths: [Path], down: Set<Size>, link: Int) {
  require loses_no_traffic(paths, down)

  surviving = paths.filter(path => avoids(path, down))
  claim sum_of_fractions(surviving) == sum_of_fractions(paths)
  claim part_on(surviving, link) == part_on(paths, link)

  if paths.size > 0 {
    empty_paths_add_nothing(paths[..paths.size - 1], down, link)
    filter_join(paths[..paths.size - 1], paths[paths.size - 1..], path => avoids(path, down))
  }
}
