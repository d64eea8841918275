// The rerouted network that unused_links.stet reasons about. Only this module can build a Network.
part of network

// Flows whose paths put just as much on each link can keep the same crossings.
pub spec fn Network.with_like_flows(self, flows: List<Flow>) -> Network {
  require flows.size == @flows.size
  require every flow in flows { sum_of_fractions(flow.paths) == ratio.one() }
  require every at, flow in flows {
    every link in 0..@links.size { part_on(flow.paths, link) == part_on(@flows[at].paths, link) }
  }

  Network { links: @links, flows: Frozen.of(flows), groups: @groups }
}
