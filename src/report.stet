// The text that the command prints. An exact number can be very long, so it goes last in its row,
// where it doesn't widen the others.
import unicode
import ./allocation { Allocation }
import ./loads { Overload }
import ./network { Network }

pub fn rates(network: Network, fair: Allocation) -> Text {
  var flows: List<List<Text>> = [["flow", "rate", "demand", "bottleneck", "exact rate"]]
  for at, flow in network.flows {
    rate = fair.rates[at]
    limit = bottleneck(network, fair.bottlenecks[at])
    flows.push([flow.name, rate.decimal(), flow.demand.decimal(), limit, "{rate}"])
  }

  var links: List<List<Text>> = [["link", "load", "capacity", "full", "exact load"]]
  for at, link in network.links {
    load = fair.loads[at]
    full = if load == link.capacity { "yes" } else { "no" }
    links.push([link.name, load.decimal(), link.capacity.decimal(), full, "{load}"])
  }

  [flows, links].map(rows => unicode.format_table(rows, [:left, :right, :right])).join("\n")
}

// Returns a line for each link.
pub fn overloads(network: Network, found: [Overload]) -> List<Text> {
  found.map(overload => {
    link = network.links[overload.link]
    "guarantees overload {link.name}: they need {overload.guaranteed}, and it has {link.capacity}"
  })
}

fn bottleneck(network: Network, links: [Size]) -> Text {
  if links.is_empty() { return "(demand met)" }
  links.map(link => network.links[link].name).join(", ")
}
