// The text that the command prints. An exact number can be very long, so it goes last in its row,
// where it doesn't widen the others.
import unicode
import ./allocation { Allocation, is_fair }
import ./changes { Change, Effect }
import ./fraction { Fraction }
import ./loads { Overload }
import ./network { Network }
import ./policing { Departure, Settings, TooCoarse }
import ./rerouting
import ./survey { Row }
import ./upgrade { Study }

pub fn rates(network: Network, fair: Allocation) -> Text {
  rate_table(network, fair) + "\n" + load_table(network, fair.loads, down: Set())
}

fn rate_table(network: Network, fair: Allocation) -> Text {
  var flows: List<List<Text>> = [["flow", "rate", "demand", "bottleneck", "exact rate"]]
  for at, flow in network.flows {
    rate = fair.rates[at]
    limit = bottleneck(network, fair.bottlenecks[at])
    flows.push([flow.name, rate.decimal(), flow.demand.decimal(), limit, "{rate}"])
  }

  unicode.format_table(flows, [:left, :right, :right])
}

fn load_table(network: Network, carried: [Fraction], down: Set<Size>) -> Text {
  var links: List<List<Text>> = [["link", "load", "capacity", "full", "exact load"]]
  for at, link in network.links {
    load = carried[at]
    full = if down.has(at) { "down" } else if load == link.capacity { "yes" } else { "no" }
    links.push([link.name, load.decimal(), link.capacity.decimal(), full, "{load}"])
  }

  unicode.format_table(links, [:left, :right, :right])
}

// Returns a line for each link.
pub fn overloads(network: Network, found: [Overload]) -> List<Text> {
  found.map(overload => {
    link = network.links[overload.link]
    "guarantees overload {link.name}: they need {overload.guaranteed}, and it has {link.capacity}"
  })
}

pub fn proposal(network: Network, study: Study) -> Text {
  link = network.links[study.link]
  var sections: List<Text> = ["Capacity of {link.name}: {link.capacity} -> {study.capacity}\n"]
  match study.before {
    :fair(before) => {
      changed = changes.of_upgrade(before, study.after)
      sections.push(change_summary(network, changed, [:gains, :loses]))
      if not changed.is_empty() {
        sections.push(change_table(network, before, study.after, changed))
      }
    }
    :overloaded(found) => {
      today = overloads(network, found).map(line => "Today, {line}.\n").join("")
      sections.push(today + "With the upgrade they fit, and the rates are:\n")
      sections.push(rate_table(network, study.after))
    }
  }

  if not study.handovers.is_empty() { sections.push(handover_table(network, study)) }
  sections.push(conclusion(network, study))
  sections.join("\n")
}

pub fn failure(network: Network, down: Set<Size>, before: Allocation, after: Allocation) -> Text {
  proved require is_fair(network, before), rerouting.is_fair_after(network, down, after)

  var sections: List<Text> = ["Down: {names(network, down.keys().sorted())}\n"]
  changed = changes.of_failure(network, down, before, after)
  sections.push(change_summary(network, changed, [:gains, :loses, :cut_off]))
  if not changed.is_empty() { sections.push(change_table(network, before, after, changed)) }

  lost = lost_guarantees(network, down)
  if not lost.is_empty() { sections.push(lost.join("\n") + "\n") }
  sections.push(load_table(network, after.loads, down))
  sections.join("\n")
}

// Returns a line for each flow.
pub fn lost_guarantees(network: Network, down: Set<Size>) -> List<Text> {
  rerouting.lost_guarantees(network, down).map(at => {
    flow = network.flows[at]
    "{flow.name} loses its guarantee of {flow.minimum}"
  })
}

pub fn survey_table(network: Network, found: [Row]) -> Text {
  var rows = List<List<Text>>()
  rows.push(["failure", "cut off", "guarantees lost", "losing", "rate lost", "overloads"])
  for row in found {
    outcome_cells: List<Text> = match row.outcome {
      :fits(losses) => ["{losses.losing}", losses.rate_lost.decimal(), "none"]
      :overloads(links) => ["-", "-", names(network, links.map(overload => overload.link))]
    }

    rows.push([row.name, "{row.cut_off}", "{row.guarantees_lost}"] + outcome_cells)
  }

  unicode.format_table(rows, [:left, :right, :right, :right, :right])
}

pub fn policers(network: Network, fair: Allocation, settings: Settings) -> Text {
  proved require is_fair(network, fair)
  proved require any step: Fraction { policing.are_safe(network, step, settings) }

  var rows: List<List<Text>> = [["flow", "steps", "setting", "fair rate"]]
  for at, flow in network.flows {
    setting = settings.rates[at].decimal()
    rows.push([flow.name, "{settings.counts[at]}", setting, fair.rates[at].decimal()])
  }

  unicode.format_table(rows, [:left, :right, :right, :right])
    + "\n"
    + load_table(network, settings.loads, down: Set())
}

// Returns a line for each flow whose setting isn't the nearest to its fair rate.
pub fn departures(network: Network, settings: Settings, found: [Departure]) -> List<Text> {
  found.map(departure => {
    Departure { flow, nearest, reason } = departure
    why = match reason {
      :keeps_guarantee => "to keep its guarantee"
      :fits_links => "to fit its links"
    }

    "the steps for {network.flows[flow].name} are {settings.counts[flow]} and not {nearest}, {why}"
  })
}

// Returns a line for each flow whose setting is below its minimum.
pub fn cut_guarantees(network: Network, settings: Settings) -> List<Text> {
  policing.cut_guarantees(network, settings).map(at => {
    flow = network.flows[at]
    "the setting for {flow.name} is {settings.rates[at]}, below its guarantee of {flow.minimum}"
  })
}

// Returns a line for each link.
pub fn too_coarse(network: Network, found: TooCoarse) -> List<Text> {
  overloads(network, found.links).map(line => "in whole steps, {line}")
}

table word_in_summary(effect: Effect) -> Str {
  :gains   => "gaining"
  :loses   => "losing"
  :cut_off => "cut off"
}

table word_in_row(effect: Effect) -> Str {
  :gains   => "gains"
  :loses   => "loses"
  :cut_off => "cut off"
}

fn change_summary(network: Network, changed: [Change], counted: [Effect]) -> Text {
  counts = counted.map(effect => {
    "{changed.count(change => change.effect == effect)} {word_in_summary(effect)}"
  })

  "Flows: {counts.join(", ")}, {network.flows.size - changed.size} unchanged\n"
}

// The exact amounts can be very long, so each is dropped as soon as its row is made.
fn change_table(
  network: Network,
  before: Allocation,
  after: Allocation,
  take changed: List<Change>,
) -> Text {
  var rows = List<List<Text>>()
  rows.push(["flow", "effect", "by", "before", "after", "bottleneck", "exact rate"])
  for change in take changed { rows.push(change_row(network, before, after, change)) }
  unicode.format_table(rows, [:left, :left, :right, :right, :right])
}

fn change_row(
  network: Network,
  before: Allocation,
  after: Allocation,
  change: Change,
) -> List<Text> {
  Change { flow, effect, amount } = change
  was = bottleneck(network, before.bottlenecks[flow])
  now = if effect is :cut_off { "(no path)" } else { bottleneck(network, after.bottlenecks[flow]) }
  [
    network.flows[flow].name,
    word_in_row(effect),
    amount.decimal(),
    before.rates[flow].decimal(),
    after.rates[flow].decimal(),
    if was == now { was } else { "{was} -> {now}" },
    "{before.rates[flow]} -> {after.rates[flow]}",
  ]
}

fn handover_table(network: Network, study: Study) -> Text {
  var rows: List<List<Text>> = [["flow", "capacity", "next bottleneck", "exact capacity"]]
  for handover in study.handovers {
    next = bottleneck(network, handover.next_bottlenecks)
    capacity = handover.capacity
    rows.push([network.flows[handover.flow].name, capacity.decimal(), next, "{capacity}"])
  }

  "The capacity at which {network.links[study.link].name} stops holding each flow back:\n\n"
    + unicode.format_table(rows, [:left, :right])
}

fn conclusion(network: Network, study: Study) -> Text {
  name = network.links[study.link].name
  takeover = study.takeover else return "No flow crosses {name}, so its capacity changes no rate.\n"
  point = in_both_forms(takeover.capacity)
  reason = if takeover.capacity == study.guaranteed {
    "The guarantees on {name} need a capacity of {point}"
  } else {
    "Beyond a capacity of {point}, {outcome(network, name, takeover.links)}"
  }

  has_enough = not network.links[study.link].capacity.is_below(takeover.capacity)
  remark = if has_enough { ", and it has that much already" } else { "" }
  "{reason}.\nMore than that on {name} changes no rate{remark}.\n"
}

fn outcome(network: Network, link_name: Str, successors: [Size]) -> Text {
  match successors.size {
    0 => "the last flows that {link_name} held back are satisfied"
    1 => "link {names(network, successors)} takes over"
    else => "links {names(network, successors)} take over"
  }
}

fn in_both_forms(number: Fraction) -> Text {
  exact = "{number}"
  if exact.has('/') { "{number.decimal()} (exactly {exact})" } else { exact }
}

fn bottleneck(network: Network, links: [Size]) -> Text {
  if links.is_empty() { "(demand met)" } else { names(network, links) }
}

fn names(network: Network, links: [Size]) -> Text {
  links.map(link => network.links[link].name).join(", ")
}
