// All that the command should print for a Plan, worked out from the model and README.md alone.
import unicode
import server/scenarios { CommandResult }
import ./arithmetic { Number, number }
import ./model { Answer, Plan }

pub fn rates(plan: Plan) -> CommandResult {
  if plan.flows.is_empty() { return no_flow() }
  if not plan.overloaded_links().is_empty() { return refusal(plan) }

  answer = plan.solve()
  CommandResult { stdout: "{rate_table(plan, answer)}\n{link_table(plan, answer.rates, down: [])}" }
}

pub fn upgrade(plan: Plan, link: Int, capacity: Number) -> CommandResult {
  if plan.flows.is_empty() { return no_flow() }

  upgraded = plan.with_capacity(link, capacity)
  if not upgraded.overloaded_links().is_empty() { return refusal(upgraded) }

  today = plan.capacities[link]
  var stdout = "Capacity of l{link}: {today} -> {capacity}\n\n"
  if plan.overloaded_links().is_empty() {
    stdout.add(changes(plan.solve(), upgraded.solve()))
  } else {
    stdout.add("Today, {overload(plan, link)}.\nWith the upgrade they fit, and the rates are:\n\n")
    stdout.add(rate_table(upgraded, upgraded.solve()))
  }

  all = handovers(plan, link)
  lower = if capacity.is_below(today) { capacity } else { today }
  stdout.add(handover_table(link, all.filter(handover => lower.is_below(handover.capacity))))
  CommandResult { stdout: "{stdout}\n{conclusion(plan, link, all)}" }
}

pub fn failure(plan: Plan, down: [Int]) -> CommandResult {
  if plan.flows.is_empty() or not plan.overloaded_links().is_empty() { return rates(plan) }

  (rerouted, cut_off) = (plan.rerouted(down), plan.cut_off(down))
  lost = cut_off
    .filter(flow => plan.flows[flow].minimum != number(0))
    .map(flow => "f{flow} loses its guarantee of {plan.flows[flow].minimum}\n")
  if not rerouted.overloaded_links().is_empty() {
    stderr = refusal(rerouted).stderr + lost.map(line => "fairshare: {line}").join("")
    return CommandResult { exit_code: 1, stderr }
  }

  answer = rerouted.solve()
  var after = copy answer
  for flow in cut_off {
    after.rates.insert(flow, number(0))
    after.bottlenecks.insert(flow, [])
  }

  var stdout = "Down: {named(plan.links().filter(link => down.has(link)))}\n\n"
  stdout.add(changes(plan.solve(), after, cut_off) + "\n")
  if not lost.is_empty() { stdout.add(lost.join("") + "\n") }
  stdout.add(link_table(rerouted, answer.rates, down))
  CommandResult { exit_code: if lost.is_empty() { 0 } else { 4 }, stdout }
}

data SurveyRow { cells: List<Text>, overloads: Bool, guarantees_lost: Int, rate_lost: Number }

pub fn survey(plan: Plan) -> CommandResult {
  if plan.flows.is_empty() or not plan.overloaded_links().is_empty() { return rates(plan) }

  before = plan.solve()
  var found = plan.links().map(link => survey_row(plan, before, "l{link}", [link]))
  for at, group in plan.groups { found.push(survey_row(plan, before, "g{at}", group)) }

  // Sorts are stable, so the last one counts most.
  found.sort_with((a, b) => b.rate_lost.is_below(a.rate_lost))
  found.sort_by(row => (not row.overloads, -row.guarantees_lost))

  var rows = found.map(row => row.cells)
  rows.insert(0, ["failure", "cut off", "guarantees lost", "losing", "rate lost", "overloads"])
  CommandResult {
    exit_code: if found.all(row => not row.overloads and row.guarantees_lost == 0) { 0 } else { 4 },
    stdout: unicode.format_table(rows, [:left, :right, :right, :right, :right]),
  }
}

fn survey_row(plan: Plan, before: Answer, name: Str, down: [Int]) -> SurveyRow {
  (rerouted, cut_off) = (plan.rerouted(down), plan.cut_off(down))
  guarantees_lost = cut_off.count(flow => plan.flows[flow].minimum != number(0))
  var cells: List<Text> = [name, "{cut_off.size}", "{guarantees_lost}"]
  var rate_lost = number(0), losing = 0
  if not rerouted.overloaded_links().is_empty() {
    cells += ["-", "-", named(rerouted.overloaded_links())]
    return SurveyRow { cells, overloads: true, guarantees_lost, rate_lost }
  }

  var new_rates = rerouted.solve().rates
  for flow, was in before.rates {
    now = if cut_off.has(flow) { number(0) } else { new_rates.remove(0) }
    if now.is_below(was) { rate_lost = rate_lost.plus(was.minus(now)) }
    if now.is_below(was) and not cut_off.has(flow) { losing += 1 }
  }

  cells += ["{losing}", rate_lost.decimal(), "none"]
  SurveyRow { cells, overloads: false, guarantees_lost, rate_lost }
}

pub fn policers(plan: Plan, step: Number) -> CommandResult {
  if plan.flows.is_empty() or not plan.overloaded_links().is_empty() { return rates(plan) }

  guaranteed = plan.guaranteed_steps(step)
  if not plan.allows(guaranteed, step) { return too_coarse(plan, model.in_steps(guaranteed, step)) }

  fair = plan.solve().rates
  counts = plan.policer_steps(fair, step)
  settings = model.in_steps(counts, step)
  var rows: List<List<Text>> = [["flow", "steps", "setting", "fair rate"]], stderr = ""
  for flow, count in counts {
    rows.push(["f{flow}", "{count}", settings[flow].decimal(), fair[flow].decimal()])
    nearest = fair[flow].nearest_steps(step)
    start = "fairshare: the steps for f{flow} are {count} and not {nearest}"
    if count > nearest { stderr.add("{start}, to keep its guarantee\n") }
    if count < nearest { stderr.add("{start}, to fit its links\n") }
  }

  var exit_code: u8 = 0
  for at, flow in plan.flows {
    if not settings[at].is_below(flow.minimum) { continue }
    stderr.add("fairshare: the setting for f{at} is {settings[at]}, ")
    stderr.add("below its guarantee of {flow.minimum}\n")
    exit_code = 4
  }

  table = unicode.format_table(rows, [:left, :right, :right, :right])
  CommandResult { exit_code, stdout: "{table}\n{link_table(plan, settings, down: [])}", stderr }
}

fn too_coarse(plan: Plan, lowest: [Number]) -> CommandResult {
  var stderr = ""
  for link, capacity in plan.capacities {
    need = plan.load(link, lowest)
    if not capacity.is_below(need) { continue }
    stderr.add("fairshare: in whole steps, guarantees overload l{link}: ")
    stderr.add("they need {need}, and it has {capacity}\n")
  }

  CommandResult { exit_code: 1, stderr }
}

pub data Handover { flow: Int, capacity: Number, next: List<Int> }

// What an ample link carries at the moment that each of its flows freezes, or what its guarantees
// need if that is more. takeover.tests confirms such capacities by solving the network to either
// side of them.
pub fn handovers(plan: Plan, link: Int) -> List<Handover> {
  ample = plan.with_capacity(link, number(1_000_000))
  if not ample.overloaded_links().is_empty() { return [] }

  answer = ample.solve()
  needed = plan.guaranteed(link)
  var all = plan.flows_on(link).map(flow => {
    load = plan.load(link, answer.rates_on_freezing[flow])
    capacity = if load.is_below(needed) { needed } else { load }
    Handover { flow, capacity, next: answer.bottlenecks[flow] }
  })

  all.sort_with((a, b) => a.capacity.is_below(b.capacity))
  all
}

fn no_flow() -> CommandResult {
  CommandResult { exit_code: 2, stderr: "fairshare: the file declares no flow\n" }
}

fn refusal(plan: Plan) -> CommandResult {
  lines = plan.overloaded_links().map(link => "fairshare: {overload(plan, link)}\n")
  CommandResult { exit_code: 1, stderr: lines.join("") }
}

fn overload(plan: Plan, link: Int) -> Text {
  has = plan.capacities[link]
  "guarantees overload l{link}: they need {plan.guaranteed(link)}, and it has {has}"
}

fn rate_table(plan: Plan, answer: Answer) -> Text {
  var rows: List<List<Text>> = [["flow", "rate", "demand", "bottleneck", "exact rate"]]
  for flow, rate in answer.rates {
    demand = plan.flows[flow].demand.decimal()
    rows.push(["f{flow}", rate.decimal(), demand, named(answer.bottlenecks[flow]), "{rate}"])
  }

  unicode.format_table(rows, [:left, :right, :right])
}

fn link_table(plan: Plan, sent: [Number], down: [Int]) -> Text {
  var rows: List<List<Text>> = [["link", "load", "capacity", "full", "exact load"]]
  for link, capacity in plan.capacities {
    load = plan.load(link, sent)
    full = if load.is_below(capacity) { "no" } else { "yes" }
    state = if down.has(link) { "down" } else { full }
    rows.push(["l{link}", load.decimal(), capacity.decimal(), state, "{load}"])
  }

  unicode.format_table(rows, [:left, :right, :right])
}

// Only a failure has a list of the flows that are cut off.
fn changes(before: Answer, after: Answer, cut_off: [Int]? = none) -> Text {
  cut = cut_off else []
  flows = List.filled_by(before.rates.size, flow => flow).filter(flow => not cut.has(flow))
  gaining = flows.filter(flow => before.rates[flow].is_below(after.rates[flow]))
  losing = flows.filter(flow => after.rates[flow].is_below(before.rates[flow]))
  unchanged = flows.count(flow => before.rates[flow] == after.rates[flow])
  var counts = "Flows: {gaining.size} gaining, {losing.size} losing, "
  if cut_off is not none { counts.add("{cut.size} cut off, ") }
  counts.add("{unchanged} unchanged\n")
  if gaining.is_empty() and losing.is_empty() and cut.is_empty() { return counts }

  var rows = List<List<Text>>()
  rows.push(["flow", "effect", "by", "before", "after", "bottleneck", "exact rate"])
  for flow in gaining + losing + cut {
    (was, now) = (before.rates[flow], after.rates[flow])
    var limit = named(before.bottlenecks[flow])
    if cut.has(flow) {
      limit.add(" -> (no path)")
    } else if after.bottlenecks[flow] != before.bottlenecks[flow] {
      limit.add(" -> {named(after.bottlenecks[flow])}")
    }

    effect = if gaining.has(flow) { "gains" } else if cut.has(flow) { "cut off" } else { "loses" }
    amount = if gaining.has(flow) { now.minus(was) } else { was.minus(now) }
    rows.push([
      "f{flow}",
      effect,
      amount.decimal(),
      was.decimal(),
      now.decimal(),
      limit,
      "{was} -> {now}",
    ])
  }

  "{counts}\n{unicode.format_table(rows, [:left, :left, :right, :right, :right])}"
}

fn handover_table(link: Int, listed: [Handover]) -> Text {
  if listed.is_empty() { return "" }

  var rows: List<List<Text>> = [["flow", "capacity", "next bottleneck", "exact capacity"]]
  for Handover { flow, capacity, next } in listed {
    rows.push(["f{flow}", capacity.decimal(), named(next), "{capacity}"])
  }

  "\nThe capacity at which l{link} stops holding each flow back:\n\n"
    + unicode.format_table(rows, [:left, :right])
}

fn conclusion(plan: Plan, link: Int, all: [Handover]) -> Text {
  last = all.last() else return "No flow crosses l{link}, so its capacity changes no rate.\n"
  point = last.capacity
  var next = all.filter(handover => handover.capacity == point).flat_map(handover => handover.next)
  next.sort()
  next.dedup()

  outcome = match next {
    [] => "the last flows that l{link} held back are satisfied"
    [one] => "link l{one} takes over"
    else => "links {named(next)} take over"
  }

  is_whole = point.bottom.to_int() == 1
  shown = if is_whole { "{point}" } else { "{point.decimal()} (exactly {point})" }
  remark = if plan.capacities[link].is_below(point) { "" } else { ", and it has that much already" }
  more = "More than that on l{link} changes no rate{remark}.\n"
  if point == plan.guaranteed(link) {
    return "The guarantees on l{link} need a capacity of {shown}.\n{more}"
  }

  "Beyond a capacity of {shown}, {outcome}.\n{more}"
}

fn named(links: [Int]) -> Text {
  if links.is_empty() { "(demand met)" } else { links.map(link => "l{link}").join(", ") }
}
