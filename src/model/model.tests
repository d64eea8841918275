// A slow and literal reading of the spec, which shares no code with the program.
import ./arithmetic { Number, number }

pub data Path { fraction: Number, links: List<Int> }
pub data Flow { weight: Number, minimum: Number, demand: Number, paths: List<Path> }
pub data Plan { capacities: List<Number>, flows: List<Flow>, groups: List<List<Int>> = [] }

pub fn Plan.file(self) -> Text {
  var text = ""
  for at, group in @groups { text.add("group g{at} {link_words(group)}\n") }
  for at, capacity in @capacities { text.add("link l{at} {capacity}\n") }
  for at, flow in @flows {
    text.add("flow f{at} weight {flow.weight} minimum {flow.minimum} demand {flow.demand}\n")
    for path in flow.paths { text.add("path {path.fraction} {link_words(path.links)}\n") }
  }

  text
}

fn link_words(links: [Int]) -> Text { links.map(link => "l{link}").join(" ") }

pub fn Plan.with_capacity(self, link: Int, capacity: Number) -> Plan {
  var capacities = copy @capacities
  capacities[link] = capacity
  Plan { capacities, flows: @flows }
}

pub fn Plan.flows_on(self, link: Int) -> List<Int> {
  List.filled_by(@flows.size, flow => flow).filter(flow => @flows[flow].part_on(link) != number(0))
}

pub fn Flow.start(self) -> Number {
  if @demand.is_below(@minimum) { @demand } else { @minimum }
}

fn Flow.part_on(self, link: Int) -> Number {
  var part = number(0)
  for path in @paths {
    part = part.plus(path.fraction.times(number(path.links.count(l => l == link))))
  }

  part
}

pub fn Plan.load(self, link: Int, rates: [Number]) -> Number {
  var total = number(0)
  for at, flow in @flows { total = total.plus(flow.part_on(link).times(rates[at])) }
  total
}

pub fn Plan.links(self) -> List<Int> { List.filled_by(@capacities.size, link => link) }

pub fn Plan.guaranteed(self, link: Int) -> Number { @load(link, @flows.map(flow => flow.minimum)) }

pub fn Plan.overloaded_links(self) -> List<Int> {
  @links().filter(link => @capacities[link].is_below(@guaranteed(link)))
}

pub data Answer {
  rates: List<Number>,
  bottlenecks: List<List<Int>>,
  // for each flow, all the rates at the moment that it froze
  rates_on_freezing: List<List<Number>>,
}

// Raises all the rates together, freezing each flow when it is satisfied or meets a full link.
pub fn Plan.solve(self) -> Answer {
  var rates = @flows.map(flow => flow.start())
  var speeds = @flows.map(flow => flow.weight)  // 0 once the flow is frozen
  var bottlenecks = List.filled(@flows.size, List<Int>())
  var rates_on_freezing = List.filled(@flows.size, List<Number>())
  loop {
    full = @links().filter(link => @load(link, rates) == @capacities[link])
    var steps = List<Number>()
    for at, flow in @flows {
      if speeds[at] == number(0) { continue }
      if rates[at] != flow.demand {
        bottlenecks[at] = full.filter(link => flow.part_on(link) != number(0))
      }

      if rates[at] == flow.demand or not bottlenecks[at].is_empty() {
        speeds[at] = number(0)
        rates_on_freezing[at] = rates
      } else {
        steps.push(flow.demand.minus(rates[at]).over(speeds[at]))
      }
    }

    for link, capacity in @capacities {
      speed = @load(link, speeds)
      if speed != number(0) { steps.push(capacity.minus(@load(link, rates)).over(speed)) }
    }

    steps.sort_with((a, b) => a.is_below(b))
    step = steps.first() else return Answer { rates, bottlenecks, rates_on_freezing }
    for at, speed in speeds { rates[at] = rates[at].plus(speed.times(step)) }
  }
}

fn Flow.surviving(self, down: [Int]) -> List<Path> {
  @paths.filter(path => path.links.all(link => not down.has(link)))
}

pub fn Plan.cut_off(self, down: [Int]) -> List<Int> {
  List.filled_by(@flows.size, flow => flow).filter(flow => @flows[flow].surviving(down).is_empty())
}

// Only the flows that have a path left, on their new fractions.
pub fn Plan.rerouted(self, down: [Int]) -> Plan {
  var flows = List<Flow>()
  for flow in @flows {
    var paths = flow.surviving(down), total = number(0)
    if paths.is_empty() { continue }
    if paths.all(path => path.fraction == number(0)) { paths[0].fraction = number(1) }
    for path in paths { total = total.plus(path.fraction) }
    for edit path in paths { path.fraction = path.fraction.over(total) }
    flows.push(Flow { ..flow, paths })
  }

  Plan { capacities: @capacities, flows }
}

pub fn in_steps(counts: [Int], step: Number) -> List<Number> {
  counts.map(count => step.times(number(count)))
}

// For each flow, the fewest steps that cover its guarantee.
pub fn Plan.guaranteed_steps(self, step: Number) -> List<Int> {
  @flows.map(flow => flow.start().steps_rounded_up(step))
}

pub fn Plan.allows(self, counts: [Int], step: Number) -> Bool {
  rates = in_steps(counts, step)
  for at, flow in @flows {
    if rates[at].is_below(flow.start()) { return false }
    if counts[at] > flow.demand.steps_rounded_up(step) { return false }
  }

  @links().all(link => not @capacities[link].is_below(@load(link, rates)))
}

// The rounded-up guarantees, and then one step for each flow at 0 that has earned it, if it fits.
fn Plan.reserved_steps(self, fair: [Number], step: Number) -> List<Int> {
  var counts = @guaranteed_steps(step), order = List.filled_by(fair.size, flow => flow)
  order.sort_with((a, b) => fair[b].is_below(fair[a]))
  for flow in order {
    if counts[flow] > 0 or fair[flow].is_below(step) { continue }
    counts[flow] = 1
    if not @allows(counts, step) { counts[flow] = 0 }
  }

  counts
}

// Follows NOTES.md, one step at a time. The guaranteed steps have to be allowed.
pub fn Plan.policer_steps(self, fair: [Number], step: Number) -> List<Int> {
  nearest = fair.map(rate => rate.nearest_steps(step))
  if @allows(nearest, step) { return nearest }

  (flows, reserved) = (List.filled_by(fair.size, flow => flow), @reserved_steps(fair, step))
  down = flows.map(flow => max(reserved[flow], fair[flow].over(step).floor()))
  var counts = copy down
  for link, capacity in @capacities {
    (load, needed) = (@load(link, in_steps(down, step)), @load(link, in_steps(reserved, step)))
    if not capacity.is_below(load) { continue }
    share = capacity.minus(needed).over(load.minus(needed))
    for flow in @flows_on(link) {
      kept = number(down[flow] - reserved[flow]).times(share).floor()
      counts[flow] = min(counts[flow], reserved[flow] + kept)
    }
  }

  for targets in [down, nearest] {
    rates = in_steps(counts, step)
    var order = copy flows
    order.sort_with((a, b) => fair[b].minus(rates[b]).is_below(fair[a].minus(rates[a])))
    for flow in order {
      while counts[flow] < targets[flow] {
        counts[flow] += 1
        if not @allows(counts, step) {
          counts[flow] -= 1
          break
        }
      }
    }
  }

  counts
}
