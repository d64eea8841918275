// A slow and literal reading of the spec, with its own arithmetic, and small networks to try it on.
import big { Integer }
import random

pub data Number { top: Integer, bottom: Integer }

Number is Shown {
  fn text(self) -> Text {
    if @bottom.to_int() == 1 { "{@top}" } else { "{@top}/{@bottom}" }
  }
}

fn reduced(top: Integer, bottom: Integer) -> Number {
  common = top.magnitude.gcd(bottom.magnitude).to_integer()
  Number { top: divided(top, common), bottom: divided(bottom, common) }
}

fn divided(a: Integer, b: Integer) -> Integer {
  (a.div_rem_floor(b) else panic("no denominator is zero")).quotient
}

pub fn number(top: Int, bottom: Int = 1) -> Number {
  reduced(Integer.from_int(top), Integer.from_int(bottom))
}

// Reads an exact number as the program prints it.
pub fn read_number(text: Str) -> Number {
  (top, bottom) = text.cut('/')
  reduced(read_integer(top), read_integer(bottom else "1"))
}

fn read_integer(text: Str) -> Integer { Integer.parse_decimal(text) else panic("not a number") }

pub fn Number.plus(self, other: Number) -> Number {
  reduced(@top.mul(other.bottom).add(other.top.mul(@bottom)), @bottom.mul(other.bottom))
}

pub fn Number.minus(self, other: Number) -> Number { @plus(other.times(number(-1))) }

pub fn Number.times(self, other: Number) -> Number {
  reduced(@top.mul(other.top), @bottom.mul(other.bottom))
}

pub fn Number.over(self, positive: Number) -> Number {
  reduced(@top.mul(positive.bottom), @bottom.mul(positive.top))
}

pub fn Number.is_below(self, other: Number) -> Bool { @minus(other).top.sign() < 0 }

pub fn Number.floor(self) -> Int {
  divided(@top, @bottom).to_int() else panic("a model's number is small")
}

// Three places, with a half rounded up, and a mark if anything was lost.
pub fn Number.decimal(self) -> Text {
  scaled = @times(number(1000))
  thousandths = scaled.plus(number(1, 2)).floor()
  mark = if scaled == number(thousandths) { "" } else { "~" }
  "{mark}{thousandths / 1000}.{(thousandths % 1000).zero_pad(3)}"
}

// Few links and few values, so that ties are common.
pub const link_count = 4
pub type LinkIndex = Int where 0 <= it < link_count
pub type Amount = Int where 0 <= it <= 12
type Few = Int where 0 <= it <= 3

// A flow sends `thirds` of its traffic over the `first` path, and the rest over the `second`.
data FlowSketch {
  weight: Few,
  minimum: Few,
  demand: Demand,
  thirds: Few,
  first: Hops,
  second: Hops,
}

// The demand is `extra` above the minimum, or else the minimum is raised by an `idle` part.
type Demand = extra(Amount) | idle(Few)
type Hops = List<LinkIndex> where 1 <= it.size <= 3
type FlowSketches = List<FlowSketch> where it.size <= 8
pub data Sketch { capacities: [Amount; link_count], flows: FlowSketches }

pub data Path { fraction: Number, links: List<Int> }
pub data Flow { weight: Number, minimum: Number, demand: Number, paths: List<Path> }
pub data Plan { capacities: List<Number>, flows: List<Flow>, groups: List<List<Int>> = [] }

pub fn Sketch.plan(self) -> Plan {
  flows = @flows.map(flow => Flow {
    weight: number(flow.weight + 1, 2),
    minimum: number(flow.minimum + if flow.demand is :idle(idle) { 2 * idle + 1 } else { 0 }, 4),
    demand: number(flow.minimum + if flow.demand is :extra(extra) { 4 * extra } else { 0 }, 4),
    paths: [
      Path { fraction: number(flow.thirds, 3), links: flow.first.map(link => Int(link)) },
      Path { fraction: number(3 - flow.thirds, 3), links: flow.second.map(link => Int(link)) },
    ],
  })

  Plan { capacities: @capacities.map(capacity => number(capacity)), flows }
}

pub fn Plan.file(self) -> Text {
  var text = ""
  for at, group in @groups { text.add("group g{at} {link_words(group)}\n") }
  for at, capacity in @capacities { text.add("link l{at} {capacity}\n") }
  for at, flow in @flows {
    text.add("flow f{at} weight {flow.weight} minimum {flow.minimum} demand {flow.demand}\n")
    for path in flow.paths { text.add("path {path.fraction} {link_words(path.links)}\n") }
  }

  text
}

fn link_words(links: [Int]) -> Text { links.map(link => "l{link}").join(" ") }

pub fn Plan.with_capacity(self, link: Int, capacity: Number) -> Plan {
  var capacities = copy @capacities
  capacities[link] = capacity
  Plan { capacities, flows: @flows }
}

// Gives each link but the first a twin, with the same capacity and paths, so that the two tie.
pub fn Plan.with_twins(self) -> Plan {
  offset = @capacities.size - 1
  var flows = copy @flows
  for edit flow in flows {
    for edit path in flow.paths {
      path.links += path.links.filter(link => link > 0).map(link => link + offset)
    }
  }

  Plan { capacities: @capacities + @capacities[1..], flows }
}

// Every third flow asks for half its minimum. A last flow, which asks for nothing, buys this part
// of what the other guarantees leave on the first link.
pub fn Plan.at_night(self, part: Number) -> Plan {
  var flows = copy @flows
  for at in 0..flows.size by 3 { flows[at].demand = flows[at].minimum.times(number(1, 2)) }

  unsold = @capacities[0].minus(@guaranteed(0))
  flows.push(Flow {
    weight: number(1),
    minimum: if unsold.is_below(number(0)) { number(0) } else { unsold.times(part) },
    demand: number(0),
    paths: [Path { fraction: number(1), links: [0] }],
  })

  Plan { capacities: @capacities, flows }
}

pub fn Plan.flows_on(self, link: Int) -> List<Int> {
  List.filled_by(@flows.size, flow => flow).filter(flow => @flows[flow].part_on(link) != number(0))
}

pub fn Flow.start(self) -> Number {
  if @demand.is_below(@minimum) { @demand } else { @minimum }
}

fn Flow.part_on(self, link: Int) -> Number {
  var part = number(0)
  for path in @paths {
    part = part.plus(path.fraction.times(number(path.links.count(l => l == link))))
  }

  part
}

pub fn Plan.load(self, link: Int, rates: [Number]) -> Number {
  var total = number(0)
  for at, flow in @flows { total = total.plus(flow.part_on(link).times(rates[at])) }
  total
}

pub fn Plan.links(self) -> List<Int> { List.filled_by(@capacities.size, link => link) }

pub fn Plan.guaranteed(self, link: Int) -> Number { @load(link, @flows.map(flow => flow.minimum)) }

pub fn Plan.overloaded_links(self) -> List<Int> {
  @links().filter(link => @capacities[link].is_below(@guaranteed(link)))
}

pub data Answer {
  rates: List<Number>,
  bottlenecks: List<List<Int>>,
  // for each flow, all the rates at the moment that it froze
  rates_on_freezing: List<List<Number>>,
}

// Raises all the rates together, freezing each flow when it is satisfied or meets a full link.
pub fn Plan.solve(self) -> Answer {
  var rates = @flows.map(flow => flow.start())
  var speeds = @flows.map(flow => flow.weight)  // 0 once the flow is frozen
  var bottlenecks = List.filled(@flows.size, List<Int>())
  var rates_on_freezing = List.filled(@flows.size, List<Number>())
  loop {
    full = @links().filter(link => @load(link, rates) == @capacities[link])
    var steps = List<Number>()
    for at, flow in @flows {
      if speeds[at] == number(0) { continue }
      if rates[at] != flow.demand {
        bottlenecks[at] = full.filter(link => flow.part_on(link) != number(0))
      }

      if rates[at] == flow.demand or not bottlenecks[at].is_empty() {
        speeds[at] = number(0)
        rates_on_freezing[at] = rates
      } else {
        steps.push(flow.demand.minus(rates[at]).over(speeds[at]))
      }
    }

    for link, capacity in @capacities {
      speed = @load(link, speeds)
      if speed != number(0) { steps.push(capacity.minus(@load(link, rates)).over(speed)) }
    }

    steps.sort_with((a, b) => a.is_below(b))
    step = steps.first() else return Answer { rates, bottlenecks, rates_on_freezing }
    for at, speed in speeds { rates[at] = rates[at].plus(speed.times(step)) }
  }
}

fn Flow.surviving(self, down: [Int]) -> List<Path> {
  @paths.filter(path => path.links.all(link => not down.has(link)))
}

pub fn Plan.cut_off(self, down: [Int]) -> List<Int> {
  List.filled_by(@flows.size, flow => flow).filter(flow => @flows[flow].surviving(down).is_empty())
}

// Only the flows that have a path left, on their new fractions.
pub fn Plan.rerouted(self, down: [Int]) -> Plan {
  var flows = List<Flow>()
  for flow in @flows {
    var paths = flow.surviving(down), total = number(0)
    if paths.is_empty() { continue }
    if paths.all(path => path.fraction == number(0)) { paths[0].fraction = number(1) }
    for path in paths { total = total.plus(path.fraction) }
    for edit path in paths { path.fraction = path.fraction.over(total) }
    flows.push(Flow { ..flow, paths })
  }

  Plan { capacities: @capacities, flows }
}

pub fn Number.nearest_steps(self, step: Number) -> Int { @over(step).plus(number(1, 2)).floor() }

pub fn in_steps(counts: [Int], step: Number) -> List<Number> {
  counts.map(count => step.times(number(count)))
}

fn Number.steps_rounded_up(self, step: Number) -> Int { -number(0).minus(self).over(step).floor() }

// For each flow, the fewest steps that cover its guarantee.
pub fn Plan.guaranteed_steps(self, step: Number) -> List<Int> {
  @flows.map(flow => flow.start().steps_rounded_up(step))
}

pub fn Plan.allows(self, counts: [Int], step: Number) -> Bool {
  rates = in_steps(counts, step)
  for at, flow in @flows {
    if rates[at].is_below(flow.start()) { return false }
    if counts[at] > flow.demand.steps_rounded_up(step) { return false }
  }

  @links().all(link => not @capacities[link].is_below(@load(link, rates)))
}

// The rounded-up guarantees, and then one step for each flow at 0 that has earned it, if it fits.
fn Plan.reserved_steps(self, fair: [Number], step: Number) -> List<Int> {
  var counts = @guaranteed_steps(step), order = List.filled_by(fair.size, flow => flow)
  order.sort_with((a, b) => fair[b].is_below(fair[a]))
  for flow in order {
    if counts[flow] > 0 or fair[flow].is_below(step) { continue }
    counts[flow] = 1
    if not @allows(counts, step) { counts[flow] = 0 }
  }

  counts
}

// Follows NOTES.md, one step at a time. The guaranteed steps have to be allowed.
pub fn Plan.policer_steps(self, fair: [Number], step: Number) -> List<Int> {
  nearest = fair.map(rate => rate.nearest_steps(step))
  if @allows(nearest, step) { return nearest }

  (flows, reserved) = (List.filled_by(fair.size, flow => flow), @reserved_steps(fair, step))
  down = flows.map(flow => max(reserved[flow], fair[flow].over(step).floor()))
  var counts = copy down
  for link, capacity in @capacities {
    (load, needed) = (@load(link, in_steps(down, step)), @load(link, in_steps(reserved, step)))
    if not capacity.is_below(load) { continue }
    share = capacity.minus(needed).over(load.minus(needed))
    for flow in @flows_on(link) {
      kept = number(down[flow] - reserved[flow]).times(share).floor()
      counts[flow] = min(counts[flow], reserved[flow] + kept)
    }
  }

  for targets in [down, nearest] {
    rates = in_steps(counts, step)
    var order = copy flows
    order.sort_with((a, b) => fair[b].minus(rates[b]).is_below(fair[a].minus(rates[a])))
    for flow in order {
      while counts[flow] < targets[flow] {
        counts[flow] += 1
        if not @allows(counts, step) {
          counts[flow] -= 1
          break
        }
      }
    }
  }

  counts
}

// A larger and busier network than a Sketch, in which one bottleneck leads to the next.
pub fn random_plan(seed: u64) -> Plan {
  var rng = random.new(seed)
  links = 2 + rng.below(9)
  var plan = Plan { capacities: [], flows: [] }
  for _ in 0..links { plan.capacities.push(number(20 + rng.below(60), 2)) }
  for _ in 0..=rng.below(20) {
    var paths = List<Path>()
    tenths = rng.below(11)
    for fraction in [number(tenths, 10), number(10 - tenths, 10)] {
      paths.push(Path { fraction, links: List.filled_by(1 + rng.below(3), _ => rng.below(links)) })
    }

    minimum = number(rng.below(4), 3)
    demand = minimum.plus(number(rng.below(30)))
    plan.flows.push(Flow { weight: number(1 + rng.below(7), 2), minimum, demand, paths })
  }

  plan
}

// A network with groups, where a flow has up to four paths, and many of those are standbys. The
// guarantees fit, but often too narrowly to be rerouted.
pub fn random_mesh(seed: u64) -> Plan {
  var rng = random.new(seed)
  links = 3 + rng.below(5)
  var plan = Plan { capacities: List.filled_by(links, _ => number(0)), flows: [] }
  for _ in 0..3 {
    plan.groups.push(List.filled_by(1 + rng.below(3), _ => rng.below(links)))
  }

  for _ in 0..=rng.below(9) {
    var counts = List.filled_by(1 + rng.below(4), _ => rng.below(2) * rng.below(4))
    counts[rng.below(counts.size)] += 1
    paths = counts.map(count => Path {
      fraction: number(count, counts.sum()),
      links: List.filled_by(1 + rng.below(2), _ => rng.below(links)),
    })

    (minimum, demand) = (number(rng.below(2) * rng.below(10), 2), number(rng.below(9)))
    plan.flows.push(Flow { weight: number(1 + rng.below(3)), minimum, demand, paths })
  }

  plan.capacities = plan.links().map(link => plan.guaranteed(link).plus(number(rng.below(7))))
  plan
}

// Three links that carry many small guarantees beside a few large flows. In steps of 1 the
// guarantees fit, but only at the large flows' cost.
pub fn random_crowd(seed: u64) -> Plan {
  var rng = random.new(seed)
  var plan = Plan { capacities: List.filled_by(3, _ => number(0)), flows: [] }
  for _ in 0..14 {
    links = List.filled_by(1 + rng.below(2), _ => rng.below(3))
    is_small = rng.below(2) == 0
    plan.flows.push(Flow {
      weight: if is_small { number(1, 100) } else { number(1 + rng.below(5)) },
      minimum: number(if is_small { 1 } else { 0 }, 10),
      demand: number(30),
      paths: [Path { fraction: number(1), links }],
    })
  }

  lowest = in_steps(plan.guaranteed_steps(number(1)), number(1))
  plan.capacities = plan.links().map(link => plan.load(link, lowest).plus(number(rng.below(90), 3)))
  plan
}

// A crowd, and eight shops that ask for one or two steps of 1, with half on each of two paths.
pub fn random_market(seed: u64) -> Plan {
  var rng = random.new(seed), plan = random_crowd(seed)
  for _ in 0..8 {
    paths = List.filled_by(2, _ => Path { fraction: number(1, 2), links: [rng.below(3)] })
    demand = number(2 + rng.below(3), 2)
    shop = Flow { weight: number(1 + rng.below(3)), minimum: number(0), demand, paths }
    plan.flows.insert(rng.below(plan.flows.size), shop)
  }

  plan
}
