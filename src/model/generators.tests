// Networks to try the program and the model on.
import random
import ./arithmetic { Number, number }
import ./model { Flow, Path, Plan, in_steps }

// Few links and few values, so that ties are common.
pub const link_count = 4
pub type LinkIndex = Int where 0 <= it < link_count
pub type Amount = Int where 0 <= it <= 12
type Few = Int where 0 <= it <= 3

// A flow sends `thirds` of its traffic over the `first` path, and the rest over the `second`.
data FlowSketch {
  weight: Few,
  minimum: Few,
  demand: Demand,
  thirds: Few,
  first: Hops,
  second: Hops,
}

// The demand is `extra` above the minimum, or else the minimum is raised by an `idle` part.
type Demand = extra(Amount) | idle(Few)
type Hops = List<LinkIndex> where 1 <= it.size <= 3
type FlowSketches = List<FlowSketch> where it.size <= 8
pub data Sketch { capacities: [Amount; link_count], flows: FlowSketches }

pub fn Sketch.plan(self) -> Plan {
  flows = @flows.map(flow => Flow {
    weight: number(flow.weight + 1, 2),
    minimum: number(flow.minimum + if flow.demand is :idle(idle) { 2 * idle + 1 } else { 0 }, 4),
    demand: number(flow.minimum + if flow.demand is :extra(extra) { 4 * extra } else { 0 }, 4),
    paths: [
      Path { fraction: number(flow.thirds, 3), links: flow.first.map(link => Int(link)) },
      Path { fraction: number(3 - flow.thirds, 3), links: flow.second.map(link => Int(link)) },
    ],
  })

  Plan { capacities: @capacities.map(capacity => number(capacity)), flows }
}

// A larger and busier network than a Sketch, in which one bottleneck leads to the next.
pub fn random_plan(seed: u64) -> Plan {
  var rng = random.new(seed)
  links = 2 + rng.below(9)
  var plan = Plan { capacities: [], flows: [] }
  for _ in 0..links { plan.capacities.push(number(20 + rng.below(60), 2)) }
  for _ in 0..=rng.below(20) {
    var paths = List<Path>()
    tenths = rng.below(11)
    for fraction in [number(tenths, 10), number(10 - tenths, 10)] {
      paths.push(Path { fraction, links: List.filled_by(1 + rng.below(3), _ => rng.below(links)) })
    }

    minimum = number(rng.below(4), 3)
    demand = minimum.plus(number(rng.below(30)))
    plan.flows.push(Flow { weight: number(1 + rng.below(7), 2), minimum, demand, paths })
  }

  plan
}

// A network with groups, where a flow has up to four paths, and many of those are standbys. The
// guarantees fit, but often too narrowly to be rerouted.
pub fn random_mesh(seed: u64) -> Plan {
  var rng = random.new(seed)
  links = 3 + rng.below(5)
  var plan = Plan { capacities: List.filled_by(links, _ => number(0)), flows: [] }
  for _ in 0..3 {
    plan.groups.push(List.filled_by(1 + rng.below(3), _ => rng.below(links)))
  }

  for _ in 0..=rng.below(9) {
    var counts = List.filled_by(1 + rng.below(4), _ => rng.below(2) * rng.below(4))
    counts[rng.below(counts.size)] += 1
    paths = counts.map(count => Path {
      fraction: number(count, counts.sum()),
      links: List.filled_by(1 + rng.below(2), _ => rng.below(links)),
    })

    (minimum, demand) = (number(rng.below(2) * rng.below(10), 2), number(rng.below(9)))
    plan.flows.push(Flow { weight: number(1 + rng.below(3)), minimum, demand, paths })
  }

  plan.capacities = plan.links().map(link => plan.guaranteed(link).plus(number(rng.below(7))))
  plan
}

// Three links that carry many small guarantees beside a few large flows. In steps of 1 the
// guarantees fit, but only at the large flows' cost.
pub fn random_crowd(seed: u64) -> Plan {
  var rng = random.new(seed)
  var plan = Plan { capacities: List.filled_by(3, _ => number(0)), flows: [] }
  for _ in 0..14 {
    links = List.filled_by(1 + rng.below(2), _ => rng.below(3))
    is_small = rng.below(2) == 0
    plan.flows.push(Flow {
      weight: if is_small { number(1, 100) } else { number(1 + rng.below(5)) },
      minimum: number(if is_small { 1 } else { 0 }, 10),
      demand: number(30),
      paths: [Path { fraction: number(1), links }],
    })
  }

  lowest = in_steps(plan.guaranteed_steps(number(1)), number(1))
  plan.capacities = plan.links().map(link => plan.load(link, lowest).plus(number(rng.below(90), 3)))
  plan
}

// A crowd, and eight shops that ask for one or two steps of 1, with half on each of two paths.
pub fn random_market(seed: u64) -> Plan {
  var rng = random.new(seed), plan = random_crowd(seed)
  for _ in 0..8 {
    paths = List.filled_by(2, _ => Path { fraction: number(1, 2), links: [rng.below(3)] })
    demand = number(2 + rng.below(3), 2)
    shop = Flow { weight: number(1 + rng.below(3)), minimum: number(0), demand, paths }
    plan.flows.insert(rng.below(plan.flows.size), shop)
  }

  plan
}

// Gives each link but the first a twin, with the same capacity and paths, so that the two tie.
pub fn with_twins(plan: Plan) -> Plan {
  offset = plan.capacities.size - 1
  var flows = copy plan.flows
  for edit flow in flows {
    for edit path in flow.paths {
      path.links += path.links.filter(link => link > 0).map(link => link + offset)
    }
  }

  Plan { capacities: plan.capacities + plan.capacities[1..], flows }
}

// Every third flow asks for half its minimum. A last flow, which asks for nothing, buys this part
// of what the other guarantees leave on the first link.
pub fn at_night(plan: Plan, part: Number) -> Plan {
  var flows = copy plan.flows
  for at in 0..flows.size by 3 { flows[at].demand = flows[at].minimum.times(number(1, 2)) }

  unsold = plan.capacities[0].minus(plan.guaranteed(0))
  flows.push(Flow {
    weight: number(1),
    minimum: if unsold.is_below(number(0)) { number(0) } else { unsold.times(part) },
    demand: number(0),
    paths: [Path { fraction: number(1), links: [0] }],
  })

  Plan { capacities: plan.capacities, flows }
}
