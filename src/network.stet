// Links, and the flows that cross them. Each is known by its position in the Network's list.
part proofs/like_flows

import ./fraction { Fraction, Positive }
import ./proofs/ratio { Ratio }

// This fraction of a flow's rate goes over each of the links, as often as the link is listed.
pub data Path { fraction: Fraction, links: List<Size> }

pub data Flow {
  name: Text,
  weight: Positive,
  minimum: Fraction,
  demand: Fraction,
  paths: List<Path> = [],
}

// `part` of this flow's rate goes over the link. A flow has a Crossing for each of its paths that
// uses the link, so it may have several.
pub data Crossing { flow: Size, part: Positive }

pub data Link { name: Text, capacity: Fraction, crossings: List<Crossing> = [] }

// Links that fail together. One may be listed more than once.
pub data Group { name: Text, links: List<Size> }

// The flows and groups are shared with the copies that an upgrade makes.
pub type Network {
  pub readonly links: List<Link>,
  pub readonly flows: Frozen<List<Flow>>,
  pub readonly groups: Frozen<List<Group>>,
}
  where every link in links {
    every crossing in link.crossings { crossing.flow < flows.size }
  }
  // A flow's paths carry all of its traffic.
  claim every flow in @flows { sum_of_fractions(flow.paths) == ratio.one() }
  // A link's crossings are just what the paths put on it.
  claim every at, link in @links {
    every position, flow in @flows {
      crossing_part(link.crossings, position) == part_on(flow.paths, at)
    }
  }

pub spec fn sum_of_fractions(paths: [Path]) -> Ratio {
  last = paths.last() else return ratio.zero()
  sum_of_fractions(paths[..paths.size - 1]).plus(last.fraction.value())
}

pub fn add_fractions(paths: [Path]) -> Fraction {
  claim result.value() == sum_of_fractions(paths)

  var total = Fraction.zero()
  for at, path in paths {
    invariant total.value() == sum_of_fractions(paths[..at])

    total = total.plus(path.fraction)
  }

  total
}

// The part of a flow's rate that its paths send over a link.
pub spec fn part_on(paths: [Path], link: Int) -> Ratio {
  last = paths.last() else return ratio.zero()
  part_on(paths[..paths.size - 1], link).plus(times_listed(last.fraction, last.links, link))
}

// The fraction, once for each time that the link is in the list.
pub spec fn times_listed(fraction: Fraction, links: [Size], link: Int) -> Ratio {
  claim if fraction.value() == ratio.zero() { result == ratio.zero() }

  last = links.last() else return ratio.zero()
  before = times_listed(fraction, links[..links.size - 1], link)
  if last == link { before.plus(fraction.value()) } else { before }
}

// The part of a flow's rate that these crossings account for.
pub spec fn crossing_part(crossings: [Crossing], flow: Int) -> Ratio {
  last = crossings.last() else return ratio.zero()
  before = crossing_part(crossings[..crossings.size - 1], flow)
  if last.flow == flow { before.plus(last.part.value()) } else { before }
}

pub spec fn crosses(flow: Int, crossings: [Crossing]) -> Bool {
  crossings.any(crossing => crossing.flow == flow)
}

// A flow starts at its minimum, or at its demand if that is less.
pub spec fn Flow.start(self) -> Ratio {
  if @demand.value().below(@minimum.value()) { @demand.value() } else { @minimum.value() }
}

pub fn Flow.starting_rate(self) -> Fraction {
  claim result.value() == @start()

  if @demand.is_below(@minimum) { @demand } else { @minimum }
}

pub spec fn Flow.rate_at_level(self, level: Ratio) -> Ratio {
  @start().plus(@weight.value().times(level))
}

pub proof fn Flow.rate_rises(self, low: Ratio, high: Ratio) {
  claim @rate_at_level(low).below(@rate_at_level(high)) == low.below(high)

  weight = @weight.value()
  ratio.scaling_keeps_order(weight, low, high)
  ratio.adding_keeps_order(weight.times(low), weight.times(high), @start())
}

pub fn Flow.rate_at(self, level: Fraction) -> Fraction {
  claim result.value() == @rate_at_level(level.value())

  @starting_rate().plus(@weight.times(level))
}

// Works out each link's crossings from the flows' paths.
pub fn Network.new(
  take links: List<Link>,
  take flows: List<Flow>,
  take groups: List<Group>,
) -> Network {
  proved require every link in links { link.crossings.is_empty() }
  proved require every flow in flows { sum_of_fractions(flow.paths) == ratio.one() }
  claim identical(result.flows, flows) and are_same_links(result.links, old links)
  claim identical(result.groups, groups)

  for position, flow in flows {
    invariant every at, link in links {
      every other, each_flow in flows {
        crossing_part(link.crossings, other)
          == if other < position { part_on(each_flow.paths, at) } else { ratio.zero() }
      }
    }

    add_paths(edit links, position, flow.paths)
  }

  Network { links, flows: Frozen.of(flows), groups: Frozen.of(groups) }
}

// Only their crossings may differ.
pub spec fn are_same_links(a: [Link], b: [Link]) -> Bool {
  a.size == b.size and every at, link in a {
    link.name == b[at].name and identical(link.capacity, b[at].capacity)
  }
}

spec fn are_crossed_by_first(links: [Link], flow_count: Int) -> Bool {
  every link in links {
    every crossing in link.crossings { crossing.flow < flow_count }
  }
}

// The two lists' crossings differ only for this flow, which is the last to have any.
spec fn differ_only_for(flow: Int, now: [Link], before: [Link]) -> Bool {
  are_same_links(now, before) and are_crossed_by_first(now, flow + 1) and every at, link in now {
    every other: Size {
      other == flow
        or crossing_part(link.crossings, other) == crossing_part(before[at].crossings, other)
    }
  }
}

fn add_paths(edit links: List<Link>, flow: Size, paths: [Path]) {
  proved require are_crossed_by_first(links, flow + 1)
  proved require every link in links { crossing_part(link.crossings, flow) == ratio.zero() }
  claim differ_only_for(flow, links, old links)
  claim every at, link in links { crossing_part(link.crossings, flow) == part_on(paths, at) }

  for path in paths { add_path(edit links, flow, path) }
}

fn add_path(edit links: List<Link>, flow: Size, path: Path) {
  proved require are_crossed_by_first(links, flow + 1)
  claim differ_only_for(flow, links, old links)
  claim every at, link in links {
    crossing_part(link.crossings, flow) == crossing_part((old links)[at].crossings, flow)
      .plus(times_listed(path.fraction, path.links, at))
  }

  part = Positive.of(copy path.fraction) else return
  for done, listed in path.links {
    invariant differ_only_for(flow, links, old links)
    invariant every at, link in links {
      crossing_part(link.crossings, flow) == crossing_part((old links)[at].crossings, flow)
        .plus(times_listed(path.fraction, path.links[..done], at))
    }

    links[listed].crossings.push(Crossing { flow, part })

    proof ratio.sums_associate(
      crossing_part((old links)[listed].crossings, flow),
      times_listed(path.fraction, path.links[..done], listed),
      path.fraction.value(),
    )
  }
}

pub fn Network.with_capacity(self, link: Size, capacity: Fraction) -> Network {
  require link < @links.size
  claim identical(result.flows, @flows)
  claim identical(result.links, @links.with_item_at(link, Link { ..@links[link], capacity }))

  var links = copy @links
  links[link].capacity = capacity
  Network { links, flows: @flows, groups: @groups }
}

pub fn Network.with_flows(self, take flows: List<Flow>) -> Network {
  proved require every flow in flows { sum_of_fractions(flow.paths) == ratio.one() }
  claim identical(result.flows, flows) and are_same_links(result.links, @links)

  links = @links.map(link => Link { name: link.name, capacity: link.capacity })
  Network.new(links, flows, copy @groups[..])
}

// All that can fail under one name: each link alone, and then each group.
pub fn Network.failures(self) -> List<Group> {
  claim result.size == @links.size + @groups.size and identical(result[@links.size..], @groups[..])
  claim every at, link in @links { result[at].name == link.name and result[at].links == [at] }

  List.filled_by(@links.size, at => Group { name: @links[at].name, links: [at] }) + @groups[..]
}

pub fn Network.minimums(self) -> List<Fraction> { @flows.map(flow => flow.minimum) }

pub fn Network.starting_rates(self) -> List<Fraction> {
  claim result.size == @flows.size
    and every at, flow in @flows { result[at].value() == flow.start() }

  @flows.map(flow => flow.starting_rate())
}
