import ./model/arithmetic { number, read_number }
import ./model/generators { LinkIndex, Sketch, at_night, random_plan }
import ./model/model { Plan }
import ./parser { parse }

fn describe(handover: Handover) -> Text {
  "{handover.flow} at {handover.capacity} to {handover.next_bottlenecks}"
}

fn all_handovers(network: Network, link: Size) -> List<Handover> {
  handovers(network, link, cutoff: Fraction.zero())
}

const three_flows = """
  link shared 1
  link left 5
  link right 2
  link idle 1
  flow to_left demand 99
    path 1 shared left
  flow to_right demand 99
    path 1/2 shared right
    path 1/2 shared
  flow small minimum 1/2 demand 1
    path 1 shared
  """

test "each flow is handed over in turn, and the last one gives the takeover" {
  found = all_handovers(parse(three_flows), 0)
  expect found.map(describe) == ["2 at 2 to []", "1 at 9 to [2]", "0 at 10 to [1]"]
  expect last_of(found) == Takeover { capacity: Fraction.whole(10), links: [1] }
}

test "links that take over at the same capacity are all named" {
  found = all_handovers(parse(three_flows.replace("left 5", "left 4")), 0)
  expect last_of(found) == Takeover { capacity: Fraction.whole(9), links: [1, 2] }
}

test "no link takes over if the last flow is satisfied first" {
  found = all_handovers(parse(three_flows.replace("left 5", "left 100")), 0)
  expect last_of(found) == Takeover { capacity: Fraction.whole(104), links: [] }
}

test "handovers that are raised to what the guarantees need tie, in the file's order" {
  // Without the idle guarantee, flows 0, 1 and 2 are handed over at 10, 9 and 2.
  (minimum, expected) = each(
    ("3/2", ["2 at 2 to []", "3 at 2 to []", "1 at 9 to [2]", "0 at 10 to [1]"]),
    ("17/2", ["1 at 9 to [2]", "2 at 9 to []", "3 at 9 to []", "0 at 10 to [1]"]),
    ("999", ["0 at 1999/2 to [1]", "1 at 1999/2 to [2]", "2 at 1999/2 to []", "3 at 1999/2 to []"]),
  )

  network = parse("{three_flows}\nflow standby minimum {minimum} demand 0\npath 1 shared")
  expect all_handovers(network, 0).map(describe) == expected.map(line => "{line}")
}

test "only the handovers from the cutoff up are worked out, or else the last ones" {
  (cutoff, expected) =
    each((2, "[2, 1, 0]"), (3, "[1, 0]"), (9, "[1, 0]"), (10, "[0]"), (99, "[0]"))
  found = handovers(parse(three_flows), 0, Fraction.whole(u64(cutoff)))
  expect "{found.map(handover => handover.flow)}" == expected

  tied = handovers(parse(three_flows.replace("left 5", "left 4")), 0, Fraction.whole(99))
  expect tied.map(describe) == ["0 at 9 to [1]", "1 at 9 to [2]"]
}

test "a link that nothing crosses has no takeover" {
  expect last_of(all_handovers(parse(three_flows), 3)) is none
}

// Has the model solve the network at each handover's capacity, and a hair to either side of it.
fn expect_as_in_model(plan: Plan, link: Int) {
  ample = plan.with_capacity(link, number(1_000_000))
  network = parse(plan.file())
  if not ample.overloaded_links().is_empty() {
    expect all_handovers(network, Size(link)) fails allocation.Overloaded { .. }
    return
  }

  found = all_handovers(network, Size(link))
  unlimited = ample.solve()
  hair = number(1, 1_000_000_000_000_000)
  expect found.map(handover => Int(handover.flow)).sorted() == plan.flows_on(link)
  for Handover { flow, capacity, next_bottlenecks } in found {
    point = read_number("{capacity}")
    expect plan.with_capacity(link, point).overloaded_links().is_empty()
    expect plan.with_capacity(link, point).solve().rates[flow] == unlimited.rates[flow]

    above = plan.with_capacity(link, point.plus(hair)).solve()
    expect above.bottlenecks[flow] == next_bottlenecks.map(next => Int(next))

    below = plan.with_capacity(link, point.minus(hair))
    if below.overloaded_links().is_empty() { expect below.solve().bottlenecks[flow] == [link] }
  }

  takeover = last_of(found) else return
  point = read_number("{takeover.capacity}")
  (load, needed) = (plan.load(link, unlimited.rates), plan.guaranteed(link))
  expect point == if load.is_below(needed) { needed } else { load }
  expect plan.with_capacity(link, point).solve().rates == unlimited.rates
}

test "small networks match the model" (sketch: Sketch, link: LinkIndex) {
  expect_as_in_model(sketch.plan(), link)
}

test "busy networks match the model" { expect_as_in_model(random_plan(u64(each(0..30))), 0) }

test "busy networks with idle guarantees match the model" {
  expect_as_in_model(at_night(random_plan(u64(each(0..15))), number(3, 4)), 0)
}
