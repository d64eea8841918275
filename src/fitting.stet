// Whole steps near the fair rates, for when the nearest ones aren't safe. Guarantees and first
// steps are set aside. Flows are rounded down until every link fits, and then take back what room
// is left. The policing module checks the result.
import big { Nat }
import ./fraction { Fraction, Positive }
import ./loads
import ./network { Network }
import ./steps

// All that one flow's paths put on a link, as a part of its rate.
type Hop { link: Size, part: Positive }

// Everything here is counted in steps.
type Fitting {
  counts: List<Nat>,      // for each flow
  hops: List<List<Hop>>,  // for each flow
  rooms: List<Fraction>,  // for each link, the capacity that is left
}

// Returns each flow's steps. `guaranteed` has those that cover its guarantee, which have to fit on
// every link.
pub fn counts(network: Network, fair: [Fraction], step: Positive, guaranteed: [Nat]) -> List<Nat> {
  rounded_down =
    List.filled_by(fair.size, flow => larger(guaranteed[flow], steps.within(fair[flow], step)))
  closest =
    List.filled_by(fair.size, flow => larger(guaranteed[flow], steps.nearest(fair[flow], step)))
  exact = fair.map(rate => rate.over(step))

  // A flow that has earned a whole step gets one, if it fits, before any other gets more than its
  // guarantee or its own first step.
  var reserved = Fitting.new(network, step, guaranteed)
  reserved.raise_toward(rounded_down.map(count => smaller(count, Nat.from_u64(1))), exact)

  scaled = scaled_to_fit(network, step, reserved.counts, rounded_down)
  var fitting = Fitting.new(network, step, scaled)
  fitting.raise_toward(rounded_down, exact)
  fitting.raise_toward(closest, exact)
  fitting.counts
}

// Guarantees that were rounded up may overload a link, even with all its other flows rounded down.
// Then its flows all keep the same share of the steps that they want above those `reserved` for
// them, which are their guarantees and first steps.
fn scaled_to_fit(network: Network, step: Positive, reserved: [Nat], wanted: [Nat]) -> List<Nat> {
  (low, high) = (reserved.map(Fraction.from_nat), wanted.map(Fraction.from_nat))
  var shares = List.filled(wanted.size, Fraction.whole(1))
  for link in network.links {
    (capacity, load) = (link.capacity.over(step), loads.carried(link, high))
    if not capacity.is_below(load) { continue }

    needed = loads.carried(link, low)
    share = surplus(capacity, needed).over(surplus(load, needed))
    for crossing in link.crossings {
      if share.is_below(shares[crossing.flow]) { shares[crossing.flow] = share }
    }
  }

  List.filled_by(
    wanted.size,
    flow => reserved[flow].add(surplus(high[flow], low[flow]).times(shares[flow]).floor()),
  )
}

fn Fitting.new(network: Network, step: Positive, take counts: List<Nat>) -> Fitting {
  rates = counts.map(Fraction.from_nat)
  rooms = network.links.map(link => surplus(link.capacity.over(step), loads.carried(link, rates)))
  var hops = List.filled(counts.size, List<Hop>())
  for at, link in network.links {
    for crossing in link.crossings {
      edit own = hops[crossing.flow]
      if own.last()?.link == at {
        edit hop = own[own.size - 1]
        hop.part = hop.part.plus(crossing.part)
      } else {
        own.push(Hop { link: at, part: crossing.part })
      }
    }
  }

  Fitting { counts, hops, rooms }
}

// The flow that is furthest below its `exact` fair rate goes first, with ties in the file's order.
fn Fitting.raise_toward(edit self, targets: [Nat], exact: [Fraction]) {
  var waiting = List<(Int, Fraction)>()
  for flow, count in @counts {
    if count.compare(targets[flow]) < 0 {
      waiting.push((flow, surplus(exact[flow], Fraction.from_nat(count))))
    }
  }

  waiting.sort_with((a, b) => b.1.is_below(a.1))
  for (flow, _) in waiting { @raise(flow, targets[flow]) }
}

// Gives the flow as many steps as fit, all at once, since a small step can make them very many.
fn Fitting.raise(edit self, flow: Int, target: Nat) {
  var gain = target.checked_sub(@counts[flow]) else panic("the flow is below its target")
  for hop in @hops[flow] {
    gain = smaller(gain, steps.within(@rooms[hop.link], hop.part))
  }

  for hop in @hops[flow] {
    @rooms[hop.link] = surplus(@rooms[hop.link], steps.amount(gain, hop.part))
  }

  @counts[flow] = @counts[flow].add(gain)
}

fn surplus(whole: Fraction, used: Fraction) -> Fraction {
  whole.minus(used) else panic("no more is used than there is")
}

fn smaller(a: Nat, b: Nat) -> Nat {
  if a.compare(b) < 0 { a } else { b }
}

fn larger(a: Nat, b: Nat) -> Nat {
  if a.compare(b) < 0 { b } else { a }
}
