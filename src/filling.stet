// Progressive filling. One level rises from 0, and each flow's rate is its starting rate plus its
// weight times that level, until the flow is satisfied or a link that it crosses is full.
//
// The level jumps from one such event to the next, and freezing a flow updates only its own links.
import ./fraction { Fraction, Sum }
import ./loads
import ./network { Flow, Network }

// What a link has left. It's full when the level reaches `(spare - taken) / weight`.
type Room {
  spare: Fraction,   // the capacity, less all starting rates
  taken: Sum,        // what frozen flows took above their starting rates
  weight: Fraction,  // how fast the flows that still rise add to the load
}

// One of a flow's crossings, and how fast the flow adds to that link's load as the level rises.
type Hop { link: Size, weight: Fraction }

// The level at which a link would be full, when it was queued. Freezing a flow can only put that
// off, so a forecast is left as it is until it comes to the front.
type Forecast { link: Size, level: Fraction }

type Filling {
  rooms: List<Room>,
  hops: List<List<Hop>>,    // for each flow
  frozen: List<Fraction?>,  // for each flow, the level at which it stopped
  forecasts: Heap<Forecast>,
}

// Returns the level at which each flow freezes. The guarantees have to fit on every link.
pub fn levels(network: Network) -> List<Fraction> {
  var filling = Filling.new(network)
  satisfied_at = network.flows.map(level_that_satisfies)
  var order = List.filled_by(network.flows.size, flow => flow)
  order.sort_with((a, b) => satisfied_at[a].is_below(satisfied_at[b]))

  for flow in order {
    while filling.frozen[flow] is none {
      if filling.next_full_link(satisfied_at[flow]) is some(full) {
        for crossing in network.links[full.link].crossings {
          filling.freeze(crossing.flow, full.level)
        }
      } else {
        filling.freeze(flow, satisfied_at[flow])
      }
    }
  }

  filling.frozen.map(level => level else panic("every flow has been frozen"))
}

fn level_that_satisfies(flow: Flow) -> Fraction {
  wanted = flow.demand.minus(flow.starting_rate()) else panic("no flow starts above its demand")
  wanted.over(flow.weight)
}

fn Filling.new(network: Network) -> Filling {
  starts = network.starting_rates()
  var filling = Filling {
    rooms: [],
    hops: List.filled(network.flows.size, List<Hop>()),
    frozen: List<Fraction?>.filled(network.flows.size, none),
    forecasts: Heap(),
  }

  for at, link in network.links {
    spare = link.capacity.minus(loads.carried(link, starts)) else panic("the guarantees fit")
    var room = Room { spare, taken: Sum.new(), weight: Fraction.zero() }
    for crossing in link.crossings {
      weight = crossing.part.times(network.flows[crossing.flow].weight)
      room.weight = room.weight.plus(weight)
      filling.hops[crossing.flow].push(Hop { link: at, weight })
    }

    if room.full_at() is some(level) {
      filling.forecasts.push(Forecast { link: at, level }, is_sooner)
    }

    filling.rooms.push(room)
  }

  filling
}

// Takes the next link to fill from the queue, if it does so below the level `limit`.
fn Filling.next_full_link(edit self, limit: Fraction) -> Forecast? {
  while @forecasts.peek() is some(first) and first.level.is_below(limit) {
    forecast = try @forecasts.pop(is_sooner)
    level = @rooms[forecast.link].full_at() else continue
    if level == forecast.level { return forecast }
    @forecasts.push(Forecast { link: forecast.link, level }, is_sooner)
  }

  none
}

// Does nothing if the flow is already frozen.
fn Filling.freeze(edit self, flow: Int, level: Fraction) {
  if @frozen[flow] is not none { return }
  @frozen[flow] = level
  for hop in @hops[flow] {
    edit room = @rooms[hop.link]
    room.taken.add(hop.weight.times(level))
    room.weight = room.weight.minus(hop.weight) else panic("a rising flow's weight is counted")
  }
}

// Returns none if no flow on the link is still rising.
fn Room.full_at(self) -> Fraction? {
  if @weight.is_zero() { return none }
  left = @spare.minus(@taken.total()) else panic("no link has been overfilled")
  left.over(@weight)
}

fn is_sooner(a: Forecast, b: Forecast) -> Bool { a.level.is_below(b.level) }
