// Links, and the flows that cross them. Each is known by its position in the Network's list.
import ./fraction { Fraction, Positive }
import ./ratio { Ratio }

pub data Flow { name: Text, weight: Positive, minimum: Fraction, demand: Fraction }
  where not demand.is_below(minimum)

// `part` of this flow's rate goes over the link. A flow has a Crossing for each of its paths that
// uses the link, so it may have several.
pub data Crossing { flow: Size, part: Positive }

pub data Link { name: Text, capacity: Fraction, crossings: List<Crossing> = [] }

pub data Network { links: List<Link>, flows: List<Flow> }
  where every link in links {
    every crossing in link.crossings { crossing.flow < flows.size }
  }

pub spec fn crosses(flow: Int, crossings: [Crossing]) -> Bool {
  crossings.any(crossing => crossing.flow == flow)
}

pub spec fn Flow.rate_at_level(self, level: Ratio) -> Ratio {
  @minimum.value().plus(@weight.value().times(level))
}

pub proof fn Flow.rate_rises(self, low: Ratio, high: Ratio) {
  claim @rate_at_level(low).below(@rate_at_level(high)) == low.below(high)

  weight = @weight.value()
  ratio.scaling_keeps_order(weight, low, high)
  ratio.adding_keeps_order(weight.times(low), weight.times(high), @minimum.value())
}

pub fn Flow.rate_at(self, level: Fraction) -> Fraction {
  claim result.value() == @rate_at_level(level.value())

  @minimum.plus(@weight.times(level))
}

pub fn Network.with_capacity(self, link: Size, capacity: Fraction) -> Network {
  require link < @links.size
  claim identical(result.flows, @flows)
  claim identical(result.links, @links.with_item_at(link, Link { ..@links[link], capacity }))

  var links = copy @links
  links[link].capacity = capacity
  Network { links, flows: @flows }
}

pub fn Network.minimums(self) -> List<Fraction> { @flows.map(flow => flow.minimum) }
