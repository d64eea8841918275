// Links, and the flows that cross them. Each is known by its position in the Network's list.
import ./fraction { Fraction, Positive }

pub data Flow { name: Text, weight: Positive, minimum: Fraction, demand: Fraction }
  where not demand.is_below(minimum)

// `part` of this flow's rate goes over the link. A flow has a Crossing for each of its paths that
// uses the link, so it may have several.
pub data Crossing { flow: Size, part: Positive }

pub data Link { name: Text, capacity: Fraction, crossings: List<Crossing> = [] }

pub data Network { links: List<Link>, flows: List<Flow> }
  where every link in links {
    every crossing in link.crossings { crossing.flow < flows.size }
  }
