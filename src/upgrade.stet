// What would change if one link had another capacity.
import ./allocation { Allocation, Overloaded, allocate, is_fair }
import ./fraction { Fraction }
import ./loads { Overload }
import ./network { Network }
import ./proofs/ratio
import ./takeover { Handover, Takeover }

// A link that can't carry its guarantees has no rates today, and the upgrade may be the cure.
pub type Today = fair(Allocation) | overloaded(List<Overload>)

pub data Study {
  link: Size,
  capacity: Fraction,
  guaranteed: Fraction,  // the capacity that the link's guarantees need
  before: Today,
  after: Allocation,
  // those above the lower of today's capacity and the proposed one
  handovers: List<Handover>,
  takeover: Takeover?,
}

// `all` has the right handovers from the lower capacity up, and the study's are taken from those.
pub spec fn draws_on(study: Study, network: Network, all: [Handover]) -> Bool {
  link = network.links.get(study.link) else return false
  (current, proposed) = (link.capacity.value(), study.capacity.value())
  lower = if proposed.below(current) { proposed } else { current }
  all_are_right = takeover.lists_handovers_from(lower, network, study.link, all)
  listed = all.filter(handover => lower.below(handover.capacity.value()))
  all_are_right
    and identical(study.handovers, listed)
    and if study.takeover is some(last) {
      last.capacity.value() == takeover.last_capacity(all) and takeover.names_successors(last, all)
    }
}

// Fails if the guarantees would overload a link after the upgrade.
pub fn study(network: Network, link: Size, capacity: Fraction) -> Study {
  require link < network.links.size
  spec upgraded = network.with_capacity(link, capacity)
  claim fails == upgraded.links.any(each_link => loads.is_overloaded(upgraded, each_link))
  claim if fails Overloaded(overloaded) { loads.lists_overloads(upgraded, overloaded.links) }
  claim if succeeds {
    result.link == link and result.capacity.value() == capacity.value()
  }

  claim if succeeds {
    result.guaranteed.value() == loads.guaranteed_load(network, network.links[link])
  }

  claim if succeeds { is_fair(upgraded, result.after) }
  claim if succeeds {
    match result.before {
      :fair(before) => is_fair(network, before)
      :overloaded(overloads) => overloads.size > 0 and loads.lists_overloads(network, overloads)
    }
  }

  claim if succeeds {
    (result.takeover is none) == network.links[link].crossings.is_empty()
      and takeover.is_takeover_point(
        network,
        link,
        if result.takeover is some(last) { last.capacity.value() } else { ratio.zero() },
      )
  }

  claim if succeeds {
    any all: List<Handover> { draws_on(result, network, all) }
  }

  after = allocate(network.with_capacity(link, capacity))
  before = Today.fair(allocate(network)) catch e { Today.overloaded(e.links) }
  lower = network.links[link].capacity.lesser(capacity)
  handovers = takeover.handovers(network, link, cutoff: lower)
  Study {
    link,
    capacity,
    guaranteed: loads.needed(network, network.links[link]),
    before,
    after,
    handovers: handovers.filter(handover => lower.is_below(handover.capacity)),
    takeover: takeover.last_of(handovers),
  }
}
