// What would change if one link had another capacity.
import ./allocation { Allocation, Overloaded, allocate, is_fair }
import ./fraction { Fraction }
import ./loads { Overload }
import ./network { Network }
import ./takeover { Handover, Takeover }

// A link that can't carry its guarantees has no rates today, and the upgrade may be the cure.
pub type Today = fair(Allocation) | overloaded(List<Overload>)

pub data Study {
  link: Size,
  capacity: Fraction,
  before: Today,
  after: Allocation,
  // those above today's capacity, or above the proposed one if it's lower
  handovers: List<Handover>,
  takeover: Takeover?,
}

pub type Effect = gains(Fraction) | loses(Fraction) | unchanged

// Fails if the guarantees would overload a link after the upgrade.
pub fn study(network: Network, link: Size, capacity: Fraction) -> Study {
  require link < network.links.size
  spec upgraded = network.with_capacity(link, capacity)
  claim fails == upgraded.links.any(each_link => loads.is_overloaded(upgraded, each_link))
  claim if fails Overloaded(overloaded) { loads.lists_overloads(upgraded, overloaded.links) }
  claim if succeeds {
    result.link == link and result.capacity.value() == capacity.value()
  }

  claim if succeeds { is_fair(upgraded, result.after) }
  claim if succeeds {
    match result.before {
      :fair(before) => is_fair(network, before)
      :overloaded(overloads) => overloads.size > 0 and loads.lists_overloads(network, overloads)
    }
  }

  after = allocate(network.with_capacity(link, capacity))
  before = Today.fair(allocate(network)) catch e { Today.overloaded(e.links) }
  handovers = takeover.handovers(network, link)
  current = network.links[link].capacity
  Study {
    link,
    capacity,
    before,
    after,
    handovers: handovers.filter(
      handover => current.is_below(handover.capacity) or capacity.is_below(handover.capacity)
    ),
    takeover: takeover.last_of(handovers),
  }
}

pub fn effect(before: Fraction, after: Fraction) -> Effect {
  claim match result {
    :gains(amount) => not amount.is_zero() and amount.value().plus(before.value()) == after.value()
    :loses(amount) => not amount.is_zero() and amount.value().plus(after.value()) == before.value()
    :unchanged => before.value() == after.value()
  }

  if after.minus(before) is some(gain) {
    return if gain.is_zero() { :unchanged } else { :gains(gain) }
  }

  :loses(before.minus(after) else panic("one of two numbers is the larger"))
}
