import ./model/arithmetic { number, read_number }
import ./model/generators { random_crowd, random_market }
import ./model/model { Plan }
import ./parser
import ./tests/samples { small_network }

fn in_steps_of_one(text: Str) -> Settings {
  network = parser.parse(text)
  settings(network, allocation.allocate(network), Fraction.whole(1))
}

fn Settings.summary(self) -> Text { "{@counts} {@rates} {@loads}" }

test "the nearest steps are used if they keep the rules" {
  input = small_network("a 10", ["x demand 9: a", "y weight 2 demand 9: a"])
  expect in_steps_of_one(input).summary() == "[3, 7] [3, 7] [10]"
}

test "settings don't overload a link or cut a guarantee" {
  tied = small_network("a 7", ["x demand 9: a", "y demand 9: a"])
  expect in_steps_of_one(tied).summary() == "[4, 3] [4, 3] [7]"

  guaranteed = small_network("a 3.4", ["x minimum 0.3 demand 9: a", "y weight 99 demand 9: a"])
  expect in_steps_of_one(guaranteed).summary() == "[1, 2] [1, 2] [3]"
}

test "a flow that is off its nearest step is found, with the reason" {
  input = small_network("a 3.4", ["x minimum 0.3 demand 9: a", "y weight 99 demand 9: a"])
  (network, step) = (parser.parse(input), Fraction.whole(1))
  fair = allocation.allocate(network)
  expect departures(fair, step, settings(network, fair, step)) == [
    Departure { flow: 0, nearest: Nat.zero(), reason: :keeps_guarantee },
    Departure { flow: 1, nearest: Nat.from_u64(3), reason: :fits_links },
  ]
}

test "a setting may be its demand rounded up" {
  first =
    each("demand 1.5", "minimum 1.2 demand 1.9", "minimum 5 demand 1.5", "minimum 5 demand 1.1")
  input = small_network("a 9", ["x {first}: a", "y demand 1: a"])
  expect in_steps_of_one(input).summary() == "[2, 1] [2, 1] [3]"
}

test "the check refuses a step more than a demand rounded up" {
  (demand, most) = each(("0", 0), ("1/10", 1), ("2", 2), ("2.5", 3))
  network = parser.parse(small_network("a 9", ["x demand {demand}: a"]))
  step = Fraction.whole(1)
  for count in 0..5 {
    proposed = settings_for(network, step, [Nat.from_u64(u64(count))])
    expect passes_safety_check(network, step, proposed) == (count <= most)
  }
}

test "a step is too coarse if the guarantees only fit before they're rounded up" {
  input = small_network("a 3", ["x minimum 1.5 demand 9: a", "y minimum 1.5 demand 9: a"])
  expect in_steps_of_one(input) fails TooCoarse { links: [Overload { link: 0, .. }] }
}

test "the idle part of a guarantee needs no steps" {
  input = small_network("a 3", ["x minimum 1.5 demand 0: a", "y minimum 1.5 demand 9: a"])
  expect in_steps_of_one(input).summary() == "[0, 3] [0, 3] [3]"
}

// A flow that has earned a step is left at 0 only for the sake of guarantees, or of the one step of
// a flow with a better right to it. This knows nothing of how the steps are fitted.
fn expect_nobody_shut_out(plan: Plan) {
  one = number(1)
  counts = in_steps_of_one(plan.file()).counts.map(count => read_number("{count}").floor())
  fair = plan.solve().rates
  for flow, count in counts {
    if count > 0 or fair[flow].is_below(one) { continue }

    var kept = plan.guaranteed_steps(one)
    for other, rate in fair {
      is_ahead = fair[flow].is_below(rate) or (rate == fair[flow] and other < flow)
      if is_ahead and counts[other] > 0 { kept[other] = max(kept[other], 1) }
    }

    kept[flow] = 1
    rates = model.in_steps(kept, one)
    expect plan.links().any(link => plan.capacities[link].is_below(plan.load(link, rates)))
  }
}

test "no flow is shut out while another has steps to spare" {
  set_time_limit(120s)
  seed = u64(each(0..100))
  expect_nobody_shut_out(random_crowd(seed))
  expect_nobody_shut_out(random_market(seed))
}
