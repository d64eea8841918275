import ./parser { parse }
import ./tests/samples { fraction_of, small_network }

test "a flow gains, loses or is unchanged" {
  (low, high, amount) = (fraction_of("2"), fraction_of("5"), fraction_of("3"))
  expect between(7, low, high) == Change { flow: 7, effect: :gains, amount }
  expect between(7, high, low) == Change { flow: 7, effect: :loses, amount }
  expect between(7, low, low) is none
}

test "flows that are cut off come last, even one that had no rate to lose" {
  input = small_network("a 9, b 4", ["idle demand 0: a", "x demand 9: a b", "y demand 9: b"])
  (network, down) = (parse(input), Set<Size>.of([0]))
  (before, after) = (allocation.allocate(network), rerouting.fair_rates(network, down))
  expect of_failure(network, down, before, after) == [
    Change { flow: 2, effect: :gains, amount: fraction_of("2") },
    Change { flow: 0, effect: :cut_off, amount: fraction_of("0") },
    Change { flow: 1, effect: :cut_off, amount: fraction_of("2") },
  ]
}
