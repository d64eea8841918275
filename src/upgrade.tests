import ./parser { parse }
import ./tests/samples { fraction_of, fractions_of }

// More room on `first` lets `long` take more of `second`, at the cost of `local`.
const chain = """
  link first 1
  link second 6
  flow long minimum 1/2 demand 9
    path 1 first second
  flow local demand 9
    path 1 second
  """

test "an upgrade can cost a flow that doesn't cross the link" {
  found = study(parse(chain), 0, fraction_of("2"))
  expect found.before is :fair(before) and before.rates == fractions_of("1 5")
  expect found.after.rates == fractions_of("2 4")
  expect found.takeover is some(last) and "{last.capacity}" == "13/4" and last.links == [1]
}

test "handovers are listed only above the lower of the two capacities" {
  ample = parse(chain.replace("first 1", "first 4"))
  expect study(parse(chain), 0, fraction_of("2")).handovers.size == 1
  expect study(ample, 0, fraction_of("5")).handovers.size == 0
  expect study(ample, 0, fraction_of("1")).handovers.size == 1
}

test "an upgrade can cure an overload" {
  found = study(parse(chain.replace("first 1", "first 0")), 0, fraction_of("2"))
  expect found.before is :overloaded([Overload { link: 0, .. }])
  expect found.after.rates == fractions_of("2 4")
}

test "a proposal that leaves a link overloaded fails" {
  expect study(parse(chain), 0, fraction_of("0")) fails allocation.Overloaded { .. }
  expect study(
    parse(chain.replace("second 6", "second 0")),
    0,
    fraction_of("2"),
  ) fails allocation.Overloaded { .. }
}
