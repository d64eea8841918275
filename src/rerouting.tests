import ./parser { parse }

// Links a, b, c and dark are at positions 0 to 3.
fn with_flow(lines: Str) -> Network {
  parse("link a 9\nlink b 9\nlink c 9\nlink dark 0\nflow f weight 2 minimum 3 demand 4\n{lines}")
}

const split = "path 1/2 a\npath 1/3 b\npath 1/6 c c\npath 0 dark"

test "surviving paths share all the traffic, in proportion to their fractions" {
  expect reroute(with_flow(split), Set.of([0]))
    == with_flow("path 2/3 b\npath 1/3 c c\npath 0 dark")
  expect reroute(with_flow(split), Set.of([0, 1])) == with_flow("path 1 c c\npath 0 dark")
}

test "a failure that no path meets changes nothing, and a capacity of 0 isn't down" {
  network = with_flow("path 1/4 a dark\npath 3/4 b")
  expect reroute(network, Set.of([2])) == network
}

test "if only paths with a fraction of 0 survive, the first takes everything" {
  network = with_flow("path 0 b a\npath 1 a\npath 0 dark\npath 0 c")
  expect reroute(network, Set.of([0])) == with_flow("path 1 dark")
  expect reroute(network, Set.of([0, 3])) == with_flow("path 1 c")
}

test "a flow with no surviving path is cut off, and asks for nothing" {
  network = with_flow("path 1 a b\npath 0 c")
  expect not is_cut_off(network.flows[0], Set.of([1]))
  expect is_cut_off(network.flows[0], Set.of([1, 2]))

  flow = reroute(network, Set.of([1, 2])).flows[0]
  expect flow.minimum.is_zero() and flow.demand.is_zero()
}
