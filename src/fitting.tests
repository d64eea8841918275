import ./allocation
import ./parser
import ./tests/samples { small_network }

// Returns the flows' steps of 1, in a small network.
fn fitted(links: Str, flows: [Text]) -> Text {
  (network, step) = (parser.parse(small_network(links, flows)), Fraction.whole(1))
  guaranteed = network.starting_rates().map(start => steps.covering(start, step))
  counts(network, allocation.allocate(network).rates, step, guaranteed).map(n => "{n}").join(" ")
}

// Each has a fair rate just above its guarantee of 0.1, which takes a whole step.
fn alarms(count: Size, path: Str) -> List<Text> {
  List.filled_by(count, n => "alarm{n} weight 1/1000000 minimum 0.1 demand 1: {path}")
}

test "the flow furthest below its fair rate gets a link's last step, or the first of a tie" {
  expect fitted("a 7", ["x demand 9: a", "y demand 9: a"]) == "4 3"
  expect fitted("a 8", ["x demand 2.6: a", "y demand 9: a", "z demand 9: a"]) == "2 3 3"

  // The fair rates are 2.6, 2.7 and 2.7.
  flows: List<Text> = [
    "x weight 26 demand 9: a",
    "y weight 27 demand 9: a",
    "z weight 27 demand 9: a",
  ]
  expect fitted("a 8", flows) == "2 3 3"
}

test "a flow that one link holds down leaves its step on another to the next flow" {
  flows: List<Text> = ["x demand 9: a b", "y demand 9: a"]
  expect fitted("a 7.3, b 9", flows) == "4 3"
  expect fitted("a 7.3, b 3.9", flows) == "3 4"
}

test "a step has to fit as often as the flow crosses the link" {
  expect fitted("a 7", ["x demand 9: a a"]) == "3"
}

test "no flow goes past its nearest step, even if there is room" {
  expect fitted("a 10", ["x demand 9: a", "y demand 9: a", "z demand 9: a"]) == "3 3 3"
}

test "a guarantee is rounded up, and a demand to the nearest step if that fits" {
  expect fitted("a 3.3", ["x minimum 2.1 demand 9: a", "y weight 5 demand 9: a"]) == "3 0"
  expect fitted("a 10", ["x demand 2.9: a", "y demand 2.4: a"]) == "3 2"
  expect fitted("a 2.95", ["x demand 2.9: a"]) == "2"
}

test "flows share the cost of guarantees that are rounded up" {
  // The fair rates of x and y are nearly 8 and 16.
  flows = alarms(6, "a") + ["x demand 99: a", "y weight 2 demand 99: a"]
  expect fitted("a 24.6", flows) == "1 1 1 1 1 1 5 13"
}

test "first steps go to the highest fair rates, or the first of a tie" {
  // The guarantees take four steps, and the other flows' fair rates are 1.4, 1.4 and 2.8.
  flows = alarms(4, "a") + ["x demand 9: a", "y demand 9: a", "z weight 2 demand 9: a"]
  expect fitted("a 6", flows) == "1 1 1 1 1 0 1"
}

test "a first step that one link has no room for is left to the next flow on another" {
  flows = alarms(3, "a b") + ["x weight 2 demand 9: a b", "y demand 9: a"]
  expect fitted("a 4, b 4", flows) == "1 1 1 1 0"
  expect fitted("a 4, b 3.9", flows) == "1 1 1 0 1"
}

test "a flow may have to give up more steps than could be counted one at a time" {
  sliver = "1/1{"0".repeat(30)}"
  network = parser.parse("""
    link a 1
    link b 2{"0".repeat(30)}
    flow small weight 1/1{"0".repeat(40)} minimum 0.1 demand 1
      path 1 a
    flow huge demand 2{"0".repeat(30)}
      path {sliver} a
      path 0.{"9".repeat(30)} b
    """)
  guaranteed = [Nat.from_u64(1), Nat.zero()]
  expect counts(network, allocation.allocate(network).rates, Fraction.whole(1), guaranteed)
    == guaranteed
}
