import ./allocation
import ./parser

// Each flow is written as its options and its one path, as in "demand 9: a b".
fn fitted(links: Str, flows: [Str], step_text: Str = "1") -> Text {
  var text = "{links}\n"
  for at, flow in flows { text.add("flow f{at} {flow.replace(":", "\npath 1")}\n") }

  network = parser.parse(text)
  step = Fraction.read(step_text) else panic("a test's number is valid")
  guaranteed = network.starting_rates().map(start => steps.covering(start, step))
  counts(network, allocation.allocate(network).rates, step, guaranteed).map(n => "{n}").join(" ")
}

test "the flow furthest below its fair rate gets a link's last step, or the first of a tie" {
  expect fitted("link a 7", ["demand 9: a", "demand 9: a"]) == "4 3"
  expect fitted("link a 8", ["demand 2.6: a", "demand 9: a", "demand 9: a"]) == "2 3 3"

  // The fair rates are 2.6, 2.7 and 2.7.
  flows = ["weight 26 demand 9: a", "weight 27 demand 9: a", "weight 27 demand 9: a"]
  expect fitted("link a 8", flows) == "2 3 3"
}

test "a flow that one link holds down leaves its step on another to the next flow" {
  flows = ["demand 9: a b", "demand 9: a"]
  expect fitted("link a 7.3\nlink b 9", flows) == "4 3"
  expect fitted("link a 7.3\nlink b 3.9", flows) == "3 4"
}

test "a step has to fit as often as the flow crosses the link" {
  expect fitted("link a 7", ["demand 9: a a"]) == "3"
}

test "no flow goes past its nearest step, even if there is room" {
  expect fitted("link a 10", ["demand 9: a", "demand 9: a", "demand 9: a"]) == "3 3 3"
}

test "a guarantee is rounded up, and a demand to the nearest step if that fits" {
  expect fitted("link a 3.3", ["minimum 2.1 demand 9: a", "weight 5 demand 9: a"]) == "3 0"
  expect fitted("link a 10", ["demand 2.9: a", "demand 2.4: a"]) == "3 2"
  expect fitted("link a 2.95", ["demand 2.9: a"]) == "2"
}

test "flows share the cost of guarantees that are rounded up" {
  // Each of the six has a fair rate just above 0.1, and the others have nearly 8 and 16.
  guaranteed = List<Str>.filled(6, "weight 1/1000000 minimum 0.1 demand 1: a")
  flows = guaranteed + ["demand 99: a", "weight 2 demand 99: a"]
  expect fitted("link a 24.6", flows) == "1 1 1 1 1 1 5 13"
}

test "first steps go to the highest fair rates, or the first of a tie" {
  // The guarantees take four steps, and the other flows' fair rates are 1.4, 1.4 and 2.8.
  guaranteed = List<Str>.filled(4, "weight 1/1000000 minimum 0.1 demand 1: a")
  flows = guaranteed + ["demand 9: a", "demand 9: a", "weight 2 demand 9: a"]
  expect fitted("link a 6", flows) == "1 1 1 1 1 0 1"
}

test "a first step that one link has no room for is left to the next flow on another" {
  guaranteed = List<Str>.filled(3, "weight 1/1000000 minimum 0.1 demand 1: a b")
  flows = guaranteed + ["weight 2 demand 9: a b", "demand 9: a"]
  expect fitted("link a 4\nlink b 4", flows) == "1 1 1 1 0"
  expect fitted("link a 4\nlink b 3.9", flows) == "1 1 1 0 1"
}

test "a flow may have to give up more steps than could be counted one at a time" {
  sliver = "1/1{"0".repeat(30)}"
  network = parser.parse("""
    link a 1
    link b 2{"0".repeat(30)}
    flow small weight 1/1{"0".repeat(40)} minimum 0.1 demand 1
      path 1 a
    flow huge demand 2{"0".repeat(30)}
      path {sliver} a
      path 0.{"9".repeat(30)} b
    """)
  guaranteed = [Nat.from_u64(1), Nat.zero()]
  expect counts(network, allocation.allocate(network).rates, Fraction.whole(1), guaranteed)
    == guaranteed
}
