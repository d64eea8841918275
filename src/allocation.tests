import ./model/arithmetic { number }
import ./model/generators { Sketch, at_night, random_plan }
import ./model/model { Plan }
import ./parser { parse }
import ./tests/samples { fractions_of }

const two_links = """
  link a 4
  link b 10
  flow both demand 9
    path 1 a b
  flow near demand 9
    path 1 a
  flow far demand 7
    path 1 b
  """

test "fair levels are accepted, and give rates, loads and bottlenecks" {
  expected = Allocation {
    levels: fractions_of("2 2 7"),
    rates: fractions_of("2 2 7"),
    bottlenecks: [[0], [0], []],
    loads: fractions_of("4 9"),
  }

  expect accept(parse(two_links), fractions_of("2 2 7")) == expected
  expect allocate(parse(two_links)) == expected
}

test "levels that break a rule are refused" {
  network = parse(two_links)
  expect accept(network, fractions_of("2.001 2.001 7")) is none  // a is overfull
  expect accept(network, fractions_of("2 2 8")) is none          // far is above its demand
  expect accept(network, fractions_of("2 2 6.999")) is none      // far is short, and b isn't full
  expect accept(network, fractions_of("1 3 7")) is none          // a is full, but unfairly shared
  expect accept(network, fractions_of("2 2")) is none
}

test "links that fill together are all named, once each" {
  text = "link a 2\nlink b 3\nlink c 2\nflow f demand 9\npath 1/2 c b a\npath 1/2 a c"
  expect allocate(parse(text)).bottlenecks == [[0, 2]]
}

test "a full link isn't the bottleneck of a flow that froze before it filled" {
  allocation = allocate(parse(two_links.replace("link b 10", "link b 8")))
  expect allocation.loads == fractions_of("4 8")
  expect allocation.bottlenecks == [[0], [0], [1]]
}

test "a flow that is satisfied just as its link fills has no bottleneck" {
  expect allocate(parse("link a 2\nflow f demand 2\npath 1 a")).bottlenecks == [[]]
}

test "overloaded guarantees give no rates" {
  expect allocate(parse("link a 2\nflow f minimum 3 demand 3\npath 1 a")) fails Overloaded { .. }
}

fn expect_as_in_model(plan: Plan) {
  network = parse(plan.file())
  allocation = allocate(network) catch overloaded {
    expect overloaded.links.map(overload => Int(overload.link)) == plan.overloaded_links()
    expect not overloaded.links.is_empty()
    return
  }

  expect plan.overloaded_links().is_empty()
  expected = plan.solve()
  expect allocation.rates.map(rate => "{rate}") == expected.rates.map(rate => "{rate}")
  expect allocation.bottlenecks.map(links => links.map(link => Int(link))) == expected.bottlenecks
}

test "small networks match the model" (sketch: Sketch) { expect_as_in_model(sketch.plan()) }

test "busy networks match the model" { expect_as_in_model(random_plan(u64(each(0..200)))) }

test "busy networks with idle guarantees match the model" {
  expect_as_in_model(at_night(random_plan(u64(each(0..100))), number(1)))
}
