import ./parser { parse }

fn overloads_in(text: Str) -> List<Text> {
  network = parse(text)
  find_overloads(network).map(found => "{network.links[found.link].name} {found.guaranteed}")
}

test "every overloaded link is found, but not one that the guarantees exactly fill" {
  text = """
    link small 1
    link exact 4
    link unused 0
    link close 1.9999999999999999999999
    flow f minimum 3 demand 9
      path 1/3 small exact
      path 2/3 exact close
    flow g minimum 1 demand 9
      path 1 small exact
    """

  expect overloads_in(text) == ["small 2", "close 2"]
}

test "a path that crosses a link twice loads it twice" {
  expect overloads_in("link a 3\nflow f minimum 2 demand 2\npath 1 a a") == ["a 4"]
}
