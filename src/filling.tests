import ./parser { parse }

fn levels_of(text: Str) -> List<Text> { levels(parse(text)).map(level => "{level}") }

test "what a satisfied flow leaves goes to the others, by weight" {
  text = """
    link a 10
    flow heavy weight 2 demand 99
      path 1 a
    flow light demand 99
      path 1 a
    flow modest weight 4 demand 2
      path 1 a
    """

  expect levels_of(text) == ["8/3", "8/3", "1/2"]
}

test "a flow that is frozen on one link leaves room on the next" {
  text = """
    link narrow 2
    link wide 5
    link last 4
    flow long demand 99
      path 1 narrow wide
    flow near demand 99
      path 1 narrow
    flow far demand 99
      path 1 wide last
    flow end demand 1/2
      path 1 last
    """

  expect levels_of(text) == ["1", "1", "7/2", "1/2"]
}

test "one full path freezes the whole of a split flow" {
  text = "link a 1\nlink b 99\nflow f minimum 1 demand 99\npath 1/4 a\npath 3/4 b"
  expect levels_of(text) == ["3"]
}

test "nothing rises on a link that the guarantees fill" {
  text = "link a 2\nflow f minimum 2 demand 3\npath 1 a\nflow g demand 3\npath 1 a"
  expect levels_of(text) == ["0", "0"]
}
