import ./network { Crossing }
import ./tests/samples { fraction_of }

fn complaint(text: Str) -> Text {
  _ = parse(text) catch e { return "{e.number}: {e.problem}" }
  "accepted"
}

test "a network is read, whatever the order of its links and options" {
  text = """
    # Two ways across.
    link north 10
    flow video demand 8 minimum 0.5 weight 2  # the largest customer
      path 1/3 north core#1
      path 2/3 core#1

    flow mail demand 1
      path 1 north
      path 0 core#1
    link core#1 7/2
    """

  video = Flow {
    name: "video",
    weight: fraction_of("2"),
    minimum: fraction_of("1/2"),
    demand: fraction_of("8"),
    paths: [
      Path { fraction: fraction_of("1/3"), links: [0, 1] },
      Path { fraction: fraction_of("2/3"), links: [1] },
    ],
  }

  mail = Flow {
    name: "mail",
    weight: fraction_of("1"),
    minimum: fraction_of("0"),
    demand: fraction_of("1"),
    paths: [
      Path { fraction: fraction_of("1"), links: [0] },
      Path { fraction: fraction_of("0"), links: [1] },
    ],
  }

  third = Crossing { flow: 0, part: fraction_of("1/3") }
  rest = Crossing { flow: 0, part: fraction_of("2/3") }
  all_mail = Crossing { flow: 1, part: fraction_of("1") }
  north = Link { name: "north", capacity: fraction_of("10"), crossings: [third, all_mail] }
  core = Link { name: "core#1", capacity: fraction_of("3.5"), crossings: [third, rest] }
  expect parse(text).links == [north, core]
  expect parse(text).flows[..] == [video, mail]
  expect parse("\u{feff}" + text.replace("\n", "\r\n")) == parse(text)
}

table Ending | text: Str {
  lf         | "\n"
  cr_lf      | "\r\n"
  cr         | "\r"
}

table Comment | text: Str {
  absent      | ""
  remark      | " # a remark"
  lookalike   | "\t#flow old demand 1 "
}

data LineStyle { comment: Comment, ending: Ending }

const declarations: [Str; 6] = [
  "link a 10",
  "flow f demand 20",
  "path 1 a",
  "flow g minimum 11 demand 20",
  "path 1 a b",
  "link b 5",
]

test "comments and line endings change no network, and no line's number" (styles: [LineStyle; 6]) {
  var text = ""
  for at, style in styles {
    text.add(declarations[at] + style.comment.text + style.ending.text)
  }

  expect parse(text) == parse(declarations.join("\n"))
  expect complaint(text + "link c") == "7: expected link NAME CAPACITY"
}

// These are the rest of Unicode's line breaks, which only some editors show as such.
test "no other line break can hide a declaration" {
  odd_break = each("\u{b}", "\u{c}", "\u{85}", "\u{2028}", "\u{2029}")
  (broken, comment) = (each(0..5), each(Comment.all))
  var text = ""
  for at, declaration in declarations {
    text.add(declaration + comment.text + if at == broken { odd_break } else { "\n" })
  }

  expect complaint(text) == "{broken + 1}: a line has to end with LF, CR LF or CR"
}

test "a page break between lines is white space" {
  expect parse(declarations.join("\u{c}\n\u{c}")) == parse(declarations.join("\n"))
}

test "an empty file has no mistake on a line, so refusing it is left to main" {
  expect parse("").links.is_empty() and parse("").flows.is_empty()
}

test "a demand may be below its minimum, and both are kept" {
  flow = parse("link a 1\nflow f minimum 2 demand 1\npath 1 a").flows[0]
  expect flow.minimum == fraction_of("2") and flow.demand == fraction_of("1")
}

test "a mistake in a link is reported with its line" {
  expect complaint("\nlnk a 1") == "2: expected link, group, flow or path, but found lnk"
  expect complaint(each("link", "link a", "link a 1 2")) == "1: expected link NAME CAPACITY"
  expect complaint("link a -1") == "1: expected a number such as 10, 2.5 or 1/3, but found -1"
  expect complaint("link a 1\nlink a 2") == "2: there is already a link named a"
  expect complaint("link a\u{1b}[2J 1") == "1: a name can't contain a control character"
}

test "a mistake in a flow is reported with its line" {
  expect complaint(each("flow", "flow f demand", "flow demand 1"))
    == "1: expected flow NAME [weight NUMBER] [minimum NUMBER] demand NUMBER"
  expect complaint("flow f min 1") == "1: expected weight, minimum or demand, but found min"
  expect complaint("flow f demand 1 demand 2") == "1: demand is given twice"
  expect complaint("flow f weight 1") == "1: f has no demand"
  expect complaint("flow f weight 0 demand 1") == "1: a weight has to be above 0"
  expect complaint("flow \u{202e}f demand 1") == "1: a name can't contain a control character"
  expect complaint("link a 1\nflow f demand 1\npath 1 a\nflow f demand 2")
    == "4: there is already a flow named f"
}

test "paths have to carry all of a flow's traffic, over known links" {
  start = "link a 1\nflow f demand 1\n"
  expect complaint("path 1 a") == "1: a path has to come after its flow"
  expect complaint(start) == "2: the paths of f add up to 0, and not to 1"
  expect complaint(start + "path 0.333 a\npath 2/3 a")
    == "2: the paths of f add up to 2999/3000, and not to 1"
  expect complaint(start + "path 1 a\npath 1 a") == "2: the paths of f add up to 2, and not to 1"
  expect complaint(start + "path 1") == "3: expected path FRACTION LINK..."
  expect complaint(start + "path 1 a\npath 0 b") == "4: there is no link named b"
}

test "a group may stand wherever a link may, and changes no link or flow" {
  var lines = copy declarations[..]
  lines.insert(each(0..=declarations.size), "group f b a b\ngroup other a")
  (grouped, plain) = (parse(lines.join("\n")), parse(declarations.join("\n")))
  expect grouped.groups[..]
    == [Group { name: "f", links: [1, 0, 1] }, Group { name: "other", links: [0] }]
  expect grouped.links == plain.links and grouped.flows == plain.flows
}

test "a mistake in a group is reported with its line" {
  expect complaint(each("group", "group g", "group g # a")) == "1: expected group NAME LINK..."
  expect complaint("link a 1\ngroup g a b") == "2: there is no link named b"
  expect complaint("link a 1\ngroup g a\ngroup h g") == "3: there is no link named g"
  expect complaint("link a 1\ngroup g a\ngroup g a") == "3: there is already a group named g"
  expect complaint("link a 1\ngroup a a") == "2: there is also a link named a"
  expect complaint("group b a\nlink a 1\nlink b 1") == "1: there is also a link named b"
  expect complaint("link a 1\ngroup \u{202e}g a") == "2: a name can't contain a control character"
}
