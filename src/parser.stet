// Reads a network file, whose format README.md describes.
part proofs/meaning

import ./fraction { Fraction, Positive }
import ./network { Flow, Group, Link, Network, Path, add_fractions, sum_of_fractions }
import ./proofs/ratio { Ratio }

pub data InvalidLine { number: Int, problem: Text }

// A line that isn't blank, split into its first word and the rest, without any comment.
type Line { number: Int, keyword: Str, words: List<Str> }

// A flow's line, and the path lines below it.
type FlowLines { heading: Line, paths: List<Line> = [] }

type FlowOption = weight | minimum | demand

// The links, and the lines that are still to be read for each flow and group.
type Outline {
  links: List<Link> = [],
  positions: Map<Text, Size> = Map(),  // of each link, by its name
  flows: List<FlowLines> = [],
  groups: List<Line> = [],
}

pub fn decode(bytes: [u8]) -> Str {
  if bytes.utf8() is some(text) { return text }
  at = bytes.find_invalid_utf8() else panic("some byte isn't UTF-8")
  number = raw_lines(bytes[..at + 1].utf8_lossy()).size
  fail InvalidLine { number, problem: "this isn't UTF-8 text" }
}

pub fn parse(text: Str) -> Network {
  claim if succeeds {
    split_lines(text) returns lines and describes(lines, result.links, result.flows, result.groups)
  }

  // Flows and groups are read last, so that they may use a link that is declared below them.
  outline = read_outline(split_lines(text))
  flows = read_flows(outline)
  groups = read_groups(outline)
  Network.new(outline.links, flows, groups)
}

spec fn is_index(positions: Map<Text, Size>, links: [Link]) -> Bool {
  (every name, at in positions { at < links.size and links[at].name == name })
    and every link in links { positions.has(link.name) }
}

spec fn are_grouped(lines: [Line], flows: [FlowLines]) -> Bool {
  headings = starting_with("flow", lines)
  flows.size == headings.size and every at, flow in flows {
    identical(flow.heading, headings[at]) and identical(flow.paths[..], paths_below(lines, at))
  }
}

fn read_outline(take lines: List<Line>) -> Outline {
  claim if succeeds {
    every link in result.links { link.crossings.is_empty() }
  }

  claim if succeeds { are_declared(starting_with("link", old lines), result.links) }
  claim if succeeds {
    is_index(result.positions, result.links) and are_grouped(old lines, result.flows)
  }

  claim if succeeds {
    identical(result.groups[..], starting_with("group", old lines))
  }

  var outline = Outline {}
  for at, line in take lines {
    invariant are_declared(starting_with("link", (old lines)[..at]), outline.links)
    invariant is_index(outline.positions, outline.links)

    // Each path so far is with the flow above it.
    invariant are_grouped((old lines)[..at], outline.flows)

    match line.keyword {
      "link" => {
        link = parse_link(line)
        if outline.positions.has(link.name) {
          fail line.invalid("there is already a link named {link.name}")
        }

        outline.positions[link.name] = outline.links.size
        outline.links.push(link)
      }
      "group" => outline.groups.push(line)
      "flow" => outline.flows.push(FlowLines { heading: line })
      "path" => {
        if outline.flows.is_empty() { fail line.invalid("a path has to come after its flow") }
        outline.flows[outline.flows.size - 1].paths.push(line)
      }
      else => fail line.invalid("expected link, group, flow or path, but found {line.keyword}")
    }
  }

  outline
}

fn read_flows(outline: Outline) -> List<Flow> {
  proved require is_index(outline.positions, outline.links)
  claim if succeeds {
    every flow in result { sum_of_fractions(flow.paths) == ratio.one() }
  }

  claim if succeeds {
    result.size == outline.flows.size and every at, lines in outline.flows {
      is_flow(lines.heading, lines.paths, result[at], outline.links)
    }
  }

  var flows = List<Flow>(), names = Set<Text>()
  for lines in outline.flows {
    var flow = parse_flow(lines.heading)
    if names.has(flow.name) {
      fail lines.heading.invalid("there is already a flow named {flow.name}")
    }

    flow.paths = parse_paths(lines.paths, outline)
    total = add_fractions(flow.paths)
    if total != Fraction.whole(1) {
      fail lines.heading.invalid("the paths of {flow.name} add up to {total}, and not to 1")
    }

    names.add(flow.name)
    flows.push(flow)
  }

  flows
}

fn read_groups(outline: Outline) -> List<Group> {
  proved require is_index(outline.positions, outline.links)
  claim if succeeds { are_groups(outline.groups, result, outline.links) }

  var groups = List<Group>(), names = Set<Text>()
  for line in outline.groups {
    group = parse_group(line, outline)
    if outline.positions.has(group.name) {
      fail line.invalid("there is also a link named {group.name}")
    }

    if names.has(group.name) {
      fail line.invalid("there is already a group named {group.name}")
    }

    names.add(group.name)
    groups.push(group)
  }

  groups
}

fn parse_paths(lines: [Line], outline: Outline) -> List<Path> {
  proved require is_index(outline.positions, outline.links)
  claim if succeeds {
    result.size == lines.size
      and every at, path in result { is_path(lines[at], path, outline.links) }
  }

  var paths = List<Path>()
  for line in lines { paths.push(parse_path(line, outline)) }
  paths
}

fn split_lines(text: Str) -> List<Line> {
  var lines = List<Line>()
  for index, raw in raw_lines(text) { lines.push(split_line(index + 1, raw) else continue) }
  lines
}

// A line ends with LF, CR LF or CR.
fn raw_lines(text: Str) -> List<Str> {
  var lines = List<Str>()
  for line in text.lines() { lines.append(line.split('\r').list()) }
  lines
}

// Only some editors end a line at these, so what follows one in a comment may be a declaration.
fn is_ambiguous_break(char: Char) -> Bool {
  char is '\u{b}' | '\u{c}' | '\u{85}' | '\u{2028}' | '\u{2029}'
}

fn split_line(number: Int, text: Str) -> Line? {
  if text.trim().chars.any(is_ambiguous_break) {
    fail InvalidLine { number, problem: "a line has to end with LF, CR LF or CR" }
  }

  var words = text.words().list()
  if words.find_where(word => word.starts_with("#")) is some(comment) { words.truncate(comment) }
  if words.is_empty() { return none }
  keyword = words.remove(0)
  Line { number, keyword, words }
}

fn parse_link(line: Line) -> Link {
  claim if succeeds { is_link(line, result) and result.crossings.is_empty() }

  [name, capacity] = line.words else fail line.invalid("expected link NAME CAPACITY")
  Link { name: line.new_name(name), capacity: line.quantity(capacity) }
}

fn parse_flow(line: Line) -> Flow {
  claim if succeeds { is_heading(line, result) }

  if line.words.size % 2 == 0 {
    fail line.invalid("expected flow NAME [weight NUMBER] [minimum NUMBER] demand NUMBER")
  }

  name = line.new_name(line.words[0])
  var given = Map<FlowOption, Fraction>()
  for done in 0..line.words.size / 2 {
    invariant given.get(:weight)?.value() == option_value(line.words[..2 * done + 1], "weight")
    invariant given.get(:minimum)?.value() == option_value(line.words[..2 * done + 1], "minimum")
    invariant given.get(:demand)?.value() == option_value(line.words[..2 * done + 1], "demand")

    pair = line.words[2 * done + 1..2 * done + 3]
    option = FlowOption.from_name(pair[0])
      else fail line.invalid("expected weight, minimum or demand, but found {pair[0]}")
    if given.has(option) { fail line.invalid("{option.name} is given twice") }
    given[option] = line.quantity(pair[1])
  }

  weight = Positive.of(given.get(:weight) else Fraction.whole(1))
    else fail line.invalid("a weight has to be above 0")
  minimum = given.get(:minimum) else Fraction.zero()
  demand = given.get(:demand) else fail line.invalid("{name} has no demand")
  Flow { name, weight, minimum, demand }
}

fn parse_path(line: Line, outline: Outline) -> Path {
  proved require is_index(outline.positions, outline.links)
  claim if succeeds { is_path(line, result, outline.links) }

  if line.words.size < 2 { fail line.invalid("expected path FRACTION LINK...") }
  Path { fraction: line.quantity(line.words[0]), links: listed_links(line, outline) }
}

fn parse_group(line: Line, outline: Outline) -> Group {
  proved require is_index(outline.positions, outline.links)
  claim if succeeds { is_group(line, result, outline.links) }

  if line.words.size < 2 { fail line.invalid("expected group NAME LINK...") }
  Group { name: line.new_name(line.words[0]), links: listed_links(line, outline) }
}

// The links that a path names after its fraction, or a group after its name.
fn listed_links(line: Line, outline: Outline) -> List<Size> {
  proved require is_index(outline.positions, outline.links), line.words.size > 0
  claim if succeeds { lists(line, result, outline.links) }

  var links = List<Size>()
  for name in line.words[1..] {
    links.push(outline.positions.get(name) else fail line.invalid("there is no link named {name}"))
  }

  links
}

fn Line.quantity(self, word: Str) -> Fraction {
  claim if succeeds { fraction.written(word) == result.value() }

  Fraction.read(word)
    else fail @invalid("expected a number such as 10, 2.5 or 1/3, but found {word}")
}

// Reports print names as they are, so a name mustn't hold anything that a terminal would act on.
fn Line.new_name(self, word: Str) -> Text {
  if word.chars.any(char => char.is_unsafe_to_print()) {
    fail @invalid("a name can't contain a control character")
  }

  word
}

fn Line.invalid(self, take problem: Text) -> InvalidLine {
  InvalidLine { number: @number, problem }
}
