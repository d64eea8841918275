// Reads a network file, whose format README.md describes.
import ./fraction { Fraction, Positive }
import ./network { Flow, Link, Network, Path, sum_of_fractions }
import ./ratio

pub data InvalidLine { number: Int, problem: Text }

// A line that isn't blank, split into its first word and the rest, without any comment.
type Line { number: Int, keyword: Str, words: List<Str> }

// A flow's line, and the path lines below it.
type FlowLines { heading: Line, paths: List<Line> = [] }

type FlowOption = weight | minimum | demand

// The links, and the lines that are still to be read for each flow.
type Outline {
  links: List<Link> = [],
  positions: Map<Text, Size> = Map(),  // of each link, by its name
  flows: List<FlowLines> = [],
}

pub fn parse(text: Str) -> Network {
  var lines = List<Line>()
  for index, raw in text.lines() { lines.push(split_line(index + 1, raw) else continue) }

  // Flows are read last, so that a path may use a link that is declared below it.
  outline = read_outline(lines)
  flows = read_flows(outline)
  Network.new(outline.links, flows)
}

fn read_outline(take lines: List<Line>) -> Outline {
  claim if succeeds {
    every link in result.links { link.crossings.is_empty() }
  }

  var outline = Outline {}
  for line in take lines {
    match line.keyword {
      "link" => {
        link = parse_link(line)
        if outline.positions.has(link.name) {
          fail line.invalid("there is already a link named {link.name}")
        }

        outline.positions[link.name] = outline.links.size
        outline.links.push(link)
      }
      "flow" => outline.flows.push(FlowLines { heading: line })
      "path" => {
        if outline.flows.is_empty() { fail line.invalid("a path has to come after its flow") }
        outline.flows[outline.flows.size - 1].paths.push(line)
      }
      else => fail line.invalid("expected link, flow or path, but found {line.keyword}")
    }
  }

  outline
}

fn read_flows(outline: Outline) -> List<Flow> {
  claim if succeeds {
    every flow in result { sum_of_fractions(flow.paths) == ratio.one() }
  }

  var flows = List<Flow>(), names = Set<Text>()
  for lines in outline.flows {
    var flow = parse_flow(lines.heading)
    if names.has(flow.name) {
      fail lines.heading.invalid("there is already a flow named {flow.name}")
    }

    flow.paths = lines.paths.map(line => parse_path(line, outline.positions))
    total = add_fractions(flow.paths)
    if total != Fraction.whole(1) {
      fail lines.heading.invalid("the paths of {flow.name} add up to {total}, and not to 1")
    }

    names.add(flow.name)
    flows.push(flow)
  }

  flows
}

fn add_fractions(paths: [Path]) -> Fraction {
  claim result.value() == sum_of_fractions(paths)

  var total = Fraction.zero()
  for at, path in paths {
    invariant total.value() == sum_of_fractions(paths[..at])

    total = total.plus(path.fraction)
  }

  total
}

fn split_line(number: Int, text: Str) -> Line? {
  var words = text.words().list()
  if words.find_where(word => word.starts_with("#")) is some(comment) { words.truncate(comment) }
  if words.is_empty() { return none }
  keyword = words.remove(0)
  Line { number, keyword, words }
}

fn parse_link(line: Line) -> Link {
  [name, capacity] = line.words else fail line.invalid("expected link NAME CAPACITY")
  Link { name: line.new_name(name), capacity: line.quantity(capacity) }
}

fn parse_flow(line: Line) -> Flow {
  if line.words.size % 2 == 0 {
    fail line.invalid("expected flow NAME [weight NUMBER] [minimum NUMBER] demand NUMBER")
  }

  name = line.new_name(line.words[0])
  var given = Map<FlowOption, Fraction>()
  for pair in line.words[1..].chunks(2) {
    option = FlowOption.from_name(pair[0])
      else fail line.invalid("expected weight, minimum or demand, but found {pair[0]}")
    if given.has(option) { fail line.invalid("{option.name} is given twice") }
    given[option] = line.quantity(pair[1])
  }

  weight = Positive.of(given.get(:weight) else Fraction.whole(1))
    else fail line.invalid("a weight has to be above 0")
  minimum = given.get(:minimum) else Fraction.zero()
  demand = given.get(:demand) else fail line.invalid("{name} has no demand")
  if demand.is_below(minimum) {
    fail line.invalid("the demand of {name} is below its minimum")
  }

  Flow { name, weight, minimum, demand }
}

fn parse_path(line: Line, positions: Map<Text, Size>) -> Path {
  if line.words.size < 2 { fail line.invalid("expected path FRACTION LINK...") }
  fraction = line.quantity(line.words[0])
  var links = List<Size>()
  for name in line.words[1..] {
    links.push(positions.get(name) else fail line.invalid("there is no link named {name}"))
  }

  Path { fraction, links }
}

fn Line.quantity(self, word: Str) -> Fraction {
  Fraction.read(word)
    else fail @invalid("expected a number such as 10, 2.5 or 1/3, but found {word}")
}

// Reports print names as they are, so a name mustn't hold anything that a terminal would act on.
fn Line.new_name(self, word: Str) -> Text {
  if word.chars.any(char => char.is_unsafe_to_print()) {
    fail @invalid("a name can't contain a control character")
  }

  word
}

fn Line.invalid(self, take problem: Text) -> InvalidLine {
  InvalidLine { number: @number, problem }
}
