// Reads a network file, whose format README.md describes.
import ./fraction { Fraction, Positive }
import ./network { Crossing, Flow, Link, Network }

pub data InvalidLine { number: Int, problem: Text }

// A line that isn't blank, split into its first word and the rest, without any comment.
type Line { number: Int, keyword: Str, words: List<Str> }

// A flow's line, and the path lines below it.
type FlowLines { heading: Line, paths: List<Line> = [] }

type FlowOption = weight | minimum | demand

pub fn parse(text: Str) -> Network {
  var links = Map<Text, Link>(), flow_lines = List<FlowLines>()
  for index, raw in text.lines() {
    line = split_line(index + 1, raw) else continue
    match line.keyword {
      "link" => {
        link = parse_link(line)
        if links.has(link.name) {
          fail line.invalid("there is already a link named {link.name}")
        }

        links[link.name] = link
      }
      "flow" => flow_lines.push(FlowLines { heading: line })
      "path" => {
        if flow_lines.is_empty() { fail line.invalid("a path has to come after its flow") }
        flow_lines[flow_lines.size - 1].paths.push(line)
      }
      else => fail line.invalid("expected link, flow or path, but found {line.keyword}")
    }
  }

  // Flows are read last, so that a path may use a link that is declared below it.
  var flows = List<Flow>(), names = Set<Text>()
  for position, lines in flow_lines {
    flow = parse_flow(lines.heading)
    if names.has(flow.name) {
      fail lines.heading.invalid("there is already a flow named {flow.name}")
    }

    var total = Fraction.zero()
    for path in lines.paths { total = total.plus(add_path(edit links, position, path)) }
    if total != Fraction.whole(1) {
      fail lines.heading.invalid("the paths of {flow.name} add up to {total}, and not to 1")
    }

    names.add(flow.name)
    flows.push(flow)
  }

  Network { links: links.values(), flows }
}

fn split_line(number: Int, text: Str) -> Line? {
  var words = text.words().list()
  if words.find_where(word => word.starts_with("#")) is some(comment) { words.truncate(comment) }
  if words.is_empty() { return none }
  keyword = words.remove(0)
  Line { number, keyword, words }
}

fn parse_link(line: Line) -> Link {
  [name, capacity] = line.words else fail line.invalid("expected link NAME CAPACITY")
  Link { name: line.new_name(name), capacity: line.quantity(capacity) }
}

fn parse_flow(line: Line) -> Flow {
  if line.words.size % 2 == 0 {
    fail line.invalid("expected flow NAME [weight NUMBER] [minimum NUMBER] demand NUMBER")
  }

  name = line.new_name(line.words[0])
  var given = Map<FlowOption, Fraction>()
  for pair in line.words[1..].chunks(2) {
    option = FlowOption.from_name(pair[0])
      else fail line.invalid("expected weight, minimum or demand, but found {pair[0]}")
    if given.has(option) { fail line.invalid("{option.name} is given twice") }
    given[option] = line.quantity(pair[1])
  }

  weight = Positive.of(given.get(:weight) else Fraction.whole(1))
    else fail line.invalid("a weight has to be above 0")
  minimum = given.get(:minimum) else Fraction.zero()
  demand = given.get(:demand) else fail line.invalid("{name} has no demand")
  if demand.is_below(minimum) {
    fail line.invalid("the demand of {name} is below its minimum")
  }

  Flow { name, weight, minimum, demand }
}

// Records the flow on each link of the path, and returns the part of its traffic that goes that
// way.
fn add_path(edit links: Map<Text, Link>, flow: Size, line: Line) -> Fraction {
  if line.words.size < 2 { fail line.invalid("expected path FRACTION LINK...") }
  fraction = line.quantity(line.words[0])
  for name in line.words[1..] {
    edit link = links.get(name) else fail line.invalid("there is no link named {name}")
    if Positive.of(copy fraction) is some(part) { link.crossings.push(Crossing { flow, part }) }
  }

  fraction
}

fn Line.quantity(self, word: Str) -> Fraction {
  Fraction.read(word)
    else fail @invalid("expected a number such as 10, 2.5 or 1/3, but found {word}")
}

// Reports print names as they are, so a name mustn't hold anything that a terminal would act on.
fn Line.new_name(self, word: Str) -> Text {
  if word.chars.any(char => char.is_unsafe_to_print()) {
    fail @invalid("a name can't contain a control character")
  }

  word
}

fn Line.invalid(self, take problem: Text) -> InvalidLine {
  InvalidLine { number: @number, problem }
}
