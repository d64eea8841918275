// What a file's lines mean, for the parser's claims. Nothing here runs.
part of parser

// The network has the links, flows and groups that these lines declare, in their order, and no
// others.
spec fn describes(lines: [Line], links: [Link], flows: [Flow], groups: [Group]) -> Bool {
  headings = starting_with("flow", lines)
  are_declared(starting_with("link", lines), links)
    and are_groups(starting_with("group", lines), groups, links)
    and flows.size == headings.size
    and every at, flow in flows { is_flow(headings[at], paths_below(lines, at), flow, links) }
}

spec fn starting_with(keyword: [u8], lines: [Line]) -> [Line] {
  lines.filter(line => line.keyword == keyword)
}

// The path lines that come after this flow's line, and before the next flow's.
spec fn paths_below(lines: [Line], flow: Int) -> [Line] {
  claim if starting_with("flow", lines).size <= flow { result.is_empty() }

  last = lines.last() else return []
  above = lines[..lines.size - 1]
  is_its_path = last.keyword == "path" and starting_with("flow", above).size == flow + 1
  if is_its_path { paths_below(above, flow) + [last] } else { paths_below(above, flow) }
}

spec fn are_declared(lines: [Line], links: [Link]) -> Bool {
  links.size == lines.size and every at, link in links {
    is_link(lines[at], link) and every earlier in 0..at { links[earlier].name != link.name }
  }
}

// link NAME CAPACITY
spec fn is_link(line: Line, link: Link) -> Bool {
  line.words.size == 2
    and link.name == line.words[0]
    and fraction.written(line.words[1]) == link.capacity.value()
}

spec fn is_flow(heading: Line, paths: [Line], flow: Flow, links: [Link]) -> Bool {
  is_heading(heading, flow)
    and flow.paths.size == paths.size
    and every at, path in flow.paths { is_path(paths[at], path, links) }
}

// flow NAME [weight NUMBER] [minimum NUMBER] demand NUMBER
spec fn is_heading(line: Line, flow: Flow) -> Bool {
  line.words.size > 0
    and flow.name == line.words[0]
    and flow.weight.value() == (option_value(line.words, "weight") else ratio.one())
    and flow.minimum.value() == (option_value(line.words, "minimum") else ratio.zero())
    and option_value(line.words, "demand") == flow.demand.value()
}

// The number that follows this option's name, if it's among the pairs that the words end with.
spec fn option_value(words: [Str], name: [u8]) -> Ratio? {
  if words.size < 2 { return none }
  if words[words.size - 2] == name { return fraction.written(words[words.size - 1]) }
  option_value(words[..words.size - 2], name)
}

// path FRACTION LINK...
spec fn is_path(line: Line, path: Path, links: [Link]) -> Bool {
  lists(line, path.links, links) and fraction.written(line.words[0]) == path.fraction.value()
}

// No group shares its name with a link or another group.
spec fn are_groups(lines: [Line], groups: [Group], links: [Link]) -> Bool {
  groups.size == lines.size and every at, group in groups {
    is_group(lines[at], group, links)
      and (every link in links { link.name != group.name })
      and every earlier in 0..at { groups[earlier].name != group.name }
  }
}

// group NAME LINK...
spec fn is_group(line: Line, group: Group, links: [Link]) -> Bool {
  group.links.size > 0 and lists(line, group.links, links) and group.name == line.words[0]
}

// After their first, the line's words are the names of the links at these positions.
spec fn lists(line: Line, positions: [Size], links: [Link]) -> Bool {
  line.words.size == positions.size + 1
    and every at, link in positions { link < links.size and links[link].name == line.words[at + 1] }
}
