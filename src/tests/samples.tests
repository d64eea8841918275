// Short ways for tests to write numbers and small networks.
import ../fraction { Fraction }

pub fn fraction_of(word: Str) -> Fraction {
  Fraction.read(word) else panic("a test's number is valid")
}

pub fn fractions_of(words: Str) -> List<Fraction> { words.words().map(fraction_of) }

// Returns the file for a network in which each flow has one path. The links are written as in
// "a 7, b 9", and a flow as in "web weight 2 demand 9: a b".
pub fn small_network(links: Str, flows: [Text]) -> Text {
  link_lines = links.split(',').map(link => "link {link.trim()}\n")
  flow_lines = flows.map(flow => "flow {flow.replace(":", "\n  path 1")}\n")
  (link_lines + flow_lines).join("")
}
