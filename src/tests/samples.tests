// Short ways for tests to write numbers and small networks, and networks that several of them use.
import ../fraction { Fraction }

pub fn fraction_of(word: Str) -> Fraction {
  Fraction.read(word) else panic("a test's number is valid")
}

pub fn fractions_of(words: Str) -> List<Fraction> { words.words().map(fraction_of) }

// Returns the file for a network in which each flow has one path. The links are written as in
// "a 7, b 9", and a flow as in "web weight 2 demand 9: a b".
pub fn small_network(links: Str, flows: [Text]) -> Text {
  link_lines = links.split(',').map(link => "link {link.trim()}\n")
  flow_lines = flows.map(flow => "flow {flow.replace(":", "\n  path 1")}\n")
  (link_lines + flow_lines).join("")
}

pub const backbone: [u8] = embed "../../examples/backbone.net"
pub const ring: [u8] = embed "../../examples/ring.net"

// The guarantees overload a and c.
pub const overloaded_network = """
  link a 3
  link b 5
  link c 1/2
  flow f minimum 4 demand 9
    path 2/3 a b
    path 1/3 a c
  """

// Two flows leave some or all of their guarantees idle.
pub const night = """
  link west 10
  link core 12
  flow bank minimum 8 demand 2
    path 1/2 west core
    path 1/2 core
  flow standby minimum 1 demand 0
    path 1 west
  flow video weight 2 minimum 1 demand 20
    path 1 west core
  flow backup demand 20
    path 1 west
  """

// No failure overloads a link or loses a guarantee.
pub const safe = """
  link a 10
  link b 10
  group alone b
  link c 10
  link idle 3
  flow x minimum 2 demand 12
    path 1/2 a
    path 1/2 b
  flow y demand 5
    path 1 c
  """

// If a fails, the rerouted guarantees overload b and c.
pub const sold = """
  group both a b
  link a 10
  link b 6
  link c 5
  link d 7
  flow bank minimum 8 demand 2
    path 1/2 a
    path 1/2 b c
  flow shop minimum 1/3 demand 1
    path 1 a
  flow web demand 9
    path 1 c
    path 0 d
  flow tv minimum 1 demand 5
    path 1 d
  """
