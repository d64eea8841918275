import cli
import io
import system
import ./allocation { Overloaded }
import ./fraction { Fraction }
import ./network { Network }
import ./parser
import ./report
import ./upgrade

// Computes exact weighted fair rates for traffic that shares links. A FILE of - is standard input.
// A CAPACITY is written as 10, 2.5 or 10/3.
data Options { command: Command }

type Command =
  | rates(file: cli.FileOrDash)  // print each flow's rate and bottleneck
  // show what a new capacity changes
  | upgrade(file: cli.FileOrDash, link: Text, capacity: Fraction)

Options is cli.Cli { command as "COMMAND" }

const overloaded: u8 = 1
const bad_input: u8 = 2
const output_lost: u8 = 3

type Failure { exit_code: u8, messages: List<Text> }

fn failure(exit_code: u8, take message: Text) -> Failure {
  Failure { exit_code, messages: [message] }
}

fn overload_failure(network: Network, found: Overloaded) -> Failure {
  Failure { exit_code: overloaded, messages: report.overloads(network, found.links) }
}

fn read_network(file: cli.FileOrDash) -> Network {
  claim if succeeds { not result.flows.is_empty() }

  bytes = io.reader_or_stdin(file.path()).read_all() catch e { fail failure(bad_input, "{e}") }
  network = parser.parse(parser.decode(bytes)) catch e {
    fail failure(bad_input, "line {e.number}: {e.problem}")
  }

  // An export that dies early leaves such a file, which mustn't pass for a healthy network.
  if network.flows.is_empty() { fail failure(bad_input, "the file declares no flow") }
  network
}

fn rates_report(network: Network) -> Text {
  fair = allocation.allocate(network) catch e { fail overload_failure(network, e) }
  report.rates(network, fair)
}

fn upgrade_report(network: Network, link_name: Str, capacity: Fraction) -> Text {
  link = network.links.find_where(each_link => each_link.name == link_name)
    else fail failure(bad_input, "there is no link named {link_name}")
  study = upgrade.study(network, link, capacity) catch e {
    fail overload_failure(network.with_capacity(link, capacity), e)
  }

  report.proposal(network, study)
}

fn run(command: Command) {
  output = match command {
    :rates(file) => rates_report(read_network(file))
    :upgrade(file, link, capacity) => upgrade_report(read_network(file), link, capacity)
  }

  io.with_stdout(print => print(output)) catch e {
    fail failure(output_lost, "the output is incomplete: {e}")
  }
}

fn main() -> u8 {
  options = cli.read<Options>("fairshare") catch e { return cli.report(e) }
  run(options.command) catch e {
    for message in e.messages { Log.line("fairshare: {system.unquoted_line(message)}") }
    return e.exit_code
  }

  0
}
