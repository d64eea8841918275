import cli
import io
import system
import ./allocation
import ./network { Network }
import ./parser
import ./report

// Computes exact weighted fair rates for traffic that shares links. A FILE of - is standard input.
data Options { command: Command }

type Command =
  | rates(file: cli.FileOrDash)  // print each flow's rate and bottleneck

Options is cli.Cli { command as "COMMAND" }

const overloaded: u8 = 1
const bad_input: u8 = 2
const output_lost: u8 = 3

type Failure { exit_code: u8, messages: List<Text> }

fn failure(exit_code: u8, take message: Text) -> Failure {
  Failure { exit_code, messages: [message] }
}

fn read_network(file: cli.FileOrDash) -> Network {
  bytes = io.reader_or_stdin(file.path()).read_all() catch e { fail failure(bad_input, "{e}") }
  text = bytes.utf8() else fail failure(bad_input, "the network isn't UTF-8 text")
  parser.parse(text) catch e { fail failure(bad_input, "line {e.number}: {e.problem}") }
}

fn rates_report(network: Network) -> Text {
  fair = allocation.allocate(network) catch e {
    fail Failure { exit_code: overloaded, messages: report.overloads(network, e.links) }
  }

  report.rates(network, fair)
}

fn run(command: Command) {
  output = match command {
    :rates(file) => rates_report(read_network(file))
  }

  io.with_stdout(print => print(output)) catch e {
    fail failure(output_lost, "the output is incomplete: {e}")
  }
}

fn main() -> u8 {
  options = cli.read<Options>("fairshare") catch e { return cli.report(e) }
  run(options.command) catch e {
    for message in e.messages { Log.line("fairshare: {system.unquoted_line(message)}") }
    return e.exit_code
  }

  0
}
