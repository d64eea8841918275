import cli
import io
import system
import ./allocation { Allocation, Overloaded }
import ./fraction { Fraction, Positive }
import ./network { Network }
import ./parser
import ./policing
import ./report
import ./rerouting
import ./survey
import ./upgrade

// Computes exact weighted fair rates for traffic that shares links. A FILE of - is standard input.
// A CAPACITY or a STEP is written as 10, 2.5 or 10/3.
data Options { command: Command }

type Command =
  | rates(file: cli.FileOrDash)  // print each flow's rate and bottleneck
  // show what a new capacity changes
  | upgrade(file: cli.FileOrDash, link: Text, capacity: Fraction)
  | fail(file: cli.FileOrDash, name: Names)  // show what happens if these links or groups fail
  | survey(file: cli.FileOrDash)  // fail each link and each group alone, and list the worst first
  | policers(file: cli.FileOrDash, step: Fraction)  // print each flow's setting in whole steps

type Names = List<Text> where it.size > 0

Options is cli.Cli { command as "COMMAND" }

const overloaded: u8 = 1
const bad_input: u8 = 2
const output_lost: u8 = 3
const guarantee_lost: u8 = 4

type Report { text: Text, exit_code: u8 = 0, warnings: List<Text> = [] }

type CommandError { exit_code: u8, messages: List<Text> }

fn command_error(exit_code: u8, take message: Text) -> CommandError {
  CommandError { exit_code, messages: [message] }
}

fn overload_error(network: Network, found: Overloaded) -> CommandError {
  CommandError { exit_code: overloaded, messages: report.overloads(network, found.links) }
}

fn read_network(file: cli.FileOrDash) -> Network {
  claim if succeeds { not result.flows.is_empty() }

  bytes = io.reader_or_stdin(file.path()).read_all() catch e {
    fail command_error(bad_input, "{e}")
  }

  network = parser.parse(parser.decode(bytes)) catch e {
    fail command_error(bad_input, "line {e.number}: {e.problem}")
  }

  // An export that dies early leaves such a file, which mustn't pass for a healthy network.
  if network.flows.is_empty() { fail command_error(bad_input, "the file declares no flow") }
  network
}

fn fair_rates(network: Network) -> Allocation {
  allocation.allocate(network) catch e { fail overload_error(network, e) }
}

fn rates_report(network: Network) -> Report {
  Report { text: report.rates(network, fair_rates(network)) }
}

fn upgrade_report(network: Network, link_name: Str, capacity: Fraction) -> Report {
  link = network.links.find_where(each_link => each_link.name == link_name)
    else fail command_error(bad_input, "there is no link named {link_name}")
  study = upgrade.study(network, link, capacity) catch e {
    fail overload_error(network.with_capacity(link, capacity), e)
  }

  Report { text: report.proposal(network, study) }
}

fn links_named(network: Network, names: [Text]) -> Set<Size> {
  failures = network.failures()
  var links = Set<Size>()
  for name in names {
    named = failures.first_where(group => group.name == name)
      else fail command_error(bad_input, "there is no link or group named {name}")
    links.extend(named.links)
  }

  links
}

fn failure_report(network: Network, names: [Text]) -> Report {
  claim if succeeds {
    links_named(network, names) returns down
      and result.exit_code
        == if network.flows.any(flow => rerouting.loses_guarantee(flow, down)) {
          guarantee_lost
        } else {
          0
        }
  }

  down = links_named(network, names)
  before = fair_rates(network)
  after = rerouting.fair_rates(network, down) catch e {
    messages = report.overloads(network, e.links) + report.lost_guarantees(network, down)
    fail CommandError { exit_code: overloaded, messages }
  }

  Report {
    text: report.failure(network, down, before, after),
    exit_code: if rerouting.lost_guarantees(network, down).is_empty() { 0 } else { guarantee_lost },
  }
}

fn survey_report(network: Network) -> Report {
  rows = survey.rows(network, fair_rates(network))
  Report {
    text: report.survey_table(network, rows),
    exit_code: if rows.any(row => row.breaks_a_guarantee()) { guarantee_lost } else { 0 },
  }
}

fn policer_report(network: Network, step: Positive) -> Report {
  claim if succeeds {
    every report.policers(shown, _, settings) returned _ {
      result.exit_code
        == if policing.cuts_any_guarantee(shown, settings) { guarantee_lost } else { 0 }
    }
  }

  fair = fair_rates(network)
  settings = policing.settings(network, fair, step) catch e {
    fail CommandError { exit_code: overloaded, messages: report.too_coarse(network, e) }
  }

  departures = policing.departures(fair, step, settings)
  cuts = report.cut_guarantees(network, settings)
  Report {
    text: report.policers(network, fair, settings),
    exit_code: if cuts.is_empty() { 0 } else { guarantee_lost },
    warnings: report.departures(network, settings, departures) + cuts,
  }
}

fn run(command: Command) -> u8 {
  output = match command {
    :rates(file) => rates_report(read_network(file))
    :upgrade(file, link, capacity) => upgrade_report(read_network(file), link, capacity)
    :fail(file, names) => failure_report(read_network(file), names)
    :survey(file) => survey_report(read_network(file))
    :policers(file, given) => {
      // A wrong step is reported in preference to any mistake in the file, so it's checked first.
      step = Positive.of(copy given) else fail command_error(bad_input, "the step must be above 0")
      policer_report(read_network(file), step)
    }
  }

  io.with_stdout(print => print(output.text)) catch e {
    fail command_error(output_lost, "the output is incomplete: {e}")
  }

  log(output.warnings)
  output.exit_code
}

fn log(messages: [Text]) {
  for message in messages { Log.line("fairshare: {system.unquoted_line(message)}") }
}

fn main() -> u8 {
  // Whichever command prints settings, no script is told that all is well if one cuts a guarantee.
  claim every report.policers(network, _, settings) returned _ {
    result != 0 or not policing.cuts_any_guarantee(network, settings)
  }

  options = cli.read<Options>("fairshare") catch e { return cli.report(e) }
  run(options.command) catch e {
    log(e.messages)
    e.exit_code
  }
}
