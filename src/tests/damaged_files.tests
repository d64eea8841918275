// The example files, with one byte changed or added, or cut short.
import server/scenarios { run_command }
import ../main { refused, with_tool }
import ../parser
import ./samples { backbone, ring }

test "a damaged file is answered or refused, and never crashes the tool" (
  position: u16,
  new_byte: u8?,
) with scenarios {
  var input = copy backbone
  index = Int(position) % input.size
  if new_byte is some(byte) { input[index] = byte } else { input.truncate(index) }
  with_tool(() => {
    outcome = run_command(each("rates -", "upgrade - west 15"), input: input)
    expect outcome.exit_code <= 2
    expect outcome.stdout.is_empty() == (outcome.exit_code != 0)
    expect outcome.stderr.is_empty() == (outcome.exit_code == 0)
  })
}

test "fail and survey refuse a damaged file just as rates does" (position: u16, new_byte: u8)
    with scenarios {
  var input = copy ring
  input[Int(position) % input.size] = new_byte
  with_tool(() => {
    usual = run_command("rates -", input: input)
    outcome = run_command(each("fail - north", "survey -"), input: input)
    if usual.exit_code == 0 {
      expect outcome.exit_code is 0 | 1 | 4
    } else {
      expect outcome == usual
    }
  })
}

test "policers refuses a damaged file just as rates does" (position: u16, new_byte: u8)
    with scenarios {
  var input = copy ring
  input[Int(position) % input.size] = new_byte
  with_tool(() => {
    usual = run_command("rates -", input: input)
    outcome = run_command("policers - 1/100", input: input)
    if usual.exit_code != 0 {
      expect outcome == usual
      return
    }

    // The file has an idle guarantee, unless the damage took it away.
    is_idle =
      parser.parse(parser.decode(input)).flows.any(flow => flow.demand.is_below(flow.minimum))
    expect outcome.exit_code == if is_idle { 4 } else { 0 }
  })
}

test "whatever byte makes a file wrong, the refusal names a line" (position: u16, new_byte: u8)
    with scenarios {
  ending = each("\n", "\r\n", "\r")
  var lines: List<List<u8>> = backbone.lines().map(line => copy line)
  damaged = Int(position) % lines.size
  lines[damaged].insert(Int(position) / lines.size % (lines[damaged].size + 1), new_byte)
  with_tool(() => {
    outcome = run_command("rates -", input: lines.join(ending))
    if outcome.exit_code == 2 { expect outcome.stderr.starts_with("fairshare: line ") }
    if new_byte >= 0x80 {
      expect outcome == refused("line {damaged + 1}: this isn't UTF-8 text")
    }
  })
}
