// Runs the real main on a simulated machine, and tests what the commands have in common. The other
// tests of whole commands are in tests/, and use these helpers.
import server/scenarios { CommandResult, run_command, start_command }
import ./tests/samples { backbone }

pub fn with_tool(scene: fn()) {
  scenarios.run(main, autostart: false, () => {
    scenarios.write_file("backbone.net", backbone)
    scene()
  })
}

pub fn printed(lines: Str, exit_code: u8 = 0) -> CommandResult {
  CommandResult { exit_code, stdout: "{lines}\n" }
}

pub fn refused(message: Str) -> CommandResult {
  CommandResult { exit_code: 2, stderr: "fairshare: {message}\n" }
}

test "an overload before any failure is refused, even if the failure would cure it" with scenarios {
  input = "link a 10\nlink b 20\nflow x minimum 11 demand 11\npath 1 a\npath 0 b"
  stderr = "fairshare: guarantees overload a: they need 11, and it has 10\n"
  with_tool(() => {
    expect run_command(each("fail - a", "survey -", "policers - 1"), input: input)
      == CommandResult { exit_code: 1, stderr }
  })
}

test "input that can't be used exits with 2" with scenarios {
  with_tool(() => {
    expect run_command("rates x") == refused("\"x\": no such file or folder")
    expect run_command("rates -", input: [0xff]) == refused("line 1: this isn't UTF-8 text")
    expect run_command("rates -", input: concat(["link a 1\n# Z", [0xfc], "rich\nlink b 1\n"]))
      == refused("line 2: this isn't UTF-8 text")
    expect run_command("rates -", input: "\nlink a")
      == refused("line 2: expected link NAME CAPACITY")
    expect run_command("upgrade backbone.net north 1") == refused("there is no link named north")
    expect run_command("upgrade backbone.net west -1")
      == refused("CAPACITY isn't valid (see --help)")
    expect run_command(each("", "rates", "fill backbone.net")).exit_code == 2
  })
}

test "a flow's fractions have to add up to exactly 1" with scenarios {
  input = """
    # A third, cut to three places.
    link a 10
    link b 10
    flow web demand 5
      path 0.333 a
      path 2/3 b
    """

  with_tool(() => {
    expect run_command("rates -", input: input)
      == refused("line 4: the paths of web add up to 2999/3000, and not to 1")
  })
}

test "a file with no flow is refused" with scenarios {
  input = each("", "\n", "# flow f demand 1", "link b 1", "# exported at night\nlink a 10\n")
  with_tool(() => {
    expect run_command(
      each("rates -", "upgrade - a 20", "fail - a", "survey -", "policers - 1"),
      input: input,
    ) == refused("the file declares no flow")
  })
}

test "a mistake on a line is reported in preference to there being no flow" with scenarios {
  command = each("rates -", "upgrade - a 20", "fail - a", "survey -", "policers - 1")
  with_tool(() => {
    expect run_command(command, input: "link a 10\nlink a 10")
      == refused("line 2: there is already a link named a")
    expect run_command(command, input: "link a 10\npath 1 a")
      == refused("line 2: a path has to come after its flow")
  })
}

test "rates and upgrade ignore a group, unless it has a mistake" with scenarios {
  (command, plain) = (each("rates -", "upgrade - a 20"), "flow x demand 1\n  path 1 a\n")
  with_tool(() => {
    expect run_command(command, input: "link a 10\ngroup g a\n{plain}")
      == run_command(command, input: "link a 10\n{plain}")
    expect run_command(command, input: "link a 10\ngroup a a\n{plain}")
      == refused("line 2: there is also a link named a")
    expect run_command("upgrade - g 20", input: "link a 10\ngroup g a\n{plain}")
      == refused("there is no link named g")
  })
}

test "a reader that goes away ends the tool with 141" with scenarios {
  with_tool(() => {
    process = start_command("rates backbone.net")
    process.close_output()
    expect process.wait_for_exit(1m) == 141
  })
}
