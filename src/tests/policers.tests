// What `policers` prints, in cases worked out by hand.
import server/scenarios { CommandResult, run_command }
import ../main { printed, refused, with_tool }
import ./samples { small_network }

test "policer settings are the nearest whole steps to the fair rates" with scenarios {
  input = """
    link a 10
    flow web demand 20
      path 1 a
    flow video weight 2 demand 20
      path 1 a
    """

  expected = """
    flow   steps  setting  fair rate
    web        3    3.000     ~3.333
    video      7    7.000     ~6.667

    link    load  capacity  full  exact load
    a     10.000    10.000  yes   10
    """

  with_tool(() => {
    expect run_command("policers - 1", input: input) == printed(expected)
  })
}

test "settings may leave room on a full link, and groups are ignored" with scenarios {
  input = """
    link a 10
    link idle 3
    group duct a idle
    flow x demand 8
      path 1 a
    flow y demand 8
      path 1 a
    flow z demand 8
      path 1 a
    """

  expected = """
    flow  steps  setting  fair rate
    x        13    3.250     ~3.333
    y        13    3.250     ~3.333
    z        13    3.250     ~3.333

    link   load  capacity  full  exact load
    a     9.750    10.000  no    39/4
    idle  0.000     3.000  no    0
    """

  with_tool(() => {
    expect run_command("policers - 0.25", input: input) == printed(expected)
  })
}

test "a setting half way between two steps rounds up" with scenarios {
  input = """
    link a 10
    flow x weight 10 demand 9
      path 1 a
    flow y weight 13 demand 9
      path 1 a
    flow z weight 17 demand 9
      path 1 a
    """

  expected = """
    flow  steps  setting  fair rate
    x         3    3.000      2.500
    y         3    3.000      3.250
    z         4    4.000      4.250

    link    load  capacity  full  exact load
    a     10.000    10.000  yes   10
    """

  with_tool(() => {
    expect run_command("policers - 1", input: input) == printed(expected)
  })
}

test "a setting is exact, and is marked only if three places can't show it" with scenarios {
  input = """
    link west 6
    link east 8
    link dark 0
    flow video weight 3 minimum 2 demand 20
      path 3/4 west
      path 1/4 east
    flow voice minimum 1 demand 2
      path 1 east
    flow web demand 9
      path 1 west east
    flow stuck demand 4
      path 1 dark
    """

  expected = """
    flow   steps  setting  fair rate
    video      9    6.000     ~6.154
    voice      3    2.000      2.000
    web        2   ~1.333     ~1.385
    stuck      0    0.000      0.000

    link    load  capacity  full  exact load
    west  ~5.833     6.000  no    35/6
    east  ~4.833     8.000  no    29/6
    dark   0.000     0.000  yes   0
    """

  with_tool(() => {
    expect run_command("policers - 2/3", input: input) == printed(expected)
  })
}

test "a setting goes by the exact rate and not its decimal, and may be 0" with scenarios {
  input = """
    link a 2.4996
    link b 0.4
    flow near demand 5
      path 1 a
    flow tiny demand 5
      path 1 b
    """

  expected = """
    flow  steps  setting  fair rate
    near      2    2.000     ~2.500
    tiny      0    0.000      0.400

    link   load  capacity  full  exact load
    a     2.000    ~2.500  no    2
    b     0.000     0.400  no    0
    """

  with_tool(() => {
    expect run_command("policers - 1", input: input) == printed(expected)
  })
}

test "the steps are exact even where a setting is shown as ~0.000" with scenarios {
  input = """
    link a 1
    flow voice minimum 0.000128 demand 0.000128
      path 1 a
    flow web demand 0.5
      path 1 a
    """

  expected = """
    flow   steps  setting  fair rate
    voice      2   ~0.000     ~0.000
    web     7813   ~0.500      0.500

    link    load  capacity  full  exact load
    a     ~0.500     1.000  no    1563/3125
    """

  with_tool(() => {
    expect run_command("policers - 0.000064", input: input) == printed(expected)
  })
}

test "a wrong step is reported in preference to any mistake in the file" with scenarios {
  file = each("backbone.net", "missing.net", "-")
  with_tool(() => {
    for zero in ["0", "0.00", "0/3"] {
      expect run_command("policers {file} {zero}", input: "link a")
        == refused("the step must be above 0")
    }

    for word in ["fast", "-1", "1/0"] {
      expect run_command("policers {file} {word}", input: "link a")
        == refused("STEP isn't valid (see --help)")
    }
  })
}

test "guarantees that overload a link get no settings" with scenarios {
  input = "link a 10\nflow x minimum 6 demand 8\npath 1 a\nflow y minimum 5 demand 8\npath 1 a"
  stderr = "fairshare: guarantees overload a: they need 11, and it has 10\n"
  with_tool(() => {
    expect run_command("policers - 1", input: input) == CommandResult { exit_code: 1, stderr }
  })
}

test "a setting isn't the nearest if that would break a rule, and its flow is named"
    with scenarios {
  input = """
    link a 7
    link b 1.4
    link c 9
    flow x demand 9
      path 1 a
    flow y demand 9
      path 1 a
    flow voice minimum 0.2 demand 9
      path 1 b
    flow bulk weight 11 demand 9
      path 1 b
    flow web demand 2.5
      path 1 c
    """

  stdout = """
    flow   steps  setting  fair rate
    x          4    4.000      3.500
    y          3    3.000      3.500
    voice      1    1.000      0.300
    bulk       0    0.000      1.100
    web        3    3.000      2.500

    link   load  capacity  full  exact load
    a     7.000     7.000  yes   7
    b     1.000     1.400  no    1
    c     3.000     9.000  no    3

    """

  stderr = """
    fairshare: the steps for y are 3 and not 4, to fit its links
    fairshare: the steps for voice are 1 and not 0, to keep its guarantee
    fairshare: the steps for bulk are 0 and not 1, to fit its links

    """

  with_tool(() => {
    expect run_command("policers - 1", input: input) == CommandResult { stdout, stderr }
  })
}

test "small customers keep their one step when guarantees are rounded up" with scenarios {
  input = small_network("a 1152", [
    "bulk weight 40 demand 5000: a",
    "voice1 minimum 80 demand 200: a",
    "voice2 minimum 80 demand 200: a",
    "voice3 minimum 80 demand 200: a",
    "voice4 minimum 80 demand 200: a",
    "shop1 weight 4 demand 64: a",
    "shop2 weight 4 demand 64: a",
  ])

  stdout = """
    flow    steps  setting  fair rate
    bulk        8  512.000    640.000
    voice1      2  128.000     96.000
    voice2      2  128.000     96.000
    voice3      2  128.000     96.000
    voice4      2  128.000     96.000
    shop1       1   64.000     64.000
    shop2       1   64.000     64.000

    link      load  capacity  full  exact load
    a     1152.000  1152.000  yes   1152

    """

  stderr = "fairshare: the steps for bulk are 8 and not 10, to fit its links\n"
  with_tool(() => {
    expect run_command("policers - 64", input: input) == CommandResult { stdout, stderr }
  })
}

test "a flow whose fair rate is below one step takes none from a larger flow" with scenarios {
  input = small_network("a 4", [
    "tiny1 demand 9: a",
    "tiny2 demand 9: a",
    "tiny3 demand 9: a",
    "tiny4 demand 9: a",
    "bulk weight 4 demand 9: a",
  ])

  stdout = """
    flow   steps  setting  fair rate
    tiny1      1    1.000      0.500
    tiny2      1    1.000      0.500
    tiny3      0    0.000      0.500
    tiny4      0    0.000      0.500
    bulk       2    2.000      2.000

    link   load  capacity  full  exact load
    a     4.000     4.000  yes   4

    """

  stderr = """
    fairshare: the steps for tiny3 are 0 and not 1, to fit its links
    fairshare: the steps for tiny4 are 0 and not 1, to fit its links

    """

  with_tool(() => {
    expect run_command("policers - 1", input: input) == CommandResult { stdout, stderr }
  })
}

test "a small flow with no minimum is set to 0 and isn't named, even on an empty link"
    with scenarios {
  input = small_network("a 1000", [
    "kiosk demand 30: a",
    "alarm minimum 1 demand 30: a",
    "till demand 32: a",
  ])
  stdout = """
    flow   steps  setting  fair rate
    kiosk      0    0.000     30.000
    alarm      1   64.000     30.000
    till       1   64.000     32.000

    link     load  capacity  full  exact load
    a     128.000  1000.000  no    128

    """

  stderr = "fairshare: the steps for alarm are 1 and not 0, to keep its guarantee\n"
  with_tool(() => {
    expect run_command("policers - 64", input: input) == CommandResult { stdout, stderr }
  })
}

test "a setting may be a demand rounded up to a whole step" with scenarios {
  input = small_network("a 1000", [
    "web demand 60: a",
    "bank minimum 128 demand 70: a",
    "line minimum 100 demand 100: a",
    "mail demand 70: a",
  ])

  stdout = """
    flow  steps  setting  fair rate
    web       1   64.000     60.000
    bank      2  128.000     70.000
    line      2  128.000    100.000
    mail      1   64.000     70.000

    link     load  capacity  full  exact load
    a     384.000  1000.000  no    384

    """

  stderr = "fairshare: the steps for bank are 2 and not 1, to keep its guarantee\n"
  with_tool(() => {
    expect run_command("policers - 64", input: input) == CommandResult { stdout, stderr }
  })
}

test "a setting above its demand loads its link in full" with scenarios {
  input = small_network("a 6", [
    "alarm1 minimum 0.1 demand 0.1: a",
    "alarm2 minimum 0.1 demand 0.1: a",
    "alarm3 minimum 0.1 demand 0.1: a",
    "alarm4 minimum 0.1 demand 0.1: a",
    "x demand 9: a",
    "y demand 9: a",
    "z weight 2 demand 9: a",
  ])

  stdout = """
    flow    steps  setting  fair rate
    alarm1      1    1.000      0.100
    alarm2      1    1.000      0.100
    alarm3      1    1.000      0.100
    alarm4      1    1.000      0.100
    x           1    1.000      1.400
    y           0    0.000      1.400
    z           1    1.000      2.800

    link   load  capacity  full  exact load
    a     6.000     6.000  yes   6

    """

  stderr = """
    fairshare: the steps for alarm1 are 1 and not 0, to keep its guarantee
    fairshare: the steps for alarm2 are 1 and not 0, to keep its guarantee
    fairshare: the steps for alarm3 are 1 and not 0, to keep its guarantee
    fairshare: the steps for alarm4 are 1 and not 0, to keep its guarantee
    fairshare: the steps for y are 0 and not 1, to fit its links
    fairshare: the steps for z are 1 and not 3, to fit its links

    """

  with_tool(() => {
    expect run_command("policers - 1", input: input) == CommandResult { stdout, stderr }
  })
}

test "a demand that is rounded up past its link's capacity is refused for that alone"
    with scenarios {
  input = small_network("a 100", ["line minimum 70 demand 70: a"])
  stderr = "fairshare: in whole steps, guarantees overload a: they need 128, and it has 100\n"
  with_tool(() => {
    expect run_command("policers - 64", input: input) == CommandResult { exit_code: 1, stderr }
  })
}

test "a setting below its flow's minimum is named, and the exit code is 4" with scenarios {
  input = small_network("a 1000", [
    "bank minimum 512 demand 64: a",
    "night minimum 2.5 demand 0: a",
    "web demand 2000: a",
  ])

  stdout = """
    flow   steps  setting  fair rate
    bank       1   64.000     64.000
    night      0    0.000      0.000
    web       14  896.000    936.000

    link     load  capacity  full  exact load
    a     960.000  1000.000  no    960

    """

  stderr = """
    fairshare: the steps for web are 14 and not 15, to fit its links
    fairshare: the setting for bank is 64, below its guarantee of 512
    fairshare: the setting for night is 0, below its guarantee of 5/2

    """

  with_tool(() => {
    expect run_command("policers - 64", input: input)
      == CommandResult { exit_code: 4, stdout, stderr }
  })
}

test "a demand that is raised to its minimum protects the whole guarantee" with scenarios {
  input =
    small_network("a 1000", ["bank minimum 500 demand 500: a", "web weight 99 demand 2000: a"])
  with_tool(() => {
    outcome = run_command("policers - 64", input: input)
    expect outcome.exit_code == 0 and outcome.stdout.contains("bank      8  512.000")
  })
}

test "a step that is too coarse for the rules names just the links in the way" with scenarios {
  input = """
    link a 3
    link b 9
    flow x minimum 1.5 demand 9
      path 1 a
    flow y minimum 1.5 demand 9
      path 1 a
    flow voice minimum 1.2 demand 1.5
      path 1 b
    """

  stderr = """
    fairshare: in whole steps, guarantees overload a: they need 4, and it has 3

    """

  with_tool(() => {
    expect run_command("policers - 1", input: input) == CommandResult { exit_code: 1, stderr }
    expect run_command("policers - 1/2", input: input).exit_code == 0
  })
}
