// What `rates` prints, in cases worked out by hand.
import server/scenarios { CommandResult, run_command }
import ../main { printed, with_tool }
import ./samples { backbone, night, overloaded_network }

test "rates are printed for a file or for standard input" with scenarios {
  expected = """
    flow     rate  demand  bottleneck    exact rate
    video   8.800  20.000  west          44/5
    backup  3.400  30.000  west          17/5
    cloud   9.100  30.000  east          91/10
    voice   1.500   1.500  (demand met)  3/2
    web     3.900   9.000  core          39/10

    link     load  capacity  full  exact load
    west   10.000    10.000  yes   10
    core   12.000    12.000  yes   12
    east   14.000    14.000  yes   14
    spare   2.200     5.000  no    11/5
    """

  with_tool(() => {
    expect run_command("rates backbone.net") == printed(expected)
    expect run_command("rates -", input: backbone) == printed(expected)
  })
}

test "rounded rates are marked, and tied bottlenecks are all named" with scenarios {
  input = "link a 1\nlink b 1\nflow f demand 1\npath 1 a b\nflow g weight 2 demand 1\npath 1 b a"
  expected = """
    flow    rate  demand  bottleneck  exact rate
    f     ~0.333   1.000  a, b        1/3
    g     ~0.667   1.000  a, b        2/3

    link   load  capacity  full  exact load
    a     1.000     1.000  yes   1
    b     1.000     1.000  yes   1
    """

  with_tool(() => {
    expect run_command("rates -", input: input) == printed(expected)
  })
}

test "a file may have CR LF, links below their paths, a loop and a standby" with scenarios {
  input = """
    link a 6
    flow loop demand 9
      path 1 a b a
    flow web weight 2 demand 9
      path 1 b a
    flow mail demand 9
      path 1 c
      path 0 a
    link b 4.5
    link c 7
    """

  expected = """
    flow   rate  demand  bottleneck  exact rate
    loop  1.500   9.000  a, b        3/2
    web   3.000   9.000  a, b        3
    mail  7.000   9.000  c           7

    link   load  capacity  full  exact load
    a     6.000     6.000  yes   6
    b     4.500     4.500  yes   9/2
    c     7.000     7.000  yes   7
    """

  with_tool(() => {
    expect run_command("rates -", input: input.replace("\n", "\r\n") + "\r\n") == printed(expected)
  })
}

test "every overloaded link is named, and no rates are printed" with scenarios {
  stderr = """
    fairshare: guarantees overload a: they need 4, and it has 3
    fairshare: guarantees overload c: they need 4/3, and it has 1/2

    """

  with_tool(() => {
    expect run_command("rates -", input: overloaded_network)
      == CommandResult { exit_code: 1, stderr }
  })
}

test "a guarantee on the line after a comment counts, if that line ends with CR" with scenarios {
  input = "link a 10\nflow f demand 20\npath 1 a  # note\rflow g minimum 11 demand 20\rpath 1 a\n"
  stderr = "fairshare: guarantees overload a: they need 11, and it has 10\n"
  with_tool(() => {
    expect run_command("rates -", input: input) == CommandResult { exit_code: 1, stderr }
  })
}

test "a flow gets a demand that is below its minimum, and others share the rest" with scenarios {
  expected = """
    flow       rate  demand  bottleneck    exact rate
    bank      2.000   2.000  (demand met)  2
    standby   0.000   0.000  (demand met)  0
    video    ~6.333  20.000  west          19/3
    backup   ~2.667  20.000  west          8/3

    link    load  capacity  full  exact load
    west  10.000    10.000  yes   10
    core  ~8.333    12.000  no    25/3
    """

  with_tool(() => {
    expect run_command("rates -", input: night) == printed(expected)
  })
}

test "an overload counts every minimum in full, whatever the demands" with scenarios {
  (bank, video) = (each(0, 2), each(0, 20))
  input = "link a 10\nflow bank minimum 6 demand {bank}\npath 1 a\n"
    + "flow video minimum 5 demand {video}\npath 1 a"
  stderr = "fairshare: guarantees overload a: they need 11, and it has 10\n"
  with_tool(() => {
    expect run_command("rates -", input: input) == CommandResult { exit_code: 1, stderr }
  })
}
