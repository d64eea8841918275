// What `survey` prints, in cases worked out by hand.
import server/scenarios { run_command }
import ../main { printed, with_tool }
import ./samples { safe, sold }

test "a survey goes on past an overload, and lists the worst first" with scenarios {
  expected = """
    failure  cut off  guarantees lost  losing  rate lost  overloads
    a              1                1       -          -  b, c
    both           2                2       0      3.000  none
    d              1                1       0      5.000  none
    c              0                0       2      2.000  none
    b              0                0       0      0.000  none
    """

  with_tool(() => {
    expect run_command("survey -", input: sold) == printed(expected, exit_code: 4)
  })
}

test "a survey's ties have links before groups, and lost rates alone exit with 0" with scenarios {
  expected = """
    failure  cut off  guarantees lost  losing  rate lost  overloads
    c              1                0       0      5.000  none
    a              0                0       1      2.000  none
    b              0                0       1      2.000  none
    alone          0                0       1      2.000  none
    idle           0                0       0      0.000  none
    """

  with_tool(() => {
    expect run_command("survey -", input: safe) == printed(expected)
  })
}

test "links that carry nothing have rows of zeros, unless a guarantee is on them" with scenarios {
  input = """
    link old 7
    link main 10
    link spare 4
    link quiet 3
    link new 0
    group store old new
    group duct new main
    flow video demand 9
      path 1 main
      path 0 spare
    flow night minimum 1 demand 0
      path 1 quiet
    """

  expected = """
    failure  cut off  guarantees lost  losing  rate lost  overloads
    quiet          1                1       0      0.000  none
    main           0                0       1      5.000  none
    duct           0                0       1      5.000  none
    old            0                0       0      0.000  none
    spare          0                0       0      0.000  none
    new            0                0       0      0.000  none
    store          0                0       0      0.000  none
    """

  with_tool(() => {
    expect run_command("survey -", input: input) == printed(expected, exit_code: 4)
  })
}

test "a survey is ordered by exact rates, and not by their decimals" with scenarios {
  input = "link a 1\nlink b 1\nflow f demand 0.3333\npath 1 a\nflow g demand 1/3\npath 1 b"
  expected = """
    failure  cut off  guarantees lost  losing  rate lost  overloads
    b              1                0       0     ~0.333  none
    a              1                0       0     ~0.333  none
    """

  with_tool(() => {
    expect run_command("survey -", input: input) == printed(expected)
  })
}

test "a survey exits with 4 for an overload, even if no guarantee is lost" with scenarios {
  input = "link b 1\nlink a 2\nflow f minimum 2 demand 0\npath 1 a\npath 0 b"
  expected = """
    failure  cut off  guarantees lost  losing  rate lost  overloads
    a              0                0       -          -  b
    b              0                0       0      0.000  none
    """

  with_tool(() => {
    expect run_command("survey -", input: input) == printed(expected, exit_code: 4)
  })
}
