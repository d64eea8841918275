// What `fail` prints, in cases worked out by hand.
import server/scenarios { CommandResult, run_command }
import ../main { printed, refused, with_tool }
import ./samples { overloaded_network, ring, safe, sold }

test "a failure moves traffic to the surviving paths, or to a standby" with scenarios {
  input = """
    link a 10
    link b 8
    link c 6
    link dark 0
    flow video demand 18
      path 1/2 a
      path 1/3 b
      path 1/6 c
      path 0 dark
    flow web demand 20
      path 1 b
    flow long demand 5
      path 1 a c
    flow hold demand 1
      path 1 a
      path 0 dark
      path 0 c
    flow voice minimum 1 demand 1
      path 1 c
    """
  expected = """
    Down: a

    Flows: 1 gaining, 2 losing, 1 cut off, 1 unchanged

    flow   effect       by  before  after  bottleneck            exact rate
    video  gains    ~0.514  ~4.286  4.800  c -> b                30/7 -> 24/5
    web    loses    ~1.771  ~6.571  4.800  b                     46/7 -> 24/5
    hold   loses     1.000   1.000  0.000  (demand met) -> dark  1 -> 0
    long   cut off  ~4.286  ~4.286  0.000  c -> (no path)        30/7 -> 0

    link   load  capacity  full  exact load
    a     0.000    10.000  down  0
    b     8.000     8.000  yes   8
    c     2.600     6.000  no    13/5
    dark  0.000     0.000  yes   0
    """

  with_tool(() => {
    expect run_command("fail - a", input: input) == printed(expected)
  })
}

test "a failure names each lost guarantee, even an idle one, and exits with 4" with scenarios {
  expected = """
    Down: north, spur

    Flows: 1 gaining, 3 losing, 2 cut off, 0 unchanged

    flow    effect       by  before   after  bottleneck                 exact rate
    backup  gains     3.000   2.000   5.000  spare                      2 -> 5
    video   loses    ~3.086  10.800  ~7.714  south                      54/5 -> 54/7
    web     loses    ~1.543   4.400  ~2.857  south                      22/5 -> 20/7
    mail    loses    ~1.171   4.600  ~3.429  north -> east              23/5 -> 24/7
    bank    cut off   3.000   3.000   0.000  (demand met) -> (no path)  3 -> 0
    night   cut off   0.000   0.000   0.000  (demand met) -> (no path)  0 -> 0

    bank loses its guarantee of 5/2
    night loses its guarantee of 1

    link    load  capacity  full  exact load
    north  0.000    10.000  down  0
    south  8.000     8.000  yes   8
    east   6.000     6.000  yes   6
    spur   0.000     4.000  down  0
    spare  5.000     5.000  yes   5
    """

  names = each("duct north", "duct", "spur north spur")
  with_tool(() => {
    expect run_command("fail - {names}", input: ring) == printed(expected, exit_code: 4)
  })
}

test "a failure that changes no rate has no table of changes" with scenarios {
  expected = """
    Down: idle

    Flows: 0 gaining, 0 losing, 0 cut off, 2 unchanged

    link   load  capacity  full  exact load
    a     6.000    10.000  no    6
    b     6.000    10.000  no    6
    c     5.000    10.000  no    5
    idle  0.000     3.000  down  0
    """

  with_tool(() => {
    expect run_command("fail - idle", input: safe) == printed(expected)
  })
}

test "a failure that overloads names those links, and then the lost guarantees" with scenarios {
  stderr = """
    fairshare: guarantees overload b: they need 8, and it has 6
    fairshare: guarantees overload c: they need 8, and it has 5
    fairshare: shop loses its guarantee of 1/3

    """

  with_tool(() => {
    expect run_command("fail - a", input: sold) == CommandResult { exit_code: 1, stderr }
  })
}

test "a failure needs names, and the first unknown one is reported" with scenarios {
  with_tool(() => {
    expect run_command("fail backbone.net").exit_code == 2
    expect run_command("fail - a x y", input: each(safe, overloaded_network))
      == refused("there is no link or group named x")
  })
}
