// What `upgrade` prints, in cases worked out by hand.
import server/scenarios { CommandResult, run_command }
import ../main { printed, with_tool }
import ./samples { night, overloaded_network }

test "an upgrade shows who gains, who loses and which link takes over" with scenarios {
  expected = """
    Capacity of west: 10 -> 15

    Flows: 2 gaining, 2 losing, 1 unchanged

    flow    effect     by  before  after  bottleneck    exact rate
    video   gains   0.400   8.800  9.200  west -> core  44/5 -> 46/5
    backup  gains   2.350   3.400  5.750  west -> east  17/5 -> 23/4
    cloud   loses   2.350   9.100  6.750  east          91/10 -> 27/4
    web     loses   0.300   3.900  3.600  core          39/10 -> 18/5

    The capacity at which west stops holding each flow back:

    flow    capacity  next bottleneck  exact capacity
    video     10.500  core             21/2
    backup    12.650  east             253/20

    Beyond a capacity of 12.650 (exactly 253/20), link east takes over.
    More than that on west changes no rate.
    """

  with_tool(() => {
    expect run_command("upgrade backbone.net west 15") == printed(expected)
  })
}

test "an upgrade can cost a flow that doesn't cross the link" with scenarios {
  input = """
    link first 1
    link second 6
    flow local demand 9
      path 1 second
    flow long minimum 1/2 demand 9
      path 1 first second
    """

  expected = """
    Capacity of first: 1 -> 2

    Flows: 1 gaining, 1 losing, 0 unchanged

    flow   effect     by  before  after  bottleneck  exact rate
    long   gains   1.000   1.000  2.000  first       1 -> 2
    local  loses   1.000   5.000  4.000  second      5 -> 4

    The capacity at which first stops holding each flow back:

    flow  capacity  next bottleneck  exact capacity
    long     3.250  second           13/4

    Beyond a capacity of 3.250 (exactly 13/4), link second takes over.
    More than that on first changes no rate.
    """

  with_tool(() => {
    expect run_command("upgrade - first 2", input: input) == printed(expected)
  })
}

test "after a downgrade, having that much already means today's capacity" with scenarios {
  input = """
    link a 20
    link b 4
    link c 4
    flow x demand 9
      path 1 a c
    flow y demand 9
      path 1 a b
    flow voice demand 1
      path 1 a
    flow fax demand 2
      path 1 a
    """

  expected = """
    Capacity of a: 20 -> 3

    Flows: 0 gaining, 4 losing, 0 unchanged

    flow   effect     by  before  after  bottleneck         exact rate
    x      loses   3.250   4.000  0.750  c -> a             4 -> 3/4
    y      loses   3.250   4.000  0.750  b -> a             4 -> 3/4
    voice  loses   0.250   1.000  0.750  (demand met) -> a  1 -> 3/4
    fax    loses   1.250   2.000  0.750  (demand met) -> a  2 -> 3/4

    The capacity at which a stops holding each flow back:

    flow   capacity  next bottleneck  exact capacity
    voice     4.000  (demand met)     4
    fax       7.000  (demand met)     7
    x        11.000  c                11
    y        11.000  b                11

    Beyond a capacity of 11, links b, c take over.
    More than that on a changes no rate, and it has that much already.
    """

  with_tool(() => {
    expect run_command("upgrade - a 3", input: input) == printed(expected)
  })
}

test "an upgrade ignores a standby" with scenarios {
  input = """
    link a 10
    link b 10
    flow bank minimum 5 demand 8
      path 1 a
      path 0 b
    """

  expected = """
    Capacity of b: 10 -> 0

    Flows: 0 gaining, 0 losing, 1 unchanged

    No flow crosses b, so its capacity changes no rate.
    """

  with_tool(() => {
    expect run_command("upgrade - b 0", input: input) == printed(expected)
  })
}

test "an upgrade with fractional weights lists just the handovers above today's capacity"
    with scenarios {
  input = """
    link hub 20
    flow near weight 1/1000 demand 4
      path 1 hub
    flow mid weight 1/2000 demand 12
      path 1 hub
    flow far weight 1/4000 demand 18
      path 1 hub
    """

  expected = """
    Capacity of hub: 20 -> 30

    Flows: 2 gaining, 0 losing, 1 unchanged

    flow  effect      by   before   after  bottleneck           exact rate
    mid   gains   ~1.333  ~10.667  12.000  hub -> (demand met)  32/3 -> 12
    far   gains   ~8.667   ~5.333  14.000  hub                  16/3 -> 14

    The capacity at which hub stops holding each flow back:

    flow  capacity  next bottleneck  exact capacity
    mid     22.000  (demand met)     22
    far     34.000  (demand met)     34

    Beyond a capacity of 34, the last flows that hub held back are satisfied.
    More than that on hub changes no rate.
    """

  with_tool(() => {
    expect run_command("upgrade - hub 30", input: input) == printed(expected)
  })
}

test "an upgrade that changes nothing says why" with scenarios {
  input = "link a 2\nlink b 2\nlink c 2\nlink idle 1\nflow f demand 9\npath 1 a b c"
  tied = """
    Capacity of a: 2 -> 5/2

    Flows: 0 gaining, 0 losing, 1 unchanged

    Beyond a capacity of 2, links b, c take over.
    More than that on a changes no rate, and it has that much already.
    """
  idle = """
    Capacity of idle: 1 -> 10/3

    Flows: 0 gaining, 0 losing, 1 unchanged

    No flow crosses idle, so its capacity changes no rate.
    """

  with_tool(() => {
    expect run_command("upgrade - a 2.5", input: input) == printed(tied)
    expect run_command("upgrade - idle 10/3", input: input) == printed(idle)
  })
}

test "a takeover at just what the guarantees need says so" with scenarios {
  (flow, need) = each(
    ("minimum 2 demand 2", "2"),
    ("minimum 5/2 demand 9", "2.500 (exactly 5/2)"),  // b is full from the start
    ("demand 0", "0"),
  )

  expected = """
    Capacity of a: 3 -> 4

    Flows: 0 gaining, 0 losing, 1 unchanged

    The guarantees on a need a capacity of {need}.
    More than that on a changes no rate, and it has that much already.
    """

  input = "link a 3\nlink b 5/2\nflow f {flow}\npath 1 a b"
  with_tool(() => {
    expect run_command("upgrade - a 4", input: input) == printed(expected)
  })
}

test "an upgrade that cures an overload names it, and gives the new rates" with scenarios {
  expected = """
    Capacity of a: 1 -> 3

    Today, guarantees overload a: they need 2, and it has 1.
    With the upgrade they fit, and the rates are:

    flow   rate  demand  bottleneck  exact rate
    f     3.000   4.000  a           3

    The capacity at which a stops holding each flow back:

    flow  capacity  next bottleneck  exact capacity
    f        4.000  (demand met)     4

    Beyond a capacity of 4, the last flows that a held back are satisfied.
    More than that on a changes no rate.
    """

  input = "link a 1\nflow f minimum 2 demand 4\npath 1 a"
  with_tool(() => {
    expect run_command("upgrade - a 3", input: input) == printed(expected)
  })
}

test "an upgrade that leaves overloads names them at their new capacities" with scenarios {
  stderr = """
    fairshare: guarantees overload a: they need 4, and it has 7/2
    fairshare: guarantees overload c: they need 4/3, and it has 1/2

    """

  with_tool(() => {
    expect run_command("upgrade - a 3.5", input: overloaded_network)
      == CommandResult { exit_code: 1, stderr }
  })
}

test "an idle guarantee is no load in an upgrade" with scenarios {
  expected = """
    Capacity of west: 10 -> 16

    Flows: 2 gaining, 0 losing, 2 unchanged

    flow    effect      by  before   after  bottleneck    exact rate
    video   gains   ~3.667  ~6.333  10.000  west -> core  19/3 -> 10
    backup  gains   ~2.333  ~2.667   5.000  west          8/3 -> 5

    The capacity at which west stops holding each flow back:

    flow    capacity  next bottleneck  exact capacity
    video     15.500  core             31/2
    backup    31.000  (demand met)     31

    Beyond a capacity of 31, the last flows that west held back are satisfied.
    More than that on west changes no rate.
    """

  with_tool(() => {
    expect run_command("upgrade - west 16", input: night) == printed(expected)
  })
}

test "neither a takeover nor a proposal may be below an idle guarantee" with scenarios {
  input = "link a 10\nlink b 3\nflow bank minimum 25/3 demand 2\npath 1 a\n"
    + "flow web demand 9\npath 1 a b"
  expected = """
    Capacity of a: 10 -> 20

    Flows: 0 gaining, 0 losing, 2 unchanged

    The guarantees on a need a capacity of ~8.333 (exactly 25/3).
    More than that on a changes no rate, and it has that much already.
    """

  stderr = "fairshare: guarantees overload a: they need 25/3, and it has 8\n"
  with_tool(() => {
    expect run_command("upgrade - a 20", input: input) == printed(expected)
    expect run_command("upgrade - a 8", input: input) == CommandResult { exit_code: 1, stderr }
  })
}

test "no handover is listed below an idle guarantee" with scenarios {
  input = """
    link a 7
    link b 1
    link c 9
    flow web demand 9
      path 1 a b
    flow bank minimum 8 demand 2
      path 1 a
    flow backup demand 20
      path 1 a c
    """
  expected = """
    Capacity of a: 7 -> 10

    Today, guarantees overload a: they need 8, and it has 7.
    With the upgrade they fit, and the rates are:

    flow     rate  demand  bottleneck    exact rate
    web     1.000   9.000  b             1
    bank    2.000   2.000  (demand met)  2
    backup  7.000  20.000  a             7

    The capacity at which a stops holding each flow back:

    flow    capacity  next bottleneck  exact capacity
    web        8.000  b                8
    bank       8.000  (demand met)     8
    backup    12.000  c                12

    Beyond a capacity of 12, link c takes over.
    More than that on a changes no rate.
    """

  with_tool(() => {
    expect run_command("upgrade - a 10", input: input) == printed(expected)
  })
}
