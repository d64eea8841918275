# fairshare

fairshare is a command for people who plan a carrier's network. You give it the links' capacities
and the flows of traffic that share them. It works out each flow's exact fair rate, and names the
bottleneck that holds the flow back.

Build it in the project's folder with `stet release -o out/fairshare`. Then try this example, in
which four links carry five flows:

    $ cat examples/backbone.net
    # Capacities, minimums and demands are in Gbit/s.
    link west 10
    link core 12
    link east 14
    link spare 5

    flow video weight 2 minimum 2 demand 20
      path 3/4 west core
      path 1/4 spare

    flow backup demand 30
      path 1 west east

    flow cloud minimum 1 demand 30
      path 1 east

    flow voice weight 4 minimum 1 demand 1.5
      path 1 core east

    flow web demand 9
      path 1 core

    $ out/fairshare rates examples/backbone.net
    flow     rate  demand  bottleneck    exact rate
    video   8.800  20.000  west          44/5
    backup  3.400  30.000  west          17/5
    cloud   9.100  30.000  east          91/10
    voice   1.500   1.500  (demand met)  3/2
    web     3.900   9.000  core          39/10

    link     load  capacity  full  exact load
    west   10.000    10.000  yes   10
    core   12.000    12.000  yes   12
    east   14.000    14.000  yes   14
    spare   2.200     5.000  no    11/5

The flow `voice` gets all that it asks for. The others are short of their demands because a link is
full. For example, `west` holds `video` to 8.8 Gbit/s.

| Command | What it does |
|-|-|
| [`rates FILE`](#rates) | It prints each flow's rate and bottleneck, as above. |
| [`upgrade FILE LINK CAPACITY`](#an-upgrade) | It shows who gains and loses if a link's capacity changes, and how much is worth buying. |
| [`fail FILE NAME...`](#a-failure) | It shows what happens if some links go down. |
| [`survey FILE`](#a-survey) | It tries each failure alone, and lists the worst first. |
| [`policers FILE STEP`](#policer-settings) | It turns the rates into whole steps, to load into routers. |

Before any rates are printed, they pass a check that is proved to accept only fair rates that fit
every link. That the program always finds such rates is only tested, and so is the text that it
prints. [What's proved, checked and tested](#whats-proved-checked-and-tested) has the rest.

## The network file

Each line declares a link, a group, a flow or a path. A word that begins with `#` starts a comment.
Give `-` as the FILE to read standard input.

- `link NAME CAPACITY` declares a link. A name is any one word.
- `group NAME LINK...` names one or more links that fail together, such as those in one duct. Its
  name can't be that of a link or another group. Only `fail` and `survey` use groups.
- `flow NAME` declares a flow, and its options follow in any order. The `demand` is what it asks
  for, and is required. The `minimum` is its guarantee, and is 0 unless you give one. The `weight`
  sets its share of the rest, and is 1 unless you give one.
- `path FRACTION LINK...` sends that fraction of the flow above it over those links. A flow's
  fractions have to add up to exactly 1.
- Numbers are written as `10`, `2.5` or `1/3`, and may be any size. Use the same unit throughout.

A file that declares no flow is refused. But nothing marks a file's end, so one that is cut short
after a whole flow, or inside a flow's last path, can't be told from a complete one. It may give
rates that the real network can't carry, so check that the export succeeded.

## Rates

`rates FILE` starts every flow at its minimum, or at its demand if that is less. All the rates then
rise together, each in proportion to its weight, so a guarantee is a head start. A flow freezes when
it meets its demand, or when a link that it crosses is full. That link is its *bottleneck*. If
several fill at that moment, all are named, in the file's order.

Other flows share the part of a guarantee that is left idle. But its customer may use it at any
moment, so every minimum counts in full toward an *overload*, where a link can't carry its
guarantees. The program then names each such link, and prints no rates.

Decimals have three places, and a half rounds up. One that had to be rounded begins with `~`.

Exact rates get longer as bottlenecks depend on each other, and that sets the time. On random
networks with small whole weights, `rates` took 0.1 s for 200 links and 5,000 flows, 1 s for 1,000
and 20,000, and 15 s for 2,000 and 100,000, where it printed 160 MB. Many different denominators
cost far more: with weights such as 1/48213 and splits such as 317/1204, 200 links and 5,000 flows
took 20 s and printed 105 MB.

## An upgrade

`upgrade FILE LINK CAPACITY` compares today's rates with those at the link's new capacity, which may
be higher or lower. It lists the flows that gain and then those that lose.

    $ out/fairshare upgrade examples/backbone.net west 15
    Capacity of west: 10 -> 15

    Flows: 2 gaining, 2 losing, 1 unchanged

    flow    effect     by  before  after  bottleneck    exact rate
    video   gains   0.400   8.800  9.200  west -> core  44/5 -> 46/5
    backup  gains   2.350   3.400  5.750  west -> east  17/5 -> 23/4
    cloud   loses   2.350   9.100  6.750  east          91/10 -> 27/4
    web     loses   0.300   3.900  3.600  core          39/10 -> 18/5

    The capacity at which west stops holding each flow back:

    flow    capacity  next bottleneck  exact capacity
    video     10.500  core             21/2
    backup    12.650  east             253/20

    Beyond a capacity of 12.650 (exactly 253/20), link east takes over.
    More than that on west changes no rate.

The capacity at which the link stops holding a flow back is that flow's *handover*. The second table
has the handovers above the lower of today's capacity and the proposed one. They go by rising
capacity, with ties in the file's order.

The last handover is the *takeover* capacity, beyond which more changes no rate. No handover is
below what the link's guarantees need. If the takeover capacity is just that amount, even 0, the
line that begins "Beyond" becomes, for example, `The guarantees on west need a capacity of 8.`

Keep these limits in mind:
- `upgrade` ignores standbys, which are paths with a fraction of 0, so check a downgrade with
  `fail`. Write the lower capacity in the file, and fail the links that the standbys protect.
- If the last line says "it has that much already", it means today's capacity, and not the one that
  you proposed.
- `upgrade` takes about three times as long as `rates`, and more only for the long handovers that it
  lists.

## A failure

`fail FILE NAME...` takes one or more links or groups down together. Repeats count once.

- A path survives if none of its links is down. A capacity of 0 isn't down.
- A flow's surviving paths share all its traffic, in proportion to their fractions. If those are all
  0, the first surviving path takes everything, as a standby.
- A flow with no surviving path is cut off. Its rate is 0, and its minimum counts toward no
  overload. Any minimum above 0 is a lost guarantee, even if it's idle.
- The other flows follow the usual rules on their new fractions.

The report lists the flows that gain, lose and are cut off, each in the file's order. Here the group
`duct` holds two links:

    $ cat examples/ring.net
    # The links north and spur run in one duct.
    link north 10
    link south 8
    link east 6
    link spur 4
    link spare 5
    group duct spur north spur

    flow video weight 2 minimum 2 demand 12
      path 1/2 north
      path 1/3 south
      path 1/6 east
    flow web demand 20
      path 1 south
    flow mail demand 9
      path 1 north
      path 0 spur
      path 0 east
      path 0 spare
    flow bank minimum 5/2 demand 3
      path 1 spur spare
    flow night minimum 1 demand 0
      path 1 spur
    flow backup demand 30
      path 1 spare

    $ out/fairshare fail examples/ring.net duct
    Down: north, spur

    Flows: 1 gaining, 3 losing, 2 cut off, 0 unchanged

    flow    effect       by  before   after  bottleneck                 exact rate
    backup  gains     3.000   2.000   5.000  spare                      2 -> 5
    video   loses    ~3.086  10.800  ~7.714  south                      54/5 -> 54/7
    web     loses    ~1.543   4.400  ~2.857  south                      22/5 -> 20/7
    mail    loses    ~1.171   4.600  ~3.429  north -> east              23/5 -> 24/7
    bank    cut off   3.000   3.000   0.000  (demand met) -> (no path)  3 -> 0
    night   cut off   0.000   0.000   0.000  (demand met) -> (no path)  0 -> 0

    bank loses its guarantee of 5/2
    night loses its guarantee of 1

    link    load  capacity  full  exact load
    north  0.000    10.000  down  0
    south  8.000     8.000  yes   8
    east   6.000     6.000  yes   6
    spur   0.000     4.000  down  0
    spare  5.000     5.000  yes   5

Keep these limits in mind:
- A file that is cut short inside its last group can hide a lost guarantee, here and in a survey.
  The group then lacks some of its links, so they stay up.
- `fail` often takes about twice as long as `rates`, but rerouting can make the exact rates far
  longer. With 10,000 flows, each split three ways by its own six-place decimals, it took 19 s and
  printed 385 MB, where `rates` took 0.1 s.

## A survey

`survey FILE` fails each link alone, and each group alone.

    $ out/fairshare survey examples/ring.net
    failure  cut off  guarantees lost  losing  rate lost  overloads
    duct           2                2       3      8.800  none
    spur           2                2       0      3.000  none
    spare          2                1       0      5.000  none
    north          0                0       3     ~8.229  none
    south          1                0       2      7.600  none
    east           0                0       3      1.800  none

The three counts are of flows, and `losing` leaves out those cut off. `rate lost` adds up the drops
of the losing and the cut-off flows, with no credit for gains. If the rerouted guarantees overload
links, those are listed, and `losing` and `rate lost` are `-`.

The worst come first: failures that overload, then by more guarantees lost, then by more exact rate
lost. Ties have links before groups, each in the file's order.

A survey's time grows with links times flows. It solves the network again for each link that a flow
crosses, and each group that has such a link, on all cores. On four, it took about 10 s for a hub
with 2,000 customers, each on its own link. Random networks took 12 s for 200 links and 5,000 flows,
and 45 s for 400 and 8,000.

## Policer settings

`policers FILE STEP` gives each flow's rate in whole steps, to load into the routers. STEP is any
number above 0, in the file's unit. A setting is the exact fair rate, taken to the nearest whole
number of steps, and a half rounds up. The links' loads are those with every flow sending at its
setting, so a link that the fair rates fill may have room left.

    $ out/fairshare policers examples/backbone.net 0.5
    flow    steps  setting  fair rate
    video      17    8.500      8.800
    backup      7    3.500      3.400
    cloud      18    9.000      9.100
    voice       3    1.500      1.500
    web         8    4.000      3.900

    link     load  capacity  full  exact load
    west    9.875    10.000  no    79/8
    core   11.875    12.000  no    95/8
    east   14.000    14.000  yes   14
    spare   2.125     5.000  no    17/8
    fairshare: the steps for video are 17 and not 18, to fit its links

Settings are always *safe*: they overload no link, and give each flow at least its minimum or its
demand, whichever is less. A setting is a ceiling, so it may be as high as its flow's demand rounded
up to a whole step, and no higher. If the nearest steps aren't safe, some flows get others, and each
of those is named on standard error, as video is above. A flow gets more only to keep its guarantee.
It gets less only if one more step would overload a link.

The rounded-up guarantees come first, and may cost another flow several steps. Next, each flow that
is still at 0, and whose fair rate is at least one step, gets one step if that fits its links. The
highest exact fair rate goes first, with ties in the file's order. A flow keeps that step as it
would a guarantee.

A setting goes no higher than its flow's demand rounded up, so it may be below the minimum of a flow
that leaves part of its guarantee idle. The router will then deny that customer what it bought. The
report is still printed, but the exit code is 4, and each such flow is named on standard error, in
the file's order, after the lines about steps:

    fairshare: the setting for bank is 64, below its guarantee of 512

Raising a flow's demand to its minimum protects the whole guarantee.

If the guarantees overload a link once they're rounded up, the step is too coarse and is refused.

Keep these limits in mind:
- Load the `steps` column into routers. The `setting` column is rounded, and can show `~0.000`.
- A flow with no minimum and a fair rate under half a step is set to 0, even on an empty link. It
  isn't named, and the exit code is 0. A smaller step, or any minimum above 0, avoids that.
- A rounded-up guarantee can leave a neighbor at 0. That flow is named, but the exit code is 0.
- `policers` takes up to half as long again as `rates`.

## Exit codes

| Code | Meaning |
|-|-|
| 0 | The report was printed, and code 4 doesn't apply. |
| 1 | The guarantees, counted in full, overload a link: for `upgrade` at the new capacity, for `fail` before or after the failure, and for `survey` before any. Each such link is named on standard error, followed by any guarantees that the failure loses, and no report is printed. `policers` also exits with 1 if its step is too coarse, and names each link in the way. |
| 2 | The command line or the file is wrong, or the file declares no flow or can't be read. |
| 3 | The output couldn't be written. |
| 4 | The report was printed, and the failure loses a guarantee, or some failure in the survey overloads a link or loses one, or a policer setting is below its flow's minimum. |
| 141 | The output's reader stopped early, as `head` does. |

## What's proved, checked and tested

This is the gist:
- **The main calculations are proved.** The arithmetic is exact, and overloads, handovers,
  rerouting, lost guarantees and a survey's numbers follow their rules in every network.
- **Rates and policer settings are checked on every run.** The checks are proved right, so the
  program would crash rather than print unfair rates or unsafe settings.
- **The rest is only tested.** That includes that the program always finds an answer, which steps it
  chooses when the nearest aren't safe, the text of its reports, and its speed.

The proofs begin at the words of the file's lines, and end at the numbers that go into a report.
They're about runs that finish, and don't rule out a crash. The rules below use these terms:
- The guarantees *fit* a link if it can carry every minimum in full, whatever the demands.
- Rates are *fair* if the guarantees fit every link, and the rates keep the four rules under
  "Checked on every run". After a failure, that goes for the rerouted network, in which a flow that
  is cut off has no minimum and no demand.
- Policer settings are *safe* if they overload no link, and give each flow at least its minimum or
  its demand, whichever is less, and at most its demand rounded up to a whole step. So safe settings
  don't protect the idle part of a guarantee, and may give 0 to a flow that has no minimum.

### Proved
- A file that is accepted gives a network with just the links, groups, flows and paths that its
  lines declare, and with the exact numbers written there. Each flow's fractions add up to 1. No
  group is empty, or shares its name with a link or another group.
- A file that declares no flow is never accepted.
- A link's load is what the flows' paths send over it.
- Adding, subtracting, multiplying, dividing and comparing fractions gives exact answers, whether or
  not they're in lowest terms. The common divisors that they cancel come from a library, and are
  checked on every call.
- A number is rounded to the nearest thousandth, a half up, and counts as exact only if nothing was
  lost.
- A network is refused as overloaded exactly when the guarantees don't fit some link, and the links
  that are listed are exactly those. The same goes for an upgrade, at the proposed capacity. An
  overload that the upgrade cures doesn't stop it.
- No network has two different sets of fair rates.
- The takeover capacity is enough, and is the least that is. It carries the link's guarantees, and
  fair rates are the same at every capacity from there up. With any less, either the guarantees
  don't fit or the link holds some flow to a lower rate.
- Each flow on the upgraded link has one handover, at which the guarantees fit. At any lower
  capacity where they still fit, the link is a bottleneck of that flow, and the flow gets less. At
  any higher one, the flow gets the same rate, and its bottlenecks are exactly those given under
  `next bottleneck`.
- The handovers that are listed are all those above the lower of today's and the proposed capacity,
  by rising capacity, with ties in the file's order. The links that take over are the next
  bottlenecks of the last handovers.
- Flows are rerouted by the rules under "A failure". If the rerouted guarantees overload links,
  exactly those are listed. Otherwise a link that's down carries nothing, and a flow that is cut off
  gets 0.
- No guarantee is lost silently: after a failure that has rates, each flow gets its minimum or its
  demand, or else is on the list of lost guarantees. That list has exactly the flows that are cut
  off and have a minimum above 0, in the file's order. A report from `fail` has the code 4 exactly
  when there is one.
- A survey has one row for each link and each group. Its counts, its rate lost and its overloads are
  those of that failure, by the same rules as for `fail`.
- A policer setting is exactly its whole number of steps times STEP, and the loads that go with the
  settings are exactly what the flows' paths then send.
- If the nearest steps are safe, they are the settings. A step is refused as too coarse only if the
  rounded-up guarantees overload a link, so that no settings are safe.
- A report from `policers` has the code 4 exactly when some setting is below its flow's minimum, and
  the command then never exits with 0.

The takeover and the handovers are worked out from one set of rates that passed the check below,
and from a sort whose order is checked on every call. The rates before and after a failure pass that
check too.

### Checked on every run
Rates pass a check that is proved to accept only those that keep these rules. If it ever refused,
the command would crash and print no rates.
- No link carries more than its capacity.
- Every flow gets at least its minimum or its demand, whichever is less, and at most its demand.
- A flow has a bottleneck exactly when it is short of its demand. Its bottlenecks are all the
  exactly full links that it crosses where no flow gets more than it does, counting the rate above
  the minimum, if any, per unit of weight. Each is named once, in the file's order.
- A short flow could only get more at the cost of a flow that gets no more than it does, counted in
  the same way.

Policer settings pass a check of their own on every run, which is proved to accept just those that
are safe. So the command would crash rather than print unsafe ones.

### Only tested
- The solver always finds rates that pass the check. It's compared with a plain model on generated
  networks.
- The file is split into the right lines and words, every good file is accepted, and the other
  mistakes in one, such as a repeated flow name, are refused.
- Exact numbers are printed in lowest terms.
- `upgrade` and `fail` list and count the right flows as gaining, losing, cut off or unchanged, and
  the links' `full` column is right.
- A survey's rows are in the right order, and each printed row agrees with what `fail` prints.
- When the nearest steps aren't safe, `policers` finds settings that pass their check, gives first
  steps to the right flows, and keeps the rest close to the fair rates.
- `policers` names the right flows and links on standard error.
- An upgrade that lists few handovers takes a few times as long as `rates`, and links which no flow
  crosses add little to a survey's time.
- The command line is read rightly, its names stand for the right links, and the results become the
  right text and exit codes, including an upgrade's closing sentence.

All that the commands print is compared with the model on generated networks. A script checks every
cell of the tables of `rates`, `upgrade`, `fail` and `policers` for 8,000 flows with Python's
fractions, and tries the takeover capacity and a hair less. It checks the rates and handovers again
with idle guarantees, and five rows of a survey of 2,000 flows.

## Working on the code

A change has to pass `stet prove --thorough`, and then `stet test --thorough --scripts`. NOTES.md
has the rules that must always hold, and the small ones that this page leaves out.

| Place | What it holds |
|-|-|
| src/ | These modules run. Each has its claims, the spec functions that they name and at most a few short lemmas, and its own tests are beside it. Start at main.stet. |
| src/proofs/ | Nothing here runs. promises.stet states the rules in a user's terms, and the other files support the claims. |
| src/tests/ | These test whole commands, with a file of hand cases for each. samples.tests has the helpers for writing numbers and networks. |
| src/model/ | This is the slow model, with its own arithmetic, and the generators of networks. |
| test/ | These scripts check the built program on large networks, and time it. |

The spec functions, the model and the scripts' arithmetic stay apart from the code that they check,
however alike they look, so that one slip can't change both.
