# Reviews

## 2027-01-07, at 45c8058

No wrong answer, panic or lost data was found. There is one bug, of speed.

### Bugs
1. **`survey` spends minutes on links that no flow uses.** A planner gets such a file by studying
   one region's flows against the whole inventory of links. This prints 5,000 flows over 50 links,
   with as many unused links as its argument says:

       import random, sys
       r = random.Random(1)
       for i in range(50 + int(sys.argv[1])): print(f"link a{i} {2000 + i * 163}")
       for i in range(5000):
           print(f"flow f{i} weight {r.randint(1, 4)} demand {r.randint(2, 200)}")
           for _ in "ab": print("path 1/2", *(f"a{x}" for x in r.sample(range(50), 3)))

   - **Right:** a few seconds with 2,000 unused links, as with none. A link that's on no path can't
     change a rate, so its row is always `0  0  0  0.000  none`.
   - **Seen,** with `stet build` on four cores: 2.5 s with none, and 100 s with 2,000, or over six
     minutes of CPU. The rows are right: the same 50, and then 2,000 of zeros. `rates` takes 0.2 s
     on the larger file.

### For the owner to decide
These follow README.md and NOTES.md, but could hurt a user. In the first three, each flow has
`path 1 a` unless its paths are given.

1. **A policer blocks the idle part of a guarantee, with no warning.** With `link a 1000` and
   `flow bank minimum 512 demand 64`, a step of 64 sets bank to 64. With a demand of 0 the setting
   is 0. Both exit with 0, and standard error is empty. That's what the ticket asks for, but the
   customer "may use it at any moment", and a router with this setting won't let it. Should such
   flows be named, or be set to their minimum?
2. **A flow can be set to 0 where its nearest step isn't 0.** It's named on standard error, but the
   exit code is 0 and the table has no mark, so a script would load the setting. The exit code is
   still 0 if that warning can't be written. All of these have a step of 64:
   - `link a 1000` and `flow web demand 60` set web to 0 on an empty link, since 64 is above its
     demand. This turns on the second open question in NOTES.md.
   - Take `link a 64`, `link b 100000`, `flow voice minimum 1 demand 64`, and
     `flow bulk weight 1000 demand 20000` with `path 1/1000 a` and `path 999/1000 b`. Rounding up
     voice's guarantee of 1 takes bulk from a fair rate of 20,000 to 0. This turns on the first.
3. **One quiet customer stops all the settings.** With `link a 1000` and
   `flow bank minimum 128 demand 70`, a step of 64 exits with 1, and no other flow gets a setting
   either. Yet 128 is a whole number of steps, fits the link and is what bank bought. Night-time
   forecasts could easily have such a flow. This is the second open question again.
4. **A file that is cut short can hide a lost guarantee.** Take `link a 10`, `link b 10` and
   `flow x minimum 1 demand 5` with `path 1 a` and `path 0 b`, and end with `group duct a b`. Then
   `fail FILE duct` exits with 4. Without the last word it exits with 0. You've accepted that a cut
   can't be seen, but README.md warns only of flows and paths, and of rates that are too high.
5. **A survey's time grows with links times flows.** With one hub, and a link and a flow for each
   customer, it took 13 s for 2,000 customers, 51 s for 4,000 and 198 s for 8,000, where `rates`
   takes 0.1 s. It prints nothing until it's done. Is that a size that you need?

### What was tried
- All 23 given cases, on the built program.
- All five commands against a new model in Python's fractions, on 20,000 small random networks. They
  had ties, idle guarantees, standbys, repeated links, groups, zeros, and numbers scaled by 10^20 or
  10^-7. It checked rates, bottlenecks, loads, an upgrade's gains and losses, the takeover capacity
  and a hair less, lost guarantees, each survey row and their order, and exit codes. For `policers`
  it checked that settings are safe, are the nearest when they can be, fall short only if one more
  step wouldn't be safe, and that just the right flows are named. All agreed.
- Eighteen ways to write STEP, and a wrong step together with a wrong or missing file.
- A byte order mark, UTF-16, mixed line ends, NUL bytes, escapes, a no-break space, Persian and
  Japanese names, names that look like options, a file twice over, and the output as input.
- A symbolic link, a FIFO, a folder, a file name that isn't UTF-8, slow and closed standard input,
  closed standard output, and 17,692 warnings to a slow reader, which all arrived.
- Stars, rings and one link with 100,000 flows, a chain of 50,000, a flow with 100,000 paths, 3,000
  tied bottlenecks, 16-digit weights and 200,000-digit numbers. `rates`, `upgrade`, `fail` and
  `policers` each took under 4 s.

## 2027-01-07, a second review, at 9c9b194

The code is as it was above, so that review's bug and questions are still open. Again no wrong
answer, panic or lost data was found. There is one more bug of speed.

### Bugs
1. **`upgrade` spends minutes on a six-line answer when weights are fractions.** This prints one
   link with room to spare, and as many flows as its argument says. Each weight is one over a
   round-trip time, like README.md's 1/48213:

       import random, sys
       r, n = random.Random(1), int(sys.argv[1])
       print("link hub", n * 1000)
       for i in range(n):
           print(f"flow f{i} weight 1/{r.randint(1000, 200000)} demand {r.randint(1, 100)}")
           print("path 1 hub")

   - **Right:** `upgrade FILE hub 99999999` in seconds, since README.md says that it takes about
     three times as long as `rates`. Every flow meets its demand, no handover is listed, and the
     takeover capacity is just the sum of the demands, so no long number is printed.
   - **Seen,** with `stet build`: for 20,000 flows, `rates` takes 1.1 s and `upgrade` 56 s. For
     50,000, `rates` takes under 5 s, and `upgrade` 412 s and 1.3 GB. The answer is right. With each
     weight 1/N changed to N, the same answer takes 1.3 s. A release build is no faster.

### For the owner to decide
These follow the rules in README.md and NOTES.md, but could hurt a user.

1. **Small customers pay for rounded-up guarantees with all that they have.** Take `link a 36400`,
   `flow bulk weight 1000 demand 50000`, 100 flows with `minimum 80 demand 200`, and 100 shops with
   `weight 4 demand 64`, all with `path 1 a`. Each shop's fair rate is 64, exactly one step of 64.
   `policers` sets the last 44 shops to 0, names them on standard error, and exits with 0. Yet bulk
   keeps 312 of its 312.5 steps, and with 268 every shop would be served. The cut is shared at
   first, but the flow that is furthest below its fair rate then takes back all that fits, and
   that's the largest one. Should flows at 0 go first?
2. **`upgrade` calls a standby's capacity irrelevant.** Take `link a 10`, `link b 10` and
   `flow bank minimum 5 demand 8` with `path 1 a` and `path 0 b`. `upgrade FILE b 0` says "No flow
   crosses b, so its capacity changes no rate", and exits with 0. A planner might give b up on that
   advice, and then `fail FILE a` goes from no loss to an overload. Should it mention standbys?
3. **The `setting` column isn't always safe to load.** With a file in Gbit/s, as backbone.net is, a
   step of 64 kbit/s is 0.000064. A flow with `minimum 0.000128 demand 0.000128` is then shown with
   the setting `~0.000`. With a step of 0.0625, two flows that fill a link of 0.125 are each shown
   with `~0.063`. The ticket asks for this, and `steps` is exact, but README.md doesn't say to load
   that column.
4. **`fail` can cost a hundred times what `rates` does,** where README.md says about twice. Take
   three links of 100,000, and 10,000 flows with demands from 1 to 100, each split over all three by
   its own six-place decimals. `rates` takes 0.2 s and prints 0.6 MB. Failing one link takes 27 s
   and 1.1 GB, and prints 385 MB, since the rerouted rates are that long when they're exact. Do you
   want a way to leave out the exact columns?
5. **A downgrade can end with "it has that much already".** With `link a 10` and `flow x demand 8`
   on it, `upgrade FILE a 2` shows x losing 6. Its last line is "More than that on a changes no
   rate, and it has that much already". That's true of today's 10, but reads as if 2 were enough.

### What was tried
These used a release build, and new models in Python's fractions.
- 3,000 small networks with numbers that are hard for long arithmetic: words of all ones or zeros,
  powers of 2 and 10 give or take 1, Fibonacci numbers, and fractions that aren't in lowest terms.
  Rates, loads, decimals and lowest terms all agreed.
- `policers` on 3,000 networks of up to 30 flows, against NOTES.md's rules for fitting, word for
  word. In 773 of them flows had to give up a share. Every count of steps and every warning agreed.
- 20,000 damaged copies of the two example files, against a second parser. The 2,242 good ones got
  the right rates, and each of the others was refused at a line that has a mistake.
- Links named `a,b`, `none`, `help`, `@x`, `-`, `--` and `-1`, and wrong command lines. A link named
  `none` that is overloaded shows as `none` in a survey, but the row's dashes and exit code tell.
- Non-blocking input, output and standard error, a terminal as input, a limit on the output file's
  size, a file replaced during a survey, and a survey on one core. SIGINT, SIGTERM and SIGHUP while
  reading, working and writing never left a partial report with the exit code 0.
- The times of `upgrade`, `fail` and `policers` beside `rates`, on hubs, a tree, paths of up to
  1,000 links, and measured weights and splits. `fail` took 18 s with 50,000 names on its command
  line, and 2 s with a group of 100,000.
