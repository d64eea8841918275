# Notes

## Rules that must always hold
1. No link ever carries more than its capacity.
2. Every flow's rate is at least its minimum or its demand, whichever is less, and never more than
   its demand.
3. A flow left short of its demand crosses a link that is exactly full, and that link is named.
4. Shares are fair: on a flow's bottleneck, no other flow gets more above its minimum, per unit of
   weight.
5. If the guarantees, counted in full, overload links, all of those are named and that network gets
   no rates, however low the demands are.
6. Rates are exact. A rounded number is marked, and is never used in a calculation.
7. An upgrade's takeover capacity carries the link's guarantees in full. More changes no rate, and
   any less holds a flow back or can't carry them.
8. A link that's down carries nothing. A flow that is cut off gets 0, and rules 2 to 5 leave it out.
   The others get the fair rates of the rerouted network. Each survey row agrees with `fail` for
   that name.
9. No guarantee is lost silently. `policers` never prints a setting below a flow's minimum and
   exits with 0.
10. Policer settings are whole numbers of steps, and the loads shown are exactly those that they
    give. They needn't keep rules 3 and 4, but they are safe: they overload no link, and each is at
    least its flow's minimum or demand, whichever is less, and at most its demand rounded up to a
    whole step.
11. If the nearest steps are safe, they are the settings. A step is refused as too coarse only if
    the rounded-up guarantees overload a link.
12. A flow whose fair rate is at least one step is set to 0 only if that step can't fit beside the
    rounded-up guarantees and the first steps of the flows ahead of it.

## Other rules

### The file
- A link is one pool of capacity, which may be 0. For two directions, declare two links.
- A path that lists a link twice loads it twice. A path with a fraction of 0 carries nothing, so its
  links can't hold the flow back, unless a failure makes it the flow's standby.
- Links and groups may stand anywhere, even among a flow's paths, and a link may be declared after
  the lines that use it.
- A group's members are links, and never other groups. A link may be in several groups, and a repeat
  counts once.
- A weight of 0 is refused, since such a flow would stay short without meeting a full link.
- Names are case-sensitive and can't contain control characters. Names that only look alike, such as
  two encodings of ü, are different. No two links share a name, nor do two flows, but a flow may
  share its name with a link or a group.
- A line ends with LF, CR LF or CR. Any other line break, such as U+2028, is refused, even in a
  comment. A form feed at either end of a line is white space.

### Which problem is reported
- A wrong STEP comes first, then a mistake on a line of the file, then a file with no flow, then the
  first unknown name on the command line, and then overloads.
- Only one mistake in a file is reported, with its line. For a group that shares its name with a
  link, that is the group's line, whichever comes first.
- `fail` and `survey` refuse an overload before any failure, even if the failure would cure it.
- If a report can't be written, the exit code says that, and not that a guarantee is lost.

### An upgrade
- The proposed capacity may be the same as today's.
- If the guarantees overload the link today and the upgrade cures that, the report names the
  overload, gives the new rates in place of gains and losses, and exits with 0.
- A handover that would be below what the link's guarantees need is given as that amount, as is that
  of a flow that can never rise. The list is cut and ordered by the amounts as they're given, and
  its heading words those flows too as if the link had held them back.
- The takeover capacity is given even if it's below today's. The closing sentence is only about the
  last handover, so it may name no link, though one took over a large flow earlier.

### A failure
- A flow that is rerouted, but keeps its rate, counts as unchanged and isn't listed.
- A standby is the first surviving path, even if it has a link with a capacity of 0.
- Failures that overload have no rate lost, so a survey orders them by guarantees lost alone.

### Policer settings, when the nearest steps aren't safe
1. Each guarantee is rounded up and set aside, and then the first steps that README.md describes.
2. Each flow starts from its fair rate rounded down, or from what was set aside for it if that is
   more.
3. If that overloads a link, its flows all give up the same share of their steps above what was set
   aside, and keep whole steps. A flow on several such links gives up the largest share.
4. Flows then take what room is left, first to get back what they gave up, and then to reach their
   nearest steps. Each time, the flow furthest below its fair rate goes first and takes all that
   fits, with ties in the file's order.
