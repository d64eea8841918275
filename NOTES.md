# Notes

## Open questions
- **Should a flow whose fair rate is below one step get a step too?** Only flows with at least one
  step's worth are kept from 0. So in steps of 64, a flow with a demand of 30 and no minimum is set
  to 0 even on an empty link. That is its nearest step, so it isn't named and the exit code is 0.
  Any minimum above 0 gets it a step.

## Rules that must always hold
1. No link ever carries more than its capacity.
2. Every flow's rate is at least its minimum or its demand, whichever is less, and never more than
   its demand. A flow that a failure cuts off gets 0, and rules 2 to 5 leave it out.
3. A flow left short of its demand crosses a link that is exactly full, and that link is named.
4. Shares are fair: on a flow's bottleneck, no other flow gets more above its minimum, per unit of
   weight.
5. If the guarantees, counted in full, overload links, all of those are named and that network gets
   no rates, however low the demands are.
6. Rates are exact. A rounded number is marked, and is never used in a calculation.
7. An upgrade's takeover capacity carries the link's guarantees in full. More changes no rate, and
   any less holds a flow back or can't carry them.
8. A link that's down carries nothing, and flows with a path left get the fair rates of the rerouted
   network.
9. No guarantee is lost silently. `policers` never prints a setting below a flow's minimum and
   exits with 0.
10. Each survey row agrees with `fail` for that name.
11. Every policer setting that's printed is a whole number of steps. Settings are safe: they
    overload no link, and each is at least its flow's minimum or demand, whichever is less, and at
    most its demand rounded up to a whole step. They needn't keep rules 3 and 4.
12. The loads that `policers` shows are exactly those that the printed settings give.
13. If the nearest steps are safe, they are the settings. A step is refused as too coarse only if
    the rounded-up guarantees overload a link.
14. A flow whose fair rate is at least one step is set to 0 only if that step can't fit beside the
    rounded-up guarantees and the first steps of the flows ahead of it.

## Other rules
- A guarantee is a head start, and not a floor: rate = minimum + weight × level. A flow with a large
  guarantee doesn't wait for the others to catch up.
- A flow whose demand is below its minimum gets exactly its demand, which may be 0. The part of the
  guarantee that it leaves idle is no load, and other flows share that capacity.
- A link is one pool of capacity. For two directions, declare two links.
- A path that lists a link twice loads it twice.
- A path with a fraction of 0 carries nothing, so its links can't hold the flow back, unless a
  failure makes it the flow's standby.
- A link may have a capacity of 0, and may be declared after the paths and groups that use it.
- A group may stand wherever a link may, even among a flow's paths. Its members are links, and never
  other groups. A link may be in several groups, and a repeat counts once.
- A group that shares its name with a link is refused at the group's line, whichever comes first. A
  flow may share its name with either.
- A weight of 0 is refused, since such a flow would stay short without meeting a full link.
- Names are case-sensitive and can't contain control characters. No two links share a name, nor do
  two flows. Names that only look alike, such as two encodings of ü, are different.
- A line ends with LF, CR LF or CR. Any other line break, such as U+2028, is refused, even in a
  comment. A form feed at either end of a line is white space.
- Only one mistake in a file is reported, with its line.
- A file that declares no flow is refused. A mistake on one of its lines is reported in preference
  to that, and a wrong name on the command line isn't.
- If several links fill at the moment that a flow freezes, all are named, in the file's order. A
  link that fills later isn't that flow's bottleneck, and a flow that meets its demand has none.
- Decimals have three places, and a half rounds up.
- An upgrade changes one link. It may also lower the capacity, or leave it as it is.
- An upgrade lists the flows that gain, then those that lose, and only counts the rest.
- The takeover capacity is the last handover, and the earlier ones are listed. So the closing
  sentence may name no link, though one took over a large flow earlier.
- The takeover point is given even if it's below today's capacity. The list of capacities for each
  flow has only those above the lower of today's capacity and the proposed one.
- No handover is below what the link's guarantees need in full. One that would be lower is given as
  that amount, as is that of a flow that can never rise. The list's heading words those as if the
  link had held them back.
- Handovers are listed by rising capacity, with ties in the file's order. The order and the cutoff
  go by the capacities as they're given.
- If the takeover capacity is just what the link's guarantees need, even 0, the closing sentence
  says that, and names no link that takes over.
- If the guarantees overload a link today and the upgrade cures that, the report names the overload,
  gives the new rates in place of gains and losses, and exits with 0.
- A standby is the first surviving path, even if it has a link with a capacity of 0.
- `fail` reports the first unknown name on its command line, in preference to any overload.
- An overload before any failure is refused, even if the failure would cure it.
- A flow that is rerouted, but keeps its rate, counts as unchanged and isn't listed.
- Failures that overload have no rate lost, so a survey orders them by guarantees lost alone.
- If a report can't be written, the exit code says that, and not that a guarantee is lost.
- If the nearest steps aren't safe, each guarantee is rounded up and set aside, and then the first
  steps that README.md describes. Each flow starts from its fair rate rounded down, or from what was
  set aside for it if that is more. If that overloads a link, its flows all give up the same share
  of their steps above what was set aside, and keep whole steps. A flow on several such links gives
  up the largest share.
- Flows then take what room is left, first to get back what they gave up, and then to reach their
  nearest steps. Each time, the flow furthest below its fair rate goes first and takes all that
  fits, with ties in the file's order.
