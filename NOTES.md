# Notes

## Open questions
- **Is a guarantee a head start or a floor?** The spec says that all the rates rise together, so
  each flow starts at its minimum and what is left is shared by weight: rate = minimum + weight ×
  level. The other reading, max(minimum, weight × level), would have a flow with a large guarantee
  wait for the others to catch up.
- **May a demand be below its flow's minimum?** It is refused as a mistake in the input, since
  any answer would either cut a guarantee or send traffic that nobody asked for.
- **Which capacity is "the capacity beyond which another link takes over"?** Each flow on the
  upgraded link may be taken over at a different one. The answer given is the last of them, beyond
  which more capacity changes no rate. The earlier ones are listed too. So the
  closing sentence may name no link, though one took over a large flow earlier, if a small flow is
  the last to be satisfied.
- **Should an empty file be refused, and should a file have to mark its end?** An empty file is an
  empty network, so `export | fairshare rates -` prints empty tables and exits with 0 if the export
  dies at once. A file that is cut short after a whole flow, or between the links of its last path,
  is taken as complete, and gives rates that the real network can't carry. Only a required last
  line, such as `end`, would catch both, and every existing file would need it.

## Rules that must always hold
1. No link ever carries more than its capacity.
2. Every flow gets at least its guaranteed minimum, and no more than its demand.
3. A flow left short of its demand crosses a link that is exactly full, and that link is named.
4. Shares are fair: on a flow's bottleneck, no other flow gets more above its minimum, per unit of
   weight.
5. If the guarantees alone overload links, all of them are named, and that network gets no rates.
6. Rates are exact. A rounded number is marked, and is never used in a calculation.
7. Capacity beyond an upgrade's takeover point changes no rate, and any less holds a flow back or
   can't carry the guarantees.

## Other rules
- A link is one pool of capacity. For two directions, declare two links.
- A path that lists a link twice loads it twice.
- A path with a fraction of 0 carries nothing, so its links can't hold the flow back.
- A link may have a capacity of 0, and may be declared after the paths that use it.
- A weight of 0 is refused, since such a flow would stay short without meeting a full link.
- Names are case-sensitive and can't contain control characters. No two links share a name, nor do
  two flows. Names that only look alike, such as two encodings of ü, are different.
- A line ends with LF, CR LF or CR. Any other line break, such as U+2028, is refused, even in a
  comment. A form feed at either end of a line is white space.
- Only one mistake in a file is reported, with its line.
- If several links fill at the moment that a flow freezes, all are named, in the file's order. A
  link that fills later isn't that flow's bottleneck, and a flow that meets its demand has none.
- Decimals have three places, and a half rounds up.
- An upgrade changes one link. It may also lower the capacity, or leave it as it is.
- An upgrade lists the flows that gain, then those that lose, and only counts the rest.
- The takeover point is given even if it's below today's capacity. The list of capacities for each
  flow has only those above the lower of today's capacity and the proposed one.
- A flow that can never rise above its minimum is handed over at the capacity that the link's
  guarantees need. The report words that as if the link had held it back.
- If the guarantees overload a link today and the upgrade cures that, the report names the overload,
  gives the new rates in place of gains and losses, and exits with 0.
