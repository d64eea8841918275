# Notes

## Open questions
- **Is a guarantee a head start or a floor?** The spec says that all the rates rise together, so
  each flow starts at its minimum and what is left is shared by weight: rate = minimum + weight ×
  level. The other reading, max(minimum, weight × level), would have a flow with a large guarantee
  wait for the others to catch up.
- **May a demand be below its flow's minimum?** It is refused as a mistake in the input, since
  any answer would either cut a guarantee or send traffic that nobody asked for.
- **Which capacity is "the capacity beyond which another link takes over"?** Each flow on the
  upgraded link may be taken over at a different one. The answer given is the last of them, beyond
  which more capacity changes no rate. The earlier ones are listed too.

## Rules that must always hold
1. No link ever carries more than its capacity.
2. Every flow gets at least its guaranteed minimum, and no more than its demand.
3. A flow left short of its demand crosses a link that is exactly full, and that link is named.
4. Shares are fair: on a flow's bottleneck, no other flow gets more above its minimum, per unit of
   weight.
5. If the guarantees alone overload links, all of those links are named and no rates are given.
6. Rates are exact. A rounded number is marked, and is never used in a calculation.
7. Capacity beyond an upgrade's takeover point changes no rate, and below it the link is full.
