# Notes

## Open questions about the spec
- **Should a book that's far larger than a year be rejected?** We assume not, since only a single
  block has a limit. But each slot in use takes 40 bytes, so a few thousand lines of the longest
  blocks, end to end, take gigabytes.

## Rules that must always hold
1. Whichever of my standby commitments are called, fully, partly or never, and for whatever amount
   in each slot, power and stored energy stay within my battery's limits in every slot, with losses
   counted.
2. No proposal, cancellation or deal can endanger a promise that I've made, however much later it
   is.
3. A safe proposal, cancellation or deal is never turned away, not even by a rounding error.
4. Every refusal shows me calls that buyers could really make, and that would really break a limit.
5. A refusal changes nothing, and an acceptance adds or removes just the commitments that I named.
6. A deal or a block happens whole or not at all. It's refused just when the book that it would
   leave is unsafe, and the calls shown really break that book's limit.
7. A book's commitments, proposed in any order as one deal to a new book for the same battery, are
   always accepted. That's how a book is restored.

## Other rules
- Opposite commitments in one slot net off. The power limits and the losses apply to a slot's net
  power, so charging 3 MW and discharging 3 MW in the same slot moves no energy and loses none.
- Power is measured at the grid connection. Charging 1 MWh at an efficiency of 0.9 stores 0.9 MWh,
  and delivering 0.9 MWh at an efficiency of 0.9 takes 1 MWh from the store.
- A book has no clock, and can't be told what was really called. Every standby stays uncertain for
  as long as the book lasts.
- A year of quarter-hours is the size to serve. As one deal, it takes no longer than its requests
  take singly.
- A refusal lists the worst calls, and not the fewest. So buyers are named even when the firm
  commitments alone break the limit.
- The last line needs no ending. So a file that's cut inside its last number reads as a smaller
  commitment, 1 MW for 10.
- A block is one commitment, with one id, for the same power in each of 1 to 40,000 slots in a row.
  One that runs backwards, or is longer, is bad input, and the library can't be given one.
- A refusal gives a standby block one line, with only the slots that bear on the breach: the
  breach's own for a power limit, and those up to and including it for an energy limit.
- The command lists a refusal's calls by the first slot that they show, and then by id.
- A deal's steps take and free ids in order. If a step's id is wrong, the first such step is
  reported, nothing changes, and safety isn't judged. An empty deal is accepted.
- A deal's name is only a label, and may repeat or match an id. Once it's accepted, its commitments
  are ordinary ones.
- A deal inside a deal, an `end` with none open, or a deal that's never closed is bad input.
- A commitment for 0 MW is accepted, and takes up its id like any other. No refusal lists a call on
  it.
- Ids are compared exactly. An id is free again once it's canceled, and a refused proposal never
  takes one. The command prints a control character in an id, or in a deal's name, as U+FFFD.
- A `#` only begins a comment at the start of a line, after any spaces. Elsewhere it's an ordinary
  character, so an id may contain one, and a comment can't follow a request.
- If a slot could break several limits, the refusal names the first of charging power, discharging
  power, maximum energy and minimum energy.
