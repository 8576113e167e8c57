# Notes

## Open questions about the spec
None.

## Rules that must always hold
1. Whichever of my standby commitments are called, fully, partly or never, and for whatever amount
   in each slot, power and stored energy stay within my battery's limits in every slot, with losses
   counted.
2. No proposal, cancellation, trim or deal can endanger a promise that I've made, however much later
   it is.
3. A safe proposal, cancellation, trim or deal is never turned away, not even by a rounding error.
4. Every refusal shows me calls that buyers could really make, and that would really break a limit.
5. A refusal changes nothing, and an acceptance adds, removes or trims just the commitments that I
   named.
6. A deal or a block happens whole or not at all. It's refused just when the book that it would
   leave is unsafe, and the calls shown really break that book's limit.
7. A book's commitments, proposed in any order as one deal to a new book for the same battery, are
   always accepted. That's how a book is restored.
8. A trim changes nothing but the slots of the commitment that I named, and never gives it a slot
   that it didn't have.
9. Requests that are cut inside a line are never decided.
10. The command never takes an id that has a control character, or one that Unicode calls white
    space or default ignorable.

## Other rules
- Opposite commitments in one slot net off. The power limits and the losses apply to a slot's net
  power, so charging 3 MW and discharging 3 MW in the same slot moves no energy and loses none.
- Power is measured at the grid connection. Charging 1 MWh at an efficiency of 0.9 stores 0.9 MWh,
  and delivering 0.9 MWh at an efficiency of 0.9 takes 1 MWh from the store.
- A book has no clock, and can't be told what was really called. Every standby stays uncertain in
  each slot that it still covers, and a slot that's trimmed off counts as if it had never been sold.
- A year of quarter-hours is the size to serve. As one deal, it takes no longer than its requests
  take singly. Trimming ten standbys for that year, a slot at a time, takes about ten seconds at
  most. A year of five-minute slots is past the size to serve.
- A book that's far larger than a year isn't rejected. README.md says what it costs.
- A refusal lists the worst calls, and not the fewest. So buyers are named even when the firm
  commitments alone break the limit.
- A missing ending is reported ahead of anything else that's wrong with that line, even bytes that
  aren't UTF-8, and ahead of a deal that it leaves open. An earlier malformed line comes first.
- Requests that hold only a byte order mark are empty, and need no ending.
- A block is one commitment, with one id, for the same power in each of 1 to 40,000 slots in a row.
  One that runs backwards, or is longer, is bad input, and the library can't be given one.
- A trim keeps one run of a commitment's slots, and frees the others. It's an error, and safety
  isn't judged, if the id is unknown or the commitment doesn't now cover all of that run. A SLOT
  that a proposal couldn't have is bad input.
- A standby can always be trimmed, and so can any commitment to the slots that it already has.
- A refusal gives a standby block one line, with only the slots that bear on the breach: the
  breach's own for a power limit, and those up to and including it for an energy limit.
- The command lists a refusal's calls by the first slot that they show, and then by id.
- A deal's steps act in order, each on what the earlier ones left. If a step's id is wrong, or a
  trim's slots are, the first such step is reported, nothing changes, and safety isn't judged. An
  empty deal is accepted.
- A deal's name is only a label, and may repeat or match an id. Once it's accepted, its commitments
  are ordinary ones.
- A deal inside a deal, an `end` with none open, or a deal that's never closed is bad input.
- A commitment for 0 MW is accepted, and takes up its id like any other. No refusal lists a call on
  it.
- Ids are compared exactly. An id is free again once it's canceled, and a refused proposal never
  takes one. The command prints a control character in a deal's name as U+FFFD.
- A bad character in an id is reported ahead of its line's other faults, except a missing ending.
  A CR or a form feed ends an id as a space does. One that splits a line is named, as in `U+000D`.
- A `#` only begins a comment at the start of a line, after any spaces. Elsewhere it's an ordinary
  character, so an id may contain one, and a comment can't follow a request.
- If a slot could break several limits, the refusal names the first of charging power, discharging
  power, maximum energy and minimum energy.
