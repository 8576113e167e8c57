# Notes

## Open questions about the spec
None.

## Rules that must always hold
A change here means a proposal, a cancellation, a trim or a deal.

1. Whichever of my standby commitments are called, fully, partly or never, and for whatever amount
   in each slot, power and stored energy stay within my battery's limits in every slot, with losses
   counted. So no change can endanger a promise that I've made, however much later it is.
2. A change is never turned away if the book that it would leave is safe, not even by a rounding
   error.
3. Every refusal shows me calls that buyers could really make on the book that the change would
   leave, and that would really break a limit.
4. A change happens whole or not at all, even for a deal or a block. A refusal changes nothing, and
   an acceptance adds, removes or trims just the commitments that I named. A trim changes only a
   commitment's slots, and never gives it one that it didn't have.
5. A book's commitments, proposed in any order as one deal to a new book for the same battery, are
   always accepted. That's how a book is restored.
6. Requests that are cut inside a line are never decided.
7. The command never takes an id that has a control character, or one that Unicode calls white
   space or default ignorable.

## Other rules
These are the ones that neither SPEC.md nor README.md gives.

### The book
- Opposite commitments in one slot net off. The power limits and the losses apply to a slot's net
  power, so charging 3 MW and discharging 3 MW in the same slot moves no energy and loses none.
- Power is measured at the grid connection. Charging 1 MWh at an efficiency of 0.9 stores 0.9 MWh,
  and delivering 0.9 MWh at an efficiency of 0.9 takes 1 MWh from the store.
- Ids are compared exactly. An id is free again once it's canceled, and a refused proposal never
  takes one.
- A commitment for 0 MW is accepted, and takes up its id like any other.
- If a request or a deal has an error, its safety isn't judged.
- An empty deal is accepted. A deal's name may repeat or match an id, and once the deal is accepted,
  its commitments are ordinary ones.
- A year of quarter-hours is the size to serve, and a year of five-minute slots is past it.

### Reading requests
- A block that runs backwards or is too long is bad input, in a proposal or in a trim, and the
  library can't be given one.
- A `#` only begins a comment at the start of a line, after any spaces. Elsewhere it's an ordinary
  character, so an id may contain one, and a comment can't follow a request.
- A CR or a form feed ends an id as a space does. One that splits a line is named, as in `U+000D`.
- Requests that hold only a byte order mark are empty, and need no ending.
- A missing ending is reported ahead of anything else that's wrong with that line, even bytes that
  aren't UTF-8, and ahead of a deal that it leaves open. An earlier malformed line comes first.
- A bad character in an id is reported ahead of its line's other faults, except a missing ending.

### Printing verdicts
- A refusal gives each standby one line, even a block. The lines are in order of the first slot that
  they show, and then of id.
- A refusal names buyers even when the firm commitments alone break the limit.
- A character that isn't safe for a terminal is printed as U+FFFD. In a deal's name that may be a
  control character. In an id it can only be one of the private-use characters U+10FE80 to U+10FEFF.
