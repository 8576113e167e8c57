# Notes

## Open questions about the spec
- **Do opposite commitments in one slot offset each other?** We assume so, since a battery has one
  connection to the grid. The power limits and the losses apply to a slot's net power, so charging
  3 MW and discharging 3 MW in the same slot moves no energy and loses none.
- **Where is power measured?** We assume at the grid connection. Charging 1 MWh at an efficiency of
  0.9 stores 0.9 MWh, and delivering 0.9 MWh at an efficiency of 0.9 takes 1 MWh from the store.
- **What happens as time passes?** The spec only speaks of future slots, so a book has no clock, and
  can't be told what was really called. Every standby stays uncertain for as long as the book lasts.
- **How large does a book get?** We assume up to a year of quarter-hours. A run's time grows with
  the square of its slots, so a year of five-minute slots takes a minute or more. A tree of running
  totals would cure that, and would need a new proof of the scan.
- **Should a refusal list as few calls as it can?** We list the worst calls, so buyers are named
  even when the firm commitments alone break the limit, and a list can have thousands of lines. A
  shortest list would be clearer, but wouldn't show how far past the limit the battery could go.
- **Does a book have to be saved and restored?** We assume not. Proposing its commitments again
  may be refused, since an earlier one can rely on a later one, so only replaying all the accepted
  requests is sure to rebuild it. The alternative is a call that takes a whole set at once.
- **Should the last request need a line ending?** We assume not, since many editors leave it off.
  So a file that's cut inside its last number reads as a smaller commitment, 1 MW for 10.

## Rules that must always hold
1. Whichever of my standby commitments are called, fully, partly or never, power and stored energy
   stay within my battery's limits in every slot, with losses counted.
2. No proposal and no cancellation can endanger a promise that I've made, however much later it is.
3. A safe proposal or cancellation is never turned away, not even by a rounding error.
4. Every refusal shows me calls that buyers could really make, and that would really break a limit.
5. A refusal changes nothing, and an acceptance adds or removes just the commitment that I named.

## Other rules
- A commitment for 0 MW is accepted, and takes up its id like any other. No refusal lists a call on
  it.
- Ids are compared exactly. An id is free again once it's canceled, and a refused proposal never
  takes one. The command prints a control character in an id as U+FFFD.
- A `#` only begins a comment at the start of a line, after any spaces. Elsewhere it's an ordinary
  character, so an id may contain one, and a comment can't follow a request.
- The command lists a refusal's calls by slot, and then by id.
- If a slot could break several limits, the refusal names the first of charging power, discharging
  power, maximum energy and minimum energy.
