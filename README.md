# Reserve commitment envelope

The operator of a grid battery sells promises to charge or discharge in future time slots. This
library tells the operator which promises the battery can keep, and a small command runs it over a
file of them.

A promise is called a *commitment*, and there are two kinds. A *firm* commitment runs at its power
for the whole slot. A *standby* lets its buyer *call* for anything from nothing up to its power, so
nobody knows beforehand how much energy it will move.

The commitments that have been accepted make up the *book*. A change to the book is accepted just
when no pattern of calls could then break a power or energy limit, in any slot. Otherwise it's
refused, and the refusal shows calls that would break one.

## An example

Build the command, and give it a battery and a file of requests:

    stet build
    tmp/main example/battery.json example/requests.txt

The battery in example/battery.json has hourly slots. It starts with 10 MWh, and has to keep from 2
to 20 MWh:

    {
      "slot_seconds": 3600,
      "start_mwh": 10,
      "min_mwh": 2,
      "max_mwh": 20,
      "max_charge_mw": 10,
      "max_discharge_mw": 10,
      "charge_efficiency": 0.9,
      "discharge_efficiency": 0.8
    }

These are the requests in example/requests.txt. The first proposes a firm commitment named `night`,
to charge in slot 2 at 10 MW.

    # Charge overnight, and stand by for the evening peak.
    propose night firm charge 2 10
    propose peak standby discharge 18 10

    # This fits the morning, but would leave too little for the evening.
    propose morning firm discharge 8 4
    propose morning firm discharge 8 3.6

    # The other promises rely on the night's charge.
    cancel night
    cancel peak
    cancel night

The command prints a verdict for each:

    line 2: propose night: accepted
    line 3: propose peak: accepted
    line 6: propose morning: refused: slot 18 would end with 1.5 MWh, below the limit of 2 MWh
      if peak is called to discharge 10 MW in slot 18
    line 7: propose morning: accepted
    line 10: cancel night: refused: slot 18 would end with -7 MWh, below the limit of 2 MWh
      if peak is called to discharge 10 MW in slot 18
    line 11: cancel peak: accepted
    line 12: cancel night: accepted

After losses, the night's charge brings the battery to 19 MWh, and a full call on `peak` would take
12.5 of them. Line 6 would take 5 more and leave only 1.5, so it's refused. Line 7 leaves exactly 2.

A refusal names the earliest slot in danger, and the worst calls for it, though fewer may be enough.
Standbys that it doesn't list aren't called.

## The command

### The battery

The first file describes the battery, and every field is required:

| Field | Meaning |
|-|-|
| `slot_seconds` | The length of a slot. Slots are numbered from 0, and there's no last one to set |
| `start_mwh` | The energy stored as slot 0 begins |
| `min_mwh`, `max_mwh` | The limits on stored energy |
| `max_charge_mw`, `max_discharge_mw` | The limits on a slot's net power, at the grid connection |
| `charge_efficiency`, `discharge_efficiency` | The share that survives each way: above 0, at most 1 |

### Requests

The second file has a request on each line. If it's left out, the command reads standard input.
Blank lines and lines that begin with `#` are skipped.

    propose ID firm|standby charge|discharge SLOT MW
    cancel ID
    trim ID SLOT

`propose` adds a commitment under an id of your choice, `cancel` removes one, and `trim` gives up
some of its slots. Each run starts with an empty book, and decides the requests in order.

### Blocks and deals

SLOT may be a block, `FIRST-LAST`, of up to 40,000 slots. That's one commitment for that power in
each slot, both ends included, and it's accepted, refused and canceled whole. A standby's buyer may
call a different amount in each slot. A refusal shows just the slots that bear on the breach.

A deal is several requests that are accepted or refused together. Its steps are the requests between
`deal NAME` and `end`. Only the book that the last step would leave is judged. Steps take and free
ids in order, so canceling an id and proposing it again amends it. If a step is an error, the first
such step is reported and nothing changes. NAME is only a label, and deals don't nest.

    deal dc
      propose down standby charge 0-3 2
      propose up standby discharge 0-3 2
    end
    deal dc
      propose down standby charge 0-3 1.6
      propose up standby discharge 0-3 1.6
    end
    deal swap
      cancel down
      cancel night
    end

With the example's battery, that prints:

    line 1: deal dc: refused: slot 3 would end with 0 MWh, below the limit of 2 MWh
      if up is called to discharge 2 MW in slots 0-3
    line 5: deal dc: accepted
    line 9: deal swap: error: line 11: no commitment has that id

To restore a book, propose its commitments as one deal, in any order.

### Trims

`trim ID SLOT` keeps just those slots of a commitment, and frees the others. Its id, kind, direction
and power stay the same. It's an error if SLOT has a slot that the commitment doesn't now cover. A
trim may be a step of a deal, where it acts on what the earlier steps left.

A standby can always be trimmed. A firm commitment's trim is refused if other promises need the
slots that it gives up, as its cancellation would be.

    propose night firm charge 0-4 2
    propose peak standby discharge 18 10
    trim night 0-1
    trim night 0-2
    trim night 2-3

With the example's battery, that prints:

    line 1: propose night: accepted
    line 2: propose peak: accepted
    line 3: trim night: refused: slot 18 would end with 1.1 MWh, below the limit of 2 MWh
      if peak is called to discharge 10 MW in slot 18
    line 4: trim night: accepted
    line 5: trim night: error: that commitment doesn't cover those slots

### Slots that ran

The book has no clock, and can't tell what ran. A standby stays uncertain in every slot that it
still covers, and a slot that's trimmed off or canceled counts as if it had never been sold. If
energy moved in that slot, the book forgets it, and could sell the same energy twice. So as time
passes:
- Keep firm slots that ran. Don't trim them off, or cancel their commitment.
- Trim a standby's past slots off if it wasn't called in them.
- If it was called, make one deal that trims it and proposes what ran as firm, with a new id for
  each run of slots at one power. If none of its slots is left, have the deal cancel it instead.

Here slots 0 and 1 have passed, and `dc` was called for 0.8 MW in slot 1:

    propose dc standby discharge 0-3 1.6
    deal ran
      trim dc 2-3
      propose dc-ran firm discharge 1 0.8
    end
    propose peak standby discharge 18 3.2
    propose peak standby discharge 18 2.4

With the example's battery, that prints:

    line 1: propose dc: accepted
    line 2: deal ran: accepted
    line 6: propose peak: refused: slot 18 would end with 1 MWh, below the limit of 2 MWh
      if dc is called to discharge 1.6 MW in slots 2-3
      if peak is called to discharge 3.2 MW in slot 18
    line 7: propose peak: accepted

After the trim alone, line 6 would have been accepted, though it needs the 1 MWh that the call took.

### Line endings and ids

Lines end with LF or CR LF. A file is rejected if any other break splits a line, such as CR alone or
an editor's soft line break, since a comment could then hide a request.

The last line needs its ending too, even if it's a comment or only spaces. Without one, the requests
may have been cut short, so nothing is decided. Empty input is fine, and the battery's file needs no
ending. The command can't detect a cut that falls exactly between lines, or two files that are
already joined.

An id may be in any script, such as `café` or `電池`. It's bad input if it has a control character, or
one that Unicode calls white space or default ignorable, such as a no-break or zero-width space. The
message names the first, as in `U+200B`. Ids whose visible letters merely look alike are still
different, as are a Latin and a Cyrillic `a`, or `é` as one character and as two. Comments, deals'
names and the library's ids have no such rule.

### Exit codes

| Exit code | Meaning |
|-|-|
| 0 | Every request and deal was accepted or refused |
| 1 | A request or a step proposed an id that's in use, canceled or trimmed one that isn't, or trimmed a commitment to slots that it doesn't cover. The rest were decided |
| 2 | The command line or a file is wrong, and nothing was decided |
| 3 | The output couldn't be written, whether it was verdicts or `--help` |
| 141 | The output's reader stopped early, as `head` does |

## The library

Add it to your own project with `stet add DIR grid/reserve`, where DIR is this folder. It does no
input or output. reserve.stet lists its types, and src/book.stet has its calls.

```stet
import grid/reserve { Battery, Book, Commitment }

fn main() {
  var book = Book.new(Battery {
    slot_seconds: 3600, start_mwh: 10, min_mwh: 2, max_mwh: 20,
    max_charge_mw: 10, max_discharge_mw: 10, charge_efficiency: 0.9, discharge_efficiency: 0.8,
  })

  peak = Commitment { kind: :standby, direction: :discharge, slot: 18, power: 10 }
  match book.propose("peak", peak) {
    :accepted => Console.print("sold")
    :refused(refusal) => {
      Console.print("slot {refusal.breach.slot} could break {refusal.breach.limit.name}")
      for id, call in refusal.calls { Console.print("if {id} is called for {call.power} MW") }
    }
  }
}
```

`book.cancel(id)` returns the same kind of verdict, and `book.commitments` has what's been accepted.
Both calls fail if the id is wrong.

A block is a commitment with a `slot_count`, as in `slot: 16, slot_count: 16` for slots 16 to 31. A
refusal's calls have one too, and both have `last_slot()`.

`book.trim("dc", Slots { slot: 20, slot_count: 8 })` keeps slots 20 to 27, and returns a verdict. It
fails with `:unknown_id`, or with `:not_covered` if the commitment lacks any of those slots.

`book.deal([:cancel("night"), :propose("later", later)])` returns one verdict for all of its steps.
A step may also be `:trim(id, slots)`. If a step's id or slots are wrong, the deal fails with
`BadStep { index, mistake }` for the first such step, counting from 0.

## Rounding and size

No decision is ever rounded, and a limit may be met exactly. MW, MWh and efficiencies have up to six
decimal places, and a number with more is rejected. MW, MWh and a slot's seconds go up to 10⁹, which
keeps the arithmetic within 128 bits. The library gives a breach's size as an exact fraction. If
that needs more than six places, the command rounds it away from the limit and says "about".

Most requests take time in proportion to the slots in use, and a refusal also looks at every
commitment. A year of quarter-hours, with 52,000 requests, takes about five seconds. Four times
as many slots, with 140,000 requests, take about a minute. Refusals can cost more, since each may
list every earlier standby: a year with 17,000 refusals behind 18,000 small standbys printed 17 GB.

A deal is judged once, so that year takes under a second as one deal, even backwards. A block costs
time and memory for each of its slots. A deal of 35,000 blocks that each cover the year takes about
ten seconds.

Trimming or canceling a standby alone needs no check, so it costs little more than the slots that it
frees. Trimming ten year-long standbys by a slot each quarter-hour, in 350,400 requests, takes about
a second. A deal or a firm commitment's trim is checked against every slot in use. Doing each
quarter-hour's ten trims as a deal takes about 7 seconds, or 13 if each also records what ran.

A book that's far larger than a year isn't rejected, but each slot in use takes at least 40 bytes.
Proposing 300 of the longest blocks end to end takes about 15 seconds and 500 MB. A few thousand
would take gigabytes, and the time grows with the square of their number.

## What's proved and what's tested

The proofs are about the commitments that a book holds now, and not about what the battery really
did. They take each firm commitment to run as promised, and each call to be a whole number of watts,
steady through its slot. Energy that moved in a slot that's since been trimmed off or canceled isn't
counted.

These are proved of the library, for every battery and every sequence of requests and deals:
- The book is always safe. Whichever standbys are called, for any amount up to their power in each
  of their slots, net power stays within its limits in every slot, and so does the stored energy at
  each slot's end. Losses are counted exactly. src/safety.stet has this definition of "safe", and
  src/definitions/battery.stet the losses.
- A proposal, a cancellation, a trim or a deal is refused only if the book that it would leave is
  unsafe. That book's buyers could really make the refusal's calls, which would break the limit that
  it names, in the slot that it names, and reach the amount that it gives.
- A refusal names the earliest slot in danger, and no other calls could go further past its limit
  there. If the slot could break several limits, it names the first of charging power, discharging
  power, maximum energy and minimum energy.
- A refusal lists only calls that push toward its limit, and none for 0 MW. For a power limit
  they're in the slot that it names. For an energy limit they may be in earlier slots too.
- An acceptance adds, removes or trims just that commitment, or takes all of that deal's steps in
  order. A refusal or an error changes nothing.
- A trim, alone or as a step, changes nothing but the slots of the commitment that it names, and
  never gives it a slot that it didn't have. Once it's accepted, just the slots named are left.
- A standby can always be canceled alone, or trimmed alone to slots that it covers. Any commitment
  can be trimmed to the slots that it already has.
- A book's commitments, proposed in any order as one deal to a new book for the same battery, are
  accepted, and give it the same commitments.
- Every request ends with a verdict, or with the right error if its id or a trim's slots are wrong.
  So does every deal, whose error names its first wrong step. Nothing overflows or panics, however
  large a deal's sums get, though memory could run out.

These are proved of the command:
- The reader of requests skips only blank lines and those that begin with `#`. Every other line
  opens a deal, ends one or becomes one request, in order, with its line number and just the name,
  id and values that are written. A deal's steps are the requests between its two lines. It rejects
  the file just when its last line has no ending, it isn't UTF-8, a line breaks the format, or a
  deal is nested, unopened or unclosed.
- No request or step that it reads has an id with a control character, white space or a default
  ignorable. Which characters are default ignorable comes from Stet's Unicode library, and is tested
  here against a list, for every character.
- The loop that prints the verdicts asks the book for as many as it was given deals and single
  requests, unless its output fails. Only that count is proved.
- The command exits with 3 just when writing the verdicts or the help returns an error, with 0 or 1
  only once that write has succeeded, and with 2 only before it has decided anything.

The proofs stop at the verdict that the book returns, and say nothing of the text that's printed.
These are only tested:
- That the command hands the whole file to the reader, puts every request and deal unchanged to one
  book for your battery, and prints every verdict truly. The tests read each refusal's calls back
  from the output, and replay them in a separate model, which tries every pattern of whole-megawatt
  calls on small batteries.
- That the command's examples on this page run as shown.
- That another project can import the library and make each call.
- The order of the printed calls, and the rounding of a printed amount.
- That the reader's limits are the ones given above: 40,000 slots, 10⁹ MW and six decimal places.
- That a book of ten of the longest blocks is accepted, that a year as one deal is no slower than it
  is singly, and that a year of trimming ten standbys takes ten seconds at most.
- That help which can't be written, to a full disk or a closed output, is noticed.
- Reading the battery's file, the messages for bad input and the lines that they name, and the rest
  of the exit codes.

One thing is checked at run time: that a breach's amount fits in 128 bits as it's rounded for
printing. The command would panic if it didn't, and a test prints the deepest breach.

NOTES.md has the other rules.
