# Reviews

## 2027-01-06, after trims (f123e36)

**No bug found.**

### What was tried
- 300,000 random proposals, cancellations, trims and deals, on 3,000 batteries, against a separate
  model in exact fractions. They included ties, the smallest and largest values, and slots up to
  2⁶³ − 1. Every byte of output and every exit code matched.
- Odd numbers, slots, ids, spaces, line breaks and JSON. Files that were cut short, repeated, linked
  or swapped, the output piped back in, closed streams and a full disk.
- A year of quarter-hours forwards, backwards, as one deal and as 35,040 deals, and then canceled,
  refused or trimmed throughout. A deal whose sum passes 64 bits. Times were near README.md's.
- The library from another project: README.md's sample, trimming a copy of a book, restoring a
  trimmed book, and a block that ends in the last slot.

### For the owner to decide
README.md or NOTES.md allows each of these, but each could hurt a user. The worst is first. They use
example/battery.json, except for the third.

1. **Trimming off hours that really ran lets the same energy be sold twice.**

       propose sale firm discharge 0-3 1.6
       propose peak standby discharge 18 4.8
       trim sale 3
       propose peak standby discharge 18 4.8

   Line 2 is refused, but lines 3 and 4 are accepted. If slots 0-2 were delivered, calling `peak`
   needs the battery to go to -4 MWh, against a limit of 2. Only README.md warns of it. The same
   goes for a standby that was called, and for a cancellation. Trimming past hours is now routine,
   so should the book be told what really ran?
2. **A file that's cut inside its last line can free slots that are still sold.** After
   `propose dc standby discharge 16-31 0.4`, the line `trim dc 20-27` cut to `trim dc 20` gives up
   slots 21-27 too. It prints the same `trim dc: accepted`, and exits with 0. Likewise `cancel a10`
   cut to `cancel a1` cancels another commitment. The rule that the last line needs no ending
   mentions only a smaller power. Does it still stand?
3. **Trimming several year-long standbys as time passes takes minutes.** Propose ten standbys for
   slots 0-35039 on a battery that can hold them, and trim one slot off each for every quarter-hour.
   Those 350,400 requests were all accepted, in 3 minutes 24 seconds. Trimming hourly took 50
   seconds. That's in line with README.md's 15 seconds for one block, but the book is only a year
   long. Is this a size to serve?
4. **Netting relies on the other party.** `propose in firm charge 0 10` and then
   `propose out firm discharge 0 16` are both accepted on a 10 MW battery. If the charge doesn't
   arrive, the sale can't be met. This is a settled rule, so it's only a reminder.

Two things that README.md names were seen, and are unlikely to hurt: 300 of the longest blocks end
to end took 24 seconds, and a refusal names a standby even when the firm commitments alone break the
limit. Also, `--help` to a full disk exits with 101, which isn't in README.md's table.

## 2027-01-06, a second look (9151898)

**No bug found.** The four items above still stand.

### What was tried
- The ticket's second rule, against a build from before trims (61a85f9). Six large files with no
  trim gave the same output, in the same time to within noise: a shuffled year, overlapping blocks,
  amending deals, refusals, a million proposals and cancellations, and long ids that look alike.
- A year of day-ahead trading, with each standby trimmed as its slots pass. Those 109,308 requests
  took 11 seconds, or 0.06 as one deal. Also a book that grew to 350,400 commitments and was emptied.
- Missing, extra, empty and swapped arguments, and `-`. Byte order marks, UTF-16, invisible
  characters and terminal escapes. Ids and names such as `end` and `#`. Numbers that would wrap at
  64 bits, huge exponents, and a JSON field that's repeated under an escaped name.
- Misusing the library from another project. Changing a book's battery or commitments directly
  doesn't compile. An invalid block, trim or battery stops the caller before it reaches the book.
  Empty ids work, and a refusal keeps its calls after the book changes. The unproved guards that
  `stet add` mentions are ruled out by claims, as `stet review --guards` shows.

### For the owner to decide
NOTES.md or README.md allows each of these. The first two use example/battery.json.

1. **Joining two files can hide a request, with no warning.** Let monday.txt be
   `propose a firm discharge 0 1` and then `# next day`, with no ending on that last line. Let
   tuesday.txt be `propose b firm discharge 1 5` and then `propose c firm discharge 2 5`. With
   `cat monday.txt tuesday.txt` piped in, `b` becomes part of the comment and gets no verdict. So `c`
   is accepted, and the exit code is 0. With the ending, `c` is refused at -3.75 MWh. The command
   can't tell once they're joined, but if the last line needed an ending, monday.txt would be
   rejected when it was run alone. This bears on item 2 above.
2. **Two ids can look the same.** `propose a firm charge 0 1`, and then the same line with a
   zero-width space (U+200B) after the `a`, are both accepted. So a line that's pasted twice can
   count a charge twice, where a plain repeat is an error. Should an id with an invisible character
   be bad input?
3. **Five-minute slots are past the size that's served.** A year-long block, `0-105119`, is bad
   input, and a year of single slots took 39 seconds. In a quarter-hour year with ten commitments
   in each slot, 35,040 refusals took 40 seconds. Both times fit the costs in README.md.
