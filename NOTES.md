# Notes

## Rules that must always hold
1. The owner's, the insurer's and the reinsurers' shares add up to each loss, to the centime, and
   none is negative.
2. A loss never exceeds the work's agreed value, even with transport.
3. A work is written off only when its damage reaches its policy's threshold. Transport isn't
   damage, so it never changes which works are damaged or written off.
4. A claim never exceeds its limit, and the owner always bears the deductible. That goes for a
   work's own terms, and for a policy that covers a collection.
5. A policy's works' claims add up exactly to its claim, and no work's claim exceeds its due.
6. Reinsurers never pay more than a scenario's claims, or more than their treaties say.
7. The report's lines add up exactly. `Restoration`, `Lost value`, `Transport` and `Write-offs` make
   `Loss`, and `Due` less `Policy deductibles` and `Over policy limits` is `Claims`.
8. Reordering the works changes no policy's figures and no total.
9. SIMD and plain amounts match exactly, and every other rule holds with or without `--plain`.
10. No work, scenario, treaty or policy is left out or counted twice. A file with a mistake, a
    repeat or rows joined by stray quotes is refused whole, within the limits that README.md gives.
11. Blank rows and unused columns never change a report or a ledger, within README.md's limit on
    quotes. The one exception is an unused heading that lists every needed column with another
    separator, since the separator is then guessed.
12. The ledger never replaces the report, and two ids never come out the same in it.
13. No option that's given is silently dropped.

## Other rules that a user would notice
### The files
- Every work in the file is in the one building, and heights and water are measured from one floor.
- Headings may be in any order and case.
- Every column in README.md has to be there, even if its cells are empty, so that a misspelled
  heading isn't read as "no limit" or "no water".
- A row is blank even if its cells are in quotes, or hold other kinds of space. One that has
  something in an unused column isn't blank, so it's refused.
- Spaces and tabs around a cell are ignored. Around an id or a name, no other kind of space is
  printed either, such as a no-break space or a line break.
- Quotes can join the header to a row too, and that's refused in the same way. Stray quotes that
  leave a row with the wrong number of cells, or are never closed, get a message that says that.
- A number whose point could mark thousands, such as 250.000, is refused. Other zeros after the
  second decimal are ignored, as in 250.0000. Both go for `--transport` too.
- The agreed values may add up to CHF 10^16, and no other amount may be more than that.
- A file with repeats is refused about as quickly as with `--plain`, and with the same message.
- A file of no works gives a report of zeros. A file of no scenarios is refused.
- Treaties with the same attachment and limit share a layer, up to 100% in all. Layers that overlap
  in any other way are refused.
- A policy's name is never read as a number, so it may be 250.000. Its deductible can't be empty,
  and a file of no policies still needs its header.

### The report
- Claims are ranked by what the owner is paid. Equal ones keep the file's order, and a work with no
  claim isn't listed.
- Treaties are listed from the lowest layer up.
- The reinsurers' share of one work can move by a centime if the file is put in another order.
  Under a policy its claim can too, and then its insurer's and reinsurers' shares by two.
- A policy's `Damaged` and `Loss` count all of its works that have a loss, even those with no due.
  Its `Owner` is that loss less its claim.
- Restoration and lost value are those of the works that aren't written off.

### The ledger
- It gives both of those estimates for every work that has a loss, and leaves out the other works.
- It's saved whole or not at all, never over an input, and always from the plain code.
- A hard link to the report's file counts as that file, and is refused as the ledger. A symbolic
  link to it gets both, as /dev/stdout does. But if the shell opens that file twice, as in
  `--ledger /dev/stderr > x 2> x`, the report is written over the ledger.
- A currency has to be written as README.md gives it, so chf 5 and Fr 5 aren't marked. Its number
  may have a sign, a decimal point or comma, thousands in groups of three, and the Swiss .- for no
  centimes. So CHF-0012 is marked, and EUR-2020-01 isn't. A no-break space counts as a space.
