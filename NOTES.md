# Notes

## Open questions about the spec
- **Should ditto marks in neighboring columns be refused too?** The limit that the owner gave lets
  some through. `",",` is a valid cell that holds a comma, so it shifts the columns after it. With
  columns for the artist, the place and the year, these two rows are read as one, and A2 gets A3's
  value:

      A2,",",",4000000,paper,unpacked,0,0,0,,50
      A3,Klee,",1920,200000,paper,unpacked,0,0,0,,50

  We could refuse a row that has both a cell of several lines and a cell of just one separator. We
  don't, because the owner asked for all other cells of several lines to be accepted.

## Rules that must always hold
1. The owner's, the insurer's and the reinsurers' shares add up to each loss, to the centime, and
   none is negative.
2. A loss never exceeds the work's agreed value.
3. A work is written off only when its damage reaches its policy's threshold.
4. A claim never exceeds the policy's limit, and the owner always bears the deductible.
5. Reinsurers never pay more than the night's claims, or more than their treaties say.
6. SIMD and plain amounts match exactly.
7. No work is left out or counted twice: a file with a mistake is refused whole.
8. No work, scenario or treaty is lost to stray quotes, within the limit that README.md gives, with
   or without `--plain`.
9. No work, scenario or treaty counts twice by a repeat that README.md describes, with or without
   `--plain`.
10. The ledger never replaces the report, and two ids never come out the same in it.

## Other rules that a user would notice
- Every work in the file is in the one building, and heights and water are measured from one floor.
- Cells may be separated by commas, semicolons, tabs or bars. Headings may be in any order and case.
  Other columns and blank rows are ignored, and so are spaces and tabs around a cell. Around an id
  or a name, so is any other kind of space, such as a no-break space or a line break.
- Every column in README.md has to be there, even if its cells are empty, so that a misspelled
  heading isn't read as "no limit" or "no water".
- Quotes can join the header to a row too, and that's refused in the same way. Stray quotes that
  leave a row with the wrong number of cells, or are never closed, get a message that says that.
- A number whose point could mark thousands, such as 250.000, is refused. Other zeros after the
  second decimal are ignored, as in 250.0000.
- A file of no works gives a report of zeros. A file of no scenarios is refused.
- The agreed values may add up to CHF 10^16, and no other amount may be more than that.
- Treaties with the same attachment and limit share a layer, up to 100% in all. Layers that overlap
  in any other way are refused. The report lists them from the lowest up.
- Claims are ranked by what the owner is paid. Equal ones keep the file's order, and a work with no
  claim isn't listed.
- The reinsurers' share of one work can move by a centime if the file is put in another order. No
  total does.
- In the report, restoration and lost value are those of the works that aren't written off. The
  ledger gives both estimates for every work that has a loss, and leaves out the others.
- The ledger is saved whole or not at all, never over an input, and always from the plain code.
- A hard link to the report's file counts as that file, and is refused as the ledger. A symbolic
  link to it gets both, as /dev/stdout does.
- In the ledger, a currency has to be written as README.md gives it, so chf 5 and Fr 5 aren't
  marked. Its number may have a sign, a decimal point or comma, thousands in groups of three, and
  the Swiss .- for no centimes. So CHF-0012 is marked, and EUR-2020-01 isn't. A no-break space
  counts as a space.
