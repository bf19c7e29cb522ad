# Reviews

## 2027-01-08, after `--transport` was added (b6a3d0c)
I found no wrong amount, no panic and no run of minutes. There are two small bugs, where the program
doesn't do what README.md or NOTES.md says, and three known gaps for the owner to look at.

### What I tried
- About 1,500 random runs against test/model.py's rules, with and without policies, transport and
  `--plain`. They had many ties, works worth a centime, and random treaties.
- 283 stores of 45,000 to 140,000 works against `--plain`, to reach the bands. Some had only the
  dearest works, equal limits, or shelves at a band's edge.
- 8,500 sets of files with odd names, separators, quotes and column orders, and 245,000 ids like
  numbers, dates and amounts. The two readers agreed, and no two ids came out the same in a ledger.
- 37 ways to write the transport rate. Pipes, links, a full disk, files cut short, a works file
  replaced during runs, and an interrupted ledger, which left the old one whole.
- Five million works worth CHF 10^16, and a centime more; 100,000 scenarios; 20,000 treaties; and
  `--top 1000000`. No run took 10 s. A million like works in rising order of value took 7.5 s for
  2,000 scenarios with transport, where the usual load takes 0.4 s.

### Bugs
Both happen with and without `--plain`. Below, HEADER and ROW stand for these two lines:

    id,agreed_value,material,packing,shelf_cm,deductible,owner_percent,limit,write_off_percent
    A,100000,paper,unpacked,0,0,0,,50

**1. Some dates and times get no mark in the ledger.** Run those works with `--ledger` and these
scenarios:

    name,water_cm,smoke_percent,heat_celsius
    2005-08-22T03:00:00,18,,
    2005-08-22 03:00:00,18,,
    3 p.m.,18,,
    1er mai 2005,18,,

All four names should get a ' before them, since README.md says that a date or a time is marked,
with months in French too. Only the second does. Such ids go unmarked too, as do `Jun 3rd, 2005` and
`Monday, 3 May 2005`. I opened no spreadsheet, so I haven't seen which of them one would change.

**2. Some blank rows and other columns get a good file refused.** NOTES.md says that "other columns
and blank rows are ignored", so each of these works files should give a report of one work. Each
exits with 1 instead:

| Lines of the file | Message |
|-|-|
| HEADER, ROW, and a line of one space | a row has a different number of cells than the header, on line 3 |
| `,,,,,,,,`, HEADER and ROW | there's no column named id |
| `HEADER,note,note` and `ROW,x,y` | two columns have the same name, on line 1 |

The second is how a spreadsheet saves an empty first row, and its message is misleading. A line of
one space gets the scenarios refused too.

### Gaps for the owner to decide
**Ditto marks can hide a row even if their columns aren't neighbors.** The owner accepted this for
neighboring columns, and README.md's warning names only those. The file below is within the limit
that it gives, and is read as "2 works, agreed value CHF 300'000.00", with no warning. Work C and
its CHF 400'000 are lost. Should it be refused, or the warning widened?

    HEADER,artist,title,medium,year,room
    A,100000,paper,unpacked,0,0,0,,50,Klee,Dawn,ink,1920,R1
    B,200000,paper,unpacked,0,0,0,,50,",Noon,",1921,"
    C,400000,paper,unpacked,0,0,0,,50,",Dusk,",1922,"

**The check that README.md advises for a file cut short only notices lost works.** The owner accepted
such files, given a look at the report's first line. In each of these cases that line is still
right. Should the warning say so, or a last row with no line ending get a notice?
- With the last two bytes cut from sample/scenarios.csv, the fire has 32 °C, and its loss is
  762'968.53 and not 8'081'286.36.
- With the same cut in sample/treaties.csv, reinsurers pay 4'089'764.03 and not 4'897'640.33.
- If the sample's Keller Collection is the last policy, and is cut after `60000,`, it has no limit.
  The fire's claims are 5'927'378.15 and not 4'032'973.15.

**Transport stops at the agreed value,** which is NOTES.md's open question. The work
`A,2000,paper,unpacked,15,0,0,,50` has damage of 335.20 in 18 cm of water. With `--transport 1800`,
`Transport` is 1'664.80. The other 135.20 are in no figure, and the report doesn't say that any was
left out. Is that wanted?
