# Reviews

## 2027-01-08, after `--transport` was added (b6a3d0c)
I found no wrong amount, no panic and no run of minutes. There are two small bugs, where the program
doesn't do what README.md or NOTES.md says, and three known gaps for the owner to look at.

### What I tried
- About 1,500 random runs against test/model.py's rules, with and without policies, transport and
  `--plain`. They had many ties, works worth a centime, and random treaties.
- 283 stores of 45,000 to 140,000 works against `--plain`, to reach the bands. Some had only the
  dearest works, equal limits, or shelves at a band's edge.
- 8,500 sets of files with odd names, separators, quotes and column orders, and 245,000 ids like
  numbers, dates and amounts. The two readers agreed, and no two ids came out the same in a ledger.
- 37 ways to write the transport rate. Pipes, links, a full disk, files cut short, a works file
  replaced during runs, and an interrupted ledger, which left the old one whole.
- Five million works worth CHF 10^16, and a centime more; 100,000 scenarios; 20,000 treaties; and
  `--top 1000000`. No run took 10 s. A million like works in rising order of value took 7.5 s for
  2,000 scenarios with transport, where the usual load takes 0.4 s.

### Bugs
Both happen with and without `--plain`. Below, HEADER and ROW stand for these two lines:

    id,agreed_value,material,packing,shelf_cm,deductible,owner_percent,limit,write_off_percent
    A,100000,paper,unpacked,0,0,0,,50

**1. Some dates and times get no mark in the ledger.** Run those works with `--ledger` and these
scenarios:

    name,water_cm,smoke_percent,heat_celsius
    2005-08-22T03:00:00,18,,
    2005-08-22 03:00:00,18,,
    3 p.m.,18,,
    1er mai 2005,18,,

All four names should get a ' before them, since README.md says that a date or a time is marked,
with months in French too. Only the second does. Such ids go unmarked too, as do `Jun 3rd, 2005` and
`Monday, 3 May 2005`. I opened no spreadsheet, so I haven't seen which of them one would change.

**2. Some blank rows and other columns get a good file refused.** NOTES.md says that "other columns
and blank rows are ignored", so each of these works files should give a report of one work. Each
exits with 1 instead:

| Lines of the file | Message |
|-|-|
| HEADER, ROW, and a line of one space | a row has a different number of cells than the header, on line 3 |
| `,,,,,,,,`, HEADER and ROW | there's no column named id |
| `HEADER,note,note` and `ROW,x,y` | two columns have the same name, on line 1 |

The second is how a spreadsheet saves an empty first row, and its message is misleading. A line of
one space gets the scenarios refused too.

### Gaps for the owner to decide
**Ditto marks can hide a row even if their columns aren't neighbors.** The owner accepted this for
neighboring columns, and README.md's warning names only those. The file below is within the limit
that it gives, and is read as "2 works, agreed value CHF 300'000.00", with no warning. Work C and
its CHF 400'000 are lost. Should it be refused, or the warning widened?

    HEADER,artist,title,medium,year,room
    A,100000,paper,unpacked,0,0,0,,50,Klee,Dawn,ink,1920,R1
    B,200000,paper,unpacked,0,0,0,,50,",Noon,",1921,"
    C,400000,paper,unpacked,0,0,0,,50,",Dusk,",1922,"

**The check that README.md advises for a file cut short only notices lost works.** The owner accepted
such files, given a look at the report's first line. In each of these cases that line is still
right. Should the warning say so, or a last row with no line ending get a notice?
- With the last two bytes cut from sample/scenarios.csv, the fire has 32 °C, and its loss is
  762'968.53 and not 8'081'286.36.
- With the same cut in sample/treaties.csv, reinsurers pay 4'089'764.03 and not 4'897'640.33.
- If the sample's Keller Collection is the last policy, and is cut after `60000,`, it has no limit.
  The fire's claims are 5'927'378.15 and not 4'032'973.15.

**Transport stops at the agreed value,** which is NOTES.md's open question. The work
`A,2000,paper,unpacked,15,0,0,,50` has damage of 335.20 in 18 cm of water. With `--transport 1800`,
`Transport` is 1'664.80. The other 135.20 are in no figure, and the report doesn't say that any was
left out. Is that wanted?

## 2027-01-08, a second review of the same code (e351387)
I found no wrong arithmetic and no panic. There are four new bugs, of which the first gives wrong
figures with no warning, and three gaps for the owner. The two bugs above aren't mended yet.

### What I tried
- 1,345 stores of up to 24,577 works, with each ledger checked against test/model.py's rules and
  each report against `--plain`. They had notes of up to 140 KB, notes that look like rows, and odd
  ids, scenarios and policies together. They ran on one to four cores, half with the release build.
- bench/load.py's million works and 2,000 scenarios on one to four cores, against `--plain`.
- Options given twice, the largest `--top`, 31 ways to write a limit, and lines that end in CR.
- Three runs saving one ledger at once, which left one whole ledger, and a ledger's permissions.
- A million works under 200,000 policies, and under a million. For 2,000 scenarios they took 17 s
  and 50 s, where the ticket's 20,000 policies took 8 s.

### Bugs
**1. A second `--treaties` silently drops the first.** Put the header and the first two treaties of
sample/treaties.csv in low.csv, and the header and the third in high.csv:

    tmp/main sample/works.csv sample/scenarios.csv --treaties low.csv --treaties high.csv

It should exit with 2 for a wrong option, or else use both, so that reinsurers pay 4'897'640.33 for
the fire. It exits with 0 and no warning, and they pay 897'640.33. The insurer's share is CHF 4
million too high. The first file needn't even exist. A repeated `--transport` or `--ledger` also
loses the first.

**2. Rows that are pasted twice can take half a minute or more to be refused.** HEADER is as above.
Follow it with what this prints, which is a million works twice, with accents as combining marks:

    import unicodedata
    title = unicodedata.normalize("NFD", "Étude pour le Léman vu de Chexbres en été")
    for i in 2 * list(range(10**6)):
        print(f"{title} {i},100000,paper,unpacked,0,0,0,,50")

README.md says that a million works with a mistake take 0.9 s, and that such ids add a fifth. The
message is right, but it takes 26 s on four cores and 101 s on one. `--plain` gives it in 0.8 s,
and the million works once take 0.08 s. With just every twentieth work repeated, it's 14 s. With the
title `Ferdinand Hodler – Étude pour le Léman vu de Chexbres` and no combining marks, it's 10 s.

**3. A date gets no mark in the ledger if its accent is a combining mark.** The id `März 2005` is
marked if its ä is one character, but not if it's a and U+0308. README.md calls those the same name,
and says that dates with German or French months are marked. `août 2005` goes the same way. I opened
no spreadsheet.

**4. Commas in an unused heading get a good file refused.** NOTES.md allows semicolons and ignores
other columns, so these policies should give the same report as the sample's. It exits with 1, and
says that "there's no column named policy". It's accepted with one comma fewer in each line.

    policy;deductible;limit;Name, Vorname, Strasse, PLZ, Ort
    Keller Collection;60000;3000000;Keller, Anna, Seeweg 1, 3600, Thun
    Galerie Müller;10000;;Müller, Beat, Rain 2, 3011, Bern

### Gaps for the owner to decide
**A repeat that differs by an invisible character counts twice.** List `Aare Re,1000000,4000000,40`
twice, the second time with a no-break space inside the name, or the direction mark U+200E after it,
as pasted text can have. The sample's river flood recovers 1'789'998.40 and not 894'999.20, and the
report's two rows look the same. With U+200E they're the same byte for byte. Ids go the same way,
and U+200E alone is accepted as an id, and printed as nothing. README.md's rule allows all this, as
the names aren't canonically equivalent. Should they be refused as repeats?

**Ditto marks still lose a work if its row leaves off a last, empty cell.** Such a row is refused
when it has no ditto mark. But this file is within README.md's limit, and is read as "2 works, agreed
value CHF 300'000.00". Four million francs vanish, and A2 gets A3's value, as in the owner's ticket:

    id,artist,agreed_value,material,packing,shelf_cm,deductible,owner_percent,limit,write_off_percent,note
    A1,Hodler,100000,paper,unpacked,0,0,0,,50,loan
    A2,",4000000,paper,unpacked,0,0,0,,50
    A3,",200000,paper,unpacked,0,0,0,,50,loan

A treaty gets lost that way too. Should it be refused, or the warning widened?

**`--ledger /dev/stderr > x 2> x` loses the ledger.** It exits with 0, and on the sample x holds only
the report. With `2>&1` it holds both. That's how the shell's two openings of one file work, though
NOTES.md says that a symbolic link to the report's file gets both. Is it worth refusing?
