# artloss

artloss is a command that tells an art insurer what one bad night at a storage building would cost.
You give it the insured works and some scenarios of water, smoke or heat. It estimates each work's
loss in each scenario, and divides that among the owner, the insurer and the reinsurers, who insure
the insurer.

**The damage rates are placeholders, not claims data.** Replace the ones in
[src/works.stet](src/works.stet) before you rely on a figure.

## A first run
The inputs are CSV files, and amounts are in Swiss francs. [sample/works.csv](sample/works.csv)
lists eight works, with how each is stored and insured. It starts like this:

    id,agreed_value,material,packing,shelf_cm,deductible,owner_percent,limit,write_off_percent,policy
    Lake at Dawn,12500000,painting,climate_crate,15,50000,0,,60,Keller Collection
    Alpine Pasture,4200000,painting,wrapped,20,25000,10,3000000,50,Keller Collection

[sample/scenarios.csv](sample/scenarios.csv) has three scenarios:

    name,water_cm,smoke_percent,heat_celsius
    burst pipe,18,,
    river flood,140,,
    storeroom fire,12,85,320

[sample/treaties.csv](sample/treaties.csv) has the contracts with the reinsurers. In the first, Aare
Re pays 60% of a layer of the claims that starts at one million francs and is four million deep:

    reinsurer,attachment,limit,share_percent
    Aare Re,1000000,4000000,60
    Rhone Re,1000000,4000000,40
    Gotthard Re,5000000,20000000,90

Build the program and run it from this folder:

    stet build -o tmp/artloss
    tmp/artloss sample/works.csv sample/scenarios.csv --treaties sample/treaties.csv --top 3

That prints [sample/report.txt](sample/report.txt), which starts with this overview:

    8 works, agreed value CHF 49'189'000.50

    Scenario        Damaged  Written off          Loss        Owners       Insurer    Reinsurers
    burst pipe            4            0    283'821.00    136'957.60    146'863.40          0.00
    river flood           6            1  3'682'698.80    445'200.80  1'000'000.00  2'237'498.00
    storeroom fire        8            4  8'081'286.36  2'083'908.21  1'099'737.82  4'897'640.33

A section for each scenario follows, with its largest claims and what each reinsurer pays.

The works and the scenarios are always needed, and the rest are options:

| Option | What it does |
|-|-|
| `--policies FILE` | Reads the policies that cover whole collections. Without it, each work is insured alone. |
| `--treaties FILE` | Reads the reinsurance. Without it, the insurer keeps every claim. |
| `--transport AMOUNT` | Adds this many francs, from 0 to 1000000, to the loss of each work that's restored. |
| `--top N` | Shows each scenario's N largest claims and policies, 10 by default. |
| `--ledger FILE` | Also saves every loss and its three shares as CSV. |
| `--plain` | Works out the same figures with slower, simpler code, as a cross-check. |

The program exits with 1 for a mistake in a file, 2 for a wrong option or a file that can't be read,
and 3 if the output can't be written. An option that takes a value can't be given twice, even with
the same value.

## How a loss is worked out
1. **Harm** runs from 0 to 100%, and is the sum of the three perils, by the rates for the material
   and the packing in [src/works.stet](src/works.stet). Water counts by its depth over the shelf, up
   to 50 cm. Half of the smoke and of the heat above 20 °C reaches the floor, and 1% more for each
   full 5 cm of height, up to all of it.
2. **Restoration** costs harm × (the material's fee + 5% of the agreed value). **Lost value** is
   harm² × the agreed value. Together they're the damage.
3. If the damage reaches the threshold, the work is **written off**, and the loss is its agreed
   value. Otherwise the loss is the damage, plus any transport.
4. The **claim** is the loss less the deductible and the owner's percentage, capped at the limit.
   The owner bears the rest.
5. Each **reinsurer** pays its share of the scenario's total claims that fall in its layer. That's
   spread over the works in proportion to their claims, and the insurer keeps the rest.

The terms in step 4 apply to each work alone, and nothing is salvaged from a work that's written
off. Harm and its square are rounded down to 0.01%, and amounts down to the centime.

Take Alpine Pasture in the river flood. A full soaking does 70% harm to a painting, and its wrapping
lets 80% of that through, so its harm is 56%. Restoration costs 131'600 and the lost value is
1'317'120, so the damage is 1'448'720. That's below its threshold of half its value, so it's
restored. The owner bears the first 25'000 and 10% of the rest, which leaves a claim of 1'281'348.

## The files
The files are CSV in UTF-8, with a header row. Cells may be separated by commas, semicolons, tabs or
bars. Amounts are written as `1250000.50`. Amounts and policy and treaty percentages have up to two
decimals, and the other numbers are whole. A file with a mistake is refused, and there's no report.

| File | Column | Meaning |
|-|-|-|
| works | `id` | A number or title that no other work has |
| | `agreed_value` | More than 0, and at most 2 billion |
| | `material` | painting, paper, photograph, textile, wood, plastic, glass, ceramic, metal or stone |
| | `packing` | unpacked, wrapped, crate or climate_crate |
| | `shelf_cm` | Height above the floor, up to 10000 |
| | `deductible`, `owner_percent` | The owner bears the deductible, and this share of the rest |
| | `limit` | The most that's paid for the work, or empty for no limit |
| | `write_off_percent` | The threshold, as a share of the agreed value, more than 0 |
| | `policy` | Only with `--policies`: a listed policy, or empty for a work that's insured alone |
| scenarios | `name` | A name that no other scenario has |
| | `water_cm`, `smoke_percent`, `heat_celsius` | Up to 10000, 100 and 2000, or empty for none. Smoke and heat are those at the ceiling |
| treaties | `reinsurer`, `share_percent` | Who pays, and what share of the layer |
| | `attachment`, `limit` | Where the layer starts, and its size, or empty for no limit |
| policies | `policy` | A name that no other policy has. It needn't have any works |
| | `deductible`, `limit` | For all of its works in one scenario. An empty limit means none, and 0 that nothing is paid |

**Two kinds of damaged file may be accepted with no warning:** one that was
[cut short](#a-file-that-was-cut-short), and one with [ditto marks](#ditto-marks-and-stray-quotes).

## Policies that cover a collection
One policy can cover several works, with a deductible and a limit for all of them together. Each
work names its policy, and [sample/policies.csv](sample/policies.csv) gives their terms:

    policy,deductible,limit
    Keller Collection,60000,3000000
    Galerie Müller,10000,

Add that file to the first run:

    tmp/artloss sample/works.csv sample/scenarios.csv --treaties sample/treaties.csv --top 3 \
      --policies sample/policies.csv

That prints [sample/policies_report.txt](sample/policies_report.txt), which has this for the fire:

    Loss                8'081'286.36
    Due                 5'997'378.15
    Policy deductibles     70'000.00
    Over policy limits  1'894'405.00
    Claims              4'032'973.15
    ...
    Largest policies   Damaged          Loss           Due         Claim         Owner
    Keller Collection        3  6'854'405.00  4'954'405.00  3'000'000.00  3'854'405.00
    Galerie Müller           3    475'173.36    431'500.00    421'500.00     53'673.36

What step 4 gives is now a work's **due**. Then, afresh in each scenario:
- A policy's due is the sum of its works'. Its deductible comes off once, and its limit caps the
  rest, which is the **policy's claim**.
- That's spread over its works by their dues, in the works file's order. Its first k works together
  get its claim × their dues ÷ its due, rounded down, so CHF 100 over three equal works gives 33.33,
  33.33 and 33.34. A work that's insured alone claims its due.
- The totals, the treaties, the largest claims and the ledger all use these final claims.

Policies with equal claims are listed in their file's order, and those with none are left out.

## Transport to the restorer
`--transport` gives a flat rate for packing a work, driving it to the restorer and bringing it back.
It's written as amounts are in the files:

    tmp/artloss sample/works.csv sample/scenarios.csv --transport 1500

With the option, even at 0, each scenario has a line for it. The burst pipe damages four works:

    Restoration  119'355.00
    Lost value   164'466.00
    Transport      6'000.00
    Write-offs         0.00
    Loss         289'821.00

- It's added to the loss of each work that's damaged and not written off. It isn't damage, so it
  doesn't count toward the threshold.
- **It stops at the agreed value,** which no loss exceeds. So a cheap or badly damaged work may get
  less than the rate, and `Transport` counts only what was added.
- The work's terms, its policy's, the treaties and the largest claims all use the new loss. Damage
  of CHF 700 with transport of 1'500, under a deductible of 1'000, gives a claim of 1'200.
- The ledger has the same rows and columns. Its `loss` and the three shares include the transport.

## The ledger
`--ledger` saves a CSV file for a spreadsheet, with a row for each loss in each scenario:

    tmp/artloss sample/works.csv sample/scenarios.csv --treaties sample/treaties.csv \
      --ledger tmp/ledger.csv

These are its header and one of its rows. With `--policies`, it gains a last column, `policy`.

    scenario,id,agreed_value,restoration,lost_value,written_off,loss,owner,insurer,reinsurers
    river flood,Alpine Pasture,4200000.00,131600.00,1317120.00,false,1448720.00,167372.00,395783.41,885564.59

[Some names](#names-in-the-ledger) get a ' before them, so that a spreadsheet leaves them alone.

## What's proved, and what's tested
Stet's prover checks a proved rule for every input, while a test tries only some. The proofs start
from the files as they were read, and end with the figures before they're printed. They don't rule
out a crash.

The program has plain code, which `--plain` uses, and quicker SIMD code, which settles several works
at once. **A large run's totals may be only tested,** as "The report" below explains.

**Each work.** These rules are proved for every work and scenario:
- A loss never exceeds the agreed value, even with transport.
- A work is written off exactly when its damage reaches its threshold.
- A claim, or with policies a due, is what step 4 says, so it never includes the work's deductible
  or exceeds its limit.
- A work that stays dry, clean and cool loses nothing, and a worse night never does less harm.
- Storing a work compactly in memory changes neither its loss nor its claim.

The first three hold for each claim that the report lists and each loss that's worked out for the
ledger, with or without `--plain`. That the damage follows steps 1 and 2 is only tested.

**Transport.** These are proved with SIMD and with `--plain`, and with or without policies:
- It never changes a work's damage, or whether it's damaged or written off.
- A work that's restored gets the whole rate, or as much as takes its loss to its agreed value. No
  other work gets any.
- With a rate above 0, `Transport` counts each work once, and `Restoration`, `Lost value`,
  `Transport` and `Write-offs` add up exactly to `Loss`, the sum of the works' losses. With a rate
  of 0, the totals are proved only as far as they are without the option.

**Policies.** These are proved with SIMD and with `--plain`:
- Each work's claim is its part of its policy's claim, as above, and never exceeds its due. Its loss
  and its verdict don't change.
- A policy's works' claims add up exactly to its claim, which never includes its deductible or
  exceeds its limit.
- `Due`, `Policy deductibles` and `Over policy limits` count each work and policy once, and the
  first less the other two is `Claims`.
- The policies that are listed have the largest claims, in order, and their own works' totals.
- Reordering the works changes no policy's figures and no total.

**The shares.** These are proved with or without policies:
- The owner's, the insurer's and the reinsurers' shares add up exactly to each loss, and none is
  negative.
- Each treaty that's accepted pays its share of its layer once, and together they never pay more
  than the claims. No two of them have the same reinsurer, attachment, limit and share.
- The works' shares in the ledger add up to the night's shares, so the reinsurers' add up to what
  the treaties pay.

**The report.** On every run, it's proved that the claims that it lists are the largest, in order.
What's proved of its totals depends on how they're worked out. The first row that fits applies:

| When | Way | The totals are |
|-|-|-|
| `--plain` | Plain | Proved to count each work once, so the loss is the sum of the works' losses |
| `--policies` | SIMD with policies | Proved to match the plain code exactly |
| `--transport` above 0 | SIMD sweep | Proved to match the plain code exactly |
| At least 16 different scenarios, and a large store | SIMD bands | **Only tested** to match the plain code |
| Any other run | SIMD sweep | Proved to match the plain code exactly |

At `--top 10`, a large store has at least 36,720 works. A larger `--top` or deep water raises that
number, and a smaller `--top` lowers it. Works worth over about CHF 90 trillion in all never go to
the bands.

The bands group similar works, and round in a way that the prover can't follow. So it isn't proved
that their totals count each work once, or keep to the rules for each work. What the treaties pay
rests on those totals, and so does a listed claim's split between insurer and reinsurers. These
facts behind the bands are proved:
- Each work is in one band. A night harms a band's works equally, unless its water is near their
  shelves.
- Damage never falls as the harm or the agreed value rises, and the bands find the least harm that
  writes each work off.

With `--ledger`, each scenario's totals are also checked against the ledger's as the program runs,
and it stops with no report if they differ. That check leaves out a listed claim's split.

**The files.** It's proved that the works are never accepted with two ids that the three steps above
call the same. Ranges are checked as the files are read. These are only tested:
- That the program's lists of invisible characters and spaces are the ones above.
- The rest of reading, such as choosing the separator, ignoring blank rows and unused columns, and
  refusing joined rows, an empty name or a repeated scenario or policy.
- That an option is refused if it's given twice, and that repeated ids are refused quickly.
- That each work gets the policy that it names, and is refused if that isn't listed.
- Reading `--transport`, and giving its rate to every scenario.
- Giving the treaties to the report and the ledger, and the policies to the ledger.
- That ids and treaties that differ are never taken for repeats.
- That the ledger never replaces an input or the report.
- Printing the report and writing the ledger's rows, with each work under its own id and policy,
  and the marks before names. The tests open no spreadsheet.
- That SIMD never panics where the plain code wouldn't.

The tests compare SIMD with the plain code on generated works, on a lifelike store and on a million
at once. They also compare all four ways with a separate model in exact fractions.

## Speed
`python3 bench/load.py` writes a million works (67 MB) into the current folder, with scenarios,
treaties and 20,000 policies. These figures are for that load, on four shared cores of a Xeon with
AVX-512:

| Run | 3 scenarios | 2,000 scenarios | Memory |
|-|-:|-:|-:|
| With just treaties | 0.04 s | 0.15 s | 50 MB |
| With `--transport` | 0.04 s | 1.1 s | 50 MB |
| With `--policies` | 0.1 s | 10 s | 100 MB |
| With `--ledger`, of 2.4 million rows | 0.2 s | | 50 MB |
| With `--plain` | 0.8 s | | 220 MB |

A larger `--top` is slower, so the 2,000 scenarios take about 3 s with `--top 500`. Ids with
characters such as – or a combining accent take up to three times as long to read. A file with a
mistake takes about as long as `--plain`, since it's read again to find the line. A pipe is held in
memory whole, and so are most files with line breaks inside their cells.

## Rarer cases
### A file that was cut short
Such a file may be accepted, since its last row needs no line ending. The report's first line has
the number of works and their agreed value, so comparing it with your own books shows whether works
were lost. **It shows nothing about the scenarios, treaties or policies,** and a cut in those can
change the figures. If sample/scenarios.csv loses its last two bytes, its fire has 32 °C in place of
320. So check the end of each file yourself.

### Ditto marks and stray quotes
A cell in quotes may have several lines, unless it could be the end of one row and the start of
another, as when `"` is used for "as above". That means that its first line has at least as many of
the file's separators as there are columns after it, and its last line at least as many as there are
columns before it. Such a file is refused, even if the cell is a real note. Any other cell of
several lines is accepted, whatever it holds.

**So ditto marks can still hide a row.** That can happen when a row has several of them, whether or
not their columns are neighbors, or when the row leaves off a last, empty cell. Write the values out
in full.

### Separators, blank rows and other columns
If just one of the four separators gives the header every column that the run needs, that's the
file's separator. Otherwise it's guessed from the first rows. A row of nothing but spaces, tabs and
that separator is ignored, even above the header, though line numbers count it. Columns that the run
doesn't use are ignored too, and may share a heading. Repeating one that it uses is refused.

### When two names are the same
A repeated id, scenario name or policy name is refused, and so is a treaty with the same reinsurer,
attachment, limit and share as an earlier one. Numbers are compared by value, so 40 is the same as
40.00. Ids and names, including the policy that a work names, are compared like this:
1. These invisible characters are left out: U+00AD, U+061C, U+200B to U+200F, U+202A to U+202E,
   U+2060, U+2066 to U+2069 and U+FEFF.
2. Each of Unicode's space separators, such as a no-break or thin space, counts as one ordinary
   space. Spaces, tabs and line breaks around a name don't count, and one with nothing left is
   empty.
3. They're then the same if Unicode calls them canonically equivalent, so it doesn't matter whether
   ü was typed as one character or as two.

**Other lookalikes are different names,** such as a Latin and a Cyrillic A, or one space and two.
Case matters too: 1998.12a and 1998.12A are two works. Names are printed as they were written, and a
policy's as the policies file has it.

### Names in the ledger
These names get a ' before them, since a spreadsheet would run or change them:
- A formula, or a plain number that would change, such as `007` or `1E5`.
- Some dates and times, such as `2005-08-22`, `August 2005` or `3 am`, with months in English,
  German, French or Italian.
- The words for true and false in those four languages, in any case.
- A number with ' or ’ between its thousands.
- A number with CHF, Fr., EUR or € before or after it, with or without a space.

**The marking goes no further,** so `INV-0012`, `Vero Beach` and `USD 5` are left as they are. So
are other dates and times, such as `2005-08-22T03:00:00`, `3 p.m.`, `1er mai 2005`, `Jun 3rd, 2005`,
`Monday, 3 May 2005`, and `März 2005` with a combining accent. A spreadsheet may change those.

Two ids never come out the same, so a name that starts with a ' of its own may get another: `WAHR`
becomes `'WAHR`, and `'WAHR` becomes `''WAHR`.

### The ledger and the report in one file
If the ledger would replace the file that the report is going to, as in `--ledger x > x`, the
program exits with 2 and writes neither. It can't see past a pipe, as in `--ledger x | tee x`. To
get both in one file, use `--ledger /dev/stdout`.
