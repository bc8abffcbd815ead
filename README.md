# tastetest

tastetest is a command that tells you whether a small panel of tasters really told recipes apart.
For each flavor attribute, it counts how many rearrangements of each taster's own scores give a
difference at least as large as the real one. It then says which differences hold up once you allow
for testing many attributes.

## Preparing the scores
The input is CSV, from a file or standard input. It has a `taster` column, a `recipe` column and a
column for each attribute. Every taster needs one row for every recipe.

```text
taster,recipe,sweet,salty
Ann,old,3,5
Ann,new,6.5,4
Bo,old,4,4
Bo,new,5,6
```

**Leave out any column that isn't a score.** Every column but `taster` and `recipe` counts as an
attribute, so a numeric one such as `batch` is tested too, and may be reported as a difference.

**Leave out a spreadsheet's summary rows,** since one that's counted as a taster can turn a no into
a yes. A row is refused if its taster's whole name is `average`, `avg`, `mean`, `median`, `sum` or
`total`, ignoring case and surrounding spaces. **Any other label goes unnoticed,** such as
`Grand total`. Recipes and attributes may have those names.

**Add up repeat tastings, and don't average them.** Put their totals in one row, with equally many
tastings in every row, and widen `--min` and `--max` to match. For three tastings from 1 to 9,
that's `--min 3 --max 27`. **Rounded averages can change a verdict, and can't be noticed:** rounding
breaks ties, and 4.67 looks like any other score.

**Give the scale with `--min` and `--max`, since without them any number counts as a score,** even
a code for "missing" such as 999, or 44 typed for 4. One such cell can change a verdict. With them,
a score that's off the scale gets an error, and nothing is counted. **A code that's within the scale
is never noticed.**

```text
tastetest: line 2: sweet is 999, above the scale
```

## Testing a panel
From the top of the project, these commands build the program and run it on some made-up scores.

    stet build
    tmp/main examples/ketchup.csv --min 1 --max 9

```text
12 tasters, 3 recipes, 8 attributes
Exact: all 2,176,782,336 arrangements were counted.

attribute   current  less sugar  less salt          count        p     adj. count   adj. p  holds up
sweet          5.75        4.50       6.25      2,592,000  0.00120     18,695,196  0.00859  yes
sour           4.50        5.50       5.42      8,939,520  0.00411     61,744,770   0.0284  yes
thick          6.08        5.00       5.75    119,098,368   0.0548    551,245,860    0.254  no
salty          5.42        5.83       5.08    149,105,664   0.0685    551,245,860    0.254  no
aftertaste     3.75        3.58       3.17    415,494,144    0.191  1,084,953,924    0.499  no
spice          4.25        3.67       4.25    428,313,600    0.197  1,084,953,924    0.499  no
tomato         6.00        6.42       6.08  1,169,344,512    0.538  1,513,900,800    0.696  no
bitter         2.33        2.42       2.50  2,078,410,752    0.955  2,078,410,752    0.955  no

Differences that hold up at 0.05, allowing for 8 attributes: 2
```

The strongest attribute comes first, with each recipe's mean score. `count` is how many arrangements
tie or beat its real difference, going by the F ratio, and `p` is their share of all the
arrangements. The adjusted figures allow for all the attributes, by Westfall and Young's step-down
method. A difference holds up if `adj. p` is at most *alpha*, which is the chance that you accept of
reporting any difference that isn't there. Here the recipes differ in `sweet` and `sour`.

**A "no" doesn't show that the recipes are alike.** The difference may just be too small for these
tasters to show. If an exact report has too few tasters for any scores to get a yes, its last line
says so. At 0.05, a whole panel needs 6 for two recipes, 3 for three, and 2 for more. Comparing
several pairs takes over 6. Estimates and `--csv` don't get that line.

## Which recipes differ
`--control NAME` compares each other recipe against one, and `--pairs` compares every two.

    tmp/main examples/ketchup.csv --control current --min 1 --max 9

```text
12 tasters, 3 recipes, 8 attributes, 2 pairs
Exact: all 4,096 arrangements were counted for each pair.

less sugar against current
attribute   current  less sugar  difference  count       p  adj. count  adj. p  overall p  holds up
sour           4.50        5.50       +1.00     72  0.0176         298  0.0728      0.146  no
thick          6.08        5.00       -1.08     64  0.0157         490   0.120      0.240  no
sweet          5.75        4.50       -1.25    160  0.0391         506   0.124      0.248  no
spice          4.25        3.67       -0.58    800   0.196       2,044   0.500      0.999  no
salty          5.42        5.83       +0.42  1,280   0.313       2,588   0.632       1.00  no
tomato         6.00        6.42       +0.42  1,744   0.426       2,924   0.714       1.00  no
aftertaste     3.75        3.58       -0.17  3,264   0.797       3,680   0.899       1.00  no
bitter         2.33        2.42       +0.08  4,096    1.00       4,096    1.00       1.00  no

less salt against current
attribute   current  less salt  difference  count        p  adj. count  adj. p  overall p  holds up
sour           4.50       5.42       +0.92     32  0.00782         104  0.0254     0.0508  no
aftertaste     3.75       3.17       -0.58    384   0.0938       1,120   0.274      0.547  no
sweet          5.75       6.25       +0.50  1,088    0.266       2,958   0.723       1.00  no
salty          5.42       5.08       -0.33  1,184    0.290       2,958   0.723       1.00  no
thick          6.08       5.75       -0.33  2,504    0.612       3,708   0.906       1.00  no
bitter         2.33       2.50       +0.17  3,264    0.797       3,976   0.971       1.00  no
tomato         6.00       6.08       +0.08  4,096     1.00       4,096    1.00       1.00  no
spice          4.25       4.25        0.00  4,096     1.00       4,096    1.00       1.00  no

Differences that hold up at 0.05, allowing for 8 attributes and 2 pairs: 0
```

Each pair is tested as a panel of only its two recipes would be. `difference` is the second mean
minus the first. `overall p` is `adj. p` times the number of pairs, and at most 1. A difference
holds up if that's at most alpha, and is then listed below the tables, as in
`less salt against current: sour higher, salty lower`.

**The whole panel and its pairs can get different verdicts,** since they're different tests. Here
`sweet` and `sour` hold up for the whole panel, but for neither pair. The reverse can happen too.

## Estimates for larger panels
Unless you choose otherwise, the program counts exactly up to ten billion arrangements, and above
that it estimates from a million random ones. An estimate says so, marks each p-value with `~`, and
answers `unclear` where another seed might well change the verdict. You can also ask for one.

    tmp/main examples/ketchup.csv --samples 100000 --seed 7

With `--control` or `--pairs`, all of that and the limits on size apply to each pair, so 12 tasters
with 6 recipes get an exact answer.

## For a spreadsheet
`--csv` prints just the table, with each figure as a bare number.

    tmp/main examples/ketchup.csv --csv --min 1 --max 9

```text
attribute,current,less sugar,less salt,count,p,adj. count,adj. p,holds up
sweet,5.75,4.50,6.25,2592000,0.00120,18695196,0.00859,yes
sour,4.50,5.50,5.42,8939520,0.00411,61744770,0.0284,yes
thick,6.08,5.00,5.75,119098368,0.0548,551245860,0.254,no
salty,5.42,5.83,5.08,149105664,0.0685,551245860,0.254,no
aftertaste,3.75,3.58,3.17,415494144,0.191,1084953924,0.499,no
spice,4.25,3.67,4.25,428313600,0.197,1084953924,0.499,no
tomato,6.00,6.42,6.08,1169344512,0.538,1513900800,0.696,no
bitter,2.33,2.42,2.50,2078410752,0.955,2078410752,0.955,no
```

With `--control` or `--pairs`, all the pairs share one table. It starts with `first recipe`, which
is the one after "against", and `second recipe`. Their means are `first mean` and `second mean`.

**An estimate has one more column,** `method`, which comes last and says `estimate` in every row,
since its p-values have no `~`. A table without that column is exact.

Names are spelled as in the report, so a spreadsheet may run one that starts with `=`, `+`, `-` or
`@` as a formula. If you have such names, import them as text.

## Options and exit codes
The defaults are in parentheses.

| Option | What it does |
|-|-|
| `--min N` | The lowest allowed score, for every attribute |
| `--max N` | The highest allowed score, for every attribute |
| `--control NAME` | Compares each other recipe against NAME, which ignores case and surrounding spaces |
| `--pairs` | Compares every two recipes. It can't be used with `--control` |
| `--csv` | Prints just the table, as CSV |
| `--alpha N` | The accepted chance of reporting any difference that isn't there (0.05) |
| `--exact` | Visits every arrangement, even if there are over ten billion |
| `--samples N` | Estimates from N random arrangements |
| `--seed N` | Chooses those arrangements (1) |
| `--threads N` | Splits the work up to N ways (16 for each core). It never changes a count |

Either end of the scale may be given alone, and `--min` has to be below `--max`. Each is a decimal
with up to nine places, and may be negative, as in `--min -3`. The ends are on the scale and values
are compared exactly, so `--max 9` allows 9.0 and refuses 9.000000001.

The program exits with 0 for any answer, 1 for a bad panel, 2 for a bad option, an unknown control
or a file that can't be read, and 3 if the report couldn't be written. A closed pipe ends it
quietly, with 141. If any pair is refused, no report is printed.

## How long it takes
| On four cores with AVX-512 | Arrangements | Time | Memory |
|-|-|-|-|
| 12 tasters, 3 recipes, 40 attributes, 1 to 9 | 2.2 billion | 0.25 s | 7 MB |
| The same, 0 to 15 or 0 to 100 in tenths | 2.2 billion | 0.7 s | 9 MB |
| 12 tasters, 6 recipes, 40 attributes | ten million samples | 0.14 s | 3 MB |
| 120 tasters, 5 recipes, 20 attributes | two million samples | 0.10 s | 3 MB |

`python3 bench/week.py tmp/main` times those panels. On a busy shared machine they take up to 1.7
times as long, and without AVX-512 two or three times.

**Some panels are far slower, and a long count prints nothing until it ends.**
- One taster's arrangements are counted one at a time. With 8 attributes, 12 recipes take 15 s, and
  13 recipes take minutes.
- Each pair is a count of its own. `--pairs` on 33 tasters, 8 recipes and 40 attributes took 34 s in
  one trial, and 79 s in another.
- If one row is 999999 throughout, floats can't tell the strengths apart. The first panel above then
  takes about a minute, and the time grows with the square of the number of attributes. With
  `--max 9` it's refused at once.

## What's proved
`stet prove` proves the statements in this section. **Most counts aren't proved:** just those of an
exact answer with one taster or under 1,000 arrangements are. Nothing here rules out a crash, and
[What's only tested](#whats-only-tested) lists the other gaps. A *sheet* is one taster's scores for
one recipe.

### Reading a panel
These start from the rows that the file has been split into.

- **A row that's missing, repeated or unreadable never gets an answer.** A panel has just the rows
  that were read, and each score is the number written in its own column.
- **A file with a taster by one of the six summary names never gets an answer.**
- **A panel with a score off the scale is never counted, and gets no report.** That's the scale as
  it was read from the options. A score that's on it is read just as it would be without one.
- **The checks after that refuse a panel only if it lacks the control, or is too large:** its totals
  (or a pair's) wouldn't fit, or `--exact` would need 2^63 arrangements or more. Each of those
  checks is proved by itself.

### Counting
- **Up to ten billion arrangements get an exact answer,** unless you ask for samples. `--exact`
  never gets an estimate.
- **The pass that finds the adjusted counts visits every arrangement or sample once,** at any thread
  count. An exact answer's p-values are out of all (recipes!)^tasters arrangements, which is the
  number above the table.
- **Counting starts from the panel's own scores,** unrounded, with the attributes in order of
  strength.
- **A pair is counted as a panel of just its two recipes,** in which each taster has their own
  sheets. No other recipe's scores are in it.
- **A small panel's exact counts are right.** They're just how many arrangements tie or beat the
  real difference, and no sheet is lost, repeated or handed to another taster.

### The report
These are proved of each verdict, table or line at the point where it's made.

- **Each attribute's counts, p-values and verdict are beside its name,** and below their titles.
- **Allowing for more comparisons never makes a difference look more convincing,** in that
  `overall p` is never below `adj. p`, which is never below a stronger attribute's.
- **P-values are rounded up to three significant digits.**
- **An exact verdict is yes just when the unrounded `adj. p` is at most alpha,** or for a pair,
  `overall p`. An estimate's verdict follows the same rule, unless it's `unclear`.
- **An estimate is `unclear` just when its adjusted count is within three standard deviations, plus
  one,** of what a true p-value of alpha would give. For a pair, alpha is first divided by the
  number of pairs, with no rounding. A count on either edge is within that band.
- **The warning about too few tasters is given just when an exact count of (recipes!) would get a
  no.** That's the count when the tasters all agree.
- **A recipe that's called higher has the higher mean,** and one that's called lower has the lower.
- **An estimate says so** above the table and on each p-value, or with `--csv` in each row. Its
  p-values are never 0.
- **The CSV has each table's figures and verdicts,** row by row. A figure has just the digits, point
  and minus sign that it has in the report.
- **Every row of the CSV has as many cells as its titles,** whatever commas and quotes are in the
  names.

### Ties in the faster code
Larger panels and estimates use faster code, which compares rounded numbers, and uses exact integers
where those are too close to call. Several of its steps are proved never to drop a tie or to count a
near miss, **provided that rounding stays within set limits.** Their claims are in src/, in cutoffs,
keys, lines, tile, recheck, doubts, coarse, boxes, alone and batches.

## What's checked on every run
A failure of one of these ends the program, with no answer.
- An adjusted count is never below the attribute's own, and no p-value is 0 or above 1.
- Two recipes with equal means never get a yes as a pair. `--csv` skips this check.
- In an exact answer from the faster code, both passes agree on the weakest attribute, and every
  count is a multiple of (recipes!), as true ones are.

## What's only tested
`stet test --thorough --scripts` runs all the tests. The scripts are too slow without `--thorough`.

### Counting
- **The counts of larger panels and of estimates are only tested.** That includes that they match at
  any thread count, that each sheet stays with its taster, and that rounding never decides a tie.
  The faster code is compared with plain integer code, and so is the separate pass that finds an
  exact answer's `count` column.
- The faster code's rounding is compared with exact values, to see that it stays within the limits
  that the proofs assume. The code that joins the proved steps is only tested too.
- The built program's exact counts are compared with an independent calculation, for every size of
  panel with up to ten recipes and ten billion arrangements (test/shapes.py, test/full_size.py).
- Strengths rank attributes as the F ratio of a slow textbook model does, and the order of the
  tasters doesn't change an exact count.
- Samples are uniform, repeat with their seed, and are close to exact answers.

### Reading a panel
- The file is split into the right rows, blank ones are skipped, and no column is left out.
- A good file is accepted. No other name is taken for a summary row, and the command refuses nothing
  beyond the checks above.
- The right one of a file's problems is reported, in the right words.
- The options are read correctly, including the scale from `--min` and `--max`. A scale changes
  nothing in the answer when every score is on it.
- `--control` and `--pairs` each get their own list of pairs, in the right order.

### The report
- **Each verdict, table and line reaches the output unchanged.** For pairs, no row is lost, every
  yes that's earned is given, and each table is below its own title, with the right `overall p`.
- The means and differences are right, and so are the names above the means.
- A p-value's digits are written correctly. So are the first and last lines, and the spacing.
- The lines that say "higher" and "lower" list just the yes rows.
- No scores get a count below (recipes!). The warning about too few tasters gives the right number,
  and counts a pair as two recipes.
- The CSV spells names as the report does, and has a pair's figures below the right titles. A line
  break in a name can't split a row, and no cell is quoted that doesn't need it.

## How it works
The modules are in src/, and main.stet takes a run through three steps.

1. panel.stet reads the file, by the rules in score.stet and scale.stet.
2. analysis.stet tests the whole panel or each pair, as scope.stet lists them. It turns the scores
   into small integers (study.stet), counts (method.stet) and gives verdicts (findings.stet).
3. tables.stet puts the results in rows. report.stet writes them as text, and spreadsheet.stet
   writes them as CSV.

Arrangements are numbered in a Gray code (src/arrangement.stet), so a thread can jump to its own
range, and each step swaps two of one taster's score sheets. src/walk.stet and src/sampling.stet
count them one at a time, in integers. The rest gets the same counts faster:

- **Adjusted counts.** src/grid.stet visits every arrangement, one in each vector lane, in lines of
  a few hundred. Bounds settle many comparisons for a whole line (src/lines.stet). The others use
  16-bit keys (src/tile.stet), with floats and then integers where those are too close to call
  (src/doubts.stet). Coarse scales use exact tables in place of keys (src/coarse.stet).
- **Each attribute's own count.** src/alone.stet pairs every arrangement of half the tasters with
  every one of the rest. Equal totals are compared once, and pairs that are far from the real
  strength are settled in groups.
- **Estimates.** src/batches.stet draws and counts 64 samples at a time.

src/numbering.stet and src/extremes.stet define what the claims mean by an arrangement and by "tie
or beat", and src/proofs/ has most of the lemmas. Each module's tests are beside it, src/command/
has the tests of the whole command by topic, and src/model.tests is the textbook model.
