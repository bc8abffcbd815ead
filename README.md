# tastetest

Tests whether a panel's tasters really told recipes apart. For each flavor attribute, it counts how
many rearrangements of each taster's own scores give a difference at least as large as the real one,
and says which differences hold up once you allow for testing many attributes.

    stet build
    tmp/main examples/ketchup.csv

```text
12 tasters, 3 recipes, 8 attributes
Exact: all 2,176,782,336 arrangements were counted.

attribute   current  less sugar  less salt          count        p     adj. count   adj. p  holds up
sweet          5.75        4.50       6.25      2,592,000  0.00120     18,695,196  0.00859  yes
sour           4.50        5.50       5.42      8,939,520  0.00411     61,744,770   0.0284  yes
thick          6.08        5.00       5.75    119,098,368   0.0548    551,245,860    0.254  no
salty          5.42        5.83       5.08    149,105,664   0.0685    551,245,860    0.254  no
aftertaste     3.75        3.58       3.17    415,494,144    0.191  1,084,953,924    0.499  no
spice          4.25        3.67       4.25    428,313,600    0.197  1,084,953,924    0.499  no
tomato         6.00        6.42       6.08  1,169,344,512    0.538  1,513,900,800    0.696  no
bitter         2.33        2.42       2.50  2,078,410,752    0.955  2,078,410,752    0.955  no

Differences that hold up at 0.05, allowing for 8 attributes: 2
```

The strongest attribute comes first, with each recipe's mean score. `count` and `p` are for that
attribute alone, by the F ratio. The adjusted ones allow for all the attributes, by Westfall and
Young's step-down method. A difference holds up if `adj. p` is at most alpha. The example's scores
are made up.

## Input and options
The input is CSV, from a file or standard input. It has a `taster` column, a `recipe` column and a
column for each attribute. Every taster needs one row for every recipe.

```text
taster,recipe,sweet,salty
Ann,old,3,5
Ann,new,6.5,4
```

| Option | What it does |
|-|-|
| `--alpha N` | The accepted chance of reporting any difference that isn't there (0.05) |
| `--exact` | Visits every arrangement, even if there are over ten billion |
| `--samples N` | Estimates from N random arrangements |
| `--seed N` | Chooses those arrangements (1) |
| `--threads N` | Splits the work up to N ways (16 for each core). It never changes a count |

Left to itself, it's exact up to ten billion arrangements, and draws a million samples above that.
An estimate says so, marks each p-value with `~`, and answers `unclear` where another seed might
well change the verdict.

    tmp/main examples/ketchup.csv --samples 100000 --seed 7

It exits with 0 for any answer, 1 for a bad panel, 2 for a bad option or a file that can't be read,
and 3 if the output couldn't be written.

## How it works
Arrangements are numbered in a Gray code (src/arrangement.stet), so a thread can jump to its own
range, and each step swaps two of one taster's score sheets. src/walk.stet and src/sampling.stet
count them one at a time, in integers. The rest gets the same counts faster:

- **Adjusted counts.** src/grid.stet visits every arrangement, one in each vector lane, in lines of
  a few hundred. Bounds settle many comparisons for a whole line (src/lines.stet). The others use
  16-bit keys (src/tile.stet), with floats and then integers where those are too close to call
  (src/doubts.stet). Coarse scales use exact tables in place of keys (src/coarse.stet).
- **Each attribute's own count.** src/alone.stet pairs every arrangement of half the tasters with
  every one of the rest. Equal totals are compared once, and pairs that are far from the real
  strength are settled in groups.
- **Estimates.** src/batches.stet draws and counts 64 samples at a time.

| On four cores with AVX-512 | Arrangements | Time | Memory |
|-|-|-|-|
| 12 tasters, 3 recipes, 40 attributes, 1 to 9 | 2.2 billion | 0.25 s | 7 MB |
| The same, 0 to 15 or 0 to 100 in tenths | 2.2 billion | 0.7 s | 9 MB |
| 12 tasters, 6 recipes, 40 attributes | ten million samples | 0.14 s | 3 MB |
| 120 tasters, 5 recipes, 20 attributes | two million samples | 0.10 s | 3 MB |

`python3 bench/week.py tmp/main` times those panels. On a busy shared machine they take up to 1.7
times as long, and without AVX-512 two or three times.

## What's proved
- A taster's relabeling uses each of their own sheets exactly once, and a step to the next
  arrangement moves only the two sheets that it reports.
- Given an arrangement's spreads, the integer code counts it once, for just the attributes whose
  real strength it ties or beats, both alone and allowing for the weaker attributes. That code does
  little of the counting now, but the vector code is tested against it.
- The threads' ranges cover all the numbers that are handed out, with no gap or overlap. In the grid
  those are bands of arrangements, and that the bands have every arrangement is only tested.
- Each adjusted count is the step-down maximum, and is never below the attribute's own count. The
  second rests on a check that's made at run time whenever counts are added.
- Given its count, an exact verdict is yes just when the p-value is at most alpha.
- A request for an exact answer never gets sampling, and an estimated p-value is never 0.

## What's only tested
- Totals, spreads and the order of attributes, against a slow textbook model.
- That the numbering meets every arrangement once, and that a jump lands where a walk does.
- That the vector code, which does nearly all counting and sampling, matches the integer code. That
  includes its bounds and its allowances for rounding. At full size, exact counts are also compared
  with counts from convolution (test/full_size.py).
- That counts match at any thread count, and that samples are uniform and close to exact answers.
- Reading CSV and options, and the printed report with its labels.
