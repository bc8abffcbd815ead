# tastetest

Tests whether a panel's tasters really told recipes apart. For each flavor attribute, it counts how
many rearrangements of each taster's own scores give a difference at least as large as the real one,
and says which differences hold up once you allow for testing many attributes.

    stet build
    tmp/main examples/ketchup.csv

```text
12 tasters, 3 recipes, 8 attributes
Exact: all 2,176,782,336 arrangements were counted.

attribute   current  less sugar  less salt          count        p     adj. count   adj. p  holds up
sweet          5.75        4.50       6.25      2,592,000  0.00120     18,695,196  0.00859  yes
sour           4.50        5.50       5.42      8,939,520  0.00411     61,744,770   0.0284  yes
thick          6.08        5.00       5.75    119,098,368   0.0548    551,245,860    0.254  no
salty          5.42        5.83       5.08    149,105,664   0.0685    551,245,860    0.254  no
aftertaste     3.75        3.58       3.17    415,494,144    0.191  1,084,953,924    0.499  no
spice          4.25        3.67       4.25    428,313,600    0.197  1,084,953,924    0.499  no
tomato         6.00        6.42       6.08  1,169,344,512    0.538  1,513,900,800    0.696  no
bitter         2.33        2.42       2.50  2,078,410,752    0.955  2,078,410,752    0.955  no

Differences that hold up at 0.05, allowing for 8 attributes: 2
```

The strongest attribute comes first, with each recipe's mean score. `count` and `p` are for that
attribute alone, by the F ratio. The adjusted ones allow for all the attributes, by Westfall and
Young's step-down method. A difference holds up if `adj. p` is at most alpha. The example's scores
are made up.

## Input and options
The input is CSV, from a file or standard input. It has a `taster` column, a `recipe` column and a
column for each attribute. Every taster needs one row for every recipe.

```text
taster,recipe,sweet,salty
Ann,old,3,5
Ann,new,6.5,4
```

| Option | What it does |
|-|-|
| `--alpha N` | The accepted chance of reporting any difference that isn't there (0.05) |
| `--exact` | Visits every arrangement, even if there are over ten billion |
| `--samples N` | Estimates from N random arrangements |
| `--seed N` | Chooses those arrangements (1) |
| `--threads N` | Splits the work N ways (one for each core). It never changes a count |

Left to itself, it's exact up to ten billion arrangements, and draws a million samples above that.
An estimate says so, marks each p-value with `~`, and answers `unclear` where another seed might
well change the verdict.

    tmp/main examples/ketchup.csv --samples 100000 --seed 7

It exits with 0 for any answer, 1 for a bad panel, 2 for a bad option or a file that can't be read,
and 3 if the output couldn't be written.

## How it works
Arrangements are numbered in a Gray code (src/arrangement.stet), so a thread can jump to its own
range, and each step swaps two of one taster's score sheets. Exact mode counts a grid of them in
vector lanes (src/grid.stet). It uses floats only after checking that they decide every comparison
as integers would (src/cutoffs.stet), and otherwise walks in integers (src/walk.stet).

| Twelve tasters, on four cores with AVX-512 | Arrangements | Time |
|-|-|-|
| 2 recipes, 500 attributes | 4,096 | 0.02 s |
| 3 recipes, 8 attributes | 2.2 billion | 0.8 s |
| 3 recipes, 30 attributes | 2.2 billion | 3.5 s |
| The same, with scores of four digits | 2.2 billion | 8 s |
| 4 recipes, 30 attributes | a million samples | 0.3 s |

Scores of about eight digits need the integer walk, which is some 80 times slower than the fastest
case. Round them if you can.

## What's proved
- A taster's relabeling uses each of their own sheets exactly once, and a step to the next
  arrangement moves only the two sheets that it reports.
- Given an arrangement's spreads, the integer code counts it once, for just the attributes whose
  real strength it ties or beats, both alone and allowing for the weaker attributes.
- The threads' ranges cover all the numbers, with no gap or overlap.
- Each adjusted count is the step-down maximum, and is never below the attribute's own count. The
  second rests on a check that's made at run time whenever counts are added.
- Given its count, an exact verdict is yes just when the p-value is at most alpha.
- A request for an exact answer never gets sampling, and an estimated p-value is never 0.

## What's only tested
- Totals, spreads and the order of attributes, against a slow textbook model.
- That the numbering meets every arrangement once, and that a jump lands where a walk does.
- That the vector code, which does nearly all exact counting, matches the integer code. At full size
  it's also compared with counts from convolution (test/full_size.py).
- That counts match at any thread count, and that samples are uniform and close to exact answers.
- Reading CSV and options, and the printed report with its labels.
