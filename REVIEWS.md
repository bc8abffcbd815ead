# Reviews

## 2027-01-08, at 721df80
I found one small bug, and no wrong count or panic.

### What I tried
- About 2,900 exact panels against my own brute force, at 1 to 256 threads. A third were run as
  pairs, and at least 15 had 12 tasters and 3 recipes. They had up to 300 attributes, with ties,
  near ties, copied columns, "missing" codes and totals near the limit. Every figure and verdict
  matched.
- About 900 estimates, with up to 700 tasters and 65 recipes, across thread counts, and the smaller
  ones against the integer sampler. 300 seeds scattered around the exact counts as they should.
- The CSV against the report, and the "higher" and "lower" lines, for 1,000 runs on pairs with odd
  names and shuffled rows.
- Odd numbers, quotes, line ends and options; a file given twice, cut short, through a link and
  through a pipe; the program's own output as input; a full disk; and the largest exact sizes.

### Bugs
1. **An estimate on the very edge of `unclear` gets a yes.** It's rare, and off by just one hit.
   - Input: `tmp/main examples/ketchup.csv --samples 1216 --seed 11`
   - Right answer: `sour` is `unclear`. NOTES.md says that of an adjusted count within three
     standard deviations, plus one, of alpha times the samples. That's 60.8 ± (3 × 7.6 + 1), or
     exactly 37 to 84.6, and its count is 37. So one difference holds up, and one is too close to
     call.
   - What it did: `sour` got `yes`, two differences held up, and nothing was too close to call.

### For the owner to decide
Most of these are deliberate, or are gaps that README.md or NOTES.md names. Each could hurt a user.

1. **Should a whole panel say when it has too few tasters?** If five tasters all give `old` 1 and
   `new` 9, the answer is a plain "no", though no scores could get a yes. Only the report on pairs
   warns of that, and `--csv` never does.
2. **Should there be a way to leave a column out?** Add a `batch` column to the ketchup example,
   with 1, 2 and 3 for the three recipes. Even with `--min 1 --max 9` it's the strongest attribute,
   and 3 differences hold up in place of 2.
3. **Should a file with no last line end get a warning?** One cut off inside its last score is
   answered, with `12.5` read as `1`.
4. **Should `--csv` guard names that look like formulas?** NOTES.md already asks. An ordinary recipe
   name such as `-10% salt` is written bare, as is `=1+1`.
5. **Should a long count say so before it starts?** These print nothing until they end. They're on
   four cores, with random scores from 1 to 9. README.md warns of one taster, but gives only 15 s.

   | Tasters | Recipes | Attributes | Also | Time |
   |-|-|-|-|-|
   | 12 | 3 | 40 | for comparison | 2 s |
   | 1 | 13 | 8 | every p-value is 1, as it must be | 386 s |
   | 2 | 8 | 40 | fewer arrangements than the first row | 26 s |
   | 2 | 8 | 40 | one sheet is 999 throughout | 95 s |
   | 33 | 8 | 40 | `--pairs`. With 34 tasters it's an estimate, in 1 s | 79 s |

6. **A "missing" code still counts unless the scale is given,** as you decided. 999 for `sweet` on
   line 2 of the ketchup example turns its yes into a no.
7. **Should a p-value that rounds up to a power of ten keep three digits?** NOTES.md says three, but
   no hits in a million samples print as `~0.000001000`, and a test expects `1.000`. The values are
   right.

### What the claims permit
I made these eight slips together in a copy, and all 360 claims still proved. None is in the
program. I didn't run the tests on that copy.
- `run` strips each `~` from the finished report.
- `titled_table` strips each `~`, and prints `adj. p` as `overall p`.
- `findings_of` drops each of a pair's rows that has a yes.
- `pairs.list` refuses any panel with over five recipes.
- `run` refuses every `--exact` for a whole panel.
- `row_of` gives every attribute the first one's means.
- `Grid.count_tile` gives the counter the first tile's position for every tile.
- `spelled` cuts each name in the CSV to one byte.

## 2027-01-08, a second review, at 3acccd5
I looked where the first review didn't, and found no new bug. Its one bug is still there.

### What I tried
- A build without AVX-512, which is the code that most laptops run, beside the usual one. Both
  matched my own brute force on about 550 exact panels, and each other on 91 full-size ones. The 550
  had up to 2,000 attributes, including 253 to 257, with ranks, ticks of 0 or 1, mirrored columns,
  and flavors that only one or two tasters noticed. `STET_CORES` ran from 1 to 16.
- About 600 short estimates with 257 to 20,000 tasters, in both builds, against the integer sampler.
- `--exact` on ten panels with 13 billion to 1.1 trillion arrangements and two attributes, against
  counts that I worked out another way. All matched.
- 8,000 panels whose recipes don't really differ. About 4% got a yes at alpha 0.05, whether run as
  a whole, with `--pairs`, with `--control` or as an estimate.
- Spreadsheets' exports (a byte-order mark, UTF-16, semicolons, wrapped titles), accents and dashes
  in `--control`, the ends of the ranges of `--alpha` and `--seed`, huge ends of the scale, closed
  input and output, and a file replaced during a count.

### For the owner to decide
The program follows its rules in each of these, but the first two give a yes that the tasters'
scores don't support, with no warning.

1. **Should README.md say to add up repeat tastings, and not to average them?** Repeated rows are
   refused, so a user may well average them. Thirds must then be rounded, and one error even says
   "round them". That breaks ties. Here are eight tasters' sums of three tastings:
   - `old` is 14, 14, 16, 16, 16, 13, 12, 13, and `new` is 15, 14, 18, 20, 14, 15, 20, 17.
   - As sums, the count is 20 of 256, p is 0.0782, and the answer is **no**.
   - Divided by 3, to 1, 2, 4 or 7 places, the count is 12, p is 0.0469, and the answer is **yes**.

   Of 2,000 such panels with 12 tasters, rounding to two places changed 77 verdicts, all from no to
   yes.
2. **Should a spreadsheet's summary rows be noticed?** Add three rows to the ketchup example, with
   the taster `Average` and each recipe's means to two places. With
   `--control current --min 1 --max 9` it now says `less salt against current: sour higher`, since
   `overall p` goes from 0.0508 to 0.0176. The first line does say "13 tasters", but `--csv` drops
   that line.
3. **Should an option that's given twice be refused?** The last one wins without a word. So
   `--control current --control "less salt"` never compares `less sugar` with `current`, and
   `--max 9 --max 999` lets 999 through.
4. **More for the first review's point 5, on long counts.** A panel that mixes the kinds of
   attribute above with fine scales can be slow, even with no "missing" code. With 40 attributes,
   one of 33 tasters and 2 recipes took 32 s, and one of 7 tasters and 4 recipes took 24 s. Random
   scores in tenths take 3 s and 6 s. I didn't find a small panel that shows it.
