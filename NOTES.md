# Notes

## Open questions about the spec
None.

## Rules that must always hold
1. A taster's scores are never handed to another taster, lost or repeated.
2. A tie counts as at least as extreme, and rounding never decides one.
3. An exact answer has counted every arrangement once, and its p-values are out of that many.
4. I get the same counts with any number of threads, and from the same seed.
5. An estimate is never passed off as exact, and its p-value is never 0.
6. A difference holds up only after allowing for every attribute and every pair that was compared.
   That never makes it look more convincing, so `overall p` is never below `adj. p`.
7. A file gets an error, and never an answer, if a score is missing, repeated, unreadable or off the
   scale that I gave, or if a taster is named `average`, `avg`, `mean`, `median`, `sum` or `total`.
8. If every score is on the scale, I get just what I'd get without giving it.
9. A pair's counts are those of its two recipes alone. No other recipe's scores ever change them.
10. A recipe that's called higher really has the higher mean, and one that's called lower has the
    lower.
11. Each figure and verdict in the CSV has the value that the report gives for the same file and
    options, beside its own attribute and recipes. Every row has as many cells as the row of titles,
    whatever is in the names.
12. The warning about too few tasters is never given when some scores could get a yes.

## Other rules that a user would notice
These are the ones that neither SPEC.md nor README.md gives.

### Input
- The file is in UTF-8, with commas between cells. Lines end in LF or CR LF, and blank rows are
  skipped.
- Names of columns, tasters and recipes ignore case and surrounding spaces. A name is never checked
  against the scale, even if it's a number.
- A score is an exact decimal with at most nine digits on each side of the point. It may have a sign
  or an exponent, as in `+.5` or `2e1`. An end of the scale is written the same way, but may be of
  any size.
- An attribute's totals fit if the tasters' ranges, counted in the largest step that measures them
  all, add up to no more than 2^31 divided by the number of recipes.
- `--threads` is at most 256, which is the runtime's limit.

### Errors
- Only the first problem is reported, in this order: the file's, an unknown `--control`, totals that
  wouldn't fit, and too many arrangements for `--exact`. The file's earliest bad line comes first.
  Within a line, the wrong number of cells comes first, then a summary row, then a blank name, and
  then the leftmost score that's unreadable or off the scale.
- Every pair is checked before any is counted. The first that's refused gets the error that a panel
  of its two recipes would.
- A score with too many digits is called unreadable, whatever the scale. Its error suggests totals
  only if it's a number with over nine decimal places. That goes by its value, so `1e-10` has ten,
  and zeros at the end don't count.
- An error gives a score, a summary row's name or an unknown `--control` as it was written, without
  surrounding spaces.

### Counting
- The F ratio is that of a randomized-block analysis of variance. With two recipes, that's the
  two-sided paired test.
- A taster's equal scores still count as different arrangements, and exact mode takes no shortcut by
  symmetry.
- An attribute on which no taster saw a difference has a p-value of 1.
- An estimated p-value is (count + 1) / (samples + 1). Samples are drawn with replacement.
- A seed repeats its samples for the same file, and every pair draws from that same seed. Reordering
  the rows may give other samples.

### The report
- Attributes of equal strength keep the file's order, and get the same adjusted p-value.
- A mean has two more places than the attribute's finest score, and a half rounds away from zero.
  In a pair's table, only the scores of its two recipes set the places.
- A control character in a name, even a line break, is printed as U+FFFD, and an invisible
  direction mark is left out. That goes for `--csv` too.
- The number in the warning about too few tasters doesn't depend on `--min` and `--max`.
