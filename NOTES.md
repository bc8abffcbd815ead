# Notes

## Open questions about the spec
None.

## Rules that must always hold
1. A taster's scores are never handed to another taster, lost or repeated.
2. A tie counts as at least as extreme, and rounding never decides one.
3. An exact answer has counted every arrangement once, and its p-values are out of that many.
4. I get the same counts with any number of threads, and from the same seed.
5. An estimate is never passed off as exact, and its p-value is never 0.
6. Allowing for multiple comparisons never makes a difference look more convincing.
7. A file with a missing, repeated or unreadable score gets an error, and never an answer.
8. A panel with a score off the scale that I gave never gets an answer.
9. If every score is on the scale, I get just what I'd get without giving it.
10. A pair's counts are those of its two recipes alone. No other recipe's scores ever change them.
11. A difference holds up only after allowing for every attribute and every pair that was compared,
    so `overall p` is never below `adj. p`.
12. A recipe that's called higher really has the higher mean, and one that's called lower has the
    lower.
13. Each figure and verdict in the CSV has the value that the report gives for the same file and
    options, beside its own attribute and recipes.
14. Every row of the CSV has as many cells as the row of titles, whatever is in the names.
15. A file with a taster named `average`, `avg`, `mean`, `median`, `sum` or `total` never gets an
    answer.
16. The warning about too few tasters is never given when some scores could get a yes.

## Other rules that a user would notice
- Names of columns, tasters and recipes ignore case and surrounding spaces. Blank rows are skipped.
- Every column but `taster` and `recipe` is an attribute. Cells are separated by commas, in UTF-8,
  and lines end in LF or CR LF.
- A control character in a name, even a line break, is printed as U+FFFD, and an invisible
  direction mark is left out. That goes for `--csv` too.
- A score may have a sign or an exponent, as in `+.5` or `2e1`.
- A score is an exact decimal with at most nine digits on each side of the point, and is never
  rounded. An attribute is refused if its totals wouldn't fit: the tasters' ranges, counted in the
  largest step that measures them all, may add up to 2^31 divided by the number of recipes.
- The error for an unreadable score suggests totals only if it's a number with over nine decimal
  places. That goes by its value, so `1e-10` has ten, and zeros at the end don't count.
- A score off the scale takes its turn as an unreadable one does: the earliest line, and then the
  leftmost score. The error gives it as written, without surrounding spaces. One with too many
  digits is called unreadable, whatever the scale.
- A summary row takes its turn by line too. Within a line, only the wrong number of cells comes
  before it. The error gives its name as written, without surrounding spaces.
- Names of tasters and recipes are never checked against the scale, even if they're numbers.
- An end of the scale is written as a score is, but may be of any size.
- Each attribute is tested as a whole, by the F ratio of a randomized-block analysis of variance.
  With two recipes that's the two-sided paired test. Only `--control` and `--pairs` say which
  recipes differ.
- Exact mode visits each arrangement, with no shortcut by symmetry. Bounds may settle a group of
  them at once.
- A taster's equal scores still count as different arrangements, so there are always
  (recipes!)^tasters. `--exact` is refused if that's 2^63 or more.
- The number in the warning about too few tasters doesn't depend on `--min` and `--max`.
- An attribute on which no taster saw a difference has a p-value of 1.
- Attributes of equal strength keep the file's order, and get the same adjusted p-value.
- P-values are rounded up to just three significant digits for printing, so 0.09991 is `0.100`.
  Verdicts use the counts.
- An estimated p-value is (count + 1) / (samples + 1). Samples are drawn with replacement.
- An estimate is `unclear` if its adjusted count is within three standard deviations, plus one, of
  alpha times the samples, or exactly on either edge. For pairs, alpha is first divided by their
  number, and isn't cut to nine places.
- A seed repeats its samples for the same file. Reordering the rows may give other samples.
- Every pair draws its samples from the same seed.
- Every pair is checked before any is counted. Problems come in this order: the file's, an unknown
  `--control`, the first pair whose totals wouldn't fit, and too many arrangements for `--exact`.
  A refused pair gets the error that a panel of its two recipes would.
- The error for an unknown `--control` gives the name as typed, without surrounding spaces.
- A mean has two more places than the attribute's finest score, and a half rounds away from zero.
  In a pair's table, only the scores of its two recipes set the places.
- `--threads` is at most 256, which is the runtime's limit.
