# Notes

## Open questions about the spec
- **Must exact mode really visit each arrangement?** We take the spec at its word, so each has its
  own place in a thread's range, though bounds settle many comparisons for a group of them at once,
  and an attribute's own count comes from a second pass that compares equal totals only once.
  Renaming the recipes for all tasters at once never changes a strength, so visiting one arrangement
  in every (recipes!) would give the same counts, about six times as fast for three recipes. We
  don't.
- **What is "a difference" among three or more recipes?** We test each attribute as a whole, by the
  F ratio of a randomized-block analysis of variance. With two recipes that's the two-sided paired
  test. It doesn't say which pair of recipes differs.
- **Which allowance for multiple comparisons?** We use Westfall and Young's step-down max-T, since
  it comes from the same rearrangements and gains power when attributes are related.
- **May a taster skip a recipe, or score it twice?** We refuse such a panel, and don't guess.
- **Where do "larger problems" begin?** Above ten billion arrangements, so that twelve tasters with
  three recipes are counted exactly.
- **Should a score that's far off the scale be refused?** A code for "missing", such as 999, is
  counted as a real score, since the file doesn't give its scale. That can change the verdicts with
  no warning, and a very large one makes the run slow. An option could give the scale's two ends.
- **Should very fine scores be accepted?** Twelve tasters' averages, written as 3.333333333, are
  refused because their totals wouldn't fit. We ask the user to round them, which can change a tie.
  Accepting them would need wider, slower integers.

## Rules that must always hold
1. A taster's scores are never handed to another taster, lost or repeated.
2. A tie counts as at least as extreme, and rounding never decides one.
3. An exact answer has counted every arrangement once, and its p-values are out of that many.
4. I get the same counts with any number of threads, and from the same seed.
5. An estimate is never passed off as exact, and its p-value is never 0.
6. Allowing for multiple comparisons never makes a difference look more convincing.
7. A file with a missing, repeated or unreadable score gets an error, and never an answer.

## Other rules that a user would notice
- Names of columns, tasters and recipes ignore case and surrounding spaces. Blank rows are skipped.
- Every column but `taster` and `recipe` is an attribute. Cells are separated by commas, in UTF-8,
  and lines end in LF or CR LF.
- A control character in a name, even a line break, is printed as U+FFFD.
- A score may have a sign or an exponent, as in `+.5` or `2e1`.
- A score is an exact decimal with at most nine digits on each side of the point, and is never
  rounded. An attribute is refused if its totals wouldn't fit: the tasters' ranges, counted in the
  largest step that measures them all, may add up to 2^31 divided by the number of recipes.
- A taster's equal scores still count as different arrangements, so there are always
  (recipes!)^tasters. `--exact` is refused if that's 2^63 or more.
- An attribute on which no taster saw a difference has a p-value of 1.
- Attributes of equal strength keep the file's order, and get the same adjusted p-value.
- P-values are rounded up to three digits for printing. Verdicts use the counts.
- An estimated p-value is (count + 1) / (samples + 1). Samples are drawn with replacement.
- An estimate is `unclear` if its adjusted count is within three standard deviations, plus one, of
  alpha times the samples.
- A seed repeats its samples for the same file. Reordering the rows may give other samples.
- `--threads` is at most 256, which is the runtime's limit.
