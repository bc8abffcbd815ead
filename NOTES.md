# Notes

## Open questions about the spec
- **What is "a difference" among three or more recipes?** We test each attribute as a whole, by the
  F ratio of a randomized-block analysis of variance. With two recipes that's the two-sided paired
  test. It doesn't say which pair of recipes differs.
- **Which allowance for multiple comparisons?** We use Westfall and Young's step-down max-T, since
  it comes from the same rearrangements and gains power when attributes are related.
- **May a taster skip a recipe, or score it twice?** We refuse such a panel, and don't guess.
- **Where do "larger problems" begin?** Above ten billion arrangements, so that twelve tasters with
  three recipes are counted exactly.

## Rules that must always hold
1. A taster's scores are never handed to another taster, lost or repeated.
2. A tie counts as at least as extreme, and rounding never decides one.
3. An exact answer has counted every arrangement once.
4. I get the same counts with any number of threads, and from the same seed.
5. An estimate is never passed off as exact, and its p-value is never 0.
6. Allowing for multiple comparisons never makes a difference look more convincing.
7. A file with a missing, repeated or unreadable score gets an error, and never an answer.
