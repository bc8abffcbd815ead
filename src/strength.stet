// The test statistic. It's a ratio of two integers, so ties are exact.

// The sum of the squared differences between every two of some numbers, such as recipes' totals.
pub type Spread = Int where it >= 0

// How strongly an attribute tells the recipes apart: the spread of the recipes' totals, over the
// sum of the spreads within each taster. Rearranging changes only the first. The ratio doesn't
// depend on the attribute's units, and ranks attributes just as the F ratio does.
pub data Strength { spread: Spread, divisor: Divisor }
pub type Divisor = Int where it >= 1

// Is this at least as extreme as the other? A tie is.
pub fn Strength.reaches(self, other: Strength) -> Bool {
  claim result == is_at_least(self, other)

  i128(@spread) * other.divisor >= i128(other.spread) * @divisor
}

pub spec fn is_at_least(a: Strength, b: Strength) -> Bool {
  a.spread * b.divisor >= b.spread * a.divisor
}

// Takes one pass over the numbers, and not one over every pair.
pub fn spread_of(numbers: [Int]) -> Spread {
  claim result == exact_spread(numbers)

  sum = numbers.sum()
  numbers.size * numbers.sum(number => number * number) - sum * sum
}

pub spec fn exact_spread(numbers: [Int]) -> Int {
  numbers.size * numbers.sum(number => number * number) - numbers.sum() * numbers.sum()
}

pub proof fn is_transitive(a: Strength, b: Strength, c: Strength) {
  claim if is_at_least(a, b) and is_at_least(b, c) { is_at_least(a, c) }
}
