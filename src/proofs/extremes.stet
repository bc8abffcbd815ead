part of extremes

pub proof fn total_fits(
  study: Study,
  from: Int,
  to: Int,
  number: Int,
  recipe: Int,
  attribute: Int,
) {
  require 0 <= from <= to <= study.taster_count, number >= 0
  require 0 <= recipe < study.recipe_count, 0 <= attribute < study.attributes.size
  decreases to - from

  spec ranges = study.ranges[attribute]
  claim 0 <= total_at(study, from, to, number, recipe, attribute) <= ranges[..to].sum()
  claim ranges[..to].sum() <= study.attributes[attribute].reach <= 1 << 30

  prove every t in 0..study.taster_count { 0 <= study.point(t, 0, attribute) <= ranges[t] }
  if from < to { total_fits(study, from, to - 1, number, recipe, attribute) }
}

// The totals of two groups of tasters simply add.
pub proof fn total_splits(
  study: Study,
  from: Int,
  middle: Int,
  to: Int,
  number: Int,
  r: Int,
  a: Int,
) {
  require from <= middle, from <= to, number >= 0, 0 <= r < study.recipe_count
  decreases to - from

  spec size = numbering.total(middle - from, study.recipe_count)
  claim total_at(study, from, to, number, r, a)
    == total_at(study, from, min(middle, to), numbering.reflected(number, size), r, a)
      + total_at(study, middle, to, number / size, r, a)

  if from < to {
    numbering.splits(number, middle - from, to - 1 - from, study.recipe_count)
    total_splits(study, from, middle, to - 1, number, r, a)
  }
}

// No arrangement gains or loses a point.
pub proof fn sum_is_fixed(study: Study, tasters: Int, number: Int, a: Int) {
  require number >= 0, tasters >= 0
  decreases tasters
  claim totals_at(study, tasters, number, a).sum() == study.all_points(tasters, a)

  if tasters > 0 {
    (recipes, last) = (range_list(0, study.recipe_count), tasters - 1)
    sheets = sheets_at(number, last, study.recipe_count)
    sum_is_fixed(study, last, number, a)
    numbering.each_sheet_is_used_once(number, last, study.recipe_count)
    sums_add(
      totals_at(study, last, number, a),
      sheets.map(sheet => study.point(last, sheet, a)),
      totals_at(study, tasters, number, a),
    )
  }
}

pub proof fn sums_add(a: [Int], b: [Int], both: [Int]) {
  require a.size == both.size, b.size == both.size, every i, each in both { each == a[i] + b[i] }
  claim both.sum() == a.sum() + b.sum()

  if both.size > 0 { sums_add(a[1..], b[1..], both[1..]) }
}

// The real arrangement ties with itself, so no true count is 0.
pub proof fn real_one_ties(study: Study, a: Int) {
  require 0 <= a < study.attributes.size
  claim spread_at(study, 0, a) == study.attributes[a].observed.spread

  prove every r in 0..study.recipe_count {
    total_at(study, 0, study.taster_count, 0, r, a) == study.given_to(r, a).sum()
  } by {
    real_total(study, study.taster_count, r, a)
  }
}

proof fn real_total(study: Study, tasters: Int, r: Int, a: Int) {
  require 0 <= tasters <= study.taster_count, 0 <= r < study.recipe_count
  decreases tasters
  claim total_at(study, 0, tasters, 0, r, a) == study.given_to(r, a)[..tasters].sum()

  if tasters > 0 {
    numbering.zero_has_the_real_labels(tasters - 1, study.recipe_count)
    real_total(study, tasters - 1, r, a)
  }
}

// A spread is `recipes * squares - sum^2`. The sum of the totals is fixed, and the sum of their
// squares has its parity, so an attribute's spreads differ by multiples of twice the recipes.
pub proof fn spreads_come_in_steps(study: Study, number: Int, a: Int) {
  require number >= 0, 0 <= a < study.attributes.size
  claim (spread_at(study, number, a) - study.attributes[a].observed.spread)
      % (2 * study.recipe_count)
    == 0

  (own, real) =
    (totals_at(study, study.taster_count, number, a), totals_at(study, study.taster_count, 0, a))
  real_one_ties(study, a)
  sum_is_fixed(study, study.taster_count, 0, a)
  squares_keep_parity(real)
}

pub proof fn squares_keep_parity(numbers: [Int]) {
  claim (numbers.sum(n => n * n) - numbers.sum()) % 2 == 0

  if numbers.first() is some(n) {
    squares_keep_parity(numbers[1..])
    prove n * n - n == 2 * (n / 2 * (n + n % 2 - 1)) + n % 2 * (n % 2 - 1)
  }
}
