// Says which arrangements are at least as extreme as the real one, in exact integers. It's only for
// claims, and none of it is compiled.
import ./numbering { sheets_at }
import ./strength { Strength, exact_spread }
import ./study { Study }
import ./tally { Tally }

// The points that the tasters `from..to` give a recipe, in their arrangement with this number.
pub spec fn total_at(
  study: Study,
  from: Int,
  to: Int,
  number: Int,
  recipe: Int,
  attribute: Int,
) -> Int {
  require number >= 0, 0 <= recipe < study.recipe_count
  decreases to - from

  if to <= from { return 0 }
  sheet = sheets_at(number, to - 1 - from, study.recipe_count)[recipe]
  total_at(study, from, to - 1, number, recipe, attribute) + study.point(to - 1, sheet, attribute)
}

pub spec fn spread_at(study: Study, number: Int, attribute: Int) -> Int {
  opaque

  require number >= 0

  exact_spread(range_list(0, study.recipe_count).map(recipe => {
    total_at(study, 0, study.taster_count, number, recipe, attribute)
  }))
}

// In this arrangement, does `attribute` tie or beat the real strength of `target`?
pub spec fn reaches(study: Study, number: Int, attribute: Int, target: Int) -> Bool {
  require 0 <= attribute <= target < study.attributes.size

  real = study.attributes[target].observed
  number >= 0
    and spread_at(study, number, attribute) * real.scale
      >= real.spread * study.attributes[attribute].observed.scale
}

// Does the attribute, or a weaker one, tie or beat its real strength?
pub spec fn family_reaches(study: Study, number: Int, attribute: Int) -> Bool {
  require 0 <= attribute < study.attributes.size

  any weaker in 0..attribute + 1 { reaches(study, number, weaker, attribute) }
}

// Are the tally's hits just those of the arrangements `start..end`?
pub spec fn has_true_hits(tally: Tally, study: Study, start: Int, end: Int) -> Bool {
  tally.hits.size == study.attributes.size and every a, hits in tally.hits {
    hits.alone == range_list(start, end).count(number => reaches(study, number, a, a))
      and hits.family == range_list(start, end).count(number => family_reaches(study, number, a))
  }
}

pub proof fn total_fits(
  study: Study,
  from: Int,
  to: Int,
  number: Int,
  recipe: Int,
  attribute: Int,
) {
  require 0 <= from <= to <= study.taster_count, number >= 0
  require 0 <= recipe < study.recipe_count, 0 <= attribute < study.attributes.size
  decreases to - from

  spec ranges = study.ranges[attribute]
  claim 0 <= total_at(study, from, to, number, recipe, attribute) <= ranges[..to].sum()
  claim ranges[..to].sum() <= study.attributes[attribute].reach <= 1 << 30

  prove every t in 0..study.taster_count { 0 <= study.point(t, 0, attribute) <= ranges[t] }
  prove ranges[..to].sum() >= 0 and ranges[to..].sum() >= 0
  if from < to { total_fits(study, from, to - 1, number, recipe, attribute) }
}

// The totals of two groups of tasters simply add.
pub proof fn total_splits(
  study: Study,
  from: Int,
  middle: Int,
  to: Int,
  number: Int,
  r: Int,
  a: Int,
) {
  require from <= middle, from <= to, number >= 0, 0 <= r < study.recipe_count
  decreases to - from

  spec size = numbering.total(middle - from, study.recipe_count)
  claim total_at(study, from, to, number, r, a)
    == total_at(study, from, min(middle, to), numbering.reflected(number, size), r, a)
      + total_at(study, middle, to, number / size, r, a)

  if from < to {
    numbering.splits(number, middle - from, to - 1 - from, study.recipe_count)
    total_splits(study, from, middle, to - 1, number, r, a)
  }
}
