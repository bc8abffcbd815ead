// Says which arrangements are at least as extreme as the real one, in exact integers. It's only for
// claims, and none of it is compiled.
part proofs/extremes

import ./numbering { sheets_at }
import ./strength { Strength, exact_spread }
import ./study { Study }
import ./tally { Tally }

// The points that the tasters `from..to` give a recipe, in their arrangement with this number.
pub spec fn total_at(
  study: Study,
  from: Int,
  to: Int,
  number: Int,
  recipe: Int,
  attribute: Int,
) -> Int {
  require number >= 0, 0 <= recipe < study.recipe_count
  decreases to - from

  if to <= from { return 0 }
  sheet = sheets_at(number, to - 1 - from, study.recipe_count)[recipe]
  total_at(study, from, to - 1, number, recipe, attribute) + study.point(to - 1, sheet, attribute)
}

// Each recipe's total from the first `tasters`.
pub spec fn totals_at(study: Study, tasters: Int, number: Int, attribute: Int) -> List<Int> {
  require number >= 0

  range_list(0, study.recipe_count).map(r => total_at(study, 0, tasters, number, r, attribute))
}

pub spec fn spread_at(study: Study, number: Int, attribute: Int) -> Int {
  opaque

  require number >= 0

  exact_spread(totals_at(study, study.taster_count, number, attribute))
}

// In this arrangement, does `attribute` tie or beat the real strength of `target`?
pub spec fn reaches(study: Study, number: Int, attribute: Int, target: Int) -> Bool {
  require 0 <= attribute <= target < study.attributes.size

  real = study.attributes[target].observed
  number >= 0
    and spread_at(study, number, attribute) * real.divisor
      >= real.spread * study.attributes[attribute].observed.divisor
}

// Does the attribute, or a weaker one, tie or beat its real strength?
pub spec fn family_reaches(study: Study, number: Int, attribute: Int) -> Bool {
  require 0 <= attribute < study.attributes.size

  any weaker in 0..attribute + 1 { reaches(study, number, weaker, attribute) }
}

// Are the tally's hits just those of the arrangements `start..end`?
pub spec fn has_true_hits(tally: Tally, study: Study, start: Int, end: Int) -> Bool {
  tally.hits.size == study.attributes.size and every a, hits in tally.hits {
    hits.alone == range_list(start, end).count(number => reaches(study, number, a, a))
      and hits.family == range_list(start, end).count(number => family_reaches(study, number, a))
  }
}
