// Lets vector code compare rounded strengths, and still get the answers that integers would.
//
// Rounding could turn a tie into a miss, or a near miss into a tie. But spreads come in steps, so
// there's a gap below each real strength. Where that's wider than the rounding, nothing is in
// doubt.
import ./extremes { reaches, spread_at }
import ./strength { Divisor, Strength }
import ./study { Study }

// No arrangement has a strength between these two.
pub data Gap { highest_miss: F64, lowest_hit: F64 }

// An attribute's gaps: among its own strengths, and among those and the weaker attributes'.
pub data Gaps { alone: Gap, family: Gap }

pub fn find_gaps(study: Study) -> List<Gaps> {
  claim result.size == study.attributes.size
  claim every a, gaps in result { are_gaps(gaps, study, a) }

  List.filled_by(study.attributes.size, attribute => gaps_below(study, attribute))
}

spec fn are_gaps(gaps: Gaps, study: Study, attribute: Int) -> Bool {
  require 0 <= attribute < study.attributes.size

  is_gap(gaps.alone, study, attribute, attribute)
    and every weaker in 0..attribute + 1 { is_gap(gaps.family, study, weaker, attribute) }
}

// Does it run from the highest spread of `own` that misses, or above, to the target's strength?
spec fn is_gap(gap: Gap, study: Study, own: Int, target: Int) -> Bool {
  require 0 <= own <= target < study.attributes.size

  real = study.attributes[target].observed
  identical(gap.lowest_hit, ratio(real.spread, real.divisor)) and any highest: i128 {
    bounds_misses(highest, study, own, target)
      and not ratio(highest, study.attributes[own].observed.divisor) > gap.highest_miss
  }
}

spec fn bounds_misses(highest: Int, study: Study, own: Int, target: Int) -> Bool {
  opaque

  require 0 <= own <= target < study.attributes.size

  every n: Int {
    n < 0 or reaches(study, n, own, target) or spread_at(study, n, own) <= highest
  }
}

fn gaps_below(study: Study, attribute: Size) -> Gaps {
  require attribute < study.attributes.size
  claim are_gaps(result, study, attribute)

  real = study.attributes[attribute].observed
  alone = Gap {
    highest_miss: ratio(highest_missing(study, attribute, attribute), real.divisor),
    lowest_hit: ratio(real.spread, real.divisor),
  }

  var family = alone
  for weaker, own in study.attributes[..attribute] {
    invariant is_gap(family, study, attribute, attribute)
    invariant every j in 0..weaker { is_gap(family, study, j, attribute) }

    miss = ratio(highest_missing(study, weaker, attribute), own.observed.divisor)
    if miss > family.highest_miss { family.highest_miss = miss }
  }

  Gaps { alone, family }
}

fn ratio(spread: i128, divisor: Divisor) -> F64 { F64(spread) / F64(divisor) }

// Returns the highest spread that `own` could have, and still miss the target's real strength.
fn highest_missing(study: Study, own: Size, target: Size) -> i128 {
  require own <= target < study.attributes.size
  claim bounds_misses(result, study, own, target)

  (observed, real) = (study.attributes[own].observed, study.attributes[target].observed)
  step = 2 * study.recipe_count
  lowest = lowest_reaching(observed, real, step)
  prove every n: Int {
    n < 0 or reaches(study, n, own, target) or spread_at(study, n, own) <= lowest - step
  } by {
    extremes.spreads_come_in_steps(study, n, own)
  }

  lowest - step
}

// Among the spreads that are whole steps from `own`'s, returns the lowest that reaches `target` on
// `own`'s divisor.
fn lowest_reaching(own: Strength, target: Strength, step: Int) -> i128 {
  require step > 0

  claim result * target.divisor >= target.spread * own.divisor
  claim (result - step) * target.divisor < target.spread * own.divisor
  claim (result - own.spread) % step == 0

  shortfall = i128(target.spread) * own.divisor - i128(own.spread) * target.divisor
  steps = -(-shortfall).floor_div(i128(step) * target.divisor)
  own.spread + steps * step
}
