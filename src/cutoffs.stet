// Lets vector code compare strengths as floats, and still get the answers that integers would.
//
// A strength becomes a *key*: its spread times a rounded weight. Rounding could turn a tie into a
// miss, or a near miss into a tie. But an attribute's keys never fall as its spread rises, so it's
// enough to look at the two spreads on either side of each boundary. If one cutoff parts all of
// those correctly, it parts every arrangement correctly. If none does, that float type isn't used.
import ./strength { Strength }
import ./study { Attribute, Study }

// One attribute's numbers.
pub data Cutoff<F> {
  observed: F,  // its real spread
  weight: F,    // multiplies its spreads into keys
  key: F,       // its key, or a weaker attribute's, reaches its real strength from here up
}

// Returns none if F is too coarse for this study. F holds every integer up to `2^bits`.
pub fn find<F: Float + Ordered>(study: Study, bits: Int) -> List<Cutoff<F>>? {
  // No sum on the way to a spread is larger than this square, so spreads are exact.
  if study.attributes.any(each => (study.recipe_count * each.reach).pow(2) > 1 << bits) {
    return none
  }

  // A spread is `recipes * squares - sum^2`. The sum of the totals is fixed, and the sum of their
  // squares has its parity, so an attribute's spreads differ by multiples of this.
  step = 2 * study.recipe_count

  weights = study.attributes.map(attribute => F(1.0 / F64(attribute.observed.scale)))
  var cutoffs = List<Cutoff<F>>()
  for i, attribute in study.attributes {
    var lowest_hit = F(F64.infinity()), highest_miss = F(-F64.infinity())
    for j, weaker in study.attributes[..i + 1] {
      boundary = lowest_reaching(weaker.observed, attribute.observed, step)
      hit = F(F64(boundary)) * weights[j]
      miss = F(F64(boundary - step)) * weights[j]
      if hit < lowest_hit { lowest_hit = hit }
      if miss > highest_miss { highest_miss = miss }
    }

    if highest_miss >= lowest_hit { return none }
    observed = F(F64(attribute.observed.spread))
    cutoffs.push(Cutoff { observed, weight: weights[i], key: lowest_hit })
  }

  cutoffs
}

// Among the spreads that are whole steps from `own`'s, returns the lowest that reaches `target` on
// `own`'s scale.
fn lowest_reaching(own: Strength, target: Strength, step: Int) -> i128 {
  require step > 0

  claim result * target.scale >= target.spread * own.scale
  claim (result - step) * target.scale < target.spread * own.scale
  claim (result - own.spread) % step == 0

  shortfall = i128(target.spread) * own.scale - i128(own.spread) * target.scale
  steps = -(-shortfall).floor_div(i128(step) * target.scale)
  own.spread + steps * step
}

// No arrangement has a strength between these two, so a rounded strength that's clear of one of
// them is on the other's side.
pub data Gap { highest_miss: F64, lowest_hit: F64 }

// An attribute's gaps: among its own strengths, and among those and the weaker attributes'.
pub data Gaps { alone: Gap, family: Gap }

pub fn find_gaps(study: Study) -> List<Gaps> {
  // A spread is `recipes * squares - sum^2`. The sum of the totals is fixed, and the sum of their
  // squares has its parity, so an attribute's spreads differ by multiples of this.
  step = 2 * study.recipe_count

  List.filled_by(study.attributes.size, i => {
    real = study.attributes[i].observed
    lowest_hit = F64(real.spread) / F64(real.scale)
    own_miss = F64(real.spread - step) / F64(real.scale)
    var highest_miss = own_miss
    for weaker in study.attributes[..i] {
      miss = F64(lowest_reaching(weaker.observed, real, step) - step) / F64(weaker.observed.scale)
      if miss > highest_miss { highest_miss = miss }
    }

    Gaps {
      alone: Gap { highest_miss: own_miss, lowest_hit },
      family: Gap { highest_miss, lowest_hit },
    }
  })
}
