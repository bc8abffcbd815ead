// Lets vector code compare rounded strengths, and still get the answers that integers would.
//
// Rounding could turn a tie into a miss, or a near miss into a tie. But spreads come in steps, so
// there's a gap below each real strength. Where that's wider than the rounding, nothing is in
// doubt.
import ./strength { Strength }
import ./study { Study }

// No arrangement has a strength between these two.
pub data Gap { highest_miss: F64, lowest_hit: F64 }

// An attribute's gaps: among its own strengths, and among those and the weaker attributes'.
pub data Gaps { alone: Gap, family: Gap }

pub fn find_gaps(study: Study) -> List<Gaps> {
  // A spread is `recipes * squares - sum^2`. The sum of the totals is fixed, and the sum of their
  // squares has its parity, so an attribute's spreads differ by multiples of this.
  step = 2 * study.recipe_count

  List.filled_by(study.attributes.size, i => {
    real = study.attributes[i].observed
    lowest_hit = F64(real.spread) / F64(real.scale)
    own_miss = F64(real.spread - step) / F64(real.scale)
    var highest_miss = own_miss
    for weaker in study.attributes[..i] {
      miss = F64(lowest_reaching(weaker.observed, real, step) - step) / F64(weaker.observed.scale)
      if miss > highest_miss { highest_miss = miss }
    }

    Gaps {
      alone: Gap { highest_miss: own_miss, lowest_hit },
      family: Gap { highest_miss, lowest_hit },
    }
  })
}

// Among the spreads that are whole steps from `own`'s, returns the lowest that reaches `target` on
// `own`'s scale.
fn lowest_reaching(own: Strength, target: Strength, step: Int) -> i128 {
  require step > 0

  claim result * target.scale >= target.spread * own.scale
  claim (result - step) * target.scale < target.spread * own.scale
  claim (result - own.spread) % step == 0

  shortfall = i128(target.spread) * own.scale - i128(own.spread) * target.scale
  steps = -(-shortfall).floor_div(i128(step) * target.scale)
  own.spread + steps * step
}
