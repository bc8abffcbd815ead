import ./fixtures { study_of }
import ./model

type Recipes = Int where 2 <= it <= 4

// Tries every spread that the study could have, and not only those beside a boundary.
test "every strength is on the side of a gap that its exact ratio is" (
  seed: u32,
  recipes: Recipes,
) {
  study = study_of(model.random_scores(seed, 5, recipes, 8, levels: 5))
  (gaps, step) = (find_gaps(study), 2 * study.recipe_count)
  for j, weaker in study.attributes {
    divisor = weaker.observed.divisor
    for spread in weaker.observed.spread % step..=study.taster_count * divisor by step {
      strength = F64(spread) / F64(divisor)
      for i in j..gaps.size {
        is_hit = Strength { spread, divisor }.reaches(study.attributes[i].observed)
        expect_side(gaps[i].family, strength, is_hit)
        if i == j { expect_side(gaps[i].alone, strength, is_hit) }
      }
    }
  }
}

fn expect_side(gap: Gap, strength: F64, is_hit: Bool) {
  expect (strength >= gap.lowest_hit) == is_hit and (strength <= gap.highest_miss) != is_hit
}

// The spread that the first attribute would need, to reach the second, doesn't fit in an Int.
test "an attribute on a huge scale has a gap below a far stronger one" {
  scores: model.Scores =
    List.filled_by(40, t => [[0, 0], [if t == 0 { 999_999_999 } else { 1 }, 1]])
  gap = find_gaps(study_of(scores))[1].family
  expect gap.lowest_hit == 40.0 and (gap.highest_miss - 40.0).abs() < 1e-12
}
