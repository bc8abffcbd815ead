import ./model
import ./panel { Panel }

fn study_of(scores: model.Scores) -> Study { Study.new(Panel.parse(model.to_csv(scores))) }

// Two tasters and two recipes. Each pair gives an attribute's two differences between the recipes.
fn paired_study(differences: [(Int, Int)]) -> Study {
  zeros = differences.map(_ => 0)
  study_of([[zeros, differences.map(pair => pair.0)], [zeros, differences.map(pair => pair.1)]])
}

// Tries every spread that the study could have, and not only those beside a boundary.
fn expect_exact<F: Float + Ordered>(study: Study, cutoffs: [Cutoff<F>]) {
  step = 2 * study.recipe_count
  for j, weaker in study.attributes {
    scale = weaker.observed.scale
    for spread in weaker.observed.spread % step..=study.taster_count * scale by step {
      key = F(F64(spread)) * cutoffs[j].weight
      for i in j..cutoffs.size {
        expect (key >= cutoffs[i].key)
          == Strength { spread, scale }.reaches(study.attributes[i].observed)
      }
    }
  }
}

type Recipes = Int where 2 <= it <= 4

test "keys are compared just as the exact ratios are" (seed: u32, recipes: Recipes) {
  study = study_of(model.random_scores(seed, 5, recipes, 8, levels: 5))
  expect_exact(study, find<F32>(study, 24) else panic("small scores fit an F32"))
  expect_exact(study, find<F64>(study, 53) else panic("small scores fit an F64"))
}

test "a float that can't hold the spreads isn't used" {
  expect find<F32>(paired_study([(1, 2047)]), 24) is not none
  expect find<F32>(paired_study([(1, 2048)]), 24) is none
  expect find<F64>(paired_study([(1, 47_453_131)]), 53) is not none
  expect find<F64>(paired_study([(1, 47_453_132)]), 53) is none
}

// Each attribute fits by itself, but their strengths differ by a part in a billion. As F32s, the
// first pair's keys are equal, and the second's are in the wrong order.
test "a float that can't tell two strengths apart isn't used" {
  low = each(1001, 1003)
  study = paired_study([(low, low + 1), (low + 1, low + 2)])
  expect find<F32>(study, 24) is none
  expect find<F64>(study, 53) is not none
}
