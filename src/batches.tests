import random
import ./fixtures { study_of }
import ./model
import ./strength { spread_of }

fn expect_plain_counts(scores: model.Scores, seed: Int, start: Int, end: Int) {
  study = study_of(scores)
  expect Plan.new(study, study.recipe_count).count(study, seed, start, end)
    == sampling.count(study, seed, start, end)
}

type Tasters = Int where 1 <= it <= 14
type Recipes = Int where 2 <= it <= 12
type Bits = Int where 0 <= it <= 23

// One level makes every attribute flat, a few give many ties, and more take several planes.
test "any range of samples has the plain counts" (
  seed: Int,
  start: u32,
  samples: u8,
  tasters: Tasters,
  recipes: Recipes,
  bits: Bits,
) {
  scores = model.random_scores(seed, tasters, recipes, 4, levels: 1 << bits)
  expect_plain_counts(scores, seed, start, Int(start) + samples)
}

test "the largest teams, planes and tables have the plain counts" {
  (tasters, recipes) = each((13, 2), (700, 9), (3, 64))
  expect_plain_counts(model.random_scores(1, tasters, recipes, 2, levels: 256), 1, 0, 70)
}

// Changing the sign of a difference of 1 changes a strength by less than a float can show.
test "strengths that floats can't tell apart are counted exactly" {
  scores: model.Scores = [
    [[0, 0], [100_000_000, 100_000_001]],
    [[0, 0], [1, 1]],
    [[0, 2], [3, 0]],
    [[1, 0], [0, 1]],
  ]
  expect_plain_counts(scores, 1, 0, 500)
}

test "a sample whose draws are doubted is still counted" {
  expect_plain_counts(model.random_scores(1, 4, 6, 30, levels: 9), 1, 3_071_650, 3_071_670)
}

test "the last samples that can be numbered are counted" {
  last = Int.max_value()
  expect_plain_counts(model.random_scores(1, 4, 3, 2, levels: 9), -1, last - 70, last)
}

// Lane `k` moves up to 2^(k / 3) points at a time, so the totals run from nearly even, where most
// digits cancel, to far apart.
test "each float is within its allowance of the true strength" (seed: u32, recipes: RecipeCount) {
  study = study_of(model.random_scores(seed, 3, recipes, 1, levels: 1 << 23))
  lookups = Plan.new(study, recipes).attributes[0]
  var rng = random.new(seed), totals = List.filled(recipes, [i32(0); lanes])
  for k in 0..lanes {
    for edit own in totals[..Int(lookups.remainder).abs()] {
      own[k] = i32(Int(lookups.remainder).sign())
    }

    for recipe in 1..recipes {
      moved = i32(rng.below(1 << (k / 3)))
      totals[recipe][k] += moved
      totals[recipe - 1][k] -= moved
    }
  }

  for k, rounded in lookups.strengths(totals[..recipes - 1]) {
    spread = spread_of(totals.map(own => Int(own[k])))
    expect is_near(
      rounded,
      F64(spread) / F64(study.attributes[0].observed.divisor),
      error_for(recipes),
    )
  }
}
