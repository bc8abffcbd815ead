import ./fixtures { arrangements_of, study_of, walk_all }
import ./model

fn expect_walked_counts(scores: model.Scores, thread_count: ThreadCount) {
  study = study_of(scores)
  expect count(study, arrangements_of(study), thread_count) == walk_all(study)
}

// The tasters for the columns and for the steps, and whether there are tables.
fn shape(tasters: Size, recipes: Size, attributes: Size, levels: Int) -> (Size, Size, Bool) {
  scores = model.random_scores(1, tasters, recipes, attributes, levels)
  chosen = layout(study_of(scores))
  (chosen.column_tasters, chosen.step_tasters, chosen.has_tables)
}

test shape {
  12, 3, 40, 9   => (3, 3, true)
  12, 3, 40, 151 => (3, 3, false)
  12, 3, 255, 2  => (3, 3, true)
  12, 3, 256, 2  => (3, 3, false)
  33, 2, 5, 101  => (7, 6, true)
  3, 6, 5, 9     => (1, 1, false)
  2, 8, 5, 9     => (1, 0, false)
}

type Bits = Int where 0 <= it <= 26

test "any scores have the walk's counts, at any thread count" (
  seed: u32,
  bits: Bits,
  thread_count: ThreadCount,
) {
  (tasters, recipes) = each((1, 4), (10, 2), (4, 3))
  expect_walked_counts(
    model.random_scores(seed, tasters, recipes, 3, levels: 1 << bits),
    thread_count,
  )
}

test "awkward attributes side by side have the walk's counts" (
  seed: u32,
  thread_count: ThreadCount,
) {
  (tasters, recipes) = each((10, 2), (4, 3))
  expect_walked_counts(model.awkward_scores(seed, tasters, recipes, 6), thread_count)
}

test "columns that take several groups have the walk's counts" {
  (tasters, recipes) = each((3, 4), (2, 5))
  expect_walked_counts(model.random_scores(3, tasters, recipes, 5, levels: each(2, 9, 10_000)), 3)
}

// Tasters who all agree give the largest spreads that a reach allows.
test "the largest keys are counted exactly" {
  top = each(273, 6_327_084, 143_000_000)
  expect_walked_counts(List.filled_by(5, t => [[0, top], [t % 2, top - 1], [top, 0]]), 2)
}

// The two attributes' strengths differ by a part in a billion or less, which no F32 can show.
test "strengths that are nearly equal are told apart" {
  low = each(1001, 1003, 50_000_000)
  expect_walked_counts(List.filled_by(10, t => [[0, 0], [low + t % 2, low + 1 + t % 2]]), 2)
}

test are_consistent {
  [Hits { alone: 12, family: 12 }, Hits { alone: 6, family: 18 }], 3 => true
  [Hits { alone: 12, family: 18 }, Hits { alone: 6, family: 18 }], 3 => false
  [Hits { alone: 12, family: 12 }, Hits { alone: 3, family: 18 }], 3 => false
  [Hits { alone: 12, family: 12 }, Hits { alone: 6, family: 16 }], 3 => false
}
