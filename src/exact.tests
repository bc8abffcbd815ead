import ./model
import ./panel { Panel }

fn expect_walked_counts(scores: model.Scores, thread_count: ThreadCount) {
  study = Study.new(Panel.parse(model.to_csv(scores)))
  total = arrangement.count_of_few(study.taster_count, study.recipe_count)
  expect count(study, total, thread_count) == walk.count(study, 0, total)
}

test layout {
  12, 3 => Layout { column_tasters: 3, step_tasters: 3, strip_steps: 72 }
  33, 2 => Layout { column_tasters: 7, step_tasters: 6, strip_steps: 72 }
  3, 6  => Layout { column_tasters: 1, step_tasters: 1, strip_steps: 72 }
  2, 8  => Layout { column_tasters: 1, step_tasters: 0, strip_steps: 72 }
}

type Bits = Int where 0 <= it <= 26

test "any scores have the walk's counts, at any thread count" (
  seed: u32,
  bits: Bits,
  thread_count: ThreadCount,
) {
  (tasters, recipes) = each((1, 4), (10, 2), (4, 3))
  expect_walked_counts(
    model.random_scores(seed, tasters, recipes, 3, levels: 1 << bits),
    thread_count,
  )
}

test "columns that take several groups have the walk's counts" {
  (tasters, recipes) = each((3, 4), (2, 5))
  expect_walked_counts(model.random_scores(3, tasters, recipes, 5, levels: each(2, 9, 10_000)), 3)
}

// Tasters who all agree give the largest spreads that a reach allows.
test "the largest keys are counted exactly" {
  top = each(273, 6_327_084, 143_000_000)
  expect_walked_counts(List.filled_by(5, t => [[0, top], [t % 2, top - 1], [top, 0]]), 2)
}

// The two attributes' strengths differ by a part in a billion or less, which no F32 can show.
test "strengths that are nearly equal are told apart" {
  low = each(1001, 1003, 50_000_000)
  expect_walked_counts(List.filled_by(10, t => [[0, 0], [low + t % 2, low + 1 + t % 2]]), 2)
}
