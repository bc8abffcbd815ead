import ./fixtures { arrangements_of, study_of, walk_all }
import ./model
import ./walk

test boundaries {
  10, 4                        => [0, 3, 6, 8, 10]
  2, 4                         => [0, 1, 2, 2, 2]
  9_223_372_036_854_775_807, 2 => [0, 4_611_686_018_427_387_904, 9_223_372_036_854_775_807]
}

test "the counts match at any thread count" (seed: u32, threads: ThreadCount) {
  (tasters, recipes) = each((1, 2), (7, 2), (3, 3), (2, 4))
  scores = model.random_scores(seed, tasters, recipes, 3, levels: 5)
  study = study_of(scores)
  total = arrangements_of(study)
  expect count_in_ranges(total, threads, (start, end) => walk.count(study, start, end))
    == walk_all(study)
}

test default_count {
  1  => 1
  4  => 64
  96 => 256
}
