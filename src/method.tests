import ./fixtures { study_of }
import ./model

expect choose(:automatic, 10_000_000_000, 7) == :exact(10_000_000_000)
expect choose(:automatic, 10_000_000_001, 7) == :sampled(1_000_000, 7)
expect choose(:automatic, none, 7) == :sampled(1_000_000, 7)
expect choose(:samples(50), 4, 7) == :sampled(50, 7)
expect choose(:exact, 10_000_000_001, 7) == :exact(10_000_000_001)
expect choose(:exact, none, 7) fails TooManyArrangements {}

// Too many recipes for a table, or fewer samples than attributes, leave it to the integer code.
test "each way of sampling gives a seed's own counts, at any thread count" {
  (recipes, samples) = each((3, 2), (3, 3), (3, 200), (64, 70), (65, 70))
  study = study_of(model.random_scores(1, 3, recipes, 3, levels: 9))
  expect Method.sampled(samples, 7).count(study, each(1, 3, 256))
    == sampling.count(study, 7, 0, samples)
}

test "awkward attributes side by side have a seed's own counts" (
  seed: Int,
  thread_count: ThreadCount,
) {
  (tasters, recipes) = each((12, 2), (5, 3), (3, 7))
  study = study_of(model.awkward_scores(seed, tasters, recipes, 6))
  expect Method.sampled(200, seed).count(study, thread_count) == sampling.count(study, seed, 0, 200)
}
