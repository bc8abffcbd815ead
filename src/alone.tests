import ./model
import ./panel { Panel }
import ./walk

fn expect_walked_counts(scores: model.Scores, capacity: Capacity) {
  study = Study.new(Panel.parse(model.to_csv(scores)))
  walked = walk.count(study, 0, arrangement.count_of_few(study.taster_count, study.recipe_count))
  expect List.filled_by(study.attributes.size, attribute => count(study, attribute, capacity))
    == walked.hits.map(hits => hits.alone)
}

type Bits = Int where 0 <= it <= 26
type Small = Int where 8 <= it <= 300

// The scores run from flat, through many ties, to too fine for either float.
test "any scores, in clouds of any size, have the walk's counts" (
  seed: u32,
  bits: Bits,
  capacity: Small,
) {
  (tasters, recipes) = each((1, 4), (11, 2), (4, 3), (2, 4))
  expect_walked_counts(model.random_scores(seed, tasters, recipes, 2, levels: 1 << bits), capacity)
}

// With this many points, most crossings are settled by their bounds.
test "dense clouds have the walk's counts" {
  (tasters, recipes) = each((15, 2), (6, 3))
  expect_walked_counts(
    model.random_scores(1, tasters, recipes, 2, levels: each(2, 9, 1000)),
    65_535,
  )
}

// Tasters who all agree give the largest sums that a range of scores allows.
test "the scores on both sides of each float's limit are counted exactly" {
  top = each(1200, 1300, 1400, 2000, 29_000_000, 31_000_000, 33_000_000, 140_000_000)
  expect_walked_counts(List.filled_by(5, t => [[0, top], [t % 2, top - 1], [top, 0]]), 65_535)
}
