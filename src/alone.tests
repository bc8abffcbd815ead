import random
import ./fixtures { study_of, walk_all }
import ./model
import ./strength { spread_of }

fn expect_walked_counts(scores: model.Scores, capacity: Capacity) {
  study = study_of(scores)
  expect List.filled_by(study.attributes.size, attribute => count(study, attribute, capacity))
    == walk_all(study).hits.map(hits => hits.alone)
}

type Bits = Int where 0 <= it <= 26
type Small = Int where 8 <= it <= 300

// The scores run from flat, through many ties, to too fine for either float.
test "any scores, in clouds of any size, have the walk's counts" (
  seed: u32,
  bits: Bits,
  capacity: Small,
) {
  (tasters, recipes) = each((1, 4), (11, 2), (4, 3), (2, 4))
  expect_walked_counts(model.random_scores(seed, tasters, recipes, 2, levels: 1 << bits), capacity)
}

// With this many points, most crossings are settled by their bounds.
test "dense clouds have the walk's counts" {
  (tasters, recipes) = each((15, 2), (6, 3))
  expect_walked_counts(
    model.random_scores(1, tasters, recipes, 2, levels: each(2, 9, 1000)),
    65_535,
  )
}

// Tasters who all agree give the largest sums that a range of scores allows.
test "the scores on both sides of each float's limit are counted exactly" {
  top = each(1200, 1300, 1400, 2000, 29_000_000, 31_000_000, 33_000_000, 140_000_000)
  expect_walked_counts(List.filled_by(5, t => [[0, top], [t % 2, top - 1], [top, 0]]), 65_535)
}

type Recipes = Int where 2 <= it <= 12

fn box_around(totals: [Int]) -> List<Span> {
  var spans = List.filled(totals.size - 1, Span { middle: 0, reach: 0 })
  boxes.enclose(totals.map(total => [i32(total); 1]), edit spans)
  spans
}

// A box around one point has no room to spare, so only the margin can keep a tie from being
// settled.
test "boxes never settle a tie" (seed: u32, recipes: Recipes, bits: Bits) {
  var rng = random.new(seed)
  for _ in 0..20 {
    [column, row] = List.filled_by(
      2,
      _ => List.filled_by(recipes, _ => rng.below(2 << bits) - (1 << bits)),
    ) else panic("there are two")
    length = F64(column.sum(n => n * n)).sqrt() + F64(row.sum(n => n * n)).sqrt()
    spread = spread_of(List.filled_by(recipes, r => column[r] + row[r]))
    (inner, outer) = distances_around(spread, recipes, length)

    var leaves = Boxes.new(1, recipes - 1), unsettled = [u64(0)]
    leaves.set(0, box_around(column), 1)
    beyond = leaves.settle(box_around(row), inner, outer, edit unsettled)
    expect beyond == 0 and unsettled[0] == 1
  }
}
