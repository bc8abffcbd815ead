import ./fixtures { study_of, walk_all }
import ./model
import ./panel { Panel }
import ./tally { Hits }

// The differences are 1, 2 and 3, so the sums are ±6, ±4, ±2, 0 and 0.
test "a case that's worked by hand" {
  scores: model.Scores = [[[0, 1], [1, 0]], [[0, 0], [2, 2]], [[0, 0], [3, 3]]]
  tally = walk_all(study_of(scores))
  expect tally.visited == 8
  expect tally.hits == [Hits { alone: 4, family: 4 }, Hits { alone: 2, family: 4 }]
}

test "tenths that floats would round still tie" {
  panel =
    Panel.parse("taster,recipe,x\nt,A,0.1\nt,B,0\nu,A,0.2\nu,B,0\nv,A,0\nv,B,0.3\nw,A,1\nw,B,0")
  expect walk_all(Study.new(panel)).hits[0].alone == 10
}

test "each attribute's own count is the textbook's" (seed: u32) {
  (tasters, recipes) = each((1, 4), (6, 2), (3, 3))
  scores = model.random_scores(seed, tasters, recipes, 3, levels: each(2, 9, 1000))
  study = study_of(scores)
  expected = model.expected_counts(scores)
  expect walk_all(study).hits.map(hits => hits.alone)
    == study.attributes.map(attribute => expected[attribute.column].alone)
}
