import ./fixtures { study_of }
import ./model
import ./tally { Hits }

fn expect_walked_counts<lanes>(cells: Grid<lanes>, start: Int, end: Int) {
  row_size = cells.column_count * cells.step_count
  walked = walk.count(cells.study, start * row_size, end * row_size)
  counted = cells.count(start, end, thread_count: 3)
  expect counted.visited == walked.visited
  expect counted.hits == walked.hits.map(hits => Hits { family: hits.family })
}

type Narrow = Int where 1 <= it <= 20
type Bits = Int where 0 <= it <= 26

// Random numbers that choose a layout and a range of rows.
data Draws { columns: u8, steps: u8, strip_steps: Narrow, start: u16, size: u16 }

// Small parts put ragged edges everywhere.
fn expect_any_layout(seed: Int, levels: Int, has_tables: Bool, draws: Draws) {
  (tasters, recipes) = each((1, 4), (8, 2), (4, 3), (2, 4))
  column_tasters = Int(draws.columns) % (tasters + 1)
  step_tasters = Int(draws.steps) % (tasters - column_tasters + 1)
  layout = Layout { column_tasters, step_tasters, strip_steps: draws.strip_steps, has_tables }
  study = study_of(model.random_scores(seed, tasters, recipes, 4, levels))

  (narrow, wide) = (Grid<32>.new(study, layout), Grid<64>.new(study, layout))
  start = Int(draws.start) % wide.row_count
  expect_walked_counts(narrow, 0, narrow.row_count)
  expect_walked_counts(wide, start, start + Int(draws.size) % (wide.row_count - start + 1))
}

// Scores run from flat, through many ties, to very fine.
test "keys give the walk's counts, for any range in any layout" (
  seed: u32,
  bits: Bits,
  draws: Draws,
) {
  expect_any_layout(seed, 1 << bits, false, draws)
}

type FewLevels = Int where 1 <= it <= 6

test "tables give the walk's counts, for any range in any layout" (
  seed: u32,
  levels: FewLevels,
  draws: Draws,
) {
  expect_any_layout(seed, levels, true, draws)
}

test "the real layout has the walk's counts, deep inside a full panel's numbers" {
  (levels, has_tables) = each(
    (9, true),
    (9, false),
    (100, false),
    (10_000, false),
    (4_000_000, false),
    (50_000_000, false),
  )
  layout = Layout { column_tasters: 3, step_tasters: 3, strip_steps: 72, has_tables }
  cells = Grid<224>.new(study_of(model.random_scores(3, 12, 3, 5, levels)), layout)
  start = each(0, 26_461, 46_655)
  expect_walked_counts(cells, start, start + 1)
}

// They fill several blocks, and some of their levels have to share a rank.
test "hundreds of attributes have the walk's counts" {
  (attributes, levels, has_tables) = each((255, 3, true), (300, 9, false), (300, 1000, false))
  layout = Layout { column_tasters: 1, step_tasters: 1, strip_steps: 8, has_tables }
  expect_walked_counts(
    Grid<32>.new(study_of(model.random_scores(1, 4, 3, attributes, levels)), layout),
    0,
    36,
  )
}

// The first attribute ties in nearly every cell, or misses by a hair, and the fine ones close the
// gap below it.
test "an attribute that one taster dominates has the walk's counts" (seed: u32) {
  var scores = model.random_scores(seed, 5, 3, 3, levels: 10_000)
  others = each(1, 3)
  for taster, edit sheets in scores {
    for edit sheet in sheets {
      sheet[0] %= if taster == 4 { 10_000 } else { others }
    }
  }

  layout = Layout { column_tasters: 3, step_tasters: 1, strip_steps: 8 }
  expect_walked_counts(Grid<224>.new(study_of(scores), layout), 0, 6)
}
