import ./model
import ./panel { Panel }
import ./tally { Hits }

fn study_of(scores: model.Scores) -> Study { Study.new(Panel.parse(model.to_csv(scores))) }

fn expect_walked_counts<lanes>(cells: Grid, start: Int, end: Int) {
  row_size = cells.column_count * cells.step_count
  walked = walk.count(cells.study, start * row_size, end * row_size)
  expect cells.count<lanes>(start, end)
    == Tally { ..walked, hits: walked.hits.map(hits => Hits { family: hits.family }) }
}

type Narrow = Int where 1 <= it <= 20
type Bits = Int where 0 <= it <= 26

// Small parts put ragged edges everywhere. Scores run from flat, through many ties, to very fine.
test "any range in any layout has the walk's counts" (
  seed: u32,
  a: u16,
  b: u16,
  column_draw: u8,
  step_draw: u8,
  strip_steps: Narrow,
  bits: Bits,
) {
  (tasters, recipes) = each((1, 4), (8, 2), (4, 3), (2, 4))
  column_tasters = Int(column_draw) % (tasters + 1)
  step_tasters = Int(step_draw) % (tasters - column_tasters + 1)
  study = study_of(model.random_scores(seed, tasters, recipes, 4, levels: 1 << bits))
  cells = Grid.new(study, Layout { column_tasters, step_tasters, strip_steps })

  start = Int(a) % cells.row_count
  expect_walked_counts<32>(cells, 0, cells.row_count)
  expect_walked_counts<64>(cells, start, start + Int(b) % (cells.row_count - start + 1))
}

test "the real layout has the walk's counts, deep inside a full panel's numbers" {
  levels = each(9, 100, 10_000, 4_000_000, 50_000_000)
  layout = Layout { column_tasters: 3, step_tasters: 3, strip_steps: 72 }
  start = each(0, 26_461, 46_655)
  expect_walked_counts<224>(
    Grid.new(study_of(model.random_scores(3, 12, 3, 5, levels)), layout),
    start,
    start + 1,
  )
}

// They fill several blocks, and some of their levels have to share a rank.
test "hundreds of attributes have the walk's counts" {
  study = study_of(model.random_scores(1, 4, 3, 300, levels: each(9, 1000)))
  expect_walked_counts<32>(
    Grid.new(study, Layout { column_tasters: 1, step_tasters: 1, strip_steps: 8 }),
    0,
    36,
  )
}
