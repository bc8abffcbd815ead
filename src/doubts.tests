import ./crossing { Crossing, Shape }
import ./fixtures { study_of }
import ./keys { Keys }
import ./model
import ./walk

// Each target is a column's own strength, or is above it by the least that can be written.
test "an exact test counts a tie, and not a miss by a hair" (seed: u32, chosen: u8) {
  scores = model.random_scores(seed, 2, 3, 1, levels: each(3, 1000, 1_000_000))
  study = study_of(scores)
  var columns = Edge<32>.new(study, 0)
  walk.each_totals(study, 0, 2, 0, 32, (_, totals) => columns.push(Keys.new(study), totals))

  divisor = study.attributes[0].observed.divisor
  strengths = columns.totals.map(totals => Strength { spread: totals.spread(0), divisor })
  target = Strength { spread: strengths[Int(chosen) % 32].spread + each(0, 1), divisor }
  expect ExactTest.new(study, columns, 0, target).hits(Totals.new(study), Totals.new(study), 0)
    == masks.bitmask_x32(k => strengths[k].reaches(target))
}

test "each F32 is within its allowance of the true squared distance" (shape: Shape) {
  cells = Crossing.new(shape)
  for truth in cells.truths() {
    cell = Cell {
      rows: cells.rows,
      row: truth.line / side,
      steps: cells.steps,
      step: truth.line % side,
      columns: cells.columns,
      column: truth.column,
    }

    expect keys.is_near(cell.squares(0)[truth.attribute], truth.square, cells.keys.error)
  }
}
