import ./crossing { Crossing, Shape }

// Calls `inspect` with a counter that's ready for the crossing's tile.
fn with_counter(cells: Crossing, inspect: fn(KeyCounter<32>)) {
  column_squares = cells.columns.squares()
  bounds = Lines.new(cells.keys, column_squares)
  strip = Strip {
    group: 0,
    columns: cells.columns,
    column_squares,
    steps: [cells.steps],
    lines: bounds,
  }

  step_terms = step_terms_of(strip)
  var ready = KeyCounter.new(cells.study, cells.keys.levels, strip, step_terms)
  ready.start_band(cells.rows)
  ready.lines.plan(cells.rows, cells.steps)
  inspect(ready)
}

// A wrong count needs a strength beside a level too, so tests of counts seldom notice this.
test "each key is within its allowance of the true squared distance" (shape: Shape) {
  cells = Crossing.new(shape)
  with_counter(
    cells,
    ready => for truth in cells.truths() {
      (a, line, column) = (truth.attribute, truth.line, truth.column)
      key = ready.row_terms[a][line / side][column]
        +% ready.step_terms[a][line % side][column]
        +% ready.lines.terms[a][line]
      expect keys.is_key_for(key, truth.square, cells.keys.error)
    },
  )
}

// A test can only reach a spec function through a claim.
fn expect_close_enough(ready: KeyCounter<32>, cells: Crossing, line: Size, column: Size) {
  tested claim ready.view(0, cells.rows, cells.steps).is_close_at(line, column, 1)
  tested claim ready.levels[1].maybe > 0
}

test "real tiles meet the condition that their counts' proof rests on" (shape: Shape, draw: u16) {
  cells = Crossing.new(shape)
  truths = cells.truths()
  chosen = truths[Int(draw) % truths.size]
  with_counter(cells, ready => expect_close_enough(ready, cells, chosen.line, chosen.column))
}
