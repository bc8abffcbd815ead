part of grid

// An arrangement's place in the grid. In a Gray code, every other line runs backward.
spec fn Grid.column_of<lanes>(self, n: Int) -> Int { reflected(max(n, 0), @column_count) }

spec fn Grid.step_of<lanes>(self, n: Int) -> Int {
  reflected(max(n, 0) / @column_count, @step_count)
}

spec fn Grid.row_of<lanes>(self, n: Int) -> Int {
  if n < 0 { -1 } else { n / @column_count / @step_count }
}

// An arrangement's totals are the sum of its column's, its step's and its row's.
proof fn cell_has_its_totals<lanes>(cells: Grid<lanes>, n: Int, r: Int, a: Int) {
  require n >= 0, 0 <= r < cells.study.recipe_count

  spec (study, steps) = (cells.study, cells.layout.column_tasters)
  spec rows = steps + cells.layout.step_tasters
  claim total_at(study, 0, study.taster_count, n, r, a)
    == total_at(study, 0, steps, cells.column_of(n), r, a)
      + total_at(study, steps, rows, cells.step_of(n), r, a)
      + total_at(study, rows, study.taster_count, cells.row_of(n), r, a)

  extremes.total_splits(study, 0, steps, study.taster_count, n, r, a)
  extremes.total_splits(study, steps, rows, study.taster_count, n / cells.column_count, r, a)
}

// The cells where three ranges cross. Each has its start and its end.
spec data Block { rows: (Int, Int), steps: (Int, Int), columns: (Int, Int) }

spec fn Block.size(self) -> Int {
  (@rows.1 - @rows.0) * (@steps.1 - @steps.0) * (@columns.1 - @columns.0)
}

spec fn Grid.is_in<lanes>(self, block: Block, n: Int) -> Bool {
  block.rows.0 <= @row_of(n) < block.rows.1
    and block.steps.0 <= @step_of(n) < block.steps.1
    and block.columns.0 <= @column_of(n) < block.columns.1
}

// Has the tally visited each of the block's arrangements once, and no other?
spec fn Grid.has_block<lanes>(self, tally: Tally, block: Block) -> Bool {
  tally.visited == block.size() and every n: Int { tally.times(n) == Int(@is_in(block, n)) }
}

spec fn Grid.adds_block<lanes>(self, before: Tally, after: Tally, block: Block) -> Bool {
  after.visited == before.visited + block.size()
    and every n: Int { after.times(n) == before.times(n) + Int(@is_in(block, n)) }
}

spec fn Grid.are_columns<lanes>(self, columns: Edge<lanes>) -> Bool {
  columns.is_of(@study, 0, @layout.column_tasters) and columns.end() <= @column_count
}

spec fn Grid.is_step<lanes>(self, steps: Edge<side>) -> Bool {
  steps.is_of(@study, @layout.column_tasters, @layout.column_tasters + @layout.step_tasters)
    and steps.end() <= @step_count
}

spec fn Grid.are_rows<lanes>(self, rows: Edge<side>) -> Bool {
  rows.is_of(@study, @layout.column_tasters + @layout.step_tasters, @study.taster_count)
}

// Do these follow each other from `start`, with no gap or overlap?
spec fn Grid.are_steps<lanes>(self, steps: [Edge<side>], start: Int) -> Bool {
  every i, each in steps { @is_step(each) and each.first == end_of(steps, i, start) }
}

// Where the first `count` of them end.
spec fn end_of(steps: [Edge<side>], count: Int, start: Int) -> Int {
  require 0 <= count <= steps.size

  if count == 0 { start } else { steps[count - 1].end() }
}

spec fn steps_of(steps: [Edge<side>]) -> (Int, Int) {
  if steps.size == 0 { (0, 0) } else { (steps[0].first, steps[steps.size - 1].end()) }
}

spec fn Grid.is_strip<lanes>(self, strip: Strip<lanes>) -> Bool {
  @are_columns(strip.columns) and @are_steps(strip.steps, steps_of(strip.steps).0)
}

spec fn block_of<lanes>(strip: Strip<lanes>, start: Int, end: Int) -> Block {
  Block {
    rows: (start, end),
    steps: steps_of(strip.steps),
    columns: (strip.columns.first, strip.columns.end()),
  }
}

// The numbers of a block's arrangements.
spec fn Grid.numbers_in<lanes>(self, block: Block) -> Numbers {
  require 0 <= block.rows.0 <= block.rows.1
  require 0 <= block.steps.0 <= block.steps.1 <= @step_count
  require 0 <= block.columns.0 <= block.columns.1 <= @column_count

  spec rows = range_list(block.rows.0, block.rows.1)
  spec lines = crossed(rows, block.steps, @step_count)
  claim result.list.size == block.size()
  claim every n: Int { result.list.count_of(n) == Int(@is_in(block, n)) } by {
    counts_crossed(lines, block.columns, @column_count, n)
    counts_crossed(rows, block.steps, @step_count, n / @column_count)
    counts_range(block.rows.0, block.rows.1, @row_of(n))
  }

  line_numbers = crossed(range_list(block.rows.0, block.rows.1), block.steps, @step_count)
  Numbers { list: crossed(line_numbers, block.columns, @column_count) }
}

// The number whose slower digits make `high`, and whose fastest is `low` once it's reflected.
spec fn joined(high: Int, low: Int, size: Int) -> Int {
  high * size + if high % 2 == 0 { low } else { size - 1 - low }
}

spec fn line_of(high: Int, start: Int, end: Int, size: Int) -> List<Int> {
  range_list(start, end).map(low => joined(high, low, size))
}

spec fn crossed(highs: [Int], lows: (Int, Int), size: Int) -> List<Int> {
  require 0 <= lows.0 <= lows.1 <= size, every high in highs { high >= 0 }
  claim result.size == highs.size * (lows.1 - lows.0)
  claim every n in result { n >= 0 }

  last = highs.last() else return []
  crossed(highs[..highs.size - 1], lows, size) + line_of(last, lows.0, lows.1, size)
}

proof fn counts_range(start: Int, end: Int, n: Int) {
  require start <= end
  decreases end - start
  claim range_list(start, end).count_of(n) == Int(start <= n < end)

  if start < end { counts_range(start, end - 1, n) }
}

proof fn counts_line(high: Int, start: Int, end: Int, size: Int, n: Int) {
  require high >= 0, 0 <= start <= end <= size, size >= 1
  decreases end - start
  claim line_of(high, start, end, size).count_of(n)
    == Int(n >= 0 and n / size == high and start <= reflected(n, size) < end)

  if start < end { counts_line(high, start, end - 1, size, n) }
}

proof fn counts_crossed(highs: [Int], lows: (Int, Int), size: Int, n: Int) {
  require 0 <= lows.0 <= lows.1 <= size, size >= 1, every high in highs { high >= 0 }
  decreases highs.size
  claim crossed(highs, lows, size).count_of(n)
    == if n >= 0 and lows.0 <= reflected(n, size) < lows.1 { highs.count_of(n / size) } else { 0 }

  if highs.last() is some(last) {
    counts_crossed(highs[..highs.size - 1], lows, size, n)
    counts_line(last, lows.0, lows.1, size, n)
  }
}

// The part of a block that's in the bands `start..end`.
spec fn Block.bands(self, start: Int, end: Int) -> Block {
  Block { ..self, rows: (min(@rows.0 + start * side, @rows.1), min(@rows.0 + end * side, @rows.1)) }
}

proof fn bands_add_up<lanes>(cells: Grid<lanes>, parts: [Part], count: Int, block: Block) {
  require threads.are_adjoining(parts), 0 <= count <= parts.size
  require every part in parts {
    cells.has_block(part.tally, block.bands(part.start, part.end))
  }

  decreases count

  spec done = block.bands(0, threads.end_of(parts, count))
  claim threads.end_of(parts, count) >= 0
  claim parts[..count].sum(part => part.tally.visited) == done.size()
  claim every n: Int {
    threads.times_in(parts[..count], n) == Int(cells.is_in(done, n))
  }

  if count > 0 { bands_add_up(cells, parts, count - 1, block) }
}

proof fn every_row_is_a_range<lanes>(cells: Grid<lanes>, start: Int, end: Int) {
  require 0 <= start <= end

  spec size = cells.column_count * cells.step_count
  claim every n: Int {
    (start <= cells.row_of(n) < end) == (start * size <= n < end * size)
  }
}
