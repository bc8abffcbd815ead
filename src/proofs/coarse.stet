part of coarse

// All that counting one tile reads.
spec data Tile<bytes> {
  tables: List<Table<bytes>>,
  group: Int,
  column_count: Int,
  lines: Lines,
  rows: Edge<side>,
  steps: Edge<side>,
  row_numbers: List<[u16; side]>,
  step_numbers: List<[u16; side]>,
  first_numbers: Int,  // where this tile's are among `step_numbers`
}

spec fn TableCounter.view<bytes>(
  self,
  tile: Int,
  rows: Edge<side>,
  steps: Edge<side>,
) -> Tile<bytes> {
  Tile {
    tables: @tables.by_attribute,
    group: @group,
    column_count: @column_count,
    lines: @lines,
    rows,
    steps,
    row_numbers: @row_numbers,
    step_numbers: @step_numbers,
    first_numbers: tile * @hits.size,
  }
}

// What an attribute's table has for one line.
spec fn Tile.heights<bytes>(self, a: Int, line: Int) -> [Height; bytes] {
  opaque

  require 0 <= line < line_count

  blank = [Height(0); bytes]
  own = @tables.get(a) else return blank
  from_rows = @row_numbers.get(a) else return blank
  from_steps = @step_numbers.get(@first_numbers + a) else return blank
  slot = own.slots.get(from_rows[line / side] +% from_steps[line % side]) else return blank
  if slot < own.slot_count {
    own.cells.get(@group * own.slot_count + slot) else blank
  } else {
    blank
  }
}

// What the counts rest on: no line's bound is at odds with a cell's height. That's only tested.
spec fn Tile.is_bounded<bytes>(self, target: Int) -> Bool {
  opaque

  0 <= target < @lines.needs.size and 0 <= @column_count <= bytes and every line in 0..line_count {
    every c in 0..bytes {
      if has_line(@rows, @steps, line) { @is_bounded_at(line, c, target) }
    }
  }
}

spec fn Tile.is_bounded_at<bytes>(self, line: Int, c: Int, target: Int) -> Bool {
  require target < @lines.needs.size, 0 <= line < line_count, 0 <= c < bytes

  every own in 0..target + 1 {
    if @heights(own, line)[c] > target {
      c < @column_count and @lines.possibly(line, own, target)
    } else {
      c >= @column_count or not @lines.surely(line, own, target)
    }
  }
}

spec fn Tile.is_planned<bytes>(self) -> Bool {
  every a in 0..@lines.needs.size {
    every k in 0..line_count { @lines.is_planned(k, a, has_line(@rows, @steps, k)) }
  }
}

spec fn Tile.is_hit<bytes>(self, a: Int, line: Int, c: Int) -> Bool {
  require 0 <= line < line_count, 0 <= c < bytes

  has_line(@rows, @steps, line) and any own in 0..a + 1 { @heights(own, line)[c] > a }
}

spec fn Tile.column_hits<bytes>(self, a: Int, c: Int) -> List<Int> {
  require 0 <= c < bytes

  range_list(0, line_count).map(line => Int(@is_hit(a, line, c)))
}

spec fn Tile.true_hits<bytes>(self, a: Int, columns: Int) -> Int {
  require 0 <= columns <= bytes
  decreases columns

  if columns == 0 {
    0
  } else {
    @true_hits(a, columns - 1) + @column_hits(a, columns - 1).sum()
  }
}

spec fn Tile.is_counted<bytes>(self, a: Int, gain: Int) -> Bool {
  if @is_bounded(a) { gain == @true_hits(a, bytes) }
}

spec fn Entries.at<bytes>(self, line: Int) -> [Height; bytes] {
  require 0 <= line < line_count

  slot = @slots.get(@numbers[line]) else return [Height(0); bytes]
  @cells.get(slot) else [Height(0); bytes]
}

// Have the heights been brought into the lines of `mask`, but for those that are `left`?
spec fn Entries.are_raised<bytes>(
  self,
  before: [[Height; bytes]],
  after: [[Height; bytes]],
  mask: u64,
  left: u64,
) -> Bool {
  before.size == line_count and after.size == line_count and every line in 0..line_count {
    (has_bit(mask, line) or not has_bit(left, line)) and every c in 0..bytes {
      is_done = has_bit(mask, line) and not has_bit(left, line)
      after[line][c] == if is_done { max(before[line][c], @at(line)[c]) } else { before[line][c] }
    }
  }
}

spec fn Entries.flags<bytes>(
  self,
  before: [[Height; bytes]],
  mask: u64,
  position: Int,
) -> List<List<Int>> {
  require before.size == line_count

  range_list(0, bytes).map(c => range_list(0, line_count).map(line => {
    Int(before[line][c] > position or (has_bit(mask, line) and @at(line)[c] > position))
  }))
}

spec fn column_above<bytes>(highest: [[Height; bytes]], c: Int, position: Int) -> List<Int> {
  require 0 <= c < bytes

  highest.map(line => Int(line[c] > position))
}

spec fn cells_above<bytes>(
  highest: [[Height; bytes]],
  mask: u64,
  position: Int,
  columns: Int,
) -> Int {
  require 0 <= columns <= bytes
  decreases columns
  claim if mask == 0 { result == 0 }

  if columns == 0 { return 0 }
  cells_above(highest, mask, position, columns - 1)
    + sum_over(mask, column_above(highest, columns - 1, position))
}

proof fn sums_lose_first(mask: u64, flags: [List<Int>]) {
  require mask != 0
  claim every own in flags {
    sum_over(mask, own)
      == sum_over(masks.clear_first_set_bit(mask), own)
        + (own.get(masks.first_set_bit(mask)) else 0)
  } by {
    bits.sum_loses_first(mask, own)
  }
}

// Is each cell one of the first `count` attributes' heights, and at least each that's needed?
spec fn Tile.has_highest<bytes>(self, highest: [[Height; bytes]], count: Int) -> Bool {
  opaque

  highest.size == line_count and count <= @lines.needs.size and every line in 0..line_count {
    every c in 0..bytes { @is_highest(highest[line][c], line, c, count) }
  }
}

spec fn Tile.is_highest<bytes>(self, height: Int, line: Int, c: Int, count: Int) -> Bool {
  require 0 <= line < line_count, 0 <= c < bytes, count <= @lines.needs.size

  (height == 0 or any a in 0..count { @heights(a, line)[c] == height }) and every a in 0..count {
    if has_bit(@lines.needs[a].keys, line) { @heights(a, line)[c] <= height }
  }
}

proof fn stays_highest<bytes>(
  view: Tile<bytes>,
  a: Int,
  entries: Entries<bytes>,
  before: [[Height; bytes]],
  after: [[Height; bytes]],
) {
  require 0 <= a < view.lines.needs.size, view.has_highest(before, a)
  require every k in 0..line_count { entries.at(k) == view.heights(a, k) }
  require entries.are_raised(before, after, view.lines.needs[a].keys, 0)
  claim view.has_highest(after, a + 1)
}

proof fn adds_up<bytes>(view: Tile<bytes>, a: Int, highest: [[Height; bytes]], columns: Int) {
  require view.is_planned(), 0 <= a < view.lines.needs.size, 0 <= columns <= bytes
  require highest.size == line_count, view.has_highest(highest, a + 1)
  decreases columns

  spec needs = view.lines.needs[a]
  claim if view.is_bounded(a) {
    0 <= view.column_count <= bytes
      and view.true_hits(a, columns)
        == needs.all_hit.count_ones() * min(columns, view.column_count)
          + cells_above(highest, needs.contested, a, columns)
  }

  if columns > 0 and view.is_bounded(a) {
    adds_up(view, a, highest, columns - 1)
    column_is_right(view, a, highest, columns - 1)
  }
}

proof fn column_is_right<bytes>(view: Tile<bytes>, a: Int, highest: [[Height; bytes]], c: Int) {
  require view.is_planned(), 0 <= a < view.lines.needs.size, 0 <= c < bytes, view.is_bounded(a)
  require highest.size == line_count, view.has_highest(highest, a + 1)

  spec needs = view.lines.needs[a]
  spec settled = if c < view.column_count { needs.all_hit } else { 0 }
  claim view.column_hits(a, c).sum()
    == settled.count_ones() + sum_over(needs.contested, column_above(highest, c, a))

  (hits, above) = (view.column_hits(a, c), column_above(highest, c, a))
  prove every line in 0..line_count {
    hits[line]
      == Int(has_bit(settled, line)) + if has_bit(needs.contested, line) { above[line] } else { 0 }
  } by {
    unfold view.is_bounded(a)
    unfold view.has_highest(highest, a + 1)
    prove if has_line(view.rows, view.steps, line) { view.is_bounded_at(line, c, a) }
  }

  no_misses = hits.map(_ => 0)
  bits.column_adds_up(hits, settled, needs.contested, above, no_misses)
  bits.counts_ones(settled)
}
