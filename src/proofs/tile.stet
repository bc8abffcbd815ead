part of tile

// All that counting one tile reads.
spec data Tile<lanes> {
  study: Study,
  levels: List<Level>,
  lines: Lines,
  rows: Edge<side>,
  steps: Edge<side>,
  columns: Edge<lanes>,
  row_terms: List<Terms<lanes>>,
  step_terms: List<Terms<lanes>>,
  first_terms: Int,  // where this tile's are among `step_terms`
}

spec fn KeyCounter.view<lanes>(
  self,
  tile: Int,
  rows: Edge<side>,
  steps: Edge<side>,
) -> Tile<lanes> {
  Tile {
    study: @study,
    levels: @levels,
    lines: @lines,
    rows,
    steps,
    columns: @strip.columns,
    row_terms: @row_terms,
    step_terms: @step_terms,
    first_terms: tile * @row_terms.size,
  }
}

// What the counts rest on: in each cell, no bound, key or F32 puts an attribute on the wrong side
// of the target's level, though any of them may leave it in doubt. That they don't is only tested.
spec fn Tile.is_close_enough<lanes>(self, target: Int) -> Bool {
  opaque

  @has_attribute(target) and @levels[target].maybe > 0 and every line in 0..line_count {
    every c in 0..@columns.count {
      if has_line(@rows, @steps, line) { @is_close_at(line, c, target) }
    }
  }
}

spec fn Tile.is_close_at<lanes>(self, line: Int, c: Int, target: Int) -> Bool {
  require @has_attribute(target), 0 <= line < line_count, 0 <= c < lanes

  level = @levels[target]
  cell = Cell {
    rows: @rows,
    row: line / side,
    steps: @steps,
    step: line % side,
    columns: @columns,
    column: c,
  }

  cell.is_close_enough(@study, target, level) and every own in 0..target + 1 {
    @parts(line, c).are_possible(@study, own)
      and if @reaches(line, c, own, target) {
        @lines.possibly(line, own, target) and @terms(own).key(line, c) >= level.maybe
      } else {
        not @lines.surely(line, own, target) and @terms(own).key(line, c) < level.sure
      }
  }
}

spec fn Tile.has_attribute<lanes>(self, a: Int) -> Bool {
  0 <= a < @levels.size
    and @study.attributes.size == @levels.size
    and @lines.needs.size == @levels.size
}

spec fn Tile.is_planned<lanes>(self) -> Bool {
  @study.attributes.size == @levels.size
    and @lines.needs.size == @levels.size
    and every a in 0..@levels.size {
      every k in 0..line_count { @lines.is_planned(k, a, has_line(@rows, @steps, k)) }
    }
}

spec fn Tile.parts<lanes>(self, line: Int, c: Int) -> Parts {
  require 0 <= line < line_count, 0 <= c < lanes

  Parts {
    row: @rows.totals[line / side],
    step: @steps.totals[line % side],
    column: @columns.totals[c],
  }
}

spec fn Tile.reaches<lanes>(self, line: Int, c: Int, own: Int, target: Int) -> Bool {
  require @has_attribute(target), 0 <= own <= target, 0 <= line < line_count, 0 <= c < lanes

  @parts(line, c).reach(@study, own, @study.attributes[target].observed)
}

// 1 for each of a column's cells where the attribute, or a weaker one, reaches its real strength.
spec fn Tile.column_hits<lanes>(self, a: Int, c: Int) -> List<Int> {
  require @has_attribute(a), 0 <= c < lanes

  range_list(0, line_count)
    .map(line => Int(has_line(@rows, @steps, line) and @parts(line, c).any_reach(@study, a)))
}

spec fn Tile.true_hits<lanes>(self, a: Int, columns: Int) -> Int {
  require @has_attribute(a), 0 <= columns <= lanes
  decreases columns

  if columns == 0 {
    0
  } else {
    @true_hits(a, columns - 1) + @column_hits(a, columns - 1).sum()
  }
}

// One attribute's hits so far in a band.
spec data Counts<lanes> { by_column: [u16; lanes], other: Int }

spec fn KeyCounter.counts<lanes>(self, a: Int) -> Counts<lanes> {
  Counts { by_column: @hits.get(a) else [u16(0); lanes], other: @other_hits.get(a) else 0 }
}

spec fn Counts.total<lanes>(self, columns: Int) -> Int {
  require 0 <= columns <= lanes

  @by_column[..columns].sum() + @other
}

spec fn Tile.is_counted<lanes>(self, a: Int, before: Counts<lanes>, after: Counts<lanes>) -> Bool {
  opaque

  require @has_attribute(a)

  if @is_close_enough(a) and every hits in before.by_column { hits + line_count <= 65_535 } {
    after.total(@columns.count) == before.total(@columns.count) + @true_hits(a, @columns.count)
  }
}

// One attribute's terms.
spec data OwnTerms<lanes> { rows: Terms<lanes>, steps: Terms<lanes>, lines: [u16; line_count] }

spec fn Tile.terms<lanes>(self, a: Int) -> OwnTerms<lanes> {
  OwnTerms {
    rows: @row_terms.get(a) else [[u16(0); lanes]; side],
    steps: @step_terms.get(@first_terms + a) else [[u16(0); lanes]; side],
    lines: @lines.terms.get(a) else [u16(0); line_count],
  }
}

spec fn key_of(row: u16, step: u16, line: u16) -> u16 {
  opaque

  row +% step +% line
}

spec fn OwnTerms.key<lanes>(self, line: Int, c: Int) -> u16 {
  require 0 <= line < line_count, 0 <= c < lanes

  key_of(@rows[line / side][c], @steps[line % side][c], @lines[line])
}

// Have the keys been brought into the lines of `mask`, but for those that are `left`?
spec fn OwnTerms.are_raised<lanes>(
  self,
  before: [[u16; lanes]],
  after: [[u16; lanes]],
  mask: u64,
  left: u64,
) -> Bool {
  before.size == line_count and after.size == line_count and every line in 0..line_count {
    (has_bit(mask, line) or not has_bit(left, line)) and every c in 0..lanes {
      is_done = has_bit(mask, line) and not has_bit(left, line)
      after[line][c] == if is_done { max(before[line][c], @key(line, c)) } else { before[line][c] }
    }
  }
}

spec fn OwnTerms.raised<lanes>(self, before: [[u16; lanes]], mask: u64) -> List<List<u16>> {
  require before.size == line_count

  range_list(0, lanes).map(c => range_list(0, line_count).map(line => {
    if has_bit(mask, line) { max(before[line][c], @key(line, c)) } else { before[line][c] }
  }))
}

spec fn column_of<lanes>(cells: [[u16; lanes]], c: Int) -> List<u16> {
  require 0 <= c < lanes

  cells.map(line => line[c])
}

// Is each cell one of the first `count` attributes' keys, and at least each that's needed?
spec fn Tile.has_strongest<lanes>(self, strongest: [[u16; lanes]], count: Int) -> Bool {
  opaque

  strongest.size == line_count and count <= @lines.needs.size and every line in 0..line_count {
    every c in 0..lanes { @is_strongest(strongest[line][c], line, c, count) }
  }
}

spec fn Tile.is_strongest<lanes>(self, key: u16, line: Int, c: Int, count: Int) -> Bool {
  require 0 <= line < line_count, 0 <= c < lanes, count <= @lines.needs.size

  (key == 0 or any a in 0..count { @terms(a).key(line, c) == key }) and every a in 0..count {
    if has_bit(@lines.needs[a].keys, line) { @terms(a).key(line, c) <= key }
  }
}

proof fn stays_strongest<lanes>(
  view: Tile<lanes>,
  a: Int,
  before: [[u16; lanes]],
  after: [[u16; lanes]],
) {
  require view.has_attribute(a), view.has_strongest(before, a)
  require view.terms(a).are_raised(before, after, view.lines.needs[a].keys, 0)
  claim view.has_strongest(after, a + 1)
}

spec fn counted(keys: [u16], maybe: u16) -> List<Int> { keys.map(key => Int(key >= maybe)) }

// Have one column's lines in `mask` been compared, but for those that are `left`?
spec fn is_compared(
  keys: [u16],
  maybe: u16,
  mask: u64,
  left: u64,
  count: u16,
  lowest: u16,
) -> Bool {
  keys.size == line_count
    and count + sum_over(left, counted(keys, maybe)) == sum_over(mask, counted(keys, maybe))
    and every line, key in keys {
      if has_bit(mask, line) and not has_bit(left, line) and key >= maybe { lowest <= key }
    }
}

proof fn compares_next(
  keys: [u16],
  maybe: u16,
  mask: u64,
  left: u64,
  count: u16,
  lowest: u16,
  key: u16,
) {
  require is_compared(keys, maybe, mask, left, count, lowest),
    left != 0,
    key == keys[masks.first_set_bit(left)]

  spec rest = masks.clear_first_set_bit(left)
  claim if key >= maybe {
    is_compared(keys, maybe, mask, rest, count +% 1, min(lowest, key))
  } else {
    is_compared(keys, maybe, mask, rest, count, lowest)
  }

  bits.sum_loses_first(left, counted(keys, maybe))
}

proof fn compares_the_rest(keys: [u16], maybe: u16, mask: u64, done: u64, count: u16, lowest: u16) {
  require is_compared(keys, maybe, mask & done, 0, count, lowest)
  claim is_compared(keys, maybe, mask, mask & ~done, count, lowest)

  // The lines that are done and those that are left make up the whole mask.
  bits.sum_splits(mask, done, counted(keys, maybe))
}

// Was the cell counted, with a key that's too close to call?
spec fn Tile.is_doubted<lanes>(self, a: Int, strongest: [[u16; lanes]], line: Int, c: Int) -> Bool {
  require @has_attribute(a), strongest.size == line_count, 0 <= line < line_count, 0 <= c < lanes

  has_bit(@lines.needs[a].contested, line)
    and c < @columns.count
    and @levels[a].maybe <= strongest[line][c] < @levels[a].sure
}

spec fn Tile.notes_doubts<lanes>(
  self,
  a: Int,
  strongest: [[u16; lanes]],
  lowest: [u16; lanes],
  doubted: u32,
) -> Bool {
  require @has_attribute(a), strongest.size == line_count

  every line in 0..line_count {
    every c in 0..lanes {
      if @is_doubted(a, strongest, line, c) {
        lowest[c] < @levels[a].sure and has_bit(doubted, c % width)
      }
    }
  }
}

spec fn Tile.is_miss<lanes>(self, a: Int, strongest: [[u16; lanes]], line: Int, c: Int) -> Bool {
  require @has_attribute(a), strongest.size == line_count

  0 <= line < line_count
    and 0 <= c < lanes
    and @is_doubted(a, strongest, line, c)
    and not @parts(line, c).any_reach(@study, a)
}

spec fn Tile.column_misses<lanes>(self, a: Int, strongest: [[u16; lanes]], c: Int) -> List<Int> {
  require @has_attribute(a), strongest.size == line_count

  range_list(0, line_count).map(line => Int(@is_miss(a, strongest, line, c)))
}

// How many cells were wrongly counted, by column.
spec fn Tile.misses<lanes>(self, a: Int, strongest: [[u16; lanes]]) -> List<Int> {
  require @has_attribute(a), strongest.size == line_count

  range_list(0, lanes).map(c => @column_misses(a, strongest, c).sum())
}

spec fn Recheck.view<lanes>(self) -> Tile<lanes> { @counter.view(@tile, @rows, @steps) }

spec fn Recheck.is_ready<lanes>(self) -> Bool {
  @view().is_planned() and @attribute < @counter.levels.size
}

// If the floats are within their allowances, were just that many cells wrongly counted?
spec fn Recheck.is_miss_count<lanes>(self, count: Int) -> Bool {
  require @is_ready()

  if @view().is_close_enough(@attribute) {
    count == @view().misses(@attribute, @counter.strongest).sum()
  }
}

proof fn needs_a_miss<lanes>(view: Tile<lanes>, a: Int, strongest: [[u16; lanes]], c: Int) {
  require view.has_attribute(a), strongest.size == line_count, 0 <= c < lanes
  claim view.misses(a, strongest)[c] == 0
    or any line in 0..line_count { view.is_doubted(a, strongest, line, c) }
}

proof fn has_no_misses<lanes>(view: Tile<lanes>, a: Int, strongest: [[u16; lanes]]) {
  require view.has_attribute(a), strongest.size == line_count
  require every line in 0..line_count {
    every c in 0..lanes { not view.is_doubted(a, strongest, line, c) }
  }

  claim view.misses(a, strongest).sum() == 0

  prove every c in 0..lanes { view.misses(a, strongest)[c] == 0 }
}

proof fn cell_is_close<lanes>(view: Tile<lanes>, a: Int, line: Int, c: Int) {
  require view.is_planned(),
    view.has_attribute(a),
    0 <= line < line_count,
    0 <= c < view.columns.count
  claim view.lines.is_planned(line, a, has_line(view.rows, view.steps, line))
  claim if view.is_close_enough(a) and has_line(view.rows, view.steps, line) {
    view.levels[a].maybe > 0 and view.is_close_at(line, c, a)
  }
}

proof fn column_is_right<lanes>(view: Tile<lanes>, a: Int, strongest: [[u16; lanes]], c: Int) {
  require view.is_planned(),
    view.has_attribute(a),
    view.is_close_enough(a),
    0 <= c < view.columns.count
  require strongest.size == line_count, view.has_strongest(strongest, a + 1)

  spec needs = view.lines.needs[a]
  spec maybes = counted(column_of(strongest, c), view.levels[a].maybe)
  claim view.column_hits(a, c).sum()
    == needs.all_hit.count_ones() + sum_over(needs.contested, maybes) - view.misses(a, strongest)[c]

  (hits, misses) = (view.column_hits(a, c), view.column_misses(a, strongest, c))
  prove every line in 0..line_count {
    hits[line]
      == Int(has_bit(needs.all_hit, line))
        + (if has_bit(needs.contested, line) { maybes[line] } else { 0 })
        - misses[line]
  } by {
    cell_is_close(view, a, line, c)
    unfold view.has_strongest(strongest, a + 1)
    prove view.is_strongest(strongest[line][c], line, c, a + 1)
    if has_line(view.rows, view.steps, line) {
      is_hit = view.parts(line, c).any_reach(view.study, a)
      prove if has_bit(needs.all_hit, line) { is_hit }
      prove if strongest[line][c] >= view.levels[a].sure { is_hit }
      prove if is_hit and not has_bit(needs.all_hit, line) {
        has_bit(needs.contested, line) and strongest[line][c] >= view.levels[a].maybe
      }
    }
  }

  bits.column_adds_up(hits, needs.all_hit, needs.contested, maybes, misses)
  bits.counts_ones(needs.all_hit)
}

// Has each column gained its contested keys from `maybe` up?
spec fn Tile.has_gained<lanes>(
  self,
  a: Int,
  strongest: [[u16; lanes]],
  before: Counts<lanes>,
  after: Counts<lanes>,
) -> Bool {
  require @has_attribute(a)

  every c, hits in before.by_column {
    gain = sum_over(@lines.needs[a].contested, counted(column_of(strongest, c), @levels[a].maybe))
    if hits + line_count <= 65_535 { after.by_column[c] == hits + gain }
  }
}

proof fn adds_up<lanes>(
  view: Tile<lanes>,
  a: Int,
  strongest: [[u16; lanes]],
  before: Counts<lanes>,
  after: Counts<lanes>,
) {
  require view.is_planned(),
    view.has_attribute(a),
    strongest.size == line_count,
    view.has_strongest(strongest, a + 1)
  require view.has_gained(a, strongest, before, after)
  require if view.is_close_enough(a) {
    after.other
      == before.other
        + view.lines.needs[a].all_hit.count_ones() * view.columns.count
        - view.misses(a, strongest).sum()
  }

  claim view.is_counted(a, before, after)

  if view.is_close_enough(a) and every hits in before.by_column { hits + line_count <= 65_535 } {
    (misses, count) = (view.misses(a, strongest), view.columns.count)
    settled = view.lines.needs[a].all_hit.count_ones()
    prove every c in 0..count {
      view.column_hits(a, c).sum() == settled + after.by_column[c] - before.by_column[c] - misses[c]
    } by {
      column_is_right(view, a, strongest, c)
    }

    columns_add_up(view, a, count, settled, before.by_column, after.by_column, misses)
    prove every c in count..lanes { misses[c] == 0 } by { needs_a_miss(view, a, strongest, c) }
    bits.sum_is_whole(0, misses[count..])
  }
}

proof fn columns_add_up<lanes>(
  view: Tile<lanes>,
  a: Int,
  count: Int,
  settled: Int,
  before: [u16; lanes],
  after: [u16; lanes],
  misses: [Int],
) {
  require view.has_attribute(a), 0 <= count <= lanes, misses.size == lanes
  require every c in 0..count {
    view.column_hits(a, c).sum() == settled + after[c] - before[c] - misses[c]
  }

  decreases count
  claim view.true_hits(a, count)
    == settled * count + after[..count].sum() - before[..count].sum() - misses[..count].sum()

  if count > 0 {
    columns_add_up(view, a, count - 1, settled, before, after, misses)
  }
}

// The values at one position of each vector.
spec fn at_position(values: [Int], k: Int) -> List<Int> {
  range_list(0, values.size / width).map(vector => values.get(vector * width + k) else 0)
}

spec fn by_position(values: [Int]) -> List<Int> {
  range_list(0, width).map(k => at_position(values, k).sum())
}

proof fn positions_have_all(values: [Int]) {
  require values.size % width == 0
  decreases values.size
  claim by_position(values).sum() == values.sum()

  if values.size > 0 {
    (earlier, last) = (values[..values.size - width], values[values.size - width..])
    positions_have_all(earlier)
    prove every k in 0..width { by_position(values)[k] == by_position(earlier)[k] + last[k] }
  }
}

proof fn positions_add_up(values: [Int], positions: u64) {
  require values.size % width == 0,
    every c, value in values { value == 0 or has_bit(positions, c % width) }
  claim sum_over(positions, by_position(values)) == values.sum()

  prove every k in 0..width { by_position(values)[k] == 0 or has_bit(positions, k) } by {
    bits.sum_is_whole(0, at_position(values, k))
  }

  positions_have_all(values)
}

spec fn has_column(vectors: [u32], c: Int) -> Bool {
  has_bit(vectors.get(c / width) else 0, c % width)
}

// Are these the doubted cells of a line that no attribute from `from` up has turned into a hit? The
// first `done` columns have tried one more attribute.
spec fn Tile.are_line_misses<lanes>(
  self,
  a: Int,
  strongest: [[u16; lanes]],
  line: Int,
  vectors: [u32],
  from: Int,
  done: Int,
) -> Bool {
  require @has_attribute(a), strongest.size == line_count, 0 <= line < line_count

  not @is_close_enough(a) or every c in 0..lanes {
    has_column(vectors, c)
      == (@is_doubted(a, strongest, line, c) and not @any_reaches(line, c, from - Int(c < done), a))
  }
}

spec fn Tile.any_reaches<lanes>(self, line: Int, c: Int, from: Int, target: Int) -> Bool {
  require @has_attribute(target), 0 <= line < line_count, 0 <= c < lanes
  decreases target + 1 - from
  claim if from >= 0 {
    result == any own in from..target + 1 { @reaches(line, c, own, target) }
  }

  0 <= from <= target
    and (@reaches(line, c, from, target) or @any_reaches(line, c, from + 1, target))
}

spec fn Tile.are_misses<lanes>(
  self,
  a: Int,
  strongest: [[u16; lanes]],
  misses: CellMasks<lanes>,
  from: Int,
) -> Bool {
  require @has_attribute(a), strongest.size == line_count

  every line in 0..line_count { @are_line_misses(a, strongest, line, misses[line], from, 0) }
}

proof fn needs_keys<lanes>(view: Tile<lanes>, own: Int, a: Int, line: Int) {
  require view.is_planned(), view.has_attribute(a), 0 <= own <= a, 0 <= line < line_count
  claim every c in 0..view.columns.count {
    if view.is_close_enough(a) and has_bit(view.lines.needs[a].contested, line) {
      view.parts(line, c).are_possible(view.study, own)
        and if view.reaches(line, c, own, a) {
          has_bit(view.lines.needs[own].keys, line)
            and view.terms(own).key(line, c) >= view.levels[a].maybe
        }
    }
  } by {
    cell_is_close(view, a, line, c)
  }
}

proof fn counts_columns(vectors: [u32], flags: [Int]) {
  require flags.size == vectors.size * width,
    every c, flag in flags { flag == Int(has_column(vectors, c)) }
  decreases vectors.size
  claim vectors.sum(mask => mask.count_ones()) == flags.sum()

  if vectors.last() is some(last) {
    counts_columns(vectors[..vectors.size - 1], flags[..flags.size - width])
    bits.counts_flags(last, flags[flags.size - width..])
    bits.counts_ones32(last)
  }
}

proof fn masks_add_up<lanes>(
  view: Tile<lanes>,
  a: Int,
  strongest: [[u16; lanes]],
  misses: CellMasks<lanes>,
) {
  require view.has_attribute(a),
    strongest.size == line_count,
    view.are_misses(a, strongest, misses, 0)
  claim if view.is_close_enough(a) {
    misses.sum(line => line.sum(mask => mask.count_ones())) == view.misses(a, strongest).sum()
  }

  if view.is_close_enough(a) {
    lines_add_up(view, a, strongest, misses, line_count)
    prove view.misses_before(a, strongest, line_count) == view.misses(a, strongest)
  }
}

// The misses in the first `count` lines, by column.
spec fn Tile.misses_before<lanes>(
  self,
  a: Int,
  strongest: [[u16; lanes]],
  count: Int,
) -> List<Int> {
  require @has_attribute(a), strongest.size == line_count, 0 <= count <= line_count

  range_list(0, lanes).map(c => @column_misses(a, strongest, c)[..count].sum())
}

proof fn lines_add_up<lanes>(
  view: Tile<lanes>,
  a: Int,
  strongest: [[u16; lanes]],
  misses: CellMasks<lanes>,
  count: Int,
) {
  require view.has_attribute(a), strongest.size == line_count, 0 <= count <= line_count
  require view.is_close_enough(a), view.are_misses(a, strongest, misses, 0)
  decreases count
  claim misses[..count].sum(line => line.sum(mask => mask.count_ones()))
    == view.misses_before(a, strongest, count).sum()

  if count == 0 {
    bits.sum_is_whole(0, view.misses_before(a, strongest, 0))
  } else {
    last = count - 1
    flags = range_list(0, lanes).map(c => Int(view.is_miss(a, strongest, last, c)))
    lines_add_up(view, a, strongest, misses, last)
    prove view.are_line_misses(a, strongest, last, misses[last], 0, 0)
    counts_columns(misses[last], flags)
    extremes.sums_add(
      view.misses_before(a, strongest, last),
      flags,
      view.misses_before(a, strongest, count),
    )
  }
}
