// Counts tiles of the grid by their keys, a line at a time, with a cell in each vector lane.
part proofs/tile

import masks
import ./bits { next_bit, sum_over }
import ./counter { Counter, Strip }
import ./doubts { Cell, ExactTest, Parts }
import ./edge { Edge, side }
import ./extremes
import ./keys { Level, offset, term }
import ./lines { Lines, has_line, line_count }
import ./study { Study }
import ./tally { Hits }

// How many keys fill a vector.
const width = 32

// A band can't have more tiles than this, or a column's hits would wrap.
pub const max_tiles = 65_535 / line_count

// What each of a tile's rows, or each of its steps, adds to every column's key for one attribute.
pub type Terms<lanes> = [[u16; lanes]; side]

// The lists are by attribute, unless they say otherwise.
pub type KeyCounter<lanes> {
  study: read Study,
  levels: [Level],
  strip: read Strip<lanes>,
  step_terms: [Terms<lanes>],  // for each tile of a band in turn
  row_terms: List<Terms<lanes>>,
  lines: Lines,
  strongest: List<[u16; lanes]>,  // by line: each cell's largest key among the attributes so far
  hits: List<[u16; lanes]>,       // each column's hits in this band, among the contested lines
  other_hits: List<Int>,          // those in the other lines, less any that proved to be misses
}
  where study.attributes.size == levels.size,
    lines.needs.size == levels.size,
    hits.size == levels.size,
    other_hits.size == levels.size,
    strongest.size == line_count

// These are the largest part of a counter, so the threads share them.
pub fn step_terms_of<lanes>(strip: Strip<lanes>) -> List<Terms<lanes>> {
  count = strip.column_squares.size
  var terms = List.filled(strip.steps.size * count, [[u16(0); lanes]; side])
  for tile, steps in strip.steps {
    write_terms(steps, strip.columns, [], edit terms.chunk(tile, count))
  }

  terms
}

pub fn KeyCounter.new<lanes>(
  study: Study,
  levels: [Level],
  strip: Strip<lanes>,
  step_terms: [Terms<lanes>],
) -> KeyCounter<lanes> {
  require strip.steps.size <= max_tiles

  KeyCounter {
    study,
    levels,
    strip,
    step_terms,
    row_terms: List.filled(levels.size, [[u16(0); lanes]; side]),
    lines: copy strip.lines,
    strongest: List.filled(line_count, [u16(0); lanes]),
    hits: List.filled(levels.size, [u16(0); lanes]),
    other_hits: List.filled(levels.size, 0),
  }
}

pub KeyCounter<lanes> is Counter {
  fn start_band(edit self, rows: Edge<side>) {
    strip = @strip
    write_terms(rows, strip.columns, strip.column_squares, edit @row_terms)
  }

  fn add_tile(edit self, tile: Size, rows: Edge<side>, steps: Edge<side>) {
    @lines.plan(rows, steps)
    @count_tile(tile, rows, steps)
  }

  fn finish_band(edit self, edit hits: [Hits]) { @flush(edit hits) }
}

simd fn KeyCounter.flush<lanes>(edit self, edit totals: [Hits]) {
  for attribute, edit hits in @hits {
    var sum: u32 = 0
    for count in hits[..@strip.columns.count] { sum +%= count }
    totals[attribute].add(Hits { family: sum + @other_hits[attribute] })
    (hits, @other_hits[attribute]) = ([0; lanes], 0)
  }
}

// Each term is twice the product of two points, plus the column's entry in `squares` if it has one.
simd fn write_terms<lanes>(
  own: Edge<side>,
  columns: Edge<lanes>,
  squares: [[F32; lanes]],
  edit terms: [Terms<lanes>],
) {
  for attribute, edit own_terms in terms {
    points = own.points.chunk(attribute, own.axis_count)
    column_points = columns.points.chunk(attribute, own.axis_count)
    var first = [offset; lanes]
    if attribute < squares.size {
      for k in 0..lanes { first[k] += squares[attribute][k] }
    }

    for i, edit line in own_terms[..own.count] {
      var sums = copy first
      for axis, positions in column_points {
        twice = 2.0 * points[axis][i]
        for k in 0..lanes { sums[k] = positions[k].mul_add(twice, sums[k]) }
      }

      for k in 0..lanes { line[k] = term(sums[k]) }
    }
  }
}

// Does what `Tally.add` does for the family counts, an attribute at a time.
pub simd fn KeyCounter.count_tile<lanes>(
  edit self,
  tile: Size,
  rows: Edge<side>,
  steps: Edge<side>,
) {
  spec view = (old self).view(tile, rows, steps)
  proved require view.is_planned()

  // If the floats are within their allowances, it counts just the cells that tie or beat each real
  // strength in exact integers.
  claim every a in 0..@levels.size { view.is_counted(a, (old self).counts(a), @counts(a)) }

  for edit cells in @strongest { cells = [0; lanes] }
  for attribute in 0..@levels.size {
    invariant every a in attribute..@levels.size { @counts(a) == (old self).counts(a) }

    @count_attribute(tile, attribute, rows, steps)
  }
}

inline fn KeyCounter.count_attribute<lanes>(
  edit self,
  tile: Size,
  attribute: Size,
  rows: Edge<side>,
  steps: Edge<side>,
) {
  spec view = (old self).view(tile, rows, steps)
  proved require view.is_planned()
    and attribute < @levels.size
    and view.has_strongest(@strongest, attribute)
  claim view.has_strongest(@strongest, attribute + 1)
  claim view.is_counted(attribute, (old self).counts(attribute), @counts(attribute))
  claim every a in 0..@levels.size { a == attribute or @counts(a) == (old self).counts(a) }

  (level, needs) = (@levels[attribute], @lines.needs[attribute])
  @other_hits[attribute] += needs.all_hit.count_ones() * @strip.columns.count
  row_terms = @row_terms[attribute]
  step_terms = @step_terms[tile * @row_terms.size + attribute]
  line_terms = @lines.terms[attribute]

  // Each kind of line has its own loop, since a branch on the kind would be unpredictable.
  raise_lines(edit @strongest, needs.keys & ~needs.contested, row_terms, step_terms, line_terms)
  if needs.contested == 0 {
    proof stays_strongest(view, attribute, old @strongest, @strongest)
    proof adds_up(view, attribute, @strongest, (old self).counts(attribute), @counts(attribute))
    return
  }

  var counts = [u16(0); lanes], lowest = [u16.max_value(); lanes]
  compare_lines(
    edit @strongest,
    needs,
    row_terms,
    step_terms,
    line_terms,
    level.maybe,
    edit counts,
    edit lowest,
  )
  proof stays_strongest(view, attribute, old @strongest, @strongest)

  edit hits = @hits[attribute]
  for k in 0..lanes { hits[k] +%= counts[k] }
  prove every c, before in (old @hits)[attribute] { @hits[attribute][c] == before +% counts[c] }
  prove view.has_gained(attribute, @strongest, (old self).counts(attribute), @counts(attribute))

  doubted = positions_below(lowest, level.sure)
  prove view.notes_doubts(attribute, @strongest, lowest, doubted)
  if doubted == 0 {
    proof has_no_misses(view, attribute, @strongest)
  } else {
    // Passing `lowest` itself would keep it out of the registers.
    var saved = [u16(0); lanes]
    for k in 0..lanes { saved[k] = lowest[k] }
    misses = if doubted.count_ones() < width / 2 {
      @count_misses(tile, attribute, rows, steps, saved, doubted)
    } else {
      @count_many_misses(tile, attribute, rows, steps)
    }

    @other_hits[attribute] -= misses
  }

  proof adds_up(view, attribute, @strongest, (old self).counts(attribute), @counts(attribute))
}

// Brings one attribute's keys into some lines.
inline fn raise_lines<lanes>(
  edit strongest: [[u16; lanes]],
  mask: u64,
  rows: Terms<lanes>,
  steps: Terms<lanes>,
  terms: [u16; line_count],
) {
  require strongest.size == line_count
  spec own = OwnTerms { rows, steps, lines: terms }
  claim own.are_raised(old strongest, strongest, mask, 0)

  var left = mask
  while left != 0 {
    invariant own.are_raised(old strongest, strongest, mask, left)

    line = next_bit(edit left)
    _ = raise(edit strongest[line], rows[line / side], steps[line % side], terms[line])
  }
}

// Does that for the contested lines that need it, and compares all the contested lines' cells.
inline fn compare_lines<lanes>(
  edit strongest: [[u16; lanes]],
  needs: lines.Needs,
  rows: Terms<lanes>,
  steps: Terms<lanes>,
  terms: [u16; line_count],
  maybe: u16,
  edit counts: [u16; lanes],
  edit lowest: [u16; lanes],
) {
  require strongest.size == line_count
  proved require every count in counts { count == 0 }
  spec own = OwnTerms { rows, steps, lines: terms }
  claim own.are_raised(old strongest, strongest, needs.contested & needs.keys, 0)
  claim every c in 0..lanes {
    is_compared(column_of(strongest, c), maybe, needs.contested, 0, counts[c], lowest[c])
  }

  // What each column's keys will be.
  spec keys = own.raised(strongest, needs.contested & needs.keys)
  var left = needs.contested & needs.keys
  while left != 0 {
    invariant own.are_raised(old strongest, strongest, needs.contested & needs.keys, left)
    invariant every c in 0..lanes {
      is_compared(keys[c], maybe, needs.contested & needs.keys, left, counts[c], lowest[c])
    }

    spec (was_left, counts_before, lowest_before) = (left, counts, lowest)
    line = next_bit(edit left)
    raised = raise(edit strongest[line], rows[line / side], steps[line % side], terms[line])
    compare(raised, maybe, edit counts, edit lowest)
    prove every c in 0..lanes {
      is_compared(keys[c], maybe, needs.contested & needs.keys, left, counts[c], lowest[c])
    } by {
      compares_next(
        keys[c],
        maybe,
        needs.contested & needs.keys,
        was_left,
        counts_before[c],
        lowest_before[c],
        raised[c],
      )
    }
  }

  prove every c in 0..lanes { column_of(strongest, c) == keys[c] }
  left = needs.contested & ~needs.keys
  prove every c in 0..lanes {
    is_compared(keys[c], maybe, needs.contested, left, counts[c], lowest[c])
  } by {
    compares_the_rest(keys[c], maybe, needs.contested, needs.keys, counts[c], lowest[c])
  }

  while left != 0 {
    invariant every c in 0..lanes {
      is_compared(keys[c], maybe, needs.contested, left, counts[c], lowest[c])
    }

    spec (was_left, counts_before, lowest_before) = (left, counts, lowest)
    line = next_bit(edit left)
    compare(strongest[line], maybe, edit counts, edit lowest)
    prove every c in 0..lanes {
      is_compared(keys[c], maybe, needs.contested, left, counts[c], lowest[c])
    } by {
      compares_next(
        keys[c],
        maybe,
        needs.contested,
        was_left,
        counts_before[c],
        lowest_before[c],
        strongest[line][c],
      )
    }
  }
}

// Brings one attribute's keys into a line's cells, and returns what they then hold.
inline fn raise<lanes>(
  edit cells: [u16; lanes],
  row: [u16; lanes],
  step: [u16; lanes],
  line: u16,
) -> [u16; lanes] {
  claim every k in 0..lanes {
    cells[k] == max((old cells)[k], key_of(row[k], step[k], line)) and result[k] == cells[k]
  }

  var raised = [u16(0); lanes]
  for k in 0..lanes { raised[k] = max(cells[k], row[k] +% step[k] +% line) }
  for k in 0..lanes { cells[k] = raised[k] }
  raised
}

// Counts the keys from `maybe` up as hits, and keeps the lowest of those in each column.
inline fn compare<lanes>(
  cells: [u16; lanes],
  maybe: u16,
  edit counts: [u16; lanes],
  edit lowest: [u16; lanes],
) {
  claim every k, key in cells {
    if key >= maybe {
      counts[k] == (old counts)[k] +% 1 and lowest[k] == min((old lowest)[k], key)
    } else {
      counts[k] == (old counts)[k] and lowest[k] == (old lowest)[k]
    }
  }

  for k in 0..lanes {
    counts[k] = if cells[k] >= maybe { counts[k] +% 1 } else { counts[k] }
    lowest[k] = if cells[k] >= maybe { min(lowest[k], cells[k]) } else { lowest[k] }
  }
}

// A bit for each position in a vector, and not for each column, makes the usual case quick.
inline fn positions_below<lanes>(lowest: [u16; lanes], sure: u16) -> u32 {
  claim every c in 0..lanes {
    if lowest[c] < sure { has_bit(result, c % width) }
  }

  var least = [u16.max_value(); width]
  for vector in 0..lanes / width {
    invariant every c in 0..vector * width { least[c % width] <= lowest[c] }

    for k in 0..width { least[k] = min(least[k], lowest[vector * width + k]) }
  }

  masks.bitmask_x32(k => least[k] < sure)
}

inline fn is_in_doubt(key: u16, level: Level) -> Bool {
  claim result == (level.maybe <= key < level.sure)

  key -% level.maybe < level.sure - level.maybe
}

// Finds the cells that were counted with a key that's in doubt, and returns how many of them miss.
simd fn KeyCounter.count_misses<lanes>(
  self,
  tile: Size,
  attribute: Size,
  rows: Edge<side>,
  steps: Edge<side>,
  lowest: [u16; lanes],
  doubted: u32,
) -> Int {
  spec view = @view(tile, rows, steps)
  proved require view.is_planned() and attribute < @levels.size
  proved require view.notes_doubts(attribute, @strongest, lowest, doubted)
  claim if view.is_close_enough(attribute) { result == view.misses(attribute, @strongest).sum() }

  spec by_column = view.misses(attribute, @strongest)
  spec is_close = view.is_close_enough(attribute)
  level = @levels[attribute]
  prove every c in 0..lanes {
    by_column[c] == 0
      or (lowest[c] < level.sure and has_bit(doubted, c % width) and c < @strip.columns.count)
  } by {
    needs_a_miss(view, attribute, @strongest, c)
  }

  proof positions_add_up(by_column, doubted)
  var misses = 0, positions = u64(doubted)
  while positions != 0 {
    invariant positions <= doubted
    invariant if is_close {
      misses + sum_over(positions, by_position(by_column)) == by_column.sum()
    }

    proof bits.sum_loses_first(positions, by_position(by_column))
    k = next_bit(edit positions)
    prove k < width
    var vectors = vectors_below(lowest, level.sure, k, @strip.columns.count)
    spec goal = misses + by_position(by_column)[k]
    proof bits.sum_is_whole(vectors, at_position(by_column, k))
    while vectors != 0 {
      invariant every v in 0..64 {
        if has_bit(vectors, v) { v * width + k < @strip.columns.count }
      }

      invariant if is_close {
        misses + sum_over(vectors, at_position(by_column, k)) == goal
      }

      proof bits.sum_loses_first(vectors, at_position(by_column, k))
      misses += @misses_in(tile, attribute, rows, steps, next_bit(edit vectors) * width + k)
    }
  }

  misses
}

// Returns a bit for each vector whose column at position `k` has a key that's in doubt.
inline fn vectors_below<lanes>(
  lowest: [u16; lanes],
  sure: u16,
  k: Size,
  column_count: Size,
) -> u64 {
  require k < width
  claim every v in 0..64 {
    has_bit(result, v)
      == (v < lanes / width and lowest[v * width + k] < sure and v * width + k < column_count)
  }

  var vectors: u64 = 0
  proof zero_has_no_bits()
  for vector in 0..lanes / width {
    column = vector * width + k
    is_set = (lowest[column] < sure) & (column < column_count)
    vectors |= if is_set { u64(1) <<% vector } else { 0 }
  }

  vectors
}

inline fn KeyCounter.misses_in<lanes>(
  self,
  tile: Size,
  attribute: Size,
  rows: Edge<side>,
  steps: Edge<side>,
  column: Size,
) -> Int {
  require column < lanes
  spec view = @view(tile, rows, steps)
  proved require view.is_planned() and attribute < @levels.size and column < @strip.columns.count
  claim if view.is_close_enough(attribute) { result == view.misses(attribute, @strongest)[column] }

  level = @levels[attribute]
  var cells = [u16(0); line_count]
  for line in 0..line_count { cells[line] = @strongest[line][column] }
  var misses = 0
  var left =
    masks.bitmask_x64(line => is_in_doubt(cells[line], level)) & @lines.needs[attribute].contested

  spec by_line = view.column_misses(attribute, @strongest, column)
  proof bits.sum_is_whole(left, by_line)
  while left != 0 {
    invariant every k in 0..line_count {
      if has_bit(left, k) { view.is_doubted(attribute, @strongest, k, column) }
    }

    invariant if view.is_close_enough(attribute) {
      misses + sum_over(left, by_line) == by_line.sum()
    }

    proof bits.sum_loses_first(left, by_line)
    line = next_bit(edit left)
    cell = Cell {
      rows,
      row: line / side,
      steps,
      step: line % side,
      columns: @strip.columns,
      column,
    }

    proof cell_is_close(view, attribute, line, column)
    misses += Int(not cell.reaches(@study, attribute, level))
  }

  misses
}

// A bit for each of a tile's cells, by line and then vector.
type CellMasks<lanes> = [[u32; lanes / width]; line_count]

// Does what `count_misses` does, a vector at a time. Ties can put most cells in doubt, as when only
// one taster noticed an attribute.
simd fn KeyCounter.count_many_misses<lanes>(
  self,
  tile: Size,
  attribute: Size,
  rows: Edge<side>,
  steps: Edge<side>,
) -> Int {
  spec view = @view(tile, rows, steps)
  proved require view.is_planned() and attribute < @levels.size
  claim if view.is_close_enough(attribute) { result == view.misses(attribute, @strongest).sum() }

  (level, contested) = (@levels[attribute], @lines.needs[attribute].contested)
  var misses = [[u32(0); lanes / width]; line_count], left = contested
  while left != 0 {
    invariant every k in 0..line_count {
      (has_bit(contested, k) or not has_bit(left, k)) and every c in 0..lanes {
        has_column(misses[k], c)
          == (not has_bit(left, k) and view.is_doubted(attribute, @strongest, k, c))
      }
    }

    line = next_bit(edit left)
    misses[line] = cells_in_doubt(@strongest[line], level, @strip.columns.count)
  }

  // Each cell that's in doubt is a miss, until an attribute with a high enough key proves
  // otherwise.
  for weaker in reverse 0..attribute + 1 {
    invariant view.are_misses(attribute, @strongest, misses, weaker)

    @clear_hits(tile, weaker, attribute, rows, steps, edit misses)
  }

  proof masks_add_up(view, attribute, @strongest, misses)
  misses.sum(line => line.sum(mask => mask.count_ones()))
}

inline fn cells_in_doubt<lanes>(
  cells: [u16; lanes],
  level: Level,
  column_count: Size,
) -> [u32; lanes / width] {
  claim every c, key in cells {
    has_column(result, c) == (level.maybe <= key < level.sure and c < column_count)
  }

  var doubted = [u32(0); lanes / width]
  for vector in 0..lanes / width {
    first = vector * width
    doubted[vector] =
      masks.bitmask_x32(k => is_in_doubt(cells[first + k], level) & (first + k < column_count))
  }

  doubted
}

// Takes out of `misses` the cells where the weaker attribute reaches this one's real strength.
inline fn KeyCounter.clear_hits<lanes>(
  self,
  tile: Size,
  weaker: Size,
  attribute: Size,
  rows: Edge<side>,
  steps: Edge<side>,
  edit misses: CellMasks<lanes>,
) {
  spec view = @view(tile, rows, steps)
  proved require view.is_planned()
    and weaker <= attribute < @levels.size
    and @strongest.size == line_count
  proved require view.are_misses(attribute, @strongest, misses, weaker + 1)
  claim view.are_misses(attribute, @strongest, misses, weaker)

  real = @study.attributes[attribute].observed
  row_terms = @row_terms[weaker]
  step_terms = @step_terms[tile * @row_terms.size + weaker]
  var exact: ExactTest<lanes>? = none
  var left = @lines.needs[attribute].contested & @lines.needs[weaker].keys
  proof bits.splits(@lines.needs[attribute].contested, @lines.needs[weaker].keys)
  prove every k in 0..line_count {
    view.are_line_misses(attribute, @strongest, k, misses[k], weaker + Int(has_bit(left, k)), 0)
  } by {
    needs_keys(view, weaker, attribute, k)
  }

  while left != 0 {
    invariant if exact is some(made) { made.is_for(@study, @strip.columns, weaker, real) }
    invariant every k in 0..line_count {
      view.are_line_misses(attribute, @strongest, k, misses[k], weaker + Int(has_bit(left, k)), 0)
    }

    line = next_bit(edit left)
    (row, step, line_term) = (line / side, line % side, @lines.terms[weaker][line])
    var own = misses[line]
    proof needs_keys(view, weaker, attribute, line)
    for vector in 0..lanes / width {
      invariant if exact is some(made) { made.is_for(@study, @strip.columns, weaker, real) }
      invariant view.are_line_misses(attribute, @strongest, line, own, weaker + 1, vector * width)

      first = vector * width
      if own[vector] == 0 { continue }
      maybe =
        keys_from(row_terms[row], step_terms[step], line_term, first, @levels[attribute].maybe)
      prove every k in 0..width {
        has_bit(own[vector] & maybe, k) == (has_bit(own[vector], k) and has_bit(maybe, k))
      }

      if own[vector] & maybe == 0 { continue }
      if exact is none { exact = ExactTest.new(@study, @strip.columns, weaker, real) }
      if exact is some(made) {
        hits = made.hits(rows.totals[row], steps.totals[step], first)
        prove every c in first..first + width {
          if view.parts(line, c).are_possible(@study, weaker) {
            has_bit(hits, c % width) == view.reaches(line, c, weaker, attribute)
          }
        } by {
          doubts.is_exact(
            made,
            @study,
            @strip.columns,
            weaker,
            real,
            rows.totals[row],
            steps.totals[step],
            c,
            has_bit(hits, c - first),
          )
        }

        prove every k in 0..width {
          has_bit(own[vector] & ~hits, k) == (has_bit(own[vector], k) and not has_bit(hits, k))
        }

        own[vector] &= ~hits
      }
    }

    misses[line] = own
  }
}

// Returns a bit for each of a vector's keys that's at least `least`.
inline fn keys_from<lanes>(
  row: [u16; lanes],
  step: [u16; lanes],
  line: u16,
  first: Size,
  least: u16,
) -> u32 {
  require first + width <= lanes
  claim every c in first..first + width {
    has_bit(result, c - first) == (key_of(row[c], step[c], line) >= least)
  }

  masks.bitmask_x32(k => row[first + k] +% step[first + k] +% line >= least)
}
