// A tile's main loop counts every key that's in doubt as a hit. This finds the ones that weren't.
part of tile

inline fn is_in_doubt(key: u16, level: Level) -> Bool {
  claim result == (level.maybe <= key < level.sure)

  key -% level.maybe < level.sure - level.maybe
}

// Finds the cells that were counted with a key that's in doubt, and returns how many of them miss.
simd fn KeyCounter.count_misses<lanes>(
  self,
  tile: Size,
  attribute: Size,
  rows: Edge<side>,
  steps: Edge<side>,
  lowest: [u16; lanes],
  doubted: u32,
) -> Int {
  spec view = @view(tile, rows, steps)
  proved require view.is_planned() and attribute < @levels.size
  proved require view.notes_doubts(attribute, @strongest, lowest, doubted)
  claim if view.is_close_enough(attribute) { result == view.misses(attribute, @strongest).sum() }

  spec by_column = view.misses(attribute, @strongest)
  spec is_close = view.is_close_enough(attribute)
  level = @levels[attribute]
  prove every c in 0..lanes {
    by_column[c] == 0
      or (lowest[c] < level.sure and has_bit(doubted, c % width) and c < @strip.columns.count)
  } by {
    needs_a_miss(view, attribute, @strongest, c)
  }

  proof positions_add_up(by_column, doubted)
  var misses = 0, positions = u64(doubted)
  while positions != 0 {
    invariant positions <= doubted
    invariant if is_close {
      misses + sum_over(positions, by_position(by_column)) == by_column.sum()
    }

    proof bits.sum_loses_first(positions, by_position(by_column))
    k = next_bit(edit positions)
    prove k < width
    var vectors = vectors_below(lowest, level.sure, k, @strip.columns.count)
    spec goal = misses + by_position(by_column)[k]
    proof bits.sum_is_whole(vectors, at_position(by_column, k))
    while vectors != 0 {
      invariant every v in 0..64 {
        if has_bit(vectors, v) { v * width + k < @strip.columns.count }
      }

      invariant if is_close {
        misses + sum_over(vectors, at_position(by_column, k)) == goal
      }

      proof bits.sum_loses_first(vectors, at_position(by_column, k))
      misses += @misses_in(tile, attribute, rows, steps, next_bit(edit vectors) * width + k)
    }
  }

  misses
}

// Returns a bit for each vector whose column at position `k` has a key that's in doubt.
inline fn vectors_below<lanes>(
  lowest: [u16; lanes],
  sure: u16,
  k: Size,
  column_count: Size,
) -> u64 {
  require k < width
  claim every v in 0..64 {
    has_bit(result, v)
      == (v < lanes / width and lowest[v * width + k] < sure and v * width + k < column_count)
  }

  var vectors: u64 = 0
  proof zero_has_no_bits()
  for vector in 0..lanes / width {
    column = vector * width + k
    is_set = (lowest[column] < sure) & (column < column_count)
    vectors |= if is_set { u64(1) <<% vector } else { 0 }
  }

  vectors
}

inline fn KeyCounter.misses_in<lanes>(
  self,
  tile: Size,
  attribute: Size,
  rows: Edge<side>,
  steps: Edge<side>,
  column: Size,
) -> Int {
  require column < lanes
  spec view = @view(tile, rows, steps)
  proved require view.is_planned() and attribute < @levels.size and column < @strip.columns.count
  claim if view.is_close_enough(attribute) { result == view.misses(attribute, @strongest)[column] }

  level = @levels[attribute]
  var cells = [u16(0); line_count]
  for line in 0..line_count { cells[line] = @strongest[line][column] }
  var misses = 0
  var left =
    masks.bitmask_x64(line => is_in_doubt(cells[line], level)) & @lines.needs[attribute].contested

  spec by_line = view.column_misses(attribute, @strongest, column)
  proof bits.sum_is_whole(left, by_line)
  while left != 0 {
    invariant every k in 0..line_count {
      if has_bit(left, k) { view.is_doubted(attribute, @strongest, k, column) }
    }

    invariant if view.is_close_enough(attribute) {
      misses + sum_over(left, by_line) == by_line.sum()
    }

    proof bits.sum_loses_first(left, by_line)
    line = next_bit(edit left)
    cell = Cell {
      rows,
      row: line / side,
      steps,
      step: line % side,
      columns: @strip.columns,
      column,
    }

    proof cell_is_close(view, attribute, line, column)
    misses += Int(not cell.reaches(@study, attribute, level))
  }

  misses
}

// A bit for each of a tile's cells, by line and then vector.
type CellMasks<lanes> = [[u32; lanes / width]; line_count]

// Does what `count_misses` does, a vector at a time. Ties can put most cells in doubt, as when only
// one taster noticed an attribute.
simd fn KeyCounter.count_many_misses<lanes>(
  self,
  tile: Size,
  attribute: Size,
  rows: Edge<side>,
  steps: Edge<side>,
) -> Int {
  spec view = @view(tile, rows, steps)
  proved require view.is_planned() and attribute < @levels.size
  claim if view.is_close_enough(attribute) { result == view.misses(attribute, @strongest).sum() }

  (level, contested) = (@levels[attribute], @lines.needs[attribute].contested)
  var misses = [[u32(0); lanes / width]; line_count], left = contested
  while left != 0 {
    invariant every k in 0..line_count {
      (has_bit(contested, k) or not has_bit(left, k)) and every c in 0..lanes {
        has_column(misses[k], c)
          == (not has_bit(left, k) and view.is_doubted(attribute, @strongest, k, c))
      }
    }

    line = next_bit(edit left)
    misses[line] = cells_in_doubt(@strongest[line], level, @strip.columns.count)
  }

  // Each cell that's in doubt is a miss, until an attribute with a high enough key proves
  // otherwise.
  for weaker in reverse 0..attribute + 1 {
    invariant view.are_misses(attribute, @strongest, misses, weaker)

    @clear_hits(tile, weaker, attribute, rows, steps, edit misses)
  }

  proof masks_add_up(view, attribute, @strongest, misses)
  misses.sum(line => line.sum(mask => mask.count_ones()))
}

inline fn cells_in_doubt<lanes>(
  cells: [u16; lanes],
  level: Level,
  column_count: Size,
) -> [u32; lanes / width] {
  claim every c, key in cells {
    has_column(result, c) == (level.maybe <= key < level.sure and c < column_count)
  }

  var doubted = [u32(0); lanes / width]
  for vector in 0..lanes / width {
    first = vector * width
    doubted[vector] =
      masks.bitmask_x32(k => is_in_doubt(cells[first + k], level) & (first + k < column_count))
  }

  doubted
}

// Takes out of `misses` the cells where the weaker attribute reaches this one's real strength.
inline fn KeyCounter.clear_hits<lanes>(
  self,
  tile: Size,
  weaker: Size,
  attribute: Size,
  rows: Edge<side>,
  steps: Edge<side>,
  edit misses: CellMasks<lanes>,
) {
  spec view = @view(tile, rows, steps)
  proved require view.is_planned()
    and weaker <= attribute < @levels.size
    and @strongest.size == line_count
  proved require view.are_misses(attribute, @strongest, misses, weaker + 1)
  claim view.are_misses(attribute, @strongest, misses, weaker)

  real = @study.attributes[attribute].observed
  row_terms = @row_terms[weaker]
  step_terms = @step_terms[tile * @row_terms.size + weaker]
  var exact: ExactTest<lanes>? = none
  var left = @lines.needs[attribute].contested & @lines.needs[weaker].keys
  proof bits.splits(@lines.needs[attribute].contested, @lines.needs[weaker].keys)
  prove every k in 0..line_count {
    view.are_line_misses(attribute, @strongest, k, misses[k], weaker + Int(has_bit(left, k)), 0)
  } by {
    needs_keys(view, weaker, attribute, k)
  }

  while left != 0 {
    invariant if exact is some(made) { made.is_for(@study, @strip.columns, weaker, real) }
    invariant every k in 0..line_count {
      view.are_line_misses(attribute, @strongest, k, misses[k], weaker + Int(has_bit(left, k)), 0)
    }

    line = next_bit(edit left)
    (row, step, line_term) = (line / side, line % side, @lines.terms[weaker][line])
    var own = misses[line]
    proof needs_keys(view, weaker, attribute, line)
    for vector in 0..lanes / width {
      invariant if exact is some(made) { made.is_for(@study, @strip.columns, weaker, real) }
      invariant view.are_line_misses(attribute, @strongest, line, own, weaker + 1, vector * width)

      first = vector * width
      if own[vector] == 0 { continue }
      maybe =
        keys_from(row_terms[row], step_terms[step], line_term, first, @levels[attribute].maybe)
      prove every k in 0..width {
        has_bit(own[vector] & maybe, k) == (has_bit(own[vector], k) and has_bit(maybe, k))
      }

      if own[vector] & maybe == 0 { continue }
      if exact is none { exact = ExactTest.new(@study, @strip.columns, weaker, real) }
      if exact is some(made) {
        hits = made.hits(rows.totals[row], steps.totals[step], first)
        prove every c in first..first + width {
          if view.parts(line, c).are_possible(@study, weaker) {
            has_bit(hits, c % width) == view.reaches(line, c, weaker, attribute)
          }
        } by {
          doubts.is_exact(
            made,
            @study,
            @strip.columns,
            weaker,
            real,
            rows.totals[row],
            steps.totals[step],
            c,
            has_bit(hits, c - first),
          )
        }

        prove every k in 0..width {
          has_bit(own[vector] & ~hits, k) == (has_bit(own[vector], k) and not has_bit(hits, k))
        }

        own[vector] &= ~hits
      }
    }

    misses[line] = own
  }
}

// Returns a bit for each of a vector's keys that's at least `least`.
inline fn keys_from<lanes>(
  row: [u16; lanes],
  step: [u16; lanes],
  line: u16,
  first: Size,
  least: u16,
) -> u32 {
  require first + width <= lanes
  claim every c in first..first + width {
    has_bit(result, c - first) == (key_of(row[c], step[c], line) >= least)
  }

  masks.bitmask_x32(k => row[first + k] +% step[first + k] +% line >= least)
}
