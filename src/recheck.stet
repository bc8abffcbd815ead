// A tile's main loop counts every key that's in doubt as a hit. This finds the ones that weren't.
part of tile

// One attribute in one tile, just after its keys have been compared.
data Recheck<lanes> {
  counter: read KeyCounter<lanes>,
  tile: Size,
  attribute: Size,
  rows: read Edge<side>,
  steps: read Edge<side>,
}

// Going by cell costs more with each doubt, while going by vector pays for a pass over the lines
// however few there are. Rounding leaves only a stray doubt or two. Doubts in half of a vector's
// positions point to ties, which can fill a tile, as when only one taster noticed an attribute.
// This changes the speed, and never the counts.
const many_doubts = width / 2

// Finds the cells that were counted with a key that's in doubt, and returns how many of them miss.
inline fn Recheck.count_misses<lanes>(self, lowest: [u16; lanes], doubted: u32) -> Int {
  spec view = @view()
  proved require @is_ready()
  proved require view.notes_doubts(@attribute, @counter.strongest, lowest, doubted)
  claim @is_miss_count(result)

  if doubted.count_ones() < many_doubts {
    @misses_by_cell(lowest, doubted)
  } else {
    @misses_by_vector()
  }
}

inline fn is_in_doubt(key: u16, level: Level) -> Bool {
  claim result == (level.maybe <= key < level.sure)

  key -% level.maybe < level.sure - level.maybe
}

// Goes to just the columns that have a doubt, and decides their cells one at a time.
simd fn Recheck.misses_by_cell<lanes>(self, lowest: [u16; lanes], doubted: u32) -> Int {
  spec view = @view()
  proved require @is_ready()
  proved require view.notes_doubts(@attribute, @counter.strongest, lowest, doubted)
  claim @is_miss_count(result)

  spec by_column = view.misses(@attribute, @counter.strongest)
  spec is_close = view.is_close_enough(@attribute)
  level = @counter.levels[@attribute]
  prove every c in 0..lanes {
    by_column[c] == 0
      or (lowest[c] < level.sure
        and has_bit(doubted, c % width)
        and c < @counter.strip.columns.count)
  } by {
    needs_a_miss(view, @attribute, @counter.strongest, c)
  }

  proof positions_add_up(by_column, doubted)
  var misses = 0, positions = u64(doubted)
  while positions != 0 {
    invariant positions <= doubted
    invariant if is_close {
      misses + sum_over(positions, by_position(by_column)) == by_column.sum()
    }

    proof bits.sum_loses_first(positions, by_position(by_column))
    k = next_bit(edit positions)
    prove k < width
    var vectors = vectors_below(lowest, level.sure, k, @counter.strip.columns.count)
    spec goal = misses + by_position(by_column)[k]
    proof bits.sum_is_whole(vectors, at_position(by_column, k))
    while vectors != 0 {
      invariant every v in 0..64 {
        if has_bit(vectors, v) { v * width + k < @counter.strip.columns.count }
      }

      invariant if is_close {
        misses + sum_over(vectors, at_position(by_column, k)) == goal
      }

      proof bits.sum_loses_first(vectors, at_position(by_column, k))
      misses += @misses_in(next_bit(edit vectors) * width + k)
    }
  }

  misses
}

// Returns a bit for each vector whose column at position `k` has a key that's in doubt.
inline fn vectors_below<lanes>(
  lowest: [u16; lanes],
  sure: u16,
  k: Size,
  column_count: Size,
) -> u64 {
  require k < width
  claim every v in 0..64 {
    has_bit(result, v)
      == (v < lanes / width and lowest[v * width + k] < sure and v * width + k < column_count)
  }

  var vectors: u64 = 0
  for vector in 0..lanes / width {
    column = vector * width + k
    is_set = (lowest[column] < sure) & (column < column_count)
    vectors |= if is_set { u64(1) <<% vector } else { 0 }
  }

  vectors
}

inline fn Recheck.misses_in<lanes>(self, column: Size) -> Int {
  require column < lanes
  spec view = @view()
  proved require @is_ready() and column < @counter.strip.columns.count
  claim if view.is_close_enough(@attribute) {
    result == view.misses(@attribute, @counter.strongest)[column]
  }

  level = @counter.levels[@attribute]
  var cells = [u16(0); line_count]
  for line in 0..line_count { cells[line] = @counter.strongest[line][column] }
  var misses = 0
  var left = masks.bitmask_x64(line => is_in_doubt(cells[line], level))
    & @counter.lines.needs[@attribute].contested

  spec by_line = view.column_misses(@attribute, @counter.strongest, column)
  proof bits.sum_is_whole(left, by_line)
  while left != 0 {
    invariant every k in 0..line_count {
      if has_bit(left, k) { view.is_doubted(@attribute, @counter.strongest, k, column) }
    }

    invariant if view.is_close_enough(@attribute) {
      misses + sum_over(left, by_line) == by_line.sum()
    }

    proof bits.sum_loses_first(left, by_line)
    line = next_bit(edit left)
    cell = Cell {
      rows: @rows,
      row: line / side,
      steps: @steps,
      step: line % side,
      columns: @counter.strip.columns,
      column,
    }

    proof cell_is_close(view, @attribute, line, column)
    misses += Int(not cell.reaches(@counter.study, @attribute, level))
  }

  misses
}

// A bit for each of a tile's cells, by line and then vector.
type CellMasks<lanes> = [[u32; lanes / width]; line_count]

// Goes over all of the contested lines, and decides a vector of cells at a time.
simd fn Recheck.misses_by_vector<lanes>(self) -> Int {
  spec view = @view()
  proved require @is_ready()
  claim @is_miss_count(result)

  (level, contested) = (@counter.levels[@attribute], @counter.lines.needs[@attribute].contested)
  var misses = [[u32(0); lanes / width]; line_count], left = contested
  while left != 0 {
    invariant every k in 0..line_count {
      (has_bit(contested, k) or not has_bit(left, k)) and every c in 0..lanes {
        has_column(misses[k], c)
          == (not has_bit(left, k) and view.is_doubted(@attribute, @counter.strongest, k, c))
      }
    }

    line = next_bit(edit left)
    misses[line] = cells_in_doubt(@counter.strongest[line], level, @counter.strip.columns.count)
  }

  // Each cell that's in doubt is a miss, until an attribute with a high enough key proves
  // otherwise.
  for weaker in reverse 0..@attribute + 1 {
    invariant view.are_misses(@attribute, @counter.strongest, misses, weaker)

    @clear_hits(weaker, edit misses)
  }

  proof masks_add_up(view, @attribute, @counter.strongest, misses)
  misses.sum(line => line.sum(mask => mask.count_ones()))
}

inline fn cells_in_doubt<lanes>(
  cells: [u16; lanes],
  level: Level,
  column_count: Size,
) -> [u32; lanes / width] {
  claim every c, key in cells {
    has_column(result, c) == (level.maybe <= key < level.sure and c < column_count)
  }

  var doubted = [u32(0); lanes / width]
  for vector in 0..lanes / width {
    first = vector * width
    doubted[vector] =
      masks.bitmask_x32(k => is_in_doubt(cells[first + k], level) & (first + k < column_count))
  }

  doubted
}

// Takes out of `misses` the cells where the weaker attribute reaches this one's real strength.
inline fn Recheck.clear_hits<lanes>(self, weaker: Size, edit misses: CellMasks<lanes>) {
  spec view = @view()
  proved require @is_ready() and weaker <= @attribute and @counter.strongest.size == line_count
  proved require view.are_misses(@attribute, @counter.strongest, misses, weaker + 1)
  claim view.are_misses(@attribute, @counter.strongest, misses, weaker)

  spec (strongest, needs) = (@counter.strongest, view.lines.needs)
  real = @counter.study.attributes[@attribute].observed
  row_terms = @counter.row_terms[weaker]
  step_terms = @counter.step_terms[@tile * @counter.row_terms.size + weaker]
  var exact: ExactTest<lanes>? = none
  var left = @counter.lines.needs[@attribute].contested & @counter.lines.needs[weaker].keys
  proof bits.splits(needs[@attribute].contested, needs[weaker].keys)
  prove every k in 0..line_count {
    view.are_line_misses(@attribute, strongest, k, misses[k], weaker + Int(has_bit(left, k)), 0)
  } by {
    needs_keys(view, weaker, @attribute, k)
  }

  while left != 0 {
    invariant if exact is some(made) { made.is_for(view.study, view.columns, weaker, real) }
    invariant every k in 0..line_count {
      view.are_line_misses(@attribute, strongest, k, misses[k], weaker + Int(has_bit(left, k)), 0)
    }

    line = next_bit(edit left)
    (row, step, line_term) = (line / side, line % side, @counter.lines.terms[weaker][line])
    var own = misses[line]
    proof needs_keys(view, weaker, @attribute, line)
    for vector in 0..lanes / width {
      invariant if exact is some(made) { made.is_for(view.study, view.columns, weaker, real) }
      invariant view.are_line_misses(@attribute, strongest, line, own, weaker + 1, vector * width)

      first = vector * width
      if own[vector] == 0 { continue }
      maybe = keys_from(
        row_terms[row],
        step_terms[step],
        line_term,
        first,
        @counter.levels[@attribute].maybe,
      )
      prove every k in 0..width {
        has_bit(own[vector] & maybe, k) == (has_bit(own[vector], k) and has_bit(maybe, k))
      }

      if own[vector] & maybe == 0 { continue }
      if exact is none {
        exact = ExactTest.new(@counter.study, @counter.strip.columns, weaker, real)
      }

      if exact is some(made) {
        hits = made.hits(@rows.totals[row], @steps.totals[step], first)
        prove every c in first..first + width {
          if view.parts(line, c).are_possible(@counter.study, weaker) {
            has_bit(hits, c % width) == view.reaches(line, c, weaker, @attribute)
          }
        } by {
          doubts.is_exact(
            made,
            @counter.study,
            @counter.strip.columns,
            weaker,
            real,
            @rows.totals[row],
            @steps.totals[step],
            c,
            has_bit(hits, c - first),
          )
        }

        prove every k in 0..width {
          has_bit(own[vector] & ~hits, k) == (has_bit(own[vector], k) and not has_bit(hits, k))
        }

        own[vector] &= ~hits
      }
    }

    misses[line] = own
  }
}

// Returns a bit for each of a vector's keys that's at least `least`.
inline fn keys_from<lanes>(
  row: [u16; lanes],
  step: [u16; lanes],
  line: u16,
  first: Size,
  least: u16,
) -> u32 {
  require first + width <= lanes
  claim every c in first..first + width {
    has_bit(result, c - first) == (key_of(row[c], step[c], line) >= least)
  }

  masks.bitmask_x32(k => row[first + k] +% step[first + k] +% line >= least)
}
