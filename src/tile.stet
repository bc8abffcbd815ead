// Counts tiles of the grid by their keys, a line at a time, with a cell in each vector lane.
part recheck, proofs/tile

import masks
import ./bits { next_bit, sum_over }
import ./counter { Counter, Strip }
import ./doubts { Cell, ExactTest, Parts }
import ./edge { Edge, side }
import ./extremes
import ./keys { Level, offset, term }
import ./lines { Lines, has_line, line_count }
import ./study { Study }
import ./tally { Hits }

// How many keys fill a vector.
const width = 32

// A band can't have more tiles than this, or a column's hits would wrap.
pub const max_tiles = 65_535 / line_count

// What each of a tile's rows, or each of its steps, adds to every column's key for one attribute.
pub type Terms<lanes> = [[u16; lanes]; side]

// The lists are by attribute, unless they say otherwise.
pub type KeyCounter<lanes> {
  study: read Study,
  levels: [Level],
  strip: read Strip<lanes>,
  step_terms: [Terms<lanes>],  // for each tile of a band in turn
  row_terms: List<Terms<lanes>>,
  lines: Lines,
  strongest: List<[u16; lanes]>,  // by line: each cell's largest key among the attributes so far
  hits: List<[u16; lanes]>,       // each column's hits in this band, among the contested lines
  other_hits: List<Int>,          // those in the other lines, less any that proved to be misses
}
  where study.attributes.size == levels.size,
    lines.needs.size == levels.size,
    hits.size == levels.size,
    other_hits.size == levels.size,
    strongest.size == line_count

// These are the largest part of a counter, so the threads share them.
pub fn step_terms_of<lanes>(strip: Strip<lanes>) -> List<Terms<lanes>> {
  count = strip.column_squares.size
  var terms = List.filled(strip.steps.size * count, [[u16(0); lanes]; side])
  for tile, steps in strip.steps {
    write_terms(steps, strip.columns, [], edit terms.chunk(tile, count))
  }

  terms
}

pub fn KeyCounter.new<lanes>(
  study: Study,
  levels: [Level],
  strip: Strip<lanes>,
  step_terms: [Terms<lanes>],
) -> KeyCounter<lanes> {
  require strip.steps.size <= max_tiles

  KeyCounter {
    study,
    levels,
    strip,
    step_terms,
    row_terms: List.filled(levels.size, [[u16(0); lanes]; side]),
    lines: copy strip.lines,
    strongest: List.filled(line_count, [u16(0); lanes]),
    hits: List.filled(levels.size, [u16(0); lanes]),
    other_hits: List.filled(levels.size, 0),
  }
}

pub KeyCounter<lanes> is Counter {
  fn start_band(edit self, rows: Edge<side>) {
    strip = @strip
    write_terms(rows, strip.columns, strip.column_squares, edit @row_terms)
  }

  fn add_tile(edit self, tile: Size, rows: Edge<side>, steps: Edge<side>) {
    @lines.plan(rows, steps)
    @count_tile(tile, rows, steps)
  }

  fn finish_band(edit self, edit hits: [Hits]) { @flush(edit hits) }
}

simd fn KeyCounter.flush<lanes>(edit self, edit totals: [Hits]) {
  for attribute, edit hits in @hits {
    var sum: u32 = 0
    for count in hits[..@strip.columns.count] { sum +%= count }
    totals[attribute].add(Hits { family: sum + @other_hits[attribute] })
    (hits, @other_hits[attribute]) = ([0; lanes], 0)
  }
}

// Each term is twice the product of two points, plus the column's entry in `squares` if it has one.
simd fn write_terms<lanes>(
  own: Edge<side>,
  columns: Edge<lanes>,
  squares: [[F32; lanes]],
  edit terms: [Terms<lanes>],
) {
  for attribute, edit own_terms in terms {
    points = own.points.chunk(attribute, own.axis_count)
    column_points = columns.points.chunk(attribute, own.axis_count)
    var first = [offset; lanes]
    if attribute < squares.size {
      for k in 0..lanes { first[k] += squares[attribute][k] }
    }

    for i, edit line in own_terms[..own.count] {
      var sums = copy first
      for axis, positions in column_points {
        twice = 2.0 * points[axis][i]
        for k in 0..lanes { sums[k] = positions[k].mul_add(twice, sums[k]) }
      }

      for k in 0..lanes { line[k] = term(sums[k]) }
    }
  }
}

// Does what `Tally.add` does for the family counts, an attribute at a time.
pub simd fn KeyCounter.count_tile<lanes>(
  edit self,
  tile: Size,
  rows: Edge<side>,
  steps: Edge<side>,
) {
  spec view = (old self).view(tile, rows, steps)
  proved require view.is_planned()

  // If the floats are within their allowances, it counts just the cells that tie or beat each real
  // strength in exact integers.
  claim every a in 0..@levels.size { view.is_counted(a, (old self).counts(a), @counts(a)) }

  for edit cells in @strongest { cells = [0; lanes] }
  for attribute in 0..@levels.size {
    invariant every a in attribute..@levels.size { @counts(a) == (old self).counts(a) }

    @count_attribute(tile, attribute, rows, steps)
  }
}

inline fn KeyCounter.count_attribute<lanes>(
  edit self,
  tile: Size,
  attribute: Size,
  rows: Edge<side>,
  steps: Edge<side>,
) {
  spec view = (old self).view(tile, rows, steps)
  proved require view.is_planned()
    and attribute < @levels.size
    and view.has_strongest(@strongest, attribute)
  claim view.has_strongest(@strongest, attribute + 1)
  claim view.is_counted(attribute, (old self).counts(attribute), @counts(attribute))
  claim every a in 0..@levels.size { a == attribute or @counts(a) == (old self).counts(a) }

  (level, needs) = (@levels[attribute], @lines.needs[attribute])
  @other_hits[attribute] += needs.all_hit.count_ones() * @strip.columns.count
  row_terms = @row_terms[attribute]
  step_terms = @step_terms[tile * @row_terms.size + attribute]
  line_terms = @lines.terms[attribute]

  // Each kind of line has its own loop, since a branch on the kind would be unpredictable.
  raise_lines(edit @strongest, needs.keys & ~needs.contested, row_terms, step_terms, line_terms)
  if needs.contested == 0 {
    proof stays_strongest(view, attribute, old @strongest, @strongest)
    proof adds_up(view, attribute, @strongest, (old self).counts(attribute), @counts(attribute))
    return
  }

  var counts = [u16(0); lanes], lowest = [u16.max_value(); lanes]
  compare_lines(
    edit @strongest,
    needs,
    row_terms,
    step_terms,
    line_terms,
    level.maybe,
    edit counts,
    edit lowest,
  )
  proof stays_strongest(view, attribute, old @strongest, @strongest)

  edit hits = @hits[attribute]
  for k in 0..lanes { hits[k] +%= counts[k] }
  prove every c, before in (old @hits)[attribute] { @hits[attribute][c] == before +% counts[c] }
  prove view.has_gained(attribute, @strongest, (old self).counts(attribute), @counts(attribute))

  doubted = positions_below(lowest, level.sure)
  prove view.notes_doubts(attribute, @strongest, lowest, doubted)
  if doubted == 0 {
    proof has_no_misses(view, attribute, @strongest)
  } else {
    // Passing `lowest` itself would keep it out of the registers.
    var saved = [u16(0); lanes]
    for k in 0..lanes { saved[k] = lowest[k] }
    recheck = Recheck { counter: self, tile, attribute, rows, steps }
    misses = recheck.count_misses(saved, doubted)
    @other_hits[attribute] -= misses
  }

  proof adds_up(view, attribute, @strongest, (old self).counts(attribute), @counts(attribute))
}

// Brings one attribute's keys into some lines.
inline fn raise_lines<lanes>(
  edit strongest: [[u16; lanes]],
  mask: u64,
  rows: Terms<lanes>,
  steps: Terms<lanes>,
  terms: [u16; line_count],
) {
  require strongest.size == line_count
  spec own = OwnTerms { rows, steps, lines: terms }
  claim own.are_raised(old strongest, strongest, mask, 0)

  var left = mask
  while left != 0 {
    invariant own.are_raised(old strongest, strongest, mask, left)

    line = next_bit(edit left)
    _ = raise(edit strongest[line], rows[line / side], steps[line % side], terms[line])
  }
}

// Does that for the contested lines that need it, and compares all the contested lines' cells.
inline fn compare_lines<lanes>(
  edit strongest: [[u16; lanes]],
  needs: lines.Needs,
  rows: Terms<lanes>,
  steps: Terms<lanes>,
  terms: [u16; line_count],
  maybe: u16,
  edit counts: [u16; lanes],
  edit lowest: [u16; lanes],
) {
  require strongest.size == line_count
  proved require every count in counts { count == 0 }
  spec own = OwnTerms { rows, steps, lines: terms }
  claim own.are_raised(old strongest, strongest, needs.contested & needs.keys, 0)
  claim every c in 0..lanes {
    is_compared(column_of(strongest, c), maybe, needs.contested, 0, counts[c], lowest[c])
  }

  // What each column's keys will be.
  spec keys = own.raised(strongest, needs.contested & needs.keys)
  var left = needs.contested & needs.keys
  while left != 0 {
    invariant own.are_raised(old strongest, strongest, needs.contested & needs.keys, left)
    invariant every c in 0..lanes {
      is_compared(keys[c], maybe, needs.contested & needs.keys, left, counts[c], lowest[c])
    }

    spec (was_left, counts_before, lowest_before) = (left, counts, lowest)
    line = next_bit(edit left)
    raised = raise(edit strongest[line], rows[line / side], steps[line % side], terms[line])
    compare(raised, maybe, edit counts, edit lowest)
    prove every c in 0..lanes {
      is_compared(keys[c], maybe, needs.contested & needs.keys, left, counts[c], lowest[c])
    } by {
      compares_next(
        keys[c],
        maybe,
        needs.contested & needs.keys,
        was_left,
        counts_before[c],
        lowest_before[c],
        raised[c],
      )
    }
  }

  prove every c in 0..lanes { column_of(strongest, c) == keys[c] }
  left = needs.contested & ~needs.keys
  prove every c in 0..lanes {
    is_compared(keys[c], maybe, needs.contested, left, counts[c], lowest[c])
  } by {
    compares_the_rest(keys[c], maybe, needs.contested, needs.keys, counts[c], lowest[c])
  }

  while left != 0 {
    invariant every c in 0..lanes {
      is_compared(keys[c], maybe, needs.contested, left, counts[c], lowest[c])
    }

    spec (was_left, counts_before, lowest_before) = (left, counts, lowest)
    line = next_bit(edit left)
    compare(strongest[line], maybe, edit counts, edit lowest)
    prove every c in 0..lanes {
      is_compared(keys[c], maybe, needs.contested, left, counts[c], lowest[c])
    } by {
      compares_next(
        keys[c],
        maybe,
        needs.contested,
        was_left,
        counts_before[c],
        lowest_before[c],
        strongest[line][c],
      )
    }
  }
}

// Brings one attribute's keys into a line's cells, and returns what they then hold.
inline fn raise<lanes>(
  edit cells: [u16; lanes],
  row: [u16; lanes],
  step: [u16; lanes],
  line: u16,
) -> [u16; lanes] {
  claim every k in 0..lanes {
    cells[k] == max((old cells)[k], key_of(row[k], step[k], line)) and result[k] == cells[k]
  }

  var raised = [u16(0); lanes]
  for k in 0..lanes { raised[k] = max(cells[k], row[k] +% step[k] +% line) }
  for k in 0..lanes { cells[k] = raised[k] }
  raised
}

// Counts the keys from `maybe` up as hits, and keeps the lowest of those in each column.
inline fn compare<lanes>(
  cells: [u16; lanes],
  maybe: u16,
  edit counts: [u16; lanes],
  edit lowest: [u16; lanes],
) {
  claim every k, key in cells {
    if key >= maybe {
      counts[k] == (old counts)[k] +% 1 and lowest[k] == min((old lowest)[k], key)
    } else {
      counts[k] == (old counts)[k] and lowest[k] == (old lowest)[k]
    }
  }

  for k in 0..lanes {
    counts[k] = if cells[k] >= maybe { counts[k] +% 1 } else { counts[k] }
    lowest[k] = if cells[k] >= maybe { min(lowest[k], cells[k]) } else { lowest[k] }
  }
}

// A bit for each position in a vector, and not for each column, makes the usual case quick.
inline fn positions_below<lanes>(lowest: [u16; lanes], sure: u16) -> u32 {
  claim every c in 0..lanes {
    if lowest[c] < sure { has_bit(result, c % width) }
  }

  var least = [u16.max_value(); width]
  for vector in 0..lanes / width {
    invariant every c in 0..vector * width { least[c % width] <= lowest[c] }

    for k in 0..width { least[k] = min(least[k], lowest[vector * width + k]) }
  }

  masks.bitmask_x32(k => least[k] < sure)
}
