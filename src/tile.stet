// Counts tiles of the grid by their keys, a line at a time, with a cell in each vector lane.
import masks
import ./counter { Counter, Strip }
import ./doubts { Cell, ExactTest }
import ./edge { Edge, side }
import ./keys { Level, offset, term }
import ./lines { Lines, line_count, next_line }
import ./study { Study }
import ./tally { Hits }

// How many keys fill a vector.
const width = 32

// A band can't have more tiles than this, or a column's hits would wrap.
pub const max_tiles = 65_535 / line_count

// What each of a tile's rows, or each of its steps, adds to every column's key for one attribute.
pub type Terms<lanes> = [[u16; lanes]; side]

// The lists are by attribute, unless they say otherwise.
pub type KeyCounter<lanes> {
  study: read Study,
  levels: [Level],
  strip: read Strip<lanes>,
  step_terms: [Terms<lanes>],  // for each tile of a band in turn
  row_terms: List<Terms<lanes>>,
  lines: Lines,
  strongest: List<[u16; lanes]>,  // by line: each cell's largest key among the attributes so far
  hits: List<[u16; lanes]>,       // each column's hits in this band, among the contested lines
  other_hits: List<Int>,          // those in the other lines, less any that proved to be misses
}

// These are the largest part of a counter, so the threads share them.
pub fn step_terms_of<lanes>(strip: Strip<lanes>) -> List<Terms<lanes>> {
  count = strip.column_squares.size
  var terms = List.filled(strip.steps.size * count, [[u16(0); lanes]; side])
  for tile, steps in strip.steps {
    write_terms(steps, strip.columns, [], edit terms.chunk(tile, count))
  }

  terms
}

pub fn KeyCounter.new<lanes>(
  study: Study,
  levels: [Level],
  strip: Strip<lanes>,
  step_terms: [Terms<lanes>],
) -> KeyCounter<lanes> {
  require strip.steps.size <= max_tiles

  KeyCounter {
    study,
    levels,
    strip,
    step_terms,
    row_terms: List.filled(levels.size, [[u16(0); lanes]; side]),
    lines: copy strip.lines,
    strongest: List.filled(line_count, [u16(0); lanes]),
    hits: List.filled(levels.size, [u16(0); lanes]),
    other_hits: List.filled(levels.size, 0),
  }
}

pub KeyCounter<lanes> is Counter {
  fn start_band(edit self, rows: Edge<side>) {
    strip = @strip
    write_terms(rows, strip.columns, strip.column_squares, edit @row_terms)
  }

  fn add_tile(edit self, tile: Size, rows: Edge<side>, steps: Edge<side>) {
    @lines.plan(rows, steps)
    @count_tile(tile, rows, steps)
  }

  fn finish_band(edit self, edit hits: [Hits]) { @flush(edit hits) }
}

simd fn KeyCounter.flush<lanes>(edit self, edit totals: [Hits]) {
  for attribute, edit hits in @hits {
    var sum: u32 = 0
    for count in hits[..@strip.columns.count] { sum +%= count }
    totals[attribute].add(Hits { family: sum + @other_hits[attribute] })
    (hits, @other_hits[attribute]) = ([0; lanes], 0)
  }
}

// Each term is twice the product of two points, plus the column's entry in `squares` if it has one.
simd fn write_terms<lanes>(
  own: Edge<side>,
  columns: Edge<lanes>,
  squares: [[F32; lanes]],
  edit terms: [Terms<lanes>],
) {
  for attribute, edit own_terms in terms {
    points = own.points.chunk(attribute, own.axis_count)
    column_points = columns.points.chunk(attribute, own.axis_count)
    var first = [offset; lanes]
    if attribute < squares.size {
      for k in 0..lanes { first[k] += squares[attribute][k] }
    }

    for i, edit line in own_terms[..own.count] {
      var sums = copy first
      for axis, positions in column_points {
        twice = 2.0 * points[axis][i]
        for k in 0..lanes { sums[k] = positions[k].mul_add(twice, sums[k]) }
      }

      for k in 0..lanes { line[k] = term(sums[k]) }
    }
  }
}

// Does what `Tally.add` does for the family counts, an attribute at a time.
simd fn KeyCounter.count_tile<lanes>(edit self, tile: Size, rows: Edge<side>, steps: Edge<side>) {
  for edit cells in @strongest { cells = [0; lanes] }
  for attribute, level in @levels {
    needs = @lines.needs[attribute]
    @other_hits[attribute] += needs.all_hit.count_ones() * @strip.columns.count
    row_terms = @row_terms[attribute]
    step_terms = @step_terms[tile * @row_terms.size + attribute]
    line_terms = @lines.terms[attribute]
    edit strongest = @strongest[..line_count]

    // Each kind of line has its own loop, since a branch on the kind would be unpredictable.
    var left = needs.keys & ~needs.contested
    while left != 0 {
      line = next_line(edit left)
      _ = raise(
        edit strongest[line],
        row_terms[line / side],
        step_terms[line % side],
        line_terms[line],
      )
    }

    if needs.contested == 0 { continue }
    var counts = [u16(0); lanes], lowest = [u16.max_value(); lanes]
    left = needs.keys & needs.contested
    while left != 0 {
      line = next_line(edit left)
      raised = raise(
        edit strongest[line],
        row_terms[line / side],
        step_terms[line % side],
        line_terms[line],
      )
      compare(raised, level.maybe, edit counts, edit lowest)
    }

    left = ~needs.keys & needs.contested
    while left != 0 {
      compare(strongest[next_line(edit left)], level.maybe, edit counts, edit lowest)
    }

    edit hits = @hits[attribute]
    for k in 0..lanes { hits[k] +%= counts[k] }

    // A bit for each position in a vector, and not for each column, makes the usual case quick.
    var least = [u16.max_value(); width]
    for vector in 0..lanes / width {
      for k in 0..width { least[k] = min(least[k], lowest[vector * width + k]) }
    }

    doubted = masks.bitmask_x32(k => least[k] < level.sure)
    if doubted != 0 {
      // Passing `lowest` itself would keep it out of the registers.
      var saved = [u16(0); lanes]
      for k in 0..lanes { saved[k] = lowest[k] }
      misses = if doubted.count_ones() < width / 2 {
        @count_misses(attribute, rows, steps, saved, doubted)
      } else {
        @count_many_misses(tile, attribute, rows, steps)
      }

      @other_hits[attribute] -= misses
    }
  }
}

// Brings one attribute's keys into a line's cells, and returns what they then hold.
inline fn raise<lanes>(
  edit cells: [u16; lanes],
  row: [u16; lanes],
  step: [u16; lanes],
  line: u16,
) -> [u16; lanes] {
  var raised = [u16(0); lanes]
  for k in 0..lanes { raised[k] = max(cells[k], row[k] +% step[k] +% line) }
  for k in 0..lanes { cells[k] = raised[k] }
  raised
}

// Counts the keys from `maybe` up as hits, and keeps the lowest of those in each column.
inline fn compare<lanes>(
  cells: [u16; lanes],
  maybe: u16,
  edit counts: [u16; lanes],
  edit lowest: [u16; lanes],
) {
  for k in 0..lanes {
    counts[k] = if cells[k] >= maybe { counts[k] +% 1 } else { counts[k] }
    lowest[k] = if cells[k] >= maybe { min(lowest[k], cells[k]) } else { lowest[k] }
  }
}

// Finds the cells that were counted with a key that's in doubt, and returns how many of them miss.
simd fn KeyCounter.count_misses<lanes>(
  self,
  attribute: Size,
  rows: Edge<side>,
  steps: Edge<side>,
  lowest: [u16; lanes],
  doubted: u32,
) -> Int {
  (level, strongest) = (@levels[attribute], @strongest[..line_count])
  var misses = 0
  each_bit(doubted, k => {
    var vectors: u64 = 0
    for vector in 0..lanes / width {
      column = vector * width + k
      vectors |= u64(Int((lowest[column] < level.sure) & (column < @strip.columns.count))) << vector
    }

    each_bit(vectors, vector => {
      column = vector * width + k
      var cells = [u16(0); line_count]
      for line in 0..line_count { cells[line] = strongest[line][column] }
      in_doubt = masks.bitmask_x64(line => cells[line] -% level.maybe < level.sure - level.maybe)
      each_bit(in_doubt & @lines.needs[attribute].contested, line => {
        cell = Cell {
          rows,
          row: line / side,
          steps,
          step: line % side,
          columns: @strip.columns,
          column,
        }

        misses += Int(not cell.reaches(@study, attribute, level))
      })
    })
  })

  misses
}

// Does the same, a vector at a time. Ties can put most cells in doubt, as when only one taster
// noticed an attribute.
simd fn KeyCounter.count_many_misses<lanes>(
  self,
  tile: Size,
  attribute: Size,
  rows: Edge<side>,
  steps: Edge<side>,
) -> Int {
  (level, real) = (@levels[attribute], @study.attributes[attribute].observed)
  var misses = [[u32(0); lanes / width]; line_count], left = @lines.needs[attribute].contested
  while left != 0 {
    line = next_line(edit left)
    for vector in 0..lanes / width {
      misses[line][vector] = masks.bitmask_x32(k => {
        column = vector * width + k
        (@strongest[line][column] -% level.maybe < level.sure - level.maybe)
          & (column < @strip.columns.count)
      })
    }
  }

  // Each cell that's in doubt is a miss, until an attribute with a high enough key proves
  // otherwise.
  for weaker in reverse 0..attribute + 1 {
    row_terms = @row_terms[weaker]
    step_terms = @step_terms[tile * @row_terms.size + weaker]
    var exact: ExactTest<lanes>? = none
    left = @lines.needs[attribute].contested & @lines.needs[weaker].keys
    while left != 0 {
      line = next_line(edit left)
      (row, step, line_term) = (line / side, line % side, @lines.terms[weaker][line])
      for vector in 0..lanes / width {
        first = vector * width
        if misses[line][vector] == 0 { continue }
        maybe = masks.bitmask_x32(
          k => row_terms[row][first + k] +% step_terms[step][first + k] +% line_term >= level.maybe
        )
        if misses[line][vector] & maybe == 0 { continue }
        if exact is none { exact = ExactTest.new(@study, @strip.columns, weaker, real) }
        if exact is some(made) {
          misses[line][vector] &= ~made.hits(rows.totals[row], steps.totals[step], first)
        }
      }
    }
  }

  misses.sum(line => line.sum(mask => mask.count_ones()))
}

inline fn each_bit(mask: u64, visit: fn(Size)) {
  var left = mask
  while left != 0 {
    visit(masks.first_set_bit(left))
    left = masks.clear_first_set_bit(left)
  }
}
