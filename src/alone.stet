// Counts the arrangements in which one attribute, by itself, reaches its real strength.
//
// They're laid out in a grid. A column is an arrangement of half of the tasters, a row is one of
// the others, and a cell's totals are its column's plus its row's. Both are sorted into *leaves* of
// near neighbors. Where two leaves cross, the cells are nearly always all well above the real
// strength, or all well below it. Elsewhere each cell is compared exactly, in a vector lane.
part proofs/alone

import masks
import ./arrangement
import ./boxes { Boxes, Span }
import ./cloud { Capacity, Cloud }
import ./extremes
import ./study { Study }

const leaf_size = 16
type Leaf<N> = [N; leaf_size]

// `capacity` limits the memory that's used, and never changes the count.
pub fn count(study: Study, attribute: Size, capacity: Capacity = 50_000) -> Int {
  // Every arrangement reaches a spread of 0, though no bound with a margin could say so.
  if study.attributes[attribute].observed.spread == 0 {
    return arrangement.count_of_few(study.taster_count, study.recipe_count)
  }

  own = study.only(attribute)
  half = study.taster_count / 2
  var hits = 0
  cloud.each_cloud(own, 0, half, capacity, leaf_size, columns => {
    cloud.each_cloud(own, half, study.taster_count, capacity, leaf_size, rows => {
      hits += count_crossing(own, columns, rows)
    })
  })

  hits
}

// A number that the comparisons are made in. It only ever holds integers, and holds them exactly.
trait Term {
  from_int(n: Int) -> Self
  times_plus(self, by: Self, plus: Self) -> Self
}

F32 is Term {
  fn from_int(n: Int) -> F32 { F32(n) }
  fn times_plus(self, by: F32, plus: F32) -> F32 { @mul_add(by, plus) }
}

F64 is Term {
  fn from_int(n: Int) -> F64 { F64(n) }
  fn times_plus(self, by: F64, plus: F64) -> F64 { @mul_add(by, plus) }
}

Int is Term {
  fn from_int(n: Int) -> Int { n }
  fn times_plus(self, by: Int, plus: Int) -> Int { self * by + plus }
}

// An F32 holds every integer up to 2^24, and an F64 up to 2^53. These limits are a little lower,
// since the bound that's compared with them is itself rounded.
const f32_exact_limit = 1.6e7
const f64_exact_limit = 9e15

fn count_crossing(study: Study, columns: Cloud, rows: Cloud) -> Int {
  // No sum in `count_cells` is larger than this, by the Cauchy-Schwarz inequality.
  cross_limit = (1.0 + F64(study.recipe_count).sqrt()) * rows.length()
  largest = columns.length() * (columns.length() / 2.0 + cross_limit)
  if largest < f32_exact_limit {
    count_leaves<F32>(study, columns, rows)
  } else if largest < f64_exact_limit {
    count_leaves<F64>(study, columns, rows)
  } else {
    count_leaves<Int>(study, columns, rows)
  }
}

// The sum of the totals is fixed, so spreads rank just as the sums of their squares do. For a
// column c and a row r, those reach the real ones if
//
//     |c|^2 / 2 + the sum of c[i] * (r[i] - r[0]) >= (real_squares - |r|^2) / 2 - sum(c) * r[0]
//
// where i runs from 1. Both halves may be rounded down, since |c|^2 has the parity of sum(c).
simd fn count_leaves<N: Term + Number + Plain>(study: Study, columns: Cloud, rows: Cloud) -> Int {
  (recipe_count, real_spread) = (study.recipe_count, study.attributes[0].observed.spread)
  column_sum = columns.sum()
  real_squares = (real_spread + (column_sum + rows.sum()).pow(2)) / recipe_count

  leaf_count = columns.points.size.ceil_div(leaf_size)
  var totals = List.filled(recipe_count, [i32(0); leaf_size])
  var spans = List.filled(recipe_count - 1, Span { middle: 0, reach: 0 })
  var column_terms = List.filled(leaf_count * recipe_count, [N.from_int(0); leaf_size])
  var column_weights = List.filled(leaf_count, [u16(0); leaf_size])
  var leaves = Boxes.new(leaf_count, spans.size)
  for leaf, edit weights in column_weights {
    weights = columns.write_totals(columns.points.chunk_up_to(leaf, leaf_size), edit totals)
    boxes.enclose(totals, edit spans)
    leaves.set(leaf, spans, u32(weights.sum()))

    edit terms = column_terms.chunk(leaf, recipe_count)
    squares = squares_of(totals)
    for k in 0..leaf_size { terms[0][k] = N.from_int(column_start(squares[k])) }
    for recipe in 1..recipe_count {
      for k in 0..leaf_size { terms[recipe][k] = N.from_int(totals[recipe][k]) }
    }
  }

  (inner, outer) = distances_around(real_spread, recipe_count, columns.length() + rows.length())
  var row_terms = List.filled(recipe_count, [N.from_int(0); leaf_size]), hits = 0
  var unsettled = List.filled(leaf_count.ceil_div(boxes.lanes), u64(0))
  for points in rows.points.chunks(leaf_size) {
    var row_weights = [u32(0); leaf_size]
    for k, weight in rows.write_totals(points, edit totals) { row_weights[k] = weight }
    boxes.enclose(totals, edit spans)
    beyond = leaves.settle(spans, inner, outer, edit unsettled)
    hits += beyond * row_weights.sum()

    squares = squares_of(totals)
    for k in 0..leaf_size {
      row_terms[0][k] = N.from_int(row_goal(real_squares, squares[k], column_sum, totals[0][k]))
    }

    for recipe in 1..recipe_count {
      for k in 0..leaf_size {
        row_terms[recipe][k] = N.from_int(Int(totals[recipe][k]) - totals[0][k])
      }
    }

    hits += count_cells(column_terms, column_weights, unsettled, row_terms, row_weights)
  }

  hits
}

// Returns a distance on each side of a spread's. If no point is farther out than `length`, their
// margin is far more than rounding can move any distance.
fn distances_around(spread: Int, recipe_count: Size, length: F64) -> (F32, F32) {
  margin = F32(length * F64(recipe_count) * 1e-5)
  distance = F32(F64(spread) / F64(recipe_count)).sqrt()
  (distance - margin, distance + margin)
}

inline fn column_start(squares: Int) -> Int { squares >> 1 }

inline fn row_goal(real_squares: Int, squares: Int, column_sum: Int, first_total: Int) -> Int {
  ((real_squares - squares) >> 1) - column_sum * first_total
}

// Halving and rounding down never turns a tie into a miss, or a miss into a tie.
pub proof fn halves_compare_exactly(column: [Int], row: [Int], real_squares: Int) {
  require row.size == column.size, row.size >= 1, real_squares >= 0
  require squares_in(column) <= 1 << 62,
    squares_in(row) <= 1 << 62,
    -(1 << 31) <= column.sum() <= 1 << 31
  require -(1 << 31) <= row[0] <= 1 << 31, (real_squares - column.sum() - row.sum()) % 2 == 0

  spec cell = range_list(0, row.size).map(i => column[i] + row[i])
  claim (squares_in(cell) >= real_squares)
    == (column_start(squares_in(column)) + products(column, row, row.size)
      >= row_goal(real_squares, squares_in(row), column.sum(), row[0]))

  extremes.squares_keep_parity(column)
  square_expands(column, row, cell, row.size)
}

inline fn squares_of(totals: [Leaf<i32>]) -> Leaf<Int> {
  var squares = [0; leaf_size]
  for own in totals {
    for k in 0..leaf_size { squares[k] += Int(own[k]) * own[k] }
  }

  squares
}

// Counts the cells where one leaf of rows crosses each of the unsettled leaves of columns.
simd fn count_cells<N: Term + Number + Plain>(
  columns: [Leaf<N>],
  column_weights: [Leaf<u16>],
  unsettled: [u64],
  rows: [Leaf<N>],
  row_weights: Leaf<u32>,
) -> Int {
  require rows.size >= 2

  // Nothing wraps, since each cloud's weights add up to less than 2^16.
  var counts = [u32(0); leaf_size]
  for group, leaves in unsettled {
    var left = leaves
    while left != 0 {
      leaf = group * boxes.lanes + masks.first_set_bit(left)
      left = masks.clear_first_set_bit(left)

      terms = columns.chunk(leaf, rows.size)
      var sums = [terms[0]; leaf_size]
      for r in 0..leaf_size {
        for k in 0..leaf_size { sums[r][k] = terms[1][k].times_plus(rows[1][r], sums[r][k]) }
      }

      for i in 2..rows.size {
        for r in 0..leaf_size {
          for k in 0..leaf_size { sums[r][k] = terms[i][k].times_plus(rows[i][r], sums[r][k]) }
        }
      }

      var reached = [u32(0); leaf_size]
      for r in 0..leaf_size {
        for k in 0..leaf_size {
          reached[k] = if sums[r][k] >= rows[0][r] {
            reached[k] +% row_weights[r]
          } else {
            reached[k]
          }
        }
      }

      weights = column_weights[leaf]
      for k in 0..leaf_size { counts[k] +%= reached[k] *% u32(weights[k]) }
    }
  }

  counts.sum()
}
