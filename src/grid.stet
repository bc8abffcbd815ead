// Counts arrangements many at a time, one in each vector lane.
//
// The numbers are laid out in a grid. A column is an arrangement of the first few tasters, a row is
// one of the others, and a cell's totals are its column's plus its row's. So a cell's spread is
//
//     the column's spread + the row's spread + a dot product with one term less than the recipes
//
// The columns' side of that is worked out once, and then each row is swept across it. Every value
// is an integer that the float holds exactly, which cutoffs.stet has made sure of.
import ./arrangement
import ./cutoffs { Cutoff }
import ./study { Study }
import ./tally { Hits, Tally }
import ./totals { Totals }
import ./walk

// Changes the speed, and never the counts.
pub data Layout {
  min_columns: Size = 1024,    // so that a row's own work is shared by many cells
  strip_columns: Size = 2048,  // how many are prepared at once, so that they stay in the cache
} where strip_columns >= 1

// Counts the arrangements `start..end`, and gives just what `walk.count` would.
pub fn count<F: Float + Ordered, lanes>(
  study: Study,
  cutoffs: [Cutoff<F>],
  start: Int,
  end: Int,
  layout: Layout = Layout {},
) -> Tally {
  var column_tasters: Size = 0, width = 1
  while width < layout.min_columns and column_tasters < study.taster_count {
    column_tasters += 1
    width = arrangement.count(column_tasters, study.recipe_count)
      else panic("all of the tasters' arrangements have numbers")
  }

  // Odd rows are numbered backward, but a whole row has every column either way. The parts of rows
  // at the two ends are walked.
  (first_row, end_row) = (start.ceil_div(width), end / width)
  if first_row >= end_row { return walk.count(study, start, end) }
  var tally = walk.count(study, start, first_row * width)
  tally.merge(walk.count(study, end_row * width, end))

  for left in 0..width by layout.strip_columns {
    right = min(left + layout.strip_columns, width)
    var strip = Strip<F, lanes>.new(study, column_tasters, left, right)
    walk.each_totals(study, column_tasters, study.taster_count, first_row, end_row, row => {
      strip.count_row(row, cutoffs, edit tally)
    })
  }

  tally
}

// Some neighboring columns, in groups of `lanes`.
type Strip<F, lanes> {
  column_count: Size,
  recipe_count: Size,

  // By attribute and then group: the spreads, and then each later recipe's total less the first's.
  terms: List<List<[F; lanes]>>,

  // Scratch space for one row: what it multiplies the terms by, and each cell's largest key so far.
  factors: List<F>,
  strongest: List<[F; lanes]>,
}

fn Strip.new<F: Float + Ordered, lanes>(
  study: Study,
  tasters: Size,
  start: Int,
  end: Int,
) -> Strip<F, lanes> {
  recipe_count = study.recipe_count
  groups = (end - start).ceil_div(lanes)

  // The lanes past the last column keep a spread that reaches nothing.
  blank = List.filled_by(groups * recipe_count, i => {
    [F(if i % recipe_count == 0 { -F64.infinity() } else { 0.0 }); lanes]
  })

  var terms = List.filled(study.attributes.size, blank), column: Size = 0
  walk.each_totals(study, 0, tasters, start, end, totals => {
    (at, lane) = (column / lanes * recipe_count, column % lanes)
    for attribute, edit own in terms {
      own[at][lane] = F(F64(totals.spread(attribute)))
      for recipe in 1..recipe_count {
        own[at + recipe][lane] = F(F64(totals.get(recipe, attribute) - totals.get(0, attribute)))
      }
    }

    column += 1
  })

  Strip {
    column_count: column,
    recipe_count,
    terms,
    factors: List.filled(recipe_count - 1, F(0.0)),
    strongest: List.filled(groups, [F(0.0); lanes]),
  }
}

simd fn Strip.count_row<F: Float + Ordered, lanes>(
  edit self,
  row: Totals,
  cutoffs: [Cutoff<F>],
  edit tally: Tally,
) {
  @strongest.fill([F(-F64.infinity()); lanes])
  for attribute, cutoff in cutoffs {
    sum = row.sum(attribute)
    for i, edit factor in @factors {
      factor = F(F64(2 * (@recipe_count * row.get(i + 1, attribute) - sum)))
    }

    row_spread = F(F64(row.spread(attribute)))
    hits = sweep(@terms[attribute], row_spread, @factors, cutoff, edit @strongest)
    tally.hits[attribute].add(hits)
  }

  tally.visited += @column_count
}

// Does what `Tally.add` does, for one attribute in each cell of a row.
inline fn sweep<F: Float + Ordered, lanes>(
  terms: [[F; lanes]],
  row_spread: F,
  factors: [F],
  cutoff: Cutoff<F>,
  edit strongest: [[F; lanes]],
) -> Hits {
  // These count cells of one strip, so they never do wrap.
  var alone = [u32(0); lanes], family = [u32(0); lanes], at: Size = 0
  for edit largest in strongest {
    var spread = [row_spread; lanes]
    for k in 0..lanes { spread[k] += terms[at][k] }
    at += 1
    for factor in factors {
      for k in 0..lanes { spread[k] = terms[at][k].mul_add(factor, spread[k]) }
      at += 1
    }

    var key = [row_spread; lanes]
    for k in 0..lanes {
      alone[k] = if spread[k] >= cutoff.observed { alone[k] +% 1 } else { alone[k] }
    }

    for k in 0..lanes {
      own = spread[k] * cutoff.weight
      key[k] = if own > largest[k] { own } else { largest[k] }
    }

    for k in 0..lanes { largest[k] = key[k] }
    for k in 0..lanes {
      family[k] = if key[k] >= cutoff.key { family[k] +% 1 } else { family[k] }
    }
  }

  var alone_sum: u32 = 0, family_sum: u32 = 0
  for k in 0..lanes {
    alone_sum +%= alone[k]
    family_sum +%= family[k]
  }

  Hits { alone: alone_sum, family: family_sum }
}
