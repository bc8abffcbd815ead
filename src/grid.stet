// Counts arrangements many at a time, one in each vector lane.
//
// The numbers are laid out in a grid. A column is an arrangement of the first few tasters, a row is
// one of the others, and a cell's totals are its column's plus its row's. So a cell's spread is
//
//     the column's spread + the row's spread + a dot product with one term less than the recipes
//
// Each side of that is worked out ahead, for a strip of columns and a band of rows, and the two are
// combined as in a matrix product. Every value is an integer that the float holds exactly, which
// cutoffs.stet has made sure of.
import ./arrangement
import ./cutoffs { Cutoff }
import ./study { Study }
import ./tally { Hits, Tally }
import ./totals { Totals }
import ./walk

// Changes the speed, and never the counts.
pub data Layout {
  min_columns: Size = 2048,    // so that preparing a row is shared by many cells
  strip_columns: Size = 8192,  // limits the memory that prepared columns take
  band_rows: Size = 64,        // a band's largest keys stay in the fastest cache
} where strip_columns >= 1, band_rows >= 1, strip_columns * band_rows <= 1 << 24

// Counts the arrangements `start..end`, and gives just what `walk.count` would.
pub fn count<F: Float + Number, lanes>(
  study: Study,
  cutoffs: [Cutoff<F>],
  start: Int,
  end: Int,
  layout: Layout = Layout {},
) -> Tally {
  var column_tasters: Size = 0, width = 1
  while width < layout.min_columns and column_tasters < study.taster_count {
    column_tasters += 1
    width = arrangement.count(column_tasters, study.recipe_count)
      else panic("all of the tasters' arrangements have numbers")
  }

  // Odd rows are numbered backward, but a whole row has every column either way. The parts of rows
  // at the two ends are walked.
  (first_row, end_row) = (start.ceil_div(width), end / width)
  if first_row >= end_row { return walk.count(study, start, end) }
  var tally = walk.count(study, start, first_row * width)
  tally.merge(walk.count(study, end_row * width, end))

  var band = Band<F>.new(study)
  for left in 0..width by layout.strip_columns {
    right = min(left + layout.strip_columns, width)
    strip = Strip<F, lanes>.new(study, column_tasters, left, right)
    walk.each_totals(study, column_tasters, study.taster_count, first_row, end_row, row => {
      if band.row_count == layout.band_rows {
        count_cells(strip, band, cutoffs, edit tally)
        band.clear()
      }

      band.push(row)
    })

    count_cells(strip, band, cutoffs, edit tally)
    band.clear()
  }

  tally
}

// Some neighboring columns, in groups of `lanes`. A column's terms for an attribute are its spread,
// and then each later recipe's total less the first's.
type Strip<F, lanes> {
  column_count: Size,
  groups: List<List<[F; lanes]>>,  // each by attribute, and then term
}

fn Strip.new<F: Float + Number, lanes>(
  study: Study,
  tasters: Size,
  start: Int,
  end: Int,
) -> Strip<F, lanes> {
  recipe_count = study.recipe_count

  // The lanes past the last column keep a spread that reaches nothing.
  blank = List.filled_by(study.attributes.size * recipe_count, term => {
    [F(if term % recipe_count == 0 { -F64.infinity() } else { 0.0 }); lanes]
  })

  var groups = List.filled((end - start).ceil_div(lanes), blank), column: Size = 0
  walk.each_totals(study, 0, tasters, start, end, totals => {
    lane = column % lanes
    for attribute in 0..study.attributes.size {
      edit terms = groups[column / lanes].chunk(attribute, recipe_count)
      terms[0][lane] = F(F64(totals.spread(attribute)))
      for recipe in 1..recipe_count {
        terms[recipe][lane] = F(F64(totals.get(recipe, attribute) - totals.get(0, attribute)))
      }
    }

    column += 1
  })

  Strip { column_count: column, groups }
}

// Some neighboring rows. A row's terms for an attribute are its spread, and then what it multiplies
// each of a column's later terms by.
type Band<F> {
  recipe_count: Size,
  row_count: Size = 0,
  terms: List<List<F>>,  // for each attribute, by row and then term
}

fn Band.new<F: Float + Number>(study: Study) -> Band<F> {
  Band { recipe_count: study.recipe_count, terms: List.filled(study.attributes.size, List<F>()) }
}

fn Band.push<F: Float + Number>(edit self, row: Totals) {
  for attribute, edit terms in @terms {
    terms.push(F(F64(row.spread(attribute))))
    sum = row.sum(attribute)
    for recipe in 1..@recipe_count {
      terms.push(F(F64(2 * (@recipe_count * row.get(recipe, attribute) - sum))))
    }
  }

  @row_count += 1
}

fn Band.clear<F: Float + Number>(edit self) {
  for edit terms in @terms { terms.clear() }
  @row_count = 0
}

// One attribute's Hits, for each lane. Floats keep the whole loop at one width, and they count
// exactly, since a Layout has at most 2^24 cells where a strip and a band cross.
data LaneHits<F, lanes> { alone: [F; lanes], family: [F; lanes] }

// Counts the cells where the strip and the band cross.
simd fn count_cells<F: Float + Number, lanes>(
  strip: Strip<F, lanes>,
  band: Band<F>,
  cutoffs: [Cutoff<F>],
  edit tally: Tally,
) {
  (zeros, lowest) = ([F(0.0); lanes], [F(-F64.infinity()); lanes])
  var hits = List.filled(cutoffs.size, LaneHits { alone: zeros, family: zeros })
  var strongest = List.filled(band.row_count, lowest)
  for group in strip.groups {
    for attribute, cutoff in cutoffs {
      columns = group.chunk(attribute, band.recipe_count)
      sweep(columns, band.terms[attribute], cutoff, edit strongest, edit hits[attribute])
    }

    strongest.fill(lowest)
  }

  for attribute, own in hits {
    tally.hits[attribute].add(Hits { alone: total(own.alone), family: total(own.family) })
  }

  tally.visited += strip.column_count * band.row_count
}

fn total<F: Float + Number, lanes>(counts: [F; lanes]) -> Int {
  var sum = F(0.0)
  for count in counts { sum += count }
  F64(sum).to_int() else panic("a count is a small whole number")
}

// Does what `Tally.add` does for one attribute, in one group of columns and all of a band's rows.
// `strongest` has each cell's largest key among the attributes so far.
inline fn sweep<F: Float + Number, lanes>(
  columns: [[F; lanes]],
  rows: [F],
  cutoff: Cutoff<F>,
  edit strongest: [[F; lanes]],
  edit hits: LaneHits<F, lanes>,
) {
  require columns.size >= 2

  var alone = hits.alone, family = hits.family  // These stay in registers.
  for r, edit largest in strongest {
    // Slicing here keeps guards out of the loops over lanes, where they'd spill the registers.
    row = rows.chunk(r, columns.size)
    var spread = columns[0]
    for k in 0..lanes {
      spread[k] = columns[1][k].mul_add(row[1], spread[k] + row[0])
    }

    for term in 2..columns.size {
      for k in 0..lanes { spread[k] = columns[term][k].mul_add(row[term], spread[k]) }
    }

    for k in 0..lanes {
      alone[k] = if spread[k] >= cutoff.observed { alone[k] + F(1.0) } else { alone[k] }
    }

    var key = copy spread
    for k in 0..lanes {
      own = spread[k] * cutoff.weight
      key[k] = if own > largest[k] { own } else { largest[k] }
    }

    for k in 0..lanes { largest[k] = key[k] }
    for k in 0..lanes {
      family[k] = if key[k] >= cutoff.key { family[k] + F(1.0) } else { family[k] }
    }
  }

  hits = LaneHits { alone, family }
}
