// Visits every arrangement, and counts for each attribute how often it, or a weaker one, reaches
// its real strength.
//
// A number has three parts: a *column* for the first few tasters, a *step* for the next few, and a
// *row* for the rest. A thread takes a range of rows, and works through them a *tile* at a time,
// which has a few rows, a few steps and a group of columns.
part proofs/grid

import ./arrangement
import ./coarse { TableCounter, Tables }
import ./counter { Counter, Strip }
import ./edge { Edge, side }
import ./extremes { total_at }
import ./keys { Keys }
import ./lines { Lines }
import ./numbering { reflected, total }
import ./study { Study }
import ./tally { Numbers, Tally }
import ./threads { Part, ThreadCount }
import ./tile { KeyCounter }
import ./walk { Walker }

// Changes the speed, and never the counts.
pub data Layout {
  column_tasters: Size,
  step_tasters: Size,
  strip_steps: StripSize,    // how many steps are prepared at a time
  has_tables: Bool = false,  // only if the study is coarse enough for them
}

type StripSize = Int where 1 <= it <= tile.max_tiles * side

pub type Grid<lanes> {
  pub readonly row_count: Int,
  study: Study,
  layout: Layout,
  keys: Keys,
  tables: Tables<(lanes + 63) / 64 * 64>?,  // their bytes fill whole vectors
  pub readonly column_count: Int,
  pub readonly step_count: Int,
}
  claim @layout.column_tasters + @layout.step_tasters <= @study.taster_count
  claim @column_count == total(@layout.column_tasters, @study.recipe_count)
  claim @step_count == total(@layout.step_tasters, @study.recipe_count)
  claim @row_count == total(
    @study.taster_count - @layout.column_tasters - @layout.step_tasters,
    @study.recipe_count,
  )

pub fn Grid.new<lanes>(take study: Study, layout: Layout) -> Grid<lanes> {
  // There's a cell for each arrangement.
  claim result.row_count * result.step_count * result.column_count
    == total(study.taster_count, study.recipe_count)

  row_tasters = study.taster_count - layout.column_tasters - layout.step_tasters
  proof numbering.total_splits(layout.step_tasters, row_tasters, study.recipe_count)
  proof numbering.total_splits(
    layout.column_tasters,
    layout.step_tasters + row_tasters,
    study.recipe_count,
  )
  Grid {
    row_count: arrangement.count_of_few(row_tasters, study.recipe_count),
    column_count: arrangement.count_of_few(layout.column_tasters, study.recipe_count),
    step_count: arrangement.count_of_few(layout.step_tasters, study.recipe_count),
    keys: Keys.new(study),
    tables: if layout.has_tables { Tables.new(study, layout.column_tasters, lanes) } else { none },
    study,
    layout,
  }
}

// Counts the rows `start..end`. It gives just what `walk.count` would, but for the attributes' own
// counts, which are left at 0.
pub fn Grid.count<lanes>(self, start: Int, end: Int, thread_count: ThreadCount) -> Tally {
  require 0 <= start <= end

  // Whatever the layout and the threads, each of those rows' arrangements is in just one tile.
  claim result.covers(start * @step_count * @column_count, end * @step_count * @column_count) by {
    every_row_is_a_range(self, start, end)
  }

  var tally = Tally.new(@study.attributes.size), group = 0
  var columns = Edge<lanes>.new(@study, 0)
  var walker = Walker.new(@study, 0, @layout.column_tasters, 0)
  while walker.next < @column_count {
    invariant @has_block(tally, Block {
      rows: (start, end),
      steps: (0, @step_count),
      columns: (0, walker.next),
    })

    columns.refill(@study, @keys, edit walker, @column_count)
    tally.merge(@count_group(group, columns, start, end, thread_count))
    group += 1
  }

  tally
}

fn Grid.count_group<lanes>(
  self,
  group: Size,
  columns: Edge<lanes>,
  start: Int,
  end: Int,
  thread_count: ThreadCount,
) -> Tally {
  proved require 0 <= start <= end and @are_columns(columns)
  spec own = (columns.first, columns.end())
  claim @has_block(result, Block { rows: (start, end), steps: (0, @step_count), columns: own })

  var tally = Tally.new(@study.attributes.size), first_step = 0
  column_squares = columns.squares()
  lines = Lines.new(@keys, column_squares)
  while first_step < @step_count {
    invariant @has_block(tally, Block { rows: (start, end), steps: (0, first_step), columns: own })

    end_step = min(first_step + @layout.strip_steps, @step_count)
    strip = Strip { group, columns, column_squares, steps: @steps(first_step, end_step), lines }
    tally.merge(@count_strip(strip, start, end, thread_count))
    first_step = end_step
  }

  tally
}

// Returns one strip's steps.
fn Grid.steps<lanes>(self, start: Int, end: Int) -> List<Edge<side>> {
  require start < end <= @step_count
  claim result.size > 0 and @are_steps(result, start) and steps_of(result) == (start, end)

  (from, to) = (@layout.column_tasters, @layout.column_tasters + @layout.step_tasters)
  var steps = List<Edge<side>>()
  var next = Edge<side>.new(@study, start), walker = Walker.new(@study, from, to, start)
  while walker.next < end {
    invariant @are_steps(steps, start) and end_of(steps, steps.size, start) == walker.next

    next.refill(@study, @keys, edit walker, end)
    steps.push(next)
  }

  steps
}

// Gives each thread its own range of the bands in the rows `start..end`.
fn Grid.count_strip<lanes>(
  self,
  strip: Strip<lanes>,
  start: Int,
  end: Int,
  thread_count: ThreadCount,
) -> Tally {
  proved require 0 <= start <= end and @is_strip(strip)
  claim @has_block(result, block_of(strip, start, end))

  band_count = (end - start).ceil_div(side)
  if band_count == 0 { return Tally.new(@study.attributes.size) }
  step_terms = if @tables is none { tile.step_terms_of(strip) } else { [] }
  parts = threads.count_parts(band_count, min(thread_count, band_count), (first_band, end_band) => {
    (first_row, end_row) = (min(start + first_band * side, end), min(start + end_band * side, end))
    if @tables is some(tables) {
      @count_rows(strip, TableCounter.new(tables, strip), first_row, end_row)
    } else {
      @count_rows(
        strip,
        KeyCounter.new(@study, @keys.levels, strip, step_terms),
        first_row,
        end_row,
      )
    }
  })

  proof bands_add_up(self, parts, parts.size, block_of(strip, start, end))
  threads.add_up(parts)
}

fn Grid.count_rows<lanes, C: Counter>(
  self,
  strip: Strip<lanes>,
  take counter: C,
  start: Int,
  end: Int,
) -> Tally {
  proved require start <= end and @is_strip(strip)
  claim @has_block(result, block_of(strip, start, end))

  var tally = Tally.new(@study.attributes.size)
  from = @layout.column_tasters + @layout.step_tasters
  var rows = Edge<side>.new(@study, start)
  var walker = Walker.new(@study, from, @study.taster_count, start)
  while walker.next < end {
    invariant rows.follows(@study, from, @study.taster_count, walker)
      and start <= walker.next <= end

    // The rows so far have crossed the whole strip, each once.
    invariant @has_block(tally, block_of(strip, start, walker.next))

    rows.refill(@study, @keys, edit walker, end)
    @count_band(strip, edit counter, rows, edit tally)
  }

  tally
}

fn Grid.count_band<lanes, C: Counter>(
  self,
  strip: Strip<lanes>,
  edit counter: C,
  rows: Edge<side>,
  edit tally: Tally,
) {
  proved require @is_strip(strip) and @are_rows(rows)
  spec band = block_of(strip, rows.first, rows.end())
  claim @adds_block(old tally, tally, band)

  counter.start_band(rows)
  for tile, steps in strip.steps {
    invariant band.steps.0 <= end_of(strip.steps, tile, band.steps.0)
    invariant @adds_block(old tally, tally, Block {
      ..band,
      steps: (band.steps.0, end_of(strip.steps, tile, band.steps.0)),
    })

    @count_tile(edit counter, tile, rows, steps, strip.columns, edit tally)
  }

  counter.finish_band(edit tally.hits)
}

inline fn Grid.count_tile<lanes, C: Counter>(
  self,
  edit counter: C,
  tile: Size,
  rows: Edge<side>,
  steps: Edge<side>,
  columns: Edge<lanes>,
  edit tally: Tally,
) {
  proved require @are_rows(rows) and @is_step(steps) and @are_columns(columns)
  spec block = Block {
    rows: (rows.first, rows.end()),
    steps: (steps.first, steps.end()),
    columns: (columns.first, columns.end()),
  }

  claim @adds_block(old tally, tally, block)

  // A tile that's noted as visited is counted once, by keys or by tables.
  claim KeyCounter.count_tile.calls.size + TableCounter.count_tile.calls.size == 1

  // The counter is given the totals of the very arrangements that are noted as visited.
  claim every n: Int {
    every r in 0..@study.recipe_count {
      every a in 0..@study.attributes.size {
        if @is_in(block, n) {
          total_at(@study, 0, @study.taster_count, n, r, a)
            == rows.totals[@row_of(n) - rows.first].at(r, a)
              + steps.totals[@step_of(n) - steps.first].at(r, a)
              + columns.totals[@column_of(n) - columns.first].at(r, a)
        }
      }
    }
  } by {
    cell_has_its_totals(self, n, r, a)
  }

  counter.add_tile(tile, rows, steps)
  tally.visit(rows.count * steps.count * columns.count, proof_only(@numbers_in(block)))
}
