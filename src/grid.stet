// Visits every arrangement, and counts for each attribute how often it, or a weaker one, reaches
// its real strength.
//
// A number has three parts: a *column* for the first few tasters, a *step* for the next few, and a
// *row* for the rest. A thread takes a range of rows, and works through them a *tile* at a time,
// which has a few rows, a few steps and a group of columns.
import ./arrangement
import ./coarse { TableCounter, Tables }
import ./counter { Counter, Strip }
import ./edge { Edge, side }
import ./keys { Keys }
import ./lines { Lines }
import ./study { Study }
import ./tally { Tally }
import ./threads { ThreadCount }
import ./tile { KeyCounter }
import ./walk

// Changes the speed, and never the counts.
pub data Layout {
  column_tasters: Size,
  step_tasters: Size,
  strip_steps: StripSize,    // how many steps are prepared at a time
  has_tables: Bool = false,  // only if the study is coarse enough for them
}

type StripSize = Int where 1 <= it <= tile.max_tiles * side

pub type Grid<lanes> {
  pub readonly row_count: Int,
  study: Study,
  layout: Layout,
  keys: Keys,
  tables: Tables<(lanes + 63) / 64 * 64>?,  // their bytes fill whole vectors
  column_count: Int,
  step_count: Int,
}

pub fn Grid.new<lanes>(take study: Study, layout: Layout) -> Grid<lanes> {
  row_tasters = study.taster_count - layout.column_tasters - layout.step_tasters
  Grid {
    row_count: arrangement.count_of_few(row_tasters, study.recipe_count),
    column_count: arrangement.count_of_few(layout.column_tasters, study.recipe_count),
    step_count: arrangement.count_of_few(layout.step_tasters, study.recipe_count),
    keys: Keys.new(study),
    tables: if layout.has_tables { Tables.new(study, layout.column_tasters, lanes) } else { none },
    study,
    layout,
  }
}

// Counts the rows `start..end`. It gives just what `walk.count` would, but for the attributes' own
// counts, which are left at 0.
pub fn Grid.count<lanes>(self, start: Int, end: Int, thread_count: ThreadCount) -> Tally {
  var tally = Tally.new(@study.attributes.size), group = 0
  @each_edge<lanes>(0, @layout.column_tasters, 0, @column_count, columns => {
    column_squares = columns.squares()
    lines = Lines.new(@keys, column_squares)
    for first_step in 0..@step_count by @layout.strip_steps {
      strip = Strip { group, columns, column_squares, steps: @steps_from(first_step), lines }
      tally.merge(@count_strip(strip, start, end, thread_count))
    }

    group += 1
  })

  tally
}

// Returns one strip's steps.
fn Grid.steps_from<lanes>(self, start: Int) -> List<Edge<side>> {
  (from, end) = (@layout.column_tasters, min(start + @layout.strip_steps, @step_count))
  var steps = List<Edge<side>>()
  @each_edge<side>(from, from + @layout.step_tasters, start, end, each => steps.push(each))
  steps
}

// Gives each thread its own range of the bands in the rows `start..end`.
fn Grid.count_strip<lanes>(
  self,
  strip: Strip<lanes>,
  start: Int,
  end: Int,
  thread_count: ThreadCount,
) -> Tally {
  band_count = (end - start).ceil_div(side)
  if band_count == 0 { return Tally.new(@study.attributes.size) }
  step_terms = if @tables is none { tile.step_terms_of(strip) } else { [] }
  threads.count_in_ranges(band_count, min(thread_count, band_count), (first_band, end_band) => {
    (first_row, end_row) = (start + first_band * side, min(start + end_band * side, end))
    if @tables is some(tables) {
      @count_rows(TableCounter.new(tables, strip), first_row, end_row)
    } else {
      @count_rows(KeyCounter.new(@study, @keys.levels, strip, step_terms), first_row, end_row)
    }
  })
}

fn Grid.count_rows<lanes, C: Counter>(self, take counter: C, start: Int, end: Int) -> Tally {
  var tally = Tally.new(@study.attributes.size)
  from = @layout.column_tasters + @layout.step_tasters
  @each_edge<side>(
    from,
    @study.taster_count,
    start,
    end,
    rows => counter.count_band(rows, edit tally),
  )
  tally
}

// Calls `visit` with the arrangements `start..end` of the tasters `from..to`, `size` at a time.
inline fn Grid.each_edge<lanes, size>(
  self,
  from: Size,
  to: Size,
  start: Int,
  end: Int,
  visit: fn(Edge<size>),
) {
  var filled = Edge<size>.new(@study), left = end - start
  walk.each_totals(@study, from, to, start, end, (_, totals) => {
    filled.push(@keys, totals)
    left -= 1
    if filled.count == size or left == 0 {
      visit(filled)
      filled.clear()
    }
  })
}
