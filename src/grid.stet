// Visits every arrangement, and counts for each attribute how often it, or a weaker one, reaches
// its real strength.
//
// A number has three parts: a *column* for the first few tasters, a *step* for the next few, and a
// *row* for the rest. A thread takes a range of rows, and works through them a *tile* at a time,
// which has a few rows, a few steps and a group of columns.
import ./arrangement
import ./coarse { TableCounter, Tables }
import ./counter { Counter }
import ./edge { Edge, side }
import ./keys { Keys }
import ./study { Study }
import ./tally { Tally }
import ./tile { KeyCounter }
import ./walk

// Changes the speed, and never the counts.
pub data Layout {
  column_tasters: Size,
  step_tasters: Size,
  strip_steps: StripSize,    // how many steps are prepared at a time
  has_tables: Bool = false,  // only if the study is coarse enough for them
}

type StripSize = Int where 1 <= it <= tile.max_tiles * side

// What the threads share.
pub type Grid<lanes> {
  pub readonly row_count: Int,
  study: Study,
  layout: Layout,
  keys: Keys,
  tables: Tables<(lanes + 63) / 64 * 64>?,  // their bytes fill whole vectors
  column_count: Int,
  step_count: Int,
}

pub fn Grid.new<lanes>(take study: Study, layout: Layout) -> Grid<lanes> {
  row_tasters = study.taster_count - layout.column_tasters - layout.step_tasters
  Grid {
    row_count: arrangement.count_of_few(row_tasters, study.recipe_count),
    column_count: arrangement.count_of_few(layout.column_tasters, study.recipe_count),
    step_count: arrangement.count_of_few(layout.step_tasters, study.recipe_count),
    keys: Keys.new(study),
    tables: if layout.has_tables { Tables.new(study, layout.column_tasters, lanes) } else { none },
    study,
    layout,
  }
}

// Counts the rows `start..end`. It gives just what `walk.count` would, but for the attributes' own
// counts, which are left at 0.
pub fn Grid.count<lanes>(self, start: Int, end: Int) -> Tally {
  var tally = Tally.new(@study.attributes.size)
  if start == end { return tally }

  var group = 0
  @each_edge<lanes>(0, @layout.column_tasters, 0, @column_count, columns => {
    if @tables is some(tables) {
      @count_columns(TableCounter.new(tables, @keys, group, columns), start, end, edit tally)
    } else {
      @count_columns(KeyCounter.new(@study, @keys, columns), start, end, edit tally)
    }

    group += 1
  })

  tally
}

// Counts one group of columns, a *strip* of steps at a time.
fn Grid.count_columns<lanes, C: Counter>(
  self,
  take counter: C,
  start: Int,
  end: Int,
  edit tally: Tally,
) {
  first_step_taster = @layout.column_tasters
  first_row_taster = first_step_taster + @layout.step_tasters
  for first_step in 0..@step_count by @layout.strip_steps {
    end_step = min(first_step + @layout.strip_steps, @step_count)
    var strip = List<Edge<side>>()
    @each_edge<side>(
      first_step_taster,
      first_row_taster,
      first_step,
      end_step,
      steps => strip.push(steps),
    )
    counter.start_strip(strip)
    @each_edge<side>(first_row_taster, @study.taster_count, start, end, rows => {
      counter.count_band(rows, strip, edit tally)
    })
  }
}

// Calls `visit` with the arrangements `start..end` of the tasters `from..to`, `size` at a time.
inline fn Grid.each_edge<lanes, size>(
  self,
  from: Size,
  to: Size,
  start: Int,
  end: Int,
  visit: fn(Edge<size>),
) {
  var filled = Edge<size>.new(@study), left = end - start
  walk.each_totals(@study, from, to, start, end, totals => {
    filled.push(@keys, totals)
    left -= 1
    if filled.count == size or left == 0 {
      visit(filled)
      filled.clear()
    }
  })
}
