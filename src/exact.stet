// Counts every arrangement, by the fastest way for the study at hand.
import parallel
import ./alone
import ./arrangement
import ./coarse
import ./extremes { has_true_hits }
import ./grid { Grid, Layout }
import ./numbering { total }
import ./study { Study }
import ./tally { Hits, Tally }
import ./threads { ThreadCount }
import ./walk

pub fn count(study: Study, arrangements: Int, thread_count: ThreadCount) -> Tally {
  proved require arrangements == total(study.taster_count, study.recipe_count)

  // Every arrangement is visited once, whatever the study's size and the number of threads.
  claim result.covers(0, arrangements)
  claim if study.taster_count == 1 or arrangements < 1000 {
    has_true_hits(result, study, 0, arrangements)
  }

  // One taster makes no grid. Making keys looks at every pair of attributes, which doesn't pay for
  // a short walk.
  if study.taster_count == 1 or arrangements < max(8 * study.attributes.size, 1000) {
    return count_by_walking(study, arrangements, thread_count)
  }

  // Longer lines share more work, but 128, 576, 120 or 720 columns would leave too many spare
  // lanes.
  var tally = if study.recipe_count == 3 or study.recipe_count >= 7 {
    count_families<224>(study, thread_count)
  } else {
    count_families<128>(study, thread_count)
  }

  for attribute, own in count_alone(study, thread_count) {
    edit hits = tally.hits[attribute]
    hits = Hits { ..hits, alone: own }
  }

  if not are_consistent(tally.hits, study.recipe_count) {
    panic("the exact counts contradict each other")
  }

  tally
}

// Tests two things that true counts obey, and that a tie lost to rounding is likely to upset.
// Renaming the recipes for all tasters at once changes no strength, so hits come in whole sets of
// renamings. And the weakest attribute's family is just itself, so both passes must agree on it.
fn are_consistent(hits: [Hits], recipe_count: Size) -> Bool {
  renamings = arrangement.renamings(recipe_count)
  hits[0].alone == hits[0].family
    and hits.all(own => own.alone % renamings == 0 and own.family % renamings == 0)
}

fn count_by_walking(study: Study, arrangements: Int, thread_count: ThreadCount) -> Tally {
  // The counts are the true ones, at any thread count.
  claim result.covers(0, arrangements) and has_true_hits(result, study, 0, arrangements)

  parts =
    threads.count_parts(arrangements, thread_count, (start, end) => walk.count(study, start, end))
  prove every part in parts { part.tally.covers(part.start, part.end) }
  prove every part in parts { has_true_hits(part.tally, study, part.start, part.end) }
  threads.add_up(parts)
}

fn count_families<lanes>(study: Study, thread_count: ThreadCount) -> Tally {
  claim result.covers(0, total(study.taster_count, study.recipe_count))

  // The less that the columns' tasters matter, the more comparisons a line's bounds settle.
  cells = Grid<lanes>.new(study.reordered(study.quietest_first()), layout(study))
  cells.count(0, cells.row_count, thread_count)
}

// These are just enough columns to fill a line, and just enough steps to share the work of
// preparing a row.
const enough_columns = 100
const enough_steps = 64

// A strip's keys have to stay in the cache, but tables need nothing large for a step.
const strip_steps_for_keys = 72
const strip_steps_for_tables = 256

// The rows keep enough tasters for the threads to divide.
fn layout(study: Study) -> Layout {
  (tasters, recipes) = (study.taster_count, study.recipe_count)
  column_tasters = min(tasters_for(enough_columns, tasters, recipes), tasters - 1)
  rest = tasters - column_tasters
  step_tasters = min(tasters_for(enough_steps, rest, recipes), rest / 2)
  has_tables = coarse.pays(study, column_tasters)
  Layout {
    column_tasters,
    step_tasters,
    strip_steps: if has_tables { strip_steps_for_tables } else { strip_steps_for_keys },
    has_tables,
  }
}

// The fewest tasters who have that many arrangements, or one more than there are.
fn tasters_for(arrangements: Int, taster_count: Size, recipe_count: Size) -> Int {
  arrangement.tasters_within(arrangements - 1, taster_count, recipe_count) + 1
}

// The threads take turns among the attributes, since the weak ones are slower.
fn count_alone(study: Study, thread_count: ThreadCount) -> List<Int> {
  attribute_count = study.attributes.size
  shares = parallel.filled_by(min(thread_count, attribute_count), thread => {
    var counts = List<Int>()
    for attribute in thread..attribute_count by thread_count {
      counts.push(alone.count(study, attribute))
    }

    counts
  })

  List.filled_by(
    attribute_count,
    attribute => shares[attribute % thread_count][attribute / thread_count],
  )
}
