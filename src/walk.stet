// Steps through arrangements in order, and keeps their totals up to date.
import ./arrangement { Arrangement, is_swap }
import ./extremes { family_reaches, reaches, spread_at, total_at, total_fits }
import ./numbering { sheets_at }
import ./study { Study }
import ./tally { Hits, Tally }
import ./totals { Totals }
import ./strength { Spread }

// Calls `visit` with the number and the totals of the arrangements `start..end` of the tasters
// `from..to`.
pub inline fn each_totals(
  study: Study,
  from: Size,
  to: Size,
  start: Int,
  end: Int,
  visit: fn(Int, Totals),
) {
  require from <= to <= study.taster_count, 0 <= start <= end

  if start == end { return }
  var current = Arrangement.at(to - from, study.recipe_count, start)
  var totals = totals_of(study, from, current)
  for number in start..end {
    invariant current.number == max(number - 1, start)
      and is_walking(study, from, to, current, totals)

    if number > start { step(study, from, edit current, edit totals) }
    visit(number, totals)
  }
}

spec fn is_walking(study: Study, from: Int, to: Int, current: Arrangement, totals: Totals) -> Bool {
  to <= study.taster_count
    and current.orders.size == to - from
    and current.recipe_count == study.recipe_count
    and totals.are_of(study, from, to, current.number)
}

fn totals_of(study: Study, from: Size, current: Arrangement) -> Totals {
  spec to = from + current.orders.size
  proved require to <= study.taster_count and current.recipe_count == study.recipe_count
  claim is_walking(study, from, to, current, result)

  var totals = Totals.new(study)
  for i, order in current.orders {
    invariant totals.are_of(study, from, from + i, current.number)

    totals.add_taster(study, from + i, order)
    prove every r in 0..study.recipe_count {
      every a in 0..study.attributes.size {
        totals.at(r, a) == total_at(study, from, from + i + 1, current.number, r, a)
      }
    } by {
      total_fits(study, from, from + i + 1, current.number, r, a)
    }
  }

  totals
}

inline fn step(study: Study, from: Size, edit current: Arrangement, edit totals: Totals) {
  spec to = from + old current.orders.size
  proved require is_walking(study, from, to, current, totals)

  // Updating two recipes' totals gives just what adding them all up again would.
  claim current.number == old current.number + 1 and is_walking(study, from, to, current, totals)

  spec number = current.number
  swap = current.advance()
  sheets = current.orders[swap.taster].sheets
  totals.trade(
    swap.recipe,
    arrived: study.sheet(from + swap.taster, sheets[swap.recipe]),
    left: study.sheet(from + swap.taster, sheets[swap.recipe + 1]),
  )

  prove is_only_swap(number, to - from, study.recipe_count, swap)
  prove every r in 0..study.recipe_count {
    every a in 0..study.attributes.size {
      totals.at(r, a) == total_at(study, from, to, number + 1, r, a)
    }
  } by {
    total_fits(study, from, to, number + 1, r, a)
    total_after_swap(study, from, to, number, swap.taster, r, a)
  }
}

spec fn is_only_swap(number: Int, tasters: Int, recipes: Int, swap: arrangement.Swap) -> Bool {
  require number >= 0, recipes >= 0

  every t in 0..tasters {
    (before, after) = (sheets_at(number, t, recipes), sheets_at(number + 1, t, recipes))
    if t == swap.taster { is_swap(before, after, swap.recipe) } else { before == after }
  }
}

proof fn total_after_swap(
  study: Study,
  from: Int,
  to: Int,
  number: Int,
  taster: Int,
  r: Int,
  a: Int,
) {
  spec recipes = study.recipe_count

  require number >= 0, 0 <= r < recipes, taster >= 0, from <= to
  require every t in 0..to - from {
    t == taster or sheets_at(number, t, recipes) == sheets_at(number + 1, t, recipes)
  }

  decreases to - from

  spec gain = study.point(from + taster, sheets_at(number + 1, taster, recipes)[r], a)
    - study.point(from + taster, sheets_at(number, taster, recipes)[r], a)
  claim total_at(study, from, to, number + 1, r, a)
    == total_at(study, from, to, number, r, a) + if from + taster < to { gain } else { 0 }

  if from < to { total_after_swap(study, from, to - 1, number, taster, r, a) }
}

// Counts the arrangements `start..end`, one at a time and in integers.
pub fn count(study: Study, start: Int, end: Int) -> Tally {
  // Each count is just how many of those arrangements tie or beat the real strength.
  claim result.visited == end - start and result.hits.size == study.attributes.size
  claim every a, hits in result.hits { are_hits(hits, study, a, start, end) }

  var tally = Tally.new(study.attributes.size)
  var spreads = List<Spread>.filled(study.attributes.size, 0)
  each_totals(study, 0, study.taster_count, start, end, (number, totals) => {
    invariant tally.visited == number - start and tally.hits.size == study.attributes.size
    invariant every a, hits in tally.hits { are_hits(hits, study, a, start, number) }

    totals.write_spreads(edit spreads)
    prove every a, spread in spreads { spread == spread_at(study, number, a) } by {
      prove totals.own(a) == range_list(0, study.recipe_count)
        .map(r => total_at(study, 0, study.taster_count, number, r, a))
    }

    spec before = tally.hits
    tally.add(study.attributes, spreads)
    prove every a, hits in tally.hits {
      hits.alone == before[a].alone + Int(reaches(study, number, a, a))
        and hits.family == before[a].family + Int(family_reaches(study, number, a))
    }
  })

  tally
}

pub spec fn are_hits(hits: Hits, study: Study, attribute: Int, start: Int, end: Int) -> Bool {
  require 0 <= attribute < study.attributes.size

  hits.alone == range_list(start, end).count(number => reaches(study, number, attribute, attribute))
    and hits.family
      == range_list(start, end).count(number => family_reaches(study, number, attribute))
}
