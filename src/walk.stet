// Steps through arrangements in order, and keeps their totals up to date.
import ./arrangement { Arrangement, is_swap }
import ./extremes { family_reaches, has_true_hits, reaches, spread_at, total_at, total_fits }
import ./numbering { sheets_at }
import ./study { Study }
import ./tally { Tally }
import ./totals { Totals }
import ./strength { Spread }

// Calls `visit` with the number and the totals of the arrangements `start..end` of the tasters
// `from..to`.
pub inline fn each_totals(
  study: Study,
  from: Size,
  to: Size,
  start: Int,
  end: Int,
  visit: fn(Int, Totals),
) {
  require from <= to <= study.taster_count, 0 <= start <= end

  if start == end { return }
  var walker = Walker.new(study, from, to, start)
  for number in start..end {
    invariant walker.next == number and walker.is_of(study, from, to)

    walker.advance(study)
    visit(number, walker.totals)
  }
}

// A place among the arrangements of some tasters.
pub type Walker {
  pub readonly next: Int,  // the number that `advance` goes to
  pub readonly totals: Totals,
  pub readonly from: Size,
  pub readonly to: Size,
  current: Arrangement,
}
  claim @current.number <= @next <= @current.number + 1

pub spec fn Walker.is_of(self, study: Study, from: Int, to: Int) -> Bool {
  @from == from and @to == to and is_walking(study, from, to, @current, @totals)
}

pub fn Walker.new(study: Study, from: Size, to: Size, start: Int) -> Walker {
  require from <= to <= study.taster_count
  claim result.next == start and result.is_of(study, from, to)

  current = Arrangement.at(to - from, study.recipe_count, start)
  Walker { next: start, totals: totals_of(study, from, current), from, to, current }
}

pub inline fn Walker.advance(edit self, study: Study) {
  proved require @is_of(study, @from, @to)
  claim @next == old @next + 1 and @is_of(study, old @from, old @to)

  // The totals depend only on the number, and not on where the walk began.
  claim @totals.are_of(study, @from, @to, old @next)

  if @current.number < @next { step(study, @from, edit @current, edit @totals) }
  @next += 1
}

spec fn is_walking(study: Study, from: Int, to: Int, current: Arrangement, totals: Totals) -> Bool {
  to <= study.taster_count
    and current.orders.size == to - from
    and current.recipe_count == study.recipe_count
    and totals.are_of(study, from, to, current.number)
}

fn totals_of(study: Study, from: Size, current: Arrangement) -> Totals {
  spec to = from + current.orders.size
  proved require to <= study.taster_count and current.recipe_count == study.recipe_count
  claim is_walking(study, from, to, current, result)

  var totals = Totals.new(study)
  for i, order in current.orders {
    totals.add_taster(study, from + i, order)
    prove every r in 0..study.recipe_count {
      every a in 0..study.attributes.size {
        totals.at(r, a) == total_at(study, from, from + i + 1, current.number, r, a)
      }
    } by {
      total_fits(study, from, from + i + 1, current.number, r, a)
    }
  }

  totals
}

inline fn step(study: Study, from: Size, edit current: Arrangement, edit totals: Totals) {
  spec to = from + old current.orders.size
  proved require is_walking(study, from, to, current, totals)

  // Updating two recipes' totals gives just what adding them all up again would.
  claim current.number == old current.number + 1 and is_walking(study, from, to, current, totals)

  spec number = current.number
  swap = current.advance()
  sheets = current.orders[swap.taster].sheets
  totals.trade(
    swap.recipe,
    arrived: study.sheet(from + swap.taster, sheets[swap.recipe]),
    left: study.sheet(from + swap.taster, sheets[swap.recipe + 1]),
  )

  prove is_only_swap(number, to - from, study.recipe_count, swap)
  prove every r in 0..study.recipe_count {
    every a in 0..study.attributes.size {
      totals.at(r, a) == total_at(study, from, to, number + 1, r, a)
    }
  } by {
    total_fits(study, from, to, number + 1, r, a)
    total_after_swap(study, from, to, number, swap.taster, r, a)
  }
}

spec fn is_only_swap(number: Int, tasters: Int, recipes: Int, swap: arrangement.Swap) -> Bool {
  require number >= 0, recipes >= 0

  every t in 0..tasters {
    (before, after) = (sheets_at(number, t, recipes), sheets_at(number + 1, t, recipes))
    if t == swap.taster { is_swap(before, after, swap.recipe) } else { before == after }
  }
}

proof fn total_after_swap(
  study: Study,
  from: Int,
  to: Int,
  number: Int,
  taster: Int,
  r: Int,
  a: Int,
) {
  spec recipes = study.recipe_count

  require number >= 0, 0 <= r < recipes, taster >= 0, from <= to
  require every t in 0..to - from {
    t == taster or sheets_at(number, t, recipes) == sheets_at(number + 1, t, recipes)
  }

  decreases to - from

  spec gain = study.point(from + taster, sheets_at(number + 1, taster, recipes)[r], a)
    - study.point(from + taster, sheets_at(number, taster, recipes)[r], a)
  claim total_at(study, from, to, number + 1, r, a)
    == total_at(study, from, to, number, r, a) + if from + taster < to { gain } else { 0 }

  if from < to { total_after_swap(study, from, to - 1, number, taster, r, a) }
}

// Counts the arrangements `start..end`, one at a time and in integers.
pub fn count(study: Study, start: Int, end: Int) -> Tally {
  // Each count is just how many of those arrangements tie or beat the real strength.
  claim result.covers(start, end) and has_true_hits(result, study, start, end)

  var tally = Tally.new(study.attributes.size)
  var spreads = List<Spread>.filled(study.attributes.size, 0)
  each_totals(study, 0, study.taster_count, start, end, (number, totals) => {
    invariant tally.covers(start, number) and has_true_hits(tally, study, start, number)

    totals.write_spreads(edit spreads)
    prove every a, spread in spreads { spread == spread_at(study, number, a) } by {
      prove totals.own(a) == range_list(0, study.recipe_count)
        .map(r => total_at(study, 0, study.taster_count, number, r, a))
    }

    spec before = tally.hits
    tally.add(number, study.attributes, spreads)
    prove every a, hits in tally.hits {
      hits.alone == before[a].alone + Int(reaches(study, number, a, a))
        and hits.family == before[a].family + Int(family_reaches(study, number, a))
    }
  })

  tally
}
