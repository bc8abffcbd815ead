// Steps through arrangements in order, and keeps their totals up to date.
import ./arrangement { Arrangement }
import ./study { Study }
import ./tally { Tally }
import ./totals { Totals }
import ./strength { Spread }

// Calls `visit` with the totals of the arrangements `start..end` of the tasters `from..to`.
pub inline fn each_totals(
  study: Study,
  from: Size,
  to: Size,
  start: Int,
  end: Int,
  visit: fn(Totals),
) {
  require from <= to <= study.taster_count, 0 <= start <= end

  if start == end { return }
  var current = Arrangement.at(to - from, study.recipe_count, start), totals = Totals.new(study)
  for i, order in current.orders { totals.add_taster(study, from + i, order) }

  for number in start..end {
    if number > start {
      swap = current.advance()
      sheets = current.orders[swap.taster].sheets
      totals.trade(
        swap.recipe,
        arrived: study.sheet(from + swap.taster, sheets[swap.recipe]),
        left: study.sheet(from + swap.taster, sheets[swap.recipe + 1]),
      )
    }

    visit(totals)
  }
}

// Counts the arrangements `start..end`, one at a time and in integers.
pub fn count(study: Study, start: Int, end: Int) -> Tally {
  var tally = Tally.new(study.attributes.size)
  var spreads = List<Spread>.filled(study.attributes.size, 0)
  each_totals(study, 0, study.taster_count, start, end, totals => {
    totals.write_spreads(edit spreads)
    tally.add(study.attributes, spreads)
  })

  tally
}
