// Counts random arrangements one at a time, for panels that have too many to visit. This defines
// what a seed's samples are, and batches.stet counts the same ones faster.
part proofs/sampling

import random
import ./extremes { spread_at, total_at }
import ./numbering { sheets_at }
import ./order { Order }
import ./strength { Spread, exact_spread }
import ./study { Study }
import ./tally { Tally }
import ./totals { Totals }

// Counts the samples numbered `start..end`. A sample depends only on the seed and its own number,
// so a thread can start at any of them.
pub fn count(study: Study, seed: Int, start: Int, end: Int) -> Tally {
  require start <= end
  claim result.covers(start, end) and result.hits.size == study.attributes.size

  // Each sample is one of the study's arrangements, so no score ever leaves its own taster.
  claim before Tally.add(_, _, attributes, counted) {
    attributes == study.attributes
      and any drawn: Numbered { are_spreads(counted, study, drawn.number) }
  }

  var tally = Tally.new(study.attributes.size), totals = Totals.new(study)
  var order = Order.new(study.recipe_count)
  var spreads = List<Spread>.filled(study.attributes.size, 0)
  for sample in start..end {
    var rng = random.stream(seed, sample)
    totals.clear()
    spec var orders = List<List<Int>>()
    for taster in 0..study.taster_count {
      invariant orders.size == taster and are_orders(orders, study)
      invariant are_totals(totals, study, orders) and order.sheets.size == study.recipe_count

      shuffle(edit order, edit rng)
      totals.add_taster(study, taster, order)
      spec sheets = order.sheets.map(sheet => Int(sheet))
      prove sheets == order.sheets and is_permutation(sheets, range_list(0, study.recipe_count))
      spec orders = orders + [sheets]
      prove every r in 0..study.recipe_count {
        every a in 0..study.attributes.size { totals.at(r, a) == total_in(study, orders, r, a) }
      } by {
        total_fits(study, orders, r, a)
      }
    }

    totals.write_spreads(edit spreads)
    proof is_an_arrangement(study, orders, totals, spreads)
    tally.add(sample, study.attributes, spreads)
  }

  tally
}

// Fisher and Yates's shuffle. It starts afresh, or a sample would depend on the one before it.
pub inline fn shuffle(edit order: Order, edit rng: random.Rng) {
  claim order.sheets.size == old order.sheets.size

  order.reset()
  for recipe in 1..order.sheets.size { order.swap(recipe, rng.below(recipe + 1)) }
}
