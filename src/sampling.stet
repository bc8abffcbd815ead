// Counts random arrangements one at a time, for panels that have too many to visit. This defines
// what a seed's samples are, and batches.stet counts the same ones faster.
import random
import ./order { Order }
import ./strength { Spread }
import ./study { Study }
import ./tally { Tally }
import ./totals { Totals }

// Counts the samples numbered `start..end`. A sample depends only on the seed and its own number,
// so a thread can start at any of them.
pub fn count(study: Study, seed: Int, start: Int, end: Int) -> Tally {
  require start <= end
  claim result.covers(start, end) and result.hits.size == study.attributes.size

  var tally = Tally.new(study.attributes.size), totals = Totals.new(study)
  var order = Order.new(study.recipe_count)
  var spreads = List<Spread>.filled(study.attributes.size, 0)
  for sample in start..end {
    var rng = random.stream(seed, sample)
    totals.clear()
    for taster in 0..study.taster_count {
      shuffle(edit order, edit rng)
      totals.add_taster(study, taster, order)
    }

    totals.write_spreads(edit spreads)
    tally.add(sample, study.attributes, spreads)
  }

  tally
}

// Fisher and Yates's shuffle. It starts afresh, or a sample would depend on the one before it.
pub inline fn shuffle(edit order: Order, edit rng: random.Rng) {
  order.reset()
  for recipe in 1..order.sheets.size { order.swap(recipe, rng.below(recipe + 1)) }
}
