import ./order { Order }
import ./sampling

// Returns the lanes that were doubted, after checking all the others.
fn expect_library_orders(seed: Int, first: Int, tasters: Size, recipes: RecipeCount) -> u64 {
  var shuffles = Shuffles.new(tasters, recipes)
  doubted = shuffles.draw(seed, first)
  var generators = List.filled_by(lanes, k => random.stream(seed, first + k))
  var order = List.filled(recipes, [u8(0); lanes]), expected = Order.new(recipes)
  for taster in 0..tasters {
    shuffles.write_order(taster, 2, edit order)
    for k, edit rng in generators {
      sampling.shuffle(edit expected, edit rng)
      if doubted >> k & 1 == 0 {
        expect order.map(sheets => Int(sheets[k])) == expected.sheets.map(sheet => 2 * sheet)
      }
    }
  }

  doubted
}

test "each lane has the orders that the library's generator gives" (
  seed: Int,
  first: u32,
  recipes: RecipeCount,
) {
  expect expect_library_orders(seed, first, 3, recipes).count_ones() <= 1
}

// A search found these samples, in each of which a carry changes one choice.
test "a lane whose draw is too close to call is doubted" {
  sample = each(3_071_661, 3_119_711, 4_493_068, 5_128_292)
  lane = sample % lanes
  expect expect_library_orders(1, sample - lane, 4, 6) == u64(1) << lane
}
