import ./fixtures { study_of, walk_all }
import ./model
import ./threads { ThreadCount }

fn random_study(seed: Int, tasters: Size, recipes: Size) -> Study {
  study_of(model.random_scores(seed, tasters, recipes, 4, levels: 9))
}

// Is the count within four standard deviations of what that chance would give?
fn is_plausible(hits: Int, samples: Int, chance: F64) -> Bool {
  expected = F64(samples) * chance
  (F64(hits) - expected).abs() <= 4.0 * (expected * (1.0 - chance)).sqrt()
}

test "the counts match at any thread count" (seed: Int, thread_count: ThreadCount) {
  study = random_study(seed, 4, 5)
  expect threads.count_in_ranges(100, thread_count, (start, end) => count(study, seed, start, end))
    == count(study, seed, 0, 100)
}

test "another seed gives other samples" {
  study = random_study(1, 12, 4)
  expect count(study, 1, 0, 500) != count(study, 2, 0, 500)
}

test "every order is equally likely" {
  var order = Order.new(4), seen = Map<List<Size>, Int>()
  for sample in 0..24_000 {
    var rng = random.stream(1, sample)
    shuffle(edit order, edit rng)
    seen.increment(order.sheets)
  }

  expect seen.size == 24 and seen.all((_, times) => is_plausible(times, 24_000, 1.0 / 24.0))
}

test "estimates are close to the exact answers" {
  (tasters, recipes, total) = each((10, 2, 1024), (5, 3, 7776), (3, 4, 13_824))
  study = random_study(7, tasters, recipes)
  exact = walk_all(study)
  sampled = count(study, 1, 0, 20_000)
  for i, hits in sampled.hits {
    expect is_plausible(hits.alone, 20_000, F64(exact.hits[i].alone) / F64(total))
    expect is_plausible(hits.family, 20_000, F64(exact.hits[i].family) / F64(total))
  }
}
