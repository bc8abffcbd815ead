import random
import ./fixtures { study_of, walk_all }
import ./model

fn p_text(extreme: Int, out_of: Int) -> Text { PValue { extreme, out_of }.text() }

test p_text {
  1, 1                         => "1.00"
  1, 2                         => "0.500"
  1, 3                         => "0.334"
  1, 20                        => "0.0500"
  50_001, 1_000_000            => "0.0501"
  999, 10_000                  => "0.0999"
  9991, 100_000                => "0.100"
  999, 1000                    => "0.999"
  9999, 10_000                 => "1.00"
  6, 2_176_782_336             => "0.00000000276"
  1, 9_223_372_036_854_775_807 => "0.000000000000000000109"
}

test "a p-value that equals alpha is within it" {
  expect PValue { extreme: 1, out_of: 20 }.is_within(0.05)
  expect not PValue { extreme: (1 << 57) + 1, out_of: 20 << 57 }.is_within(0.05)
}

// The weaker attribute's own step would be 2, but it can't pass the stronger one.
expect adjusted_counts([Hits { family: 9 }, Hits { family: 2 }, Hits { family: 4 }]) == [9, 4, 4]

// Two levels give many ties, both within an attribute and between attributes.
test "the adjusted counts are the textbook's" (seed: u32) {
  (tasters, recipes) = each((1, 4), (6, 2), (3, 3))
  scores = model.random_scores(seed, tasters, recipes, 5, levels: each(2, 9, 1000))
  study = study_of(scores)
  expected = model.expected_counts(scores)
  expect adjusted_counts(walk_all(study).hits)
    == study.attributes.map(attribute => expected[attribute.column].adjusted)
}

expect p_value(:exact(128), 2) == PValue { extreme: 2, out_of: 128 }
expect p_value(:sampled(999, 1), 0) == PValue { extreme: 1, out_of: 1000 }
expect p_value(:sampled(999, 1), 999) == PValue { extreme: 1000, out_of: 1000 }

// Among 10,000 samples, three standard deviations at 0.05 and one more come to 66.4 hits.
test verdict {
  :exact(10_000), 500, 0.05      => :yes
  :exact(10_000), 501, 0.05      => :no
  :sampled(10_000, 1), 433, 0.05 => :yes
  :sampled(10_000, 1), 434, 0.05 => :unclear
  :sampled(10_000, 1), 566, 0.05 => :unclear
  :sampled(10_000, 1), 567, 0.05 => :no
  :sampled(10, 1), 0, 0.05       => :unclear
  :sampled(1, 1), 1, 0.05        => :unclear
}

expect p_value(:exact(256), 2).overall(3) == PValue { extreme: 6, out_of: 256 }
expect p_value(:exact(256), 86).overall(3) == PValue { extreme: 256, out_of: 256 }

test "an exact verdict on a pair uses the unrounded overall p-value" {
  expect verdict(:exact(256), 2, 0.0234375, test_count: 3) == :yes
  expect verdict(:exact(256), 2, 0.023437499, test_count: 3) == :no

  // A third of this alpha isn't a whole number of billionths.
  expect verdict(:exact(1 << 33), 2, 0.000000001, test_count: 3) == :yes
  expect verdict(:exact(1 << 32), 2, 0.000000001, test_count: 3) == :no
}

// At a third of 0.05, 166.7 hits are expected, and three standard deviations and one more are 39.4.
fn estimate_for_three_pairs(hits: Int) -> Verdict { verdict(:sampled(10_000, 1), hits, 0.05, 3) }

test estimate_for_three_pairs {
  127 => :yes
  128 => :unclear
  206 => :unclear
  207 => :no
}

// If a pair's share of alpha is a / b, then among a(b - a)m² samples, a standard deviation is just
// a(b - a)m / b. So the band's edges need no square root, and some of them are whole numbers.
test "the band runs from one edge to the other, and no further" (seed: u32) {
  var rng = random.new(seed)
  (a, test_count) = (1 + rng.below(19), 1 + rng.below(6))
  (alpha, b) = (Fraction.units(a * 50_000_000), 20 * test_count)
  start = 6 + rng.below(1 << rng.below(26))
  for m in start..start + b {
    samples = a * (b - a) * m * m
    (expected, deviation) = (i128(samples) * a, a * (b - a) * m)  // These are b times too large.
    lowest = Int((expected - 3 * deviation + b - 1) / b) - 1
    highest = Int((expected + 3 * deviation) / b) + 1
    verdicts = [lowest - 1, lowest, highest, highest + 1].map(
      hits => verdict(:sampled(samples, 1), hits, alpha, test_count)
    )
    expect verdicts == [:yes, :unclear, :unclear, :no]
  }
}

test fewest_tasters {
  2, 0.05, 1                                => 6
  3, 0.05, 1                                => 3
  4, 0.05, 1                                => 2
  2, 0.05, 2                                => 7
  2, 0.0625, 2                              => 6
  2, 0.062499999, 2                         => 7
  3, 0.166666667, 1                         => 2
  3, 0.166666666, 1                         => 3
  2, 0.999999999, 1                         => 2
  20, 0.999999999, 1                        => 2
  12, 0.000000001, 1                        => 3
  13, 0.000000001, 1                        => 2
  2, 0.000000001, 9_223_372_036_854_775_807 => 94
}
