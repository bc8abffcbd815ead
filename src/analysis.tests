import ./fixtures { panel_of }
import ./model
import ./pairs { Choice }
import ./panel { BadPanel }

test "each pair has the textbook's counts for its two recipes alone" (seed: u32) {
  scores = model.random_scores(seed, 6, 3, 3, levels: each(2, 9, 1000))
  whole = panel_of(scores)
  asked = pairs.list(whole, each(Choice.every_two, :against("r2")))
  settings = Settings { request: :exact, seed: 1, alpha: 0.375, thread_count: 3 }
  results = analyze(whole, :pairs(asked), settings)
  expect results.scope == :pairs(asked) and results.found.size == asked.size
  expect results.method == :exact(64)
  for number, pair in asked {
    found = results.found[number]
    expected = model.expected_counts(scores.map(own => [own[pair.first], own[pair.second]]))
    expect found.map(finding => finding.column).sorted() == [0, 1, 2]
    for finding in found {
      model.Expected { alone, adjusted } = expected[finding.column]
      expect (finding.count, finding.adjusted) == (alone, adjusted)
      expect finding.verdict == if adjusted * asked.size <= 24 { :yes } else { :no }
    }
  }
}

test "each pair's size is checked by itself" {
  // In the whole panel's step, which is 1, any of these ranges would be too wide.
  whole = panel_of([
    [[-999_999_999], [999_999_999], [999_999_998]],
    [[-999_999_999], [999_999_999], [-999_999_999]],
    [[-999_999_999], [999_999_999], [-999_999_999]],
  ])
  expect check_sizes(whole, Scope.new(whole, :against("r0"))) succeeds
  expect check_sizes(whole, Scope.new(whole, :every_two)) fails BadPanel { .. }
}
