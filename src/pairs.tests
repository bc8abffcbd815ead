import ./fixtures { panel_of }
import ./model
import ./panel { BadPanel }

fn listed(choice: Choice) -> List<(Int, Int)> {
  four = Panel.parse("taster,recipe,x\nt,old,1\nt,Crème,2\nt,less salt,3\nt,472,4")
  list(four, choice).map(pair => (Int(pair.second), Int(pair.first)))
}

test listed {
  :every_two                    => [(1, 0), (2, 0), (3, 0), (2, 1), (3, 1), (3, 2)]
  :against("old")               => [(1, 0), (2, 0), (3, 0)]
  :against("CRÈME")             => [(0, 1), (2, 1), (3, 1)]
  :against("\u{a0}Less Salt\t") => [(0, 2), (1, 2), (3, 2)]
  :against("472")               => [(0, 3), (1, 3), (2, 3)]
}

expect listed(:against(" Less ")) fails UnknownRecipe { name: "Less" }
expect listed(:against("")) fails UnknownRecipe { name: "" }

test "each pair has the textbook's counts for its two recipes alone" (seed: u32) {
  scores = model.random_scores(seed, 6, 3, 3, levels: each(2, 9, 1000))
  whole = panel_of(scores)
  asked = list(whole, each(Choice.every_two, :against("r2")))
  compared = compare(whole, asked, :exact(64), 0.375, 3)
  expect compared.map(comparison => comparison.pair) == asked
  for Comparison { pair, found } in compared {
    expected = model.expected_counts(scores.map(own => [own[pair.first], own[pair.second]]))
    expect found.map(finding => finding.column).sorted() == [0, 1, 2]
    for finding in found {
      model.Expected { alone, adjusted } = expected[finding.column]
      expect (finding.count, finding.adjusted) == (alone, adjusted)
      expect finding.verdict == if adjusted * asked.size <= 24 { :yes } else { :no }
    }
  }
}

test "each pair's size is checked by itself" {
  // In the whole panel's step, which is 1, any of these ranges would be too wide.
  whole = panel_of([
    [[-999_999_999], [999_999_999], [999_999_998]],
    [[-999_999_999], [999_999_999], [-999_999_999]],
    [[-999_999_999], [999_999_999], [-999_999_999]],
  ])
  expect check_sizes(whole, list(whole, :against("r0"))) succeeds
  expect check_sizes(whole, list(whole, :every_two)) fails BadPanel { .. }
}
