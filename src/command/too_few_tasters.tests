// The warning that no scores could get a yes.
import random
import server/scenarios { CommandResult, run_command }
import /src/main { with_tool }
import /src/model
import ./panels { three_tasters }

test "a report on a whole panel says when there are too few tasters for a yes" with scenarios {
  rows = List.filled_by(5, t => "t{t + 1},old,1\nt{t + 1},new,9\n")
  five = "taster,recipe,sweet\n{rows.join("")}"
  five_report = """
    5 tasters, 2 recipes, 1 attribute
    Exact: all 32 arrangements were counted.

    attribute   old   new  count       p  adj. count  adj. p  holds up
    sweet      1.00  9.00      2  0.0625           2  0.0625  no

    Differences that hold up at 0.05, allowing for 1 attribute: 0
    No difference could hold up with fewer than 6 tasters.

    """

  // None of these names makes a summary row.
  two = """
    taster,recipe,total
    Meanie,average,1
    Meanie,mild,4
    Meanie,hot,9
    Total 2,average,2
    Total 2,mild,5
    Total 2,hot,8
    """
  two_report = """
    2 tasters, 3 recipes, 1 attribute
    Exact: all 36 arrangements were counted.

    attribute  average  mild   hot  count      p  adj. count  adj. p  holds up
    total         1.50  4.50  8.50      6  0.167           6   0.167  no

    Differences that hold up at 0.05, allowing for 1 attribute: 0
    No difference could hold up with fewer than 3 tasters.

    """
  with_tool(() => {
    expect run_command("", input: five) == CommandResult { stdout: five_report }
    expect run_command("", input: two) == CommandResult { stdout: two_report }
    for options in ["--csv", "--samples 1000"] {
      answer = run_command(options, input: five)
      expect answer.exit_code == 0 and not answer.stdout.contains("could hold up")
    }
  })
}

test "a report on pairs says when there are too few tasters for a yes" with scenarios {
  expected = """
    3 tasters, 2 recipes, 1 attribute, 1 pair
    Exact: all 8 arrangements were counted for each pair.

    new against old
    attribute   old   new  difference  count     p  adj. count  adj. p  overall p  holds up
    sweet      0.33  0.67       +0.33      8  1.00           8    1.00       1.00  no

    Differences that hold up at 0.05, allowing for 1 attribute and 1 pair: 0
    No difference could hold up with fewer than 6 tasters.

    """
  with_tool(() => {
    expect run_command("--pairs", input: three_tasters) == CommandResult { stdout: expected }
  })
}

test "tasters who all agree get a yes, or are told that they're too few" with scenarios {
  with_tool(() => {
    for tasters in 1..=8 {
      input = model.to_csv(List.filled(tasters, [[2], [1], [3]]))
      expect run_command("--control r0", input).stdout.ends_with(
        if tasters < 7 {
          " 2 pairs: 0\nNo difference could hold up with fewer than 7 tasters.\n"
        } else {
          " 2 pairs: 2\nr1 against r0: a0 lower\nr2 against r0: a0 higher\n"
        }
      )
    }
  })
}

// No scores are more convincing than those of tasters who all agree that every recipe differs.
fn unanimous(tasters: Size, recipes: Size) -> Text {
  model.to_csv(List.filled(tasters, List.filled_by(recipes, recipe => [recipe])))
}

test "any exact report warns just when a yes is out of reach" (seed: u32) with scenarios {
  var rng = random.new(seed)
  recipes = 2 + rng.below(4)
  scope = ["", "", "--pairs", "--control r1"][rng.below(4)]
  alpha = ["0.5", "0.25", "0.05", "0.03125", "0.{(10 + rng.below(990)).zero_pad(3)}"][rng.below(5)]
  options = "{scope} --alpha {alpha}"
  with_tool(() => {
    var fewest = 1
    while not run_command(options, input: unanimous(fewest, recipes)).stdout.contains("  yes\n") {
      fewest += 1
    }

    for tasters in 1..=fewest {
      scores = model.random_scores(seed, tasters, recipes, 3, levels: [2, 9, 1000][rng.below(3)])
      for input in [unanimous(tasters, recipes), model.to_csv(scores)] {
        output = run_command(options, input).stdout
        if tasters < fewest {
          expect output.ends_with(
            ": 0\nNo difference could hold up with fewer than {fewest} tasters.\n"
          )
        } else {
          expect output.contains("that hold up") and not output.contains("could hold up")
        }
      }
    }
  })
}
