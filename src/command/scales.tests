// Tests of --min and --max.
import random
import server/scenarios { CommandResult, run_command }
import /src/main { refusal, with_tool }
import /src/model
import ./panels { ketchup }

test "a code for a missing score is refused, and the error points to its cell" with scenarios {
  with_tool(() => {
    input = ketchup.replace("Ana,current,4,", "Ana,current,999,")
    expect run_command("--min 1 --max 9", input)
      == refusal(1, "line 2: sweet is 999, above the scale")
  })
}

test "a doubled digit is refused in any row" with scenarios {
  with_tool(() => {
    for row in 1..=36 {
      var rows = ketchup.lines().map(line => line.split(',').list())
      doubled = rows[row][2].repeat(2)
      rows[row][2] = doubled
      expect run_command("--min 1 --max 9", input: rows.map(cells => cells.join(",")).join("\n"))
        == refusal(1, "line {row + 1}: sweet is {doubled}, above the scale")
    }
  })
}

test "a whole sheet of codes is refused before the slow count" with scenarios {
  var scores = model.random_scores(1, 12, 3, 40, levels: 9)
  scores[1][0] = List.filled(40, 999_999)
  with_tool(() => {
    expect run_command("--max 9", input: model.to_csv(scores))
      == refusal(1, "line 5: a0 is 999999, above the scale")
  })
}

test "one end of the scale is enough, for an estimate or an exact count" with scenarios {
  low = "salty,taster,recipe,sweet\n5,Ann,old,3\n\n -1.0 ,Ann,new,0\n4,Bo,old,NA\n4,Bo,new,6\n"
  high = "taster,recipe,sweet\nAnn,old,9\nAnn,new,9.000000001\n"
  with_tool(() => {
    expect run_command("--min 1 --samples 1000", input: low)
      == refusal(1, "line 4: salty is -1.0, below the scale")
    expect run_command("--max 9 --exact", input: high)
      == refusal(1, "line 3: sweet is 9.000000001, above the scale")
  })
}

test "scores that are on the scale get their usual report" with scenarios {
  // The names are numbers off the scale, and both of its ends are used.
  coded = """
    taster,recipe,sweet,salty
    101,472,1,5
    101,815,9.0,4
    102,472,3,1e0
    102,815,9,2
    103,472,4,6
    103,815,6.5,6
    """
  coded_report = """
    3 tasters, 2 recipes, 2 attributes
    Exact: all 8 arrangements were counted.

    attribute    472    815  count      p  adj. count  adj. p  holds up
    sweet      2.667  8.167      2  0.250           2   0.250  no
    salty       4.00   4.00      8   1.00           8    1.00  no

    Differences that hold up at 0.05, allowing for 2 attributes: 0
    No difference could hold up with fewer than 6 tasters.

    """
  signed = "taster,recipe,sweet\nAnn,old,-3\nAnn,new,0\nBo,old,-0.5\nBo,new,+3\n"
  signed_report = """
    2 tasters, 2 recipes, 1 attribute
    Exact: all 4 arrangements were counted.

    attribute     old    new  count      p  adj. count  adj. p  holds up
    sweet      -1.750  1.500      2  0.500           2   0.500  no

    Differences that hold up at 0.05, allowing for 1 attribute: 0
    No difference could hold up with fewer than 6 tasters.

    """
  with_tool(() => {
    expect run_command("--min 1 --max 9", input: coded) == CommandResult { stdout: coded_report }
    for options in ["--min -3 --max 3", "--max 9999999999", "--min -1e400"] {
      expect run_command(options, input: signed) == CommandResult { stdout: signed_report }
    }
  })
}

test "a scale that's beyond any score refuses even the largest" with scenarios {
  largest = "999999999.999999999"
  with_tool(() => {
    expect run_command("--min 1e20", input: "taster,recipe,x\nt,A,{largest}")
      == refusal(1, "line 2: x is {largest}, below the scale")
    expect run_command("--max -1e20", input: "taster,recipe,x\nt,A,-{largest}")
      == refusal(1, "line 2: x is -{largest}, above the scale")
  })
}

test "without a scale, any number counts as a score" with scenarios {
  input = "taster,recipe,sweet\nAnn,old,999\nAnn,new,6\nBo,old,3\nBo,new,7\n"
  expected = """
    2 tasters, 2 recipes, 1 attribute
    Exact: all 4 arrangements were counted.

    attribute     old   new  count     p  adj. count  adj. p  holds up
    sweet      501.00  6.50      4  1.00           4    1.00  no

    Differences that hold up at 0.05, allowing for 1 attribute: 0
    No difference could hold up with fewer than 6 tasters.

    """
  with_tool(() => {
    expect run_command("", input) == CommandResult { stdout: expected }
  })
}

test "an end of the scale has to be a number with at most nine places" with scenarios {
  with_tool(() => {
    for option in ["--min", "--max"] {
      expect run_command("--help").stdout.contains("{option} N")
      for number in ["low", "NaN", "inf", "1,5", "1/2", ".", "0.1234567891", "1e-10"] {
        expect run_command("small.csv {option} {number}")
          == refusal(2, "{option} has to be a number with at most 9 decimal places (see --help)")
      }
    }
  })
}

test "--min has to be below --max" with scenarios {
  with_tool(() => {
    input = "taster,recipe,sweet\nAnn,old,5\nAnn,new,5\n"
    for (low, high) in [("5", "5.0"), ("10", "9"), ("-1", "-3"), ("-0", "0"), ("2e20", "1e20")] {
      expect run_command("--min {low} --max {high}", input)
        == refusal(2, "--min has to be below --max (see --help)")
    }

    expect run_command("--min 5 --max 5.000000001", input).exit_code == 0
  })
}

// Numbers in rising order, each with some ways to write it. The next test compares them by their
// positions here, so it shares no arithmetic with the program.
const ladder: List<List<Text>> = [
  ["-3.000000001"],
  ["-3", "-3.0", "-30e-1"],
  ["0", "-0", ".0"],
  ["0.000000001", "1e-9"],
  ["1", "+1", "01."],
  ["9", "9.0", "9.0000000000"],
  ["9.000000001"],
  ["10", "1e1"],
  ["999999999.999999999"],
]

fn spell(edit rng: random.Rng, rung: Int) -> Text { ladder[rung][rng.below(ladder[rung].size)] }

test "a scale refuses the first score off it, or changes nothing" (seed: u32) with scenarios {
  var rng = random.new(seed), columns = ["taster", "recipe", "sweet", "salty"]
  rng.shuffle(edit columns)
  method_option = ["", "--exact", "--samples 20"][rng.below(3)]

  top = ladder.size - 1
  var low = rng.below(top), high = low + 1 + rng.below(top - low), options = ""
  if rng.below(4) == 0 { low = 0 } else { options.add("--min {spell(edit rng, low)} ") }
  if rng.below(4) == 0 { high = top } else { options.add("--max {spell(edit rng, high)} ") }

  var input = "{columns.join(",")}\n", complaints = List<Text>()
  for row in 0..4 {
    var cells = List<Text>()
    for column in columns {
      match column {
        "taster" => cells.push("{100 + row / 2}")
        "recipe" => cells.push("{-100 - row % 2}")
        else => {
          // Most scores are at the ends, so that most panels aren't too fine to count.
          rung = if rng.below(4) == 0 { rng.below(ladder.size) } else { [low, high][rng.below(2)] }
          score = spell(edit rng, rung)
          cells.push(" {score} ")
          if rung < low {
            complaints.push("line {row + 2}: {column} is {score}, below the scale")
          }

          if rung > high {
            complaints.push("line {row + 2}: {column} is {score}, above the scale")
          }
        }
      }
    }

    input.add("{cells.join(",")}\n")
  }

  with_tool(() => {
    answer = run_command("{options}{method_option}", input)
    if complaints.first() is some(first) {
      expect answer == refusal(1, first)
    } else {
      expect answer == run_command(method_option, input)
    }
  })
}
