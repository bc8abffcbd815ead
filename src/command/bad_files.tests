// Files that are refused, and the advice that their errors give.
import csv
import random
import server/scenarios { run_command }
import /src/main { refusal, with_tool }
import /src/model
import ./panels { ketchup, small }

test "a bad panel exits with 1, and a file that can't be read with 2" with scenarios {
  with_tool(() => {
    expect run_command("", input: "{small}\nHal,old,1,2,3")
      == refusal(1, "taster Hal has no scores for recipe new")
    scenarios.write_file("latin1.csv", [u8(0xe9)])
    expect run_command("latin1.csv") == refusal(1, "the file isn't UTF-8")
    expect run_command("x") == refusal(2, "\"x\": no such file or folder")
  })
}

test "a panel's own problems are reported before those of the options" with scenarios {
  incomplete = "taster,recipe,sweet\nAnn,old,3\nAnn,new,6\nBo,old,4\n"
  rows = List.filled_by(63, t => "t{t + 1},old,1\nt{t + 1},new,2\n")
  many = "taster,recipe,sweet\n{rows.join("")}"
  too_fine = many.replace("t1,new,2", "t1,new,2.000000001")
  advice = "if the scores are averages, use totals instead"
  with_tool(() => {
    expect run_command("--control current", input: incomplete)
      == refusal(1, "taster Bo has no scores for recipe new")
    for options in ["--exact", "--pairs --exact"] {
      expect run_command(options, input: many)
        == refusal(2, "there are too many arrangements for --exact")
      expect run_command(options, input: too_fine)
        == refusal(1, "the scores for sweet have too many digits to count; {advice}")
    }
  })
}

// Counted as a thirteenth taster, these rows would turn the no for `sour` into a yes.
test "a spreadsheet's averages aren't counted as a taster" with scenarios {
  averages = """
    Average,current,5.75,5.42,4.50,6.00,4.25,6.08,2.33,3.75
    Average,less sugar,4.50,5.83,5.50,6.42,3.67,5.00,2.42,3.58
    Average,less salt,6.25,5.08,5.42,6.08,4.25,5.75,2.50,3.17
    """
  totals = "taster,recipe,sweet\nAnn,old,6\nBo,old,7\n TOTAL ,old,13\nAnn,new,4\nBo,new,NA\n"
  with_tool(() => {
    expect run_command("--control current --min 1 --max 9", input: "{ketchup}{averages}\n")
      == refusal(1, "line 38: Average is a summary row, not a taster")
    expect run_command("--csv --max 9", input: totals)
      == refusal(1, "line 4: TOTAL is a summary row, not a taster")
  })
}

// Rounded to two places, these averages would get 12 of 256, a yes.
test "averages of repeat tastings are refused with the advice to use totals" with scenarios {
  averages = """
    taster,recipe,sweet
    t0,old,4.666666667
    t0,new,5.000000000
    t1,old,4.666666667
    t1,new,4.666666667
    t2,old,5.333333333
    t2,new,6.000000000
    t3,old,5.333333333
    t3,new,6.666666667
    t4,old,5.333333333
    t4,new,4.666666667
    t5,old,4.333333333
    t5,new,5.000000000
    t6,old,4.000000000
    t6,new,6.666666667
    t7,old,4.333333333
    t7,new,5.666666667
    """
  totals = [(14, 15), (14, 14), (16, 18), (16, 20), (16, 14), (13, 15), (12, 20), (13, 17)]
  advice = "if the scores are averages, use totals instead"
  with_tool(() => {
    expect run_command("", input: averages)
      == refusal(1, "the scores for sweet have too many digits to count; {advice}")
    expect run_command("", input: "taster,recipe,sweet\nAnn,old,4.666666666666667") == refusal(
      1,
      "line 2: sweet is 4.666666666666667, not a number with at most 9 digits on each side of "
        + "the point; {advice}",
    )
    expect run_command("--csv", input: model.to_csv(totals.map(own => [[own.0], [own.1]]))).stdout
      .ends_with(",20,0.0782,20,0.0782,no\n")
  })
}

test "a repeated row is refused with the advice to add it up" with scenarios {
  input = "taster,recipe,sweet\nAnn,old,4\nAnn,new,5\nAnn,old,5\nAnn,new,5\n"
  with_tool(() => {
    expect run_command("", input) == refusal(
      1,
      "line 4: taster Ann has already scored recipe old; add up repeat tastings in one row",
    )
  })
}

test "repeat tastings in any form are sent to totals, which keep every tie" (seed: u32)
    with scenarios {
  var rng = random.new(seed)
  repeats = [3, 6, 7, 9][rng.below(4)]

  // Each tasting is from 1 to 9. The first two tasters make the averages too fine to count.
  totals: model.Scores = [[[repeats + 1], [9 * repeats]], [[repeats], [2 * repeats]]]
    + List.filled_by(rng.below(5), _ => List.filled_by(2, _ => [repeats + rng.below(8 * repeats)]))
  places = 9 + rng.below(8)
  var tastings = "taster,recipe,x\n", averages = "taster,recipe,x\n"
  for t, sheets in totals {
    for r, sheet in sheets {
      for i in 0..repeats { tastings.add("t{t},r{r},{(sheet[0] + i) / repeats}\n") }
      averages.add("t{t},r{r},{(F64(sheet[0]) / F64(repeats)).to_fixed(places)}\n")
    }
  }

  scope = ["", "--pairs", "--control r1"][rng.below(3)]
  with_tool(() => {
    expect run_command(scope, input: tastings).stderr
      .ends_with("; add up repeat tastings in one row\n")
    expect run_command(scope, input: averages).stderr.ends_with("averages, use totals instead\n")

    // Dividing by `repeats` changes no F ratio, so this is also the count for unrounded averages.
    options = "--csv --min {repeats} --max {9 * repeats} {scope}"
    [titles, row] = csv.rows(run_command(options, input: model.to_csv(totals)).stdout, ',')
      else panic("there's one attribute")
    expect row[titles.find("count") else panic("it's a title")]
      == "{model.expected_counts(totals)[0].alone}"
  })
}
