// Tests of --control and --pairs.
import random
import server/scenarios { CommandResult, run_command }
import /src/main { refusal, with_tool }
import /src/model
import ./panels { ketchup, three_recipes, three_tasters }

test "--control compares each other recipe against one" with scenarios {
  expected = """
    8 tasters, 3 recipes, 3 attributes, 2 pairs
    Exact: all 256 arrangements were counted for each pair.

    less sugar against old
    attribute   old  less sugar  difference  count        p  adj. count   adj. p  overall p  holds up
    sweet      6.25        3.88       -2.38      2  0.00782           2  0.00782     0.0157  yes
    sour       3.50        5.50       +2.00      2  0.00782           2  0.00782     0.0157  yes
    salty      5.88        5.88        0.00    256     1.00         256     1.00       1.00  no

    less salt against old
    attribute   old  less salt  difference  count        p  adj. count   adj. p  overall p  holds up
    salty      5.88       3.63       -2.25      2  0.00782           2  0.00782     0.0157  yes
    sour       3.50       3.75       +0.25    192    0.750         232    0.907       1.00  no
    sweet      6.25       6.25        0.00    256     1.00         256     1.00       1.00  no

    Differences that hold up at 0.05, allowing for 3 attributes and 2 pairs: 3
    less sugar against old: sweet lower, sour higher
    less salt against old: salty lower

    """
  with_tool(() => {
    expect run_command("--control old", input: three_recipes) == CommandResult { stdout: expected }
  })
}

test "a difference in the whole panel needn't hold up for any pair" with scenarios {
  expected = """
    12 tasters, 3 recipes, 8 attributes, 2 pairs
    Exact: all 4,096 arrangements were counted for each pair.

    less sugar against current
    attribute   current  less sugar  difference  count       p  adj. count  adj. p  overall p  holds up
    sour           4.50        5.50       +1.00     72  0.0176         298  0.0728      0.146  no
    thick          6.08        5.00       -1.08     64  0.0157         490   0.120      0.240  no
    sweet          5.75        4.50       -1.25    160  0.0391         506   0.124      0.248  no
    spice          4.25        3.67       -0.58    800   0.196       2,044   0.500      0.999  no
    salty          5.42        5.83       +0.42  1,280   0.313       2,588   0.632       1.00  no
    tomato         6.00        6.42       +0.42  1,744   0.426       2,924   0.714       1.00  no
    aftertaste     3.75        3.58       -0.17  3,264   0.797       3,680   0.899       1.00  no
    bitter         2.33        2.42       +0.08  4,096    1.00       4,096    1.00       1.00  no

    less salt against current
    attribute   current  less salt  difference  count        p  adj. count  adj. p  overall p  holds up
    sour           4.50       5.42       +0.92     32  0.00782         104  0.0254     0.0508  no
    aftertaste     3.75       3.17       -0.58    384   0.0938       1,120   0.274      0.547  no
    sweet          5.75       6.25       +0.50  1,088    0.266       2,958   0.723       1.00  no
    salty          5.42       5.08       -0.33  1,184    0.290       2,958   0.723       1.00  no
    thick          6.08       5.75       -0.33  2,504    0.612       3,708   0.906       1.00  no
    bitter         2.33       2.50       +0.17  3,264    0.797       3,976   0.971       1.00  no
    tomato         6.00       6.08       +0.08  4,096     1.00       4,096    1.00       1.00  no
    spice          4.25       4.25        0.00  4,096     1.00       4,096    1.00       1.00  no

    Differences that hold up at 0.05, allowing for 8 attributes and 2 pairs: 0

    """
  with_tool(() => {
    expect run_command("--control current --min 1 --max 9", input: ketchup)
      == CommandResult { stdout: expected }
  })
}

test "--pairs compares every two recipes" with scenarios {
  input = """
    taster,recipe,a1,a2
    t1,A,5,7
    t1,B,4,5
    t1,C,4,4
    t1,D,5,5
    t2,A,5,3
    t2,B,3,5
    t2,C,4,6
    t2,D,5,3
    t3,A,4,5
    t3,B,3,5
    t3,C,3,5
    t3,D,4,4
    t4,A,6,5
    t4,B,4,5
    t4,C,4,5
    t4,D,5,4
    t5,A,4,4
    t5,B,5,6
    t5,C,4,4
    t5,D,6,3
    t6,A,5,7
    t6,B,4,8
    t6,C,3,5
    t6,D,3,5
    t7,A,6,5
    t7,B,5,6
    t7,C,2,4
    t7,D,6,4
    t8,A,2,6
    t8,B,5,6
    t8,C,3,6
    t8,D,4,6
    t9,A,4,6
    t9,B,4,7
    t9,C,1,4
    t9,D,4,5
    t10,A,5,5
    t10,B,4,5
    t10,C,4,4
    t10,D,4,3
    t11,A,6,5
    t11,B,4,4
    t11,C,2,2
    t11,D,6,6
    t12,A,3,3
    t12,B,2,3
    t12,C,2,1
    t12,D,5,1
    """
  expected = """
    12 tasters, 4 recipes, 2 attributes, 6 pairs
    Exact: all 4,096 arrangements were counted for each pair.

    B against A
    attribute     A     B  difference  count      p  adj. count  adj. p  overall p  holds up
    a1         4.58  3.92       -0.67    788  0.193       1,068   0.261       1.00  no
    a2         5.08  5.42       +0.33  1,920  0.469       1,920   0.469       1.00  no

    C against A
    attribute     A     C  difference  count        p  adj. count  adj. p  overall p  holds up
    a1         4.58  3.00       -1.58     28  0.00684          56  0.0137     0.0821  no
    a2         5.08  4.17       -0.92    512    0.125         512   0.125      0.750  no

    D against A
    attribute     A     D  difference  count       p  adj. count  adj. p  overall p  holds up
    a2         5.08  4.08       -1.00     56  0.0137          56  0.0137     0.0821  no
    a1         4.58  4.75       +0.17  3,328   0.813       3,328   0.813       1.00  no

    C against B
    attribute     B     C  difference  count       p  adj. count  adj. p  overall p  holds up
    a2         5.42  4.17       -1.25     64  0.0157          64  0.0157     0.0938  no
    a1         3.92  3.00       -0.92    256  0.0625         256  0.0625      0.375  no

    D against B
    attribute     B     D  difference  count       p  adj. count  adj. p  overall p  holds up
    a2         5.42  4.08       -1.33     80  0.0196         142  0.0347      0.209  no
    a1         3.92  4.75       +0.83    248  0.0606         248  0.0606      0.364  no

    D against C
    attribute     C     D  difference  count        p  adj. count   adj. p  overall p  holds up
    a1         3.00  4.75       +1.75      8  0.00196           8  0.00196     0.0118  yes
    a2         4.17  4.08       -0.08  4,096     1.00       4,096     1.00       1.00  no

    Differences that hold up at 0.05, allowing for 2 attributes and 6 pairs: 1
    D against C: a1 higher

    """
  with_tool(() => {
    expect run_command("--pairs", input) == CommandResult { stdout: expected }
  })
}

test "the control keeps the file's spelling, and each pair has its own places" with scenarios {
  input = """
    taster,recipe,sweet,thick
    Ann,new,6.5,4
    Ann,Old,3,4
    Ann,cheap,3,2
    Bo,new,7,5
    Bo,Old,4,5
    Bo,cheap,4.25,4
    Cy,new,5,3
    Cy,Old,4.5,3
    Cy,cheap,4,1
    Di,new,8,6
    Di,Old,5,6
    Di,cheap,5,3
    Ed,new,6,4
    Ed,Old,2,4
    Ed,cheap,3,3
    Flo,new,7,5
    Flo,Old,6,5
    Flo,cheap,5,3
    """
  expected = """
    6 tasters, 3 recipes, 2 attributes, 2 pairs
    Exact: all 64 arrangements were counted for each pair.

    new against Old
    attribute    Old    new  difference  count       p  adj. count  adj. p  overall p  holds up
    sweet      4.083  6.583      +2.500      2  0.0313           2  0.0313     0.0625  yes
    thick       4.50   4.50        0.00     64    1.00          64    1.00       1.00  no

    cheap against Old
    attribute     Old   cheap  difference  count       p  adj. count  adj. p  overall p  holds up
    thick        4.50    2.67       -1.83      2  0.0313           2  0.0313     0.0625  yes
    sweet      4.0833  4.0417     -0.0417     64    1.00          64    1.00       1.00  no

    Differences that hold up at 0.0625, allowing for 2 attributes and 2 pairs: 2
    new against Old: sweet higher
    cheap against Old: thick lower

    """
  with_tool(() => {
    expect run_command("--control ' OLD ' --alpha 0.0625 --threads 3", input)
      == CommandResult { stdout: expected }
  })
}

test "a control character is replaced in a pair's title, table and summary" with scenarios {
  rows = List.filled_by(6, t => "t{t + 1},old,{1 + t % 2}\nt{t + 1},new\tone,{4 + t % 3}\n")
  input = "taster,recipe,sweet\tness\n{rows.join("")}"
  expected = """
    6 tasters, 2 recipes, 1 attribute, 1 pair
    Exact: all 64 arrangements were counted for each pair.

    new\u{fffd}one against old
    attribute    old  new\u{fffd}one  difference  count       p  adj. count  adj. p  overall p  holds up
    sweet\u{fffd}ness  1.50     5.00       +3.50      2  0.0313           2  0.0313     0.0313  yes

    Differences that hold up at 0.05, allowing for 1 attribute and 1 pair: 1
    new\u{fffd}one against old: sweet\u{fffd}ness higher

    """
  with_tool(() => {
    expect run_command("--pairs", input) == CommandResult { stdout: expected }
  })
}

test "a pair's rows are those of a file with only its two recipes" (seed: u32) with scenarios {
  var rng = random.new(seed)
  (tasters, levels) = (1 + rng.below(7), [2, 9, 1000][rng.below(3)])
  scores = model.random_scores(seed, tasters, 3, 3, levels)
  options = ["", "--exact", "--samples 100 --seed {seed}"][rng.below(3)]
  with_tool(() => {
    lines = run_command("--control r1 {options}", input: model.to_csv(scores)).stdout.lines()
    for other in [0, 2] {
      two = model.to_csv(scores.map(own => [own[1], own[other]]))
      alone = run_command(options, input: two).stdout.lines()
      title = lines.find("r{other} against r1") else panic("each pair has a title")
      for row in 0..3 {
        // This leaves out the difference, the overall p-value and the verdict.
        cells = lines[title + 2 + row].words().list()
        expect cells[..3] + cells[4..8] == alone[4 + row].words().list()[..7]
      }
    }
  })
}

test "--control needs one of a good panel's recipes, and can't go with --pairs" with scenarios {
  with_tool(() => {
    expect run_command("--control current", input: three_tasters)
      == refusal(2, "no recipe is named current")
    expect run_command("--control current", input: "{three_tasters}Di,old,1")
      == refusal(1, "taster Di has no scores for recipe new")
    expect run_command("--control old --pairs", input: three_tasters)
      == refusal(2, "--control and --pairs can't be used together (see --help)")

    help = run_command("--help").stdout
    expect help.contains("--control NAME ") and help.contains("--pairs ")
  })
}

fn random_panel(tasters: Size, recipes: Size) -> Text {
  model.to_csv(model.random_scores(1, tasters, recipes, 1, levels: 9))
}

test "the limits apply to each pair, and one that's refused stops the report" with scenarios {
  // Only the pair of r1 and r2 has both a tiny step and a huge range.
  wide =
    model.to_csv([[[0], [999_999_999], [999_999_998]]] + List.filled(3, [[0], [999_999_999], [0]]))
  too_wide = refusal(
    1,
    "the scores for a0 have too many digits to count; if the scores are averages, use totals instead",
  )
  with_tool(() => {
    for options in ["--pairs", "--pairs --exact"] {
      expect run_command(options, input: random_panel(12, 6)).stdout.lines()[..2] == [
        "12 tasters, 6 recipes, 1 attribute, 15 pairs",
        "Exact: all 4,096 arrangements were counted for each pair.",
      ]
    }

    expect run_command("--pairs --exact", input: random_panel(63, 3))
      == refusal(2, "there are too many arrangements for --exact")
    expect run_command("", input: wide) == too_wide
    expect run_command("--pairs", input: wide) == too_wide
    expect run_command("--control r0", input: wide).exit_code == 0
  })
}
