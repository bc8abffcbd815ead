// These tests run the real main on a simulated machine. So do those in command/, which has a file
// for each topic.
import csv
import random
import server/scenarios { CommandResult, run_command, start_command }
import ./command/panels { ketchup, small, small_report, three_recipes, three_tasters }
import ./model

pub fn with_tool(scene: fn()) {
  scenarios.run(main, autostart: false, files: [("small.csv", small)], scene)
}

pub fn refusal(exit_code: u8, message: Str) -> CommandResult {
  CommandResult { exit_code, stderr: "tastetest: {message}\n" }
}

test "a panel is read from a file or from standard input" with scenarios {
  with_tool(() => {
    expected = CommandResult { stdout: small_report }
    expect run_command("small.csv") == expected
    expect run_command("", input: small) == expected
    expect run_command("-", input: small) == expected
  })
}

// A thorough run damages this too, so it has each part of the format.
test "a spreadsheet's export gets a whole report" with scenarios {
  rows = [
    "\u{feff}Recipe,\"hot, \"\"dry\"\"\",TASTER",
    "old,-1.5,Zoë",
    " new ,\"2e1\",ZOË",
    "",
    "NEW,+.5,\"Bo\nB\"",
    "old,0,\"Bo\nB\"",
    ",,",
  ]

  // Both tasters found the new recipe hotter, so only flipping both or neither is as extreme.
  expected = """
    2 tasters, 2 recipes, 1 attribute
    Exact: all 4 arrangements were counted.

    attribute      old     new  count      p  adj. count  adj. p  holds up
    hot, "dry"  -0.750  10.250      2  0.500           2   0.500  no

    Differences that hold up at 0.05, allowing for 1 attribute: 0
    No difference could hold up with fewer than 6 tasters.

    """
  with_tool(() => {
    expect run_command("", input: rows.join("\r\n")) == CommandResult { stdout: expected }
  })
}

test "a difference holds up if its adjusted p-value is at most alpha" with scenarios {
  with_tool(() => {
    expect run_command("small.csv --alpha 0.015625").stdout.ends_with("3 attributes: 1\n")
    expect run_command("small.csv --alpha 0.015624").stdout
      .ends_with("3 attributes: 0\nNo difference could hold up with fewer than 8 tasters.\n")
    for alpha in ["0", "1", "5", "-0.1", "low"] {
      expect run_command("small.csv --alpha {alpha}").exit_code == 2
    }
  })
}

test "the report is the same at any thread count" with scenarios {
  with_tool(() => {
    for count in [1, 3, 128, 256] {
      expect run_command("small.csv --threads {count}") == CommandResult { stdout: small_report }
    }

    expect run_command("small.csv --threads 0").exit_code == 2
  })
}

test "a reader that goes away ends the tool with 141" with scenarios {
  with_tool(() => {
    process = start_command("small.csv")
    process.close_output()
    expect process.wait_for_exit(1m) == 141
  })
}

test "each default that --help words by hand is the real one" with scenarios {
  with_tool(() => {
    help = run_command("--help").stdout
    for core_count in 2..=16 {
      expect help.contains("if not {threads.default_count(core_count) / core_count} for each core")
    }

    expect help.contains("over ten billion")
    expect method.choose(:automatic, 10.pow(10), 1) is :exact(_)
    expect method.choose(:automatic, 10.pow(10) + 1, 1) is :sampled(_, _)
  })
}

test "--control compares each other recipe against one" with scenarios {
  expected = """
    8 tasters, 3 recipes, 3 attributes, 2 pairs
    Exact: all 256 arrangements were counted for each pair.

    less sugar against old
    attribute   old  less sugar  difference  count        p  adj. count   adj. p  overall p  holds up
    sweet      6.25        3.88       -2.38      2  0.00782           2  0.00782     0.0157  yes
    sour       3.50        5.50       +2.00      2  0.00782           2  0.00782     0.0157  yes
    salty      5.88        5.88        0.00    256     1.00         256     1.00       1.00  no

    less salt against old
    attribute   old  less salt  difference  count        p  adj. count   adj. p  overall p  holds up
    salty      5.88       3.63       -2.25      2  0.00782           2  0.00782     0.0157  yes
    sour       3.50       3.75       +0.25    192    0.750         232    0.907       1.00  no
    sweet      6.25       6.25        0.00    256     1.00         256     1.00       1.00  no

    Differences that hold up at 0.05, allowing for 3 attributes and 2 pairs: 3
    less sugar against old: sweet lower, sour higher
    less salt against old: salty lower

    """
  with_tool(() => {
    expect run_command("--control old", input: three_recipes) == CommandResult { stdout: expected }
  })
}

test "a difference in the whole panel needn't hold up for any pair" with scenarios {
  expected = """
    12 tasters, 3 recipes, 8 attributes, 2 pairs
    Exact: all 4,096 arrangements were counted for each pair.

    less sugar against current
    attribute   current  less sugar  difference  count       p  adj. count  adj. p  overall p  holds up
    sour           4.50        5.50       +1.00     72  0.0176         298  0.0728      0.146  no
    thick          6.08        5.00       -1.08     64  0.0157         490   0.120      0.240  no
    sweet          5.75        4.50       -1.25    160  0.0391         506   0.124      0.248  no
    spice          4.25        3.67       -0.58    800   0.196       2,044   0.500      0.999  no
    salty          5.42        5.83       +0.42  1,280   0.313       2,588   0.632       1.00  no
    tomato         6.00        6.42       +0.42  1,744   0.426       2,924   0.714       1.00  no
    aftertaste     3.75        3.58       -0.17  3,264   0.797       3,680   0.899       1.00  no
    bitter         2.33        2.42       +0.08  4,096    1.00       4,096    1.00       1.00  no

    less salt against current
    attribute   current  less salt  difference  count        p  adj. count  adj. p  overall p  holds up
    sour           4.50       5.42       +0.92     32  0.00782         104  0.0254     0.0508  no
    aftertaste     3.75       3.17       -0.58    384   0.0938       1,120   0.274      0.547  no
    sweet          5.75       6.25       +0.50  1,088    0.266       2,958   0.723       1.00  no
    salty          5.42       5.08       -0.33  1,184    0.290       2,958   0.723       1.00  no
    thick          6.08       5.75       -0.33  2,504    0.612       3,708   0.906       1.00  no
    bitter         2.33       2.50       +0.17  3,264    0.797       3,976   0.971       1.00  no
    tomato         6.00       6.08       +0.08  4,096     1.00       4,096    1.00       1.00  no
    spice          4.25       4.25        0.00  4,096     1.00       4,096    1.00       1.00  no

    Differences that hold up at 0.05, allowing for 8 attributes and 2 pairs: 0

    """
  with_tool(() => {
    expect run_command("--control current --min 1 --max 9", input: ketchup)
      == CommandResult { stdout: expected }
  })
}

test "--pairs compares every two recipes" with scenarios {
  input = """
    taster,recipe,a1,a2
    t1,A,5,7
    t1,B,4,5
    t1,C,4,4
    t1,D,5,5
    t2,A,5,3
    t2,B,3,5
    t2,C,4,6
    t2,D,5,3
    t3,A,4,5
    t3,B,3,5
    t3,C,3,5
    t3,D,4,4
    t4,A,6,5
    t4,B,4,5
    t4,C,4,5
    t4,D,5,4
    t5,A,4,4
    t5,B,5,6
    t5,C,4,4
    t5,D,6,3
    t6,A,5,7
    t6,B,4,8
    t6,C,3,5
    t6,D,3,5
    t7,A,6,5
    t7,B,5,6
    t7,C,2,4
    t7,D,6,4
    t8,A,2,6
    t8,B,5,6
    t8,C,3,6
    t8,D,4,6
    t9,A,4,6
    t9,B,4,7
    t9,C,1,4
    t9,D,4,5
    t10,A,5,5
    t10,B,4,5
    t10,C,4,4
    t10,D,4,3
    t11,A,6,5
    t11,B,4,4
    t11,C,2,2
    t11,D,6,6
    t12,A,3,3
    t12,B,2,3
    t12,C,2,1
    t12,D,5,1
    """
  expected = """
    12 tasters, 4 recipes, 2 attributes, 6 pairs
    Exact: all 4,096 arrangements were counted for each pair.

    B against A
    attribute     A     B  difference  count      p  adj. count  adj. p  overall p  holds up
    a1         4.58  3.92       -0.67    788  0.193       1,068   0.261       1.00  no
    a2         5.08  5.42       +0.33  1,920  0.469       1,920   0.469       1.00  no

    C against A
    attribute     A     C  difference  count        p  adj. count  adj. p  overall p  holds up
    a1         4.58  3.00       -1.58     28  0.00684          56  0.0137     0.0821  no
    a2         5.08  4.17       -0.92    512    0.125         512   0.125      0.750  no

    D against A
    attribute     A     D  difference  count       p  adj. count  adj. p  overall p  holds up
    a2         5.08  4.08       -1.00     56  0.0137          56  0.0137     0.0821  no
    a1         4.58  4.75       +0.17  3,328   0.813       3,328   0.813       1.00  no

    C against B
    attribute     B     C  difference  count       p  adj. count  adj. p  overall p  holds up
    a2         5.42  4.17       -1.25     64  0.0157          64  0.0157     0.0938  no
    a1         3.92  3.00       -0.92    256  0.0625         256  0.0625      0.375  no

    D against B
    attribute     B     D  difference  count       p  adj. count  adj. p  overall p  holds up
    a2         5.42  4.08       -1.33     80  0.0196         142  0.0347      0.209  no
    a1         3.92  4.75       +0.83    248  0.0606         248  0.0606      0.364  no

    D against C
    attribute     C     D  difference  count        p  adj. count   adj. p  overall p  holds up
    a1         3.00  4.75       +1.75      8  0.00196           8  0.00196     0.0118  yes
    a2         4.17  4.08       -0.08  4,096     1.00       4,096     1.00       1.00  no

    Differences that hold up at 0.05, allowing for 2 attributes and 6 pairs: 1
    D against C: a1 higher

    """
  with_tool(() => {
    expect run_command("--pairs", input) == CommandResult { stdout: expected }
  })
}

test "the control keeps the file's spelling, and each pair has its own places" with scenarios {
  input = """
    taster,recipe,sweet,thick
    Ann,new,6.5,4
    Ann,Old,3,4
    Ann,cheap,3,2
    Bo,new,7,5
    Bo,Old,4,5
    Bo,cheap,4.25,4
    Cy,new,5,3
    Cy,Old,4.5,3
    Cy,cheap,4,1
    Di,new,8,6
    Di,Old,5,6
    Di,cheap,5,3
    Ed,new,6,4
    Ed,Old,2,4
    Ed,cheap,3,3
    Flo,new,7,5
    Flo,Old,6,5
    Flo,cheap,5,3
    """
  expected = """
    6 tasters, 3 recipes, 2 attributes, 2 pairs
    Exact: all 64 arrangements were counted for each pair.

    new against Old
    attribute    Old    new  difference  count       p  adj. count  adj. p  overall p  holds up
    sweet      4.083  6.583      +2.500      2  0.0313           2  0.0313     0.0625  yes
    thick       4.50   4.50        0.00     64    1.00          64    1.00       1.00  no

    cheap against Old
    attribute     Old   cheap  difference  count       p  adj. count  adj. p  overall p  holds up
    thick        4.50    2.67       -1.83      2  0.0313           2  0.0313     0.0625  yes
    sweet      4.0833  4.0417     -0.0417     64    1.00          64    1.00       1.00  no

    Differences that hold up at 0.0625, allowing for 2 attributes and 2 pairs: 2
    new against Old: sweet higher
    cheap against Old: thick lower

    """
  with_tool(() => {
    expect run_command("--control ' OLD ' --alpha 0.0625 --threads 3", input)
      == CommandResult { stdout: expected }
  })
}

test "--control needs one of a good panel's recipes, and can't go with --pairs" with scenarios {
  with_tool(() => {
    expect run_command("--control current", input: three_tasters)
      == refusal(2, "no recipe is named current")
    expect run_command("--control current", input: "{three_tasters}Di,old,1")
      == refusal(1, "taster Di has no scores for recipe new")
    expect run_command("--control old --pairs", input: three_tasters)
      == refusal(2, "--control and --pairs can't be used together (see --help)")

    help = run_command("--help").stdout
    expect help.contains("--control NAME ") and help.contains("--pairs ")
  })
}

fn random_panel(tasters: Size, recipes: Size) -> Text {
  model.to_csv(model.random_scores(1, tasters, recipes, 1, levels: 9))
}

test "the limits apply to each pair, and one that's refused stops the report" with scenarios {
  // Only the pair of r1 and r2 has both a tiny step and a huge range.
  wide =
    model.to_csv([[[0], [999_999_999], [999_999_998]]] + List.filled(3, [[0], [999_999_999], [0]]))
  too_wide = refusal(
    1,
    "the scores for a0 have too many digits to count; if the scores are averages, use totals instead",
  )
  with_tool(() => {
    for options in ["--pairs", "--pairs --exact"] {
      expect run_command(options, input: random_panel(12, 6)).stdout.lines()[..2] == [
        "12 tasters, 6 recipes, 1 attribute, 15 pairs",
        "Exact: all 4,096 arrangements were counted for each pair.",
      ]
    }

    expect run_command("--pairs --exact", input: random_panel(63, 3))
      == refusal(2, "there are too many arrangements for --exact")
    expect run_command("", input: wide) == too_wide
    expect run_command("--pairs", input: wide) == too_wide
    expect run_command("--control r0", input: wide).exit_code == 0
  })
}

test "a pair's rows are those of a file with only its two recipes" (seed: u32) with scenarios {
  var rng = random.new(seed)
  (tasters, levels) = (1 + rng.below(7), [2, 9, 1000][rng.below(3)])
  scores = model.random_scores(seed, tasters, 3, 3, levels)
  options = ["", "--exact", "--samples 100 --seed {seed}"][rng.below(3)]
  with_tool(() => {
    lines = run_command("--control r1 {options}", input: model.to_csv(scores)).stdout.lines()
    for other in [0, 2] {
      two = model.to_csv(scores.map(own => [own[1], own[other]]))
      alone = run_command(options, input: two).stdout.lines()
      title = lines.find("r{other} against r1") else panic("each pair has a title")
      for row in 0..3 {
        // This leaves out the difference, the overall p-value and the verdict.
        cells = lines[title + 2 + row].words().list()
        expect cells[..3] + cells[4..8] == alone[4 + row].words().list()[..7]
      }
    }
  })
}

fn five_tasters() -> Text { three_recipes.lines()[..16].join("\n") }

test "--csv prints just the table" with scenarios {
  expected = """
    attribute,old,less sugar,less salt,count,p,adj. count,adj. p,holds up
    salty,5.80,5.60,3.40,96,0.0124,120,0.0155,yes
    sweet,6.40,4.20,6.20,96,0.0124,120,0.0155,yes
    sour,3.20,5.00,3.40,192,0.0247,192,0.0247,yes

    """
  with_tool(() => {
    scenarios.write_file("panel.csv", five_tasters())
    expect run_command("--csv panel.csv") == CommandResult { stdout: expected }
    expect run_command("--help").stdout.contains("--csv ")
  })
}

test "with --csv, all the pairs share one table" with scenarios {
  against_one = """
    first recipe,second recipe,attribute,first mean,second mean,difference,count,p,adj. count,adj. p,overall p,holds up
    less salt,old,salty,3.63,5.88,2.25,2,0.00782,2,0.00782,0.0157,yes
    less salt,old,sour,3.75,3.50,-0.25,192,0.750,232,0.907,1.00,no
    less salt,old,sweet,6.25,6.25,0.00,256,1.00,256,1.00,1.00,no
    less salt,less sugar,sweet,6.25,3.88,-2.38,2,0.00782,2,0.00782,0.0157,yes
    less salt,less sugar,salty,3.63,5.88,2.25,2,0.00782,2,0.00782,0.0157,yes
    less salt,less sugar,sour,3.75,5.50,1.75,8,0.0313,8,0.0313,0.0625,no

    """
  every_two = """
    first recipe,second recipe,attribute,first mean,second mean,difference,count,p,adj. count,adj. p,overall p,holds up
    old,less sugar,sweet,6.40,4.20,-2.20,2,0.0625,2,0.0625,0.188,yes
    old,less sugar,sour,3.20,5.00,1.80,2,0.0625,2,0.0625,0.188,yes
    old,less sugar,salty,5.80,5.60,-0.20,32,1.00,32,1.00,1.00,no
    old,less salt,salty,5.80,3.40,-2.40,2,0.0625,2,0.0625,0.188,yes
    old,less salt,sweet,6.40,6.20,-0.20,32,1.00,32,1.00,1.00,no
    old,less salt,sour,3.20,3.40,0.20,32,1.00,32,1.00,1.00,no
    less sugar,less salt,sweet,4.20,6.20,2.00,2,0.0625,2,0.0625,0.188,yes
    less sugar,less salt,salty,5.60,3.40,-2.20,2,0.0625,2,0.0625,0.188,yes
    less sugar,less salt,sour,5.00,3.40,-1.60,4,0.125,4,0.125,0.375,no

    """
  with_tool(() => {
    expect run_command("--csv --control 'less salt'", input: three_recipes)
      == CommandResult { stdout: against_one }
    expect run_command("--csv --pairs --alpha 0.2", input: five_tasters())
      == CommandResult { stdout: every_two }
  })
}

test "with --csv, each figure is a bare number" with scenarios {
  input = """
    taster,recipe,sweet,salty,sour
    Ana,current,4,5,6
    Ana,less sugar,6,6,5
    Ben,current,5,6,4
    Ben,less sugar,5,5,5
    Cleo,current,7,7,5
    Cleo,less sugar,7,6,5
    Dev,current,6,5,5
    Dev,less sugar,5,4,6
    Elif,current,7,6,5
    Elif,less sugar,5,6,5
    Femi,current,5,4,4
    Femi,less sugar,2,6,5
    Gus,current,5,5,4
    Gus,less sugar,3,7,7
    Hana,current,6,6,5
    Hana,less sugar,6,6,6
    Ivan,current,6,5,3
    Ivan,less sugar,5,6,4
    Jo,current,5,5,4
    Jo,less sugar,2,6,5
    Kofi,current,7,6,5
    Kofi,less sugar,3,6,6
    Lena,current,6,5,4
    Lena,less sugar,5,6,7
    """
  expected = """
    first recipe,second recipe,attribute,first mean,second mean,difference,count,p,adj. count,adj. p,overall p,holds up
    current,less sugar,sour,4.50,5.50,1.00,72,0.0176,132,0.0323,0.0323,yes
    current,less sugar,sweet,5.75,4.50,-1.25,160,0.0391,280,0.0684,0.0684,no
    current,less sugar,salty,5.42,5.83,0.42,1280,0.313,1280,0.313,0.313,no

    """
  with_tool(() => {
    expect run_command("--csv --pairs --min 1 --max 9", input) == CommandResult { stdout: expected }
  })
}

test "with --csv, a name that has a comma or a quote is quoted" with scenarios {
  input = [
    `taster,recipe,"sweet, first bite",crème`,
    `Ann,old,-1.5,2`,
    `Ann,"new, ""smoky""",0.5,2`,
    `Bo,old,-2,3`,
    `Bo,"new, ""smoky""",-1,1`,
    `Cy,old,0,1`,
    `Cy,"new, ""smoky""",1.5,2`,
  ].join("\n")
  whole = [
    `attribute,old,"new, ""smoky""",count,p,adj. count,adj. p,holds up`,
    `"sweet, first bite",-1.167,0.333,2,0.250,2,0.250,no`,
    `crème,2.00,1.67,8,1.00,8,1.00,no`,
  ].join("\n")
  pair = [
    `first recipe,second recipe,attribute,first mean,second mean,difference,count,p,adj. count,adj. p,overall p,holds up`,
    `old,"new, ""smoky""","sweet, first bite",-1.167,0.333,1.500,2,0.250,2,0.250,0.250,no`,
    `old,"new, ""smoky""",crème,2.00,1.67,-0.33,8,1.00,8,1.00,1.00,no`,
  ].join("\n")
  with_tool(() => {
    expect run_command("--csv", input) == CommandResult { stdout: "{whole}\n" }
    expect run_command("--csv --control old", input) == CommandResult { stdout: "{pair}\n" }
  })
}

test "with --csv, a refused run prints no row" with scenarios {
  with_tool(() => {
    expect run_command("--csv --max 9", input: "taster,recipe,sweet\nAnn,old,3\nAnn,new,44\n")
      == refusal(1, "line 3: sweet is 44, above the scale")
    expect run_command(
      "--csv --control current",
      input: "taster,recipe,sweet\nAnn,old,3\nAnn,new,4\n",
    ) == refusal(2, "no recipe is named current")
  })
}

// What --csv should hold, going by the report's text. No name may have two spaces in a row.
fn cells_from(report_text: Str) -> List<List<Text>> {
  paragraphs = report_text.split_text("\n\n")
  (has_pairs, is_estimate) = (paragraphs[0].contains(" pair"), paragraphs[0].contains("Estimate"))
  var titles = List<Text>(), rows = List<List<Text>>()
  for paragraph in paragraphs[1..paragraphs.size - 1] {
    lines = paragraph.split('\n').list()  // lines() would drop a name's byte-order mark.
    shown = lines[Int(has_pairs)..].map(line => aligned_cells(line))
    titles = shown[0]
    var recipes = List<Text>()
    if has_pairs {
      recipes = lines[0].split_text(" against ").reversed().map(name => "{name}")
      titles = ["first recipe", "second recipe", "attribute", "first mean", "second mean"]
      titles.extend(shown[0][3..])
    }

    for row in shown[1..] {
      figures = row[1..].map(cell => cell.trim_prefix("+").trim_prefix("~").replace(",", ""))
      rows.push(recipes + [row[0]] + figures)
    }
  }

  if is_estimate {
    titles.push("method")
    for edit row in rows { row.push("estimate") }
  }

  [titles] + rows
}

fn aligned_cells(line: Str) -> List<Text> {
  line.split_text("  ").filter(cell => not cell.is_blank()).map(cell => "{cell.trim()}")
}

// Each is a cell of the input.
const odd_names: List<Text> = [
  "less salt",
  "+5%",
  "~1",
  "-2",
  "=1+1",
  "p",
  "estimate",
  "crème",
  `"1,000"`,
  `","`,
  `""""`,
  `"a"",""b"`,
  "\"a\r\nb\"",
  "c\t\u{1b}d",
  "\u{feff}e",
  "f\u{200f}g",
  "h\u{202e}i",
  "j\u{2028}k",
]

test "--csv has the report's cells, whatever the names and options" (seed: u32) with scenarios {
  var rng = random.new(seed), names = copy odd_names
  rng.shuffle(edit names)
  var input = "taster,recipe,{names[0]},{names[1]}\n"
  names[3] = "base"
  recipes = names[2..4 + rng.below(2)]
  for taster in 0..1 + rng.below(5) {
    for recipe in recipes {
      input.add("t{taster},{recipe},{rng.below(3)},{rng.below(9) - 4}.5\n")
    }
  }

  scope = ["", "--pairs", "--control base"][rng.below(3)]
  how = ["", "--exact --alpha 0.5", "--samples 1200 --seed {seed}"][rng.below(3)]
  with_tool(() => {
    answer = run_command("--csv {scope} {how}", input)
    expect answer.exit_code == 0 and answer.stderr == ""
    rows = csv.rows(answer.stdout, ',')
    expect rows == cells_from(run_command("{scope} {how}", input).stdout)
    expect rows.all(row => row.size == rows[0].size) and answer.stdout.count("\n") == rows.size
  })
}
