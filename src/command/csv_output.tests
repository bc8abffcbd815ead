// Tests of --csv.
import csv
import random
import server/scenarios { CommandResult, run_command }
import /src/main { refusal, with_tool }
import ./panels { three_recipes }

fn five_tasters() -> Text { three_recipes.lines()[..16].join("\n") }

test "--csv prints just the table" with scenarios {
  expected = """
    attribute,old,less sugar,less salt,count,p,adj. count,adj. p,holds up
    salty,5.80,5.60,3.40,96,0.0124,120,0.0155,yes
    sweet,6.40,4.20,6.20,96,0.0124,120,0.0155,yes
    sour,3.20,5.00,3.40,192,0.0247,192,0.0247,yes

    """
  with_tool(() => {
    scenarios.write_file("panel.csv", five_tasters())
    expect run_command("--csv panel.csv") == CommandResult { stdout: expected }
    expect run_command("--help").stdout.contains("--csv ")
  })
}

test "with --csv, all the pairs share one table" with scenarios {
  against_one = """
    first recipe,second recipe,attribute,first mean,second mean,difference,count,p,adj. count,adj. p,overall p,holds up
    less salt,old,salty,3.63,5.88,2.25,2,0.00782,2,0.00782,0.0157,yes
    less salt,old,sour,3.75,3.50,-0.25,192,0.750,232,0.907,1.00,no
    less salt,old,sweet,6.25,6.25,0.00,256,1.00,256,1.00,1.00,no
    less salt,less sugar,sweet,6.25,3.88,-2.38,2,0.00782,2,0.00782,0.0157,yes
    less salt,less sugar,salty,3.63,5.88,2.25,2,0.00782,2,0.00782,0.0157,yes
    less salt,less sugar,sour,3.75,5.50,1.75,8,0.0313,8,0.0313,0.0625,no

    """
  every_two = """
    first recipe,second recipe,attribute,first mean,second mean,difference,count,p,adj. count,adj. p,overall p,holds up
    old,less sugar,sweet,6.40,4.20,-2.20,2,0.0625,2,0.0625,0.188,yes
    old,less sugar,sour,3.20,5.00,1.80,2,0.0625,2,0.0625,0.188,yes
    old,less sugar,salty,5.80,5.60,-0.20,32,1.00,32,1.00,1.00,no
    old,less salt,salty,5.80,3.40,-2.40,2,0.0625,2,0.0625,0.188,yes
    old,less salt,sweet,6.40,6.20,-0.20,32,1.00,32,1.00,1.00,no
    old,less salt,sour,3.20,3.40,0.20,32,1.00,32,1.00,1.00,no
    less sugar,less salt,sweet,4.20,6.20,2.00,2,0.0625,2,0.0625,0.188,yes
    less sugar,less salt,salty,5.60,3.40,-2.20,2,0.0625,2,0.0625,0.188,yes
    less sugar,less salt,sour,5.00,3.40,-1.60,4,0.125,4,0.125,0.375,no

    """
  with_tool(() => {
    expect run_command("--csv --control 'less salt'", input: three_recipes)
      == CommandResult { stdout: against_one }
    expect run_command("--csv --pairs --alpha 0.2", input: five_tasters())
      == CommandResult { stdout: every_two }
  })
}

test "with --csv, each figure is a bare number" with scenarios {
  input = """
    taster,recipe,sweet,salty,sour
    Ana,current,4,5,6
    Ana,less sugar,6,6,5
    Ben,current,5,6,4
    Ben,less sugar,5,5,5
    Cleo,current,7,7,5
    Cleo,less sugar,7,6,5
    Dev,current,6,5,5
    Dev,less sugar,5,4,6
    Elif,current,7,6,5
    Elif,less sugar,5,6,5
    Femi,current,5,4,4
    Femi,less sugar,2,6,5
    Gus,current,5,5,4
    Gus,less sugar,3,7,7
    Hana,current,6,6,5
    Hana,less sugar,6,6,6
    Ivan,current,6,5,3
    Ivan,less sugar,5,6,4
    Jo,current,5,5,4
    Jo,less sugar,2,6,5
    Kofi,current,7,6,5
    Kofi,less sugar,3,6,6
    Lena,current,6,5,4
    Lena,less sugar,5,6,7
    """
  expected = """
    first recipe,second recipe,attribute,first mean,second mean,difference,count,p,adj. count,adj. p,overall p,holds up
    current,less sugar,sour,4.50,5.50,1.00,72,0.0176,132,0.0323,0.0323,yes
    current,less sugar,sweet,5.75,4.50,-1.25,160,0.0391,280,0.0684,0.0684,no
    current,less sugar,salty,5.42,5.83,0.42,1280,0.313,1280,0.313,0.313,no

    """
  with_tool(() => {
    expect run_command("--csv --pairs --min 1 --max 9", input) == CommandResult { stdout: expected }
  })
}

test "with --csv, a name that has a comma or a quote is quoted" with scenarios {
  input = [
    `taster,recipe,"sweet, first bite",crème`,
    `Ann,old,-1.5,2`,
    `Ann,"new, ""smoky""",0.5,2`,
    `Bo,old,-2,3`,
    `Bo,"new, ""smoky""",-1,1`,
    `Cy,old,0,1`,
    `Cy,"new, ""smoky""",1.5,2`,
  ].join("\n")
  whole = [
    `attribute,old,"new, ""smoky""",count,p,adj. count,adj. p,holds up`,
    `"sweet, first bite",-1.167,0.333,2,0.250,2,0.250,no`,
    `crème,2.00,1.67,8,1.00,8,1.00,no`,
  ].join("\n")
  pair = [
    `first recipe,second recipe,attribute,first mean,second mean,difference,count,p,adj. count,adj. p,overall p,holds up`,
    `old,"new, ""smoky""","sweet, first bite",-1.167,0.333,1.500,2,0.250,2,0.250,0.250,no`,
    `old,"new, ""smoky""",crème,2.00,1.67,-0.33,8,1.00,8,1.00,1.00,no`,
  ].join("\n")
  with_tool(() => {
    expect run_command("--csv", input) == CommandResult { stdout: "{whole}\n" }
    expect run_command("--csv --control old", input) == CommandResult { stdout: "{pair}\n" }
  })
}

test "with --csv, a refused run prints no row" with scenarios {
  with_tool(() => {
    expect run_command("--csv --max 9", input: "taster,recipe,sweet\nAnn,old,3\nAnn,new,44\n")
      == refusal(1, "line 3: sweet is 44, above the scale")
    expect run_command(
      "--csv --control current",
      input: "taster,recipe,sweet\nAnn,old,3\nAnn,new,4\n",
    ) == refusal(2, "no recipe is named current")
  })
}

// What --csv should hold, going by the report's text. No name may have two spaces in a row.
fn cells_from(report_text: Str) -> List<List<Text>> {
  paragraphs = report_text.split_text("\n\n")
  (has_pairs, is_estimate) = (paragraphs[0].contains(" pair"), paragraphs[0].contains("Estimate"))
  var titles = List<Text>(), rows = List<List<Text>>()
  for paragraph in paragraphs[1..paragraphs.size - 1] {
    lines = paragraph.split('\n').list()  // lines() would drop a name's byte-order mark.
    shown = lines[Int(has_pairs)..].map(line => aligned_cells(line))
    titles = shown[0]
    var recipes = List<Text>()
    if has_pairs {
      recipes = lines[0].split_text(" against ").reversed().map(name => "{name}")
      titles = ["first recipe", "second recipe", "attribute", "first mean", "second mean"]
      titles.extend(shown[0][3..])
    }

    for row in shown[1..] {
      figures = row[1..].map(cell => cell.trim_prefix("+").trim_prefix("~").replace(",", ""))
      rows.push(recipes + [row[0]] + figures)
    }
  }

  if is_estimate {
    titles.push("method")
    for edit row in rows { row.push("estimate") }
  }

  [titles] + rows
}

fn aligned_cells(line: Str) -> List<Text> {
  line.split_text("  ").filter(cell => not cell.is_blank()).map(cell => "{cell.trim()}")
}

// Each is a cell of the input.
const odd_names: List<Text> = [
  "less salt",
  "+5%",
  "~1",
  "-2",
  "=1+1",
  "p",
  "estimate",
  "crème",
  `"1,000"`,
  `","`,
  `""""`,
  `"a"",""b"`,
  "\"a\r\nb\"",
  "c\t\u{1b}d",
  "\u{feff}e",
  "f\u{200f}g",
  "h\u{202e}i",
  "j\u{2028}k",
]

test "--csv has the report's cells, whatever the names and options" (seed: u32) with scenarios {
  var rng = random.new(seed), names = copy odd_names
  rng.shuffle(edit names)
  var input = "taster,recipe,{names[0]},{names[1]}\n"
  names[3] = "base"
  recipes = names[2..4 + rng.below(2)]
  for taster in 0..1 + rng.below(5) {
    for recipe in recipes {
      input.add("t{taster},{recipe},{rng.below(3)},{rng.below(9) - 4}.5\n")
    }
  }

  scope = ["", "--pairs", "--control base"][rng.below(3)]
  how = ["", "--exact --alpha 0.5", "--samples 1200 --seed {seed}"][rng.below(3)]
  with_tool(() => {
    answer = run_command("--csv {scope} {how}", input)
    expect answer.exit_code == 0 and answer.stderr == ""
    rows = csv.rows(answer.stdout, ',')
    expect rows == cells_from(run_command("{scope} {how}", input).stdout)
    expect rows.all(row => row.size == rows[0].size) and answer.stdout.count("\n") == rows.size
  })
}
