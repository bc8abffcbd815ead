import random
import ./model

fn complaint(text: Str) -> Text {
  _ = Panel.parse(text) catch e { return e.message }
  "accepted"
}

test "rows and columns may come in any order" {
  panel = Panel.parse("sweet,Recipe,TASTER,salt\n1,A,Ann,2\n7,B,Bo,8\n3,b,ann,4.5\n-5,A,Bo,6\n")
  expect panel.tasters == ["Ann", "Bo"]
  expect panel.recipes == ["A", "B"]
  expect panel.attributes == ["sweet", "salt"]
  expect panel.sheets == [[1, 2], [3, 4.5], [-5, 6], [7, 8]]
  expect panel.score(1, 0, 1) == 6
}

test "a panel of two of the recipes keeps the tasters in the whole file's order" {
  whole = Panel.parse("taster,recipe,x\nBo,A,1\nAnn,B,2\nAnn,C,3\nAnn,A,4\nBo,C,5\nBo,B,6")
  expect whole.only(2, 1) == Panel.parse("taster,recipe,x\nBo,C,5\nBo,B,6\nAnn,C,3\nAnn,B,2")
}

test "a spreadsheet's export is read" {
  panel = Panel.parse("\u{feff}taster,recipe,\"hot, dry\"\r\nAnn, A , 1.50\r\nAnn,B,2\r\n,,\r\n")
  expect panel.attributes == ["hot, dry"]
  expect panel.recipes == ["A", "B"]
  expect panel.sheets == [[1.5], [2]]
}

const add_up = "add up repeat tastings in one row"

test complaint {
  ""                                => "the file is empty"
  "judge,recipe,x"                  => "no column is named taster"
  "taster,product,x"                => "no column is named recipe"
  "taster,recipe"                   => "there's no column of scores"
  "taster,recipe,x,"                => "column 4 has no name"
  "taster,recipe,x,X"               => "two columns are named X"
  "taster,recipe,x"                 => "there must be scores for at least two recipes"
  "taster,recipe,x\nt,A,1\nu,A,1"   => "there must be scores for at least two recipes"
  "taster,recipe,x\nt,A"            => "line 2: expected 3 cells, but found 2"
  "taster,recipe,x\nt,A,1,5"        => "line 2: expected 3 cells, but found 4"
  "taster,recipe,x\n,A,1"           => "line 2: the taster has no name"
  "taster,recipe,x\nt,,1"           => "line 2: the recipe has no name"
  "taster,recipe,x\nt,A, "          => "line 2: the score for x is missing"
  "taster,recipe,x\nt,A,1\n\nT,a,1" => "line 4: taster T has already scored recipe a; {add_up}"
  "taster,recipe,x\nt,A,1\nu,B,1"   => "taster t has no scores for recipe B"
}

test "a score is never rounded or guessed" {
  cell = each("NA", "NaN", "inf", "1/2", "1000000000", "-1e9", "1e400", "1000000000.0000000000")
  expect complaint("taster,recipe,x\nt,A,{cell}")
    == "line 2: x is {cell}, not a number with at most 9 digits on each side of the point"
}

test "a score with over nine decimal places isn't rounded either, and may be an average" {
  cell = each("0.1234567891", "-4.666666666666667", "1e-10", "1.5e-9", "1000000000.0000000001")
  expect complaint("taster,recipe,x\nt,A,{cell}")
    == "line 2: x is {cell}, not a number with at most 9 digits on each side of the point; "
      + "if the scores are averages, use totals instead"
}

fn complaint_from_1_to_9(rows: Str) -> Text {
  _ = Panel.parse("taster,recipe,y,x\n{rows}", Scale { lowest: 1, highest: 9 }) catch e {
    return e.message
  }

  "accepted"
}

// A score that's off the scale takes its turn just as an unreadable one does.
test complaint_from_1_to_9 {
  "0,10,1,9.0\n0,11,9,1e0"      => "accepted"
  "t,A,1e1,0"                   => "line 2: y is 1e1, above the scale"
  "t,A,5,0.999999999\nt,B,10,5" => "line 2: x is 0.999999999, below the scale"
  "t,A,0,NA"                    => "line 2: y is 0, below the scale"
  "t,A,,0"                      => "line 2: the score for y is missing"
  "t,A,5,\nt,B,0,5"             => "line 2: the score for x is missing"
  "t,A,0"                       => "line 2: expected 4 cells, but found 3"
  ",A,0,5"                      => "line 2: the taster has no name"
  "t,A,5,5\nt,A,5,44"           => "line 3: x is 44, above the scale"
  "t,A,5,5\nt,A,5,5\nt,B,0,5"   => "line 3: taster t has already scored recipe A; {add_up}"
  "t,A,5,44\nt,\"B"             => "line 2: x is 44, above the scale"
}

test "a summary row is refused, however its name is written" {
  name = each("average", "avg", "mean", "median", "sum", "total")
  written = each(name, name.upper_ascii(), name[..1].upper_ascii() + name[1..])
  space = each("", " \t", "\u{a0}")
  expect complaint("recipe,x,taster\nA,1,t\nB,2,t\nA,1,{space}{written}{space}\nB,2,{written}")
    == "line 4: {written} is a summary row, not a taster"
}

test "a summary row is reported after an earlier line's problem, and before its own scores'" {
  expect complaint_from_1_to_9("t,A,5,0\nSum,A,5,5") == "line 2: x is 0, below the scale"
  rest = each("A,5,44", "A,NA,5", "A,,", "A,4.666666666666667,5", ",5,5", "A,5,5\nt,B,0,5")
  expect complaint_from_1_to_9("t,A,5,5\nSum,{rest}")
    == "line 3: Sum is a summary row, not a taster"
}

test "only a taster's whole name makes a summary row" {
  name = each("Meanie", "Total 2", "subtotal", "averages", "avg.", "s um")
  expect complaint("taster,recipe,total,mean\n{name},average,1,2\n{name},Sum,3,4") == "accepted"
}

test "a quote that isn't closed is refused" {
  expect complaint("taster,recipe,x\nt,\"A,1\n") == "line 2: a quote isn't closed"
}

type Damage = missing_row | repeated_row | missing_score | unreadable_score

test "a panel that's damaged anywhere is refused" (seed: u32, damage: Damage) {
  var rng = random.new(seed)
  (tasters, recipes, attributes) = (2 + rng.below(3), 2 + rng.below(3), 1 + rng.below(3))
  scores = model.random_scores(seed, tasters, recipes, attributes, levels: 9)
  text = model.to_csv(scores)
  var rows = text.lines().map(line => line.split(',').list())
  rng.shuffle(edit rows[1..])

  // In any order of rows, each score goes to its own taster and recipe.
  panel = Panel.parse(rows.map(row => row.join(",")).join("\n"))
  for t, sheets in scores {
    for r, sheet in sheets {
      taster = panel.tasters.find("t{t}") else panic("no taster is lost")
      recipe = panel.recipes.find("r{r}") else panic("no recipe is lost")
      for a, score in sheet { expect panel.score(taster, recipe, a) == Billionths(score) }
    }
  }

  (row, column) = (1 + rng.below(tasters * recipes), 2 + rng.below(attributes))
  match damage {
    :missing_row => _ = rows.remove(row)
    :repeated_row => rows.insert(1 + rng.below(rows.size), rows[row])
    :missing_score => rows[row][column] = ""
    :unreadable_score => rows[row][column] = "n/a"
  }

  expect complaint(rows.map(cells => cells.join(",")).join("\n")).contains(match damage {
    :missing_row => "has no scores for"
    :repeated_row => "has already scored"
    :missing_score => "is missing"
    :unreadable_score => "not a number"
  })
}
