// Lays out the results, with the strongest attribute first.
import unicode
import ./findings { Alpha, Finding }
import ./method { Count, Method }
import ./numbering
import ./panel { Billionths, Panel }
import ./study { Study }
import ./tally { Tally }

pub fn report(panel: Panel, study: Study, method: Method, tally: Tally, alpha: Alpha) -> Text {
  // What was visited is just what the p-values are out of, which for an exact answer is everything.
  proved require tally.covers(0, method.size())
  proved require if method is :exact(all) {
    all == numbering.total(panel.tasters.size, panel.recipes.size)
  }

  // It has these four parts, and nothing else.
  spec found = findings.list(study, method, tally, alpha)
  claim result
    == heading(study)
      + describe(method, method.size())
      + aligned(table_of(panel, method, found))
      + conclusion(method, found, alpha)

  all = findings.list(study, method, tally, alpha)
  heading(study)
    + describe(method, tally.visited)
    + aligned(table_of(panel, method, all))
    + conclusion(method, all, alpha)
}

fn heading(study: Study) -> Text {
  tasters = study.taster_count.with_noun("taster", "tasters")
  attributes = study.attributes.size.with_noun("attribute", "attributes")
  "{tasters}, {study.recipe_count} recipes, {attributes}\n"
}

fn describe(method: Method, visited: Int) -> Text {
  claim match method {
    :exact(_) => result.starts_with("Exact: all {visited.with_commas()} ")
    :sampled(_, _) => result.starts_with("Estimate: a sample of {visited.with_commas()} ")
  }

  count = visited.with_commas()
  match method {
    :exact(_) => "Exact: all {count} arrangements were counted.\n"
    :sampled(_, seed) => "Estimate: a sample of {count} was counted (seed {seed}).\n"
  }
}

// With a `pair_count`, the panel is one of that many pairs, and its table has two more columns.
fn table_of(
  panel: Panel,
  method: Method,
  found: [Finding],
  pair_count: Count? = none,
) -> List<List<Text>> {
  // Each attribute's name is beside its own figures, and each figure is below its own title.
  claim result.size == found.size + 1
  claim every i, finding in found {
    shows(result[0], result[i + 1], panel, method, finding, pair_count)
  }

  figures: List<Text> = if pair_count is none {
    ["count", "p", "adj. count", "adj. p", "holds up"]
  } else {
    ["difference", "count", "p", "adj. count", "adj. p", "overall p", "holds up"]
  }

  var rows: List<List<Text>> = [["attribute"] + panel.recipes + figures]
  spec titles = rows[0]
  for done, next in found {
    invariant rows.size == done + 1 and rows[0] == titles
    invariant every i in 0..done {
      shows(titles, rows[i + 1], panel, method, found[i], pair_count)
    }

    rows.push(row_of(panel, method, next, pair_count))
  }

  rows
}

spec fn shows(
  titles: [Text],
  row: [Text],
  panel: Panel,
  method: Method,
  finding: Finding,
  pair_count: Count?,
) -> Bool {
  extra = Int(pair_count is not none)
  at = 1 + panel.recipes.size + extra
  titles.size == at + extra + 5
    and row.size == at + extra + 5
    and titles[0] == "attribute"
    and panel.attributes.get(finding.column) == row[0]
    and titles[at] == "count"
    and row[at] == decimal_with_commas(finding.count)
    and titles[at + 1] == "p"
    and p_cell(method, finding.count) == row[at + 1]
    and titles[at + 2] == "adj. count"
    and row[at + 2] == decimal_with_commas(finding.adjusted)
    and titles[at + 3] == "adj. p"
    and p_cell(method, finding.adjusted) == row[at + 3]
    and titles[at + extra + 4] == "holds up"
    and row[at + extra + 4] == finding.verdict.name
    and if pair_count is some(count) {
      titles[at + 4] == "overall p" and p_cell(method, finding.adjusted, count) == row[at + 4]
    }
}

// To a proof, this is none if the call would panic.
fn p_cell(method: Method, hits: Int, pair_count: Count = 1) -> Text? {
  p_text(method, hits, pair_count)
}

fn row_of(panel: Panel, method: Method, finding: Finding, pair_count: Count?) -> List<Text> {
  var figures: List<Text> = [
    finding.count.with_commas(),
    p_text(method, finding.count),
    finding.adjusted.with_commas(),
    p_text(method, finding.adjusted),
  ]
  if pair_count is some(count) {
    figures.insert(0, difference(panel, finding.column))
    figures.push(p_text(method, finding.adjusted, count))
  }

  figures.push(finding.verdict.name)
  [panel.attributes[finding.column]] + means(panel, finding.column) + figures
}

// The table, with a blank line above and below it.
fn aligned(rows: [List<Text>]) -> Text {
  // No row is lost or changed on its way to the library, or back.
  claim any unicode.format_table(given, _) returned lines {
    given == rows and result == "\n{lines}\n"
  }

  alignments: List<unicode.Align> = [:left] + List.filled(rows[0].size - 2, unicode.Align.right)
  "\n{unicode.format_table(rows, alignments)}\n"
}

fn p_text(method: Method, hits: Int, pair_count: Count = 1) -> Text {
  // Every estimate is marked, so that it's still labeled when one row is quoted by itself.
  spec p = findings.p_value(method, hits).overall(pair_count)
  claim if method is :sampled(_, _) { result == "~{p.text()}" }
  claim if method is :exact(_) { result == p.text() }

  text = findings.p_value(method, hits).overall(pair_count).text()
  if method is :exact(_) { text } else { "~{text}" }
}

fn conclusion(method: Method, found: [Finding], alpha: Alpha) -> Text {
  holding = found.count(finding => finding.verdict == :yes)
  unclear = found.count(finding => finding.verdict == :unclear)
  level = alpha.text().without_trailing_zeros()
  attributes = found.size.with_noun("attribute", "attributes")
  label = if method is :exact(_) { "" } else { " (estimate)" }
  var text = "Differences that hold up at {level}, allowing for {attributes}: {holding}{label}\n"
  if unclear > 0 {
    text.add("Too close to call: {unclear}. More --samples may settle that.\n")
  }

  text
}

// Each recipe's mean score, to two more places than the attribute's scores have.
fn means(panel: Panel, attribute: Size) -> List<Text> {
  step = last_place(panel, attribute)
  List.filled_by(panel.recipes.size, recipe => {
    mean(total(panel, recipe, attribute), panel.tasters.size, step)
  })
}

// A pair's second mean minus its first. Only the difference is rounded.
fn difference(two: Panel, attribute: Size) -> Text {
  gain = total(two, 1, attribute) - total(two, 0, attribute)
  mean(gain, two.tasters.size, last_place(two, attribute), plus: "+")
}

// What the last decimal place of an attribute's scores is worth, in billionths.
fn last_place(panel: Panel, attribute: Size) -> Int {
  var step = Billionths(1).units
  for taster in 0..panel.tasters.size {
    for recipe in 0..panel.recipes.size {
      while panel.score(taster, recipe, attribute).units % step != 0 { step /= 10 }
    }
  }

  step
}

// The sum of a recipe's scores, in billionths.
fn total(panel: Panel, recipe: Size, attribute: Size) -> i128 {
  var sum: i128 = 0
  for taster in 0..panel.tasters.size { sum += panel.score(taster, recipe, attribute).units }
  sum
}

fn mean(sum: i128, taster_count: Size, step: Int, plus: Str = "") -> Text {
  places = Billionths.places - step.ilog10() + 2
  rounded =
    (sum * 100).div_round(i128(taster_count) * step, :half_up) else panic("there are tasters")
  unit = 10.pow(places)
  sign = if rounded < 0 { "-" } else if rounded > 0 { plus } else { "" }
  "{sign}{rounded.abs() / unit}.{Int(rounded.abs() % unit).zero_pad(places)}"
}
