// Lays out the results, with the strongest attribute first.
import unicode
import ./findings { Alpha, Finding }
import ./method { Method }
import ./numbering
import ./panel { Billionths, Panel }
import ./study { Study }
import ./tally { Tally }

pub fn report(panel: Panel, study: Study, method: Method, tally: Tally, alpha: Alpha) -> Text {
  // What was visited is just what the p-values are out of, which for an exact answer is everything.
  proved require tally.covers(0, method.size())
  proved require if method is :exact(all) {
    all == numbering.total(panel.tasters.size, panel.recipes.size)
  }

  // It has these four parts, and nothing else.
  spec found = findings.list(study, method, tally, alpha)
  claim result
    == heading(study)
      + describe(method, method.size())
      + aligned(table_of(panel, method, found))
      + conclusion(method, found, alpha)

  all = findings.list(study, method, tally, alpha)
  heading(study)
    + describe(method, tally.visited)
    + aligned(table_of(panel, method, all))
    + conclusion(method, all, alpha)
}

fn heading(study: Study) -> Text {
  tasters = study.taster_count.with_noun("taster", "tasters")
  attributes = study.attributes.size.with_noun("attribute", "attributes")
  "{tasters}, {study.recipe_count} recipes, {attributes}\n"
}

fn describe(method: Method, visited: Int) -> Text {
  claim match method {
    :exact(_) => result.starts_with("Exact: all {visited.with_commas()} ")
    :sampled(_, _) => result.starts_with("Estimate: a sample of {visited.with_commas()} ")
  }

  count = visited.with_commas()
  match method {
    :exact(_) => "Exact: all {count} arrangements were counted.\n"
    :sampled(_, seed) => "Estimate: a sample of {count} was counted (seed {seed}).\n"
  }
}

fn table_of(panel: Panel, method: Method, found: [Finding]) -> List<List<Text>> {
  // Each attribute's name is beside its own figures, and each figure is below its own title.
  claim result.size == found.size + 1
  claim every i, finding in found { shows(result[0], result[i + 1], panel, method, finding) }

  var rows: List<List<Text>> = [
    ["attribute"] + panel.recipes + ["count", "p", "adj. count", "adj. p", "holds up"],
  ]
  spec titles = rows[0]
  for done, next in found {
    invariant rows.size == done + 1 and rows[0] == titles
    invariant every i in 0..done { shows(titles, rows[i + 1], panel, method, found[i]) }

    rows.push(row_of(panel, method, next))
  }

  rows
}

spec fn shows(titles: [Text], row: [Text], panel: Panel, method: Method, finding: Finding) -> Bool {
  at = 1 + panel.recipes.size
  titles.size == at + 5
    and row.size == at + 5
    and titles[0] == "attribute"
    and panel.attributes.get(finding.column) == row[0]
    and titles[at] == "count"
    and row[at] == decimal_with_commas(finding.count)
    and titles[at + 1] == "p"
    and p_cell(method, finding.count) == row[at + 1]
    and titles[at + 2] == "adj. count"
    and row[at + 2] == decimal_with_commas(finding.adjusted)
    and titles[at + 3] == "adj. p"
    and p_cell(method, finding.adjusted) == row[at + 3]
    and titles[at + 4] == "holds up"
    and row[at + 4] == finding.verdict.name
}

// To a proof, this is none if the call would panic.
fn p_cell(method: Method, hits: Int) -> Text? { p_text(method, hits) }

fn row_of(panel: Panel, method: Method, finding: Finding) -> List<Text> {
  figures: List<Text> = [
    finding.count.with_commas(),
    p_text(method, finding.count),
    finding.adjusted.with_commas(),
    p_text(method, finding.adjusted),
    finding.verdict.name,
  ]
  [panel.attributes[finding.column]] + means(panel, finding.column) + figures
}

// The table, with a blank line above and below it.
fn aligned(rows: [List<Text>]) -> Text {
  // No row is lost or changed on its way to the library, or back.
  claim any unicode.format_table(given, _) returned lines {
    given == rows and result == "\n{lines}\n"
  }

  alignments: List<unicode.Align> = [:left] + List.filled(rows[0].size - 2, unicode.Align.right)
  "\n{unicode.format_table(rows, alignments)}\n"
}

fn p_text(method: Method, hits: Int) -> Text {
  // Every estimate is marked, so that it's still labeled when one row is quoted by itself.
  claim if method is :sampled(_, _) { result == "~{findings.p_value(method, hits).text()}" }
  claim if method is :exact(_) { result == findings.p_value(method, hits).text() }

  text = findings.p_value(method, hits).text()
  if method is :exact(_) { text } else { "~{text}" }
}

fn conclusion(method: Method, found: [Finding], alpha: Alpha) -> Text {
  holding = found.count(finding => finding.verdict == :yes)
  unclear = found.count(finding => finding.verdict == :unclear)
  level = alpha.text().without_trailing_zeros()
  attributes = found.size.with_noun("attribute", "attributes")
  label = if method is :exact(_) { "" } else { " (estimate)" }
  var text = "Differences that hold up at {level}, allowing for {attributes}: {holding}{label}\n"
  if unclear > 0 {
    text.add("Too close to call: {unclear}. More --samples may settle that.\n")
  }

  text
}

// Each recipe's mean score, to two more places than the attribute's scores have.
fn means(panel: Panel, attribute: Size) -> List<Text> {
  var step = Billionths(1).units
  for taster in 0..panel.tasters.size {
    for recipe in 0..panel.recipes.size {
      while panel.score(taster, recipe, attribute).units % step != 0 { step /= 10 }
    }
  }

  List.filled_by(panel.recipes.size, recipe => mean(panel, recipe, attribute, step))
}

// `step` is what the scores' last decimal place is worth, in billionths.
fn mean(panel: Panel, recipe: Size, attribute: Size, step: Int) -> Text {
  var sum: i128 = 0
  for taster in 0..panel.tasters.size { sum += panel.score(taster, recipe, attribute).units }

  places = Billionths.places - step.ilog10() + 2
  rounded =
    (sum * 100).div_round(i128(panel.tasters.size) * step, :half_up) else panic("there are tasters")
  unit = 10.pow(places)
  sign = if rounded < 0 { "-" } else { "" }
  "{sign}{rounded.abs() / unit}.{Int(rounded.abs() % unit).zero_pad(places)}"
}
