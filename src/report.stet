// Lays out the results, with the strongest attribute first.
import unicode
import ./findings { Alpha, Finding }
import ./means
import ./method { Count, Method }
import ./numbering
import ./pairs { Comparison, Pair }
import ./panel { Panel }
import ./spreadsheet
import ./study { Study }
import ./tally { Tally }

// The whole report, or just its table for a spreadsheet.
pub type Format = text | csv

pub fn report(
  panel: Panel,
  study: Study,
  method: Method,
  tally: Tally,
  alpha: Alpha,
  format: Format,
) -> Text {
  // What was visited is just what the p-values are out of, which for an exact answer is everything.
  proved require tally.covers(0, method.size())
  proved require if method is :exact(all) {
    all == numbering.total(panel.tasters.size, panel.recipes.size)
  }

  // As text, it has these six parts, and nothing else.
  spec found = findings.list(study, method, tally, alpha)
  claim if format == :text {
    result
      == heading(panel)
        + describe(method, method.size())
        + aligned(table_of(panel, method, found))
        + conclusion(panel, method, found, alpha)
        + too_close(found)
        + too_few_tasters(panel.tasters.size, panel.recipes.size, method, alpha)
  }

  claim if format == :csv { result == csv_lines(panel, method, found).join("") }

  all = findings.list(study, method, tally, alpha)
  if format == :csv { return csv_lines(panel, method, all).join("") }

  heading(panel)
    + describe(method, tally.visited)
    + aligned(table_of(panel, method, all))
    + conclusion(panel, method, all, alpha)
    + too_close(all)
    + too_few_tasters(panel.tasters.size, panel.recipes.size, method, alpha)
}

pub fn pairs_report(
  panel: Panel,
  method: Method,
  compared: [Comparison],
  alpha: Alpha,
  format: Format,
) -> Text {
  // Nothing holds up until it has allowed for as many pairs as the report has.
  proved require every each in compared {
    pairs.allows_for(each.found, method, alpha, compared.size)
  }

  // As text, its second line says whether it's an estimate.
  claim if format == :text {
    result.starts_with(
      heading(panel, compared.size) + describe(method, method.size(), compared.size)
    )
  }

  claim if format == :csv { result == pairs_csv_lines(panel, method, compared).join("") }

  if format == :csv { return pairs_csv_lines(panel, method, compared).join("") }

  visited = match method {
    :exact(count) | :sampled(count, _) => count
  }

  pair_count: Count = compared.size
  all = compared.flat_map(each => copy each.found)
  heading(panel, pair_count)
    + describe(method, visited, pair_count)
    + compared.map(each => titled_table(panel, method, each, pair_count)).join("")
    + conclusion(panel, method, all, alpha, pair_count)
    + compared.map(each => summary(panel, each.pair, each.found)).join("")
    + too_close(all)
    + too_few_tasters(panel.tasters.size, 2, method, alpha, pair_count)
}

fn csv_lines(panel: Panel, method: Method, found: [Finding]) -> List<Text> {
  // Each line is that row of the report's table.
  spec shown = table_of(panel, method, found)
  claim result.size == shown.size and spreadsheet.has_titles(result[0], shown[0], method)
  claim every i in 1..shown.size { spreadsheet.has_row(result[i], [], shown[i], method) }
  claim is_rectangular(result)

  rows = table_of(panel, method, found)
  [spreadsheet.title_line(rows[0], method)]
    + rows[1..].map(row => spreadsheet.row_line([], row, method))
}

// Does every line have as many cells as the line of titles?
spec fn is_rectangular(lines: [Text]) -> Bool {
  every each in lines {
    spreadsheet.cells_of(each).size == spreadsheet.cells_of(lines[0]).size
  }
}

const pairs_csv_titles: List<Text> = [
  "first recipe", "second recipe", "attribute", "first mean", "second mean", "difference", "count",
  "p", "adj. count", "adj. p", "overall p", "holds up",
]

// All the pairs share one table.
fn pairs_csv_lines(panel: Panel, method: Method, compared: [Comparison]) -> List<Text> {
  claim result.size >= 1 and spreadsheet.has_titles(result[0], pairs_csv_titles, method)
  claim result[1..]
    == compared.flat_map(each => comparison_lines(panel, method, each, compared.size))
  claim is_rectangular(result)

  [spreadsheet.title_line(pairs_csv_titles, method)]
    + compared.flat_map(each => comparison_lines(panel, method, each, compared.size))
}

fn comparison_lines(
  panel: Panel,
  method: Method,
  comparison: Comparison,
  pair_count: Count,
) -> List<Text> {
  // Each line is that row of the pair's table, after the pair's own recipes.
  spec first = comparison.pair.first
  spec second = comparison.pair.second
  spec shown = table_of(panel.only(first, second), method, comparison.found, pair_count)
  claim result.size == comparison.found.size
  claim every i, each in result {
    spreadsheet.has_row(each, [panel.recipes[first], panel.recipes[second]], shown[i + 1], method)
  }

  claim every each in result {
    spreadsheet.cells_of(each).size == pairs_csv_titles.size + Int(method is :sampled(_, _))
  }

  Comparison { pair, found } = comparison
  two = panel.only(pair.first, pair.second)
  rows = table_of(two, method, found, pair_count)
  rows[1..].map(row => spreadsheet.row_line(two.recipes, row, method))
}

fn heading(panel: Panel, pair_count: Count? = none) -> Text {
  tasters = panel.tasters.size.with_noun("taster", "tasters")
  attributes = panel.attributes.size.with_noun("attribute", "attributes")
  and_pairs = if pair_count is some(count) { ", {count.with_noun("pair", "pairs")}" } else { "" }
  "{tasters}, {panel.recipes.size} recipes, {attributes}{and_pairs}\n"
}

// How it was counted, with a blank line below.
fn describe(method: Method, visited: Int, pair_count: Count? = none) -> Text {
  claim match method {
    :exact(_) => result.starts_with("Exact: all {visited.with_commas()} ")
    :sampled(_, _) => result.starts_with("Estimate: a sample of {visited.with_commas()} ")
  }

  count = visited.with_commas()
  scope = if pair_count is none { "" } else { " for each pair" }
  match method {
    :exact(_) => "Exact: all {count} arrangements were counted{scope}.\n\n"
    :sampled(_, seed) => "Estimate: a sample of {count} was counted{scope} (seed {seed}).\n\n"
  }
}

fn titled_table(panel: Panel, method: Method, comparison: Comparison, pair_count: Count) -> Text {
  Comparison { pair, found } = comparison
  two = panel.only(pair.first, pair.second)
  line(title(panel, pair)) + aligned(table_of(two, method, found, pair_count))
}

fn title(panel: Panel, pair: Pair) -> Text {
  "{panel.recipes[pair.second]} against {panel.recipes[pair.first]}"
}

// Ends a line that has names in it. As a table of one cell, its control characters are replaced
// just as they are in the real tables.
fn line(text: Str) -> Text { unicode.format_table([[text]], []) }

// With a `pair_count`, the panel is one of that many pairs, and its table has two more columns.
fn table_of(
  panel: Panel,
  method: Method,
  found: [Finding],
  pair_count: Count? = none,
) -> List<List<Text>> {
  // Each attribute's name is beside its own figures, and each figure is below its own title.
  claim result.size == found.size + 1
  claim every i, finding in found {
    shows(result[0], result[i + 1], panel, method, finding, pair_count)
  }

  figures: List<Text> = if pair_count is none {
    ["count", "p", "adj. count", "adj. p", "holds up"]
  } else {
    ["difference", "count", "p", "adj. count", "adj. p", "overall p", "holds up"]
  }

  var rows: List<List<Text>> = [["attribute"] + panel.recipes + figures]
  spec titles = rows[0]
  for done, next in found {
    invariant rows.size == done + 1 and rows[0] == titles
    invariant every i in 0..done {
      shows(titles, rows[i + 1], panel, method, found[i], pair_count)
    }

    rows.push(row_of(panel, method, next, pair_count))
  }

  rows
}

spec fn shows(
  titles: [Text],
  row: [Text],
  panel: Panel,
  method: Method,
  finding: Finding,
  pair_count: Count?,
) -> Bool {
  extra = Int(pair_count is not none)
  at = 1 + panel.recipes.size + extra
  titles.size == at + extra + 5
    and row.size == at + extra + 5
    and titles[0] == "attribute"
    and panel.attributes.get(finding.column) == row[0]
    and titles[at] == "count"
    and row[at] == decimal_with_commas(finding.count)
    and titles[at + 1] == "p"
    and p_cell(method, finding.count) == row[at + 1]
    and titles[at + 2] == "adj. count"
    and row[at + 2] == decimal_with_commas(finding.adjusted)
    and titles[at + 3] == "adj. p"
    and p_cell(method, finding.adjusted) == row[at + 3]
    and titles[at + extra + 4] == "holds up"
    and row[at + extra + 4] == finding.verdict.name
    and if pair_count is some(count) {
      titles[at + 4] == "overall p" and p_cell(method, finding.adjusted, count) == row[at + 4]
    }
}

// To a proof, this is none if the call would panic.
fn p_cell(method: Method, hits: Int, pair_count: Count = 1) -> Text? {
  p_text(method, hits, pair_count)
}

fn row_of(panel: Panel, method: Method, finding: Finding, pair_count: Count?) -> List<Text> {
  var figures: List<Text> = [
    finding.count.with_commas(),
    p_text(method, finding.count),
    finding.adjusted.with_commas(),
    p_text(method, finding.adjusted),
  ]
  if pair_count is some(count) {
    figures.insert(0, means.difference(panel, finding.column).with_sign())
    figures.push(p_text(method, finding.adjusted, count))
  }

  figures.push(finding.verdict.name)
  [panel.attributes[finding.column]]
    + means.by_recipe(panel, finding.column).map(mean => mean.text())
    + figures
}

// The table, with a blank line below it.
fn aligned(rows: [List<Text>]) -> Text {
  // No row is lost or changed on its way to the library, or back.
  claim any unicode.format_table(given, _) returned lines {
    given == rows and result == "{lines}\n"
  }

  alignments: List<unicode.Align> = [:left] + List.filled(rows[0].size - 2, unicode.Align.right)
  "{unicode.format_table(rows, alignments)}\n"
}

fn p_text(method: Method, hits: Int, pair_count: Count = 1) -> Text {
  // Every estimate is marked, so that it's still labeled when one row is quoted by itself.
  spec p = findings.p_value(method, hits).overall(pair_count)
  claim if method is :sampled(_, _) { result == "~{p.text()}" }
  claim if method is :exact(_) { result == p.text() }

  text = findings.p_value(method, hits).overall(pair_count).text()
  if method is :exact(_) { text } else { "~{text}" }
}

fn conclusion(
  panel: Panel,
  method: Method,
  found: [Finding],
  alpha: Alpha,
  pair_count: Count? = none,
) -> Text {
  holding = found.count(finding => finding.verdict == :yes)
  level = alpha.text().without_trailing_zeros()
  var allowance = panel.attributes.size.with_noun("attribute", "attributes")
  if pair_count is some(count) { allowance.add(" and {count.with_noun("pair", "pairs")}") }
  label = if method is :exact(_) { "" } else { " (estimate)" }
  "Differences that hold up at {level}, allowing for {allowance}: {holding}{label}\n"
}

// The differences that hold up for one pair, if it has any.
fn summary(panel: Panel, pair: Pair, found: [Finding]) -> Text {
  // The recipe that's called higher or lower is the one that starts the line.
  claim before change(scored, own, _) { identical(scored, panel) and own == pair }
  claim before line(text) {
    text.starts_with("{panel.recipes[pair.second]} against {panel.recipes[pair.first]}: ")
  }

  holding = found.filter(finding => finding.verdict == :yes)
  if holding.is_empty() { return "" }
  changes = holding.map(finding => change(panel, pair, finding.column))
  line("{title(panel, pair)}: {changes.join(", ")}")
}

// How the second recipe differs from the first, as in "sour higher".
fn change(panel: Panel, pair: Pair, attribute: Size) -> Text {
  // Every taster scored both recipes, so the one with the higher total has the higher mean.
  spec name = panel.attributes[attribute]
  spec first = means.exact_total(panel, pair.first, attribute)
  spec second = means.exact_total(panel, pair.second, attribute)
  claim (result == "{name} higher" and second > first)
    or (result == "{name} lower" and second < first)

  gain = means.total(panel, pair.second, attribute) - means.total(panel, pair.first, attribute)
  if gain == 0 {
    panic("equal means have a p-value of 1, so they never hold up")
  }

  direction = if gain > 0 { "higher" } else { "lower" }
  "{panel.attributes[attribute]} {direction}"
}

fn too_close(found: [Finding]) -> Text {
  unclear = found.count(finding => finding.verdict == :unclear)
  if unclear > 0 {
    "Too close to call: {unclear}. More --samples may settle that.\n"
  } else {
    ""
  }
}

// `recipe_count` is how many recipes are tested together.
fn too_few_tasters(
  taster_count: Count,
  recipe_count: Size,
  method: Method,
  alpha: Alpha,
  pair_count: Count = 1,
) -> Text {
  claim (result != "")
    == (method is :exact(_) and findings.is_too_few(taster_count, recipe_count, alpha, pair_count))

  if method is not :exact(_) { return "" }
  fewest = findings.fewest_tasters(recipe_count, alpha, pair_count)
  if taster_count < fewest {
    "No difference could hold up with fewer than {fewest} tasters.\n"
  } else {
    ""
  }
}
