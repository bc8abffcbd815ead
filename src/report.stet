// Lays out the results, with the strongest attribute first.
import unicode
import ./analysis { Results }
import ./findings { Finding }
import ./means
import ./method { Count, Method }
import ./pairs { Pair }
import ./panel { Panel }
import ./scope { Scope }
import ./spreadsheet

// The whole report, or just its table for a spreadsheet.
pub type Format = text | csv

pub fn report(panel: Panel, results: Results, format: Format) -> Text {
  // Nothing holds up until it has allowed for as many tests as the report has.
  proved require results.allow_for_every_test()

  // As text, it has these seven parts, and nothing else.
  claim if format == :text {
    result
      == heading(panel, results.scope)
        + describe(results.method, results.scope)
        + tables(panel, results)
        + conclusion(panel, results)
        + summaries(panel, results)
        + too_close(results)
        + too_few_tasters(panel, results)
  }

  claim if format == :csv { result == all_csv_lines(panel, results).join("") }

  if format == :csv { return all_csv_lines(panel, results).join("") }

  heading(panel, results.scope)
    + describe(results.method, results.scope)
    + tables(panel, results)
    + conclusion(panel, results)
    + summaries(panel, results)
    + too_close(results)
    + too_few_tasters(panel, results)
}

fn all_csv_lines(panel: Panel, results: Results) -> List<Text> {
  match results.scope {
    :whole => csv_lines(panel, results.method, results.found[0])
    :pairs(all) => pairs_csv_lines(panel, results, all)
  }
}

fn csv_lines(panel: Panel, method: Method, found: [Finding]) -> List<Text> {
  // Each line is that row of the report's table.
  spec shown = table_of(panel, method, found, :whole)
  claim result.size == shown.size and spreadsheet.has_titles(result[0], shown[0], method)
  claim every i in 1..shown.size { spreadsheet.has_row(result[i], [], shown[i], method) }
  claim is_rectangular(result)

  rows = table_of(panel, method, found, :whole)
  [spreadsheet.title_line(rows[0], method)]
    + rows[1..].map(row => spreadsheet.row_line([], row, method))
}

// Does every line have as many cells as the line of titles?
spec fn is_rectangular(lines: [Text]) -> Bool {
  every each in lines {
    spreadsheet.cells_of(each).size == spreadsheet.cells_of(lines[0]).size
  }
}

const pairs_csv_titles: List<Text> = [
  "first recipe", "second recipe", "attribute", "first mean", "second mean", "difference", "count",
  "p", "adj. count", "adj. p", "overall p", "holds up",
]

// All the pairs share one table.
fn pairs_csv_lines(panel: Panel, results: Results, all: [Pair]) -> List<Text> {
  claim result.size >= 1 and spreadsheet.has_titles(result[0], pairs_csv_titles, results.method)
  claim result[1..] == range_list(0, all.size)
    .flat_map(i => pair_lines(panel, results.method, all[i], results.found[i], results.scope))
  claim is_rectangular(result)

  [spreadsheet.title_line(pairs_csv_titles, results.method)]
    + List
      .filled_by(all.size, i => i)
      .flat_map(i => pair_lines(panel, results.method, all[i], results.found[i], results.scope))
}

fn pair_lines(
  panel: Panel,
  method: Method,
  pair: Pair,
  found: [Finding],
  scope: Scope,
) -> List<Text> {
  require scope is :pairs(_)

  // Each line is that row of the pair's table, after the pair's own recipes.
  spec first = pair.first
  spec second = pair.second
  spec shown = table_of(panel.only(first, second), method, found, scope)
  claim result.size == found.size
  claim every i, each in result {
    spreadsheet.has_row(each, [panel.recipes[first], panel.recipes[second]], shown[i + 1], method)
  }

  claim every each in result {
    spreadsheet.cells_of(each).size == pairs_csv_titles.size + Int(method is :sampled(_, _))
  }

  two = panel.only(pair.first, pair.second)
  rows = table_of(two, method, found, scope)
  rows[1..].map(row => spreadsheet.row_line(two.recipes, row, method))
}

fn heading(panel: Panel, scope: Scope) -> Text {
  tasters = panel.tasters.size.with_noun("taster", "tasters")
  "{tasters}, {panel.recipes.size} recipes, {comparisons(panel, scope).join(", ")}\n"
}

// What the verdicts allow for, as in "8 attributes" and "2 pairs".
fn comparisons(panel: Panel, scope: Scope) -> List<Text> {
  attributes = panel.attributes.size.with_noun("attribute", "attributes")
  match scope {
    :whole => [attributes]
    :pairs(all) => [attributes, all.size.with_noun("pair", "pairs")]
  }
}

// How it was counted, with a blank line below.
fn describe(method: Method, scope: Scope) -> Text {
  claim match method {
    :exact(all) => result.starts_with("Exact: all {all.with_commas()} ")
    :sampled(samples, _) => result.starts_with("Estimate: a sample of {samples.with_commas()} ")
  }

  each = if scope is :pairs(_) { " for each pair" } else { "" }
  match method {
    :exact(all) => "Exact: all {all.with_commas()} arrangements were counted{each}.\n\n"
    :sampled(samples, seed) =>
      "Estimate: a sample of {samples.with_commas()} was counted{each} (seed {seed}).\n\n"
  }
}

fn tables(panel: Panel, results: Results) -> Text {
  claim if results.scope is :whole {
    result == aligned(table_of(panel, results.method, results.found[0], :whole))
  }

  match results.scope {
    :whole => aligned(table_of(panel, results.method, results.found[0], :whole))
    :pairs(all) => List
      .filled_by(all.size, i => {
        two = panel.only(all[i].first, all[i].second)
        line(title(panel, all[i]))
          + aligned(table_of(two, results.method, results.found[i], results.scope))
      })
      .join("")
  }
}

fn title(panel: Panel, pair: Pair) -> Text {
  "{panel.recipes[pair.second]} against {panel.recipes[pair.first]}"
}

// Ends a line that has names in it. As a table of one cell, its control characters are replaced
// just as they are in the real tables.
fn line(text: Str) -> Text { unicode.format_table([[text]], []) }

// For a pair, the panel has just its recipes, and its table has two more columns.
fn table_of(panel: Panel, method: Method, found: [Finding], scope: Scope) -> List<List<Text>> {
  // Each attribute's name is beside its own figures, and each figure is below its own title.
  claim result.size == found.size + 1
  claim every i, finding in found {
    shows(result[0], result[i + 1], panel, method, finding, scope)
  }

  figures: List<Text> = if scope is :whole {
    ["count", "p", "adj. count", "adj. p", "holds up"]
  } else {
    ["difference", "count", "p", "adj. count", "adj. p", "overall p", "holds up"]
  }

  var rows: List<List<Text>> = [["attribute"] + panel.recipes + figures]
  spec titles = rows[0]
  for done, next in found {
    invariant rows.size == done + 1 and rows[0] == titles
    invariant every i in 0..done { shows(titles, rows[i + 1], panel, method, found[i], scope) }

    rows.push(row_of(panel, method, next, scope))
  }

  rows
}

spec fn shows(
  titles: [Text],
  row: [Text],
  panel: Panel,
  method: Method,
  finding: Finding,
  scope: Scope,
) -> Bool {
  extra = Int(scope is :pairs(_))
  at = 1 + panel.recipes.size + extra
  titles.size == at + extra + 5
    and row.size == at + extra + 5
    and titles[0] == "attribute"
    and panel.attributes.get(finding.column) == row[0]
    and titles[at] == "count"
    and row[at] == decimal_with_commas(finding.count)
    and titles[at + 1] == "p"
    and p_cell(method, finding.count) == row[at + 1]
    and titles[at + 2] == "adj. count"
    and row[at + 2] == decimal_with_commas(finding.adjusted)
    and titles[at + 3] == "adj. p"
    and p_cell(method, finding.adjusted) == row[at + 3]
    and titles[at + extra + 4] == "holds up"
    and row[at + extra + 4] == finding.verdict.name
    and if scope is :pairs(all) {
      titles[at + 4] == "overall p" and p_cell(method, finding.adjusted, all.size) == row[at + 4]
    }
}

// To a proof, this is none if the call would panic.
fn p_cell(method: Method, hits: Int, test_count: Size = 1) -> Text? {
  p_text(method, hits, test_count)
}

fn row_of(panel: Panel, method: Method, finding: Finding, scope: Scope) -> List<Text> {
  var figures: List<Text> = [
    finding.count.with_commas(),
    p_text(method, finding.count),
    finding.adjusted.with_commas(),
    p_text(method, finding.adjusted),
  ]
  if scope is :pairs(all) {
    figures.insert(0, means.difference(panel, finding.column).with_sign())
    figures.push(p_text(method, finding.adjusted, all.size))
  }

  figures.push(finding.verdict.name)
  [panel.attributes[finding.column]]
    + means.by_recipe(panel, finding.column).map(mean => mean.text())
    + figures
}

// The table, with a blank line below it.
fn aligned(rows: [List<Text>]) -> Text {
  // No row is lost or changed on its way to the library, or back.
  claim any unicode.format_table(given, _) returned lines {
    given == rows and result == "{lines}\n"
  }

  alignments: List<unicode.Align> = [:left] + List.filled(rows[0].size - 2, unicode.Align.right)
  "{unicode.format_table(rows, alignments)}\n"
}

fn p_text(method: Method, hits: Int, test_count: Size = 1) -> Text {
  // Every estimate is marked, so that it's still labeled when one row is quoted by itself.
  spec p = findings.p_value(method, hits).overall(test_count)
  claim if method is :sampled(_, _) { result == "~{p.text()}" }
  claim if method is :exact(_) { result == p.text() }

  text = findings.p_value(method, hits).overall(test_count).text()
  if method is :exact(_) { text } else { "~{text}" }
}

fn conclusion(panel: Panel, results: Results) -> Text {
  level = results.alpha.text().without_trailing_zeros()
  allowance = comparisons(panel, results.scope).join(" and ")
  label = if results.method is :exact(_) { "" } else { " (estimate)" }
  "Differences that hold up at {level}, allowing for {allowance}: {results.count(:yes)}{label}\n"
}

fn summaries(panel: Panel, results: Results) -> Text {
  claim if results.scope is :whole { result == "" }

  match results.scope {
    :whole => ""
    :pairs(all) => List.filled_by(all.size, i => summary(panel, all[i], results.found[i])).join("")
  }
}

// The differences that hold up for one pair, if it has any.
fn summary(panel: Panel, pair: Pair, found: [Finding]) -> Text {
  // The recipe that's called higher or lower is the one that starts the line.
  claim before change(scored, own, _) { identical(scored, panel) and own == pair }
  claim before line(text) {
    text.starts_with("{panel.recipes[pair.second]} against {panel.recipes[pair.first]}: ")
  }

  holding = found.filter(finding => finding.verdict == :yes)
  if holding.is_empty() { return "" }
  changes = holding.map(finding => change(panel, pair, finding.column))
  line("{title(panel, pair)}: {changes.join(", ")}")
}

// How the second recipe differs from the first, as in "sour higher".
fn change(panel: Panel, pair: Pair, attribute: Size) -> Text {
  // Every taster scored both recipes, so the one with the higher total has the higher mean.
  spec name = panel.attributes[attribute]
  spec first = means.exact_total(panel, pair.first, attribute)
  spec second = means.exact_total(panel, pair.second, attribute)
  claim (result == "{name} higher" and second > first)
    or (result == "{name} lower" and second < first)

  gain = means.total(panel, pair.second, attribute) - means.total(panel, pair.first, attribute)
  if gain == 0 {
    panic("equal means have a p-value of 1, so they never hold up")
  }

  direction = if gain > 0 { "higher" } else { "lower" }
  "{panel.attributes[attribute]} {direction}"
}

fn too_close(results: Results) -> Text {
  unclear = results.count(:unclear)
  if unclear > 0 {
    "Too close to call: {unclear}. More --samples may settle that.\n"
  } else {
    ""
  }
}

fn too_few_tasters(panel: Panel, results: Results) -> Text {
  spec recipes = results.scope.recipe_count(panel)
  spec tests = results.scope.test_count()
  claim (result != "")
    == (results.method is :exact(_)
      and findings.is_too_few(panel.tasters.size, recipes, results.alpha, tests))

  Results { scope, method, alpha, .. } = results
  if method is not :exact(_) { return "" }
  fewest = findings.fewest_tasters(scope.recipe_count(panel), alpha, scope.test_count())
  if panel.tasters.size < fewest {
    "No difference could hold up with fewer than {fewest} tasters.\n"
  } else {
    ""
  }
}
