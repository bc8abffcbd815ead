// Lays out the results, with the strongest attribute first.
import unicode
import ./analysis { Results }
import ./findings { Finding }
import ./means
import ./method { Method }
import ./pairs { Pair }
import ./panel { Panel }
import ./scope { Scope }
import ./spreadsheet
import ./tables { Table }
import ./value { spelled }

// The whole report, or just its table for a spreadsheet.
pub type Format = text | csv

pub fn report(panel: Panel, results: Results, format: Format) -> Text {
  // Nothing holds up until it has allowed for as many tests as the report has.
  proved require results.allow_for_every_test()

  // As text, it has these seven parts, and nothing else.
  claim if format == :text {
    result
      == heading(panel, results.scope)
        + describe(results.method, results.scope)
        + all_tables(panel, results)
        + conclusion(panel, results)
        + summaries(panel, results)
        + too_close(results)
        + too_few_tasters(panel, results)
  }

  claim if format == :csv { result == all_csv_lines(panel, results).join("") }

  if format == :csv { return all_csv_lines(panel, results).join("") }

  heading(panel, results.scope)
    + describe(results.method, results.scope)
    + all_tables(panel, results)
    + conclusion(panel, results)
    + summaries(panel, results)
    + too_close(results)
    + too_few_tasters(panel, results)
}

fn all_csv_lines(panel: Panel, results: Results) -> List<Text> {
  match results.scope {
    :whole => csv_lines(panel, results.method, results)
    :pairs(all) => pairs_csv_lines(panel, results, all)
  }
}

fn csv_lines(panel: Panel, method: Method, results: Results) -> List<Text> {
  // Each line is that row of the report's table.
  spec shown = cells_of(panel, results, 0)
  claim result.size == shown.size and spreadsheet.has_titles(result[0], shown[0], method)
  claim every i in 1..shown.size { spreadsheet.has_row(result[i], [], shown[i], method) }
  claim is_rectangular(result)

  rows = cells_of(panel, results, 0)
  [spreadsheet.title_line(rows[0], method)]
    + rows[1..].map(row => spreadsheet.row_line([], row, method))
}

// Does every line have as many cells as the line of titles?
spec fn is_rectangular(lines: [Text]) -> Bool {
  every each in lines {
    spreadsheet.cells_of(each).size == spreadsheet.cells_of(lines[0]).size
  }
}

fn pairs_csv_titles(scope: Scope) -> List<Text> {
  ["first recipe", "second recipe"] + tables.titles(scope, ["first mean", "second mean"])
}

// All the pairs share one table.
fn pairs_csv_lines(panel: Panel, results: Results, all: [Pair]) -> List<Text> {
  claim result.size >= 1
    and spreadsheet.has_titles(result[0], pairs_csv_titles(results.scope), results.method)
  claim result[1..] == range_list(0, all.size).flat_map(i => pair_lines(panel, results, all[i], i))
  claim is_rectangular(result)

  [spreadsheet.title_line(pairs_csv_titles(results.scope), results.method)]
    + List.filled_by(all.size, i => i).flat_map(i => pair_lines(panel, results, all[i], i))
}

fn pair_lines(panel: Panel, results: Results, pair: Pair, number: Size) -> List<Text> {
  require results.scope is :pairs(_)

  // Each line is that row of the pair's table, after the pair's own recipes.
  spec shown = cells_of(panel, results, number)
  claim result.size == results.found[number].size
  claim every i, each in result {
    spreadsheet.has_row(
      each,
      [panel.recipes[pair.first], panel.recipes[pair.second]],
      shown[i + 1],
      results.method,
    )
  }

  claim every each in result {
    spreadsheet.cells_of(each).size
      == pairs_csv_titles(results.scope).size + Int(results.method is :sampled(_, _))
  }

  recipes: List<Text> = [panel.recipes[pair.first], panel.recipes[pair.second]]
  rows = cells_of(panel, results, number)
  rows[1..].map(row => spreadsheet.row_line(recipes, row, results.method))
}

fn heading(panel: Panel, scope: Scope) -> Text {
  tasters = panel.tasters.size.with_noun("taster", "tasters")
  "{tasters}, {panel.recipes.size} recipes, {comparisons(panel, scope).join(", ")}\n"
}

// What the verdicts allow for, as in "8 attributes" and "2 pairs".
fn comparisons(panel: Panel, scope: Scope) -> List<Text> {
  attributes = panel.attributes.size.with_noun("attribute", "attributes")
  match scope {
    :whole => [attributes]
    :pairs(all) => [attributes, all.size.with_noun("pair", "pairs")]
  }
}

// How it was counted, with a blank line below.
fn describe(method: Method, scope: Scope) -> Text {
  claim match method {
    :exact(all) => result.starts_with("Exact: all {all.with_commas()} ")
    :sampled(samples, _) => result.starts_with("Estimate: a sample of {samples.with_commas()} ")
  }

  each = if scope is :pairs(_) { " for each pair" } else { "" }
  match method {
    :exact(all) => "Exact: all {all.with_commas()} arrangements were counted{each}.\n\n"
    :sampled(samples, seed) =>
      "Estimate: a sample of {samples.with_commas()} was counted{each} (seed {seed}).\n\n"
  }
}

fn all_tables(panel: Panel, results: Results) -> Text {
  claim if results.scope is :whole { result == aligned(cells_of(panel, results, 0)) }

  match results.scope {
    :whole => aligned(cells_of(panel, results, 0))
    :pairs(all) => List
      .filled_by(all.size, i => {
        line(title(panel, all[i])) + aligned(cells_of(panel, results, i))
      })
      .join("")
  }
}

fn title(panel: Panel, pair: Pair) -> Text {
  "{panel.recipes[pair.second]} against {panel.recipes[pair.first]}"
}

fn line(text: Str) -> Text { spelled(text) + "\n" }

// One test's table, as the report writes its cells.
fn cells_of(panel: Panel, results: Results, number: Size) -> List<List<Text>> {
  spec made = Table.new(panel, results, number)
  claim result.size == made.rows.size + 1
    and result[0] == tables.titles(results.scope, made.recipes)
  claim every i, row in made.rows {
    result[i + 1].size == row.size
      and every at, each in row { result[i + 1][at] == each.marked(results.method) }
  }

  Table { recipes, rows } = Table.new(panel, results, number)
  [tables.titles(results.scope, recipes)]
    + rows.map(row => row.map(each => each.marked(results.method)))
}

// The table, with a blank line below it.
fn aligned(rows: [List<Text>]) -> Text {
  // No row is lost or changed on its way to the library, or back.
  claim any unicode.format_table(given, _) returned lines {
    given == rows and result == "{lines}\n"
  }

  alignments: List<unicode.Align> = [:left] + List.filled(rows[0].size - 2, unicode.Align.right)
  "{unicode.format_table(rows, alignments)}\n"
}

fn conclusion(panel: Panel, results: Results) -> Text {
  level = results.alpha.text().without_trailing_zeros()
  allowance = comparisons(panel, results.scope).join(" and ")
  label = if results.method is :exact(_) { "" } else { " (estimate)" }
  "Differences that hold up at {level}, allowing for {allowance}: {results.count(:yes)}{label}\n"
}

fn summaries(panel: Panel, results: Results) -> Text {
  claim if results.scope is :whole { result == "" }

  match results.scope {
    :whole => ""
    :pairs(all) => List.filled_by(all.size, i => summary(panel, all[i], results.found[i])).join("")
  }
}

// The differences that hold up for one pair, if it has any.
fn summary(panel: Panel, pair: Pair, found: [Finding]) -> Text {
  // The recipe that's called higher or lower is the one that starts the line.
  claim before change(scored, own, _) { identical(scored, panel) and own == pair }
  claim before line(text) {
    text.starts_with("{panel.recipes[pair.second]} against {panel.recipes[pair.first]}: ")
  }

  holding = found.filter(finding => finding.verdict == :yes)
  if holding.is_empty() { return "" }
  changes = holding.map(finding => change(panel, pair, finding.column))
  line("{title(panel, pair)}: {changes.join(", ")}")
}

// How the second recipe differs from the first, as in "sour higher".
fn change(panel: Panel, pair: Pair, attribute: Size) -> Text {
  // Every taster scored both recipes, so the one with the higher total has the higher mean.
  spec name = panel.attributes[attribute]
  spec first = means.exact_total(panel, pair.first, attribute)
  spec second = means.exact_total(panel, pair.second, attribute)
  claim (result == "{name} higher" and second > first)
    or (result == "{name} lower" and second < first)

  gain = means.total(panel, pair.second, attribute) - means.total(panel, pair.first, attribute)
  if gain == 0 {
    panic("equal means have a p-value of 1, so they never hold up")
  }

  direction = if gain > 0 { "higher" } else { "lower" }
  "{panel.attributes[attribute]} {direction}"
}

fn too_close(results: Results) -> Text {
  unclear = results.count(:unclear)
  if unclear > 0 {
    "Too close to call: {unclear}. More --samples may settle that.\n"
  } else {
    ""
  }
}

fn too_few_tasters(panel: Panel, results: Results) -> Text {
  spec recipes = results.scope.recipe_count(panel)
  spec tests = results.scope.test_count()
  claim (result != "")
    == (results.method is :exact(_)
      and findings.is_too_few(panel.tasters.size, recipes, results.alpha, tests))

  Results { scope, method, alpha, .. } = results
  if method is not :exact(_) { return "" }
  fewest = findings.fewest_tasters(scope.recipe_count(panel), alpha, scope.test_count())
  if panel.tasters.size < fewest {
    "No difference could hold up with fewer than {fewest} tasters.\n"
  } else {
    ""
  }
}
