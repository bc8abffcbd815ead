// Writes the results for a person to read, as sentences around aligned tables.
import unicode
import ./analysis { Results }
import ./findings { Finding }
import ./means
import ./method { Method }
import ./pairs { Pair }
import ./panel { Panel }
import ./scope { Scope }
import ./tables { Table }
import ./value { spelled }

pub fn write(panel: Panel, results: Results) -> Text {
  // Nothing holds up until it has allowed for as many tests as the report has.
  proved require results.allow_for_every_test()

  // It has these seven parts, and nothing else.
  claim result
    == heading(panel, results.scope)
      + describe(results.method, results.scope)
      + all_tables(panel, results)
      + conclusion(panel, results)
      + summaries(panel, results)
      + too_close(results)
      + too_few_tasters(panel, results)

  heading(panel, results.scope)
    + describe(results.method, results.scope)
    + all_tables(panel, results)
    + conclusion(panel, results)
    + summaries(panel, results)
    + too_close(results)
    + too_few_tasters(panel, results)
}

fn heading(panel: Panel, scope: Scope) -> Text {
  tasters = panel.tasters.size.with_noun("taster", "tasters")
  "{tasters}, {panel.recipes.size} recipes, {comparisons(panel, scope).join(", ")}\n"
}

// What the verdicts allow for, as in "8 attributes" and "2 pairs".
fn comparisons(panel: Panel, scope: Scope) -> List<Text> {
  attributes = panel.attributes.size.with_noun("attribute", "attributes")
  match scope {
    :whole => [attributes]
    :pairs(all) => [attributes, all.size.with_noun("pair", "pairs")]
  }
}

// How it was counted, with a blank line below.
fn describe(method: Method, scope: Scope) -> Text {
  claim match method {
    :exact(all) => result.starts_with("Exact: all {all.with_commas()} ")
    :sampled(samples, _) => result.starts_with("Estimate: a sample of {samples.with_commas()} ")
  }

  each = if scope is :pairs(_) { " for each pair" } else { "" }
  match method {
    :exact(all) => "Exact: all {all.with_commas()} arrangements were counted{each}.\n\n"
    :sampled(samples, seed) =>
      "Estimate: a sample of {samples.with_commas()} was counted{each} (seed {seed}).\n\n"
  }
}

fn all_tables(panel: Panel, results: Results) -> Text {
  claim if results.scope is :whole { result == aligned(marked_table(panel, results, 0)) }

  match results.scope {
    :whole => aligned(marked_table(panel, results, 0))
    :pairs(all) => List.filled_by(all.size, i => titled_table(panel, results, all[i], i)).join("")
  }
}

fn titled_table(panel: Panel, results: Results, pair: Pair, number: Size) -> Text {
  line(title(panel, pair)) + aligned(marked_table(panel, results, number))
}

fn title(panel: Panel, pair: Pair) -> Text {
  "{panel.recipes[pair.second]} against {panel.recipes[pair.first]}"
}

fn line(text: Str) -> Text { spelled(text) + "\n" }

// One test's table, as the report writes its cells.
fn marked_table(panel: Panel, results: Results, number: Size) -> List<List<Text>> {
  spec made = Table.new(panel, results, number)
  claim result.size == made.rows.size + 1
    and result[0] == tables.titles(results.scope, made.recipes)
  claim every i, row in made.rows {
    result[i + 1].size == row.size
      and every at, each in row { result[i + 1][at] == each.marked(results.method) }
  }

  // Each row is freed once it's been written, so that a large table isn't held twice.
  Table { recipes, rows } = Table.new(panel, results, number)
  var written: List<List<Text>> = [tables.titles(results.scope, recipes)]
  for row in take rows { written.push(row.map(each => each.marked(results.method))) }
  written
}

// The table, with a blank line below it.
fn aligned(rows: [List<Text>]) -> Text {
  // No row is lost or changed on its way to the library, or back.
  claim any unicode.format_table(given, _) returned lines {
    given == rows and result == "{lines}\n"
  }

  alignments: List<unicode.Align> = [:left] + List.filled(rows[0].size - 2, unicode.Align.right)
  unicode.format_table(rows, alignments) + "\n"
}

fn conclusion(panel: Panel, results: Results) -> Text {
  level = results.alpha.text().without_trailing_zeros()
  allowance = comparisons(panel, results.scope).join(" and ")
  label = if results.method is :exact(_) { "" } else { " (estimate)" }
  "Differences that hold up at {level}, allowing for {allowance}: {results.count(:yes)}{label}\n"
}

fn summaries(panel: Panel, results: Results) -> Text {
  claim if results.scope is :whole { result == "" }

  match results.scope {
    :whole => ""
    :pairs(all) => List.filled_by(all.size, i => summary(panel, all[i], results.found[i])).join("")
  }
}

// The differences that hold up for one pair, if it has any.
fn summary(panel: Panel, pair: Pair, found: [Finding]) -> Text {
  // The recipe that's called higher or lower is the one that starts the line.
  claim before change(scored, own, _) { identical(scored, panel) and own == pair }
  claim before line(text) {
    text.starts_with("{panel.recipes[pair.second]} against {panel.recipes[pair.first]}: ")
  }

  holding = found.filter(finding => finding.verdict == :yes)
  if holding.is_empty() { return "" }
  changes = holding.map(finding => change(panel, pair, finding.column))
  line("{title(panel, pair)}: {changes.join(", ")}")
}

// How the second recipe differs from the first, as in "sour higher".
fn change(panel: Panel, pair: Pair, attribute: Size) -> Text {
  // Every taster scored both recipes, so the one with the higher total has the higher mean.
  spec name = panel.attributes[attribute]
  spec first = means.exact_total(panel, pair.first, attribute)
  spec second = means.exact_total(panel, pair.second, attribute)
  claim (result == "{name} higher" and second > first)
    or (result == "{name} lower" and second < first)

  gain = means.total(panel, pair.second, attribute) - means.total(panel, pair.first, attribute)
  if gain == 0 {
    panic("equal means have a p-value of 1, so they never hold up")
  }

  direction = if gain > 0 { "higher" } else { "lower" }
  "{panel.attributes[attribute]} {direction}"
}

fn too_close(results: Results) -> Text {
  unclear = results.count(:unclear)
  if unclear > 0 {
    "Too close to call: {unclear}. More --samples may settle that.\n"
  } else {
    ""
  }
}

fn too_few_tasters(panel: Panel, results: Results) -> Text {
  spec recipes = results.scope.recipe_count(panel)
  spec tests = results.scope.test_count()
  claim (result != "")
    == (results.method is :exact(_)
      and findings.is_too_few(panel.tasters.size, recipes, results.alpha, tests))

  Results { scope, method, alpha, .. } = results
  if method is not :exact(_) { return "" }
  fewest = findings.fewest_tasters(scope.recipe_count(panel), alpha, scope.test_count())
  if panel.tasters.size < fewest {
    "No difference could hold up with fewer than {fewest} tasters.\n"
  } else {
    ""
  }
}
