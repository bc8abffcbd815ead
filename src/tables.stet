// What's in each test's table, and in what order. The report and the CSV are both written from it.
import ./analysis { Results }
import ./findings { Finding }
import ./means { Mean }
import ./method { Method }
import ./panel { Panel }
import ./scope { Scope }
import ./value { Value }

// It has a row for each attribute, with the strongest first.
pub data Table { recipes: List<Text>, rows: List<List<Value>> }

type Field =
  | attribute
  | mean(recipe: Size)
  | difference
  | count
  | p
  | adjusted_count
  | adjusted_p
  | overall_p
  | verdict

// The columns, from left to right.
fn fields_of(scope: Scope, recipe_count: Size) -> List<Field> {
  figures: List<Field> = match scope {
    :whole => [:count, :p, :adjusted_count, :adjusted_p, :verdict]
    :pairs(_) => [:difference, :count, :p, :adjusted_count, :adjusted_p, :overall_p, :verdict]
  }

  [Field.attribute] + List.filled_by(recipe_count, recipe => Field.mean(recipe)) + figures
}

// `mean_titles` has a title for each of the table's recipes.
pub fn titles(scope: Scope, mean_titles: [Text]) -> List<Text> {
  claim are_titles(result, scope, mean_titles)

  fields_of(scope, mean_titles.size).map(field => title(field, mean_titles))
}

fn title(field: Field, mean_titles: [Text]) -> Text {
  match field {
    :attribute => "attribute"
    :mean(recipe) => mean_titles[recipe]
    :difference => "difference"
    :count => "count"
    :p => "p"
    :adjusted_count => "adj. count"
    :adjusted_p => "adj. p"
    :overall_p => "overall p"
    :verdict => "holds up"
  }
}

// The table for the test with that number.
pub fn Table.new(panel: Panel, results: Results, number: Size) -> Table {
  claim match results.scope {
    :whole => result.recipes == panel.recipes
    :pairs(all) =>
      result.recipes == [panel.recipes[all[number].first], panel.recipes[all[number].second]]
  }

  // Each attribute's name is beside its own figures, and each figure is below its own title.
  claim result.rows.size == results.found[number].size
  claim every i, finding in results.found[number] {
    shows(result.rows[i], panel.attributes, result.recipes.size, results, finding)
  }

  match results.scope {
    :whole => table_of(panel, results, number)
    :pairs(all) => table_of(panel.only(all[number].first, all[number].second), results, number)
  }
}

// The panel has just the recipes that were tested together.
fn table_of(panel: Panel, results: Results, number: Size) -> Table {
  claim result.recipes == panel.recipes and result.rows.size == results.found[number].size
  claim every i, finding in results.found[number] {
    shows(result.rows[i], panel.attributes, panel.recipes.size, results, finding)
  }

  fields = fields_of(results.scope, panel.recipes.size)
  found = results.found[number]
  var rows = List<List<Value>>()
  for done, next in found {
    invariant rows.size == done
    invariant every i in 0..done {
      shows(rows[i], panel.attributes, panel.recipes.size, results, found[i])
    }

    by_recipe = means.by_recipe(panel, next.column)
    rows.push(fields.map(field => value_of(field, panel, results, next, by_recipe)))
  }

  Table { recipes: panel.recipes, rows }
}

fn value_of(
  field: Field,
  panel: Panel,
  results: Results,
  finding: Finding,
  by_recipe: [Mean],
) -> Value {
  Results { scope, method, .. } = results
  match field {
    :attribute => :name(panel.attributes[finding.column])
    :mean(recipe) => :mean(by_recipe[recipe])
    :difference => :difference(means.difference(panel, finding.column))
    :count => :count(finding.count)
    :p => :p(findings.p_value(method, finding.count))
    :adjusted_count => :count(finding.adjusted)
    :adjusted_p => :p(findings.p_value(method, finding.adjusted))
    :overall_p => :p(findings.p_value(method, finding.adjusted).overall(scope.test_count()))
    :verdict => :verdict(finding.verdict)
  }
}

// This and `shows` give each title and figure its position, without relying on `fields_of`.
pub spec fn are_titles(all: [Text], scope: Scope, mean_titles: [Text]) -> Bool {
  extra = Int(scope is :pairs(_))
  at = 1 + mean_titles.size + extra
  all.size == at + extra + 5
    and all[0] == "attribute"
    and (every i, own in mean_titles { all[1 + i] == own })
    and all[at] == "count"
    and all[at + 1] == "p"
    and all[at + 2] == "adj. count"
    and all[at + 3] == "adj. p"
    and all[at + extra + 4] == "holds up"
    and if scope is :pairs(_) { all[at - 1] == "difference" and all[at + 4] == "overall p" }
}

pub spec fn shows(
  row: [Value],
  attributes: [Text],
  recipe_count: Size,
  results: Results,
  finding: Finding,
) -> Bool {
  extra = Int(results.scope is :pairs(_))
  at = 1 + recipe_count + extra
  row.size == at + extra + 5
    and (row[0] is :name(name) and attributes.get(finding.column) == name)
    and row[at] == :count(finding.count)
    and p_cell(results.method, finding.count, 1) == row[at + 1]
    and row[at + 2] == :count(finding.adjusted)
    and p_cell(results.method, finding.adjusted, 1) == row[at + 3]
    and row[at + extra + 4] == :verdict(finding.verdict)
    and if results.scope is :pairs(all) {
      p_cell(results.method, finding.adjusted, all.size) == row[at + 4]
    }
}

// To a proof, this is none if the call would panic.
fn p_cell(method: Method, hits: Int, times: Size) -> Value? {
  :p(findings.p_value(method, hits).overall(times))
}
