// Writes the results as one table of CSV.
part proofs/spreadsheet

import ./analysis { Results }
import ./method { Method }
import ./panel { Panel }
import ./scope { Scope }
import ./tables { Table }
import ./value { Value, spelled }

pub fn write(panel: Panel, results: Results) -> Text {
  // Nothing holds up until it has allowed for as many tests as the table has.
  proved require results.allow_for_every_test()
  claim result == all_lines(panel, results).join("")

  all_lines(panel, results).join("")
}

// All the tests share one line of titles.
fn all_lines(panel: Panel, results: Results) -> List<Text> {
  claim result.size >= 1 and has_titles(result[0], titles_of(panel, results.scope), results.method)
  claim result[1..]
    == range_list(0, results.found.size).flat_map(number => table_lines(panel, results, number))
  claim is_rectangular(result)

  numbers = List.filled_by(results.found.size, number => number)
  prove numbers == range_list(0, results.found.size)
  [title_line(titles_of(panel, results.scope), results.method)]
    + numbers.flat_map(number => table_lines(panel, results, number))
}

fn titles_of(panel: Panel, scope: Scope) -> List<Text> {
  claim if scope is :whole {
    tables.are_titles(result, scope, panel.recipes)
  } else {
    result.size == 12
  }

  match scope {
    :whole => tables.titles(scope, panel.recipes)
    :pairs(_) =>
      ["first recipe", "second recipe"] + tables.titles(scope, ["first mean", "second mean"])
  }
}

fn table_lines(panel: Panel, results: Results, number: Size) -> List<Text> {
  // Each line is that row of the test's table, after a pair's own recipes.
  spec made = Table.new(panel, results, number)
  claim result.size == made.rows.size
  claim every i, each in result {
    each == row_line(
      if results.scope is :pairs(_) { made.recipes } else { [] },
      made.rows[i],
      results.method,
    )
  }

  claim every each in result {
    cells_of(each).size
      == titles_of(panel, results.scope).size + Int(results.method is :sampled(_, _))
  }

  Table { recipes, rows } = Table.new(panel, results, number)
  pair: List<Text> = if results.scope is :pairs(_) { recipes } else { [] }
  rows.map(row => row_line(pair, row, results.method))
}

fn title_line(titles: [Text], method: Method) -> Text {
  require titles.size >= 1
  claim has_titles(result, titles, method)

  var cells = titles.map(title => spelled(title))
  if method is :sampled(_, _) { cells.push("method") }
  line(cells)
}

// A pair's `recipes` go before the row.
fn row_line(recipes: [Text], row: [Value], method: Method) -> Text {
  require row.size >= 1

  // A spreadsheet reads back just those recipes and that row, and a label if it's an estimate.
  spec end = recipes.size + row.size
  claim cells_of(result).size == end + Int(method is :sampled(_, _))
  claim every i, recipe in recipes { cells_of(result)[i] == spelled(recipe).bytes }
  claim every i, each in row { cells_of(result)[recipes.size + i] == each.bare().bytes }
  claim if method is :sampled(_, _) { cells_of(result)[end] == "estimate".bytes }

  var cells = recipes.map(recipe => spelled(recipe)) + row.map(each => each.bare())

  // A bare p-value has no ~, and a row may be pasted below another panel's titles.
  if method is :sampled(_, _) { cells.push("estimate") }
  line(cells)
}

fn line(cells: [Text]) -> Text {
  require cells.size >= 1

  // Whatever is in the cells, none is split, joined to the next or changed.
  claim cells_of(result).size == cells.size
  claim every i, cell in cells { cells_of(result)[i] == cell.bytes }

  var text = ""
  for i, cell in cells {
    invariant if i == 0 {
      text == ""
    } else {
      reading = read_csv(text)
      reading.state != :quoted
        and reading.done.size == i - 1
        and reading.cell == cells[i - 1].bytes
        and every j in 0..i - 1 { reading.done[j] == cells[j].bytes }
    }

    if i > 0 { text.push(',') }
    proof reads_back(text, cell)
    text.add(escaped(cell))
  }

  text + "\n"
}

// The csv library would also quote a name that starts with a byte-order mark.
fn escaped(cell: Str) -> Text {
  if cell.has(',') or cell.has('"') { "\"{cell.replace("\"", "\"\"")}\"" } else { cell }
}
