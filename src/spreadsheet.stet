// Writes the rows of the report's tables as lines of CSV.
import unicode
import ./method { Method }

pub fn title_line(titles: [Text], method: Method) -> Text {
  var cells = titles.map(title => spelled(title))
  if method is :sampled(_, _) { cells.push("method") }
  line(cells)
}

// `row` is an attribute, its figures and its verdict. A pair's `recipes` go before it.
pub fn row_line(recipes: [Text], row: [Text], method: Method) -> Text {
  require row.size >= 2

  last = row.size - 1
  var cells = recipes.map(recipe => spelled(recipe))
  cells.push(spelled(row[0]))
  cells.append(row[1..last].map(figure => bare(figure)))
  cells.push(row[last])

  // A bare p-value has lost its ~, and a row may be pasted below another panel's titles.
  if method is :sampled(_, _) { cells.push("estimate") }
  line(cells)
}

// As a table of one cell, a name's control characters are replaced just as they are in the report.
fn spelled(name: Str) -> Text { unicode.format_table([[name]], []).trim_suffix("\n") }

fn bare(figure: Str) -> Text {
  var number = ""
  for byte in figure.bytes {
    if byte is '0'..='9' | '.' | '-' { number.push(byte) }
  }

  number
}

fn line(cells: [Text]) -> Text {
  var text = ""
  for i, cell in cells {
    if i > 0 { text.push(',') }
    text.add(escaped(cell))
  }

  text + "\n"
}

// The csv library would also quote a name that starts with a byte-order mark.
fn escaped(cell: Str) -> Text {
  if cell.has(',') or cell.has('"') { "\"{cell.replace("\"", "\"\"")}\"" } else { cell }
}
