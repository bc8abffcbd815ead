// Writes the rows of the report's tables as lines of CSV.
part proofs/spreadsheet

import ./method { Method }
import ./value { spelled }

pub fn title_line(titles: [Text], method: Method) -> Text {
  require titles.size >= 1
  claim has_titles(result, titles, method)

  var cells = titles.map(title => spelled(title))
  if method is :sampled(_, _) { cells.push("method") }
  line(cells)
}

// `row` is an attribute, its figures and its verdict. A pair's `recipes` go before it.
pub fn row_line(recipes: [Text], row: [Text], method: Method) -> Text {
  require row.size >= 2
  claim has_row(result, recipes, row, method)

  last = row.size - 1
  var cells = recipes.map(recipe => spelled(recipe))
  cells.push(spelled(row[0]))
  cells.append(row[1..last].map(figure => bare(figure)))
  cells.push(row[last])

  // A bare p-value has lost its ~, and a row may be pasted below another panel's titles.
  if method is :sampled(_, _) { cells.push("estimate") }
  line(cells)
}

fn bare(figure: Str) -> Text {
  claim result.bytes == digits_of(figure)

  var number = ""
  for byte in figure.bytes {
    if byte is '0'..='9' | '.' | '-' { number.push(byte) }
  }

  number
}

fn line(cells: [Text]) -> Text {
  require cells.size >= 1

  // Whatever is in the cells, none is split, joined to the next or changed.
  claim cells_of(result).size == cells.size
  claim every i, cell in cells { cells_of(result)[i] == cell.bytes }

  var text = ""
  for i, cell in cells {
    invariant if i == 0 {
      text == ""
    } else {
      reading = read_csv(text)
      reading.state != :quoted
        and reading.done.size == i - 1
        and reading.cell == cells[i - 1].bytes
        and every j in 0..i - 1 { reading.done[j] == cells[j].bytes }
    }

    if i > 0 { text.push(',') }
    proof reads_back(text, cell)
    text.add(escaped(cell))
  }

  text + "\n"
}

// The csv library would also quote a name that starts with a byte-order mark.
fn escaped(cell: Str) -> Text {
  if cell.has(',') or cell.has('"') { "\"{cell.replace("\"", "\"\"")}\"" } else { cell }
}
