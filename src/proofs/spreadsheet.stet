part of spreadsheet

// Does the line have just these titles, and one more for an estimate's label?
spec fn has_titles(text: [u8], titles: [Text], method: Method) -> Bool {
  cells = cells_of(text)
  cells.size == titles.size + Int(method is :sampled(_, _))
    and every i, title in titles { spelling(title) == cells[i] }
}

// To a proof, this is none if the call would panic.
fn spelling(name: Str) -> List<u8>? { spelled(name).into_bytes() }

// Does every line have as many cells as the line of titles?
spec fn is_rectangular(lines: [Text]) -> Bool {
  every each in lines { cells_of(each).size == cells_of(lines[0]).size }
}

// The cells that a spreadsheet reads from one line, whose last byte is its LF.
spec fn cells_of(text: [u8]) -> List<List<u8>> {
  reading = read_csv(text[..max(text.size - 1, 0)])
  if text.last() == '\n' and reading.state != :quoted { reading.done + [reading.cell] } else { [] }
}

type State = plain | quoted | after_quote
spec data Reading { done: List<List<u8>>, cell: List<u8>, state: State }

spec fn read_csv(text: [u8]) -> Reading {
  byte = text.last() else return Reading { done: [], cell: [], state: :plain }
  Reading { done, cell, state } = read_csv(text[..text.size - 1])
  if byte == '"' {
    match state {
      :plain => Reading { done, cell, state: :quoted }
      :quoted => Reading { done, cell, state: :after_quote }
      :after_quote => Reading { done, cell: cell + [byte], state: :quoted }
    }
  } else if byte == ',' and state != :quoted {
    Reading { done: done + [cell], cell: [], state: :plain }
  } else {
    Reading { done, cell: cell + [byte], state }
  }
}

// Does reading `more` after `text` just add `content` to the current cell?
spec fn adds(text: [u8], more: [u8], content: [u8]) -> Bool {
  read_csv(text + more).done == read_csv(text).done
    and read_csv(text + more).cell == read_csv(text).cell + content
}

proof fn reads_unchanged(text: [u8], more: [u8]) {
  require not more.has('"'), read_csv(text).state == :quoted or not more.has(',')
  claim adds(text, more, more) and read_csv(text + more).state == read_csv(text).state

  if more.size > 0 { reads_unchanged(text, more[..more.size - 1]) }
}

proof fn reads_doubled(text: [u8], cell: [u8]) {
  require read_csv(text).state == :quoted
  decreases cell.size
  claim adds(text, cell.replace("\"", "\"\""), cell)
  claim read_csv(text + cell.replace("\"", "\"\"")).state == :quoted

  if cell.find_bytes("\"") is some(at) {
    reads_unchanged(text, cell[..at])
    reads_doubled(text + cell[..at] + ['"'] + ['"'], cell[at + 1..])
  }
}

proof fn reads_back(text: [u8], cell: Str) {
  require read_csv(text).state == :plain
  claim adds(text, escaped(cell), cell) and read_csv(text + escaped(cell).bytes).state != :quoted

  if cell.has(',') or cell.has('"') {
    reads_doubled(text + ['"'], cell)
  } else {
    reads_unchanged(text, cell)
  }
}
