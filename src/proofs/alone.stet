part of alone

spec fn squares_in(totals: [Int]) -> Int {
  claim result >= 0

  totals.sum(total => total * total)
}

spec fn products(column: [Int], row: [Int], count: Int) -> Int {
  require row.size == column.size, 0 <= count <= row.size
  decreases count

  if count == 0 {
    0
  } else {
    products(column, row, count - 1) + column[count - 1] * (row[count - 1] - row[0])
  }
}

proof fn square_expands(column: [Int], row: [Int], cell: [Int], count: Int) {
  require row.size == column.size, cell.size == row.size, row.size >= 1, 0 <= count <= row.size
  require every i, total in cell { total == column[i] + row[i] }
  decreases count
  claim squares_in(cell[..count])
    == squares_in(column[..count])
      + squares_in(row[..count])
      + 2 * products(column, row, count)
      + 2 * column[..count].sum() * row[0]

  if count > 0 {
    square_expands(column, row, cell, count - 1)
    prove column[..count].sum() == column[..count - 1].sum() + column[count - 1]
  }
}
