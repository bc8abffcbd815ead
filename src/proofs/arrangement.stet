part of arrangement

// What's left of a taster's number for their first `sheets` sheets, out of `size`.
spec fn left_for(number: Int, sheets: Int, size: Int) -> Int {
  require number >= 0, sheets >= 0
  decreases size - sheets
  claim result >= 0

  if sheets >= size { number } else { left_for(number, sheets + 1, size) / (sheets + 1) }
}

spec fn is_digit(digit: Digit, left: Int, sheet: Int) -> Bool {
  require left >= 0, sheet >= 0

  digit.value == reflected(left, sheet + 1) and digit.is_rising == (left / (sheet + 1) % 2 == 0)
}

spec fn are_digits(digits: [Digit], number: Int, size: Int) -> Bool {
  require number >= 0

  digits.size == size
    and every s in 0..size { is_digit(digits[s], left_for(number, s + 1, size), s) }
}

// The sheet that moves next. It's negated if it moves back, and 0 if none does.
spec fn mover(number: Int, size: Int) -> Int {
  require number >= 0, size >= 0
  decreases size
  claim result == 0 or -size < result < size

  if size == 0 { return 0 }
  if number % size == size - 1 { return mover(number / size, size - 1) }
  if number / size % 2 == 0 { size - 1 } else { 1 - size }
}

proof fn adding_one(number: Int, size: Int) {
  require number >= 0, size >= 1
  claim if number % size == size - 1 {
    (number + 1) / size == number / size + 1 and (number + 1) % size == 0
  } else {
    (number + 1) / size == number / size and (number + 1) % size == number % size + 1
  }
}

proof fn left_for_none(number: Int, sheets: Int, size: Int) {
  require number >= 0, 0 <= sheets <= size
  decreases sheets
  claim left_for(number, 0, size) == left_for(number, sheets, size) / factorial(sheets)

  if sheets > 0 { left_for_none(number, sheets - 1, size) }
}

proof fn slower_digits_stay(a: Int, b: Int, sheets: Int, size: Int) {
  require a >= 0, b >= 0, 0 <= sheets <= size
  require left_for(a, sheets, size) == left_for(b, sheets, size)
  decreases sheets
  claim every s in 0..sheets { left_for(a, s + 1, size) == left_for(b, s + 1, size) }

  if sheets > 0 { slower_digits_stay(a, b, sheets - 1, size) }
}

proof fn is_inserted(number: Int, size: Int) {
  require number >= 0, size >= 1

  spec at = size - 1 - reflected(number, size)
  spec earlier = plain_change(number / size, size - 1)
  claim every i in 0..size {
    plain_change(number, size)[i]
      == if i < at { earlier[i] } else if i == at { size - 1 } else { earlier[i - 1] }
  }
}

// The later sheets are all at one end or the other, so none comes between the two that trade.
proof fn next_change(number: Int, size: Int) {
  require number >= 0, size >= 0
  decreases size

  spec moving = mover(number, size)
  spec (before, after) = (plain_change(number, size), plain_change(number + 1, size))
  claim (number + 1) / factorial(size) == number / factorial(size) + Int(moving == 0)
  claim if moving == 0 { after == before }
  claim every at in 0..size {
    if moving != 0 and before[at] == max(moving, -moving) {
      is_swap(before, after, at - Int(moving > 0))
    }
  }

  if size > 0 {
    adding_one(number, size)
    is_inserted(number, size)
    is_inserted(number + 1, size)
    numbering.divides_twice(number, size, factorial(size - 1))
    numbering.divides_twice(number + 1, size, factorial(size - 1))
    if number % size == size - 1 {
      prove reflected(number + 1, size) == reflected(number, size)
      prove reflected(number, size) == 0 or reflected(number, size) == size - 1
      next_change(number / size, size - 1)
    }
  }
}

proof fn slower_tasters_stay(number: Int, taster: Int, size: Int, tasters: Int) {
  require number >= 0, size >= 0, 0 <= taster < tasters
  require (number + 1) / numbering.total(taster + 1, size)
    == number / numbering.total(taster + 1, size)
  decreases tasters - taster
  claim every t in taster + 1..tasters {
    (number + 1) / numbering.total(t, size) == number / numbering.total(t, size)
  }

  if taster + 1 < tasters {
    numbering.next_taster(number, taster + 1, size)
    numbering.next_taster(number + 1, taster + 1, size)
    slower_tasters_stay(number, taster + 1, size, tasters)
  }
}
