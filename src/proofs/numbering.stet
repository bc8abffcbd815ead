part of numbering

pub proof fn divides_twice(n: Int, a: Int, b: Int) {
  require n >= 0, a >= 1, b >= 1
  claim n / a / b == n / (a * b)
  claim n % (a * b) == n / a % b * a + n % a
}

pub proof fn has_digits(n: Int, high: Int, size: Int, low: Int) {
  require high >= 0, 0 <= low < size, n == high * size + low
  claim n / size == high and n % size == low
}

// Each taster leaves the rest of a number to the next.
pub proof fn next_taster(number: Int, taster: Int, recipes: Int) {
  require number >= 0, taster >= 0
  claim number / total(taster + 1, recipes) == number / total(taster, recipes) / factorial(recipes)

  divides_twice(number, total(taster, recipes), factorial(recipes))
}

proof fn change_is_permutation(number: Int, size: Int) {
  require number >= 0, size >= 0
  decreases size
  claim is_permutation(plain_change(number, size), range_list(0, size))

  if size > 0 { change_is_permutation(number / size, size - 1) }
}

proof fn same_order(size: Int, a: Int, b: Int) {
  require size >= 0, a >= 0, b >= 0
  require a / factorial(size) == b / factorial(size), plain_change(a, size) == plain_change(b, size)
  decreases size
  claim a == b

  if size > 0 {
    at = size - 1 - reflected(a, size)
    prove plain_change(a, size)[at] == size - 1

    // The last sheet's place gives away the fastest digit.
    prove reflected(a, size) == reflected(b, size)
    divides_twice(a, size, factorial(size - 1))
    divides_twice(b, size, factorial(size - 1))
    same_order(size - 1, a / size, b / size)
  }
}

proof fn same_arrangement(tasters: Int, recipes: Int, a: Int, b: Int) {
  require tasters >= 0, recipes >= 0, a >= 0, b >= 0
  require a / total(tasters, recipes) == b / total(tasters, recipes)
  require every t in 0..tasters { sheets_at(a, t, recipes) == sheets_at(b, t, recipes) }
  decreases tasters
  claim a == b

  if tasters > 0 {
    last = tasters - 1
    next_taster(a, last, recipes)
    next_taster(b, last, recipes)
    same_order(recipes, a / total(last, recipes), b / total(last, recipes))
    same_arrangement(last, recipes, a, b)
  }
}

spec fn is_order(sheets: [Int], size: Int) -> Bool {
  sheets.size == size and every sheet in 0..size { sheets.has(sheet) }
}

// Undoes `plain_change`. The slower digits make `above`.
spec fn order_number(sheets: [Int], above: Int) -> Int {
  require above >= 0
  decreases sheets.size
  claim result >= 0

  size = sheets.size
  at = sheets.find_where(sheet => sheet == size - 1) else return above
  rest = order_number(sheets.without(at), above)
  rest * size + if rest % 2 == 0 { size - 1 - at } else { at }
}

proof fn order_number_is_right(sheets: [Int], size: Int, above: Int) {
  require above >= 0, is_order(sheets, size)
  decreases size
  claim order_number(sheets, above) / factorial(size) == above
  claim plain_change(order_number(sheets, above), size) == sheets

  if size > 0 {
    prove sheets.has(size - 1)
    at = sheets.find_where(sheet => sheet == size - 1) else 0
    earlier = sheets.without(at)
    order_number_is_right(earlier, size - 1, above)
    (number, rest) = (order_number(sheets, above), order_number(earlier, above))
    has_digits(number, rest, size, if rest % 2 == 0 { size - 1 - at } else { at })
    divides_twice(number, size, factorial(size - 1))
  }
}

pub spec fn arrangement_number(orders: [List<Int>], above: Int) -> Int {
  require above >= 0
  decreases orders.size
  claim result >= 0

  last = orders.last() else return above
  arrangement_number(orders[..orders.size - 1], order_number(last, above))
}

proof fn arrangement_number_is_right(orders: [List<Int>], recipes: Int, above: Int) {
  require above >= 0, recipes >= 0, every sheets in orders { is_order(sheets, recipes) }
  decreases orders.size

  spec number = arrangement_number(orders, above)
  claim number / total(orders.size, recipes) == above
  claim every t in 0..orders.size { sheets_at(number, t, recipes) == orders[t] }

  if orders.size > 0 {
    last = orders.size - 1
    order_number_is_right(orders[last], recipes, above)
    arrangement_number_is_right(orders[..last], recipes, order_number(orders[last], above))
    next_taster(number, last, recipes)
  }
}

pub proof fn total_splits(first: Int, rest: Int, recipes: Int) {
  claim if first >= 0 and rest >= 0 {
    total(first + rest, recipes) == total(rest, recipes) * total(first, recipes)
  }
}

// Reflecting a number as a whole reflects each of its digits.
proof fn reflects_digits(n: Int, a: Int, b: Int) {
  require n >= 0, a >= 1, b >= 1
  claim reflected(n, a * b) / a == reflected(n / a, b)
  claim reflected(reflected(n, a * b), a) == reflected(n, a)

  divides_twice(n, a, b)
  (high, middle) = (n / a / b, n / a % b)
  if high % 2 == 1 { prove n / a == 2 * (high / 2 * b) + b + middle }
}

proof fn reflects_order(n: Int, size: Int, above: Int) {
  require n >= 0, size >= 0, above >= 1
  decreases size
  claim plain_change(reflected(n, factorial(size) * above), size) == plain_change(n, size)

  if size > 0 {
    reflects_digits(n, size, factorial(size - 1) * above)
    reflects_order(n / size, size - 1, above)
  }
}

pub proof fn total_is_at_least(few: Int, tasters: Int, recipes: Int) {
  require 0 <= few <= recipes
  decreases recipes
  claim factorial(few) <= factorial(recipes)
  claim if tasters >= 1 { factorial(recipes) <= total(tasters, recipes) }

  if few < recipes { total_is_at_least(few, tasters, recipes - 1) }
}
