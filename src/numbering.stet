// Says which arrangement each number stands for. It's only for claims, and none of it is compiled.
part proofs/numbering

// How many orders one taster's sheets have.
pub spec fn factorial(n: Int) -> Int {
  claim result >= 1

  if n <= 0 { 1 } else { n * factorial(n - 1) }
}

// How many arrangements there are.
pub spec fn total(tasters: Int, recipes: Int) -> Int {
  claim result >= 1

  factorial(recipes).power(tasters)
}

// As the number rises, this runs from 0 up to `size - 1`, back down, and so on.
pub spec fn reflected(number: Int, size: Int) -> Int {
  require number >= 0, size >= 1
  claim 0 <= result < size

  if number / size % 2 == 0 { number % size } else { size - 1 - number % size }
}

// One taster's order. The last sheet has moved in front of some of the earlier ones.
pub spec fn plain_change(number: Int, size: Int) -> [Int] {
  require number >= 0, size >= 0
  decreases size
  claim result.size == size
  claim every sheet in result { 0 <= sheet < size }

  if size == 0 { return [] }
  earlier = plain_change(number / size, size - 1)
  at = size - 1 - reflected(number, size)
  earlier[..at] + [size - 1] + earlier[at..]
}

// Which of a taster's sheets each recipe gets, in the arrangement with this number.
pub spec fn sheets_at(number: Int, taster: Int, recipes: Int) -> [Int] {
  require number >= 0, recipes >= 0
  claim result.size == recipes
  claim every sheet in result { 0 <= sheet < recipes }

  plain_change(number / total(taster, recipes), recipes)
}

pub proof fn zero_has_the_real_labels(taster: Int, recipes: Int) {
  require recipes >= 0
  claim sheets_at(0, taster, recipes) == range_list(0, recipes)

  if recipes > 0 { zero_has_the_real_labels(taster, recipes - 1) }
}

pub proof fn each_sheet_is_used_once(number: Int, taster: Int, recipes: Int) {
  require number >= 0, recipes >= 0
  claim is_permutation(sheets_at(number, taster, recipes), range_list(0, recipes))

  change_is_permutation(number / total(taster, recipes), recipes)
}

// No arrangement has two numbers.
pub proof fn none_is_repeated(tasters: Int, recipes: Int, a: Int, b: Int) {
  require tasters >= 0, recipes >= 0
  require 0 <= a < total(tasters, recipes), 0 <= b < total(tasters, recipes)
  require every t in 0..tasters { sheets_at(a, t, recipes) == sheets_at(b, t, recipes) }
  claim a == b

  same_arrangement(tasters, recipes, a, b)
}

// However each taster's sheets are put in order, that arrangement has a number.
pub proof fn none_is_missed(orders: [List<Int>], recipes: Int) {
  require recipes >= 0
  require every sheets in orders { is_permutation(sheets, range_list(0, recipes)) }

  spec number = arrangement_number(orders, 0)
  claim 0 <= number < total(orders.size, recipes)
  claim every t in 0..orders.size { sheets_at(number, t, recipes) == orders[t] }

  arrangement_number_is_right(orders, recipes, 0)
}

// An arrangement is made of one of the first `few` tasters' own, and one of the others'.
pub proof fn splits(number: Int, few: Int, taster: Int, recipes: Int) {
  require number >= 0, few >= 0, taster >= 0, recipes >= 0
  claim sheets_at(number, taster, recipes)
    == if taster < few {
      sheets_at(reflected(number, total(few, recipes)), taster, recipes)
    } else {
      sheets_at(number / total(few, recipes), taster - few, recipes)
    }

  if taster < few {
    total_splits(taster, few - taster, recipes)
    reflects_digits(number, total(taster, recipes), total(few - taster, recipes))
    prove total(few - taster, recipes) == factorial(recipes) * total(few - taster - 1, recipes)
    reflects_order(number / total(taster, recipes), recipes, total(few - taster - 1, recipes))
  } else {
    total_splits(few, taster - few, recipes)
  }
}
