// Numbers the arrangements, so that any one can be reached directly, and the next is one swap away.
//
// The numbering is a reflected Gray code in a mixed radix. Each taster has a digit for each sheet
// but the first, which says how many of the earlier sheets it has moved in front of. From one
// number to the next only one digit changes, and only by one, so two neighboring sheets of one
// taster trade places. Within a taster, that's the Steinhaus-Johnson-Trotter order.
import ./numbering { factorial }
import ./order { Order }

// Returns how many arrangements there are, or none if that doesn't fit in an Int.
pub fn count(taster_count: Size, recipe_count: Size) -> Int? {
  claim if result is some(all) { all == numbering.total(taster_count, recipe_count) }

  var orders = 1
  for sheet in 0..recipe_count {
    invariant orders == factorial(sheet)

    orders = try orders.checked_mul(sheet + 1)
  }

  orders.checked_pow(taster_count)
}

// The same, for some of the tasters of a panel whose arrangements all have numbers.
pub fn count_of_few(taster_count: Size, recipe_count: Size) -> Int {
  claim result == numbering.total(taster_count, recipe_count)

  count(taster_count, recipe_count) else panic("all of the tasters' arrangements have numbers")
}

// Returns the most tasters, out of `taster_count`, who have no more than `limit` arrangements.
pub fn tasters_within(limit: Int, taster_count: Size, recipe_count: Size) -> Size {
  for tasters in 0..taster_count {
    if count_of_few(tasters + 1, recipe_count) > limit { return tasters }
  }

  taster_count
}

// A digit's value runs from 0 up to `sheet` and back down.
data Digit { taster: Size, sheet: Size, value: Size, is_rising: Bool }

pub type Arrangement {
  pub readonly orders: List<Order>,  // by taster
  digits: List<Digit>,               // the fastest first
}

// The taster's sheets for `recipe` and `recipe + 1` have traded places.
pub data Swap { taster: Size, recipe: Size }

// Number 0 has the real labels. The first tasters change fastest.
pub fn Arrangement.at(taster_count: Size, recipe_count: Size, number: Int) -> Arrangement {
  require number >= 0

  var digits = List<Digit>(), rest = number
  for taster in 0..taster_count {
    for sheet in reverse 1..recipe_count {
      steps = rest % (sheet + 1)
      rest /= sheet + 1
      is_rising = rest % 2 == 0
      value = if is_rising { steps } else { sheet - steps }
      digits.push(Digit { taster, sheet, value, is_rising })
    }
  }

  if rest != 0 { panic("there's no arrangement with that number") }

  var orders = List.filled(taster_count, Order.new(recipe_count))
  for digit in reverse digits {
    for moved in 0..digit.value {
      orders[digit.taster].swap(digit.sheet - moved - 1, digit.sheet - moved)
    }
  }

  Arrangement { orders, digits }
}

// Moves to the next number. It mustn't be called on the last.
pub fn Arrangement.advance(edit self) -> Swap {
  // Nothing moves but the two sheets that it reports, so totals only need those two updated.
  claim every taster in 0..@orders.size {
    taster == result.taster or @orders[taster] == (old @orders)[taster]
  }

  claim is_swap((old @orders)[result.taster].sheets, @orders[result.taster].sheets, result.recipe)

  for edit digit in @digits {
    if digit.value == if digit.is_rising { digit.sheet } else { 0 } {
      digit.is_rising = not digit.is_rising
      continue
    }

    edit order = @orders[digit.taster]
    position = order.sheets.find(digit.sheet) else panic("an order has every sheet")
    recipe = if digit.is_rising { position - 1 } else { position }
    order.swap(recipe, recipe + 1)
    digit.value += if digit.is_rising { 1 } else { -1 }
    return Swap { taster: digit.taster, recipe }
  }

  panic("the last arrangement has no next")
}

spec fn is_swap(before: [Size], after: [Size], at: Int) -> Bool {
  at + 1 < before.size and after.size == before.size and every i in 0..before.size {
    after[i] == before[if i == at { at + 1 } else if i == at + 1 { at } else { i }]
  }
}
