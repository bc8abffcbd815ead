// Numbers the arrangements, so that any one can be reached directly, and the next is one swap away.
//
// The numbering is a reflected Gray code in a mixed radix. Each taster has a digit for each sheet
// but the first, which says how many of the earlier sheets it has moved in front of. From one
// number to the next only one digit changes, and only by one, so two neighboring sheets of one
// taster trade places. Within a taster, that's the Steinhaus-Johnson-Trotter order.
part proofs/arrangement

import ./numbering { factorial, plain_change, reflected, sheets_at }
import ./order { Order }

// Returns how many arrangements there are, or none if that doesn't fit in an Int.
pub fn count(taster_count: Size, recipe_count: Size) -> Int? {
  claim if result is some(all) { all == numbering.total(taster_count, recipe_count) }
  claim if result is none and taster_count >= 1 {
    numbering.total(taster_count, recipe_count) > Int.max_value()
  }

  var orders = 1
  for sheet in 0..recipe_count {
    invariant orders == factorial(sheet)

    proof numbering.total_is_at_least(sheet + 1, taster_count, recipe_count)
    orders = try orders.checked_mul(sheet + 1)
  }

  orders.checked_pow(taster_count)
}

// The same, for some of the tasters of a panel whose arrangements all have numbers.
pub fn count_of_few(taster_count: Size, recipe_count: Size) -> Int {
  claim result == numbering.total(taster_count, recipe_count)

  count(taster_count, recipe_count) else panic("all of the tasters' arrangements have numbers")
}

// How many ways there are to rename the recipes for all the tasters at once.
pub fn renamings(recipe_count: Size) -> Int { count_of_few(1, recipe_count) }

// Returns the most tasters, out of `taster_count`, who have no more than `limit` arrangements.
pub fn tasters_within(limit: Int, taster_count: Size, recipe_count: Size) -> Size {
  for tasters in 0..taster_count {
    if count_of_few(tasters + 1, recipe_count) > limit { return tasters }
  }

  taster_count
}

// A sheet's digit runs from 0 up to the sheet's own number and back down.
data Digit { value: Size, is_rising: Bool }

pub type Arrangement {
  pub readonly number: Int,
  pub readonly recipe_count: Size,
  pub readonly orders: List<Order>,  // by taster
  digits: List<List<Digit>>,         // by taster and then sheet
}
  // Whether it was reached by a jump or by steps, it's the one that its number stands for.
  claim @number >= 0 and @digits.size == @orders.size
  claim every t, order in @orders { order.sheets == sheets_at(@number, t, @recipe_count) }
  claim every t, own in @digits {
    are_digits(own, @number / numbering.total(t, @recipe_count), @recipe_count)
  }

// The taster's sheets for `recipe` and `recipe + 1` have traded places.
pub data Swap { taster: Size, recipe: Size }

// Number 0 has the real labels. The first tasters change fastest.
pub fn Arrangement.at(taster_count: Size, recipe_count: Size, number: Int) -> Arrangement {
  require number >= 0
  claim result.number == number and result.recipe_count == recipe_count
  claim result.orders.size == taster_count

  var orders = List<Order>(), digits = List<List<Digit>>(), rest = number
  for taster in 0..taster_count {
    invariant rest == number / numbering.total(taster, recipe_count)
    invariant orders.size == taster and digits.size == taster

    own_number = rest
    own = take_digits(edit rest, recipe_count)
    orders.push(order_of(own, proof_only(own_number)))
    digits.push(own)
    proof numbering.next_taster(number, taster, recipe_count)
  }

  if rest != 0 { panic("there's no arrangement with that number") }
  Arrangement { number, recipe_count, orders, digits }
}

// Takes one taster's digits off a number. The last sheet's changes fastest.
fn take_digits(edit rest: Int, size: Size) -> List<Digit> {
  require rest >= 0
  claim are_digits(result, old rest, size) and rest == old rest / factorial(size)

  var digits = List.filled(size, Digit { value: 0, is_rising: true })
  for sheet in reverse 0..size {
    invariant digits.size == size and rest == left_for(old rest, sheet, size)

    steps = rest % (sheet + 1)
    rest /= sheet + 1
    is_rising = rest % 2 == 0
    digits[sheet] = Digit { value: if is_rising { steps } else { sheet - steps }, is_rising }
  }

  proof left_for_none(old rest, size, size)
  digits
}

fn order_of(digits: [Digit], number: ProofOnly<Int>) -> Order {
  proved require number >= 0 and are_digits(digits, number, digits.size)
  claim result.sheets == plain_change(number, digits.size)

  var order = Order.new(digits.size)
  for sheet, digit in digits {
    invariant order.sheets[..sheet] == plain_change(left_for(number, sheet, digits.size), sheet)
    invariant every i in sheet..digits.size { order.sheets[i] == i }

    spec earlier = order.sheets
    for moved in 0..digit.value {
      invariant every i in 0..digits.size {
        order.sheets[i]
          == earlier[
            if i == sheet - moved { sheet } else if sheet - moved < i <= sheet { i - 1 } else { i }
          ]
      }

      order.swap(sheet - moved - 1, sheet - moved)
    }
  }

  order
}

// Moves to the next number. It mustn't be called on the last.
pub fn Arrangement.advance(edit self) -> Swap {
  claim @number == old @number + 1 and @recipe_count == old @recipe_count
  claim result.taster < @orders.size and @orders.size == old @orders.size

  // Nothing moves but the two sheets that it reports, so totals only need those two updated.
  claim every taster in 0..@orders.size {
    taster == result.taster or @orders[taster] == (old @orders)[taster]
  }

  claim is_swap((old @orders)[result.taster].sheets, @orders[result.taster].sheets, result.recipe)

  spec (number, size) = (@number, @recipe_count)
  @number += 1
  for taster in 0..@orders.size {
    invariant identical(@orders, old @orders) and @digits.size == @orders.size
    invariant (number + 1) / numbering.total(taster, size)
      == number / numbering.total(taster, size) + 1
    invariant every t in 0..taster {
      are_digits(@digits[t], (number + 1) / numbering.total(t, size), size)
    }

    invariant every t in 0..taster { @orders[t].sheets == sheets_at(number + 1, t, size) }
    invariant every t in taster..@orders.size {
      are_digits(@digits[t], number / numbering.total(t, size), size)
    }

    spec own_number = number / numbering.total(taster, size)
    proof numbering.next_taster(number, taster, size)
    proof numbering.next_taster(number + 1, taster, size)
    proof next_change(own_number, size)
    move = count_up(edit @digits[taster], proof_only(own_number)) else continue

    edit order = @orders[taster]
    position = order.sheets.find(move.sheet) else panic("an order has every sheet")
    recipe = if move.is_forward { position - 1 } else { position }
    order.swap(recipe, recipe + 1)
    prove order.sheets == sheets_at(number + 1, taster, size)
    proof slower_tasters_stay(number, taster, size, @orders.size)
    return Swap { taster, recipe }
  }

  panic("the last arrangement has no next")
}

// A sheet trades places with the one in front of it, or the one behind.
data Move { sheet: Size, is_forward: Bool }

// Adds 1 to one taster's digits. Returns none if that carries over to the next taster.
inline fn count_up(edit digits: [Digit], number: ProofOnly<Int>) -> Move? {
  proved require number >= 0 and are_digits(digits, number, digits.size)
  claim digits.size == old digits.size and are_digits(digits, number + 1, digits.size)
  claim match result {
    some(move) => mover(number, digits.size)
        == if move.is_forward { move.sheet } else { -move.sheet }
      and move.sheet > 0
    none => mover(number, digits.size) == 0
  }

  spec size = digits.size
  for sheet in reverse 0..digits.size {
    invariant left_for(number + 1, sheet, size) == left_for(number, sheet, size) + 1
    invariant mover(number, size) == mover(left_for(number, sheet, size), sheet)
    invariant every s in 0..sheet { is_digit(digits[s], left_for(number, s + 1, size), s) }
    invariant every s in sheet..size { is_digit(digits[s], left_for(number + 1, s + 1, size), s) }

    proof adding_one(left_for(number, sheet + 1, size), sheet + 1)
    edit digit = digits[sheet]
    if digit.value == if digit.is_rising { sheet } else { 0 } {
      digit.is_rising = not digit.is_rising
      continue
    }

    digit.value += if digit.is_rising { 1 } else { -1 }
    proof slower_digits_stay(number, number + 1, sheet, size)
    return Move { sheet, is_forward: digit.is_rising }
  }

  none
}

pub spec fn is_swap(before: [Int], after: [Int], at: Int) -> Bool {
  0 <= at and at + 1 < before.size and after.size == before.size and every i in 0..before.size {
    after[i] == before[if i == at { at + 1 } else if i == at + 1 { at } else { i }]
  }
}
