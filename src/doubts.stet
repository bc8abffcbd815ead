// Decides cells whose keys are too close to a level to say which side they're on.
part proofs/doubts

import masks
import ./bits
import ./edge { Edge, block, side }
import ./keys { Level }
import ./strength { Strength, exact_spread }
import ./study { Study }
import ./totals { Totals }

// A cell's totals are the sum of one arrangement's from each edge of its tile.
pub data Cell<lanes> {
  rows: read Edge<side>,
  row: Size,
  steps: read Edge<side>,
  step: Size,
  columns: read Edge<lanes>,
  column: Size,
}

// Does the attribute, or a weaker one, reach its real strength in this cell? Floats nearly always
// tell, and integers decide the rest.
pub inline fn Cell.reaches<lanes>(self, study: Study, attribute: Size, level: Level) -> Bool {
  require attribute < study.attributes.size
  proved require @row < side and @step < side and @column < lanes
  claim if @is_close_enough(study, attribute, level) {
    result == @parts().any_reach(study, attribute)
  }

  spec real = study.attributes[attribute].observed
  spec is_close = @is_close_enough(study, attribute, level)
  var reached: u64 = 0
  for number in 0..attribute / block + 1 {
    invariant if is_close and reached != 0 { @parts().any_reach(study, attribute) }
    invariant if is_close and reached == 0 {
      every own in 0..min(number * block, attribute + 1) { not @parts().reach(study, own, real) }
    }

    squares = @squares(number)
    weaker = bits.lowest(min(attribute + 1 - number * block, block))
    sure = weaker & masks.bitmask_x16(k => squares[k] >= level.sure_square)
    var left = weaker & ~sure & masks.bitmask_x16(k => squares[k] >= level.maybe_square)
    prove every k in 0..64 {
      if has_bit(sure, k) or has_bit(left, k) { k < block and number * block + k <= attribute }
    }

    prove every own in number * block..min(number * block + block, attribute + 1) {
      k = own - number * block
      if is_close {
        if @parts().reach(study, own, real) {
          has_bit(sure, k) or has_bit(left, k)
        } else {
          not has_bit(sure, k)
        }
      }
    } by {
      prove own / block == number and own % block == own - number * block
    }

    prove if is_close and sure != 0 {
      @parts().reach(study, number * block + masks.first_set_bit(sure), real)
    }

    reached |= sure
    while left != 0 {
      invariant every k in 0..64 {
        if has_bit(left, k) { number * block + k <= attribute }
      }

      invariant every own in number * block..min(number * block + block, attribute + 1) {
        if is_close and sure == 0 and @parts().reach(study, own, real) {
          has_bit(left, own - number * block)
        }
      }

      if @reaches_exactly(study, number * block + masks.first_set_bit(left), attribute) {
        return true
      }

      left = masks.clear_first_set_bit(left)
    }
  }

  reached != 0
}

// The squared distances of one block of attributes.
inline fn Cell.squares<lanes>(self, number: Size) -> [F32; block] {
  claim every k, square in result { identical(square, @square(number, k, @rows.axis_count)) }

  (row, step) = (@rows.blocks_of(@row), @steps.blocks_of(@step))
  column = @columns.blocks_of(@column)
  var squares = [F32(0); block]
  for axis in 0..@rows.axis_count {
    invariant every j, square in squares { identical(square, @square(number, j, axis)) }

    at = number * @rows.axis_count + axis
    for k in 0..block {
      position = row[at][k] + step[at][k] + column[at][k]
      squares[k] = position.mul_add(position, squares[k])
    }
  }

  squares
}

inline fn Cell.reaches_exactly<lanes>(self, study: Study, attribute: Size, target: Size) -> Bool {
  proved require @row < side and @step < side and @column < lanes
  claim result == @parts().reach(study, attribute, study.attributes[target].observed)

  spec totals = @parts().totals(study.recipe_count, attribute)
  (row, step, column) = (@rows.totals[@row], @steps.totals[@step], @columns.totals[@column])
  var sum = 0, squares = 0
  for recipe in 0..study.recipe_count {
    invariant sum == totals[..recipe].sum() and squares == totals[..recipe].sum(each => each * each)

    total = row.get(recipe, attribute) + step.get(recipe, attribute) + column.get(recipe, attribute)
    sum += total
    squares += total * total
  }

  divisor = study.attributes[attribute].observed.divisor
  Strength { spread: study.recipe_count * squares - sum * sum, divisor }.reaches(
    study.attributes[target].observed
  )
}

// Compares one attribute with one real strength in integers, for many of a line's cells at once.
pub type ExactTest<lanes> {
  attribute: Size,
  columns: List<[i32; lanes]>,  // by recipe, with each column's total
  highest_miss: Int,            // the largest sum of squared totals that falls short
}

fn highest_miss(study: Study, attribute: Size, real: Strength) -> Int {
  claim is_highest_miss(result, study, attribute, real)

  sum = study.sum(attribute)
  highest_spread =
    (i128(real.spread) * study.attributes[attribute].observed.divisor - 1).floor_div(real.divisor)
  highest = (highest_spread + sum * sum).floor_div(study.recipe_count)

  Int(min(highest, Int.max_value()))
}

pub fn ExactTest.new<lanes>(
  study: Study,
  columns: Edge<lanes>,
  attribute: Size,
  real: Strength,
) -> ExactTest<lanes> {
  claim result.is_for(study, columns, attribute, real)

  var by_recipe = List<[i32; lanes]>()
  for recipe in 0..study.recipe_count {
    var totals = [i32(0); lanes]
    for column, own in columns.totals { totals[column] = i32(own.get(recipe, attribute)) }
    by_recipe.push(totals)
  }

  ExactTest { attribute, columns: by_recipe, highest_miss: highest_miss(study, attribute, real) }
}

// Returns a bit for each of the 32 columns from `first` that reaches the strength. Nothing wraps in
// a lane that has a column, since a Study keeps its totals small enough.
pub inline fn ExactTest.hits<lanes>(self, row: Totals, step: Totals, first: Size) -> u32 {
  require first + 32 <= lanes
  claim every k in 0..32 { @says(row, step, first + k, has_bit(result, k)) }

  var squares = [0; 32]
  for recipe, own in @columns {
    line = i32(row.get(recipe, @attribute) + step.get(recipe, @attribute))
    for k in 0..32 {
      invariant every j in 0..32 {
        are_squares(squares[j], @totals(row, step, first + j), recipe + Int(j < k))
      }

      total = Int(own[first + k] +% line)
      proof one_more_square(squares[k], @totals(row, step, first + k), recipe, own[first + k], line)
      squares[k] +%= total * total
    }
  }

  masks.bitmask_x32(k => squares[k] > @highest_miss)
}
