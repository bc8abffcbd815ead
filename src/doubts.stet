// Decides cells whose keys are too close to a level to say which side they're on.
import masks
import ./edge { Edge, block, side }
import ./keys { Level }
import ./strength { Strength }
import ./study { Study }
import ./totals { Totals }

// A cell's totals are the sum of one arrangement's from each edge of its tile.
pub data Cell<lanes> {
  rows: read Edge<side>,
  row: Size,
  steps: read Edge<side>,
  step: Size,
  columns: read Edge<lanes>,
  column: Size,
}

// Does the attribute, or a weaker one, reach its real strength in this cell? Floats nearly always
// tell, and integers decide the rest.
pub inline fn Cell.reaches<lanes>(self, study: Study, attribute: Size, level: Level) -> Bool {
  (row, step) = (@rows.blocks_of(@row), @steps.blocks_of(@step))
  column = @columns.blocks_of(@column)
  var reached: u64 = 0
  for number in 0..attribute / block + 1 {
    var squares = [F32(0); block]
    for at in number * @rows.axis_count..(number + 1) * @rows.axis_count {
      for k in 0..block {
        position = row[at][k] + step[at][k] + column[at][k]
        squares[k] = position.mul_add(position, squares[k])
      }
    }

    weaker = (u64(2) << min(attribute - number * block, block - 1)) - 1
    sure = weaker & masks.bitmask_x16(k => squares[k] >= level.sure_square)
    reached |= sure
    var left = weaker & ~sure & masks.bitmask_x16(k => squares[k] >= level.maybe_square)
    while left != 0 {
      own = @strength(study, number * block + masks.first_set_bit(left))
      if own.reaches(study.attributes[attribute].observed) { return true }
      left = masks.clear_first_set_bit(left)
    }
  }

  reached != 0
}

inline fn Cell.strength<lanes>(self, study: Study, attribute: Size) -> Strength {
  (row, step, column) = (@rows.totals[@row], @steps.totals[@step], @columns.totals[@column])
  var sum = 0, squares = 0
  for recipe in 0..study.recipe_count {
    total = row.get(recipe, attribute) + step.get(recipe, attribute) + column.get(recipe, attribute)
    sum += total
    squares += total * total
  }

  scale = study.attributes[attribute].observed.scale
  Strength { spread: study.recipe_count * squares - sum * sum, scale }
}

// Compares one attribute with one real strength in integers, for many of a line's cells at once.
pub type ExactTest<lanes> {
  attribute: Size,
  columns: List<[i32; lanes]>,  // by recipe, with each column's total
  highest_miss: Int,            // the largest sum of squared totals that falls short
}

pub fn ExactTest.new<lanes>(
  study: Study,
  columns: Edge<lanes>,
  attribute: Size,
  real: Strength,
) -> ExactTest<lanes> {
  // A spread is `recipes * squares - sum^2`, and misses if it's below `real` on this scale.
  highest_spread =
    (i128(real.spread) * study.attributes[attribute].observed.scale - 1).floor_div(real.scale)
  highest_miss = (highest_spread + study.sum(attribute).pow(2)).floor_div(study.recipe_count)
  ExactTest {
    attribute,
    columns: List.filled_by(study.recipe_count, recipe => {
      var totals = [i32(0); lanes]
      for column, own in columns.totals { totals[column] = i32(own.get(recipe, attribute)) }
      totals
    }),
    highest_miss: Int(min(highest_miss, Int.max_value())),
  }
}

// Returns a bit for each of the 32 columns from `first` that reaches the strength. Nothing wraps in
// a lane that has a column, since a Study keeps its totals small enough.
pub inline fn ExactTest.hits<lanes>(self, row: Totals, step: Totals, first: Size) -> u32 {
  require first + 32 <= lanes

  var squares = [0; 32]
  for recipe, own in @columns {
    line = i32(row.get(recipe, @attribute) + step.get(recipe, @attribute))
    for k in 0..32 {
      squares[k] +%= Int(own[first + k] +% line) * Int(own[first + k] +% line)
    }
  }

  masks.bitmask_x32(k => squares[k] > @highest_miss)
}
