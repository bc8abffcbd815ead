part of doubts

// One arrangement's totals, in three parts.
pub spec data Parts { row: Totals, step: Totals, column: Totals }

spec fn Parts.totals(self, recipes: Int, attribute: Int) -> List<Int> {
  range_list(0, recipes)
    .map(r => @row.at(r, attribute) + @step.at(r, attribute) + @column.at(r, attribute))
}

// In exact integers, does `own` tie or beat a real strength?
pub spec fn Parts.reach(self, study: Study, own: Int, real: Strength) -> Bool {
  opaque

  require 0 <= own < study.attributes.size

  exact_spread(@totals(study.recipe_count, own)) * real.divisor
    >= real.spread * study.attributes[own].observed.divisor
}

// Do they add up and fit as every arrangement's totals do?
pub spec fn Parts.are_possible(self, study: Study, attribute: Int) -> Bool {
  opaque

  totals = @totals(study.recipe_count, attribute)
  totals.sum() == study.all_points(study.taster_count, attribute) and fit(totals)
}

pub spec fn Cell.parts<lanes>(self) -> Parts {
  require @row < side, @step < side, @column < lanes

  Parts { row: @rows.totals[@row], step: @steps.totals[@step], column: @columns.totals[@column] }
}

// An attribute's squared distance along the first `axes`, rounded just as the code rounds it.
spec fn Cell.square<lanes>(self, number: Int, k: Int, axes: Int) -> F32 {
  require 0 <= k < block

  if axes <= 0 { return 0.0 }
  at = number * @rows.axis_count + axes - 1
  position =
    @rows.block_at(@row, at)[k] + @steps.block_at(@step, at)[k] + @columns.block_at(@column, at)[k]
  position.mul_add(position, @square(number, k, axes - 1))
}

// Is that close enough for the level, that it neither drops a tie nor makes a miss sure?
pub spec fn Cell.is_close_enough<lanes>(self, study: Study, attribute: Int, level: Level) -> Bool {
  opaque

  require 0 <= attribute < study.attributes.size

  @row < side and @step < side and @column < lanes and every own in 0..attribute + 1 {
    square = @square(own / block, own % block, @rows.axis_count)
    if @parts().reach(study, own, study.attributes[attribute].observed) {
      square >= level.maybe_square
    } else {
      not square >= level.sure_square
    }
  }
}

pub spec fn Parts.any_reach(self, study: Study, attribute: Int) -> Bool {
  require 0 <= attribute < study.attributes.size

  any own in 0..attribute + 1 { @reach(study, own, study.attributes[attribute].observed) }
}

pub spec fn ExactTest.is_for<lanes>(
  self,
  study: Study,
  columns: Edge<lanes>,
  attribute: Int,
  real: Strength,
) -> Bool {
  @attribute == attribute
    and attribute < study.attributes.size
    and @columns.size == study.recipe_count
    and (every r, own in @columns {
      every c, total in own { total == columns.totals[c].at(r, attribute) }
    })
    and is_highest_miss(@highest_miss, study, attribute, real)
}

spec fn is_highest_miss(highest: Int, study: Study, attribute: Int, real: Strength) -> Bool {
  require 0 <= attribute < study.attributes.size

  every squares: Int {
    (squares > highest) == squares_reach(squares, study, attribute, real)
  }
}

// A spread is `recipes * squares - sum^2`.
spec fn squares_reach(squares: Int, study: Study, attribute: Int, real: Strength) -> Bool {
  opaque

  require 0 <= attribute < study.attributes.size

  sum = study.all_points(study.taster_count, attribute)
  (study.recipe_count * squares - sum * sum) * real.divisor
    >= real.spread * study.attributes[attribute].observed.divisor
}

spec fn ExactTest.totals<lanes>(self, row: Totals, step: Totals, column: Int) -> List<Int> {
  require 0 <= column < lanes

  range_list(0, @columns.size)
    .map(r => row.at(r, @attribute) + step.at(r, @attribute) + @columns[r][column])
}

// Is this the integers' answer, for whatever the test was made for?
pub spec fn ExactTest.says<lanes>(
  self,
  row: Totals,
  step: Totals,
  column: Int,
  is_hit: Bool,
) -> Bool {
  require 0 <= column < lanes

  totals = @totals(row, step, column)
  if fit(totals) {
    is_hit == (totals.sum(total => total * total) > @highest_miss)
  }
}

spec fn fit(totals: [Int]) -> Bool {
  opaque

  (every total in totals { 0 <= total <= 1 << 30 })
    and totals.sum(total => total * total) <= 1 << 62
}

spec fn are_squares(squares: Int, totals: [Int], count: Int) -> Bool {
  0 <= count <= totals.size
    and if fit(totals) { squares == totals[..count].sum(total => total * total) }
}

proof fn one_more_square(squares: Int, totals: [Int], at: Int, column: i32, line: i32) {
  require at < totals.size, are_squares(squares, totals, at), totals[at] == Int(column) + line

  spec total = Int(column +% line)
  claim if fit(totals) { 0 <= squares and squares + total * total <= 1 << 62 }
  claim are_squares(squares + total * total, totals, at + 1)
}

// What an exact test says of a cell is just whether it ties or beats the real strength.
pub proof fn is_exact<lanes>(
  made: ExactTest<lanes>,
  study: Study,
  columns: Edge<lanes>,
  own: Int,
  real: Strength,
  row: Totals,
  step: Totals,
  column: Int,
  is_hit: Bool,
) {
  require 0 <= column < lanes,
    made.is_for(study, columns, own, real),
    made.says(row, step, column, is_hit)

  spec parts = Parts { row, step, column: columns.totals[column] }
  claim if parts.are_possible(study, own) { is_hit == parts.reach(study, own, real) }

  totals = parts.totals(study.recipe_count, own)
  prove totals == made.totals(row, step, column)
  squares = totals.sum(total => total * total)
  if parts.are_possible(study, own) { prove is_hit == squares_reach(squares, study, own, real) }
}
