// Each recipe's total points for each attribute, under some arrangement of some tasters' sheets.
import ./order { Order }
import ./strength { Spread }
import ./study { Study }

// The loops here use wrapping operators so that they vectorize without guards. Nothing does wrap:
// a total lies between 0 and its attribute's reach, which Study keeps small enough.
pub type Totals {
  recipe_count: Size,
  attribute_count: Size,
  sums: List<i32>,  // by recipe, then attribute
}

pub fn Totals.new(study: Study) -> Totals {
  (recipe_count, attribute_count) = (study.recipe_count, study.attributes.size)
  Totals {
    recipe_count,
    attribute_count,
    sums: List.filled(recipe_count * attribute_count, i32(0)),
  }
}

pub inline fn Totals.get(self, recipe: Size, attribute: Size) -> Int {
  @sums[recipe * @attribute_count + attribute]
}

// Unlike an assignment, this allocates nothing.
pub fn Totals.copy_from(edit self, other: Totals) { @sums.copy_from(other.sums) }

pub fn Totals.clear(edit self) { @sums.fill(0) }

pub simd fn Totals.add_taster(edit self, study: Study, taster: Size, order: Order) {
  for recipe, sheet in order.sheets {
    edit sums = @sums[recipe * @attribute_count..][..@attribute_count]
    points = study.sheet(taster, sheet)[..sums.size]
    for i in 0..sums.size { sums[i] +%= points[i] }
  }
}

// The sheet `arrived` has moved from `recipe + 1` to `recipe`, and `left` has gone the other way.
pub simd fn Totals.trade(edit self, recipe: Size, arrived: [i32], left: [i32]) {
  require arrived.size == @attribute_count, left.size == @attribute_count

  edit first = @sums[recipe * @attribute_count..][..@attribute_count]
  for i in 0..first.size { first[i] +%= arrived[i] -% left[i] }
  edit second = @sums[(recipe + 1) * @attribute_count..][..@attribute_count]
  for i in 0..second.size { second[i] -%= arrived[i] -% left[i] }
}

pub inline fn Totals.sum(self, attribute: Size) -> Int {
  var sum = 0
  for recipe in 0..@recipe_count { sum += @get(recipe, attribute) }
  sum
}

// The attribute's totals for all but the first recipe, as the digits of one number.
pub inline fn Totals.number(self, attribute: Size, radix: Int) -> Int {
  var number = 0
  for recipe in 1..@recipe_count { number = number * radix + @get(recipe, attribute) }
  number
}

pub inline fn Totals.spread(self, attribute: Size) -> Spread {
  var sum = 0, squares = 0
  for recipe in 0..@recipe_count {
    total = @get(recipe, attribute)
    sum += total
    squares += total * total
  }

  @recipe_count * squares - sum * sum
}

pub fn Totals.write_spreads(self, edit spreads: [Spread]) {
  require spreads.size == @attribute_count

  for attribute, edit spread in spreads { spread = @spread(attribute) }
}
