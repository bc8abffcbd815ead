// Each recipe's total points for each attribute, under some arrangement of some tasters' sheets.
import ./order { Order }
import ./strength { Spread }
import ./study { Study }

// The loops here use wrapping operators so that they vectorize without guards. Nothing does wrap:
// a total lies between 0 and its attribute's reach, which Study keeps small enough.
pub type Totals { attribute_count: Size, sums: List<i32> }  // by recipe, then attribute

pub fn Totals.new(study: Study) -> Totals {
  attribute_count = study.attributes.size
  Totals { attribute_count, sums: List.filled(study.recipe_count * attribute_count, i32(0)) }
}

pub inline fn Totals.of_recipe(self, recipe: Size) -> [i32] {
  @sums[recipe * @attribute_count..][..@attribute_count]
}

pub fn Totals.clear(edit self) { @sums.fill(0) }

pub simd fn Totals.add_taster(edit self, study: Study, taster: Size, order: Order) {
  for recipe, sheet in order.sheets {
    edit sums = @sums[recipe * @attribute_count..][..@attribute_count]
    points = study.sheet(taster, sheet)[..sums.size]
    for i in 0..sums.size { sums[i] +%= points[i] }
  }
}

// The sheet `arrived` has moved from `recipe + 1` to `recipe`, and `left` has gone the other way.
pub simd fn Totals.trade(edit self, recipe: Size, arrived: [i32], left: [i32]) {
  require arrived.size == @attribute_count, left.size == @attribute_count

  edit first = @sums[recipe * @attribute_count..][..@attribute_count]
  for i in 0..first.size { first[i] +%= arrived[i] -% left[i] }
  edit second = @sums[(recipe + 1) * @attribute_count..][..@attribute_count]
  for i in 0..second.size { second[i] -%= arrived[i] -% left[i] }
}

// Works out every attribute's spread.
pub fn Totals.write_spreads(self, recipe_count: Size, edit spreads: [Spread]) {
  require spreads.size == @attribute_count

  for i, edit spread in spreads {
    var sum = 0, squares = 0
    for recipe in 0..recipe_count {
      total = Int(@sums[recipe * @attribute_count + i])
      sum += total
      squares += total * total
    }

    spread = recipe_count * squares - sum * sum
  }
}
