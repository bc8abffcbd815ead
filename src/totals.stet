// Each recipe's total points for each attribute, under some arrangement of some tasters' sheets.
import ./extremes { total_at }
import ./order { Order }
import ./strength { Spread, exact_spread }
import ./study { Study, is_inside, position }

// The loops here use wrapping operators so that they vectorize without guards. Nothing does wrap:
// a total lies between 0 and its attribute's reach, which Study keeps small enough.
pub type Totals {
  pub readonly recipe_count: Size,
  pub readonly attribute_count: Size,
  sums: List<i32>,  // by recipe, then attribute
}
  claim @sums.size == @recipe_count * @attribute_count

pub spec fn Totals.at(self, recipe: Int, attribute: Int) -> Int {
  Int(@sums.get(position(recipe, attribute, @attribute_count)) else 0)
}

// One attribute's totals, by recipe.
pub spec fn Totals.own(self, attribute: Int) -> [Int] {
  range_list(0, @recipe_count).map(recipe => @at(recipe, attribute))
}

// Are these the totals of the tasters `from..to`, in their arrangement with this number?
pub spec fn Totals.are_of(self, study: Study, from: Int, to: Int, number: Int) -> Bool {
  @recipe_count == study.recipe_count
    and @attribute_count == study.attributes.size
    and number >= 0
    and every r in 0..@recipe_count {
      every a in 0..@attribute_count { @at(r, a) == total_at(study, from, to, number, r, a) }
    }
}

pub fn Totals.new(study: Study) -> Totals {
  claim result.recipe_count == study.recipe_count
    and result.attribute_count == study.attributes.size
  claim every r in 0..result.recipe_count {
    every a in 0..result.attribute_count { result.at(r, a) == 0 }
  }

  (recipe_count, attribute_count) = (study.recipe_count, study.attributes.size)
  Totals {
    recipe_count,
    attribute_count,
    sums: List.filled(recipe_count * attribute_count, i32(0)),
  }
}

pub inline fn Totals.get(self, recipe: Size, attribute: Size) -> Int {
  claim result == @at(recipe, attribute)

  @sums[recipe * @attribute_count + attribute]
}

// Unlike an assignment, this allocates nothing.
pub fn Totals.copy_from(edit self, other: Totals) {
  claim @recipe_count == old @recipe_count and @attribute_count == old @attribute_count
  claim if @recipe_count == other.recipe_count and @attribute_count == other.attribute_count {
    self == other
  }

  @sums.copy_from(other.sums)
}

pub fn Totals.clear(edit self) { @sums.fill(0) }

pub simd fn Totals.add_taster(edit self, study: Study, taster: Size, order: Order) {
  require order.sheets.size == @recipe_count
  claim every r, sheet in order.sheets {
    every a in 0..@attribute_count {
      is_sum(@at(r, a), (old self).at(r, a), study.point(taster, sheet, a))
    }
  }

  for recipe, sheet in order.sheets {
    invariant every r, own in order.sheets {
      every a in 0..@attribute_count {
        is_sum(
          @at(r, a),
          (old self).at(r, a),
          if r < recipe { study.point(taster, own, a) } else { 0 },
        )
      }
    }

    @add_sheet(recipe, study.sheet(taster, sheet)[..@attribute_count])
  }
}

inline fn Totals.add_sheet(edit self, recipe: Size, points: [i32]) {
  require points.size == @attribute_count
  claim every r in 0..@recipe_count {
    every a in 0..@attribute_count {
      is_sum(@at(r, a), (old self).at(r, a), if r == recipe { points[a] } else { 0 })
    }
  }

  edit sums = @sums[recipe * @attribute_count..][..@attribute_count]
  for i in 0..sums.size { sums[i] +%= points[i] }
}

// It says nothing of a sum that would wrap.
pub spec fn is_sum(after: Int, before: Int, more: Int) -> Bool {
  if i32.min_value() <= before + more <= i32.max_value() { after == before + more }
}

// The sheet `arrived` has moved from `recipe + 1` to `recipe`, and `left` has gone the other way.
pub simd fn Totals.trade(edit self, recipe: Size, arrived: [i32], left: [i32]) {
  require arrived.size == @attribute_count, left.size == @attribute_count
  claim every r in 0..@recipe_count {
    every a in 0..@attribute_count {
      gain = Int(arrived[a]) - left[a]
      is_sum(
        @at(r, a),
        (old self).at(r, a),
        if r == recipe { gain } else if r == recipe + 1 { -gain } else { 0 },
      )
    }
  }

  @replace_sheet(recipe, left, arrived)
  @replace_sheet(recipe + 1, arrived, left)
}

inline fn Totals.replace_sheet(edit self, recipe: Size, left: [i32], arrived: [i32]) {
  require arrived.size == @attribute_count, left.size == @attribute_count
  claim every r in 0..@recipe_count {
    every a in 0..@attribute_count {
      is_sum(
        @at(r, a),
        (old self).at(r, a),
        if r == recipe { Int(arrived[a]) - left[a] } else { 0 },
      )
    }
  }

  edit sums = @sums[recipe * @attribute_count..][..@attribute_count]
  for i in 0..sums.size { sums[i] +%= arrived[i] -% left[i] }
}

pub inline fn Totals.sum(self, attribute: Size) -> Int {
  var sum = 0
  for recipe in 0..@recipe_count { sum += @get(recipe, attribute) }
  sum
}

// The attribute's totals for all but the first recipe, as the digits of one number.
pub inline fn Totals.number(self, attribute: Size, radix: Int) -> Int {
  var number = 0
  for recipe in 1..@recipe_count { number = number * radix + @get(recipe, attribute) }
  number
}

pub inline fn Totals.spread(self, attribute: Size) -> Spread {
  claim result == exact_spread(@own(attribute))

  var sum = 0, squares = 0
  for recipe in 0..@recipe_count {
    invariant sum == @own(attribute)[..recipe].sum()
    invariant squares == @own(attribute)[..recipe].sum(each => each * each)

    total = @get(recipe, attribute)
    sum += total
    squares += total * total
  }

  @recipe_count * squares - sum * sum
}

pub fn Totals.write_spreads(self, edit spreads: [Spread]) {
  require spreads.size == @attribute_count
  claim every a, spread in spreads { spread == exact_spread(@own(a)) }

  for attribute, edit spread in spreads { spread = @spread(attribute) }
}
