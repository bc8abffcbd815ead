// A panel in the form that the counting loops want: small integers, side by side.
part proofs/study

import ./panel { BadPanel, Panel }
import ./score { use_totals }
import ./strength { Spread, Strength, exact_spread, is_at_least, spread_of }

// The most that an attribute's reach may be, times the number of recipes. Every total then fits in
// an i32, and every spread in an Int.
const max_span = 1 << 31

pub data Attribute {
  column: Size,        // its position among the panel's attributes
  observed: Strength,  // with the labels that the tasters really gave
  reach: Size,         // the highest total of points that any arrangement gives a recipe
}

pub type Study {
  pub readonly taster_count: Size,
  pub readonly recipe_count: Size,
  pub readonly attributes: List<Attribute>,
  points: List<i32>,                                // by taster, then recipe, then attribute
  pub readonly ranges: ProofOnly<List<List<Int>>>,  // by attribute: each taster's highest points
} where recipe_count >= 2, attributes.size >= 1
  // The attributes run from the weakest to the strongest.
  claim every i, stronger in @attributes {
    every j in 0..i { is_at_least(stronger.observed, @attributes[j].observed) }
  }

  // No total can be too large to count.
  claim @ranges.size == @attributes.size
  claim @points.size == @taster_count * @recipe_count * @attributes.size
  claim every a, attribute in @attributes {
    @ranges[a].size == @taster_count
      and @ranges[a].sum() == attribute.reach
      and attribute.reach * @recipe_count <= max_span
  }

  claim every a in 0..@attributes.size {
    every t in 0..@taster_count {
      every sheet in 0..@recipe_count { 0 <= @point(t, sheet, a) <= @ranges[a][t] }
    }
  }

  // The real spread is that of the totals with the real labels.
  claim every a, attribute in @attributes {
    attribute.observed.spread == exact_spread(@real_totals(a))
  }

// The points on one of a taster's sheets for an attribute.
pub spec fn Study.point(self, taster: Int, sheet: Int, attribute: Int) -> Int {
  Int(
    @points.get(position(position(taster, sheet, @recipe_count), attribute, @attributes.size))
      else 0
  )
}

pub fn Study.new(panel: Panel) -> Study {
  // A panel is refused only if it has an attribute whose totals wouldn't fit.
  claim if fails {
    any column in 0..panel.attributes.size {
      is_too_wide(points_of(panel, column), panel.recipes.size)
    }
  }

  claim if succeeds {
    result.taster_count == panel.tasters.size and result.recipe_count == panel.recipes.size
  }

  // Each of the panel's attributes is there once, with its own points and its real strength.
  claim if succeeds {
    is_permutation(
      result.attributes.map(each => Int(each.column)),
      range_list(0, panel.attributes.size),
    )
  }

  claim if succeeds {
    every a, attribute in result.attributes {
      every t in 0..result.taster_count {
        every sheet in 0..result.recipe_count {
          result.point(t, sheet, a) == points_of(panel, attribute.column)[t][sheet]
        }
      }
    }
  }

  claim if succeeds {
    every attribute in result.attributes {
      is_real_strength(attribute.observed, points_of(panel, attribute.column), panel.recipes.size)
    }
  }

  var measured = List<Measured>()
  for column in 0..panel.attributes.size {
    invariant measured.size == column
    invariant every i, made in measured { made.attribute.column == i and made.is_from(panel) }

    measured.push(Measured.new(panel, column))
  }

  spec in_file_order = measured
  prove measured.map(each => Int(each.attribute.column)) == range_list(0, panel.attributes.size)
  measured.reverse()  // Reports list the strongest first, and ties there keep the file's order.
  sort_weakest_first(edit measured)
  prove is_permutation(measured, in_file_order)
  proof permutation_map(measured, in_file_order, each => Int(each.attribute.column))
  prove every made in measured { made.is_from(panel) }

  (taster_count, recipe_count) = (panel.tasters.size, panel.recipes.size)
  attributes = measured.map(each => each.attribute)
  prove attributes.map(each => Int(each.column)) == measured.map(each => Int(each.attribute.column))
  study = Study {
    taster_count,
    recipe_count,
    attributes,
    points: lay_out(measured.map(each => copy each.points), taster_count, recipe_count),
    ranges: proof_only(measured.map(each => each.ranges)),
  }

  prove every a, each in measured {
    study.real_totals(a) == totals_of(each.points, recipe_count)
  } by {
    prove every r in 0..recipe_count {
      study.given_to(r, a) == each.points.map(own => own.get(r) else 0)
    }
  }

  study
}

fn sort_weakest_first(edit measured: [Measured]) {
  claim is_permutation(measured, old measured)
  claim every i, stronger in measured {
    every j in 0..i {
      is_at_least(stronger.attribute.observed, measured[j].attribute.observed)
    }
  }

  measured.sort_with((a, b) => not a.attribute.observed.reaches(b.attribute.observed))
}

// Takes points by attribute, taster and sheet, and lists them by taster, sheet and attribute.
fn lay_out(tables: [List<List<Int>>], tasters: Size, sheets: Size) -> List<i32> {
  claim result.size == tasters * sheets * tables.size
  claim every t in 0..tasters {
    every sheet in 0..sheets {
      every a in 0..tables.size {
        result.get(position(position(t, sheet, sheets), a, tables.size)) is some(point)
          and tables[a].get(t)?.get(sheet) == Int(point)
      }
    }
  } by {
    is_inside(position(t, sheet, sheets), a, tasters * sheets, tables.size)
  }

  List.filled_by(tasters * sheets * tables.size, at => {
    i32(tables[at % tables.size][at / tables.size / sheets][at / tables.size % sheets])
  })
}

// One taster's points for one attribute, by sheet.
fn Study.own_points(self, taster: Size, attribute: Size) -> List<Int> {
  claim result.size == @recipe_count
  claim every sheet, point in result { point == @point(taster, sheet, attribute) }

  List.filled_by(@recipe_count, recipe => Int(@sheet(taster, recipe)[attribute]))
}

// The points that a taster gave a recipe, for each attribute. A sheet is always moved whole, which
// keeps the correlations between attributes.
pub inline fn Study.sheet(self, taster: Size, recipe: Size) -> [i32] {
  claim result.size == @attributes.size
  claim every a, points in result { points == @point(taster, recipe, a) }

  @points[(taster * @recipe_count + recipe) * @attributes.size..][..@attributes.size]
}

// All of an attribute's points, which the recipes' totals add up to in every arrangement.
pub fn Study.sum(self, attribute: Size) -> Int {
  claim result == @all_points(@taster_count, attribute)

  var sum = 0
  for taster in 0..@taster_count {
    invariant sum == @all_points(taster, attribute)

    for sheet in 0..@recipe_count {
      invariant sum == @all_points(taster, attribute) + @given_by(taster, attribute)[..sheet].sum()

      sum += @sheet(taster, sheet)[attribute]
    }
  }

  sum
}

// The spread of one taster's own points for an attribute.
pub fn Study.own_spread(self, taster: Size, attribute: Size) -> Spread {
  spread_of(@own_points(taster, attribute))
}

// The tasters, starting with those whose labels matter least.
pub fn Study.quietest_first(self) -> List<Int> {
  claim is_permutation(result, range_list(0, @taster_count))

  influences = List.filled_by(@taster_count, taster => {
    var influence = 0.0
    for i, attribute in @attributes {
      influence += (F64(@own_spread(taster, i)) / F64(attribute.observed.divisor)).sqrt()
    }

    influence
  })

  var tasters = List.filled_by(@taster_count, taster => taster)
  tasters.sort_by(taster => influences[taster])
  tasters
}

// The same study, with its tasters in another order. It has the same exact counts.
pub fn Study.reordered(self, tasters: [Int]) -> Study {
  // No taster is lost or repeated, and each keeps their own sheets.
  proved require is_permutation(tasters, range_list(0, @taster_count))
  claim result.taster_count == @taster_count and result.recipe_count == @recipe_count
  claim result.attributes == @attributes
  claim every t, taster in tasters {
    every sheet in 0..@recipe_count {
      every a in 0..@attributes.size { result.point(t, sheet, a) == @point(taster, sheet, a) }
    }
  }

  prove tasters.size == @taster_count
  prove every taster in tasters { 0 <= taster < @taster_count }
  prove every own in @ranges { picked(own, tasters).sum() == own.sum() }

  tables = List.filled_by(@attributes.size, a => tasters.map(taster => @own_points(taster, a)))
  study = Study {
    ..self,
    points: lay_out(tables, @taster_count, @recipe_count),
    ranges: proof_only(@ranges.map(own => picked(own, tasters))),
  }

  prove every a in 0..@attributes.size { study.real_totals(a) == @real_totals(a) } by {
    prove every r in 0..@recipe_count { study.real_totals(a)[r] == @real_totals(a)[r] } by {
      prove study.given_to(r, a) == picked(@given_to(r, a), tasters)
      keeps_sum(@given_to(r, a), tasters)
    }
  }

  study
}

// The study of just one of its attributes.
pub fn Study.only(self, attribute: Size) -> Study {
  require attribute < @attributes.size
  claim result.taster_count == @taster_count and result.recipe_count == @recipe_count
  claim result.attributes == [@attributes[attribute]]
  claim every t in 0..@taster_count {
    every sheet in 0..@recipe_count { result.point(t, sheet, 0) == @point(t, sheet, attribute) }
  }

  own = List.filled_by(@taster_count, taster => @own_points(taster, attribute))
  study = Study {
    ..self,
    attributes: [@attributes[attribute]],
    points: lay_out([own], @taster_count, @recipe_count),
    ranges: proof_only([@ranges[attribute]]),
  }

  prove every r in 0..@recipe_count { study.given_to(r, 0) == @given_to(r, attribute) }
  prove study.real_totals(0) == @real_totals(attribute)
  study
}

// An attribute that's been measured in points, by taster and then recipe, with each taster's
// highest.
data Measured { attribute: Attribute, points: List<List<Int>>, ranges: List<Int> }

// The spread of the recipes' totals, over the sum of the tasters' own spreads.
pub spec fn is_real_strength(real: Strength, points: [List<Int>], recipes: Int) -> Bool {
  real.spread == exact_spread(totals_of(points, recipes))
    and real.divisor == max(points.sum(own => exact_spread(own)), 1)
}

spec fn totals_of(points: [List<Int>], recipes: Int) -> List<Int> {
  range_list(0, recipes).map(recipe => points.sum(own => own.get(recipe) else 0))
}

// Do the tasters' ranges add up to more than 2^31, divided by the number of recipes?
spec fn is_too_wide(points: [List<Int>], recipes: Int) -> Bool {
  points.sum(own => own.max() else 0) * recipes > 1 << 31
}

fn Measured.new(panel: Panel, column: Size) -> Measured {
  claim fails == is_too_wide(points_of(panel, column), panel.recipes.size)
  claim if succeeds { result.attribute.column == column and result.is_from(panel) }

  recipe_count = panel.recipes.size
  points = points_of(panel, column)
  ranges = points.map(own => own.max() else panic("there are recipes"))
  var reach: i128 = 0
  for range in ranges { reach += range }
  if reach > max_span / recipe_count {
    name = panel.attributes[column]
    fail BadPanel { message: "the scores for {name} have too many digits to count; {use_totals}" }
  }

  observed = real_strength(points, recipe_count)
  Measured { attribute: Attribute { column, observed, reach: Int(reach) }, points, ranges }
}

fn real_strength(points: [List<Int>], recipe_count: Size) -> Strength {
  claim is_real_strength(result, points, recipe_count)

  var totals = List<Int>(), divisor = 0
  for recipe in 0..recipe_count {
    invariant totals == range_list(0, recipe).map(r => points.sum(own => own.get(r) else 0))

    var total = 0
    for t, own in points {
      invariant total == points[..t].sum(earlier => earlier.get(recipe) else 0)

      total += own[recipe]
    }

    totals.push(total)
  }

  for t, own in points {
    invariant divisor >= 0 and divisor == points[..t].sum(earlier => exact_spread(earlier))

    divisor += spread_of(own)
  }

  // If no taster saw any difference, every spread is 0, and any divisor will do.
  Strength { spread: spread_of(totals), divisor: if divisor == 0 { 1 } else { divisor } }
}

// A point is the largest step that measures every score from its taster's lowest. Neither the
// shift nor the unit changes a Strength.
pub fn points_of(panel: Panel, column: Size) -> List<List<Int>> {
  claim has_shape(result, panel)

  // Nothing is rounded: the differences within each taster are the scores', all in one unit.
  claim every t, own in result {
    every r, point in own {
      (point - own[0]) * step_of(gaps_of(panel, column))
        == panel.score(t, r, column).units - panel.score(t, 0, column).units
    }
  }

  gaps = gaps_of(panel, column)
  step = step_of(gaps)

  gaps.map(own => own.map(gap => gap / step))
}

// How far each score is above its taster's lowest, in billionths.
fn gaps_of(panel: Panel, column: Size) -> List<List<Int>> {
  claim has_shape(result, panel)
  claim every t, own in result {
    every r, gap in own {
      gap - own[0] == panel.score(t, r, column).units - panel.score(t, 0, column).units
    }
  }

  List.filled_by(panel.tasters.size, taster => {
    scores = List.filled_by(panel.recipes.size, recipe => panel.score(taster, recipe, column).units)
    lowest = scores.min() else panic("there are recipes")
    scores.map(score => score - lowest)
  })
}

fn step_of(gaps: [List<Int>]) -> Int {
  claim result >= 1 and every own in gaps {
    every gap in own { gap % result == 0 }
  }

  var step = 0
  for t, own in gaps {
    invariant step >= 0 and every earlier in gaps[..t] {
      every gap in earlier { measures(step, gap) }
    }

    for next in own {
      smaller = step.gcd(next)
      prove measures(smaller, step) and measures(smaller, next)
      prove every gap: Int {
        if measures(step, gap) { measures(smaller, gap) }
      }

      step = smaller
    }
  }

  max(step, 1)
}
