// A panel in the form that the counting loops want: small integers, side by side.
import ./panel { BadPanel, Panel }
import ./strength { Spread, Strength, spread_of }

// The most that an attribute's reach may be, times the number of recipes. Every total then fits in
// an i32, and every spread in an Int.
const max_span = 1 << 31

pub data Attribute {
  column: Size,        // its position among the panel's attributes
  observed: Strength,  // with the labels that the tasters really gave
  reach: Size,         // the highest total of points that any arrangement gives a recipe
}

// The attributes run from the weakest to the strongest.
pub type Study {
  pub readonly taster_count: Size,
  pub readonly recipe_count: Size,
  pub readonly attributes: List<Attribute>,
  points: List<i32>,  // by taster, then recipe, then attribute
} where recipe_count >= 2, attributes.size >= 1

pub fn Study.new(panel: Panel) -> Study {
  var columns = List.filled_by(panel.attributes.size, column => Column.new(panel, column))
  columns.reverse()  // Reports list the strongest first, and ties there keep the file's order.
  columns.sort_with((a, b) => not a.attribute.observed.reaches(b.attribute.observed))

  var points = List<i32>()
  for sheet in 0..panel.tasters.size * panel.recipes.size {
    for column in columns { points.push(i32(column.points[sheet])) }
  }

  Study {
    taster_count: panel.tasters.size,
    recipe_count: panel.recipes.size,
    attributes: columns.map(column => column.attribute),
    points,
  }
}

// The points that a taster gave a recipe, for each attribute. A sheet is always moved whole, which
// keeps the correlations between attributes.
pub inline fn Study.sheet(self, taster: Size, recipe: Size) -> [i32] {
  @points[(taster * @recipe_count + recipe) * @attributes.size..][..@attributes.size]
}

// All of an attribute's points, which the recipes' totals add up to in every arrangement.
pub fn Study.sum(self, attribute: Size) -> Int {
  var sum = 0
  for at in attribute..@points.size by @attributes.size { sum += @points[at] }
  sum
}

// The spread of one taster's own points for an attribute.
pub fn Study.own_spread(self, taster: Size, attribute: Size) -> Spread {
  spread_of(List.filled_by(@recipe_count, recipe => Int(@sheet(taster, recipe)[attribute])))
}

// The same study, starting with the tasters whose labels matter least. It has the same exact
// counts.
pub fn Study.quietest_first(self) -> Study {
  tasters = List.filled_by(@taster_count, taster => taster).sorted_by(taster => {
    var influence = 0.0
    for i, attribute in @attributes {
      influence += (F64(@own_spread(taster, i)) / F64(attribute.observed.scale)).sqrt()
    }

    influence
  })

  size = @recipe_count * @attributes.size
  Study { ..self, points: tasters.flat_map(taster => @points.chunk(taster, size).list()) }
}

// The study of just one of its attributes.
pub fn Study.only(self, attribute: Size) -> Study {
  points = @points.chunks(@attributes.size).map(sheet => sheet[attribute])
  Study { ..self, attributes: [@attributes[attribute]], points }
}

// One attribute's points, by taster and then recipe.
data Column { attribute: Attribute, points: List<Int> }

fn Column.new(panel: Panel, column: Size) -> Column {
  recipe_count = panel.recipes.size
  points = points_of(panel, column)
  var reach: i128 = 0
  for own in points.chunks(recipe_count) { reach += own.max() else panic("there are recipes") }
  if reach > max_span / recipe_count {
    name = panel.attributes[column]
    fail BadPanel { message: "the scores for {name} have too many digits to count; round them" }
  }

  var totals = List.filled(recipe_count, 0), scale = 0
  for own in points.chunks(recipe_count) {
    scale += spread_of(own)
    for recipe, point in own { totals[recipe] += point }
  }

  // If no taster saw any difference, every spread is 0, and any scale will do.
  observed = Strength { spread: spread_of(totals), scale: if scale == 0 { 1 } else { scale } }
  Column { attribute: Attribute { column, observed, reach: Int(reach) }, points }
}

// A point is the largest step that measures every score from its taster's lowest. Neither the
// shift nor the unit changes a Strength.
fn points_of(panel: Panel, column: Size) -> List<Int> {
  var gaps = List<Int>(), step = 0
  for taster in 0..panel.tasters.size {
    own = List.filled_by(panel.recipes.size, recipe => panel.score(taster, recipe, column).units)
    lowest = own.min() else panic("there are recipes")
    for score in own {
      gaps.push(score - lowest)
      step = step.gcd(score - lowest)
    }
  }

  if step == 0 { gaps } else { gaps.map(gap => gap / step) }
}
