part of study

pub spec fn Study.real_totals(self, attribute: Int) -> List<Int> {
  range_list(0, @recipe_count).map(recipe => @given_to(recipe, attribute).sum())
}

// The points that each taster really gave a recipe.
pub spec fn Study.given_to(self, recipe: Int, attribute: Int) -> List<Int> {
  range_list(0, @taster_count).map(taster => @point(taster, recipe, attribute))
}

// One taster's points, by sheet.
pub spec fn Study.given_by(self, taster: Int, attribute: Int) -> List<Int> {
  range_list(0, @recipe_count).map(sheet => @point(taster, sheet, attribute))
}

// All the points of the first `tasters`.
pub spec fn Study.all_points(self, tasters: Int, attribute: Int) -> Int {
  if tasters <= 0 {
    0
  } else {
    @all_points(tasters - 1, attribute) + @given_by(tasters - 1, attribute).sum()
  }
}

// Where an item is, in a list that has one row after another.
pub spec fn position(row: Int, item: Int, width: Int) -> Int {
  opaque

  row * width + item
}

pub proof fn is_inside(row: Int, item: Int, rows: Int, width: Int) {
  require 0 <= row < rows, 0 <= item < width

  spec at = position(row, item, width)
  claim 0 <= at < rows * width and at / width == row and at % width == item
}

spec fn picked(numbers: [Int], positions: [Int]) -> List<Int> {
  positions.map(at => numbers.get(at) else 0)
}

proof fn keeps_sum(numbers: [Int], positions: [Int]) {
  require is_permutation(positions, range_list(0, numbers.size))
  claim picked(numbers, positions).sum() == numbers.sum()
}

spec fn Measured.is_from(self, panel: Panel) -> Bool {
  recipes = panel.recipes.size
  @points == points_of(panel, @attribute.column)
    and is_real_strength(@attribute.observed, @points, recipes)
    and @points.size == panel.tasters.size
    and @ranges.size == @points.size
    and @attribute.reach == @ranges.sum()
    and @attribute.reach * recipes <= max_span
    and every t, own in @points {
      own.size == recipes and every point in own { 0 <= point <= @ranges[t] }
    }
}

spec fn has_shape(points: [List<Int>], panel: Panel) -> Bool {
  points.size == panel.tasters.size and every own in points {
    own.size == panel.recipes.size and every point in own { point >= 0 }
  }
}

spec fn measures(step: Int, gap: Int) -> Bool {
  if step == 0 { gap == 0 } else { gap % step == 0 }
}
