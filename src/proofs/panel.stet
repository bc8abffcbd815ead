part of panel

spec fn Panel.sheet(self, taster: Int, recipe: Int) -> List<Score>? {
  @sheets.get(taster * @recipes.size + recipe)
}

// A score, in billionths.
pub spec fn Panel.units(self, taster: Int, recipe: Int, attribute: Int) -> Int {
  if @sheet(taster, recipe)?.get(attribute) is some(score) { score.units } else { 0 }
}

pub spec fn Panel.is_on(self, scale: Scale) -> Bool {
  every sheet in @sheets { scale.has_all(sheet) }
}

// Is each of its sheets one of the other's?
pub spec fn Panel.is_from(self, whole: Panel) -> Bool {
  every sheet in @sheets { whole.sheets.has(sheet) }
}

// Does the row's own taster have its scores, for its own recipe?
spec fn Panel.has_row(self, row: Row) -> Bool {
  any t, taster in @tasters {
    any r, recipe in @recipes {
      is_same_name(taster, row.taster)
        and is_same_name(recipe, row.recipe)
        and @sheet(t, r) == row.scores
    }
  }
}

spec fn is_same_name(a: Text, b: Text) -> Bool { unicode.name_key(a) == unicode.name_key(b) }

spec fn is_summary(name: Str) -> Bool {
  unicode.name_key(name) is "average" | "avg" | "mean" | "median" | "sum" | "total"
}

// Have just the sheets before this taster's and recipe's been moved, each to its own place?
spec fn are_moved(
  all: Sheets,
  left: Sheets,
  ordered: [List<Score>],
  t: Int,
  r: Int,
  width: Int,
) -> Bool {
  ordered.size == t * width + r
    and ordered.size + left.size == all.size
    and (every key, scores in left {
      all.get(key) == scores and (key.0 > t or (key.0 == t and key.1 >= r))
    })
    and every key, scores in all {
      left.has(key) or ordered.get(key.0 * width + key.1) == scores
    }
}

spec fn is_among(sheet: List<Score>, sheets: Sheets) -> Bool {
  any _, scores in sheets { scores == sheet }
}

// Are the row's scores under the numbers of its two names?
spec fn is_filed(row: Row, sheets: Sheets, tasters: Names, recipes: Names) -> Bool {
  tasters.numbers.get(unicode.name_key(row.taster)) is some(t)
    and recipes.numbers.get(unicode.name_key(row.recipe)) is some(r)
    and sheets.get((t, r)) == row.scores
}
