// The recipes' mean scores, rounded for printing.
import ./panel { Panel }
import ./score { Billionths }

// The number `digits / 10^places`.
pub data Mean { digits: i128, places: Int }

pub fn Mean.text(self) -> Text {
  claim every byte in result.bytes { byte is '0'..='9' | '.' | '-' }

  unit = 10.pow(@places)
  sign = if @digits < 0 { "-" } else { "" }
  "{sign}{@digits.abs() / unit}.{Int(@digits.abs() % unit).zero_pad(@places)}"
}

pub fn Mean.with_sign(self) -> Text {
  if @digits > 0 { "+{@text()}" } else { @text() }
}

// Each recipe's mean score, to two more places than the attribute's scores have.
pub fn by_recipe(panel: Panel, attribute: Size) -> List<Mean> {
  step = last_place(panel, attribute)
  List.filled_by(panel.recipes.size, recipe => {
    mean(total(panel, recipe, attribute), panel.tasters.size, step)
  })
}

// A pair's second mean minus its first. Only the difference is rounded.
pub fn difference(two: Panel, attribute: Size) -> Mean {
  gain = total(two, 1, attribute) - total(two, 0, attribute)
  mean(gain, two.tasters.size, last_place(two, attribute))
}

// What the last decimal place of an attribute's scores is worth, in billionths.
fn last_place(panel: Panel, attribute: Size) -> Int {
  var step = Billionths(1).units
  for taster in 0..panel.tasters.size {
    for recipe in 0..panel.recipes.size {
      while panel.score(taster, recipe, attribute).units % step != 0 { step /= 10 }
    }
  }

  step
}

// The sum of a recipe's scores, in billionths.
pub fn total(panel: Panel, recipe: Size, attribute: Size) -> i128 {
  claim result == exact_total(panel, recipe, attribute)

  var sum: i128 = 0
  for taster in 0..panel.tasters.size { sum += panel.score(taster, recipe, attribute).units }

  sum
}

pub spec fn exact_total(panel: Panel, recipe: Int, attribute: Int) -> Int {
  range_list(0, panel.tasters.size).sum(taster => panel.units(taster, recipe, attribute))
}

fn mean(sum: i128, taster_count: Size, step: Int) -> Mean {
  digits =
    (sum * 100).div_round(i128(taster_count) * step, :half_up) else panic("there are tasters")
  Mean { digits, places: Billionths.places - step.ilog10() + 2 }
}
