// Tiles for tests, with what each cell's squared distance should be.
import random
import ./arrangement
import ./edge { Edge, side }
import ./fixtures { study_of }
import ./keys { Keys }
import ./model
import ./strength { Strength, spread_of }
import ./study { Study }
import ./walk { Walker }

pub data Crossing {
  study: Study,
  keys: Keys,
  rows: Edge<side>,
  steps: Edge<side>,
  columns: Edge<32>,
}

// No more recipes than this can be counted in a grid.
type Recipes = Int where 2 <= it <= 12
type Bits = Int where 1 <= it <= 24

// Tasters who agree give the largest squares, which are the ones that are rounded most.
pub data Shape { seed: u32, recipes: Recipes, bits: Bits, is_agreed: Bool }

pub fn Crossing.new(shape: Shape) -> Crossing {
  few = arrangement.tasters_within(31, 5, shape.recipes) + 1
  var scores = model.random_scores(shape.seed, 3 * few, shape.recipes, 2, levels: 1 << shape.bits)
  if shape.is_agreed { scores = model.agreed(scores) }
  study = study_of(scores)
  keys = Keys.new(study)

  // Edges that start at the same number keep that agreement.
  var rng = random.new(shape.seed)
  start = rng.below(arrangement.count_of_few(few, shape.recipes))
  Crossing {
    columns: edge_of<32>(study, keys, 0, few, start),
    steps: edge_of<side>(study, keys, few, 2 * few, start),
    rows: edge_of<side>(study, keys, 2 * few, 3 * few, start),
    study,
    keys,
  }
}

fn edge_of<lanes>(study: Study, keys: Keys, from: Size, to: Size, start: Int) -> Edge<lanes> {
  var made = Edge<lanes>.new(study, start), walker = Walker.new(study, from, to, start)
  made.refill(study, keys, edit walker, arrangement.count_of_few(to - from, study.recipe_count))
  made
}

pub data Truth { line: Size, column: Size, attribute: Size, strength: Strength, square: F64 }

// Each attribute's strength in each cell, from integers.
pub fn Crossing.truths(self) -> List<Truth> {
  var all = List<Truth>()
  unit = keys.unit_of(@study)
  for r, row in @rows.totals[..@rows.count] {
    for s, step in @steps.totals[..@steps.count] {
      for column, own in @columns.totals[..@columns.count] {
        for attribute, real in @study.attributes {
          spread = spread_of(List.filled_by(@study.recipe_count, recipe => {
            row.get(recipe, attribute) + step.get(recipe, attribute) + own.get(recipe, attribute)
          }))

          divisor = real.observed.divisor
          square = F64(spread) / F64(divisor) * unit
          all.push(Truth {
            line: r * side + s,
            column,
            attribute,
            strength: Strength { spread, divisor },
            square,
          })
        }
      }
    }
  }

  all
}
