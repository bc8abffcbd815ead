// The test as a textbook gives it, slowly. It calls none of the program's code.
import random

// Scores by taster, recipe and attribute.
pub type Scores = List<List<List<Int>>>

// How many arrangements are at least as extreme as the real one, for one attribute.
pub data Expected { alone: Int, adjusted: Int }

// Scores from 0 up to `levels`. The even attributes favor the last recipe.
pub fn random_scores(
  seed: Int,
  tasters: Size,
  recipes: Size,
  attributes: Size,
  levels: Int,
) -> Scores {
  var rng = random.new(seed)
  List.filled_by(tasters, _ => List.filled_by(recipes, recipe => {
    List.filled_by(attributes, attribute => {
      score = rng.below(levels)
      if recipe == recipes - 1 and attribute % 2 == 0 {
        max(score, rng.below(levels))
      } else {
        score
      }
    })
  }))
}

// The same scores, but with every taster close to the first.
pub fn agreed(scores: Scores) -> Scores {
  var close = copy scores
  for edit sheets in close {
    for r, edit sheet in sheets {
      for a, edit score in sheet { score = scores[0][r][a] + score / 64 }
    }
  }

  close
}

// Uniform scores seldom come within rounding of a tie. These kinds of attribute often do.
type Kind = uniform | agreed | balanced | two_ends | one_taster | like_the_last

// Each attribute has its own kind and its own scale, up to the widest that's accepted.
pub fn awkward_scores(seed: Int, tasters: Size, recipes: Size, attributes: Size) -> Scores {
  var rng = random.new(seed), scores = random_scores(seed, tasters, recipes, attributes, levels: 1)
  for a in 0..attributes {
    kind = Kind.all[rng.below(Kind.all.size)]
    top = max(((1 << 31) / recipes / tasters - attributes) >> rng.below(30), 1)
    noise = 1 + rng.below(2)
    usual = List.filled_by(recipes, _ => rng.below(top + 1))
    for t, edit sheets in scores {
      for r, edit sheet in sheets {
        sheet[a] = rng.below(noise) + match kind {
          :uniform => rng.below(top + 1)
          :agreed => usual[r]
          :balanced => usual[(r + t) % recipes]
          :two_ends => top * rng.below(2)
          :one_taster => if t == 1 { usual[r] } else { 0 }
          :like_the_last => if a > 0 { sheet[a - 1] } else { 0 }
        }
      }
    }
  }

  scores
}

// The attributes are named a0, a1 and so on.
pub fn to_csv(scores: Scores) -> Text {
  var text = "taster,recipe,{List.filled_by(scores[0][0].size, i => "a{i}").join(",")}\n"
  for taster, sheets in scores {
    for recipe, sheet in sheets {
      text.add("t{taster},r{recipe},{sheet.map(score => "{score}").join(",")}\n")
    }
  }

  text
}

// Every way to rearrange the scores within each taster.
fn rearrangements(scores: Scores) -> List<Scores> {
  var all: List<Scores> = [[]]
  for sheets in scores {
    orders = permutations(sheets)
    all = all.flat_map(earlier => orders.map(order => earlier + [order]))
  }

  all
}

fn permutations(sheets: [List<Int>]) -> List<List<List<Int>>> {
  if sheets.is_empty() { return [[]] }
  var all = List<List<List<Int>>>()
  for i, first in sheets {
    var others = copy sheets
    _ = others.remove(i)
    for rest in permutations(others) { all.push([first] + rest) }
  }

  all
}

// The F ratio of a two-way analysis of variance, but for its degrees of freedom, which are the same
// for every attribute. Both sums of squares are multiplied by the square of the number of scores.
data FRatio { recipes: i128, residual: i128 }

fn f_ratio(scores: Scores, attribute: Size) -> FRatio {
  cells = scores.map(sheets => sheets.map(sheet => sheet[attribute]))
  (tasters, recipes) = (cells.size, cells[0].size)
  grand = cells.sum(row => row.sum())
  var ratio = FRatio { recipes: 0, residual: 0 }
  for recipe in 0..recipes {
    effect = i128(recipes * cells.sum(row => row[recipe]) - grand)
    for row in cells {
      residual = tasters * recipes * row[recipe] - tasters * row.sum() - effect
      ratio.recipes += effect * effect
      ratio.residual += residual * residual
    }
  }

  // With no variation at all, F counts as 0.
  if ratio == FRatio { recipes: 0, residual: 0 } {
    FRatio { recipes: 0, residual: 1 }
  } else {
    ratio
  }
}

fn at_least(a: FRatio, b: FRatio) -> Bool { a.recipes * b.residual >= b.recipes * a.residual }

// Westfall and Young's step-down: an attribute's adjusted count is the largest, over the attributes
// at least as strong as it, of how often the maximum over those no stronger than that one reaches
// it.
pub fn expected_counts(scores: Scores) -> List<Expected> {
  attributes = List.filled_by(scores[0][0].size, attribute => attribute)
  real = attributes.map(a => f_ratio(scores, a))
  all = rearrangements(scores).map(other => attributes.map(a => f_ratio(other, a)))
  steps = real.map(bar => all.count(ratios => {
    attributes.any(a => at_least(bar, real[a]) and at_least(ratios[a], bar))
  }))

  attributes.map(a => Expected {
    alone: all.count(ratios => at_least(ratios[a], real[a])),
    adjusted: attributes.filter(b => at_least(real[b], real[a])).map(b => steps[b]).max()
      else panic("an attribute is as strong as itself"),
  })
}
