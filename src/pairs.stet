// Lists the pairs of recipes that are to be compared.
import unicode
import ./panel { Panel }

// The positions of two of a panel's recipes. The second is compared against the first.
pub data Pair { first: Size, second: Size }

// Which pairs the user asked for.
pub type Choice = against(control: Text) | every_two

pub data UnknownRecipe { name: Text }

pub fn list(panel: Panel, choice: Choice) -> List<Pair> {
  match choice {
    :against(name) => against(recipe_named(panel, name), panel.recipes.size)
    :every_two => every_two(panel.recipes.size)
  }
}

fn recipe_named(panel: Panel, name: Str) -> Size {
  spec wanted = unicode.name_key(name)
  claim fails == every recipe in panel.recipes { unicode.name_key(recipe) != wanted }
  claim if succeeds { unicode.name_key(panel.recipes[result]) == wanted }

  key = unicode.name_key(name)
  panel.recipes.find_where(recipe => unicode.name_key(recipe) == key)
    else fail UnknownRecipe { name: unicode.trim(name) }
}

fn against(first: Size, recipe_count: Size) -> List<Pair> {
  require first < recipe_count

  // Each of the other recipes is there once, in order.
  claim result.size == recipe_count - 1
  claim every i, pair in result { pair.first == first and pair.second == i + Int(i >= first) }

  var pairs = List<Pair>()
  for second in 0..recipe_count {
    invariant pairs.size == second - Int(second > first)

    if second != first { pairs.push(Pair { first, second }) }
  }

  pairs
}

fn every_two(recipe_count: Size) -> List<Pair> {
  // Every two recipes are there once, with the earlier one first.
  claim every pair: Pair {
    result.count_of(pair) == Int(pair.first < pair.second < recipe_count)
  }

  var pairs = List<Pair>()
  for first in 0..recipe_count {
    for second in first + 1..recipe_count {
      invariant every pair: Pair {
        is_done = pair.first < first or (pair.first == first and pair.second < second)
        pairs.count_of(pair) == Int(pair.first < pair.second < recipe_count and is_done)
      }

      pairs.push(Pair { first, second })
    }
  }

  pairs
}
