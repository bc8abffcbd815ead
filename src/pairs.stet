// Compares a panel's recipes two at a time.
import unicode
import ./panel { Panel }

// The positions of two of a panel's recipes. The second is compared against the first.
pub data Pair { first: Size, second: Size }

// Which pairs the user asked for.
pub type Choice = against(control: Text) | every_two

pub data UnknownRecipe { name: Text }

pub fn list(panel: Panel, choice: Choice) -> List<Pair> {
  match choice {
    :against(name) => against(recipe_named(panel, name), panel.recipes.size)
    :every_two => every_two(panel.recipes.size)
  }
}

fn recipe_named(panel: Panel, name: Str) -> Size {
  key = unicode.name_key(name)
  panel.recipes.find_where(recipe => unicode.name_key(recipe) == key)
    else fail UnknownRecipe { name: unicode.trim(name) }
}

fn against(first: Size, recipe_count: Size) -> List<Pair> {
  var pairs = List<Pair>()
  for second in 0..recipe_count {
    if second != first { pairs.push(Pair { first, second }) }
  }

  pairs
}

fn every_two(recipe_count: Size) -> List<Pair> {
  var pairs = List<Pair>()
  for first in 0..recipe_count {
    for second in first + 1..recipe_count { pairs.push(Pair { first, second }) }
  }

  pairs
}
