// Compares a panel's recipes two at a time.
import unicode
import ./findings { Alpha, Finding }
import ./method { Method }
import ./numbering
import ./panel { Panel }
import ./study { Study }
import ./threads { ThreadCount }

// The positions of two of a panel's recipes. The second is compared against the first.
pub data Pair { first: Size, second: Size }

// Which pairs the user asked for.
pub type Choice = against(control: Text) | every_two

pub data UnknownRecipe { name: Text }

pub fn list(panel: Panel, choice: Choice) -> List<Pair> {
  match choice {
    :against(name) => against(recipe_named(panel, name), panel.recipes.size)
    :every_two => every_two(panel.recipes.size)
  }
}

fn recipe_named(panel: Panel, name: Str) -> Size {
  key = unicode.name_key(name)
  panel.recipes.find_where(recipe => unicode.name_key(recipe) == key)
    else fail UnknownRecipe { name: unicode.trim(name) }
}

fn against(first: Size, recipe_count: Size) -> List<Pair> {
  var pairs = List<Pair>()
  for second in 0..recipe_count {
    if second != first { pairs.push(Pair { first, second }) }
  }

  pairs
}

fn every_two(recipe_count: Size) -> List<Pair> {
  var pairs = List<Pair>()
  for first in 0..recipe_count {
    for second in first + 1..recipe_count { pairs.push(Pair { first, second }) }
  }

  pairs
}

// Fails if a pair's totals wouldn't fit, so that nobody waits for counts that won't be printed.
pub fn check_sizes(panel: Panel, pairs: [Pair]) {
  for pair in pairs { _ = Study.new(panel.only(pair.first, pair.second)) }
}

// What the test found for one pair, with its strongest attribute first.
pub data Comparison { pair: Pair, found: List<Finding> }

// Only one pair's study is held at a time, since together they may be far larger than the panel.
pub fn compare(
  panel: Panel,
  pairs: [Pair],
  method: Method,
  alpha: Alpha,
  thread_count: ThreadCount,
) -> List<Comparison> {
  proved require if method is :exact(all) { all == numbering.total(panel.tasters.size, 2) }

  var compared = List<Comparison>()
  for pair in pairs {
    study = Study.new(panel.only(pair.first, pair.second))
    tally = method.count(study, thread_count)
    found = findings.list(study, method, tally, alpha, pairs.size)
    compared.push(Comparison { pair, found })
  }

  compared
}
