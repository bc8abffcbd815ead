// Compares a panel's recipes two at a time.
import unicode
import ./findings { Alpha, Finding }
import ./method { Count, Method }
import ./numbering
import ./panel { Panel }
import ./study { Study }
import ./threads { ThreadCount }

// The positions of two of a panel's recipes. The second is compared against the first.
pub data Pair { first: Size, second: Size }

// Which pairs the user asked for.
pub type Choice = against(control: Text) | every_two

pub data UnknownRecipe { name: Text }

pub fn list(panel: Panel, choice: Choice) -> List<Pair> {
  match choice {
    :against(name) => against(recipe_named(panel, name), panel.recipes.size)
    :every_two => every_two(panel.recipes.size)
  }
}

fn recipe_named(panel: Panel, name: Str) -> Size {
  spec wanted = unicode.name_key(name)
  claim fails == every recipe in panel.recipes { unicode.name_key(recipe) != wanted }
  claim if succeeds { unicode.name_key(panel.recipes[result]) == wanted }

  key = unicode.name_key(name)
  panel.recipes.find_where(recipe => unicode.name_key(recipe) == key)
    else fail UnknownRecipe { name: unicode.trim(name) }
}

fn against(first: Size, recipe_count: Size) -> List<Pair> {
  require first < recipe_count

  // Each of the other recipes is there once, in order.
  claim result.size == recipe_count - 1
  claim every i, pair in result { pair.first == first and pair.second == i + Int(i >= first) }

  var pairs = List<Pair>()
  for second in 0..recipe_count {
    invariant pairs.size == second - Int(second > first)

    if second != first { pairs.push(Pair { first, second }) }
  }

  pairs
}

fn every_two(recipe_count: Size) -> List<Pair> {
  // Every two recipes are there once, with the earlier one first.
  claim every pair: Pair {
    result.count_of(pair) == Int(pair.first < pair.second < recipe_count)
  }

  var pairs = List<Pair>()
  for first in 0..recipe_count {
    for second in first + 1..recipe_count {
      invariant every pair: Pair {
        is_done = pair.first < first or (pair.first == first and pair.second < second)
        pairs.count_of(pair) == Int(pair.first < pair.second < recipe_count and is_done)
      }

      pairs.push(Pair { first, second })
    }
  }

  pairs
}

// Fails if a pair's totals wouldn't fit, so that nobody waits for counts that won't be printed.
pub fn check_sizes(panel: Panel, pairs: [Pair]) {
  for pair in pairs { _ = Study.new(panel.only(pair.first, pair.second)) }
}

// What the test found for one pair, with its strongest attribute first.
pub data Comparison { pair: Pair, found: List<Finding> }

// Only one pair's study is held at a time, since together they may be far larger than the panel.
pub fn compare(
  panel: Panel,
  pairs: [Pair],
  method: Method,
  alpha: Alpha,
  thread_count: ThreadCount,
) -> List<Comparison> {
  proved require if method is :exact(all) { all == numbering.total(panel.tasters.size, 2) }

  // Each pair's findings come from a panel of just its two recipes, and allow for all the pairs.
  claim if succeeds {
    result.size == pairs.size and every i, pair in pairs {
      result[i].pair == pair
        and result[i].found == findings_of(
          panel.only(pair.first, pair.second),
          method,
          alpha,
          pairs.size,
          thread_count,
        )
    }
  }

  claim if succeeds {
    every each in result { allows_for(each.found, method, alpha, result.size) }
  }

  pairs.map(pair => {
    two = panel.only(pair.first, pair.second)
    Comparison { pair, found: findings_of(two, method, alpha, pairs.size, thread_count) }
  })
}

fn findings_of(
  two: Panel,
  method: Method,
  alpha: Alpha,
  pair_count: Count,
  thread_count: ThreadCount,
) -> List<Finding> {
  proved require if method is :exact(all) {
    all == numbering.total(two.tasters.size, two.recipes.size)
  }

  // It's counted as any panel is, and each arrangement or sample is visited once.
  claim before findings.list(shown, used, figures, _, _) {
    last Study.new(source) returned made
      and identical(source, two)
      and identical(made, shown)
      and last Method.count(_, counted, _) returned found
      and identical(counted, shown)
      and identical(found, figures)
      and used == method
      and figures.covers(0, method.size())
  }

  claim if succeeds { allows_for(result, method, alpha, pair_count) }

  study = Study.new(two)
  findings.list(study, method, method.count(study, thread_count), alpha, pair_count)
}

// Does each yes have an adjusted p-value that, times the number of pairs, is at most alpha?
pub spec fn allows_for(found: [Finding], method: Method, alpha: Alpha, pair_count: Int) -> Bool {
  real = Int(method is :sampled(_, _))  // An estimate counts the real arrangement too.
  every finding in found {
    if finding.verdict == :yes {
      (finding.adjusted + real) * pair_count * 1_000_000_000 <= alpha.units * (method.size() + real)
    }
  }
}
