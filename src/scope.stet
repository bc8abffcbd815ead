// What a run tests. A whole panel is one test, and each pair is a test of a panel of two recipes.
import ./pairs { Choice, Pair }
import ./panel { Panel }
import ./study { Study }

pub type Scope = whole | pairs(List<Pair>)

pub fn Scope.new(panel: Panel, choice: Choice?) -> Scope {
  // It has just the pairs that were asked for.
  claim if succeeds {
    if choice is some(asked) {
      last pairs.list(source, given) returned listed
        and identical(source, panel)
        and given == asked
        and result == :pairs(listed)
    } else {
      result == :whole
    }
  }

  if choice is some(asked) { :pairs(pairs.list(panel, asked)) } else { :whole }
}

// How many tests share alpha.
pub fn Scope.test_count(self) -> Size {
  claim result == if self is :pairs(all) { all.size } else { 1 }

  match self {
    :whole => 1
    :pairs(all) => all.size
  }
}

// How many recipes each test has.
pub fn Scope.recipe_count(self, panel: Panel) -> Size {
  claim result == if self is :pairs(_) { 2 } else { panel.recipes.size }

  match self {
    :whole => panel.recipes.size
    :pairs(_) => 2
  }
}

// The study for the test with that number.
pub fn Scope.study(self, panel: Panel, number: Size) -> Study {
  // A pair's comes from a panel of just its two recipes.
  claim if succeeds {
    last Study.new(source) returned made and identical(made, result) and match self {
      :whole => identical(source, panel)
      :pairs(all) => identical(source, panel.only(all[number].first, all[number].second))
    }
  }

  match self {
    :whole => Study.new(panel)
    :pairs(all) => Study.new(panel.only(all[number].first, all[number].second))
  }
}
