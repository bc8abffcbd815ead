// Counts the arrangements that are at least as extreme as the real one.
import ./strength { Spread, Strength }
import ./study { Attribute }

// One attribute's counts.
pub data Hits {
  alone: Int = 0,   // its strength reached its real one
  family: Int = 0,  // its strength, or a weaker attribute's, reached its real one
}

pub fn Hits.add(edit self, more: Hits) {
  @alone += more.alone
  @family += more.family
}

// `hits` is in a Study's order, from the weakest attribute to the strongest.
pub data Tally { visited: Int, hits: List<Hits> }

pub fn Tally.new(attribute_count: Size) -> Tally {
  Tally { visited: 0, hits: List.filled(attribute_count, Hits {}) }
}

// Counts one arrangement, given each attribute's spread in it.
pub fn Tally.add(edit self, attributes: [Attribute], spreads: [Spread]) {
  require attributes.size == @hits.size, spreads.size == @hits.size

  var strongest = Strength { spread: 0, scale: 1 }
  for i, attribute in attributes {
    strength = Strength { spread: spreads[i], scale: attribute.observed.scale }
    if strength.reaches(strongest) { strongest = strength }
    @hits[i].alone += Int(spreads[i] >= attribute.observed.spread)
    @hits[i].family += Int(strongest.reaches(attribute.observed))
  }

  @visited += 1
}

// Adds the counts for other arrangements of the same study.
pub fn Tally.merge(edit self, other: Tally) {
  require other.hits.size == @hits.size

  @visited += other.visited
  for i, more in other.hits { @hits[i].add(more) }
}
