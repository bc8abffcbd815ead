// Counts the arrangements that are at least as extreme as the real one.
import ./strength { Spread, Strength, is_at_least }
import ./study { Attribute }

// One attribute's counts.
pub data Hits {
  alone: Int = 0,   // its strength reached its real one
  family: Int = 0,  // its strength, or a weaker attribute's, reached its real one
} where 0 <= alone <= family

pub fn Hits.add(edit self, more: Hits) {
  self = Hits { alone: @alone + more.alone, family: @family + more.family }
}

// `hits` is in a Study's order, from the weakest attribute to the strongest.
pub data Tally { visited: Int, hits: List<Hits> }

pub fn Tally.new(attribute_count: Size) -> Tally {
  Tally { visited: 0, hits: List.filled(attribute_count, Hits {}) }
}

// Counts one arrangement, given each attribute's spread in it.
pub fn Tally.add(edit self, attributes: [Attribute], spreads: [Spread]) {
  require attributes.size == @hits.size, spreads.size == @hits.size

  // The arrangement is counted once, for just the attributes whose real strength it ties or beats.
  claim @visited == old @visited + 1 and @hits.size == old @hits.size
  claim every i in 0..@hits.size { is_counted((old @hits)[i], @hits[i], attributes, spreads, i) }

  var strongest = Strength { spread: 0, scale: 1 }
  for i, attribute in attributes {
    // `strongest` is the largest strength among the attributes so far.
    invariant every j in 0..i { is_at_least(strongest, strength_at(attributes, spreads, j)) }
    invariant (i == 0 and strongest.spread == 0)
      or any j in 0..i { strongest == strength_at(attributes, spreads, j) }

    strength = Strength { spread: spreads[i], scale: attribute.observed.scale }
    if strength.reaches(strongest) { strongest = strength }

    @hits[i].add(Hits {
      alone: Int(spreads[i] >= attribute.observed.spread),
      family: Int(strongest.reaches(attribute.observed)),
    })
  }

  @visited += 1
}

spec fn strength_at(attributes: [Attribute], spreads: [Spread], i: Int) -> Strength {
  Strength { spread: spreads[i], scale: attributes[i].observed.scale }
}

spec fn is_counted(
  before: Hits,
  after: Hits,
  attributes: [Attribute],
  spreads: [Spread],
  i: Int,
) -> Bool {
  real = attributes[i].observed
  is_alone = is_at_least(strength_at(attributes, spreads, i), real)
  is_family = any j in 0..i + 1 { is_at_least(strength_at(attributes, spreads, j), real) }
  after.alone == before.alone + Int(is_alone) and after.family == before.family + Int(is_family)
}

// Adds the counts for other arrangements of the same study.
pub fn Tally.merge(edit self, other: Tally) {
  require other.hits.size == @hits.size

  @visited += other.visited
  for i, more in other.hits { @hits[i].add(more) }
}
