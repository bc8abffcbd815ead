// Counts the arrangements that are at least as extreme as the real one.
import ./strength { Spread, Strength, is_at_least }
import ./study { Attribute }

// One attribute's counts.
pub data Hits {
  alone: Int = 0,   // its strength reached its real one
  family: Int = 0,  // its strength, or a weaker attribute's, reached its real one
} where 0 <= alone <= family

pub fn Hits.add(edit self, more: Hits) {
  self = Hits { alone: @alone + more.alone, family: @family + more.family }
}

// `hits` is in a Study's order, from the weakest attribute to the strongest.
pub type Tally {
  pub readonly visited: Int,
  pub hits: List<Hits>,
  numbers: ProofOnly<Numbers>,  // of the arrangements or samples that were visited
}
  claim @visited == @numbers.list.size

pub spec data Numbers { list: List<Int> }

pub Tally is Equal {
  fn equals(self, other: Tally) -> Bool { @visited == other.visited and @hits == other.hits }
}

// How many times this number was visited.
pub spec fn Tally.times(self, number: Int) -> Int { @numbers.list.count_of(number) }

// Was each of the numbers `start..end` visited once, and no other?
pub spec fn Tally.covers(self, start: Int, end: Int) -> Bool {
  @visited == end - start and every n: Int { @times(n) == Int(start <= n < end) }
}

pub fn Tally.new(attribute_count: Size) -> Tally {
  claim result.covers(0, 0)
  claim result.hits.size == attribute_count and every hits in result.hits { hits == Hits {} }

  Tally {
    visited: 0,
    hits: List.filled(attribute_count, Hits {}),
    numbers: proof_only(Numbers { list: [] }),
  }
}

// Notes some visits, whose hits are the caller's to add.
pub inline fn Tally.visit(edit self, count: Int, numbers: ProofOnly<Numbers>) {
  proved require count == numbers.list.size
  claim @visited == old @visited + count and identical(@hits, old @hits)
  claim every n: Int { @times(n) == (old self).times(n) + numbers.list.count_of(n) }

  @numbers = proof_only(Numbers { list: @numbers.list + numbers.list })
  @visited += count
}

// Counts one arrangement, given each attribute's spread in it.
pub fn Tally.add(edit self, number: Int, attributes: [Attribute], spreads: [Spread]) {
  require attributes.size == @hits.size, spreads.size == @hits.size

  // The arrangement is counted once, for just the attributes whose real strength it ties or beats.
  claim @visited == old @visited + 1 and @hits.size == old @hits.size
  claim every n: Int { @times(n) == (old self).times(n) + Int(n == number) }
  claim every i in 0..@hits.size { is_counted((old @hits)[i], @hits[i], attributes, spreads, i) }

  var strongest = Strength { spread: 0, divisor: 1 }
  for i, attribute in attributes {
    // `strongest` is the largest strength among the attributes so far.
    invariant every j in 0..i { is_at_least(strongest, strength_at(attributes, spreads, j)) }
    invariant (i == 0 and strongest.spread == 0)
      or any j in 0..i { strongest == strength_at(attributes, spreads, j) }

    strength = Strength { spread: spreads[i], divisor: attribute.observed.divisor }
    if strength.reaches(strongest) { strongest = strength }

    @hits[i].add(Hits {
      alone: Int(spreads[i] >= attribute.observed.spread),
      family: Int(strongest.reaches(attribute.observed)),
    })
  }

  @visit(1, proof_only(Numbers { list: [number] }))
}

spec fn strength_at(attributes: [Attribute], spreads: [Spread], i: Int) -> Strength {
  Strength { spread: spreads[i], divisor: attributes[i].observed.divisor }
}

spec fn is_counted(
  before: Hits,
  after: Hits,
  attributes: [Attribute],
  spreads: [Spread],
  i: Int,
) -> Bool {
  real = attributes[i].observed
  is_alone = is_at_least(strength_at(attributes, spreads, i), real)
  is_family = any j in 0..i + 1 { is_at_least(strength_at(attributes, spreads, j), real) }
  after.alone == before.alone + Int(is_alone) and after.family == before.family + Int(is_family)
}

// Adds the counts for other arrangements of the same study.
pub fn Tally.merge(edit self, other: Tally) {
  require other.hits.size == @hits.size
  claim @visited == old @visited + other.visited and @hits.size == old @hits.size
  claim every n: Int { @times(n) == (old self).times(n) + other.times(n) }
  claim every i, more in other.hits {
    @hits[i].alone == (old @hits)[i].alone + more.alone
      and @hits[i].family == (old @hits)[i].family + more.family
  }

  @visit(other.visited, other.numbers)
  for i, more in other.hits { @hits[i].add(more) }
}
