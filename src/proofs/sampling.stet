part of sampling

// The number of a sampled arrangement may not fit in 64 bits.
spec data Numbered { number: Int }

// Are these each attribute's spread, in the arrangement with this number?
spec fn are_spreads(spreads: [Spread], study: Study, number: Int) -> Bool {
  number >= 0 and every a, spread in spreads { spread == spread_at(study, number, a) }
}

// Does each of the first few tasters use each of their sheets once?
spec fn are_orders(orders: [List<Int>], study: Study) -> Bool {
  orders.size <= study.taster_count
    and every sheets in orders { is_permutation(sheets, range_list(0, study.recipe_count)) }
}

// The points that the first few tasters give a recipe, with their sheets in these orders.
spec fn total_in(study: Study, orders: [List<Int>], r: Int, a: Int) -> Int {
  last = orders.last() else return 0
  total_in(study, orders[..orders.size - 1], r, a)
    + study.point(orders.size - 1, last.get(r) else 0, a)
}

spec fn are_totals(totals: Totals, study: Study, orders: [List<Int>]) -> Bool {
  totals.recipe_count == study.recipe_count
    and totals.attribute_count == study.attributes.size
    and every r in 0..study.recipe_count {
      every a in 0..study.attributes.size { totals.at(r, a) == total_in(study, orders, r, a) }
    }
}

proof fn has_numbered_total(study: Study, orders: [List<Int>], number: Int, r: Int, a: Int) {
  require number >= 0, 0 <= r < study.recipe_count
  require every t, sheets in orders { sheets_at(number, t, study.recipe_count) == sheets }
  decreases orders.size
  claim total_in(study, orders, r, a) == total_at(study, 0, orders.size, number, r, a)

  if orders.size > 0 {
    has_numbered_total(study, orders[..orders.size - 1], number, r, a)
  }
}

proof fn total_fits(study: Study, orders: [List<Int>], r: Int, a: Int) {
  require are_orders(orders, study), 0 <= r < study.recipe_count, 0 <= a < study.attributes.size
  claim 0 <= total_in(study, orders, r, a) <= 1 << 30

  number = numbering.arrangement_number(orders, 0)
  numbering.none_is_missed(orders, study.recipe_count)
  has_numbered_total(study, orders, number, r, a)
  extremes.total_fits(study, 0, orders.size, number, r, a)
}

proof fn is_an_arrangement(study: Study, orders: [List<Int>], totals: Totals, spreads: [Spread]) {
  require orders.size == study.taster_count, are_orders(orders, study)
  require are_totals(totals, study, orders), spreads.size == study.attributes.size
  require every a, spread in spreads { spread == exact_spread(totals.own(a)) }

  spec number = numbering.arrangement_number(orders, 0)
  claim are_spreads(spreads, study, number)

  numbering.none_is_missed(orders, study.recipe_count)
  prove every a, spread in spreads { spread == spread_at(study, number, a) } by {
    prove every r in 0..study.recipe_count {
      totals.at(r, a) == total_at(study, 0, orders.size, number, r, a)
    } by {
      has_numbered_total(study, orders, number, r, a)
    }

    prove totals.own(a) == extremes.totals_at(study, study.taster_count, number, a)
  }
}
