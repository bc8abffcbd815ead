// One taster's labels. Their scores for one recipe make up a *sheet*, and an Order says which of
// their own sheets each recipe gets.

pub type Order { pub readonly sheets: List<Size> }
  // Each of the taster's sheets is used exactly once.
  claim is_permutation(@sheets, range_list(0, @sheets.size))

// The labels that the taster really gave.
pub fn Order.new(recipe_count: Size) -> Order {
  claim result.sheets == range_list(0, recipe_count)

  Order { sheets: List.filled_by(recipe_count, recipe => recipe) }
}

pub inline fn Order.swap(edit self, a: Size, b: Size) {
  require a < @sheets.size, b < @sheets.size
  claim @sheets.size == old @sheets.size
  claim @sheets == (old @sheets).with_item_at(a, (old @sheets)[b]).with_item_at(b, (old @sheets)[a])

  @sheets.swap(a, b)
}

// Goes back to the real labels.
pub inline fn Order.reset(edit self) {
  claim @sheets == range_list(0, old @sheets.size)

  for recipe in 0..@sheets.size { @sheets[recipe] = recipe }
}
