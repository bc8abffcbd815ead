test count {
  0, 3  => 1
  12, 2 => 4096
  12, 3 => 2_176_782_336
  12, 4 => 36_520_347_436_056_576
  62, 2 => 4_611_686_018_427_387_904
  63, 2 => none
  1, 20 => 2_432_902_008_176_640_000
  1, 21 => none
}

fn Arrangement.sheets(self) -> List<List<Size>> { @orders.map(order => copy order.sheets) }

test "one taster's orders are the plain changes" {
  expect List.filled_by(6, number => Arrangement.at(1, 3, number).sheets().flatten())
    == [[0, 1, 2], [0, 2, 1], [2, 0, 1], [2, 1, 0], [1, 2, 0], [1, 0, 2]]
}

test "a walk meets every arrangement once, and a jump lands where the walk does" {
  (tasters, recipes) = each((1, 2), (8, 2), (4, 3), (2, 4), (3, 4), (2, 5), (1, 7))
  total = count(tasters, recipes) else panic("it's small")
  var walker = Arrangement.at(tasters, recipes, 0), seen = Set<List<List<Size>>>()
  for number in 0..total {
    if number > 0 { _ = walker.advance() }
    expect walker == Arrangement.at(tasters, recipes, number)
    seen.add(walker.sheets())
  }

  expect seen.size == total
}

type Recipes = Int where 2 <= it <= 20

test "a step anywhere in the largest numberings is the one swap that it reports" (
  recipes: Recipes,
  draw: u64,
) {
  var tasters = 1
  while count(tasters + 1, recipes) is not none { tasters += 1 }
  total = count(tasters, recipes) else panic("it fits")
  number = Int(draw % u64(total - 1))

  var walker = Arrangement.at(tasters, recipes, number), expected = walker.sheets()
  swap = walker.advance()
  expected[swap.taster].swap(swap.recipe, swap.recipe + 1)
  expect walker.sheets() == expected
  expect walker == Arrangement.at(tasters, recipes, number + 1)
}
