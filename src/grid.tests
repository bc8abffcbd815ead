import ./model
import ./panel { Panel }

type Narrow = Int where 1 <= it <= 40

// Narrow rows, strips, bands and groups put ragged edges everywhere, even in a small study.
test "any range in any layout has the walk's counts" (
  seed: u32,
  a: u16,
  b: u16,
  min_columns: Narrow,
  strip_columns: Narrow,
  band_rows: Narrow,
) {
  (tasters, recipes, total) = each((1, 4, 24), (8, 2, 256), (3, 3, 216), (2, 4, 576))
  scores = model.random_scores(seed, tasters, recipes, 4, levels: each(2, 9))
  study = Study.new(Panel.parse(model.to_csv(scores)))
  singles = cutoffs.find<F32>(study, 24) else panic("small scores fit an F32")
  doubles = cutoffs.find<F64>(study, 53) else panic("small scores fit an F64")
  layout = Layout { min_columns, strip_columns, band_rows }

  start = Int(a) % total
  for (from, to) in [(0, total), (start, start + Int(b) % (total - start + 1))] {
    expected = walk.count(study, from, to)
    expect count<F32, 8>(study, singles, from, to, layout) == expected
    expect count<F64, 4>(study, doubles, from, to, layout) == expected
  }
}
