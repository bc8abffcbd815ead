import ./model
import ./panel { Panel }

fn random_study(tasters: Size, recipes: Size, levels: Int) -> Study {
  Study.new(Panel.parse(model.to_csv(model.random_scores(3, tasters, recipes, 5, levels))))
}

fn kind(levels: Int) -> Str {
  match Counter.new(random_study(12, 3, levels), 2_176_782_336) {
    :singles(_) => "singles"
    :doubles(_) => "doubles"
    :integers => "integers"
  }
}

test kind {
  9          => "singles"
  10_000     => "doubles"
  50_000_000 => "integers"
}

test "every counter has the walk's counts, deep inside a full panel's numbers" {
  study = random_study(12, 3, each(9, 100, 10_000, 4_000_000, 50_000_000))
  (start, end) = each((0, 9000), (1_234_567_890, 1_234_584_000), (2_176_773_000, 2_176_782_336))
  expect Counter.new(study, 2_176_782_336).count(study, start, end) == walk.count(study, start, end)
}

// Tasters who all agree give the largest spreads that a reach allows.
test "the largest scores that each float accepts are counted exactly" {
  top = each(273, 6_327_084)
  scores: model.Scores = List.filled_by(5, t => [[0, top], [t % 2, top - 1], [top, 0]])
  study = Study.new(Panel.parse(model.to_csv(scores)))
  counter = Counter.new(study, 7776)
  expect if top == 273 { counter is :singles(_) } else { counter is :doubles(_) }
  expect counter.count(study, 0, 7776) == walk.count(study, 0, 7776)
}
