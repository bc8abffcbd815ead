// Panels and studies for the tests of the program's modules. These helpers are kept out of
// model.tests, which has to share no code with the program.
import ./arrangement
import ./model { Scores }
import ./panel { Panel }
import ./study { Study }
import ./tally { Tally }
import ./walk

pub fn panel_of(scores: Scores) -> Panel { Panel.parse(model.to_csv(scores)) }

pub fn study_of(scores: Scores) -> Study { Study.new(panel_of(scores)) }

pub fn arrangements_of(study: Study) -> Int {
  arrangement.count_of_few(study.taster_count, study.recipe_count)
}

// Counts every arrangement, one at a time and on one thread.
pub fn walk_all(study: Study) -> Tally { walk.count(study, 0, arrangements_of(study)) }

// Only the first taster gives anything but 0.
pub fn one_opinion(first: Str, second: Str, tasters: Size) -> Panel {
  others = List.filled_by(tasters - 1, i => "u{i},A,0\nu{i},B,0\n")
  Panel.parse("taster,recipe,x\nt,A,{first}\nt,B,{second}\n{others.join("")}")
}
