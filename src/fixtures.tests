// Takes the model's scores into the program, for the tests of its modules. These helpers are kept
// out of model.tests, which has to share no code with the program.
import ./arrangement
import ./model { Scores }
import ./panel { Panel }
import ./study { Study }
import ./tally { Tally }
import ./walk

pub fn panel_of(scores: Scores) -> Panel { Panel.parse(model.to_csv(scores)) }

pub fn study_of(scores: Scores) -> Study { Study.new(panel_of(scores)) }

pub fn arrangements_of(study: Study) -> Int {
  arrangement.count_of_few(study.taster_count, study.recipe_count)
}

// Counts every arrangement, one at a time and on one thread.
pub fn walk_all(study: Study) -> Tally { walk.count(study, 0, arrangements_of(study)) }
