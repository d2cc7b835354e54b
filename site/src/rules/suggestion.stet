// An experiment that the player has asked for, which only stands for as long as the notes do.
import ./experiment { Experiment }
import ./study { Study }

pub type Suggestion {
  pub readonly experiment: Experiment,
  // The notes that it's about, with nothing else of the study.
  notes: Study,
}

pub fn Suggestion.new(experiment: Experiment, study: Study) -> Suggestion {
  Suggestion { experiment, notes: Study { finished: study.finished, current: study.current } }
}

pub fn Suggestion.stands_in(self, study: Study) -> Bool {
  not study.is_matched and study.finished == @notes.finished and study.current == @notes.current
}
