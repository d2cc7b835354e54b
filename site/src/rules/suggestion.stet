// An experiment that the player has asked for, which stands for as long as its steps are followed.
import ./experiment { Experiment, Step }
import ./study { Study }

pub type Suggestion {
  pub readonly experiment: Experiment,
  // How many of its steps have been ticked off.
  pub readonly taken: Int = 0,
  // The notes as those steps should have left them, with nothing else of the study.
  notes: Study,
}

pub fn Suggestion.new(experiment: Experiment, study: Study) -> Suggestion {
  Suggestion { experiment, notes: Study { finished: study.finished, current: study.current } }
}

pub fn Suggestion.stands_in(self, study: Study) -> Bool {
  not study.is_matched and study.finished == @notes.finished and study.current == @notes.current
}

// Returns none once the last step has been taken.
pub fn Suggestion.next(self) -> Step? { @experiment.steps().get(@taken) }

// Ticks the step off, or returns none if it isn't the one that was next.
pub fn Suggestion.after(self, step: Step) -> Suggestion? {
  if @next() != step { return none }
  var notes = @notes
  match step {
    :press(move) => notes.current.moves.push(move)
    :new_batch => notes.start_batch()
  }

  Suggestion { ..self, taken: @taken + 1, notes }
}
