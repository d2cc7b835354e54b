// The experiment that has been suggested in this tab, for as long as its steps are followed.
import ./address
import ./game
import ./rules/experiment { Step, best_experiment }
import ./rules/suggestion { Suggestion }
import ./visit { for_this_visit }

live asked = for_this_visit<Suggestion>(address.number, given => given.stands_in(game.study))
pub live shown = @asked.value

pub fn ask() {
  found = best_experiment(game.suspects, game.study.current.moves) else return
  @asked.keep(Suggestion(found, game.study))
}

// Call this just before the step goes in the notes. Any but the next takes the suggestion down.
pub fn tick_off(step: Step) {
  if @shown?.after(step, game.study) is some(ticked) { @asked.keep(ticked) } else { @asked.end() }
}
