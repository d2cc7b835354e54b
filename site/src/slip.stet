// The slip of paper with a suggested experiment. It lies under the controls, so that it can be
// followed on a phone, and takes no room from the notes.
import icons { Icon }
import ./game
import ./oven_panel { MoveIcon }
import ./picture/loaves { LoafBadge }
import ./rules/experiment { Answer, Step }
import ./rules/suggestion { Suggestion }
import ./words

pub view Slip() {
  fn ask() {
    game.suggest()
    Window.scroll_into_view("suggestion")
  }

  <section class="suggestion" id="suggestion" aria-label="Suggestion">
    <div class="buttons">
      <button disabled={game.suspects.size == 1} on.click={ask()}>
        <Icon name={icons.flask_conical}/>"Suggest an experiment"
      </button>
    </div>
    <p class="sr-only" role="status">
      if game.suggestion is some(shown) { {announcement(shown)} }
    </p>
    if game.suggestion is some(shown) {
      <div class="slip paper light">
        <ol class="plan" aria-label="Steps">
          for place, step in shown.experiment.steps() key place { <PlannedStep step={step}/> }
        </ol>
        <h3 id="forecast">"What the last step could do"</h3>
        <ul class="forecast" aria-labelledby="forecast">
          for place, answer in shown.experiment.forecast key place { <Forecast answer={answer}/> }
        </ul>
      </div>
    }
  </section>
}

fn announcement(shown: Suggestion) -> Text {
  names = shown.experiment.steps().map(step => words.step_name(step).lower_ascii())
  "Try this: {names.join(", ")}."
}

view PlannedStep(step: Step) {
  <li>
    match step {
      :press(move) => <MoveIcon move={move}/>
      :new_batch => <Icon name={icons.rotate_ccw}/>
    }
    {words.step_name(step)}
  </li>
}

view Forecast(answer: Answer) {
  <li>
    <span class="picture" aria-hidden="true">
      match answer.outcome {
        :loaded(mark) | :refused(mark) => <LoafBadge mark={mark} brownness={0}/>
        :pulled(mark, brownness) => <LoafBadge mark={mark} brownness={brownness}/>
        else => {}
      }
    </span>
    <span class="answer">{words.answer(answer.outcome)}</span>
    <span class="share">
      <strong>{answer.count.with_commas()}</strong>
      if answer.count == 1 { " oven" } else { " ovens" }
    </span>
  </li>
}
