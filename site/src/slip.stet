// The slip of paper with a suggested experiment. It lies under the controls, so that it can be
// followed on a phone, and takes no room from the notes.
import icons { Icon }
import ./controls
import ./game
import ./oven_panel { MoveIcon }
import ./picture/loaves { OutcomeBadge }
import ./rules/experiment { Answer, Step }
import ./rules/suggestion { Suggestion }
import ./suggesting
import ./words

pub view Slip() {
  fn ask() {
    suggesting.ask()
    Window.scroll_into_view("suggestion")
  }

  // "Run it" goes once it's pressed, and the tabindex keeps a screen reader's place when it does.
  <section class="suggestion" id="suggestion" aria-label="Suggestion" tabindex="-1">
    <div class="buttons">
      <button disabled={game.suspects.size == 1} on.click={ask()}>
        <Icon name={icons.flask_conical}/>"Suggest an experiment"
      </button>
      if suggesting.shown?.next() is not none {
        <button class="primary" on.click={controls.run_suggestion()}>
          <Icon name={icons.play}/>"Run it"
        </button>
      }
    </div>
    <p class="sr-only" role="status">
      if suggesting.shown is some(shown) { {announcement(shown)} }
    </p>
    if suggesting.shown is some(shown) {
      <div class="slip paper light">
        <ol class="plan" aria-label="Steps">
          for place, step in shown.experiment.steps() key place {
            <PlannedStep step={step} is_taken={place < shown.taken} is_next={place == shown.taken}/>
          }
        </ol>
        <h3 id="forecast">"What the last step could do"</h3>
        <ul class="forecast" aria-labelledby="forecast">
          for place, answer in shown.experiment.forecast key place {
            <Forecast answer={answer} is_real={answer == real_answer(shown)}/>
          }
        </ul>
      </div>
    }
  </section>
}

// What the oven did at the last step, once that's been taken.
fn real_answer(shown: Suggestion) -> Answer? {
  if shown.next() is not none { return none }
  shown.experiment.forecast.first_where(answer => answer.outcome == controls.scene.latest?.outcome)
}

fn announcement(shown: Suggestion) -> Text {
  if real_answer(shown) is some(real) {
    return "Done: {words.answer(real.outcome)}. That leaves {real.count.with_noun("oven", "ovens")}."
  }

  names = shown.experiment.steps()[shown.taken..].map(step => words.step_name(step).lower_ascii())
  "{if shown.taken == 0 { "Try this" } else { "Still to do" }}: {names.join(", ")}."
}

view PlannedStep(step: Step, is_taken: Bool, is_next: Bool) {
  <li class.is-taken={is_taken} aria-current={if is_next { "step" }}>
    match step {
      :press(move) => <MoveIcon move={move}/>
      :new_batch => <Icon name={icons.rotate_ccw}/>
    }
    {words.step_name(step)}
    if is_taken {
      <span class="tick" role="img" aria-label="Done"><Icon name={icons.check}/></span>
    }
  </li>
}

view Forecast(answer: Answer, is_real: Bool) {
  <li class.is-real={is_real}>
    <span class="picture" aria-hidden="true">
      <OutcomeBadge outcome={answer.outcome}/>
    </span>
    <span class="answer">{words.answer(answer.outcome)}</span>
    if is_real {
      <span class="tick" role="img" aria-label="This happened"><Icon name={icons.check}/></span>
    }
    <span class="share">
      <strong>{answer.count.with_commas()}</strong>
      if answer.count == 1 { " oven" } else { " ovens" }
    </span>
  </li>
}
