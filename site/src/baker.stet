// The two things that the player can ask of the baker while studying an oven.
import icons { Icon }
import widgets/dialog
import widgets/toasts
import ./address
import ./comparison
import ./game
import ./sound
import ./words

pub view BakerButtons() {
  <div class="buttons">
    <button class="ghost" on.click={await ask_for_part()}>
      <Icon name={icons.lightbulb}/>"Reveal a piece"
    </button>
    <button
      class="primary"
      disabled={comparison.model is none or comparison.faulty_batch is not none}
      on.click={submit()}
    >
      <Icon name={icons.hammer}/>
      "This is the oven"
    </button>
  </div>
}

// Only a toast that has a button can be taken down, by stopping its caller.
action say(remark: Text, kind: toasts.Kind = :info) {
  restart if running

  // Another tab may have matched the oven while she was being asked.
  if game.is_matched { return }
  _ = await toasts.show_with_button(remark, "OK", kind: kind)
}

// Over another oven, her words would be a false clue. Over an open one, they're out of date.
task fall_silent {
  restart on address.number, game.is_matched

  say.stop()
}

fn submit() {
  match game.submit_model() {
    :matched => {
      // On a phone, this also brings the falling wall into view.
      Window.focus("oven-name")
      sound.falling_bricks()
    }
    :shown_up => say("Not quite. The baker has run a batch that shows why.", kind: :warning)
    :not_ready => {}
  }
}

fn ask_for_part() {
  number = address.number
  if not game.study.had_help {
    is_sure = await dialog.confirm(
      "Ask the baker?",
      detail: "She'll put one piece of your model right, but you'll give up the star for matching this oven unaided.",
      accept: "Ask her",
    )

    // Back may have gone to another oven while the question was open.
    if not is_sure or address.number != number { return }
  }

  say(match game.ask_for_part() {
    some(:mechanism(mechanism)) =>
      "“The lever works the {words.mechanism_name(mechanism).lower_ascii()}.”"
    some(:part(bay, part)) => "“The {bay.name} one is {words.part_name(part)}.”"
    none => "“I wouldn't change a thing.”"
  })
}
