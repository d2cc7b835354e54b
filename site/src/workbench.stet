// Where the player assembles a model of the oven.
import ./baker { BakerButtons }
import ./comparison
import ./game
import ./picture/model { Model }
import ./rules/blueprint { Bay }
import ./words

pub view Workbench() {
  live draft = game.study.draft

  <section class="workbench" aria-label="Your model">
    <header>
      <h3>"Your model"</h3>
      if comparison.model is not none { <ShownMoment/> }
    </header>
    <Model
      draft={@draft}
      scene={comparison.scene}
      label={words.describe(@draft, comparison.scene?.oven)}
    />
    <MechanismChooser/>
    for bay in Bay.all if @draft.mechanism.has_bay(bay) { <PartChooser bay={bay}/> }
    <p class="verdict" class.is-faulty={comparison.faulty_batch is not none} role="status">
      {verdict()}
    </p>
    <BakerButtons/>
  </section>
}

view ShownMoment() {
  written = game.batch_notes.get(comparison.shown.batch) else return

  <span class="moment">
    "Batch {comparison.shown.batch + 1}, {words.moment(written[..comparison.shown.count])}"
  </span>
}

fn verdict() -> Text {
  if comparison.model is none {
    return "Choose a part for each bay, and your model will run beside the oven."
  }

  batch = comparison.faulty_batch else return agreement(game.suspects.size - 1)
  mistake = comparison.disagreement_in(batch) else panic("a faulty batch has a disagreement")
  written = game.batch_notes[batch]
  moment = words.moment(written[..mistake.index])
  "In batch {batch + 1}, {moment}, {words.contrast(written[mistake.index].outcome, mistake.predicted)}"
}

view MechanismChooser() {
  live chosen = game.study.draft.mechanism

  <div class="chooser" role="group" aria-label="Lever">
    <span class="name">"Lever"</span>
    <div class="options mechanisms">
      for mechanism in game.puzzle.kit.mechanisms {
        <button aria-pressed={mechanism == @chosen} on.click={game.choose_mechanism(mechanism)}>
          {words.mechanism_name(mechanism)}
        </button>
      }
    </div>
  </div>
  <p class="explanation">{words.explain_mechanism(@chosen)}</p>
}

view PartChooser(bay: Bay) {
  live choice = game.study.draft.choice(bay)
  live name = words.bay_name(bay)

  <div class="chooser" role="group" aria-label="{@name} bay">
    <span class="name">{@name}</span>
    <div class="options">
      for kind in game.puzzle.kit.kinds {
        <button
          aria-label="{@name} {kind.name}"
          aria-pressed={@choice.kind == kind}
          on.click={game.choose_kind(bay, kind)}
        >
          {words.kind_name(kind)}
        </button>
      }
    </div>
    <span class="holds">"holds"</span>
    <div class="options capacities">
      for capacity in game.puzzle.kit.capacities {
        <button
          aria-label="{@name} holds {capacity}"
          aria-pressed={@choice.capacity == capacity}
          on.click={game.choose_capacity(bay, capacity)}
        >
          "{capacity}"
        </button>
      }
    </div>
  </div>
}

fn agreement(rivals: Int) -> Text {
  if rivals == 0 { return "Your model fits your notes, and no other oven does." }
  verb = if rivals == 1 { "does" } else { "do" }
  others =
    "Your model fits your notes, but so {verb} {rivals.with_noun("other oven", "other ovens")}."
  if game.study.had_help { others } else { "{others} A wrong guess costs a star." }
}
