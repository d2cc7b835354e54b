// The instructions: a key to the parts under the game, and a dialog with the rest.
import widgets/dialog
import widgets/shortcuts
import ./keys
import ./picture/loaves { LoafBadge }
import ./picture/parts { PartShape }
import ./rules/blueprint { Kind, Mechanism, Part }
import ./words

// The key explains the mechanism too, once that's known.
pub view PartsKey(kinds: [Kind], mechanism: Mechanism? = none) {
  <ul class="parts-key" aria-label="The parts">
    if mechanism is some(known) {
      <li>
        <svg viewBox="-70 -66 140 132" aria-hidden="true">
          <path class="lever" d="M -40 50 H 20 M -10 50 L 28 -22"/>
          <circle class="lever" cx="35" cy="-36" r="14"/>
        </svg>
        <p><strong>"{words.mechanism_name(known)}. "</strong>{words.explain_mechanism(known)}</p>
      </li>
    }
    for kind in kinds {
      <li>
        <svg viewBox="-70 -66 140 132" aria-hidden="true">
          <PartShape part={Part { kind, capacity: 3 }}/>
        </svg>
        <p><strong>"{words.kind_name(kind)}. "</strong>{words.explain_kind(kind)}</p>
      </li>
    }
  </ul>
}

pub view Help(on.close) {
  <dialog.Dialog class="help" aria-label="How to play" on.close={on.close()}>
    <h2 tabindex="-1" autofocus>"How to play"</h2>
    <ol class="steps">
      <li>
        <strong>"Experiment. "</strong>
        "Load loaves, work the lever and pull them out, as often as you like. A new batch empties the oven and brings fresh dough."
      </li>
      <li>
        <strong>"Build a model. "</strong>
        "It runs through your notes, and stops at the first one that it gets wrong. Pick a line in the notebook to see it at that moment. A brass ring marks the loaf that's next to leave a part."
      </li>
      <li>
        <strong>"Deliver. "</strong>
        "When your model matches, the wall comes down and a customer asks for a tray in a particular order. Afterward, if the oven can do it, "
        <strong>"Now backwards"</strong>
        " asks for the same loaves in the opposite order, just for fun: it earns no star and isn't saved."
      </li>
    </ol>
    <h3>"If you're stuck"</h3>
    <ul>
      <li>
        "The notebook counts the ovens that fit your notes, and lists the pieces that are still open, because those ovens differ on them."
      </li>
      <li>
        <strong>"Suggest an experiment "</strong>
        "shows the fewest steps that will rule some of them out, and how many would give each answer to the last step. It uses only your notes, so it costs no star."
      </li>
      <li>
        "Take the steps yourself, or press "
        <strong>"Run it"</strong>
        ". The real answer is then marked, and what it means is for you to work out. Any other change to your notes takes the suggestion down."
      </li>
    </ul>
    <h3>"What you can rely on"</h3>
    <ul>
      <li>"No loaf is ever lost or doubled, and every order can be filled."</li>
      <li>
        "A full part refuses a loaf, or jams the lever. That isn't a move, and nor is a pull that finds nothing, so nothing turns or browns."
      </li>
      <li>"A lever with no loaf to push still swings, and that's a move."</li>
      <li>
        "Brownness is the number of moves that a loaf spends inside. One that goes in on move 2 and comes out on move 7 has brownness 5."
      </li>
    </ul>
    <div class="shades">
      for mark, brownness in [0, 2, 4, 6, 9, 13, 18] key mark {
        <span><LoafBadge mark={mark} brownness={brownness}/><small>"{brownness}"</small></span>
      }
    </div>
    <h3>"Keys"</h3>
    <shortcuts.Sheet commands={keys.commands}/>
    <footer><button class="primary" on.click={on.close()}>"Back to the oven"</button></footer>
  </dialog.Dialog>
}
