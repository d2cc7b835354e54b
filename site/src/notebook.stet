// The notebook, which records every attempt, and counts the ovens that could have behaved so.
import browser
import icons { Icon }
import ./comparison { Bookmark }
import ./controls
import ./game
import ./oven_panel { MoveIcon }
import ./picture/loaves { OutcomeBadge }
import ./rules/notes { Note }
import ./rules/pieces { open_pieces }
import ./suggesting
import ./words

pub view Notebook() {
  live note_count = game.batch_notes.sum(batch => batch.size)

  // Scrolling the line into view would move the page too, and take a phone away from the model.
  task turn_to_disagreement {
    restart on comparison.model

    if comparison.faulty_batch is none { return }
    await next_draw()
    line = document.query_selector("button.line:has(.disagrees)") else return
    pages = document.element("div#pages")
    Window.scroll("pages", 0, line.offset_top - (pages.offset_height - line.offset_height) / 2)
  }

  // This comes second, so that it wins if the notes change with the model. A new suggestion can
  // change the notebook's height, which would hide the last line.
  task turn_to_latest {
    restart on @note_count, game.batch_notes.size, suggesting.shown?.experiment

    await next_draw()
    Window.scroll("pages", 0, 1_000_000)
  }

  <section class="notebook paper light" aria-label="Notebook">
    <header>
      <h3>"Notebook"</h3>
      <button
        class="small"
        disabled={game.study.current.moves.is_empty()}
        on.click={controls.start_batch()}
      >
        <Icon name={icons.rotate_ccw}/>
        "New batch"
      </button>
    </header>
    <div class="pages" id="pages">
      for batch in 0..game.batch_notes.size { <BatchNotes batch={batch}/> }
    </div>
    <Suspects/>
  </section>
}

view BatchNotes(batch: Int) {
  written = game.batch_notes.get(batch) else return

  is_bakers = game.study.batches()[batch].is_bakers

  <h4>
    "Batch {batch + 1}" if is_bakers { ", the baker's" }
  </h4>
  if written.is_empty() {
    <p class="blank">
      "Each move is written down here. A loaf gets one shade browner for every move that it spends inside."
    </p>
  }
  <ol>
    for index, note in written key index {
      <li>
        <Line
          note={note}
          number={notes.move_number(written, index)}
          bookmark={Bookmark { batch, count: index + 1 }}
        />
      </li>
    }
  </ol>
  if batch + 1 < game.batch_notes.size {
    left_over = notes.left_inside(written).map(mark => words.letter(mark))
    if not left_over.is_empty() { <p class="raked">"Raked out: {left_over.join(", ")}"</p> }
  }
}

view Line(note: Note, number: Int?, bookmark: Bookmark) {
  <button
    class="plain line"
    disabled={comparison.model is none}
    aria-pressed={comparison.picked == bookmark}
    on.click={comparison.pick(bookmark)}
    class.no-move={number is none}
    class.pulled={note.outcome is :pulled(_, _)}
  >
    <span class="move-number">
      if number is some(counted) { "{counted}" } else { "–" }
    </span>
    <MoveIcon move={note.move}/>
    <OutcomeBadge outcome={note.outcome}/>
    <span class="jotting">{words.jotting(note.move, note.outcome)}</span>
    if bookmark.count <= comparison.agreed_count(bookmark.batch) {
      <span class="agrees" role="img" aria-label="Your model agrees">
        <Icon name={icons.check}/>
      </span>
    } else if comparison.disagreement_in(bookmark.batch)?.index == bookmark.count - 1 {
      <span class="disagrees" role="img" aria-label="Your model disagrees">
        <Icon name={icons.x}/>
      </span>
    }
  </button>
}

view Suspects() {
  live (left, total) = (game.suspects.size, game.candidates.size)
  live open = open_pieces(game.suspects).map(piece => words.piece_name(piece))

  // Each good experiment divides the count, so the bar follows its logarithm.
  live narrowed = 1.0 - F64(@left).ln() / F64(@total).ln()

  <footer>
    <p class="suspects">
      if @left == 1 {
        <strong>"Only one"</strong>
        " of {@total.with_commas()} ovens fits your notes."
      } else {
        <strong>{@left.with_commas()}</strong>
        " of {@total.with_commas()} ovens fit your notes."
      }
    </p>
    <progress
      aria-label="How far the ovens are narrowed down"
      max="100"
      value={(@narrowed * 100.0).round()}
    ></progress>
    if not @open.is_empty() {
      <p class="open-pieces"><strong>"Still open: "</strong>"{@open.join(", ")}."</p>
    }
  </footer>
}
