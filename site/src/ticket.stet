// The customer's order, and how its delivery is going.
import icons { Icon }
import ./address
import ./controls
import ./game
import ./oven_panel { MoveIcon }
import ./picture/loaves { LoafBadge }
import ./rules/delivery { Delivery, Hint }
import ./rules/order { Wish }
import ./rules/puzzles { OvenNumber, lessons }
import ./stars { StarList }
import ./trays
import ./words

// A loaf that may be any shade is shown on the ticket as golden.
const golden = 4

// The cards and the tally stay in place when the trays are swapped, so that nothing arrives twice.
// Each tray has its own heading and its own foot, so a hint can't carry over to the other.
pub view Ticket() {
  <section class="ticket paper light" aria-label="The order">
    <header>
      match trays.in_play {
        :first => <FirstHeading/>
        :backwards => <BackwardsHeading/>
      }
    </header>
    <ol class="wishes">
      for place, wish in trays.order.wishes key place { <WishCard place={place} wish={wish}/> }
    </ol>
    <Tally/>
    match trays.in_play {
      :first => <FirstFoot/>
      :backwards => <BackwardsFoot/>
    }
    <StarList/>
  </section>
}

view FirstHeading() {
  <p class="matched">"That's the oven! Now put it to work."</p>
  <h3>"{game.puzzle.customer} would like, in this order"</h3>
}

view FirstFoot() {
  if trays.status != :delivered {
    <Corrections/>
  } else {
    is_last_lesson = address.number == lessons.size
    <Receipt
      praise={if is_last_lesson { "You're a master baker!" } else { "Delivered, still warm!" }}
    />
    <div class="buttons">
      if trays.backwards_order is none {
        <p class="one-way">"This oven can't bring these loaves out backwards."</p>
      } else {
        <button on.click={trays.begin_backwards()}>
          <Icon name={icons.arrow_left_right}/>"Now backwards"
        </button>
      }
    </div>
  }
}

view BackwardsHeading() {
  <p class="matched">"This one's for fun. It earns no star, and isn't saved."</p>

  // "Now backwards" and "Bake it again" go when pressed, so a screen reader goes on from here.
  <h3 tabindex="-1" autofocus={trays.status != :delivered}>
    "The backwards tray. "<br/>"{game.puzzle.customer} would like, in this order"
  </h3>
}

view BackwardsFoot() {
  if trays.status != :delivered { <Corrections/> } else { <Receipt praise={backwards_praise()}/> }
  <div class="buttons">
    <button on.click={trays.end_backwards()}>
      <Icon name={icons.receipt_text}/>"Back to the first order"
    </button>
  </div>
}

fn backwards_praise() -> Text {
  over = trays.delivery.moves(trays.order).size - trays.order.par()
  if over > 0 {
    return "Delivered backwards, {over.with_noun("move", "moves")} over par."
  }

  "Delivered backwards, in par!"
}

view WishCard(place: Int, wish: Wish) {
  live oven = controls.scene.oven
  live is_met = @oven.out.get(place) is some(mark) and wish.is_met_by(mark, @oven.brownness[mark])
  live is_missed = place < @oven.out.size and not @is_met

  <li
    class.is-met={@is_met}
    class.is-missed={@is_missed}
    aria-current={if place == @oven.out.size and trays.status == :under_way { "step" }}
  >
    <LoafBadge mark={wish.mark} brownness={wish.brownness else golden}/>
    if wish.brownness is some(brownness) {
      <strong class="shade">"brown {brownness}"</strong>
    } else {
      <span class="shade">"any shade"</span>
    }
    if @is_met {
      <span class="stamp" role="img" aria-label="Done"><Icon name={icons.check}/></span>
    }
    if @is_missed {
      <span class="stamp" role="img" aria-label="Wrong"><Icon name={icons.x}/></span>
    }
  </li>
}

view Tally() {
  live moves = trays.delivery.moves(trays.order)

  <p class="count">
    <strong>{@moves.size.with_noun("move", "moves")}</strong>
    <span>"Par is {trays.order.par()}"</span>
  </p>
  <ol class="trail" aria-label="Your moves">
    for i, move in @moves key i {
      <li aria-label={words.move_name(move)} class.is-over={i >= trays.order.par()}>
        <MoveIcon move={move}/>
      </li>
    }
    for i in @moves.size..trays.order.par() { <li class="to-come" aria-hidden="true"></li> }
  </ol>
}

view Corrections() {
  live delivery = trays.delivery
  live has_begun = not @delivery.moves(trays.order).is_empty()

  // The hint itself isn't kept, since another tab may change the delivery at any time.
  var asked_about: Delivery? = none
  live hint = if @asked_about == @delivery { @delivery.hint(trays.order) } else { none }

  fn ask_for_hint() {
    trays.record_hint()
    @asked_about = trays.delivery
  }

  <p class="advice" class.is-spoiled={trays.status == :spoiled} role="status">{advice(@hint)}</p>
  <div class="buttons">
    <button disabled={not @has_begun} on.click={trays.undo()}>
      <Icon name={icons.undo_2}/>"Undo"
    </button>
    <button disabled={not @has_begun and not @delivery.had_hint} on.click={trays.start_over()}>
      <Icon name={icons.rotate_ccw}/>"Start over"
    </button>
    <button on.click={ask_for_hint()}><Icon name={icons.lightbulb}/>"Hint"</button>
  </div>
}

fn advice(hint: Hint?) -> Text {
  match hint {
    some(:next(move)) => "The baker's next move: {words.move_name(move).lower_ascii()}."
    some(:go_back(count)) => "It can't be done from here. Undo {count.with_noun("move", "moves")}."
    none if trays.status == :spoiled => complaint()
    none if trays.order.wishes.any(wish => wish.brownness is not none) =>
      "A loaf's tag is its brownness now. The pull that brings it out adds one more."
    none => "The dough goes in alphabetically, so the oven has to do the shuffling."
  }
}

// A delivery stops at its first wrong loaf, so that's the last one out.
fn complaint() -> Text {
  oven = controls.scene.oven
  mark = oven.out.last() else panic("only a loaf that's out can spoil a tray")
  wish = trays.order.wishes[oven.out.size - 1]
  if mark == wish.mark and wish.brownness is some(wanted) {
    return "Loaf {words.letter(mark)} has brownness {oven.brownness[mark]}, and it had to be {wanted}. Undo, or start over."
  }

  "That was loaf {words.letter(mark)}, and {words.letter(wish.mark)} had to be next. Undo, or start over."
}

view Receipt(praise: Str) {
  <p class="advice is-delivered" role="status">{praise}</p>
  <div class="buttons">
    <button on.click={trays.start_over()}>
      <Icon name={icons.rotate_ccw}/>"Bake it again"
    </button>
    if OvenNumber.of(address.number + 1) is some(next) {
      <a class="button primary" href="?oven={next}" autofocus>
        "Next oven"<Icon name={icons.arrow_right}/>
      </a>
    }
  </div>
}
