// The real oven, with a button for each move and a line on what just happened.
import icons { Icon }
import ./controls
import ./game
import ./picture/bakehouse { Bakehouse }
import ./rules/oven { Move }
import ./trays
import ./words

pub view MoveIcon(move: Move) {
  match move {
    :load_left => <Icon name={icons.arrow_left}/>
    :load_right => <Icon name={icons.arrow_right}/>
    :lever => <Icon name={icons.arrow_up}/>
    :pull => <Icon name={icons.arrow_down}/>
  }
}

pub view OvenPanel() {
  <section class="oven-panel" aria-label="The bakehouse">
    <Bakehouse scene={controls.scene} is_open={game.is_matched} on.play={controls.play(value)}/>
    <p class="report" role="status">
      match controls.scene.latest {
        some(attempt) => "{words.report(attempt.move, attempt.outcome)}"
        none if trays.delivery.was_just_undone => "That move is taken back."
        none if game.is_matched => "The wall is down, the oven is empty, and a customer is waiting."
        none => "The oven is hot and empty. Push a loaf in at either door."
      }
    </p>
    <div class="moves">
      for move in Move.all {
        <button disabled={trays.status != :under_way} on.click={controls.play(move)}>
          <MoveIcon move={move}/>{words.move_name(move)}
        </button>
      }
    </div>
  </section>
}
