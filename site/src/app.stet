// Behind the Oven Door, a game of working out what's inside an oven from what comes out of it.
import icons { Icon }
import widgets/dialog
import widgets/toasts
import ./address
import ./game
import ./guide { Help, PartsKey }
import ./keys
import ./notebook { Notebook }
import ./oven_list { OvenList }
import ./oven_panel { OvenPanel }
import ./save
import ./slip { Slip }
import ./sound
import ./ticket { Ticket }
import ./workbench { Workbench }

// Progress is only wiped once the player has agreed, and every other change to it goes through the
// one function that's proved to keep the stars.
claim before save.brick_up(_) { dialog.confirm returned true }
claim never uses Storage.set except [save.change, save.brick_up, sound.toggle]

view Page() {
  var is_choosing = false
  var is_reading_help = false

  <div class="bakery dark" on.keydown={keys.press(event)}>
    <title>"{game.puzzle.name} · Behind the Oven Door"</title>
    <header class="top-bar">
      <h1>"Behind the Oven Door"</h1>
      <p>"Work out what's behind the wall, build a model to match, and fill an order."</p>
      <button class="ghost" aria-label="Ovens" on.click={@is_choosing = true}>
        <Icon name={icons.layout_grid}/>
        <span class="wide-only">"Ovens"</span>
      </button>
      <button class="ghost" aria-label="How to play" on.click={@is_reading_help = true}>
        <Icon name={icons.book_open}/>
        <span class="wide-only">"How to play"</span>
      </button>
      <button
        class="ghost icon"
        aria-label="Sound"
        aria-pressed={sound.is_on}
        on.click={sound.toggle()}
      >
        <Icon name={if sound.is_on { icons.volume_2 } else { icons.volume_x }}/>
      </button>
    </header>
    <Bakery key={address.number}/>
    if @is_choosing { <OvenList on.close={@is_choosing = false}/> }
    if @is_reading_help { <Help on.close={@is_reading_help = false}/> }
    <dialog.ConfirmDialog/>
    <toasts.ToastList/>
  </div>
}

view Bakery() {
  <main>
    if save.is_unreadable {
      <p class="unreadable alert warning" role="alert">
        "Your saved notes and stars can't be read. If you play on, every oven starts afresh."
      </p>
    }
    if address.is_stand_in {
      <p class="no-such-oven alert warning" role="alert">
        "There's no such oven, so here's {game.puzzle.name} instead."
      </p>
    }
    <hgroup class="story">
      <h2 id="oven-name" tabindex="-1">{game.puzzle.name}</h2>
      <p>{game.puzzle.story}</p>
    </hgroup>
    <div class={if game.is_matched { "delivery" } else { "study" }}>
      <div>
        <OvenPanel/>
        if not game.is_matched { <Slip/> }
      </div>
      if game.is_matched {
        <div>
          <Ticket/>
          <PartsKey kinds={game.puzzle.kit.kinds} mechanism={game.puzzle.blueprint.mechanism}/>
        </div>
      } else {
        <Notebook/>
        <Workbench/>
      }
    </div>
    if not game.is_matched { <PartsKey kinds={game.puzzle.kit.kinds}/> }
  </main>
}
