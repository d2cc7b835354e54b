// Behind the Oven Door, a game of working out what's inside an oven from what comes out of it.
import icons { Icon }
import widgets/dialog
import widgets/toasts
import widgets/tooltips
import ./game
import ./notebook { Notebook }
import ./oven_list { OvenList }
import ./oven_panel { OvenPanel }
import ./ticket { Ticket }
import ./workbench { Workbench }

view Page() {
  var is_choosing = false

  <div class="bakery dark">
    <title>"{game.puzzle.name} · Behind the Oven Door"</title>
    <header class="top-bar">
      <h1>"Behind the Oven Door"</h1>
      <button class="ghost" on.click={@is_choosing = true}>
        <Icon name={icons.layout_grid}/>"Ovens"
      </button>
    </header>
    <Bakery key={game.number}/>
    if @is_choosing { <OvenList on.close={@is_choosing = false}/> }
    <dialog.ConfirmDialog/>
    <toasts.ToastList/>
    <tooltips.Tooltips/>
  </div>
}

view Bakery() {
  <main>
    <hgroup class="story">
      <h2>{game.puzzle.name}</h2>
      <p>{game.puzzle.story}</p>
    </hgroup>
    <div class={if game.is_matched { "delivery" } else { "study" }}>
      <OvenPanel/>
      if game.is_matched {
        <Ticket/>
      } else {
        <Notebook/>
        <Workbench/>
      }
    </div>
  </main>
}
