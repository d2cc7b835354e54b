// Behind the Oven Door, a game of working out what's inside an oven from what comes out of it.
import widgets/dialog
import widgets/toasts
import widgets/tooltips
import ./game
import ./notebook { Notebook }
import ./oven_panel { OvenPanel }
import ./ticket { Ticket }
import ./workbench { Workbench }

view Page() {
  <div class="bakery dark">
    <header class="top-bar"><h1>"Behind the Oven Door"</h1></header>
    <main>
      <hgroup class="story">
        <h2>{game.puzzle.name}</h2>
        <p>{game.puzzle.story}</p>
      </hgroup>
      <div class={if game.is_matched { "delivery" } else { "study" }}>
        <OvenPanel/>
        if game.is_matched {
          <Ticket/>
        } else {
          <Notebook/>
          <Workbench/>
        }
      </div>
    </main>
    <dialog.ConfirmDialog/>
    <toasts.ToastList/>
    <tooltips.Tooltips/>
  </div>
}
