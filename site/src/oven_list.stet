// A dialog for choosing an oven, or for starting the present one again.
import icons { Icon }
import router
import widgets/dialog
import ./address
import ./game
import ./rules/puzzles { lessons }
import ./save
import ./stars { StarRow }

pub view OvenList(on.close) {
  fn visit_stranger() {
    router.push("?oven={lessons.size + 1 + Random.below(99_000)}")
    on.close()
  }

  fn brick_up() {
    number = address.number
    is_sure = await dialog.confirm(
      "Brick up {game.puzzle.name}?",
      detail: "Your notes, your model and your stars for this oven will be gone.",
      accept: "Brick it up",
      is_destructive: true,
    )
    if not is_sure { return }
    save.brick_up(number)
    await on.close()
  }

  <dialog.Dialog class="oven-list" aria-label="The ovens" on.close={on.close()}>
    <header>
      <h2>"The ovens"</h2>
      <button class="ghost icon" aria-label="Close" on.click={on.close()}>
        <Icon name={icons.x}/>
      </button>
    </header>
    <ol>
      for number in address.known_numbers {
        <li>
          <a
            href="?oven={number}"
            aria-current={if number == address.number { "page" }}
            on.click={on.close()}
          >
            <span class="arch">
              if number <= lessons.size { "{number}" } else { "?" }
            </span>
            <span class="name">{puzzles.name_of(number)}</span>
            <StarRow progress={save.progress_of(number)}/>
          </a>
        </li>
      }
    </ol>
    <footer>
      <button class="ghost" on.click={await brick_up()}>
        <Icon name={icons.brick_wall}/>"Brick this one up again"
      </button>
      <button on.click={visit_stranger()}><Icon name={icons.dices}/>"Try a stranger's oven"</button>
    </footer>
  </dialog.Dialog>
}
