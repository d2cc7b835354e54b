// The three stars that each oven can earn.
import icons { Icon }
import ./game
import ./rules/progress { Progress, Star }

table title(star: Star) -> Str {
  :unaided   => "Match the oven first time, unaided"
  :delivered => "Deliver the order"
  :par       => "Deliver it in par, with no hints"
}

pub view StarList() {
  <ul class="star-list">
    for star in Star.all {
      is_earned = game.progress.has(star)
      <li class.is-earned={is_earned}>
        <span role="img" aria-label={if is_earned { "Earned" } else { "Not earned" }}>
          <Icon name={icons.star}/>
        </span>
        {title(star)}
      </li>
    }
  </ul>
}

pub view StarRow(progress: Progress) {
  <span
    class="star-row"
    role="img"
    aria-label="{Star.all.count(star => progress.has(star))} of 3 stars"
  >
    for star in Star.all {
      <span class.is-earned={progress.has(star)}><Icon name={icons.star}/></span>
    }
  </span>
}
