// Loaves, at rest and on the move.
import ../rules/compartment { Mark }
import ../rules/oven { Outcome }
import ../words { letter }
import ./flights { Flight, Scene, Sight }

// Drawn at the origin. The crust runs from pale dough, through gold at about 5, to burnt at 18.
pub view Loaf(mark: Mark, brownness: Int) {
  live baked = (F64(min(brownness, 18)) / 18.0).pow(0.75)
  live hue = 44.0 - 26.0 * @baked
  live saturation = 62.0 + 50.0 * @baked - 75.0 * @baked * @baked
  live lightness = 88.0 - 72.0 * @baked

  <g class="loaf" class.dark-crust={brownness > 8}>
    <path
      class="crust"
      d="M -21 5 C -21 -9 -11 -14 0 -14 S 21 -9 21 5 C 21 12 13 13 0 13 S -21 12 -21 5 Z"
      fill="hsl({@hue} {@saturation}% {@lightness}%)"
    />
    <path class="underside" d="M -21 5 C -12 10 12 10 21 5 C 21 12 13 13 0 13 S -21 12 -21 5 Z"/>
    <path class="scores" d="M -15 1 q 0 -5 4 -8 M 11 2 q 0 -5 3 -8"/>
    <text y="6">{letter(mark)}</text>
  </g>
}

// A loaf by itself, to go among text.
pub view LoafBadge(mark: Mark, brownness: Int) {
  <svg class="badge-of-loaf" viewBox="-23 -16 46 31" role="img" aria-label="Loaf {letter(mark)}">
    <Loaf mark={mark} brownness={brownness}/>
  </svg>
}

// The loaf that went in, was refused or came out, if the outcome has one.
pub view OutcomeBadge(outcome: Outcome) {
  match outcome {
    :loaded(mark) | :refused(mark) => <LoafBadge mark={mark} brownness={0}/>
    :pulled(mark, brownness) => <LoafBadge mark={mark} brownness={brownness}/>
    else => {}
  }
}

pub view Loaves(scene: Scene, sight: Sight) {
  // A new key starts every loaf's animation again.
  <g key={scene.beat}>
    for flight in scene.flights(sight) { <FlyingLoaf flight={flight}/> }
  </g>
}

// The loaf is placed at the end of its route, and the style sheet plays the route back to there.
view FlyingLoaf(flight: Flight) {
  live end = flight.route[3]
  live offsets = flight.route.map(point => point.shifted(-@end.x, -@end.y))

  <g
    class="flight {flight.fade.name}"
    class.is-inside={flight.place is :inside(_, _)}
    class.is-cooling={flight.place is :cooling(_)}
    transform={@end.translation()}
  >
    <g
      class="route"
      style.--start="{@offsets[0].x}px {@offsets[0].y}px"
      style.--first="{@offsets[1].x}px {@offsets[1].y}px"
      style.--second="{@offsets[2].x}px {@offsets[2].y}px"
    >
      <Loaf mark={flight.mark} brownness={flight.brownness}/>
      if flight.place is :inside(_, _) {
        <g class="timer" transform="translate(21 -7)">
          <circle r="9.5"/><text y="4.5">{flight.brownness}</text>
        </g>
      }
    </g>
    if flight.place is :cooling(_) {
      <text class="brownness" y="33">{flight.brownness}</text>
    }
  </g>
}
