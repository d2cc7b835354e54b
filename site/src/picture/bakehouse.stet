// The real oven. Its doors, lever and exit can be clicked, as a shortcut for the buttons below it.
import ../rules/blueprint { Bay }
import ../rules/draft { Draft }
import ../rules/oven { Move, Oven, door }
import ../words { letter }
import ./brickwork { Brickwork }
import ./flights { Scene }
import ./floor_plan
import ./loaves { Loaves }
import ./works { Works }

// How the latest attempt went, as a class that the style sheet animates.
type Motion = still | worked | balked

fn motion(scene: Scene, move: Move) -> Motion {
  attempt = scene.latest else return :still
  if attempt.move != move { :still } else if attempt.outcome.is_move() { :worked } else { :balked }
}

pub view Bakehouse(scene: Scene, is_open: Bool, on.play: Move) {
  live draft = Draft.from_blueprint(scene.oven.blueprint)
  live label = if is_open {
    words.describe(@draft, scene.oven)
  } else {
    "A brick oven, with two doors, a lever and an exit"
  }

  <svg class="bakehouse" viewBox="44 0 702 550" role="img" aria-label={@label}>
    <Lighting/>
    <rect x="68" y="60" width="624" height="408" fill="url(#glow)"/>
    if is_open { <Works draft={@draft} oven={scene.oven}/> }
    <Brickwork is_open={is_open}/>
    <Masonry/>
    if not is_open { <Slate oven={scene.oven}/> }
    <g key={scene.beat}>
      for move in [Move.load_left, Move.load_right] {
        <Door move={move} motion={motion(scene, move)} on.use={on.play(move)}/>
      }
      <Exit motion={motion(scene, :pull)} on.use={on.play(:pull)}/>
      <Lever
        is_swung={scene.oven.is_swung}
        motion={motion(scene, :lever)}
        on.use={on.play(:lever)}
      />
    </g>
    <Loaves scene={scene} sight={if is_open { :open } else { :walled }}/>
  </svg>
}

view Lighting() {
  <defs>
    <radialGradient id="fire" cx="0.5" cy="1" r="1">
      <stop offset="0" stop-color="#ffe08a"/>
      <stop offset="0.4" stop-color="#f0801f"/>
      <stop offset="1" stop-color="#3d0f05"/>
    </radialGradient>
    <radialGradient id="glow" cx="0.5" cy="0.85" r="0.75">
      <stop offset="0" stop-color="#a8400f"/>
      <stop offset="1" stop-color="#2c0e06"/>
    </radialGradient>
    <radialGradient id="soot" cx="0.5" cy="0.85" r="0.85">
      <stop offset="0" stop-color="#ffb04a" stop-opacity="0.26"/>
      <stop offset="0.5" stop-color="#5a2408" stop-opacity="0"/>
      <stop offset="1" stop-color="#140804" stop-opacity="0.5"/>
    </radialGradient>
  </defs>
}

view Masonry() {
  <rect class="soot" x="67" y="60" width="626" height="409" fill="url(#soot)"/>
  <rect class="chimney" x="120" y="0" width="84" height="46"/>
  <path class="joints" d="M 120 23 h 84 M 162 0 v 23 M 141 23 v 23 M 183 23 v 23"/>
  <rect class="stone" x="54" y="44" width="652" height="18" rx="4"/>
  <rect class="stone" x="54" y="466" width="652" height="16" rx="4"/>
  <path class="niche" d="M 348 136 v -14 a 32 30 0 0 1 64 0 v 14 Z"/>
  <rect class="stone" x="336" y="135" width="88" height="9" rx="3"/>
  <path class="chalk" d="M 324 120 h -44 m 9 -8 l -9 8 l 9 8 M 436 120 h 44 m -9 -8 l 9 8 l -9 8"/>
  <rect class="board" x="72" y="518" width="616" height="29" rx="6"/>
}

// The slate lists the loaves that are inside by letter, which says nothing about where they are.
view Slate(oven: Oven) {
  live inside = Bay.all.flat_map(bay => oven.compartment(bay).loaves).sorted()

  <g class="slate" transform="translate(380 268) rotate(-1.5)">
    <path class="string" d="M -80 -44 L 0 -82 L 80 -44"/>
    <circle class="knob" cy="-82" r="4"/>
    <rect x="-140" y="-46" width="280" height="96" rx="5"/>
    <text y="-13">"In the oven"</text>
    <text class="tally" y="25">
      if @inside.is_empty() { "nothing" } else { {@inside.map(mark => letter(mark)).join(" ")} }
    </text>
  </g>
}

const arch = "M -50 26 v -26 a 50 38 0 0 1 100 0 v 26 Z"

view Door(move: Move, motion: Motion, on.use) {
  bay = door(move) else return

  <g
    class="handle door {move.name} {motion.name}"
    transform={floor_plan.door_center(bay).translation()}
    role="presentation"
    on.click={on.use()}
  >
    <path class="surround" d={arch}/>
    <path d={arch} fill="url(#fire)"/>
    <g class="leaf">
      <path class="iron" d={arch}/>
      <path class="strap" d="M -50 -8 h 30 M -50 14 h 30"/>
      <path class="vents" d="M -9 -22 v 10 M 0 -25 v 13 M 9 -22 v 10"/>
      <circle class="ring" cx="32" cy="7" r="7"/>
    </g>
  </g>
}

view Exit(motion: Motion, on.use) {
  <g
    class="handle exit {motion.name}"
    transform={floor_plan.exit.translation()}
    role="presentation"
    on.click={on.use()}
  >
    <path class="surround" d={arch}/>
    <path class="embers" d={arch} fill="url(#fire)"/>
    <path class="chalk" d="M 0 -16 v 26 m -9 -9 l 9 9 l 9 -9"/>
  </g>
}

view Lever(is_swung: Bool, motion: Motion, on.use) {
  <g
    class="handle lever {motion.name}"
    class.is-swung={is_swung}
    transform="translate(684 272)"
    role="presentation"
    on.click={on.use()}
  >
    <rect x="-24" y="-90" width="100" height="180" fill="transparent"/>
    <path class="iron" d="M -12 -34 h 12 a 34 34 0 0 1 0 68 h -12 Z"/>
    <g class="arm">
      <path class="rod" d="M 0 0 h 72"/>
      <circle class="knob" cx="76" r="13"/>
    </g>
    <circle class="knob" r="8"/>
  </g>
}
