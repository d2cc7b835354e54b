// The player's model, drawn as a blueprint.
import ../rules/draft { Draft }
import ./flights { Scene }
import ./loaves { Loaves }
import ./works { Works }

pub view Model(draft: Draft, scene: Scene?, label: Str) {
  <svg class="model" viewBox="112 112 536 326" role="img" aria-label={label}>
    <text x="200" y="132">"left door"</text>
    <text x="560" y="132">"right door"</text>
    <text x="380" y="432">"exit"</text>
    <Works draft={draft} oven={scene?.oven}/>
    if scene is some(running) { <Loaves scene={running} sight={:model}/> }
  </svg>
}
