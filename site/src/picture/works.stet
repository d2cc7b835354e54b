// What's behind the wall. The picture around it sets the colors, so it can be iron or a blueprint.
import ../rules/blueprint { Bay, Mechanism, Shunt, outlet, shunt }
import ../rules/draft { Draft }
import ../rules/oven { Oven }
import ./floor_plan { bay_center, junction }
import ./parts { PartShape }

// `oven` is none while the draft has a bare bay, and so can't be run.
pub view Works(draft: Draft, oven: read Oven?) {
  live bays = Bay.all.filter(bay => draft.mechanism.has_bay(bay))
  live is_swung = oven?.is_swung else false
  live open_bay = oven?.outlet() else outlet(draft.mechanism, false, true)

  <g class="works">
    <Pipes mechanism={draft.mechanism} open_bay={@open_bay}/>
    for bay in @bays { <Chamber bay={bay} draft={draft} oven={oven}/> }
    <Linkage mechanism={draft.mechanism} is_swung={@is_swung}/>
  </g>
}

fn can_be_outlet(mechanism: Mechanism, bay: Bay) -> Bool {
  [true, false].any(one => [true, false].any(other => outlet(mechanism, one, other) == bay))
}

fn way_in(bay: Bay) -> Text { "M {bay_center(bay).x} 140 V 180" }

fn way_out(bay: Bay) -> Text {
  "M {bay_center(bay).x} 320 V {junction.y} H {junction.x} V 412"
}

view Pipes(mechanism: Mechanism, open_bay: Bay) {
  for bay in [Bay.left, Bay.right] { <path class="pipe" d={way_in(bay)}/> }
  for bay in Bay.all if can_be_outlet(mechanism, bay) { <path class="pipe" d={way_out(bay)}/> }
  if mechanism != :flap { <path class="pipe" d={way_across(mechanism)}/> }
  <path class="current from-{open_bay.name}" d={way_out(open_bay)}/>
}

fn way_across(mechanism: Mechanism) -> Text {
  ways = [false, true].filter_map(is_swung => shunt(mechanism, is_swung))
  ways.map(way => "M {bay_center(way.from).x} 258 H {bay_center(way.to).x}").join(" ")
}

view Chamber(bay: Bay, draft: Draft, oven: read Oven?) {
  <g class="chamber in-{bay.name}" transform={bay_center(bay).translation()}>
    <rect x="-73" y="-74" width="146" height="148" rx="14"/>
    if draft.part(bay) is some(part) {
      <PartShape part={part}/>
      <text class="capacity" x="58" y="-52">"{part.capacity}"</text>
    } else {
      <text class="unknown" y="22">"?"</text>
    }
    if oven is some(running) { <NextMarker oven={running} bay={bay}/> }
  </g>
}

// A ring around the loaf that would be the next to leave a part.
view NextMarker(oven: Oven, bay: Bay) {
  compartment = oven.compartment(bay)
  mark = compartment.next() else return
  position = compartment.loaves.find(mark) else return
  point = floor_plan.slot(compartment.kind, compartment.capacity, F64(position))

  <ellipse class="next" cx={point.x} cy={point.y} rx="26" ry="19"/>
}

// The pieces that the lever moves are all brass, as it is.
view Linkage(mechanism: Mechanism, is_swung: Bool) {
  <g class="linkage {mechanism.name}" class.is-swung={is_swung}>
    if mechanism == :flap {
      <g transform={junction.shifted(0.0, 16.0).translation()}>
        <path class="brass blade" d="M 0 0 V -46"/>
        <circle class="pivot" r="7"/>
      </g>
    }
    if mechanism == :rocker {
      <g transform="translate(380 177)">
        <path class="brass beam" d="M -66 0 H 66"/>
        <circle class="pivot" r="7"/>
      </g>
    }
    if shunt(mechanism, is_swung) is some(way) { <Pusher way={way}/> }
  </g>
}

view Pusher(way: Shunt) {
  live (from, to) = (bay_center(way.from).x, bay_center(way.to).x)

  <g
    class="pusher from-{way.from.name}"
    transform="translate({(@from + @to) / 2.0} 258) scale({if @from < @to { 1 } else { -1 }} 1)"
  >
    if way.to == :middle {
      <path class="brass" d="M -11 0 H 9 m -9 -10 l 10 10 l -10 10"/>
    } else {
      <path
        class="brass"
        d="M -84 0 H -20 M 14 -9 l 9 9 l -9 9 m 24 -18 l 9 9 l -9 9 m 24 -18 l 9 9 l -9 9"
      />
      <rect class="pivot" x="-24" y="-21" width="13" height="42" rx="5"/>
    }
  </g>
}
