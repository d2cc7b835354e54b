// Racks, chutes and turntables, each drawn around the origin.
import ../rules/blueprint { Part }
import ./floor_plan { slot }

pub view PartShape(part: Part) {
  live half_span = F64(part.capacity - 1) / 2.0

  <g class="part {part.kind.name}">
    match part.kind {
      :rack => <Rack reach={30.0 * @half_span + 17.0}/>
      :chute => <Chute reach={29.0 * @half_span + 14.0}/>
      :turntable => <Turntable/>
    }
    for position in 0..part.capacity {
      point = slot(part.kind, part.capacity, F64(position))
      <ellipse class="slot" cx={point.x} cy={point.y} rx="17" ry="10"/>
    }
  </g>
}

// A rack is open only at the top, so its arrow goes in and comes back.
view Rack(reach: F64) {
  <path class="frame" d="M -35 {-reach - 5.0} l 7 7 V {reach} H 28 V {2.0 - reach} l 7 -7"/>
  <path class="flow" d="M -62 -22 v 34 a 8 8 0 0 0 16 0 v -34 m -6 7 l 6 -7 l 6 7"/>
}

view Chute(reach: F64) {
  <path class="frame" d="M {-reach - 10.0} {23.0 - reach} L {reach - 33.0} {reach} h 38"/>
  <path class="flow" d="M 14 -44 l 34 34 m -9 0 h 9 v -9"/>
}

view Turntable() {
  <circle class="frame disc" r="62"/>
  <path class="flow" d="M 0 -10 a 10 10 0 1 0 10 10 m -5 4 l 5 -5 l 4 6"/>
}
