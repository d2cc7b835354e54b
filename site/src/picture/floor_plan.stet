// Where things are in the picture of an oven, which is the same for the real one and the model.
import math { tau }
import ../rules/blueprint { Bay, Kind }

pub data Point { x: F64, y: F64 }

pub fn Point.new(x: F64, y: F64) -> Point { Point { x, y } }

pub fn Point.shifted(self, x: F64, y: F64) -> Point { Point(@x + x, @y + y) }

// The point that's `share` of the way from this one to the other.
pub fn Point.toward(self, other: Point, share: F64) -> Point {
  @shifted((other.x - @x) * share, (other.y - @y) * share)
}

pub fn Point.translation(self) -> Text { "translate({@x.to_fixed(1)} {@y.to_fixed(1)})" }

pub const exit = Point(380.0, 440.0)

// The pipes from the bays meet here, above the exit.
pub const junction = Point(380.0, 368.0)

pub table bay_center(bay: Bay) -> Point {
  :left   => Point(200.0, 252.0)
  :middle => Point(380.0, 266.0)
  :right  => Point(560.0, 252.0)
}

pub fn door_center(bay: Bay) -> Point { Point(bay_center(bay).x, 122.0) }

// The next loaf waits between the doors, and the ones after it on the roof.
pub const waiting_places = 6

pub fn waiting_place(position: Int) -> Point {
  if position == 0 { Point(380.0, 122.0) } else { Point(330.0 + 50.0 * F64(position), 31.0) }
}

pub const cooling_places = 11

pub fn cooling_place(position: Int) -> Point { Point(110.0 + 54.0 * F64(position), 506.0) }

// Where a part keeps a loaf, measured from the center of its bay. Position 0 is the bottom of a
// rack, the foot of a chute and the front of a turntable, and may be a fraction on the way.
pub fn slot(kind: Kind, capacity: Int, position: F64) -> Point {
  above_center = position - F64(capacity - 1) / 2.0
  match kind {
    :rack => Point(0.0, -30.0 * above_center)
    :chute => Point(-29.0 * above_center, -29.0 * above_center - 3.0)
    :turntable => {
      angle = tau * position / F64(capacity)
      Point(-36.0 * angle.sin(), 36.0 * angle.cos())
    }
  }
}
