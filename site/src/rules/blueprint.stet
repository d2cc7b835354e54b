// How an oven is put together: the parts behind its wall, and what its lever does.

pub type Kind = rack | chute | turntable
pub type Capacity = Int where 2 <= it <= 4
pub data Part { kind: Kind, capacity: Capacity }

pub fn rack(capacity: Capacity) -> Part { Part { kind: :rack, capacity } }
pub fn chute(capacity: Capacity) -> Part { Part { kind: :chute, capacity } }
pub fn turntable(capacity: Capacity) -> Part { Part { kind: :turntable, capacity } }

// The places for a part. The left and right bays each have a door, and the middle one has none.
pub type Bay = left | middle | right

// What the lever is connected to. A paddle or a trapdoor is named for the bay that it empties.
pub table Mechanism | has_middle: Bool {
  flap              | false
  left_paddle       | false
  right_paddle      | false
  left_trapdoor     | true
  right_trapdoor    | true
  rocker            | true
}

pub fn Mechanism.has_bay(self, bay: Bay) -> Bool { bay != :middle or @has_middle }

// The way that the lever sends a loaf from one bay to another.
pub data Shunt { from: Bay, to: Bay }

// Each pull of the lever swings it over or back, which only matters to the flap and the rocker.
pub table shunt(mechanism: Mechanism, is_swung: Bool) -> Shunt? {
  :flap           | _     => none
  :left_paddle    | _     => Shunt { from: :left, to: :right }
  :right_paddle   | _     => Shunt { from: :right, to: :left }
  :left_trapdoor  | _     => Shunt { from: :left, to: :middle }
  :right_trapdoor | _     => Shunt { from: :right, to: :middle }
  :rocker         | false => Shunt { from: :left, to: :middle }
  :rocker         | true  => Shunt { from: :right, to: :middle }
}

// The bay that the exit takes its next loaf from.
pub table outlet(mechanism: Mechanism, is_swung: Bool, is_middle_empty: Bool) -> Bay {
  :flap           | false | _    => :left
  :flap           | true  | _    => :right
  :left_paddle    | _     | _    => :right
  :right_paddle   | _     | _    => :left
  :left_trapdoor  | _     | true => :right
  :right_trapdoor | _     | true => :left
  _               | _     | _    => :middle
}

// No mechanism has a bay that a loaf can enter and never leave.
claim every mechanism: Mechanism, bay: Bay {
  if mechanism.has_bay(bay) {
    any is_swung: Bool {
      outlet(mechanism, is_swung, bay != :middle) == bay or shunt(mechanism, is_swung)?.from == bay
    }
  }
}

pub data Blueprint { mechanism: Mechanism, left: Part, right: Part, middle: Part? = none }
  where (middle is not none) == mechanism.has_middle

pub fn Blueprint.new(
  mechanism: Mechanism,
  left: Part,
  right: Part,
  middle: Part? = none,
) -> Blueprint {
  require (middle is not none) == mechanism.has_middle

  Blueprint { mechanism, left, right, middle }
}

pub fn Blueprint.part(self, bay: Bay) -> Part? {
  match bay {
    :left => @left
    :middle => @middle
    :right => @right
  }
}
