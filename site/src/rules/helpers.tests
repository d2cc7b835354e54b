import ./blueprint { Blueprint, Capacity, Mechanism, Part }

pub fn rack(capacity: Capacity) -> Part { Part { kind: :rack, capacity } }
pub fn chute(capacity: Capacity) -> Part { Part { kind: :chute, capacity } }
pub fn turntable(capacity: Capacity) -> Part { Part { kind: :turntable, capacity } }

pub fn built(mechanism: Mechanism, left: Part, right: Part, middle: Part? = none) -> Blueprint {
  Blueprint { mechanism, left, right, middle }
}
