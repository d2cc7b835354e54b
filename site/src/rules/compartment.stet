// A rack, a chute or a turntable, with the loaves that are in it.
import ./blueprint { Kind, Part }

// Loaves are numbered from 0, in the order that they go into the oven.
pub type Mark = Int

// A loaf always joins the end of `loaves`.
pub type Compartment {
  pub readonly kind: Kind,
  pub readonly capacity: Int,
  pub readonly loaves: List<Mark> = [],
}
  claim @loaves.size <= @capacity

// A bay that has no part has no room.
pub fn Compartment.new(part: Part?) -> Compartment {
  Compartment { kind: part?.kind else :rack, capacity: part?.capacity else 0 }
}

pub fn Compartment.is_full(self) -> Bool { @loaves.size == @capacity }

// The loaf that would leave next.
pub fn Compartment.next(self) -> Mark? {
  if @kind == :rack { @loaves.last() } else { @loaves.first() }
}

pub fn Compartment.receive(edit self, mark: Mark) {
  require not @is_full()
  claim @loaves == old @loaves + [mark]

  @loaves.push(mark)
}

pub fn Compartment.release(edit self) -> Mark {
  require not @loaves.is_empty()
  claim old @next() == result

  // A rack returns its newest loaf, and the others return the one at the front.
  claim if @kind == :rack { old @loaves == @loaves + [result] }
  claim if @kind != :rack { old @loaves == [result] + @loaves }

  @loaves.remove(if @kind == :rack { @loaves.size - 1 } else { 0 })
}

// A turntable sends its front loaf round to the back. The other parts stand still.
pub fn Compartment.turn(edit self) {
  spec before = old @loaves
  claim if @kind == :turntable and before.size > 0 {
    @loaves == before[1..] + [before[0]]
  } else {
    @loaves == before
  }

  if @kind == :turntable and not @loaves.is_empty() {
    front = @loaves.remove(0)
    @loaves.push(front)
  }
}
