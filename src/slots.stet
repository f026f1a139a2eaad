// Decides where in the page file a page is written. A page is never written over the copy that the
// last commit points to, so a crash at any moment leaves that commit whole.
import ./damage { Damaged }

pub type Slot = u32

table Use    | is_protected: Bool | is_live: Bool {
  free       | false              | false
  fresh      | false              | true  // written since the last commit
  committed  | true               | true
  superseded | true               | false  // the last commit needs it, and the next one won't
}

pub type Slots { uses_of: List<Use>, free: List<Slot> }
  claim every slot in @free { slot < @uses_of.size and @uses_of[slot] is :free }
  claim every j in 0..@free.size {
    every i in 0..j { @free[i] != @free[j] }
  }

// The lowest slot comes last and so is taken first, which keeps the file short.
fn free_slots(uses_of: [Use]) -> List<Slot> {
  claim every slot in result { slot < uses_of.size and uses_of[slot] is :free }
  claim every j in 0..result.size {
    every i in 0..j { result[i] > result[j] }
  }

  var free = List<Slot>()
  for at in reverse 0..uses_of.size {
    if uses_of[at] is :free { free.push(Slot(at)) }
  }

  free
}

// The last commit points to this slot.
pub spec fn Slots.is_protected(self, slot: Int) -> Bool {
  0 <= slot < @uses_of.size and @uses_of[slot].is_protected
}

// This slot has the latest copy of some page.
pub spec fn Slots.is_live(self, slot: Int) -> Bool {
  0 <= slot < @uses_of.size and @uses_of[slot].is_live
}

// Fails if a slot is listed twice, since one page could then be written over the other.
pub fn Slots.new(committed: [Slot]) -> Slots {
  claim succeeds == every j in 0..committed.size {
    every i in 0..j { committed[i] != committed[j] }
  }

  claim if succeeds {
    every slot in committed { result.is_protected(slot) and result.is_live(slot) }
  }

  var uses_of = List<Use>()
  for slot in committed {
    uses_of.grow_to(Int(slot) + 1, :free)
    if uses_of[slot] is :committed { fail Damaged.journal }
    uses_of[slot] = :committed
  }

  Slots { free: free_slots(uses_of), uses_of }
}

// The number of slots that the file has to hold.
pub fn Slots.count(self) -> Size { @uses_of.size }

pub fn Slots.allocate(edit self) -> Slot {
  claim not (old self).is_protected(result) and not (old self).is_live(result)
  claim every slot: Int { @is_protected(slot) == (old self).is_protected(slot) }
  claim every slot: Int {
    @is_live(slot) == (slot == result or (old self).is_live(slot))
  }

  if @free.pop() is some(slot) {
    @uses_of[slot] = :fresh
    return slot
  }

  @uses_of.push(:fresh)
  Slot(@uses_of.size - 1)
}

// Gives up a slot whose page has changed or gone.
pub fn Slots.release(edit self, slot: Slot) {
  claim every other: Int { @is_protected(other) == (old self).is_protected(other) }
  claim every other: Int {
    @is_live(other) == (other != slot and (old self).is_live(other))
  }

  match @uses_of[slot] {
    :committed => @uses_of[slot] = :superseded
    :fresh => {
      @uses_of[slot] = :free
      @free.push(slot)
    }
    :free | :superseded => panic("a slot was released twice")
  }
}

// Call this once a commit is durable.
pub fn Slots.mark_committed(edit self) {
  claim every slot: Int { @is_protected(slot) == (old self).is_live(slot) }
  claim every slot: Int { @is_live(slot) == (old self).is_live(slot) }

  @uses_of = @uses_of.map(use => if use.is_live { Use.committed } else { :free })
  @free = free_slots(@uses_of)
}

test "a committed slot is reused only after the next commit" {
  var slots = Slots.new([0, 2])
  slots.release(0)
  expect slots.allocate() == 1 and slots.allocate() == 3

  slots.release(1)
  expect slots.allocate() == 1

  slots.mark_committed()
  expect slots.allocate() == 0 and slots.allocate() == 4
}
