// The changes that wait for one page, and the rule for when another may join them.
import ./page { Change, Outcome, Page }

// The free-space map has one byte for each page, which counts its free bytes in units of this size.
const unit_size = 16

// A page's entry in the free-space map. It's rounded down, so it never promises too much.
pub fn free_units_of(page: Page) -> u8 {
  claim result * unit_size <= page.free_bytes() < (result + 1) * unit_size

  u8(page.free_bytes() / unit_size)
}

// `changes` is oldest first. A removal earns no room, so the changes fit whatever the page holds.
pub type Backlog {
  pub readonly free_units: u8,
  pub readonly changes: List<Change> = [],
  reserved_bytes: Size = 0,
}
  claim @reserved_bytes == @changes.sum(change => change.space_needed())
  claim @reserved_bytes <= @free_units * unit_size

pub fn Backlog.new(free_units: u8) -> Backlog { Backlog { free_units } }

pub fn Backlog.has_room_for(self, change: Change) -> Bool {
  claim result
    == (@changes.sum(waiting => waiting.space_needed()) + change.space_needed()
      <= @free_units * unit_size)

  @reserved_bytes + change.space_needed() <= Int(@free_units) * unit_size
}

pub fn Backlog.add(edit self, take change: Change) {
  require @has_room_for(change)
  claim @changes == old @changes + [old change] and @free_units == old @free_units

  @reserved_bytes += change.space_needed()
  @changes.push(change)
}

// Applies the changes in order, and stops at one that isn't applied.
pub fn Backlog.merge_into(self, edit page: Page) -> Outcome {
  // No deferred change finds its page full.
  claim if old page.free_bytes() >= @free_units * unit_size { result is not :full }

  for at, change in @changes {
    invariant page.free_bytes()
      >= old page.free_bytes() - @changes[..at].sum(done => done.space_needed())

    outcome = page.apply(change)
    if outcome is not :applied { return outcome }
  }

  :applied
}
