// The changes that wait for one page, and the rule for when another may join them.
import ./page { Change, Outcome, Page, Row }

// The free-space map has one byte for each page, which counts its free bytes in units of this size.
const unit_size = 16

// A page's entry in the free-space map. It's rounded down, so it never promises too much.
pub fn free_units_of(page: Page) -> u8 {
  claim result * unit_size <= page.free_bytes() < (result + 1) * unit_size

  u8(page.free_bytes() / unit_size)
}

// Whether a page has this row after each of the changes has been applied once, oldest first.
pub spec fn is_present_after(changes: [Change], row: [u8], was_present: Bool) -> Bool {
  last = changes.last() else return was_present
  last.is_present_after(row, is_present_after(changes[..changes.size - 1], row, was_present))
}

// Each change inserts a row that's missing by then, or removes one that's there.
spec fn follow_from(changes: [Change], page: Page) -> Bool {
  every at in 0..changes.size {
    match changes[at] {
      :insert(row) => not is_present_after(changes[..at], row, page.has(row))
      :remove(row) => is_present_after(changes[..at], row, page.has(row))
    }
  }
}

// `changes` is oldest first. A removal earns no room, so the changes fit whatever the page holds.
pub type Backlog {
  pub readonly free_units: u8,
  pub readonly changes: List<Change> = [],
  reserved_bytes: Size = 0,
}
  claim @reserved_bytes == @changes.sum(change => change.space_needed())
  claim @reserved_bytes <= @free_units * unit_size

pub fn Backlog.new(free_units: u8) -> Backlog { Backlog { free_units } }

pub fn Backlog.has_room_for(self, change: Change) -> Bool {
  claim result
    == (@changes.sum(waiting => waiting.space_needed()) + change.space_needed()
      <= @free_units * unit_size)

  @reserved_bytes + change.space_needed() <= Int(@free_units) * unit_size
}

pub fn Backlog.add(edit self, take change: Change) {
  require @has_room_for(change)
  claim @changes == old @changes + [old change] and @free_units == old @free_units

  @reserved_bytes += change.space_needed()
  @changes.push(change)
}

// Applies the changes in order, and stops at one that isn't applied.
pub fn Backlog.merge_into(self, edit page: Page) -> Outcome {
  // No deferred change finds its page full.
  claim if old page.free_bytes() >= @free_units * unit_size { result is not :full }
  claim if (old page).is_sorted() { page.is_sorted() }
  claim if (old page).is_sorted() and result is not :full {
    (result is :applied) == follow_from(@changes, old page)
  }

  claim if (old page).is_sorted() and result is :applied {
    every row: List<u8> {
      page.has(row) == is_present_after(@changes, row, (old page).has(row))
    }
  }

  for at, change in @changes {
    invariant page.free_bytes()
      >= old page.free_bytes() - @changes[..at].sum(done => done.space_needed())
    invariant if (old page).is_sorted() {
      page.is_sorted() and follow_from(@changes[..at], old page) and every row: List<u8> {
        page.has(row) == is_present_after(@changes[..at], row, (old page).has(row))
      }
    }

    outcome = page.apply(change)
    if outcome is not :applied { return outcome }
  }

  :applied
}

// A row whose last change is a removal isn't revived by any insert that came before it.
pub proof fn stays_removed(changes: [Change], at: Int, row: Row, was_present: Bool) {
  require 0 <= at < changes.size, changes[at] == :remove(row)
  require every later in at + 1..changes.size { changes[later] != :insert(row) }
  claim not is_present_after(changes, row, was_present)
}
