// The change buffer: every waiting change, filed under its page.
import ./backlog { Backlog }
import ./directory { PageId }
import ./page { Change }

// Changes to add to the end of a page's backlog, as the journal holds them.
pub data Deferred { id: PageId, changes: List<Change> }

pub type Buffer {
  backlogs: Map<PageId, Backlog> = Map(),
  pub readonly change_count: Size = 0,

  // Item n has the pages with n + 1 changes waiting. The last item is never empty.
  ranks: List<Set<PageId>> = [],

  // For each backlog that has grown since the last commit, how much of it is in the journal.
  saved_sizes: Map<PageId, Size> = Map(),
}
  claim every id, backlog in @backlogs {
    1 <= backlog.changes.size <= @ranks.size and @ranks[backlog.changes.size - 1].has(id)
  }
  claim every rank in 0..@ranks.size {
    every id in @ranks[rank] {
      @backlogs.get(id) is some(backlog) and backlog.changes.size == rank + 1
    }
  }

pub fn Buffer.new() -> Buffer { Buffer {} }

pub fn Buffer.page_count(self) -> Size { @backlogs.size }

// The page with the most changes waiting.
pub fn Buffer.largest(self) -> PageId? {
  claim (result is none) == @backlogs.is_empty()
  claim if result is some(id) {
    @backlogs.get(id) is some(chosen)
      and every _, other in @backlogs { other.changes.size <= chosen.changes.size }
  }

  for id in try @ranks.last() { return id }
  panic("the last rank is never empty")
}

// `free_units` is the page's entry in the free-space map. Returns false if the change may not fit.
pub fn Buffer.try_add(edit self, id: PageId, free_units: u8, change: Change) -> Bool {
  if not @backlogs.has(id) and not Backlog.new(free_units).has_room_for(change) { return false }
  edit backlog = @backlogs.get_or_insert(id, Backlog.new(free_units))
  if not backlog.has_room_for(change) { return false }

  old_size = backlog.changes.size
  backlog.add(change)
  @change_count += 1
  _ = @saved_sizes.get_or_insert(id, old_size)
  if old_size > 0 { _ = @ranks[old_size - 1].swap_remove(id) }
  if old_size == @ranks.size { @ranks.push(Set()) }
  _ = @ranks[old_size].add(id)
  true
}

pub fn Buffer.take_backlog(edit self, id: PageId) -> Backlog? {
  backlog = try @backlogs.swap_remove(id)
  _ = @saved_sizes.swap_remove(id)
  @change_count -= backlog.changes.size
  _ = @ranks[backlog.changes.size - 1].swap_remove(id)
  while @ranks.last() is some(rank) and rank.is_empty() { @ranks.pop() }
  backlog
}

pub fn Buffer.has_unsaved(self) -> Bool { not @saved_sizes.is_empty() }

pub fn Buffer.unsaved(self) -> List<Deferred> {
  @saved_sizes.map((id, saved_size) => {
    backlog = @backlogs.get(id) else panic("a backlog's saved size is removed with it")
    Deferred { id, changes: backlog.changes[saved_size..] }
  })
}

pub fn Buffer.all(self) -> List<Deferred> {
  @backlogs.map((id, backlog) => Deferred { id, changes: backlog.changes })
}

pub fn Buffer.mark_saved(edit self) { @saved_sizes.clear() }
