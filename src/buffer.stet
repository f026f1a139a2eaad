// The change buffer: every waiting change, filed under its page.
import ./backlog { Backlog }
import ./directory { PageId }
import ./page { Change }

// Changes to add to the end of a page's backlog, as the journal holds them.
pub data Deferred { id: PageId, changes: List<Change> }

// All the changes that these entries have for one page, in order.
pub spec fn changes_for(entries: [Deferred], id: PageId) -> [Change] {
  last = entries.last() else return []
  changes_for(entries[..entries.size - 1], id) + if last.id == id { last.changes } else { [] }
}

// If no two entries are for the same page, a page's changes are those of its own entry.
proof fn one_entry_each(entries: [Deferred], id: PageId) {
  require every j in 0..entries.size {
    every i in 0..j { entries[i].id != entries[j].id }
  }

  claim every entry in entries {
    if entry.id == id { changes_for(entries, id) == entry.changes }
  }

  claim if every entry in entries { entry.id != id } { changes_for(entries, id) == [] }

  if entries.size > 0 { one_entry_each(entries[..entries.size - 1], id) }
}

pub type Buffer {
  backlogs: Map<PageId, Backlog> = Map(),
  pub readonly change_count: Size = 0,

  // Item n has the pages with n + 1 changes waiting. The last item is never empty.
  ranks: List<Set<PageId>> = [],

  // For each backlog that has grown since the last commit, how much of it is in the journal.
  saved_sizes: Map<PageId, Size> = Map(),
}
  claim every id, backlog in @backlogs {
    1 <= backlog.changes.size <= @ranks.size and @ranks[backlog.changes.size - 1].has(id)
  }
  claim every rank in 0..@ranks.size {
    every id in @ranks[rank] {
      @backlogs.get(id) is some(backlog) and backlog.changes.size == rank + 1
    }
  }
  claim @change_count == @backlogs.values().sum(backlog => backlog.changes.size)
  claim every id, size in @saved_sizes {
    @backlogs.get(id) is some(backlog) and size <= backlog.changes.size
  }

pub fn Buffer.backlog(self, id: PageId) -> read Backlog? { @backlogs.get(id) }

pub spec fn Buffer.waiting(self, id: PageId) -> [Change] {
  if @backlogs.get(id) is some(backlog) { backlog.changes } else { [] }
}

// How many of a page's waiting changes are in the journal.
pub spec fn Buffer.saved_size(self, id: PageId) -> Int {
  claim 0 <= result <= @waiting(id).size

  @saved_sizes.get(id) else @waiting(id).size
}

// Nothing about this page differs between the two buffers.
pub spec fn Buffer.keeps(self, before: Buffer, id: PageId) -> Bool {
  identical(@backlog(id), before.backlog(id)) and @saved_size(id) == before.saved_size(id)
}

pub fn Buffer.new() -> Buffer {
  claim every id: PageId { result.backlog(id) is none }

  Buffer {}
}

pub fn Buffer.page_count(self) -> Size { @backlogs.size }

// The page with the most changes waiting.
pub fn Buffer.largest(self) -> PageId? {
  claim (result is none) == @backlogs.is_empty()
  claim if result is some(id) {
    @backlogs.get(id) is some(chosen)
      and every _, other in @backlogs { other.changes.size <= chosen.changes.size }
  }

  for id in try @ranks.last() { return id }
  panic("the last rank is never empty")
}

// `free_units` is the page's entry in the free-space map. Returns false if the change may not fit.
pub fn Buffer.try_add(edit self, id: PageId, free_units: u8, change: Change) -> Bool {
  claim if result {
    @waiting(id) == (old self).waiting(id) + [change]
  } else {
    @keeps(old self, id)
  }

  claim if result {
    @backlog(id)?.free_units == ((old self).backlog(id)?.free_units else free_units)
  }

  claim @saved_size(id) == (old self).saved_size(id)
  claim every other: PageId { other == id or @keeps(old self, other) }

  if not @backlogs.has(id) and not Backlog.new(free_units).has_room_for(change) { return false }
  edit backlog = @backlogs.get_or_insert(id, Backlog.new(free_units))
  if not backlog.has_room_for(change) { return false }

  old_size = backlog.changes.size
  backlog.add(change)
  @change_count += 1
  _ = @saved_sizes.get_or_insert(id, old_size)
  if old_size > 0 { _ = @ranks[old_size - 1].swap_remove(id) }
  if old_size == @ranks.size { @ranks.push(Set()) }
  _ = @ranks[old_size].add(id)
  true
}

pub fn Buffer.take_backlog(edit self, id: PageId) -> Backlog? {
  claim identical(result, (old self).backlog(id)) and @backlog(id) is none
  claim every other: PageId { other == id or @keeps(old self, other) }

  backlog = try @backlogs.swap_remove(id)
  _ = @saved_sizes.swap_remove(id)
  @change_count -= backlog.changes.size
  _ = @ranks[backlog.changes.size - 1].swap_remove(id)
  while @ranks.last() is some(rank) and rank.is_empty() { @ranks.pop() }
  backlog
}

pub fn Buffer.has_unsaved(self) -> Bool {
  claim result or every id: PageId { @saved_size(id) == @waiting(id).size }

  not @saved_sizes.is_empty()
}

pub fn Buffer.unsaved(self) -> List<Deferred> {
  claim every id: PageId { changes_for(result, id) == @waiting(id)[@saved_size(id)..] } by {
    one_entry_each(result, id)
  }

  @saved_sizes.map((id, saved_size) => {
    backlog = @backlogs.get(id) else panic("a backlog's saved size is removed with it")
    Deferred { id, changes: backlog.changes[saved_size..] }
  })
}

pub fn Buffer.all(self) -> List<Deferred> {
  claim every id: PageId { changes_for(result, id) == @waiting(id) } by {
    one_entry_each(result, id)
  }

  @backlogs.map((id, backlog) => Deferred { id, changes: backlog.changes })
}

pub fn Buffer.mark_saved(edit self) {
  claim every id: PageId {
    identical(@backlog(id), (old self).backlog(id)) and @saved_size(id) == @waiting(id).size
  }

  @saved_sizes.clear()
}
