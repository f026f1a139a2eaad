// The engine's rules, as its claims state them. None of this runs.
part of engine

// What holds between any two calls. A failure may break it, so whoever changes, scans, drains or
// commits has to prove that it still holds.
pub spec fn Engine.is_sound(self) -> Bool {
  @has_sound_parts() and every id: PageId { @is_in_step(id, @cached(id)) }
}

spec fn Engine.cached(self, id: PageId) -> Page? { lru.value_of(@cache, id) }

// The page's copy on disk, if this run has written or read it.
spec fn Engine.on_disk(self, id: PageId) -> Page? {
  if @directory.state(id).slot() is some(slot) { @pages.seen.get(slot) } else { none }
}

// A page in memory has nothing waiting, and is marked dirty if it differs from its copy on disk. A
// page that's new or merged stays dirty, and so in memory, until it's written.
spec fn Engine.is_in_step(self, id: PageId, in_memory: Page?) -> Bool {
  if @directory.unwritten.has(id) and not @dirty.has(id) { return false }
  page = in_memory else return not @dirty.has(id)
  @directory.state(id).leaf is not none
    and @directory.state(id).waiting.is_empty()
    and (@dirty.has(id) or identical(@on_disk(id), some(page)))
    and @is_in_order(page)
}

spec fn Engine.has_sound_parts(self) -> Bool {
  lru.is_well_formed(@cache)
    and lru.is_within_limits(@cache)
    and @cache.max_entries == @settings.cache_pages
    and @cache.max_weight == 0
    and (every entry in @cache.entries { lru.never_expires(entry) })
    and @directory.has_a_slot_each()
    and every id: PageId {
      @is_mapped_right(id) and @is_safe_on_disk(id) and @is_in_order(@on_disk(id))
    }
}

spec fn Engine.is_in_order(self, page: Page?) -> Bool {
  known = page else return true
  known.is_sorted() or not @pages.is_faithful
}

// The free-space map has the room of the page as it is on disk.
spec fn Engine.is_mapped_right(self, id: PageId) -> Bool {
  page = @on_disk(id) else return true
  @directory.state(id).leaf?.free_units == backlog.free_units_of(page)
}

// Neither the page's latest copy nor the one that the journal points to can be written over.
spec fn Engine.is_safe_on_disk(self, id: PageId) -> Bool {
  if @directory.state(id).slot() is some(latest) and not @pages.slots.is_live(latest) {
    return false
  }

  committed = recorded(@directory.history, id).slot() else return true
  @pages.slots.is_protected(committed)
}

// Whether a page has this row, counting its waiting changes. It's none if this run hasn't seen the
// page yet.
spec fn Engine.has_row(self, id: PageId, row: [u8]) -> Bool? {
  state = @directory.state(id)
  if state.leaf is none { return false }
  page = (@cached(id) else @on_disk(id)) else return none
  backlog.is_present_after(state.waiting, row, page.has(row))
}

// No page that had been seen has gained or lost a row, so no change was dropped or applied twice.
// This says nothing once the disk has given back something other than what was written.
pub spec fn Engine.has_rows_of(self, before: Engine) -> Bool {
  not @pages.is_faithful
    or before.pages.is_faithful and every id: PageId {
      every row: List<u8> {
        before.has_row(id, row) is none or @has_row(id, row) == before.has_row(id, row)
      }
    }
}

spec fn Engine.has_journal_of(self, before: Engine) -> Bool {
  @journal.records == before.journal.records
    and identical(@directory.history, before.directory.history)
}

spec fn Engine.keeps_page(self, before: Engine, id: PageId) -> Bool {
  @directory.state(id) == before.directory.state(id)
    and identical(@cached(id), before.cached(id))
    and identical(@on_disk(id), before.on_disk(id))
    and @dirty.has(id) == before.dirty.has(id)
}

// The changes that wait for a page all fit in it as it is on disk, so merging them can't split it.
pub proof fn waiting_changes_fit(engine: Engine, id: PageId) {
  require engine.is_sound()
  claim if engine.on_disk(id) is some(page) {
    engine.directory.state(id).waiting.sum(change => change.space_needed()) <= page.free_bytes()
  }
}

// Editing one page in the cache leaves the others alone.
proof fn edited_in_place(cache: Lru<PageId, Page>, before: Lru<PageId, Page>, at: Int) {
  require lru.has_same_entries_except_value_at(cache, before, at), 0 <= at < cache.entries.size
  require lru.is_well_formed(before), lru.is_within_limits(before)
  claim lru.is_well_formed(cache) and lru.is_within_limits(cache) by {
    lru.value_of_after_update(cache, before, at, 0)
  }

  claim every id: PageId {
    identical(
      lru.value_of(cache, id),
      if id == cache.entries[at].key {
        some(cache.entries[at].value)
      } else {
        lru.value_of(before, id)
      },
    )
  }
}
