// The storage engine: three sorted sets of rows, kept in pages, of which a few are in memory.
//
// A change to a page that isn't in memory waits in the buffer, if it's sure to fit. Every read of a
// page goes through `fetch`, which merges them, so a page in the cache never has any waiting.
//
// Changes take effect at once, and become durable together at `commit`. Dropping an Engine rolls
// back to the last commit, and after any failure it has to be dropped. The caller locks the folder.
// engine_rules.stet defines the terms that the claims use.
part engine_rules

import io
import lru { Lru }
import ./backlog { Backlog }
import ./buffer { Buffer }
import ./counts { Counts }
import ./damage { Damaged }
import ./directory { Directory, Index, PageId, Record, recorded, spell }
import ./journal { Journal }
import ./page { Change, Page }
import ./page_file { PageFile }
import ./walk { RowRange, Walk }

pub type CachePages = Int where it >= 1

// Once more than `max_waiting` changes are waiting, the largest backlogs are merged to make room.
pub data Settings { cache_pages: CachePages, max_waiting: Size }

pub type Engine {
  settings: Settings,
  journal: Journal,
  pages: PageFile,
  pub readonly directory: Directory,
  cache: Lru<PageId, Page>,
  dirty: Set<PageId> = Set(),  // the cached pages that differ from their copies on disk

  // The pages that would be cached if no change were ever deferred, for counting the reads avoided.
  unbuffered_cache: Lru<PageId, ()>,
}

pub fn Engine.open(folder: io.Folder, settings: Settings) -> Engine {
  claim if succeeds { result.is_sound() }

  // The directory starts from just the records that the journal's bytes hold.
  claim every written: List<Record> {
    if succeeds and spell(result.journal.records, written) { result.directory.history == written }
  }

  (journal, records) = Journal.open(folder)
  directory = Directory.replay(records)
  spec history = directory.history
  pages = PageFile.open(folder, directory.used_slots())
  cache = Lru<PageId, Page>.new(max_entries: settings.cache_pages, max_weight: 0)
  unbuffered_cache = Lru<PageId, ()>.new(max_entries: settings.cache_pages, max_weight: 0)
  var engine = Engine { settings, journal, pages, directory, cache, unbuffered_cache }
  for index in Index.all {
    invariant engine.is_sound() and engine.journal.records == records
    invariant identical(engine.directory.history, history)

    if engine.directory.page_count(index) == 0 { engine.add_page(index, [], Page.empty()) }
  }

  engine
}

// Goes on with the same cache after other runs may have had the store. Returns false if it can't,
// as when one of them has committed, and the engine then has to be dropped.
//
// A run that made no commit may still have left an unfinished one, and a restore may have replaced
// the files. So they're opened again, which clears that up.
pub fn Engine.resume(edit self, folder: io.Folder) -> Bool {
  proved require @is_sound()
  claim if succeeds { @is_sound() and @has_rows_of(old self) }
  claim if succeeds and result { Journal.resume returned true and PageFile.resume returned _ }
  claim identical(@cache, old @cache) and @has_journal_of(old self)

  // Another run takes a page that was never committed for a free slot. An engine has such pages
  // from the start if the store's `init` didn't finish.
  if @directory.has_unsaved() or not @journal.resume() { return false }
  @pages.resume(folder, @directory.used_slots())
  true
}

// The caller knows what the index holds: an inserted row has to be new, and a removed one present.
pub fn Engine.change(edit self, index: Index, change: Change) {
  proved require @is_sound()
  claim if succeeds { @is_sound() }

  loop {
    id = @directory.locate(index, change.row())
    @count_unbuffered_use(id)
    may_defer = @settings.max_waiting > 0 and @cache.peek_index(id) is none
    if may_defer and @directory.try_defer(id, change) {
      @directory.counts.deferred += 1
      while @waiting_changes() > @settings.max_waiting { @drain(1) }

      return
    }

    at = @fetch(id)
    spec fetched = @cache
    outcome = @cache.value(at).apply(change)
    proof edited_in_place(@cache, fetched, at)
    if outcome is :conflict { panic("a change doesn't match what its index holds") }
    _ = @dirty.add(id)
    if outcome is :applied { return }

    (fence, upper) = @cache.value(at).split()
    proof edited_in_place(@cache, fetched, at)
    @add_page(index, fence, upper)
  }
}

// Visits the rows that are in the range, in order.
pub fn Engine.scan<E>(edit self, range: RowRange, visit: fn([u8]) fails E) {
  proved require @is_sound()
  claim if succeeds { @is_sound() and @has_rows_of(old self) }

  var walk = Walk.new(range)
  while walk.next_page(@directory) is some(id) {
    @count_unbuffered_use(id)
    cached_at = @fetch(id)
    walk.visit_rows(@cache.value(cached_at), visit)
  }
}

pub fn Engine.counts(self) -> Counts { @directory.counts }

pub fn Engine.waiting_changes(self) -> Size { @directory.buffer.change_count }

pub fn Engine.waiting_pages(self) -> Size { @directory.buffer.page_count() }

// Merges the largest backlogs, which clear the most changes for one read.
pub fn Engine.drain(edit self, max_pages: Size) {
  proved require @is_sound()
  claim if succeeds { @is_sound() and @has_rows_of(old self) }
  claim before Engine.fetch(_, id) { last Buffer.largest returned some(largest) and id == largest }

  for _ in 0..max_pages { _ = @fetch(@directory.buffer.largest() else return) }
}

pub fn Engine.commit(edit self) {
  proved require @is_sound()
  claim if succeeds { @is_sound() and @has_rows_of(old self) }

  // The journal's bytes now hold every page's place and backlog, and no change is only in memory.
  claim if succeeds { @directory.is_recorded() and @dirty.is_empty() }
  claim if succeeds and spell(old @journal.records, old @directory.history) {
    spell(@journal.records, @directory.history)
  }

  // The journal never points to a page that isn't durable, and no slot is reused before the
  // journal has stopped pointing to it.
  claim before PageFile.write_page(_, _) { not io.File.sync called }
  claim before Journal.append(_, _) { io.File.sync returned _ }
  claim before Journal.replace(_, _) { io.File.sync returned _ }
  claim before PageFile.mark_committed(_) {
    Journal.append returned _ or Journal.replace returned _
  }

  ids = @dirty.keys().sorted()
  for at, id in ids {
    invariant @has_journal_of(old self)
    invariant @is_sound() and @has_rows_of(old self)
    invariant every other: PageId { @dirty.has(other) == ids[at..].has(other) }

    page = copy @cache.value(@cache.peek_index(id) else panic("a dirty page is cached"))
    @write_back(id, page)
  }

  prove every id: PageId { not @directory.unwritten.has(id) } by {
    prove @is_in_step(id, @cached(id))
  }

  if not @directory.has_unsaved() { return }
  spec written = self
  @pages.sync()
  commit = @directory.take_commit()
  if commit.is_checkpoint {
    @journal.replace(commit.record)
  } else {
    @journal.append(commit.record)
  }

  @pages.mark_committed()
  prove every id: PageId { @is_safe_on_disk(id) } by {
    prove written.is_safe_on_disk(id)
    prove recorded(@directory.history, id) == written.directory.state(id)
    prove @directory.state(id) == written.directory.state(id)
  }
}

// With no buffer, every use of a page would need it in the cache.
fn Engine.count_unbuffered_use(edit self, id: PageId) {
  proved require @is_sound()
  claim @is_sound() and @has_rows_of(old self)

  if @unbuffered_cache.find_index(id) is none {
    _ = @unbuffered_cache.put(id, (), weight: 0)
    @directory.counts.reads_avoided += 1
  }
}

// Returns the page's position in the cache, which holds until another page is fetched or added.
fn Engine.fetch(edit self, id: PageId) -> Int {
  proved require @is_sound()
  claim if succeeds { @is_sound() and @has_rows_of(old self) }

  // A page that's read gets each of its waiting changes once, and has room for them.
  claim Backlog.merge_into never returned :full
  claim if succeeds and @pages.is_faithful and (old self).cached(id) is none {
    @on_disk(id) is some(page) and every row: List<u8> {
      @has_row(id, row)
        == backlog.is_present_after((old @directory).state(id).waiting, row, page.has(row))
    }
  }

  claim if succeeds {
    0 <= result < @cache.entries.size and @cache.entries[result].key == id
  }

  if @cache.find_index(id) is some(at) { return at }
  @make_room()
  spec before = self
  place = @directory.leaf(id).place else panic("a page is written before it leaves the cache")
  var page = @pages.read_page(place)
  @directory.check_and_merge(id, edit page)
  @directory.counts.page_reads += 1
  @directory.counts.reads_avoided -= 1
  if @directory.take_backlog(id) is some(merged) {
    @directory.counts.merged += merged.changes.size
    _ = @dirty.add(id)
  }

  _ = @cache.put(id, page, weight: 0)

  // Only this page has changed, and no other page is in its slot.
  prove every other: PageId { other == id or @keeps_page(before, other) }
  prove @has_sound_parts() and @is_in_step(id, @cached(id))

  @cache.peek_index(id) else panic("it was just cached")
}

fn Engine.add_page(edit self, index: Index, fence: [u8], take page: Page) {
  proved require @is_sound() and @is_in_order(page)
  claim if succeeds { @is_sound() and @has_journal_of(old self) }

  @make_room()
  id = @directory.add_page(index, fence)
  _ = @cache.put(id, page, weight: 0)
  _ = @dirty.add(id)
  _ = @unbuffered_cache.put(id, (), weight: 0)
}

// Makes room in the cache for one more page.
fn Engine.make_room(edit self) {
  proved require @is_sound()
  claim if succeeds {
    @is_sound() and @has_rows_of(old self) and @has_journal_of(old self)
  }

  claim if succeeds { @cache.entries.size < @cache.max_entries }
  claim @pages.is_faithful == old @pages.is_faithful
  claim if succeeds {
    every id: PageId {
      (old self).cached(id) is not none or @keeps_page(old self, id)
    }
  }

  if @cache.size() < @settings.cache_pages { return }
  (oldest_id, oldest) = @cache.pop_oldest() else panic("the cache is full")
  if @dirty.has(oldest_id) { @write_back(oldest_id, oldest) }
}

// Writes a dirty page to a new slot, or gives up the page if it's empty and isn't its index's
// first. It may just have left the cache.
fn Engine.write_back(edit self, id: PageId, page: Page) {
  proved require @has_sound_parts() and @is_in_step(id, page) and (@cached(id) else page) == page
  proved require every other: PageId { other == id or @is_in_step(other, @cached(other)) }
  claim if succeeds {
    @is_sound() and @cache.entries.size <= old @cache.entries.size
  }

  claim if succeeds { @has_journal_of(old self) and not @dirty.has(id) }

  claim if succeeds {
    every row: List<u8> { @has_row(id, row) == page.has(row) }
  }

  claim if succeeds {
    every other: PageId { other == id or @keeps_page(old self, other) }
  }

  claim if succeeds and (old self).cached(id) is none { @cached(id) is none }
  claim @pages.is_faithful == old @pages.is_faithful

  _ = @dirty.swap_remove(id)
  if @directory.leaf(id).place is some(stale) { @pages.release(stale) }
  if page.count() == 0 and not @directory.leaf(id).fence.is_empty() {
    @directory.drop_page(id)
    @cache.remove(id)
    @unbuffered_cache.remove(id)
  } else {
    @directory.set_written(id, @pages.write_page(page), backlog.free_units_of(page))
  }

  spec was = old self
  prove every other: PageId { was.is_safe_on_disk(other) and was.is_mapped_right(other) }
  prove every other: PageId {
    if other != id and was.directory.state(other).slot() is some(slot) {
      was.directory.state(id).slot() != slot
        and @directory.state(id).slot() != slot
        and @pages.slots.is_live(slot)
    }
  }

  prove every other: PageId {
    other == id or identical(@on_disk(other), was.on_disk(other))
  }

  prove every other: PageId { other == id or identical(@cached(other), was.cached(other)) }
  prove @directory.has_a_slot_each()
  prove every other: PageId { @is_safe_on_disk(other) } by { cases other == id }
  prove every other: PageId { @is_mapped_right(other) } by { cases other == id }
}
