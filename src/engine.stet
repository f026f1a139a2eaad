// The storage engine: three sorted sets of rows, kept in pages, of which a few are in memory.
//
// A change to a page that isn't in memory waits in the buffer, if it's sure to fit. Every read of a
// page goes through `fetch`, which merges them, so a page in the cache never has any waiting.
//
// Changes take effect at once, and become durable together at `commit`. Dropping an Engine rolls
// back to the last commit, and after any failure it has to be dropped. The caller locks the folder.
import io
import lru { Lru }
import ./backlog
import ./counts { Counts }
import ./directory { Directory, Index, PageId }
import ./journal { Journal }
import ./page { Change, Page }
import ./page_file { PageFile }

pub type CachePages = Int where it >= 1

// Once more than `max_waiting` changes are waiting, the largest backlogs are merged to make room.
pub data Settings { cache_pages: CachePages, max_waiting: Size }

pub type Engine {
  folder: Path,
  settings: Settings,
  journal: Journal,
  pages: PageFile,
  directory: Directory,
  cache: Lru<PageId, Page>,
  dirty: Set<PageId> = Set(),  // the cached pages that differ from their copies on disk

  // The pages that would be cached if no change were ever deferred, for counting the reads avoided.
  unbuffered_cache: Lru<PageId, ()>,
}

pub fn Engine.open(folder: Path, settings: Settings) -> Engine {
  (journal, records) = Journal.open(folder)
  directory = Directory.replay(records)
  pages = PageFile.open(folder, directory.used_slots())
  cache = Lru<PageId, Page>.new(max_entries: settings.cache_pages, max_weight: 0)
  unbuffered_cache = Lru<PageId, ()>.new(max_entries: settings.cache_pages, max_weight: 0)
  var engine = Engine { folder, settings, journal, pages, directory, cache, unbuffered_cache }
  for index in Index.all {
    if engine.directory.page_count(index) == 0 { engine.add_page(index, [], Page.empty()) }
  }

  engine
}

// The caller knows what the index holds: an inserted row has to be new, and a removed one present.
pub fn Engine.change(edit self, index: Index, change: Change) {
  loop {
    id = @directory.locate(index, change.row())
    @count_unbuffered_use(id)
    may_defer = @settings.max_waiting > 0 and @cache.peek_index(id) is none
    if may_defer and @directory.try_defer(id, change) {
      @directory.counts.deferred += 1
      while @waiting_changes() > @settings.max_waiting { @drain(1) }
      return
    }

    at = @fetch(id)
    outcome = @cache.value(at).apply(change)
    if outcome is :conflict { panic("a change doesn't match what its index holds") }
    _ = @dirty.add(id)
    if outcome is :applied { return }

    (fence, upper) = @cache.value(at).split()
    @add_page(index, fence, upper)
  }
}

// Visits the rows that are at least `from` and below `until`, in order.
pub fn Engine.scan<E>(edit self, index: Index, from: [u8], until: [u8], visit: fn([u8]) fails E) {
  var key = copy from
  while key < until {
    next_fence = @directory.next_fence(index, key)
    id = @directory.locate(index, key)
    @count_unbuffered_use(id)
    cached_at = @fetch(id)
    page = @cache.value(cached_at)
    for at in page.lower_bound(key)..page.lower_bound(until) { visit(page.row(at)) }
    key = next_fence else return
  }
}

pub fn Engine.counts(self) -> Counts { @directory.counts }

pub fn Engine.page_count(self, index: Index) -> Size { @directory.page_count(index) }

pub fn Engine.waiting_changes(self) -> Size { @directory.buffer.change_count }

pub fn Engine.waiting_pages(self) -> Size { @directory.buffer.page_count() }

// Merges the largest backlogs, which clear the most changes for one read.
pub fn Engine.drain(edit self, max_pages: Size) {
  for _ in 0..max_pages { _ = @fetch(@directory.buffer.largest() else return) }
}

pub fn Engine.commit(edit self) {
  // The journal never points to a page that isn't durable, and no slot is reused before the
  // journal has stopped pointing to it.
  claim before PageFile.write_page(_, _) { not io.File.sync called }
  claim before Journal.append(_, _) { io.File.sync returned _ }
  claim before Journal.replace(_, _) { io.File.sync returned _ }
  claim before PageFile.mark_committed(_) {
    Journal.append returned _ or Journal.replace returned _
  }

  for id in @dirty.keys().sorted() {
    page = copy @cache.value(@cache.peek_index(id) else panic("a dirty page is cached"))
    @write_back(id, page)
  }

  if not @directory.has_unsaved() { return }
  @pages.sync()
  commit = @directory.take_commit()
  if commit.is_checkpoint {
    @journal.replace(commit.record)
  } else {
    @journal.append(commit.record)
  }

  @pages.mark_committed()
}

// Forgets everything since the last commit.
pub fn Engine.roll_back(edit self) { self = Engine.open(@folder, @settings) }

// With no buffer, every use of a page would need it in the cache.
fn Engine.count_unbuffered_use(edit self, id: PageId) {
  if @unbuffered_cache.find_index(id) is none {
    _ = @unbuffered_cache.put(id, (), weight: 0)
    @directory.counts.reads_avoided += 1
  }
}

// Returns the page's position in the cache, which holds until another page is fetched or added.
fn Engine.fetch(edit self, id: PageId) -> Int {
  if @cache.find_index(id) is some(at) { return at }
  place = @directory.leaf(id).place else panic("a page is written before it leaves the cache")
  var page = @pages.read_page(place)
  @directory.counts.page_reads += 1
  @directory.counts.reads_avoided -= 1
  if @directory.take_backlog(id) is some(waiting) {
    @directory.counts.merged += waiting.changes.size
    match waiting.merge_into(edit page) {
      :applied => _ = @dirty.add(id)
      :full => panic("the free-space map promised room that the page doesn't have")
      :conflict => panic("a waiting change doesn't match what its page holds")
    }
  }

  @admit(id, page)
  @cache.peek_index(id) else panic("it was just admitted")
}

fn Engine.add_page(edit self, index: Index, fence: [u8], take page: Page) {
  id = @directory.add_page(index, fence)
  @admit(id, page)
  _ = @dirty.add(id)
  _ = @unbuffered_cache.put(id, (), weight: 0)
}

fn Engine.admit(edit self, id: PageId, take page: Page) {
  if @cache.size() >= @settings.cache_pages {
    (oldest_id, oldest) = @cache.pop_oldest() else panic("the cache is full")
    if @dirty.has(oldest_id) { @write_back(oldest_id, oldest) }
  }

  _ = @cache.put(id, page, weight: 0)
}

// Writes a dirty page to a new slot, or gives up the page if it's empty and isn't its index's
// first.
fn Engine.write_back(edit self, id: PageId, page: Page) {
  _ = @dirty.swap_remove(id)
  if @directory.leaf(id).place is some(stale) { @pages.release(stale) }
  if page.count() == 0 and not @directory.leaf(id).fence.is_empty() {
    @directory.drop_page(id)
    @cache.remove(id)
    @unbuffered_cache.remove(id)
  } else {
    @directory.set_written(id, @pages.write_page(page), backlog.free_units_of(page))
  }
}
