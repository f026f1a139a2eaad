// The upper level of every index, which is always in memory. It says which page a row belongs to,
// where that page is on disk, how much room it has and what's waiting for it. It's saved as records
// in the journal.
import bytes { Bytes }
import sorted { SortedMap }
import ./backlog { Backlog }
import ./buffer { Buffer, Deferred }
import ./counts { Counts }
import ./damage { Damaged }
import ./page { Change }
import ./page_file { Place }
import ./slots { Slot }

pub type Index = by_listing | by_price | by_seller
pub type PageId = Size

// A page has the rows from its fence up to the next page's. The first page of an index has an empty
// fence. A new page has no place until it's written. The leaves' `free_units` are the free-space
// map, and describe the pages as they are on disk.
pub data Leaf { index: Index, fence: List<u8>, place: Place? = none, free_units: u8 = 0 }

type Update = written(PageId, Leaf) | dropped(PageId)

// A page is read before it's written or dropped, and reading merges it. So an update also ends the
// page's backlog, and the journal has no way to record one of the two without the other.
data Record { updates: List<Update>, deferred: List<Deferred>, counts: Counts }
Record is Bytes { is_saved = true }

// A record for the journal. A checkpoint describes every page, and so replaces the earlier records.
pub data Commit { record: List<u8>, is_checkpoint: Bool }

pub type Directory {
  leaves: Map<PageId, Leaf> = Map(),
  fences: List<SortedMap<List<u8>, PageId>>,  // one for each Index
  pub readonly buffer: Buffer = Buffer.new(),
  pub counts: Counts = Counts {},
  next_id: PageId = 0,
  unsaved: Set<PageId> = Set(),
  journal_items: Size = 0,  // how much there is to replay, obsolete or not
}

// Rebuilds the directory from the journal's records.
pub fn Directory.replay(records: [u8]) -> Directory {
  var directory = Directory { fences: Index.all.map(_ => SortedMap.new()) }, at = 0
  while at < records.size {
    record = bytes.try_decode_at<Record>(records, edit at) else fail Damaged.journal
    directory.journal_items += record.item_count()
    directory.counts = record.counts
    for update in record.updates { directory.replay_update(update) }
    for deferred in record.deferred { directory.replay_deferred(deferred) }
  }

  directory.buffer.mark_saved()
  for id, leaf in directory.leaves {
    _ = directory.fences[Int(leaf.index)].put(leaf.fence, id)
    directory.next_id = max(directory.next_id, id + 1)
  }

  directory
}

fn Directory.replay_update(edit self, update: Update) {
  (:written(id, _) | :dropped(id)) = update
  _ = @buffer.take_backlog(id)
  if update is :written(_, leaf) { @leaves[id] = leaf } else { _ = @leaves.swap_remove(id) }
}

fn Directory.replay_deferred(edit self, deferred: Deferred) {
  if not @leaves.has(deferred.id) { fail Damaged.journal }
  for change in deferred.changes {
    if not @try_defer(deferred.id, change) { fail Damaged.journal }
  }
}

fn Record.item_count(self) -> Size {
  1 + @updates.size + @deferred.sum(deferred => deferred.changes.size)
}

pub fn Directory.page_count(self, index: Index) -> Size { @fences[Int(index)].size }

pub fn Directory.used_slots(self) -> List<Slot> {
  @leaves.filter_map((_, leaf) => leaf.place?.slot)
}

pub fn Directory.leaf(self, id: PageId) -> read Leaf {
  @leaves.get(id) else panic("a page was used after it was dropped")
}

// The page that has this key, or would have it.
pub fn Directory.locate(self, index: Index, key: [u8]) -> PageId {
  var at_or_below = @fences[Int(index)].iter().at_most(copy key).descending()
  entry = at_or_below.next() else panic("every index has a page with an empty fence")
  entry.value
}

// The fence of the page after the one that has this key.
pub fn Directory.next_fence(self, index: Index, key: [u8]) -> List<u8>? {
  var above = @fences[Int(index)].iter().greater_than(copy key)
  copy (try above.next()).key
}

pub fn Directory.add_page(edit self, index: Index, fence: [u8]) -> PageId {
  id = @next_id
  @next_id += 1
  @leaves[id] = Leaf { index, fence }
  _ = @fences[Int(index)].put(copy fence, id)
  id
}

// Forgets an empty page. The page before it takes over its keys.
pub fn Directory.drop_page(edit self, id: PageId) {
  leaf = @leaves.swap_remove(id) else panic("a page was dropped twice")
  _ = @fences[Int(leaf.index)].remove(leaf.fence)
  _ = @unsaved.add(id)
}

// The page mustn't be in memory. Returns false if the free-space map can't vouch for the change.
pub fn Directory.try_defer(edit self, id: PageId, change: Change) -> Bool {
  @buffer.try_add(id, @leaf(id).free_units, change)
}

// The caller has to merge these changes, and write or drop the page before the next commit.
pub fn Directory.take_backlog(edit self, id: PageId) -> Backlog? { @buffer.take_backlog(id) }

pub fn Directory.set_written(edit self, id: PageId, place: Place, free_units: u8) {
  @leaves[id] = Leaf { ..@leaf(id), place, free_units }
  _ = @unsaved.add(id)
}

pub fn Directory.has_unsaved(self) -> Bool { not @unsaved.is_empty() or @buffer.has_unsaved() }

// Describes what has changed since the last call. Every new page has to have been written. Once
// half of the journal would be obsolete, this is a checkpoint.
pub fn Directory.take_commit(edit self) -> Commit {
  var record = Record {
    updates: @unsaved.map(id => @update_for(id)),
    deferred: @buffer.unsaved(),
    counts: @counts,
  }

  @unsaved.clear()
  @buffer.mark_saved()
  is_checkpoint = @journal_items + record.item_count() > 2 * (@leaves.size + @buffer.change_count)
  if is_checkpoint {
    record = Record {
      updates: @leaves.map((id, _) => @update_for(id)),
      deferred: @buffer.all(),
      counts: @counts,
    }

    @journal_items = 0
  }

  @journal_items += record.item_count()
  Commit { record: bytes.encode(record), is_checkpoint }
}

fn Directory.update_for(self, id: PageId) -> Update {
  if @leaves.get(id) is some(leaf) { :written(id, leaf) } else { :dropped(id) }
}
