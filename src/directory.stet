// The upper level of every index, which is always in memory. It says which page a row belongs to,
// and where that page is on disk. It's saved as records in the journal.
import bytes { Bytes }
import sorted { SortedMap }
import ./damage { Damaged }
import ./page_file { Place }
import ./slots { Slot }

pub type Index = by_listing | by_price | by_seller
pub type PageId = Size

// A page has the rows from its fence up to the next page's. The first page of an index has an empty
// fence. A new page has no place until it's written.
pub data Leaf { index: Index, fence: List<u8>, place: Place? = none }

type Update = written(PageId, Leaf) | dropped(PageId)
data Record { updates: List<Update> }
Record is Bytes { is_saved = true }

// A record for the journal. A checkpoint describes every page, and so replaces the earlier records.
pub data Commit { record: List<u8>, is_checkpoint: Bool }

pub type Directory {
  leaves: Map<PageId, Leaf> = Map(),
  fences: List<SortedMap<List<u8>, PageId>>,  // one for each Index
  next_id: PageId = 0,
  unsaved: Set<PageId> = Set(),
  journal_items: Size = 0,  // how much there is to replay, obsolete or not
}

// Rebuilds the directory from the journal's records.
pub fn Directory.replay(records: [u8]) -> Directory {
  var directory = Directory { fences: Index.all.map(_ => SortedMap.new()) }, at = 0
  while at < records.size {
    record = bytes.try_decode_at<Record>(records, edit at) else fail Damaged.journal
    directory.journal_items += record.item_count()
    for update in take record.updates { directory.replay_update(update) }
  }

  for id, leaf in directory.leaves {
    _ = directory.fences[Int(leaf.index)].put(leaf.fence, id)
    directory.next_id = max(directory.next_id, id + 1)
  }

  directory
}

fn Directory.replay_update(edit self, take update: Update) {
  match take update {
    :written(id, leaf) => @leaves[id] = leaf
    :dropped(id) => _ = @leaves.swap_remove(id)
  }
}

fn Record.item_count(self) -> Size { 1 + @updates.size }

pub fn Directory.page_count(self, index: Index) -> Size { @fences[Int(index)].size }

pub fn Directory.used_slots(self) -> List<Slot> {
  @leaves.filter_map((_, leaf) => leaf.place?.slot)
}

pub fn Directory.leaf(self, id: PageId) -> read Leaf {
  @leaves.get(id) else panic("a page was used after it was dropped")
}

// The page that has this key, or would have it.
pub fn Directory.locate(self, index: Index, key: [u8]) -> PageId {
  var at_or_below = @fences[Int(index)].iter().at_most(copy key).descending()
  entry = at_or_below.next() else panic("every index has a page with an empty fence")
  entry.value
}

// The fence of the page after the one that has this key.
pub fn Directory.next_fence(self, index: Index, key: [u8]) -> List<u8>? {
  var above = @fences[Int(index)].iter().greater_than(copy key)
  copy (try above.next()).key
}

pub fn Directory.add_page(edit self, index: Index, fence: [u8]) -> PageId {
  id = @next_id
  @next_id += 1
  @leaves[id] = Leaf { index, fence }
  _ = @fences[Int(index)].put(copy fence, id)
  id
}

// Forgets an empty page. The page before it takes over its keys.
pub fn Directory.drop_page(edit self, id: PageId) {
  leaf = @leaves.swap_remove(id) else panic("a page was dropped twice")
  _ = @fences[Int(leaf.index)].remove(leaf.fence)
  _ = @unsaved.add(id)
}

pub fn Directory.set_written(edit self, id: PageId, place: Place) {
  @leaves[id] = Leaf { ..@leaf(id), place }
  _ = @unsaved.add(id)
}

pub fn Directory.has_unsaved(self) -> Bool { not @unsaved.is_empty() }

// Describes what has changed since the last call. Every new page has to have been written. Once
// half of the journal would be obsolete, this is a checkpoint.
pub fn Directory.take_commit(edit self) -> Commit {
  var record = Record { updates: @unsaved.map(id => @update_for(id)) }
  @unsaved.clear()
  is_checkpoint = @journal_items + record.item_count() > 2 * @leaves.size
  if is_checkpoint {
    record.updates = @leaves.map((id, _) => @update_for(id))
    @journal_items = 0
  }

  @journal_items += record.item_count()
  Commit { record: bytes.encode(record), is_checkpoint }
}

fn Directory.update_for(self, id: PageId) -> Update {
  if @leaves.get(id) is some(leaf) { :written(id, leaf) } else { :dropped(id) }
}
