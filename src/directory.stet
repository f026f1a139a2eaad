// The upper level of every index, which is always in memory. It says which page a row belongs to,
// where that page is on disk, how much room it has and what's waiting for it. It's saved as records
// in the journal.
import bytes { Bytes }
import sorted { SortedMap }
import ./backlog { Backlog }
import ./buffer { Buffer, Deferred, changes_for }
import ./counts { Counts, SavedCounts }
import ./damage { Damaged }
import ./page { Change, Page }
import ./page_file { Place }
import ./slots { Slot }

pub type Index = by_listing | by_price | by_seller
pub type PageId = Size

// A page has the rows from its fence up to the next page's. The first page of an index has an empty
// fence. A new page has no place until it's written. The leaves' `free_units` are the free-space
// map, and describe the pages as they are on disk.
pub data Leaf { index: Index, fence: List<u8>, place: Place? = none, free_units: u8 = 0 }

pub type Update = written(PageId, Leaf) | dropped(PageId)

// A page is read before it's written or dropped, and reading merges it. So an update also ends the
// page's backlog, and the journal has no way to record one of the two without the other.
pub data Record { updates: List<Update>, deferred: List<Deferred>, counts: SavedCounts }
Record is Bytes { is_saved = true }

// A record gives the size of each of its parts, so one that's cut short is never taken for a whole
// one, whatever its rows hold.
pub fn starts_with_record(journal: [u8]) -> Bool {
  var at = 0
  bytes.try_decode_at<Record>(journal, edit at) is not none
}

// These bytes are one whole Record, and nothing else.
pub spec fn is_record(saved: [u8]) -> Bool {
  any record: Record { bytes.fits(record) and saved == bytes.written(record) }
}

// All that's known about one page. It has no leaf if there's no such page.
pub spec data PageState { leaf: Leaf? = none, waiting: List<Change> = [] }

pub spec fn PageState.slot(self) -> Slot? { @leaf?.place?.slot }

spec fn after_updates(updates: [Update], id: PageId, state: PageState) -> PageState {
  last = updates.last() else return state
  match last {
    :written(updated, leaf) if updated == id => PageState { leaf }
    :dropped(updated) if updated == id => PageState {}
    else => after_updates(updates[..updates.size - 1], id, state)
  }
}

spec fn after_record(record: Record, id: PageId, state: PageState) -> PageState {
  updated = after_updates(record.updates, id, state)
  PageState { leaf: updated.leaf, waiting: updated.waiting + changes_for(record.deferred, id) }
}

// What a journal with these records says about a page.
pub spec fn recorded(records: [Record], id: PageId) -> PageState {
  last = records.last() else return PageState {}
  after_record(last, id, recorded(records[..records.size - 1], id))
}

// The counts that a journal with these records gives.
pub spec fn recorded_counts(records: [Record]) -> SavedCounts {
  records.last()?.counts else SavedCounts {}
}

// These bytes are the records, end to end.
pub spec fn spell(journal: [u8], records: [Record]) -> Bool {
  journal == records.flat_map(record => bytes.written(record))
    and every record in records { bytes.fits(record) }
}

spec fn state_in(leaves: Map<PageId, Leaf>, buffer: Buffer, id: PageId) -> PageState {
  PageState { leaf: leaves.get(id), waiting: buffer.waiting(id) }
}

// Each backlog was allowed just the room that the free-space map gives its page.
spec fn has_mapped_room(leaves: Map<PageId, Leaf>, buffer: Buffer) -> Bool {
  every id: PageId {
    if buffer.backlog(id) is some(backlog) { leaves.get(id)?.free_units == backlog.free_units }
  }
}

// A record for the journal. A checkpoint describes every page, and so replaces the earlier records.
pub data Commit { record: List<u8>, is_checkpoint: Bool }

pub type Directory {
  leaves: Map<PageId, Leaf> = Map(),
  fences: List<SortedMap<List<u8>, PageId>>,  // one for each Index
  pub readonly buffer: Buffer = Buffer.new(),
  pub counts: Counts = Counts {},
  saved_counts: SavedCounts,
  next_id: PageId = 0,
  unsaved: Set<PageId> = Set(),
  journal_items: Size = 0,  // how much there is to replay, obsolete or not

  // The journal's records, up to the last that `take_commit` returned.
  pub readonly history: ProofOnly<List<Record>>,

  // The pages that are new, or whose backlogs have been taken, and that haven't been written since.
  pub readonly unwritten: ProofOnly<SpecSet<PageId>> = proof_only(SpecSet<PageId>()),
}
  claim has_mapped_room(@leaves, @buffer)
  claim every id, _ in @leaves { id < @next_id }
  claim @saved_counts == recorded_counts(@history)
  // The journal lacks only what the next record will have.
  claim every id: PageId {
    if @unsaved.has(id) {
      @buffer.saved_size(id) == 0
    } else {
      @unwritten.has(id)
        or recorded(@history, id) == PageState {
          leaf: @leaves.get(id),
          waiting: @buffer.waiting(id)[..@buffer.saved_size(id)],
        }
    }
  }

pub spec fn Directory.state(self, id: PageId) -> PageState { state_in(@leaves, @buffer, id) }

// A restart from the journal would find every page, and the counts, just as they are now.
pub spec fn Directory.is_recorded(self) -> Bool {
  recorded_counts(@history) == @counts.saved()
    and every id: PageId { recorded(@history, id) == @state(id) }
}

pub spec fn Directory.is_all_written(self) -> Bool {
  every id: PageId { not @unwritten.has(id) }
}

// No two pages are in the same slot.
pub spec fn Directory.has_a_slot_each(self) -> Bool {
  every a: PageId {
    every b: PageId {
      a == b or @state(a).slot() is none or @state(a).slot() != @state(b).slot()
    }
  }
}

// Every page but this one is as it was.
pub spec fn Directory.changed_only(self, before: Directory, id: PageId) -> Bool {
  identical(@history, before.history) and every other: PageId {
    other == id
      or (@state(other) == before.state(other)
        and @unwritten.has(other) == before.unwritten.has(other))
  }
}

// Rebuilds the directory from the journal's records.
pub fn Directory.replay(records: [u8]) -> Directory {
  claim if succeeds { result.is_recorded() and result.is_all_written() }
  claim every written: List<Record> {
    if succeeds and spell(records, written) { result.history == written }
  }

  var leaves = Map<PageId, Leaf>(), buffer = Buffer.new(), counts = Counts {}
  var journal_items = 0, at = 0
  spec var history = List<Record>()
  while at < records.size {
    invariant has_mapped_room(leaves, buffer)
    invariant every id: PageId { recorded(history, id) == state_in(leaves, buffer, id) }
    invariant recorded_counts(history) == counts.saved()
    invariant every written: List<Record> {
      if spell(records, written) {
        0 <= at <= records.size
          and history.is_prefix_of(written)
          and spell(records[at..], written[history.size..])
      }
    }

    record = bytes.try_decode_at<Record>(records, edit at) else fail Damaged.journal
    journal_items += record.item_count()
    counts = record.counts.restored()
    replay_updates(record.updates, edit leaves, edit buffer)
    replay_deferred(record.deferred, leaves, edit buffer)
    spec history += [record]
  }

  buffer.mark_saved()
  var fences = Index.all.map(_ => SortedMap<List<u8>, PageId>.new()), next_id = 0
  for id, leaf in leaves {
    invariant every other, _ in leaves { _rest.has(other) or other < next_id }

    _ = fences[Int(leaf.index)].put(leaf.fence, id)
    next_id = max(next_id, id + 1)
  }

  Directory {
    leaves,
    fences,
    buffer,
    counts,
    saved_counts: counts.saved(),
    next_id,
    journal_items,
    history: proof_only(history),
  }
}

fn replay_updates(updates: [Update], edit leaves: Map<PageId, Leaf>, edit buffer: Buffer) {
  proved require has_mapped_room(leaves, buffer)
  claim has_mapped_room(leaves, buffer)
  claim every id: PageId {
    state_in(leaves, buffer, id) == after_updates(updates, id, state_in(old leaves, old buffer, id))
  }

  for at, update in updates {
    invariant has_mapped_room(leaves, buffer)
    invariant every id: PageId {
      state_in(leaves, buffer, id)
        == after_updates(updates[..at], id, state_in(old leaves, old buffer, id))
    }

    (:written(id, _) | :dropped(id)) = update
    _ = buffer.take_backlog(id)
    if update is :written(_, leaf) { leaves[id] = leaf } else { _ = leaves.swap_remove(id) }
  }
}

fn replay_deferred(entries: [Deferred], leaves: Map<PageId, Leaf>, edit buffer: Buffer) {
  proved require has_mapped_room(leaves, buffer)
  claim has_mapped_room(leaves, buffer)
  claim if succeeds {
    every id: PageId {
      buffer.waiting(id) == (old buffer).waiting(id) + changes_for(entries, id)
    }
  }

  for at, entry in entries {
    invariant has_mapped_room(leaves, buffer)
    invariant every id: PageId {
      buffer.waiting(id) == (old buffer).waiting(id) + changes_for(entries[..at], id)
    }

    leaf = leaves.get(entry.id) else fail Damaged.journal
    spec before = buffer
    for done, change in entry.changes {
      invariant has_mapped_room(leaves, buffer)
      invariant buffer.waiting(entry.id) == before.waiting(entry.id) + entry.changes[..done]
      invariant every id: PageId { id == entry.id or buffer.waiting(id) == before.waiting(id) }

      if not buffer.try_add(entry.id, leaf.free_units, change) { fail Damaged.journal }
    }
  }
}

fn Record.item_count(self) -> Size {
  1 + @updates.size + @deferred.sum(deferred => deferred.changes.size)
}

pub fn Directory.page_count(self, index: Index) -> Size { @fences[Int(index)].size }

pub fn Directory.used_slots(self) -> List<Slot> {
  claim every id: PageId {
    if @state(id).slot() is some(slot) { result.has(slot) }
  }

  claim if every j in 0..result.size {
    every i in 0..j { result[i] != result[j] }
  } {
    @has_a_slot_each()
  }

  @leaves.filter_map((_, leaf) => leaf.place?.slot)
}

pub fn Directory.leaf(self, id: PageId) -> read Leaf {
  @leaves.get(id) else panic("a page was used after it was dropped")
}

// The page that has this key, or would have it.
pub fn Directory.locate(self, index: Index, key: [u8]) -> PageId {
  var at_or_below = @fences[Int(index)].iter().at_most(copy key).descending()
  entry = at_or_below.next() else panic("every index has a page with an empty fence")
  entry.value
}

// The fence of the page after the one that has this key.
pub fn Directory.next_fence(self, index: Index, key: [u8]) -> List<u8>? {
  var above = @fences[Int(index)].iter().greater_than(copy key)
  copy (try above.next()).key
}

pub fn Directory.add_page(edit self, index: Index, fence: [u8]) -> PageId {
  claim (old self).state(result) == PageState {} and @changed_only(old self, result)
  claim @state(result) is PageState { leaf: some(Leaf { place: none, .. }), waiting: [] }
  claim @unwritten.has(result)

  id = @next_id
  @next_id += 1
  @leaves[id] = Leaf { index, fence }
  _ = @fences[Int(index)].put(copy fence, id)
  @unwritten = proof_only(@unwritten.with_key(id))
  id
}

// Forgets an empty page. The page before it takes over its keys.
pub fn Directory.drop_page(edit self, id: PageId) {
  proved require @state(id).waiting.is_empty()
  claim @state(id) == PageState {} and not @unwritten.has(id) and @changed_only(old self, id)

  leaf = @leaves.swap_remove(id) else panic("a page was dropped twice")
  _ = @fences[Int(leaf.index)].remove(leaf.fence)
  _ = @unsaved.add(id)
  @unwritten = proof_only(@unwritten.without(id))
}

// The page mustn't be in memory. Returns false if the free-space map can't vouch for the change.
pub fn Directory.try_defer(edit self, id: PageId, change: Change) -> Bool {
  claim @state(id).waiting == (old self).state(id).waiting + if result { [change] } else { [] }
  claim @state(id).leaf == (old self).state(id).leaf and @state(id).leaf is not none
  claim @changed_only(old self, id) and identical(@unwritten, old @unwritten)

  @buffer.try_add(id, @leaf(id).free_units, change)
}

// Checks a page that was just read against the free-space map, and applies its waiting changes to
// it. They stay waiting until `take_backlog`.
pub fn Directory.check_and_merge(self, id: PageId, edit page: Page) {
  // The page gets each of its waiting changes once, oldest first, and has room for them.
  claim Backlog.merge_into never returned :full
  claim if succeeds and (old page).is_sorted() {
    page.is_sorted() and every row: List<u8> {
      page.has(row) == backlog.is_present_after(@state(id).waiting, row, (old page).has(row))
    }
  }

  claim if succeeds {
    @state(id).leaf?.free_units == backlog.free_units_of(old page)
  }

  claim if @buffer.backlog(id) is none { identical(page, old page) }

  if backlog.free_units_of(page) != @leaf(id).free_units { fail Damaged.journal }
  waiting = @buffer.backlog(id) else return
  match waiting.merge_into(edit page) {
    :applied => {}
    :full => panic("the free-space map promised room that the page doesn't have")
    :conflict => panic("a waiting change doesn't match what its page holds")
  }
}

// The caller has to merge these changes, and write or drop the page before the next commit.
pub fn Directory.take_backlog(edit self, id: PageId) -> Backlog? {
  claim (result?.changes else []) == (old self).state(id).waiting
  claim if result is some(backlog) { @state(id).leaf?.free_units == backlog.free_units }
  claim (result is none) == ((old @buffer).backlog(id) is none)
  claim @state(id) == PageState { leaf: (old self).state(id).leaf } and @changed_only(old self, id)
  claim @unwritten.has(id) == (result is not none or (old @unwritten).has(id))

  backlog = try @buffer.take_backlog(id)
  @unwritten = proof_only(@unwritten.with_key(id))
  backlog
}

pub fn Directory.set_written(edit self, id: PageId, place: Place, free_units: u8) {
  proved require @state(id).waiting.is_empty()
  claim (old self).state(id).leaf is some(was)
    and @state(id) == PageState { leaf: Leaf { ..was, place, free_units } }
  claim not @unwritten.has(id) and @changed_only(old self, id)

  @leaves[id] = Leaf { ..@leaf(id), place, free_units }
  _ = @unsaved.add(id)
  @unwritten = proof_only(@unwritten.without(id))
}

pub fn Directory.has_unsaved(self) -> Bool {
  claim if @is_all_written() { result or @is_recorded() }

  not @unsaved.is_empty() or @buffer.has_unsaved() or @counts.saved() != @saved_counts
}

// Describes what has changed since the last call. Every new or merged page has to have been
// written. Once half of the journal would be obsolete, this is a checkpoint.
pub fn Directory.take_commit(edit self) -> Commit {
  proved require @is_all_written()
  claim @is_recorded()
  claim is_record(result.record)
  claim every journal: List<u8> {
    if spell(journal, old @history) {
      spell(if result.is_checkpoint { result.record } else { journal + result.record }, @history)
    }
  }

  claim every id: PageId { @state(id) == (old self).state(id) }
  claim identical(@unwritten, old @unwritten)

  var record = @changes_record()
  is_checkpoint = @journal_items + record.item_count() > 2 * (@leaves.size + @buffer.change_count)
  if is_checkpoint {
    record = @checkpoint_record()
    @journal_items = 0
  }

  @unsaved.clear()
  @saved_counts = record.counts
  @buffer.mark_saved()
  @journal_items += record.item_count()
  @history = proof_only(if is_checkpoint { [record] } else { @history + [record] })
  Commit { record: bytes.encode(record), is_checkpoint }
}

fn Directory.changes_record(self) -> Record {
  claim every id: PageId {
    @unwritten.has(id) or after_record(result, id, recorded(@history, id)) == @state(id)
  }

  updates = @updates_for(@unsaved.keys())
  Record { updates, deferred: @buffer.unsaved(), counts: @counts.saved() }
}

fn Directory.checkpoint_record(self) -> Record {
  claim every id: PageId { after_record(result, id, PageState {}) == @state(id) }

  Record { updates: @updates_for(@leaves.keys()), deferred: @buffer.all(), counts: @counts.saved() }
}

fn Directory.updates_for(self, ids: [PageId]) -> List<Update> {
  claim every id: PageId {
    every state: PageState {
      after_updates(result, id, state)
        == if ids.has(id) { PageState { leaf: @leaves.get(id) } } else { state }
    }
  }

  var updates = List<Update>()
  for updated in ids {
    updates.push(
      if @leaves.get(updated) is some(leaf) { :written(updated, leaf) } else { :dropped(updated) }
    )
  }

  updates
}
