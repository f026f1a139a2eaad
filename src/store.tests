import system { FakeDisk }
import ./guard { FolderProblem }
import ./journal

with Fs, Disk, FileInfo, FileControl = FakeDisk.new()

const settings = Settings { cache_pages: 1, max_waiting: 100 }
const ana = Listing { id: "a", seller: "Ana", price: 1 }

// A disk that takes every write, and only finds that it's full when it's synced.
type ShortOfRoom { syncs_left: Int }

ShortOfRoom is Disk {
  forward open, open_like, open_to_change, open_above, save_target, draft, draft_in_turn, draft_like

  forward create_to_replace,
    publish,
    copy_range,
    read_at,
    read_at_yielding,
    write_at,
    resize,
    reserve

  forward truncate_and_reopen, size, stat_file, lock, is_locked, sync_parent, unlink, keep_open
  forward free_space, close, real_path

  fn sync(edit self, file: system.OpenFile, whole: Bool) -> Disk.sync {
    @syncs_left -= 1
    if @syncs_left < 0 { :failed(:full) } else { Disk.sync(file, whole) }
  }

  fn sync_yielding(edit self, file: system.OpenFile, whole: Bool) -> Disk.sync_yielding {
    @syncs_left -= 1
    if @syncs_left < 0 { :failed(:full) } else { Disk.sync_yielding(file, whole) }
  }
}

// Returns the folder of a store in which one listing is waiting.
fn folder_with_backlog() -> io.Folder {
  folder = io.Folder.open_or_create("store")
  journal.create(folder)
  var engine = Engine.open(folder, settings)
  expect catalog.apply(edit engine, :set(ana))
  engine.commit()
  expect engine.waiting_changes() == 2
  _ = take engine
  folder
}

fn open_store(folder: io.Folder) -> Store { Store.open(Guard.hold("store", folder, 1s), settings) }

test "a search goes on if a write or a sync finds no room, and fails on any other fault" {
  folder = folder_with_backlog()
  var store = open_store(folder), found = List<Listing>()
  reason: system.FsError = each(:full, :too_large, :read_only, :denied, :other)
  if each(false, true) {
    Disk.sync_yielding.answer_next(:failed(reason))
  } else {
    Disk.write_at.answer_next(:failed(reason))
  }

  if reason is :full | :too_large {
    searched = store.search(:seller("Ana"), listing => found.push(listing))
    expect found == [ana]
      and searched == Searched { work: Counts { page_reads: 1 }, had_room: false }
    expect store.search(:seller("Ana"), _ => {}).work.merged == 1
  } else {
    expect store.search(:seller("Ana"), _ => {}) fails io.Error(_)
  }
}

test "a search goes on if there's no room for any sync from some point on" {
  folder = folder_with_backlog()
  sync_count = each(0..=12)
  var found = List<Listing>()
  searched = with Disk = ShortOfRoom { syncs_left: sync_count } {
    var store = open_store(folder)
    store.search(:seller("Ana"), listing => found.push(listing))
  }

  expect found == [ana]
  if sync_count == 12 { expect searched.had_room }  // So no sync was left out.
}

test "an answer that has no room isn't taken for a store that has none" {
  folder = folder_with_backlog()
  var store = open_store(folder), visits = 0
  expect store.search(:seller("Ana"), _ => {
    visits += 1
    fail io.Error { path: "answer", reason: :full }
  }) fails io.Error { path: "answer", .. }

  expect visits == 1
}

test "a store that's let go can be locked by another, and then shows what that one saved" {
  folder = folder_with_backlog()
  var store = open_store(folder), found = List<Listing>()
  _ = store.search(:seller("Ana"), _ => {})
  expect Guard.hold("store", folder, 0s) fails FolderProblem.in_use

  store.let_go()
  var other = open_store(folder)
  expect store.hold_again() fails FolderProblem.in_use
  expect not store.is_held()

  var engine = other.take_engine()
  expect catalog.apply(edit engine, :set(Listing { ..ana, price: 2 }))
  engine.commit()
  other.let_go()

  store.hold_again()
  expect Guard.hold("store", folder, 0s) fails FolderProblem.in_use
  _ = store.search(:seller("Ana"), listing => found.push(listing))
  expect found == [Listing { ..ana, price: 2 }]
}
