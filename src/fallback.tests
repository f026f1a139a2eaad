import system { FakeDisk }
import ./store { ana, folder_with_backlog, open_store }

with Fs, Disk, FileInfo, FileControl = FakeDisk.new()

// A disk that takes every write, and only finds that it's full when it's synced.
type ShortOfRoom { syncs_left: Int }

ShortOfRoom is Disk {
  forward open, open_like, open_to_change, open_above, save_target, draft, draft_in_turn, draft_like

  forward create_to_replace,
    publish,
    copy_range,
    read_at,
    read_at_yielding,
    write_at,
    resize,
    reserve

  forward truncate_and_reopen, size, stat_file, lock, is_locked, sync_parent, unlink, keep_open
  forward free_space, close, real_path

  fn sync(edit self, file: system.OpenFile, whole: Bool) -> Disk.sync {
    @syncs_left -= 1
    if @syncs_left < 0 { :failed(:full) } else { Disk.sync(file, whole) }
  }

  fn sync_yielding(edit self, file: system.OpenFile, whole: Bool) -> Disk.sync_yielding {
    @syncs_left -= 1
    if @syncs_left < 0 { :failed(:full) } else { Disk.sync_yielding(file, whole) }
  }
}

test "a search goes on if a write or a sync finds no room, and fails on any other fault" {
  folder = folder_with_backlog()
  var store = open_store(folder), found = List<Listing>()
  reason: system.FsError = each(:full, :too_large, :read_only, :denied, :other)
  if each(false, true) {
    Disk.sync_yielding.answer_next(:failed(reason))
  } else {
    Disk.write_at.answer_next(:failed(reason))
  }

  if reason is :full | :too_large {
    searched = search(edit store, :seller("Ana"), listing => found.push(listing))
    expect found == [ana]
      and searched == Searched { work: Counts { page_reads: 1 }, had_room: false }
    expect search(edit store, :seller("Ana"), _ => {}).work.merged == 1
  } else {
    expect search(edit store, :seller("Ana"), _ => {}) fails io.Error(_)
  }
}

test "a search goes on if there's no room for any sync from some point on" {
  folder = folder_with_backlog()
  sync_count = each(0..=12)
  var found = List<Listing>()
  searched = with Disk = ShortOfRoom { syncs_left: sync_count } {
    var store = open_store(folder)
    search(edit store, :seller("Ana"), listing => found.push(listing))
  }

  expect found == [ana]
  if sync_count == 12 { expect searched.had_room }  // So no sync was left out.
}

test "an answer that has no room isn't taken for a store that has none" {
  folder = folder_with_backlog()
  var store = open_store(folder), visits = 0
  expect search(edit store, :seller("Ana"), _ => {
    visits += 1
    fail io.Error { path: "answer", reason: :full }
  }) fails io.Error { path: "answer", .. }

  expect visits == 1
}
