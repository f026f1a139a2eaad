import io
import system { FakeDisk }
import ./catalog
import ./fallback
import ./fixtures { commit_work, folder_with_journal }
import ./guard { FolderProblem }
import ./listing { Listing }

with Fs, Disk, FileInfo, FileControl = FakeDisk.new()

const settings = Settings { cache_pages: 1, max_waiting: 100 }
pub const ana = Listing { id: "a", seller: "Ana", price: 1 }

// Returns the folder of a store in which one listing is waiting.
pub fn folder_with_backlog() -> io.Folder {
  folder = folder_with_journal()
  commit_work(folder, settings, (edit engine) => {
    expect catalog.apply(edit engine, :set(ana))
    expect engine.waiting_changes() == 2
  })

  folder
}

pub fn open_store(folder: io.Folder) -> Store {
  Store.open(Guard.hold("store", folder, 1s), settings)
}

test "a store that's let go can be locked by another, and then shows what that one saved" {
  folder = folder_with_backlog()
  var store = open_store(folder), found = List<Listing>()
  _ = fallback.search(edit store, :seller("Ana"), _ => {})
  expect Guard.hold("store", folder, 0s) fails FolderProblem.in_use

  store.let_go()
  var other = open_store(folder)
  expect store.hold_again() fails FolderProblem.in_use
  expect not store.is_held()

  var engine = other.take_engine()
  expect catalog.apply(edit engine, :set(Listing { ..ana, price: 2 }))
  engine.commit()
  other.let_go()

  store.hold_again()
  expect Guard.hold("store", folder, 0s) fails FolderProblem.in_use
  _ = fallback.search(edit store, :seller("Ana"), listing => found.push(listing))
  expect found == [Listing { ..ana, price: 2 }]
}
