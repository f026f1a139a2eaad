import system { FakeDisk }
import ./engine { Settings }
import ./fixtures { commit_work, folder_with_journal }

with Fs, Disk, FileInfo, FileControl = FakeDisk.new()

fn letters_in(index: directory.Index) -> RowRange { RowRange { index, from: ['a'], until: ['z'] } }

fn rows_in(folder: io.Folder) -> List<Text> {
  var snapshot = Snapshot.open(folder), rows = List<Text>()
  snapshot.scan(letters_in(:by_price), row => rows.push(row.utf8_lossy()))
  rows
}

// Leaves a page that has a and b, with changes waiting that remove a and insert c.
fn commit_backlog(folder: io.Folder) {
  sessions: List<List<page.Change>> = [
    [:insert(['a']), :insert(['b'])],
    [:remove(['a']), :insert(['c'])],
  ]
  for changes in sessions {
    commit_work(folder, Settings { cache_pages: 4, max_waiting: 9 }, (edit engine) => {
      for change in changes { engine.change(:by_price, change) }
    })
  }
}

test "a snapshot shows the waiting changes, and leaves them waiting" {
  folder = folder_with_journal()
  commit_backlog(folder)
  changes_before = Disk.changes_tried
  expect rows_in(folder) == ["b", "c"] and Disk.changes_tried == changes_before
  expect Snapshot.open(folder).directory.buffer.change_count == 2
}

test "a snapshot reports a page whose entry in the free-space map is wrong" {
  folder = folder_with_journal()
  commit_backlog(folder)
  var snapshot = Snapshot.open(folder)
  id = snapshot.directory.locate(:by_seller, "a")
  leaf = snapshot.directory.leaf(id)
  place = leaf.place else panic("it was committed")
  snapshot.directory.set_written(id, place, leaf.free_units - 1)
  expect snapshot.scan(letters_in(:by_seller), _ => {}) fails Damaged.journal
}

test "a store that has only its first head is empty" {
  folder = folder_with_journal()
  expect rows_in(folder).is_empty()
}

test "a snapshot reports a file that's missing, cut short or changed" {
  folder = folder_with_journal()
  commit_backlog(folder)
  name = each("head", "journal.a", "pages")
  contents = folder.read(name)
  match each(0..3) {
    0 => folder.remove(name)
    1 => folder.save(name, contents[..5])
    else => folder.save(name, contents.map(byte => byte ^ 1))
  }

  expect rows_in(folder) fails Damaged(_)
}
