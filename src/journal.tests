import system { FakeDisk }

with Fs, Disk, FileInfo, FileControl = FakeDisk.new()

fn store() -> io.Folder { io.Folder.open_or_create("store") }

fn journal_with(folder: io.Folder, record: Str) -> Journal {
  create(folder)
  var journal = Journal.open(folder).0
  journal.append(record)
  journal
}

fn committed() -> Text { Journal.open(store()).1.utf8_lossy() }

test "records are read back until they're replaced" {
  folder = store()
  var journal = journal_with(folder, "one ")
  journal.append("two")
  expect committed() == "one two"

  journal.replace("three ")
  journal.append("four")
  expect committed() == "three four"

  journal.replace("5")
  expect committed() == "5"
}

test "a power cut leaves the old records or the new ones" {
  folder = store()
  var journal = journal_with(folder, "old")
  old_head = io.read("store/head")
  is_replacing = each(false, true)
  changes_allowed = each(0..=24)
  Disk.power_loss_after = changes_allowed
  is_done = {
    if is_replacing { journal.replace("new") } else { journal.append("new") }
    true
  } catch _ {
    false
  }

  _ = take journal
  Disk.restart(each(0..10))
  after = if is_replacing { "new" } else { "oldnew" }
  expect committed() == after or (committed() == "old" and not is_done)
  if changes_allowed == 24 { expect is_done }  // So no step was left out.

  // Opening the journal has finished any sealing that was cut short.
  if committed() == after {
    io.save("store/head", old_head)
    expect committed() fails Damaged.head | Damaged.journal
  }
}

test "damage to the last record isn't taken for an unfinished commit" {
  folder = store()
  _ = journal_with(folder, "record")
  io.save("store/journal.a", each("recorD", "rec", ""))
  expect committed() fails Damaged.journal
}

test "a change to any byte of the head is reported" (position: u8) {
  folder = store()
  _ = journal_with(folder, "record")
  var head = io.read("store/head")
  head[Int(position) % head.size] ^= 1
  io.save("store/head", head)
  expect committed() fails Damaged.head
}

test "a store that has lost its head isn't started again" {
  folder = store()
  _ = journal_with(folder, "record")
  io.remove("store/head")
  expect committed() fails Damaged.head
  expect create(folder) fails FolderProblem.not_empty
}

test "only the latest head opens, and trying another loses nothing" (replaces: List<Bool>) {
  folder = store()
  create(folder)
  var journal = Journal.open(folder).0, older_heads = List<List<u8>>()
  for number, is_replacing in replaces.first_items(8) {
    older_heads.push(io.read("store/head"))
    if is_replacing { journal.replace("{number}") } else { journal.append("{number}") }
  }

  (latest_head, records) = (io.read("store/head"), committed())
  for head in older_heads {
    io.save("store/head", head)
    expect committed() fails Damaged.head | Damaged.journal
  }

  io.save("store/head", latest_head)
  expect committed() == records
}
