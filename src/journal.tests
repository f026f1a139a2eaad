import system { FakeDisk }
import ./buffer { Deferred }
import ./counts { SavedCounts }
import ./directory { Record }
import ./fixtures { folder_with_journal, store_folder }
import ./page { Change, Row }

with Fs, Disk, FileInfo, FileControl = FakeDisk.new()

fn journal_with(folder: io.Folder, record: [u8]) -> Journal {
  var journal = Journal.open(folder).0
  journal.append(record)
  journal
}

fn committed() -> List<u8> { Journal.open(store_folder()).1 }

// What a commit saves when these rows are deferred. A feed chooses nearly every byte of a row.
fn record_of(rows: [Row]) -> List<u8> {
  changes = rows.map(row => Change.insert(row))
  deferred: List<Deferred> = [Deferred { id: 0, changes }]
  bytes.encode(Record { updates: [], deferred, counts: SavedCounts {} })
}

fn record_with(row: Str) -> List<u8> { record_of([row.bytes]) }

// Stores already have seals of this size, so it's written out.
test "a seal takes 17 bytes" (head: Head) { expect seal_of(head).size == 17 and seal_size == 17 }

test "what follows a head's records is its own seal, an unfinished commit or a later commit" {
  (first, next) = (record_with("first"), record_with("next"))
  (after, tail): (List<u8>, Tail) = each(
    (seal_after(first), :own_seal),
    ([], :unfinished_commit),
    (copy seal_after(first)[..5], :unfinished_commit),
    (seal_after(next), :unfinished_commit),
    (next, :unfinished_commit),
    (next[..9] + seal_after(first + next), :unfinished_commit),
    (next + seal_after(first + next), :later_commit),
    (retired_seal(:b), :later_commit),
  )

  folder = folder_with_journal()
  _ = journal_with(folder, first)
  folder.save("journal.a", first + after)
  expect read_tail(folder.open("journal.a"), read_head(folder)) == tail
}

test "records are read back until they're replaced" {
  folder = folder_with_journal()
  var journal = journal_with(folder, record_with("one"))
  journal.append(record_with("two"))
  expect committed() == record_with("one") + record_with("two")

  journal.replace(record_with("three"))
  journal.append(record_with("four"))
  expect committed() == record_with("three") + record_with("four")

  journal.replace(record_with("5"))
  expect committed() == record_with("5")
}

test "a power cut leaves the old records or the new ones" {
  folder = folder_with_journal()
  (before, record) = (record_with("old"), record_with("new"))
  var journal = journal_with(folder, before)
  old_head = io.read("store/head")
  is_replacing = each(false, true)
  changes_allowed = each(0..=24)
  Disk.power_loss_after = changes_allowed
  is_done = {
    if is_replacing { journal.replace(record) } else { journal.append(record) }
    true
  } catch _ {
    false
  }

  _ = take journal
  Disk.restart(each(0..10))
  after = if is_replacing { record } else { before + record }
  expect committed() == after or (committed() == before and not is_done)
  if changes_allowed == 24 { expect is_done }  // So no step was left out.

  // Opening the journal has finished any sealing that was cut short.
  if committed() == after {
    io.save("store/head", old_head)
    expect committed() fails Damaged.head | Damaged.journal
  }
}

test "damage to the last record isn't taken for an unfinished commit" {
  folder = folder_with_journal()
  record = record_with("record")
  _ = journal_with(folder, record)
  damaged: List<u8> = each(record_with("recorD"), copy record[..3], [])
  io.save("store/journal.a", damaged)
  expect committed() fails Damaged.journal
}

test "a change to any byte of the head is reported" (position: u8) {
  folder = folder_with_journal()
  _ = journal_with(folder, record_with("record"))
  var head = io.read("store/head")
  head[Int(position) % head.size] ^= 1
  io.save("store/head", head)
  expect committed() fails Damaged.head
}

test "a store that has lost its head isn't started again" {
  folder = folder_with_journal()
  _ = journal_with(folder, record_with("record"))
  io.remove("store/head")
  expect committed() fails Damaged.head
  expect create(folder) fails FolderProblem.not_empty
}

test "only the latest head opens, and trying another loses nothing" (replaces: List<Bool>) {
  folder = folder_with_journal()
  var journal = Journal.open(folder).0, older_heads = List<List<u8>>()
  for number, is_replacing in replaces.first_items(8) {
    older_heads.push(io.read("store/head"))
    record = record_with("{number}")
    if is_replacing { journal.replace(record) } else { journal.append(record) }
  }

  (latest_head, records) = (io.read("store/head"), committed())
  for head in older_heads {
    io.save("store/head", head)
    expect committed() fails Damaged.head | Damaged.journal
  }

  io.save("store/head", latest_head)
  expect committed() == records
}

// The things that a store's files hold, which a seller who knew all of the store could copy.
type Lookalike = checksummed(u64) | latest_seal | retired_seal | seal_for_here | whole_record

type Lookalikes = List<Lookalike> where 1 <= it.size <= 4

// A record to follow `earlier`. Its rows are `padding` bytes, and then the lookalikes end to end.
fn forged_record(earlier: [u8], padding: Int, lookalikes: Lookalikes, row_count: Int) -> List<u8> {
  row: Row = List.filled(200, u8('-'))
  var record = record_of(List.filled(row_count, row)), at = 0, count = 0
  while record[at..].find_bytes(row) is some(start) {
    end = at + start + row.size
    at += start + padding
    loop {
      forged = match lookalikes[count % lookalikes.size] {
        :checksummed(number) => with_checksum(concat(["MLB00", number.le_bytes()]))
        :latest_seal => seal_after(earlier)
        :retired_seal => seal_of(Head { side: :b, size: 0, checksum: 0 })
        :seal_for_here => seal_after(concat([earlier, record[..at]]))
        :whole_record => record_with("a")
      }

      if at + forged.size > end { break }
      for offset, byte in forged { record[at + offset] = byte }
      (at, count) = (at + forged.size, count + 1)
    }
  }

  record
}

fn seal_after(records: [u8]) -> List<u8> {
  seal_of(Head { side: :a, size: records.size, checksum: crc.crc32c(0, records) })
}

// The records that a run finds, which are the same whether or not it has room to clear up.
fn records_found(folder: io.Folder) -> List<u8> {
  records = read_only(folder)
  expect Journal.open(folder).1 == records
  records
}

test "whatever a record holds and wherever it's cut, the journal opens without it and goes on" (
  lookalikes: Lookalikes,
  padding: u8,
) {
  folder = folder_with_journal()
  (first, next) = (record_with("first"), record_with("next"))
  forged = forged_record(first, Int(padding) % 64, lookalikes, row_count: 1)
  _ = journal_with(folder, first)
  head = io.read("store/head")
  for written in 0..=forged.size {
    io.save("store/head", head)
    io.save("store/journal.a", first + seal_after(first))
    folder.open_to_write("journal.a").write_at(first.size, forged[..written])
    expect records_found(folder) == first

    var journal = Journal.open(folder).0
    journal.append(next)
    expect records_found(folder) == first + next
  }
}

test "whatever records hold, a power cut leaves a commit whole or absent, even after a failed one" (
  lookalikes: Lookalikes,
  padding: u8,
  is_after_failure: Bool,
  seed: u16,
) {
  folder = folder_with_journal()
  first = record_with("first")
  _ = journal_with(folder, first)
  if is_after_failure {
    failed = forged_record(first, 0, lookalikes, row_count: 9)
    io.save("store/journal.a", first + failed[..failed.size - 40 - Int(padding) % seal_size])
  }

  forged = forged_record(first, Int(padding) % seal_size, lookalikes, row_count: 6)
  var journal = Journal.open(folder).0
  Disk.power_loss_after = each(0..=3)
  journal.append(forged) catch io.Error(_) {}
  _ = take journal
  Disk.restart(seed)
  found = records_found(store_folder())
  expect found == first or found == first + forged
}

test "an unfinished commit that was cut off doesn't come back after the next record" {
  folder = folder_with_journal()
  (first, next) = (record_with("first"), record_with("next"))
  _ = journal_with(folder, first)
  failed = record_of([List.filled(100, u8('-')) + with_checksum("MLB0000000135")])
  checksum_at = failed.find_bytes("OH49") else panic("that's the id's checksum")
  io.save("store/journal.a", first + failed[..checksum_at + 4])

  var journal = Journal.open(folder).0
  Disk.power_loss_after = 1
  expect journal.append(next) fails io.Error(_)
  _ = take journal
  Disk.restart(each(0..50))
  expect committed() == first
}
