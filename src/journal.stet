// The store's durable record of commits.
//
// Records are added to one of two files, and the small file `head` says which one and how much of
// it counts. Replacing the head is the moment of commit. So bytes past that size are an unfinished
// commit, and a wrong byte before it is damage: the two are never confused.
//
// An older copy of the head would make the later records look unfinished. So once a head is saved,
// a seal that names it goes at the end of the journal, where the next record will write over it.
// A feed chooses most of a record's bytes, so an unfinished one may end like any seal. But a commit
// writes just one record, so only a seal that comes after a whole record shows a later commit.
import bytes { Bytes }
import crc
import io
import ./damage { Damaged }
import ./directory
import ./guard { FolderProblem }

table Side | other: Side {
  a        | :b
  b        | :a
}

fn Side.file_name(self) -> Text { "journal.{@name}" }

const head_name = "head"

// Every file that this module keeps in a store's folder.
pub const file_names: List<Text> = [head_name] + Side.all.map(side => side.file_name())

data Head { side: Side, size: Size, checksum: u32 }
Head is Bytes { is_saved = true }

pub type Journal {
  folder: read io.Folder,
  file: io.File,
  head: Head,
  pub readonly records: ProofOnly<List<u8>>,  // the committed records, end to end
}
  claim describes(@head, @records)

spec fn describes(head: Head, records: [u8]) -> Bool {
  head.size == records.size and head.checksum == crc.crc32c_of(0, records)
}

fn with_checksum(body: [u8]) -> List<u8> { concat([body, crc.crc32c(0, body).le_bytes()]) }

// Returns none if the checksum is wrong.
fn without_checksum(saved: [u8]) -> [u8]? {
  body = try saved.slice(0, saved.size - 4)
  if saved.le32(body.size) == crc.crc32c(0, body) { body } else { none }
}

fn save_head(folder: io.Folder, head: Head) {
  folder.save(head_name, with_checksum(bytes.encode(head)))
}

fn read_head(folder: io.Folder) -> Head {
  saved = folder.read(head_name) catch io.Error { reason: :missing, .. } {
    if folder.list_names().has(Side.a.file_name()) { fail Damaged.head }
    fail FolderProblem.no_store
  }

  body = without_checksum(saved) else fail Damaged.head
  bytes.try_decode<Head>(body) else fail Damaged.head
}

// A seal has a head's side as one letter, its size and its checksum, and then its own checksum.
const seal_size = 1 + 8 + 4 + 4

fn seal_of(head: Head) -> List<u8> {
  with_checksum(concat([head.side.name, u64(head.size).le_bytes(), head.checksum.le_bytes()]))
}

// A seal isn't synced, since no commit depends on it. If it's lost, the next run writes it again.
fn write_seal(file: io.File, head: Head) { file.write_at(head.size, seal_of(head)) }

// All that's in the other file while this side is in use.
fn retired_seal(in_use: Side) -> List<u8> { seal_of(Head { side: in_use, size: 0, checksum: 0 }) }

// Leaves nothing in the file that isn't in use but a seal of the other side, so no older head opens
// there. Do this before sealing the file that is in use, since that says that it's been done.
fn retire_other_side(folder: io.Folder, head: Head) {
  other = open_side(folder, head.side.other)
  other.resize(0)
  other.write_at(0, retired_seal(head.side))
  other.sync()
}

// What follows a head's records in its file.
type Tail =
  | own_seal           // just this head's seal, so its commit was the last and was finished
  | unfinished_commit  // part of the next commit, or what's left of this head's seal, if anything
  | later_commit       // a seal that only a later commit could have left, so the head is an old one

fn read_tail(file: io.File, head: Head) -> Tail {
  seal_at = file.size() - seal_size
  if seal_at < head.size { return :unfinished_commit }
  seal = file.read_exact(seal_at, seal_size) else return :unfinished_commit
  if without_checksum(seal) is none { return :unfinished_commit }

  // An unfinished record may end like a seal, so one that's further on needs a whole record first.
  before_seal = file.read_exact(head.size, seal_at - head.size) else fail Damaged.journal
  if directory.starts_with_record(before_seal) { return :later_commit }
  if not before_seal.is_empty() { return :unfinished_commit }

  // A later commit that moved to the other file left just its seal in this one.
  if seal == retired_seal(head.side.other) { return :later_commit }
  if seal == seal_of(head) { :own_seal } else { :unfinished_commit }
}

// Returns the head's records and what follows them, unless that shows that the head is an old one.
fn read_records(file: io.File, head: Head) -> (List<u8>, Tail) {
  if file.size() < head.size { fail Damaged.journal }
  records = file.read_exact(0, head.size) else fail Damaged.journal
  if crc.crc32c(0, records) != head.checksum { fail Damaged.journal }
  tail = read_tail(file, head)
  if tail is :later_commit { fail Damaged.head }
  (records, tail)
}

fn open_side(folder: io.Folder, side: Side) -> io.File { folder.open_to_write(side.file_name()) }

// Starts a journal with no records, unless there's one already. The head is a store's first file,
// so a folder that has others and no head is someone else's, or a store that has lost it.
pub fn create(folder: io.Folder) {
  names = folder.list_names()
  if names.has(head_name) { return }

  // A save that was killed may have left a hidden file.
  if names.any(name => not name.starts_with(".")) { fail FolderProblem.not_empty }
  save_head(folder, Head { side: :a, size: 0, checksum: 0 })
}

// Returns the committed records, end to end, and leaves any unfinished commit where it is.
pub fn read_only(folder: io.Folder) -> List<u8> {
  head = read_head(folder)
  file = folder.open(head.side.file_name()) catch io.Error { reason: :missing, .. } {
    if head.size > 0 { fail Damaged.journal }
    return []
  }

  read_records(file, head).0
}

// Returns the journal and its committed records, end to end.
pub fn Journal.open(folder: io.Folder) -> (Journal, List<u8>) {
  claim if succeeds { io.Folder.sync(path: "") returned _ }
  claim if succeeds {
    result.0.records == result.1 and last read_head returned head and head == result.0.head
  }

  head = read_head(folder)

  // The last run may have been killed before its head was durable. This run is about to rely on
  // that head, by writing over pages that only the one before it needed.
  folder.sync()

  file = open_side(folder, head.side)
  (records, tail) = read_records(file, head)
  if tail is :unfinished_commit {
    if file.size() > head.size { file.resize(head.size) }
    file.sync()  // Or a power cut could bring back what was cut off, after the next record.
    retire_other_side(folder, head)
    write_seal(file, head)
  }

  (Journal { folder, file, head, records: proof_only(records) }, records)
}

// Opens the file again as `open` does, after other runs may have had the store. Returns false if
// the head has changed, and this journal is then out of date.
pub fn Journal.resume(edit self) -> Bool {
  claim if succeeds {
    any read_head returned head { result == (head == @head) }
  }

  claim if succeeds and result { Journal.open returned _ }
  claim @head == old @head and @records == old @records

  if read_head(@folder) != @head { return false }
  @file = Journal.open(@folder).0.file
  true
}

// Commits one more record. It has to be a Record, or `read_tail` wouldn't notice an older head.
pub fn Journal.append(edit self, record: [u8]) {
  proved require directory.is_record(record)
  claim before io.File.write_at(_, _, _) { not io.File.sync called or save_head returned _ }
  claim before save_head(_, _) { io.File.sync returned _ }

  // No committed byte is touched, and the new head covers the old records and this one.
  claim before io.File.write_at(_, at, data) {
    if save_head returned _ {
      at == (old @records + record).size
    } else {
      at == (old @records).size and data == record
    }
  }

  claim never uses files except [io.File.write_at, io.File.sync, save_head]
  claim before save_head(_, head) {
    io.File.write_at returned _
      and head.side == old @head.side
      and describes(head, old @records + record)
  }

  claim if succeeds {
    @records == old @records + record and save_head(head: @head) returned _
  }

  @file.write_at(@head.size, record)
  @file.sync()
  checksum = crc.crc32c(@head.checksum, record)
  head = Head { ..@head, size: @head.size + record.size, checksum }
  save_head(@folder, head)
  @head = head
  @records = proof_only(@records + record)
  write_seal(@file, head)
}

spec fn is_side(file: io.File, side: Side) -> Bool {
  any open_side(_, opened_side) returned opened { opened_side == side and opened.name == file.name }
}

// Commits a record in place of all the earlier ones. It has to be a Record, as for `append`.
pub fn Journal.replace(edit self, record: [u8]) {
  proved require directory.is_record(record)
  claim before io.File.write_at(_, _, _) { not io.File.sync called or save_head returned _ }
  claim before save_head(_, head) {
    any io.File.sync(file) returned _ { is_side(file, head.side) }
  }

  // The record goes in the other file, so the old ones stay whole until the head has moved. From
  // then on, it's the new record that isn't touched.
  claim before open_side(_, side) { (side == old @head.side) == (save_head returned _) }
  claim before io.File.resize(file, _) {
    is_side(file, if save_head returned _ { old @head.side } else { old @head.side.other })
  }

  claim before io.File.write_at(file, at, data) {
    if save_head returned _ {
      is_side(file, old @head.side) or at == record.size
    } else {
      is_side(file, old @head.side.other) and at == 0 and data == record
    }
  }

  claim before save_head(_, head) {
    io.File.write_at returned _
      and open_side(side: head.side) returned _
      and describes(head, record)
  }

  claim if succeeds { @records == record and save_head(head: @head) returned _ }

  head = Head { side: @head.side.other, size: record.size, checksum: crc.crc32c(0, record) }
  file = open_side(@folder, head.side)
  file.resize(0)
  file.write_at(0, record)
  file.sync()
  save_head(@folder, head)
  retire_other_side(@folder, head)
  write_seal(file, head)
  (@file, @head) = (file, head)
  @records = proof_only(record)
}
