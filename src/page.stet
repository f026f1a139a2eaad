// One page of an index: a sorted set of rows that fits in one block of the disk.
//
// On disk a page is its number of rows, the offset at which each row ends, and then the rows, with
// zeros after them. The numbers are little-endian and two bytes long.
import bytes { Bytes }

pub const page_size = 4096
pub const max_row_size = 520
const number_size = 2

pub type Row = List<u8> where 1 <= it.size <= max_row_size
pub type Change = insert(Row) | remove(Row)
pub Change is Bytes

pub fn Change.row(self) -> [u8] {
  match self {
    :insert(row) | :remove(row) => row
  }
}

// The free bytes that a page has to have for this change.
pub fn Change.space_needed(self) -> Size {
  match self {
    :insert(row) => row.size + number_size
    :remove(_) => 0
  }
}

// A conflict is an insert of a row that's there, or a removal of one that isn't. It's what would
// become of a change that was applied twice.
pub type Outcome = applied | full | conflict

pub type Page { rows: List<u8> = [], ends: List<u16> = [] }
  claim number_size * (1 + @ends.size) + @rows.size <= page_size

pub fn Page.empty() -> Page { Page {} }

pub fn Page.count(self) -> Size { @ends.size }

pub fn Page.free_bytes(self) -> Int { page_size - number_size * (1 + @ends.size) - @rows.size }

fn Page.start_of(self, at: Int) -> Int {
  if at == 0 { 0 } else { @ends[at - 1] }
}

pub fn Page.row(self, at: Int) -> [u8] { @rows[@start_of(at)..@ends[at]] }

// The position of the first row that isn't below `key`.
pub fn Page.lower_bound(self, key: [u8]) -> Int {
  var low = 0, high = @ends.size
  while low < high {
    middle = (low + high) / 2
    if @row(middle) < key { low = middle + 1 } else { high = middle }
  }

  low
}

// Leaves the page as it was unless the outcome is `applied`.
pub fn Page.apply(edit self, change: Change) -> Outcome {
  claim (result is :full) == (change.space_needed() > old @free_bytes())
  claim @free_bytes() >= old @free_bytes() - change.space_needed()
  claim if result is not :applied { identical(self, old self) }

  if change.space_needed() > @free_bytes() { return :full }
  at = @lower_bound(change.row())
  is_present = at < @ends.size and @row(at) == change.row()
  match change {
    :insert(row) if not is_present => @insert_at(at, row)
    :remove(_) if is_present => @remove_at(at)
    else => return :conflict
  }

  :applied
}

fn Page.insert_at(edit self, at: Int, row: [u8]) {
  require row.size + number_size <= @free_bytes()

  start = @start_of(at)
  moved = @rows.size - start
  @rows.grow_by(row.size, 0)
  @rows.copy_items(start, start + row.size, moved)
  @rows[start..start + row.size].copy_from(row)
  @ends.insert(at, u16(start))
  for edit end in @ends[at..] { end += u16(row.size) }
}

fn Page.remove_at(edit self, at: Int) {
  start = @start_of(at)
  size = @ends[at] - start
  @rows.remove_range(start, start + size)
  @ends.remove(at)
  for edit end in @ends[at..] { end -= u16(size) }
}

// Moves the upper half of the bytes to a new page. It's returned with its fence, which is the
// shortest key that's above every row that stays, and not above any that moves.
pub fn Page.split(edit self) -> (List<u8>, Page) {
  require @count() >= 2

  half = @rows.size / 2
  at = max(@ends.partition_point(end => end <= half), 1)
  shared_size = @row(at - 1).common_prefix(@row(at)).size
  fence = copy @row(at)[..shared_size + 1]
  start = @ends[at - 1]
  ends = @ends.split_off(at).map(end => end - start)
  (fence, Page { rows: @rows.split_off(start), ends })
}

pub fn Page.encode(self) -> List<u8> {
  var block = List<u8>()
  block.reserve(page_size)
  block.put_le16(u16(@ends.size))
  block.put_le16s(@ends, end => end)
  block.extend(@rows)
  block.grow_to(page_size, 0)
  block
}

// Returns none if the offsets aren't those of rows inside the block.
pub fn Page.decode(block: [u8]) -> Page? {
  if block.size != page_size { return none }
  rows_start = number_size * (1 + Int(block.load_le16(0)))
  ends = (try block.slice(number_size, rows_start)).load_le16s(end => end)
  var start = 0
  for end in ends {
    if not (1 <= end - start <= max_row_size) { return none }
    start = end
  }

  Page { rows: copy (try block.slice(rows_start, rows_start + start)), ends }
}
