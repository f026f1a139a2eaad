// One page of an index: a sorted set of rows that fits in one block of the disk.
//
// On disk a page is its number of rows, the offset at which each row ends, and then the rows, with
// zeros after them. The numbers are little-endian and two bytes long.
import bytes { Bytes }

pub const page_size = 4096
pub const max_row_size = 520
const number_size = 2

pub type Row = List<u8> where 1 <= it.size <= max_row_size
pub type Change = insert(Row) | remove(Row)
pub Change is Bytes

pub fn Change.row(self) -> [u8] {
  match self {
    :insert(row) | :remove(row) => row
  }
}

// The free bytes that a page has to have for this change.
pub fn Change.space_needed(self) -> Size {
  match self {
    :insert(row) => row.size + number_size
    :remove(_) => 0
  }
}

// Whether a set has this row after the change, given whether it did before.
pub spec fn Change.is_present_after(self, row: [u8], was_present: Bool) -> Bool {
  match self {
    :insert(added) => was_present or row == added
    :remove(removed) => was_present and row != removed
  }
}

// A conflict is an insert of a row that's there, or a removal of one that isn't. It's what would
// become of a change that was applied twice.
pub type Outcome = applied | full | conflict

pub type Page { rows: List<u8> = [], ends: List<u16> = [] }
  claim number_size * (1 + @ends.size) + @rows.size <= page_size
  claim are_offsets(@ends, @rows.size)

spec fn start_in(ends: [u16], at: Int) -> Int {
  if 0 < at <= ends.size { ends[at - 1] } else { 0 }
}

// These offsets cut `size` bytes into rows, with nothing left over.
spec fn are_offsets(ends: [u16], size: Int) -> Bool {
  start_in(ends, ends.size) == size
    and (every at in 0..ends.size { 1 <= ends[at] - start_in(ends, at) <= max_row_size })
    and every j in 0..ends.size {
      every i in 0..j { ends[i] < ends[j] }
    }
}

spec fn row_in(rows: [u8], ends: [u16], at: Int) -> [u8] {
  (start, end) = (start_in(ends, at), start_in(ends, at + 1))
  if start <= end <= rows.size { rows[start..end] } else { [] }
}

pub spec fn Page.row_at(self, at: Int) -> [u8] { row_in(@rows, @ends, at) }

pub spec fn Page.has(self, row: [u8]) -> Bool {
  any at in 0..@ends.size { @row_at(at) == row }
}

// Each row is above all those before it, so none is repeated. This isn't a claim on the type, since
// every read from the disk would then have to compare the page's rows.
pub spec fn Page.is_sorted(self) -> Bool {
  every j in 0..@ends.size {
    every i in 0..j { @row_at(i) < @row_at(j) }
  }
}

pub fn Page.empty() -> Page {
  claim result.count() == 0

  Page {}
}

pub fn Page.count(self) -> Size { @ends.size }

pub fn Page.free_bytes(self) -> Int { page_size - number_size * (1 + @ends.size) - @rows.size }

fn Page.start_of(self, at: Int) -> Int {
  if at == 0 { 0 } else { @ends[at - 1] }
}

pub fn Page.row(self, at: Int) -> [u8] {
  claim 0 <= at < @count() and result == @row_at(at)

  @rows[@start_of(at)..@ends[at]]
}

// The position of the first row that isn't below `key`.
pub fn Page.lower_bound(self, key: [u8]) -> Int {
  claim 0 <= result <= @count()
  claim if @is_sorted() {
    every at in 0..@count() { (at < result) == (@row_at(at) < key) }
  }

  var low = 0, high = @ends.size
  while low < high {
    invariant if @is_sorted() {
      every at in 0..low { @row_at(at) < key }
    }

    invariant if @is_sorted() {
      every at in high..@count() { @row_at(at) >= key }
    }

    middle = (low + high) / 2
    if @row(middle) < key { low = middle + 1 } else { high = middle }
  }

  low
}

// Leaves the page as it was unless the outcome is `applied`.
pub fn Page.apply(edit self, change: Change) -> Outcome {
  claim (result is :full) == (change.space_needed() > old @free_bytes())
  claim @free_bytes() >= old @free_bytes() - change.space_needed()
  claim if result is not :applied { identical(self, old self) }
  claim if (old self).is_sorted() { @is_sorted() }
  claim if (old self).is_sorted() and result is not :full {
    (result is :conflict) == match change {
      :insert(row) => (old self).has(row)
      :remove(row) => not (old self).has(row)
    }
  }

  claim if (old self).is_sorted() and result is :applied {
    every row: List<u8> {
      @has(row) == change.is_present_after(row, (old self).has(row))
    }
  }

  if change.space_needed() > @free_bytes() { return :full }
  at = @lower_bound(change.row())
  is_present = at < @ends.size and @row(at) == change.row()
  match change {
    :insert(row) if not is_present => @insert_at(at, row)
    :remove(_) if is_present => @remove_at(at)
    else => return :conflict
  }

  spec was = old self
  prove every i in at..was.count() {
    if change is :insert(_) {
      was.row_at(i) == @row_at(i + 1)
    } else {
      i == at or was.row_at(i) == @row_at(i - 1)
    }
  }

  :applied
}

fn Page.insert_at(edit self, at: Int, row: [u8]) {
  require row.size + number_size <= @free_bytes()
  proved require 0 <= at <= @count() and 1 <= row.size <= max_row_size
  claim @count() == old @count() + 1 and @row_at(at) == row
  claim every i in 0..at { @row_at(i) == (old self).row_at(i) }
  claim every i in at + 1..@count() { @row_at(i) == (old self).row_at(i - 1) }
  claim @free_bytes() == old @free_bytes() - row.size - number_size

  start = @start_of(at)
  moved = @rows.size - start
  @rows.grow_by(row.size, 0)
  @rows.copy_items(start, start + row.size, moved)
  @rows[start..start + row.size].copy_from(row)
  @ends.insert(at, u16(start))
  for edit end in @ends[at..] { end += u16(row.size) }
}

fn Page.remove_at(edit self, at: Int) {
  proved require 0 <= at < @count()
  claim @count() == old @count() - 1 and @free_bytes() > old @free_bytes()
  claim every i in 0..at { @row_at(i) == (old self).row_at(i) }
  claim every i in at..@count() { @row_at(i) == (old self).row_at(i + 1) }

  start = @start_of(at)
  size = @ends[at] - start
  @rows.remove_range(start, start + size)
  @ends.remove(at)
  for edit end in @ends[at..] { end -= u16(size) }
}

// Moves the upper half of the bytes to a new page. It's returned with its fence, which is the
// shortest key that's above every row that stays, and not above any that moves.
pub fn Page.split(edit self) -> (List<u8>, Page) {
  require @count() >= 2
  claim @count() > 0 and result.1.count() > 0
  claim if (old self).is_sorted() { @is_sorted() and result.1.is_sorted() }
  claim if (old self).is_sorted() {
    every row: List<u8> { @has(row) == ((old self).has(row) and row < result.0) }
  }

  claim if (old self).is_sorted() {
    every row: List<u8> {
      result.1.has(row) == ((old self).has(row) and row >= result.0)
    }
  }

  half = @rows.size / 2
  at = max(@ends.partition_point(end => end <= half), 1)
  shared_size = @row(at - 1).common_prefix(@row(at)).size
  fence = copy @row(at)[..shared_size + 1]
  prove if @is_sorted() { @row_at(at - 1) < fence } by {
    less_past(@row_at(at - 1), fence, shared_size)
  }

  prove fence <= @row_at(at) by { less_past(@row_at(at), fence, shared_size + 1) }

  start = @ends[at - 1]
  ends = @ends.split_off(at).map(end => end - start)
  rows = @rows.split_off(start)

  spec was = old self
  prove every i in 0..at { row_in(@rows, @ends, i) == was.row_at(i) }
  prove every i in at..was.count() { row_in(rows, ends, i - at) == was.row_at(i) }
  prove if was.is_sorted() {
    every i in 0..was.count() { (i < at) == (was.row_at(i) < fence) }
  }

  (fence, Page { rows, ends })
}

// The block has this page, laid out as the top of this file says.
pub spec fn Page.is_in(self, block: [u8]) -> Bool {
  rows_start = number_size * (1 + @ends.size)
  block.size == page_size
    and block.load_le16(0) == @ends.size
    and (every at in 0..@ends.size { block.load_le16(number_size * (1 + at)) == @ends[at] })
    and block[rows_start..rows_start + @rows.size] == @rows
}

pub fn Page.encode(self) -> List<u8> {
  claim @is_in(result)

  var block = List<u8>()
  block.reserve(page_size)
  block.put_le16(u16(@ends.size))
  block.put_le16s(@ends, end => end)
  block.extend(@rows)
  block.grow_to(page_size, 0)
  block
}

// Returns none if the offsets aren't those of rows inside the block.
pub fn Page.decode(block: [u8]) -> Page? {
  claim if result is some(page) { page.is_in(block) }
  claim every page: Page {
    if page.is_in(block) { result == page }
  }

  if block.size != page_size { return none }
  rows_start = number_size * (1 + Int(block.load_le16(0)))
  ends = (try block.slice(number_size, rows_start)).load_le16s(end => end)

  var start = 0
  for end in ends {
    if not (1 <= end - start <= max_row_size) { return none }
    start = end
  }

  Page { rows: copy (try block.slice(rows_start, rows_start + start)), ends }
}
