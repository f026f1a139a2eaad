// A row is one of a few letters, repeated, so that rows collide and soon fill a page.
table Length | size: Size {
  shortest   | 1
  usual      | 40
  long       | 300
  longest    | 520
}

type Letter = u8 where it < 8
data Step { is_insert: Bool, letter: Letter, length: Length }

fn row_of(letter: u8, size: Size) -> Row { List.filled(size, letter) }

fn Page.all_rows(self) -> List<List<u8>> { List.filled_by(@count(), at => copy @row(at)) }

test "a page agrees with a plain sorted list" (steps: List<Step>) {
  var page = Page.empty(), model = List<List<u8>>()
  for step in steps {
    row = row_of(step.letter, step.length.size)
    free = 4094 - model.sum(each_row => each_row.size + 2)
    expect page.free_bytes() == free

    outcome = page.apply(if step.is_insert { :insert(row) } else { :remove(row) })
    if step.is_insert and row.size + 2 > free {
      expect outcome == :full
    } else if step.is_insert == model.has(row) {
      expect outcome == :conflict
    } else {
      expect outcome == :applied
      if step.is_insert { model.push(row) } else { model.retain(other => other != row) }
    }

    expect page.all_rows() == model.sorted()
    expect Page.decode(page.encode()) == page
  }
}

test "a page can be filled to its last byte" {
  var page = Page.empty()
  for letter in 0..7 {
    expect page.apply(:insert(row_of(u8(letter), 520))) == :applied
  }

  expect page.apply(:insert(row_of(7, 439))) == :full
  expect page.apply(:insert(row_of(7, 438))) == :applied
  expect page.free_bytes() == 0
  expect Page.decode(page.encode()) == page
}

test "a split keeps every row, and leaves room for any row on both sides" (lengths: List<Length>) {
  var page = Page.empty()
  for at in 0..255 {
    length = lengths.get(at) else :longest
    if page.apply(:insert(row_of(u8(at), length.size))) is :full { break }
  }

  rows = page.all_rows()
  (fence, upper) = page.split()
  expect page.all_rows() + upper.all_rows() == rows
  expect page.all_rows().all(row => row < fence) and upper.all_rows().all(row => row >= fence)
  expect fence.size == 1
  expect page.free_bytes() >= 522 and upper.free_bytes() >= 522
}

test "a block whose offsets are wrong isn't a page" {
  var block = List.filled(page_size, u8(0))
  expect Page.decode(block) == Page.empty()
  expect Page.decode(block[1..]) is none

  (count, end) = each((1, 0), (1, 521), (2, 5), (3000, 5))
  block.store_le16(0, u16(count))
  block.store_le16(2, u16(end))
  expect Page.decode(block) is none
}
