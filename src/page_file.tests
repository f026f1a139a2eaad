import system { FakeDisk }
import ./fixtures { store_folder }

with Fs, Disk, FileInfo, FileControl = FakeDisk.new()

fn page_with(row: Str) -> Page {
  var made = Page.empty()
  expect made.apply(:insert(copy row.bytes)) == :applied
  made
}

test "a page's committed copy outlasts its uncommitted ones" {
  var first_run = PageFile.open(store_folder(), [])
  committed = first_run.write_page(page_with("old"))
  first_run.mark_committed()
  first_run.release(committed)
  uncommitted = first_run.write_page(page_with("new"))
  expect first_run.read_page(uncommitted) == page_with("new")

  var second_run = PageFile.open(store_folder(), [committed.slot])
  expect second_run.read_page(committed) == page_with("old")
  expect io.read("store/pages").size == page_size
}

test "a changed, misplaced or missing page is reported" {
  var pages = PageFile.open(store_folder(), [])
  first = pages.write_page(page_with("a"))
  second = pages.write_page(page_with("b"))
  expect pages.read_page(Place { ..first, slot: second.slot }) fails Damaged.page

  pages.file.write_at(page_size - 1, [1])
  expect pages.read_page(first) fails Damaged.page
  expect PageFile.open(store_folder(), [2]) fails Damaged.page
}

test "two pages in one slot are reported" {
  expect PageFile.open(store_folder(), [0, 1, 0]) fails Damaged.journal
}
