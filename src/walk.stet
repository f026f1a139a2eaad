// The steps of a scan through a range of rows, whether its pages come from an engine or a snapshot.
import ./directory { Directory, Index, PageId }
import ./page { Page }

pub type Walk {
  index: Index,
  from: List<u8> = [],   // where the range starts in the current page
  next_from: List<u8>?,  // and in the next one, if there is one
  until: [u8],
}

// Covers the rows that are at least `from` and below `until`.
pub fn Walk.new(index: Index, from: [u8], until: [u8]) -> Walk {
  Walk { index, next_from: copy from, until }
}

// Moves to the next page, in order. Reading that page may drop an empty one from the directory, so
// the walk keeps its place by a key and not by a page.
pub fn Walk.next_page(edit self, directory: Directory) -> PageId? {
  @from = try @next_from.take()
  if @from >= @until { return none }
  @next_from = directory.next_fence(@index, @from)
  directory.locate(@index, @from)
}

// Visits the current page's rows that are in the range, in order.
pub fn Walk.visit_rows<E>(self, page: Page, visit: fn([u8]) fails E) {
  for at in page.lower_bound(@from)..page.lower_bound(@until) { visit(page.row(at)) }
}
