// The steps of a scan through a range of rows, whether its pages come from an engine or a snapshot.
import ./directory { Directory, Index, PageId }
import ./page { Page }

// The rows that are at least `from` and below `until`.
pub data RowRange { index: Index, from: List<u8>, until: List<u8> }

pub type Walk {
  range: read RowRange,
  fence: List<u8> = [],              // the current page's, or empty while that's the walk's first
  next_fence: List<u8>? = some([]),  // the same for the next page, if there is one
}

pub fn Walk.new(range: RowRange) -> Walk { Walk { range } }

// Where the range starts in the current page.
fn Walk.start(self) -> [u8] {
  if @fence.is_empty() { @range.from } else { @fence }
}

// Moves to the next page, in order. Reading that page may drop an empty one from the directory, so
// the walk keeps its place by a key and not by a page.
pub fn Walk.next_page(edit self, directory: Directory) -> PageId? {
  @fence = try @next_fence.take()
  if @start() >= @range.until { return none }
  @next_fence = directory.next_fence(@range.index, @start())
  directory.locate(@range.index, @start())
}

// Visits the current page's rows that are in the range, in order.
pub fn Walk.visit_rows<E>(self, page: Page, visit: fn([u8]) fails E) {
  for at in page.lower_bound(@start())..page.lower_bound(@range.until) { visit(page.row(at)) }
}
