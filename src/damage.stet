// A file of the store doesn't hold what was written to it.
pub table Damaged | message: LogLine {
  page            | "a page isn't what was written"
  journal         | "the journal isn't what was written"
  head            | "the head isn't what was written"
}
