// What each command does to an open store, and what it prints.
import csv
import io
import ./catalog
import ./counts { Counts }
import ./directory { Directory, Index }
import ./engine { Engine }
import ./fallback { Searched }
import ./feed
import ./feed_file { FeedRefused }
import ./listing { Name, Query }
import ./replacement { Limit, Replacement, TooManyRemoved }
import ./snapshot { Snapshot }
import ./store { Store }

// What the command line or a line of a shell asks for.
pub type Command =
  | init
  | load(feeds: List<Path>, seller: Name?)
  | replace(feed: Path, seller: Name, max_removed: Limit?)
  | search(Query)
  | drain(max_pages: Size?)
  | stats

pub fn run(edit store: Store, command: Command) {
  proved require store.is_held()

  match command {
    :init => init(edit store)
    :load(feeds, seller) => for path in feeds { load(edit store, path, seller) }
    :replace(path, seller, max_removed) => replace_catalog(edit store, path, seller, max_removed)
    :search(query) => search(edit store, query)
    :drain(max_pages) => drain(edit store, max_pages)
    :stats => stats(store)
  }
}

// An engine gives each index of a new store its first page, and this saves those.
fn init(edit store: Store) {
  proved require store.is_held()

  var engine = store.take_engine()
  engine.commit()
  store.return_engine(engine)
}

// A feed that's loaded for a seller is kept to their own listings.
fn load(edit store: Store, path: Path, seller: Name?) {
  proved require store.is_held()

  // A feed is committed once, after its last row, and is only then reported as loaded.
  claim before catalog.apply(_, _, _) { not Engine.commit called }
  claim before Engine.commit(_) { feed.Parser.finish returned _ }
  claim before Console.print(_) { Engine.commit returned _ }

  claim before catalog.apply(_, _, for_seller) { for_seller == seller }

  kind: feed.Kind = if seller is some(name) { :updates(name) } else { :trusted }
  var engine = store.take_engine()
  start = engine.counts()
  applied = feed_file.apply_rows(edit engine, path, kind, _ => {})
  engine.commit()
  rows = applied.row_count.with_noun("row", "rows")
  work = engine.counts().since(start).summary()
  Console.print("{path.display()}: loaded {rows}, {applied.changed_count} changed; {work}")
  store.return_engine(engine)
}

// Takes a feed as the seller's whole catalog.
fn replace_catalog(edit store: Store, path: Path, seller: Name, max_removed: Limit?) {
  proved require store.is_held()

  // The rows and the removals are one commit, which is only then reported.
  claim before catalog.apply(_, _, _) { not Engine.commit called }
  claim before Engine.commit(_) {
    feed.Parser.finish returned _ and Replacement.finish returned _
  }

  claim before Console.print(_) { Engine.commit returned _ }

  claim before catalog.apply(_, _, for_seller) { for_seller == seller }
  claim before Replacement.finish(_, _, limit) { limit == max_removed }

  var engine = store.take_engine()
  start = engine.counts()
  var replacement = Replacement.start(edit engine, seller)
  applied = feed_file.apply_rows(
    edit engine,
    path,
    :whole_catalog(seller),
    row => replacement.note_row(row),
  )
  removed_count = replacement.finish(edit engine, max_removed) catch TooManyRemoved(excess) {
    share = "{excess.unnamed_count} of the seller's {excess.old_count} listings"
    fail FeedRefused {
      message: "{path.display()}: it would remove {share}, and the limit is {excess.limit}",
    }
  }

  engine.commit()

  // These are plain digits, where with_noun would write 1,000.
  rows = if applied.row_count == 1 { "1 row" } else { "{applied.row_count} rows" }
  changes = "{applied.changed_count} changed, {removed_count} removed"
  Console.print("{path.display()}: loaded {rows}, {changes}")
  io.print_error(engine.counts().since(start).summary())
  store.return_engine(engine)
}

fn drain(edit store: Store, max_pages: Size?) {
  proved require store.is_held()

  var engine = store.take_engine()
  (changes_before, pages_before) = (engine.waiting_changes(), engine.waiting_pages())
  engine.drain(max_pages else pages_before)
  engine.commit()
  changes = (changes_before - engine.waiting_changes()).with_noun("change", "changes")
  pages = (pages_before - engine.waiting_pages()).with_noun("page", "pages")
  Console.print("merged {changes} into {pages}, {engine.waiting_changes()} still waiting")
  store.return_engine(engine)
}

fn search(edit store: Store, query: Query) {
  proved require store.is_held()

  var sheet = csv.Writer.for_programs(',', line_ending: :lf)
  var searched = Searched { work: Counts {}, had_room: true }
  io.with_stdout(add => {
    add("listing,seller,price\n")
    searched = fallback.search(edit store, query, listing => {
      sheet.write_row([listing.id, listing.seller, listing.price.text()])
      add(sheet.take_text())
    })
  })

  if not searched.had_room {
    io.print_error("vitrine: warning: the store has no room to save, so changes may stay waiting")
  }

  io.print_error(searched.work.summary())
}

fn stats(store: Store) {
  proved require store.is_held()

  if store.engine is some(engine) {
    print_stats(engine.directory)
  } else {
    print_stats(Snapshot.open(store.guard.folder).directory)
  }
}

fn print_stats(directory: Directory) {
  for index in Index.all {
    Console.print("pages {index.name.replace("_", " ")}: {directory.page_count(index)}")
  }

  Console.print("changes deferred: {directory.counts.deferred}")
  Console.print("changes merged: {directory.counts.merged}")
  Console.print("changes waiting: {directory.buffer.change_count}")
  Console.print("pages with changes waiting: {directory.buffer.page_count()}")
  Console.print("reads avoided: {directory.counts.reads_avoided}")
}
