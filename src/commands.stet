// What each command does to an open store, and what it prints.
import csv
import io
import ./catalog { Action, Trespass }
import ./counts { Counts }
import ./directory { Directory, Index }
import ./engine { Engine }
import ./fallback { Searched }
import ./feed
import ./listing { Name, Query }
import ./replacement { Limit, Replacement, TooManyRemoved }
import ./snapshot { Snapshot }
import ./store { Store }

// The feed couldn't be read, changed or has a mistake. None of its rows is kept.
pub data FeedRefused { message: Text }

// A feed that's loaded for a seller is kept to their own listings.
pub fn load(edit store: Store, path: Path, seller: Name?) {
  proved require store.is_held()

  // A feed is committed once, after its last row, and is only then reported as loaded.
  claim before catalog.apply(_, _, _) { not Engine.commit called }
  claim before Engine.commit(_) { feed.Parser.finish returned _ }
  claim before Console.print(_) { Engine.commit returned _ }

  claim before catalog.apply(_, _, for_seller) { for_seller == seller }

  kind: feed.Kind = if seller is some(name) { :updates(name) } else { :trusted }
  var engine = store.take_engine()
  start = engine.counts()
  applied = apply_feed(edit engine, path, kind, _ => {})
  engine.commit()
  rows = applied.row_count.with_noun("row", "rows")
  work = engine.counts().since(start).summary()
  Console.print("{path.display()}: loaded {rows}, {applied.changed_count} changed; {work}")
  store.return_engine(engine)
}

// Takes a feed as the seller's whole catalog.
pub fn replace_catalog(edit store: Store, path: Path, seller: Name, max_removed: Limit?) {
  proved require store.is_held()

  // The rows and the removals are one commit, which is only then reported.
  claim before catalog.apply(_, _, _) { not Engine.commit called }
  claim before Engine.commit(_) {
    feed.Parser.finish returned _ and Replacement.finish returned _
  }

  claim before Console.print(_) { Engine.commit returned _ }

  claim before catalog.apply(_, _, for_seller) { for_seller == seller }
  claim before Replacement.finish(_, _, limit) { limit == max_removed }

  var engine = store.take_engine()
  start = engine.counts()
  var replacement = Replacement.start(edit engine, seller)
  applied = apply_feed(edit engine, path, :whole_catalog(seller), row => replacement.note_row(row))
  removed_count = replacement.finish(edit engine, max_removed) catch TooManyRemoved(excess) {
    share = "{excess.unnamed_count} of the seller's {excess.old_count} listings"
    fail FeedRefused {
      message: "{path.display()}: it would remove {share}, and the limit is {excess.limit}",
    }
  }

  engine.commit()

  // These are plain digits, where with_noun would write 1,000.
  rows = if applied.row_count == 1 { "1 row" } else { "{applied.row_count} rows" }
  changes = "{applied.changed_count} changed, {removed_count} removed"
  Console.print("{path.display()}: loaded {rows}, {changes}")
  io.print_error(engine.counts().since(start).summary())
  store.return_engine(engine)
}

data Applied { row_count: Int, changed_count: Int }

// Applies a feed's rows in order, and shows each to `visit`. It commits nothing.
fn apply_feed(edit engine: Engine, path: Path, kind: feed.Kind, visit: fn(Action)) -> Applied {
  proved require engine.is_sound()
  claim if succeeds { engine.is_sound() }

  seller = kind.seller()
  file = or_refuse(() => io.open(path))
  opened = or_refuse(() => file.stat())
  var lines = Lines { reader: file.reader() }, row_count = 0, changed_count = 0
  {
    var parser = feed.Parser.new(kind, () => lines.next())
    while lines.next() is some(line) {
      action = parser.add_line(line) else continue
      row_count += 1
      is_changed = catalog.apply(edit engine, action, seller) catch Trespass(trespass) {
        fail parser.bad_row(trespass.message)
      }

      if is_changed { changed_count += 1 }
      visit(action)
    }

    parser.finish()
  } catch feed.BadLine(bad) {
    fail FeedRefused { message: "{path.display()}: line {bad.number}: {bad.problem}" }
  }

  // The rows may be from two versions of the feed, or stop part way through a price. A pipe's time
  // changes with every write, and says nothing.
  if opened.kind is :file and or_refuse(() => file.stat()) != opened {
    fail FeedRefused { message: "{path.display()}: it changed while it was read" }
  }

  Applied { row_count, changed_count }
}

// A feed's lines, and how many of them have been read.
type Lines { reader: io.Reader, count: Int = 0 }

// Only returns a line that has a line break, since one without may have lost the end of a cell.
fn Lines.next(edit self) -> List<u8>? {
  var searched = 0
  while @reader.buffered()[searched..].find('\n') is none {
    searched = @reader.buffered().size
    if or_refuse(() => @reader.fill(searched + 1)) > searched { continue }
    if searched == 0 { return none }
    problem = "the last line has no line break, so the feed may be cut short"
    fail feed.BadLine { number: @count + 1, problem }
  }

  @count += 1
  or_refuse(() => @reader.read_line())
}

// A feed that can't be read is refused. Any other io.Error is taken for a fault of the store.
fn or_refuse<T: Owned>(call: fn() -> T fails io.Error) -> T {
  call() catch e { fail FeedRefused { message: "{e.unquoted()}" } }
}

pub fn drain(edit store: Store, max_pages: Size?) {
  proved require store.is_held()

  var engine = store.take_engine()
  (changes_before, pages_before) = (engine.waiting_changes(), engine.waiting_pages())
  engine.drain(max_pages else pages_before)
  engine.commit()
  changes = (changes_before - engine.waiting_changes()).with_noun("change", "changes")
  pages = (pages_before - engine.waiting_pages()).with_noun("page", "pages")
  Console.print("merged {changes} into {pages}, {engine.waiting_changes()} still waiting")
  store.return_engine(engine)
}

pub fn search(edit store: Store, query: Query) {
  proved require store.is_held()

  var sheet = csv.Writer.for_programs(',', line_ending: :lf)
  var searched = Searched { work: Counts {}, had_room: true }
  io.with_stdout(add => {
    add("listing,seller,price\n")
    searched = fallback.search(edit store, query, listing => {
      sheet.write_row([listing.id, listing.seller, listing.price.text()])
      add(sheet.take_text())
    })
  })

  if not searched.had_room {
    io.print_error("vitrine: warning: the store has no room to save, so changes may stay waiting")
  }

  io.print_error(searched.work.summary())
}

pub fn stats(store: Store) {
  proved require store.is_held()

  if store.engine is some(engine) {
    print_stats(engine.directory)
  } else {
    print_stats(Snapshot.open(store.guard.folder).directory)
  }
}

fn print_stats(directory: Directory) {
  for index in Index.all {
    Console.print("pages {index.name.replace("_", " ")}: {directory.page_count(index)}")
  }

  Console.print("changes deferred: {directory.counts.deferred}")
  Console.print("changes merged: {directory.counts.merged}")
  Console.print("changes waiting: {directory.buffer.change_count}")
  Console.print("pages with changes waiting: {directory.buffer.page_count()}")
  Console.print("reads avoided: {directory.counts.reads_avoided}")
}
