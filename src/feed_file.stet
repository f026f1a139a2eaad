// Reads a feed from its file or pipe, and applies its rows. feed.stet says what the lines mean.
import io
import ./catalog { Action, Trespass }
import ./engine { Engine }
import ./feed

// The feed couldn't be read, changed or has a mistake. None of its rows is kept.
pub data FeedRefused { message: Text }

pub data Applied { row_count: Int, changed_count: Int }

// Applies a feed's rows in order, and shows each to `visit`. It commits nothing.
pub fn apply_rows(edit engine: Engine, path: Path, kind: feed.Kind, visit: fn(Action)) -> Applied {
  proved require engine.is_sound()
  claim if succeeds { engine.is_sound() }

  seller = kind.seller()
  file = or_refuse(() => io.open(path))
  opened = or_refuse(() => file.stat())
  var lines = Lines { reader: file.reader() }, row_count = 0, changed_count = 0
  {
    var parser = feed.Parser.new(kind, () => lines.next())
    while lines.next() is some(line) {
      action = parser.add_line(line) else continue
      row_count += 1
      is_changed = catalog.apply(edit engine, action, seller) catch Trespass(trespass) {
        fail parser.bad_row(trespass.message)
      }

      if is_changed { changed_count += 1 }
      visit(action)
    }

    parser.finish()
  } catch feed.BadLine(bad) {
    fail FeedRefused { message: "{path.display()}: line {bad.number}: {bad.problem}" }
  }

  // The rows may be from two versions of the feed, or stop part way through a price. A pipe's time
  // changes with every write, and says nothing.
  if opened.kind is :file and or_refuse(() => file.stat()) != opened {
    fail FeedRefused { message: "{path.display()}: it changed while it was read" }
  }

  Applied { row_count, changed_count }
}

// A feed's lines, and how many of them have been read.
type Lines { reader: io.Reader, count: Int = 0 }

// Only returns a line that has a line break, since one without may have lost the end of a cell.
fn Lines.next(edit self) -> List<u8>? {
  var searched = 0
  while @reader.buffered()[searched..].find('\n') is none {
    searched = @reader.buffered().size
    if or_refuse(() => @reader.fill(searched + 1)) > searched { continue }
    if searched == 0 { return none }
    problem = "the last line has no line break, so the feed may be cut short"
    fail feed.BadLine { number: @count + 1, problem }
  }

  @count += 1
  or_refuse(() => @reader.read_line())
}

// A feed that can't be read is refused. Any other io.Error is taken for a fault of the store.
fn or_refuse<T: Owned>(call: fn() -> T fails io.Error) -> T {
  call() catch e { fail FeedRefused { message: "{e.unquoted()}" } }
}
