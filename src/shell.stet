// A session that keeps the store open. It runs a command for each line of standard input, and
// drains the buffer while none is arriving.
import io
import shlex
import system
import tasks
import ./commands { FeedRefused }
import ./engine { Engine }
import ./listing { Name, Price }

const idle_delay = 200ms  // how long the input has to be quiet before draining starts

// Each batch is one commit, and a command that arrives meanwhile waits only for that batch.
const idle_batch_pages = 64
const pause_between_batches = 1ms

const usage =
  "expected load FEED, price LOW [HIGH], seller NAME, listing ID, drain [PAGES] or stats"

data BadCommand { message: Text }

// Returns whether every command was carried out. Feeds are named inside the folder `feeds`.
pub fn run(edit engine: Engine, feeds: Path) -> Bool {
  proved require engine.is_sound()

  var input = io.stdin(), is_all_done = true
  while next_line(edit engine, edit input) is some(line) {
    problem = run_line(edit engine, feeds, line) else continue
    Log.line("vitrine: {system.unquoted_line(problem)}")
    is_all_done = false
  }

  is_all_done
}

fn next_line(edit engine: Engine, edit input: io.Reader) -> List<u8>? {
  proved require engine.is_sound()
  claim if succeeds { engine.is_sound() }

  var patience = idle_delay
  while engine.waiting_changes() > 0 {
    {
      return tasks.limit_waits(patience, () => input.read_line())
    } catch io.Error { reason: :busy | :canceled, .. } {}

    engine.drain(idle_batch_pages)
    engine.commit()
    patience = pause_between_batches
  }

  input.read_line()
}

// Returns what was wrong, if the command was refused.
fn run_line(edit engine: Engine, feeds: Path, line: [u8]) -> Text? {
  proved require engine.is_sound()
  claim if succeeds { engine.is_sound() }

  run_command(edit engine, feeds, line) catch e {
    match e {
      BadCommand(bad) => return bad.message
      FeedRefused(refused) => {
        engine.roll_back()
        return refused.message
      }
      else => fail e
    }
  }

  none
}

fn run_command(edit engine: Engine, feeds: Path, line: [u8]) {
  proved require engine.is_sound()
  claim if succeeds or fails BadCommand(_) { engine.is_sound() }

  text = line.utf8() else fail BadCommand { message: "the line isn't UTF-8" }
  words = shlex.split(text) else fail BadCommand { message: "a quote isn't closed" }
  match words {
    [] => {}
    ["load", name] => commands.load(edit engine, feed_path(feeds, name))
    ["price", price] => commands.search(edit engine, :prices(price_in(price), price_in(price)))
    ["price", low, high] => commands.search(edit engine, :prices(price_in(low), price_in(high)))
    ["seller", name] => commands.search(edit engine, :seller(name_in(name)))
    ["listing", id] => commands.search(edit engine, :listing(name_in(id)))
    ["drain"] => commands.drain(edit engine, none)
    ["drain", pages] => commands.drain(edit engine, count_in(pages))
    ["stats"] => commands.stats(engine)
    else => fail BadCommand { message: usage }
  }
}

fn feed_path(feeds: Path, name: Str) -> Path {
  feeds.inside(name) else fail BadCommand { message: "a feed must be inside the folder of feeds" }
}

fn price_in(word: Str) -> Price {
  listing.parse_price(word) else fail BadCommand { message: "a price {listing.price_rule}" }
}

fn name_in(word: Str) -> Name {
  Name.of(word) else fail BadCommand { message: "a name {listing.name_rule}" }
}

fn count_in(word: Str) -> Size {
  word.parse_digits_max(10, 1 << 56) else fail BadCommand { message: usage }
}
