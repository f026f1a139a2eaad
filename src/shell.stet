// A session that keeps the store open. It runs a command for each line of standard input, and
// drains the buffer while none is arriving. A shared one then lets go of the store until its next
// command.
import io
import shlex
import system
import tasks
import ./commands { Command }
import ./feed_file { FeedRefused }
import ./guard { FolderProblem }
import ./listing { Name, Price }
import ./replacement { Limit }
import ./room { finds_room }
import ./store { Store }

const idle_delay = 200ms  // how long the input has to be quiet to drain, or to let go

// Each batch is one commit, and a command that arrives meanwhile waits only for that batch.
const idle_batch_pages = 64
const pause_between_batches = 1ms

const usage = "expected load [--seller NAME] FEED, replace [--max-removed N] NAME FEED, "
  + "price LOW [HIGH], seller NAME, listing ID, drain [PAGES] or stats"

data BadCommand { message: Text }

// Returns whether every command was carried out. Feeds are named inside the folder `feeds`.
pub fn run(edit store: Store, feeds: Path, is_shared: Bool) -> Bool {
  var input = io.stdin(), is_all_done = true
  while drain_and_let_go_until_line(edit store, edit input, is_shared) is some(line) {
    if is_blank(line) { continue }
    problem = run_line(edit store, feeds, line) else continue
    Log.line("vitrine: {system.unquoted_line(problem)}")
    is_all_done = false
  }

  is_all_done
}

// Returns the next line. Until that comes it drains, and a shared shell then lets go of the store.
fn drain_and_let_go_until_line(
  edit store: Store,
  edit input: io.Reader,
  is_shared: Bool,
) -> List<u8>? {
  // A shared shell lets go before it waits for input with no time limit, and no other shell does.
  claim before wait_for_command(_) { not is_shared or Store.let_go called }
  claim store.is_held() == ((old store).is_held() and not (is_shared and wait_for_command called))

  var patience = idle_delay
  while store.is_held() and (is_shared or may_have_backlog(store)) {
    {
      return tasks.limit_waits(patience, () => input.read_line())
    } catch io.Error { reason: :busy | :canceled, .. } {}

    if not may_have_backlog(store) { break }
    folder = store.guard.folder
    if not finds_room(folder, () => drain_batch(edit store)) {
      store.open_engine_if_missing()
      break
    }

    patience = pause_between_batches
  }

  if is_shared { store.let_go() }

  wait_for_command(edit input)
}

// There's no more idle work until after a command, and a blank line isn't one.
fn wait_for_command(edit input: io.Reader) -> List<u8>? {
  while input.read_line() is some(line) {
    if not is_blank(line) { return line }
  }

  none
}

fn is_blank(line: [u8]) -> Bool { line.trim().is_empty() }

fn may_have_backlog(store: Store) -> Bool { store.engine?.waiting_changes() != 0 }

fn drain_batch(edit store: Store) {
  proved require store.is_held()

  var engine = store.take_engine()
  engine.drain(idle_batch_pages)
  engine.commit()
  store.return_engine(engine)
}

// Returns what was wrong, if the command was refused.
fn run_line(edit store: Store, feeds: Path, line: [u8]) -> Text? {
  store.hold_again() catch FolderProblem.in_use { return "{FolderProblem.in_use.message}" }
  command = parse_command(feeds, line) catch BadCommand(bad) { return bad.message }
  commands.run(edit store, command) catch FeedRefused(refused) {
    store.open_engine_if_missing()
    return refused.message
  }

  none
}

fn parse_command(feeds: Path, line: [u8]) -> Command {
  text = line.utf8() else fail BadCommand { message: "the line isn't UTF-8" }
  words = shlex.split(text) else fail BadCommand { message: "a quote isn't closed" }
  match words {
    ["load", name] => :load([feed_path(feeds, name)], none)
    ["load", "--seller", seller, name] => :load([feed_path(feeds, name)], seller_in(seller))

    // The option lacks its other words, or is given twice. It would pass for a seller's name below.
    ["replace", "--max-removed", _] | ["replace", "--max-removed", _, "--max-removed", _] => {
      fail BadCommand { message: usage }
    }
    ["replace", seller, name] => :replace(feed_path(feeds, name), seller_in(seller), none)
    ["replace", "--max-removed", limit, seller, name] => {
      :replace(feed_path(feeds, name), seller_in(seller), limit_in(limit))
    }
    ["price", price] => :search(:prices(price_in(price), price_in(price)))
    ["price", low, high] => :search(:prices(price_in(low), price_in(high)))
    ["seller", name] => :search(:seller(name_in(name)))
    ["listing", id] => :search(:listing(name_in(id)))
    ["drain"] => :drain(none)
    ["drain", pages] => :drain(count_in(pages))
    ["stats"] => :stats
    else => fail BadCommand { message: usage }
  }
}

fn feed_path(feeds: Path, name: Str) -> Path {
  feeds.inside(name) else fail BadCommand { message: "a feed must be inside the folder of feeds" }
}

fn price_in(word: Str) -> Price {
  listing.parse_price(word) else fail BadCommand { message: "a price {listing.price_rule}" }
}

fn name_in(word: Str) -> Name {
  Name.of(word) else fail BadCommand { message: "a name {listing.name_rule}" }
}

fn seller_in(word: Str) -> Name {
  listing.parse_seller(word)
    else fail BadCommand { message: "a seller's name {listing.seller_rule}" }
}

fn count_in(word: Str) -> Size {
  word.parse_digits_max(10, 1 << 56) else fail BadCommand { message: usage }
}

fn limit_in(word: Str) -> Limit {
  word.parse_digits(10) else fail BadCommand { message: usage }
}
