// The command line: opens a store, runs one command on it and chooses the exit code.
import cli
import file_details
import io
import system
import ./catalog
import ./commands { Command }
import ./damage { Damaged }
import ./directory
import ./engine { CachePages, Engine, Settings }
import ./feed_file { FeedRefused }
import ./guard { FolderProblem, Guard }
import ./journal
import ./listing { Name, Price }
import ./replacement { Limit }
import ./shell
import ./store { Store }

// Only a commit adds to the journal, so the claims on Engine.commit cover every record.
claim never uses journal.Journal.append except [Engine.commit]
claim never uses journal.Journal.replace except [Engine.commit]
claim never uses directory.Directory.take_commit except [Engine.commit]

// Only catalog.apply changes a row, so its claims on sellers cover every change.
claim never uses Engine.change except [catalog.apply]

// The store's folder is opened once, and its files are reached only through that. Its path may lead
// to another store by the time of a commit, so after that it's only looked up.
claim never uses files except [
  io.make_folders,
  io.Folder.open_to_edit,
  io.stat,
  io.Folder.stat,
  file_details.metadata_in,
  io.Folder.lock,
  io.Folder.list_names,
  io.Folder.read,
  io.Folder.save,
  io.Folder.sync,
  io.Folder.open,
  io.Folder.open_to_write,
  io.File.size,
  io.File.read_exact,
  io.File.write_at,
  io.File.resize,
  io.File.sync,
  io.open,
  io.File.stat,
  io.File.reader,
  io.stdin,
  io.Reader.fill,
  io.Reader.read_line,
]

// Keeps a catalog of listings in the folder STORE.
data Options {
  store: cli.File,
  cache_pages: CachePages = 1024,  // how many pages of 4 KB to keep in memory
  max_waiting: Size = 100_000,     // how many changes may wait. With 0, none is deferred
  wait: Duration = 30s,            // how long to wait for another run to finish with the store
  command: Subcommand,
}

Options is cli.Cli { store as "STORE", command as "COMMAND" }

type Subcommand =
  | init  // make an empty store, unless there's one already
  | load(feeds: Feeds, Load)  // load each CSV feed, whole or not at all
  | replace(name: Seller, feed: cli.File, Replace)  // take a feed as a seller's whole catalog
  | price(low: Amount, high: Amount?)  // list the listings at a price, or from LOW to HIGH
  | seller(name: Name)  // list a seller's listings
  | listing(id: Name)  // show one listing
  | drain(pages: Size?)  // merge every backlog, or just the largest few
  | stats  // show what's waiting, and the reads avoided so far
  | shell(Shell)  // run commands from standard input, and drain while there are none

type Feeds = List<cli.File> where it.size > 0

data Load {
  seller: Seller?,  // keep the feeds to this seller's own listings
}

Load is cli.Cli { seller as "--seller NAME" }

data Replace {
  max_removed: Limit?,  // how many listings that no row names may be removed, if not half of them
}

data Shell {
  feeds: cli.File?,  // the folder that load reads from, if not this one
  share: Bool,       // let other runs use the store while the shell is quiet
}

data Amount { price: Price }

Amount is Shown, FromText {
  misfit = listing.price_rule

  fn text(self) -> Text { @price.text() }

  fn read(text: Str) -> Amount? { Amount { price: try listing.parse_price(text) } }
}

data Seller { name: Name }

Seller is Shown, FromText {
  misfit = listing.seller_rule

  fn text(self) -> Text { @name }

  // An argument's bytes that aren't UTF-8 come escaped, and would otherwise be stored that way.
  fn read(text: Str) -> Seller? {
    Seller { name: try listing.parse_seller(system.raw_name_bytes(text)) }
  }
}

fn run(options: Options) -> u8 {
  claim io.Folder.open_to_edit.calls.size <= 1
  claim before journal.create(_) { Guard.hold returned _ }
  claim before Store.open(_, _) { Guard.hold returned _ }

  path = options.store.path()
  if options.command is :init { io.make_folders(path) }
  folder = guard.open_folder(path)
  held = Guard.hold(path, folder, options.wait)
  if options.command is :init { journal.create(folder) }
  settings = Settings { cache_pages: options.cache_pages, max_waiting: options.max_waiting }
  var store = Store.open(held, settings)
  command: Command = match options.command {
    :init => :init
    :load(feeds, load) => :load(feeds.map(feed => feed.path()), load.seller?.name)
    :replace(seller, feed, limits) => :replace(feed.path(), seller.name, limits.max_removed)
    :price(low, high) => :search(:prices(low.price, (high else low).price))
    :seller(name) => :search(:seller(name))
    :listing(id) => :search(:listing(id))
    :drain(pages) => :drain(pages)
    :stats => :stats
    :shell(session) => return run_shell(edit store, session)
  }

  commands.run(edit store, command)
  0
}

fn run_shell(edit store: Store, session: Shell) -> u8 {
  feeds: Path = if session.feeds is some(named) { named.path() } else { "." }
  if shell.run(edit store, feeds, session.share) { 0 } else { 1 }
}

fn read_options() -> Options {
  options = cli.read<Options>("vitrine", reject_repeats: true)

  // That only rejects the options that have a value.
  if options.command is :shell(_) and Env.args().count(arg => arg == "--share") > 1 {
    fail cli.invalid("vitrine", "--share was given twice")
  }

  options
}

fn main() -> u8 {
  options = read_options() catch e { return cli.report(e) }
  run(options) catch e {
    match e {
      FeedRefused(refused) => io.report(1, "vitrine: {system.unquoted_line(refused.message)}")
      FolderProblem(problem) => io.report(3, "vitrine: {problem.message}")
      io.Error(error) => io.report(3, "vitrine: {error}")
      Damaged(damage) => io.report(4, "vitrine: the store is damaged: {damage.message}")
    }
  }
}
