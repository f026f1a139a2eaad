# vitrine

vitrine keeps a marketplace's catalog of listings on disk. It's for an operator who loads the price feeds
that sellers send, and then looks listings up by price, by seller or by id.

A large feed changes pages all over a catalog's indexes, and reading each of those pages is what makes
loading slow. So vitrine saves a change for later when its page isn't in memory and is sure to have room.
It merges the change when that page is next read, or when there's nothing else to do. A search shows every
change that has been loaded, whether it's merged or still waiting.

[Getting started](#getting-started) · [Commands](#commands) · [Feeds](#feeds) ·
[Sharing a store](#sharing-a-store) · [Backups](#backups) · [A full disk](#a-full-disk) ·
[Exit codes](#exit-codes) · [Timings](#timings) · [Limits](#limits) · [How it works](#how-it-works) ·
[What's proved](#whats-proved) · [What's tested](#whats-tested-or-checked-as-it-runs)

## Getting started
Build the program from the top of this project, and go to an empty folder.

```sh
stet build -o tmp/vitrine
export PATH="$PWD/tmp:$PATH"
cd "$(mktemp -d)"
```

Then make a store, load a feed into it and search it. A store is a folder, and this one is called `store`.

```console
$ cat > feed.csv <<END
action,listing,seller,price
set,MLB1,Loja da Ana,19.90
set,MLB2,Casa São João,"249,00"
set,MLB3,Loja da Ana,5
delete,MLB3,,
END
$ vitrine store init
$ vitrine store load feed.csv
feed.csv: loaded 4 rows, 4 changed; deferred 8, merged 0, page reads 1, reads avoided 2
$ vitrine store price 10 300
listing,seller,price
MLB1,Loja da Ana,19.90
MLB2,Casa São João,249.00
deferred 0, merged 4, page reads 1, reads avoided 0
$ vitrine store drain
merged 4 changes into 1 page, 0 still waiting
$ echo "seller 'Loja da Ana'" | vitrine store shell
listing,seller,price
MLB1,Loja da Ana,19.90
deferred 0, merged 0, page reads 1, reads avoided 0
```

The counts say what each command did. `deferred` is the changes that it left waiting, and `merged` is the
waiting changes that it applied. `reads avoided` is the page reads that the same work would have taken if
nothing could wait, less those that it did take. A merge costs a read, so draining gives some of that back.

## Commands
A command line is `vitrine [OPTIONS] STORE COMMAND`.

| Command | What it does |
|-|-|
| `init` | Makes an empty store, unless there's one already |
| `load FEED...` | Loads each feed, whole or not at all |
| `load --seller NAME FEED...` | Does that on one seller's behalf, and keeps each feed to their own listings |
| `replace [--max-removed N] NAME FEED` | Takes a feed as the seller's whole catalog, and removes their listings that it doesn't name |
| `price LOW [HIGH]` | Lists the listings at a price, or from LOW to HIGH with both included, by price and then id |
| `seller NAME` | Lists a seller's listings, by id |
| `listing ID` | Shows one listing |
| `drain [PAGES]` | Merges the changes that are waiting, or just those of the few pages that have the most |
| `stats` | Shows what's waiting, and the reads avoided over the store's life |
| `shell [--feeds DIR] [--share]` | Runs those commands, apart from `init`, from standard input |

| Option | What it sets | Default |
|-|-|-|
| `--cache-pages N` | How many pages of 4 KB are kept in memory | 1,024 |
| `--max-waiting N` | How many changes may wait. With 0, none is deferred | 100,000 |
| `--wait TIME` | How long to wait for another run to finish with the store | 30s |

A search prints its listings as CSV, and its counts go to standard error. So do the counts of a `replace`.

A shell drains by itself once it has had 200 ms without input, and looks for input again after every 64
pages. Without a shell, `drain` does that work when you ask. A shell's `load` and `replace` take one feed,
which is inside `--feeds` or else the working folder. A shell goes on after a command that it refuses.

## Feeds
A feed is UTF-8 CSV, separated by commas or semicolons. Its header names the columns `action`, `listing`,
`seller` and `price` in any order, and other columns are ignored. A column's name matches whatever its
ASCII capitals, and whatever spaces or no-break spaces (U+00A0) surround it.

The rows apply in order. A `set` row adds a listing or changes it, and a `delete` row removes it. A price
is 0 or more, with a point or a comma and at most two decimals, so `1.500` is refused. Spaces around a
cell are dropped, and ids and names then match byte for byte. Deleting a listing that isn't there changes
nothing, so it's safe to load a feed again.

A feed that has a mistake is refused, and none of its rows is kept. So is one whose size or time changes
while it's read. A feed has to end with a line break (LF or CRLF), even if it's a pipe or has only a header,
or it's refused as one that may be cut short. `load` stops at the first feed that it refuses, and keeps the
ones before it.

### A seller's feed
A listing's id is unique across the marketplace. A plain `load` is trusted with every listing, so a row
that names another seller moves the listing to that seller.

Use `load --seller NAME` for a feed that one seller sent. It's refused if a `set` row names another
seller, or if any row's listing is now someone else's. An id that nobody has is free to take. The `seller`
column may be left out or a cell of it empty, and both mean NAME.

### Replacing a seller's catalog
`replace` loads a seller's feed, and then removes their listings that no row names. The `action` column
may be left out too, and every row is then a `set`. So a saved answer of `seller NAME` can put that catalog
back. This goes on from the example above.

```console
$ printf 'listing,price\nMLB4,30\n' > ana.csv
$ vitrine store replace 'Loja da Ana' ana.csv
ana.csv: loaded 1 row, 1 changed, 1 removed
deferred 2, merged 0, page reads 2, reads avoided 1
```

In case the feed was cut short, `replace` is refused if it would remove more than half of the listings
that the seller had, rounded up, or more than `--max-removed N` if that's given. The listings that `delete`
rows remove don't count. Read [Limits](#limits) for the cuts that this misses.

## Sharing a store
One run has the store at a time, and the others wait for up to `--wait`. A shell has it until it ends.

`shell --share` lets go once its input has been quiet for 200 ms and its draining has finished or found no
room, so scheduled commands can run beside it. It takes the store again for its next command. If the store
is still in use after `--wait`, that command is refused and the shell goes on. It keeps its cache unless
another run has saved something, as a load, a drain or a search that merges does. What other runs defer is
drained only after the shell's next command.

## Backups
Back up or restore the store's whole folder, and only while no run has it.

Make real copies, as `cp -a` does, and don't use `cp -al`. If one of a store's files has a second hard link,
any run exits with 3 before it changes anything, and so does a shared shell that takes the store back. The
store works again once the other links are gone.

A shared shell goes on from files that were restored into the same folder. But if the store's path now
leads to another folder or none, it says `the store's folder was moved or replaced` and exits with 3,
changing neither.

## A full disk
A store has no room to save if it meets a full disk, a quota or a limit on a file's size. A search then
still prints its whole answer and exits with 0. It adds a warning that says `no room`, and what it couldn't
save stays waiting. A shell whose idle draining finds no room stays open, and tries again after its next
command. `load`, `replace` and `drain` exit with 3, as a search does on any other fault or a read-only disk.

## Exit codes
| Code | What it means |
|-|-|
| 0 | The command was carried out |
| 1 | A feed or one of a shell's commands was refused |
| 2 | The command line is wrong |
| 3 | The store is missing, in use, moved or hard-linked, or its disk is full or failing. Or `init` was given a folder that has other files, or a search couldn't write its output |
| 4 | The store is damaged |
| 101 | A command other than a search couldn't write its output |

After 3 or 101, a feed may or may not have been committed, so load it again.

## Timings
| Work | What it takes |
|-|-|
| Loading a million listings at random prices, in order of id | 78,771 page reads and about 5 s |
| The same with `--max-waiting 0`, which defers nothing | 1,607,005 page reads and about 12 s |
| Loading five million | Under a minute, 100 MB of memory and 1.7 GB of disk |
| `replace` for a seller with a million listings, whose old ids it keeps in memory | 2 to 12 s and about 100 MB, or 415 MB if each id is 255 bytes |
| A shared shell taking back a store of five million | About 20 ms, or 250 ms if another run has saved something |

## Limits
**Feeds**
- **A feed that's cut just after a line break can't be told from a whole one.** If that leaves a `replace`
  within its limit, it goes unnoticed, and the listings whose rows were lost are removed.
- A `replace` whose feed is only a header can empty a shop of one listing, since half is rounded up.
- A row is at most 1 MiB, not counting the line break that ends it. But a line is read into memory whole,
  however far it is over that.
- Two stray quotes can swallow the rows between them, as one cell. An unquoted `19,90` in a row that's a
  cell short sets 19.00.
- A shell refuses `./b.csv`, so write `b.csv`.

**What goes unnoticed**
- A header's other Unicode spaces, such as the narrow no-break space U+202F, stay part of a column's name.
  So `action` with one beside it is a column that's ignored, and `replace` takes every row for a `set`.
- An older `head` file may pass for the latest if its journal is damaged too, or is put back with it. It
  may also pass if it's put back after a crash or a failed write, and before any run with room has opened
  the store.
- A hard link that's made while a run has the store doesn't stop that run, whose writes then spoil the copy.

**Names**
- An id or a seller's name is 1 to 255 bytes, with no control characters. An older store may have ids with
  one from U+0080 to U+009F, and `replace` refuses a saved answer that has such an id.
- No-break spaces around an id or a seller are part of it.
- A name is printed as it came, even one such as `=1+1` that a spreadsheet would run as a formula.
- Outside a shell, `seller` and `listing` miss names with a character from U+10FE80 to U+10FEFF.

**Waiting for the store**
- A feed from a pipe that stalls keeps the store, with no time limit. So does a shared shell whose output
  nobody reads.
- A search can't be piped into a load of the same store, so save its output first.

**Files and damage**
- A damaged page isn't repaired, so the store has to be restored or loaded afresh. A search that meets one
  may already have printed the listings before it. If changes wait for it, `drain` and an idle shell exit
  with 4 when they reach it.
- The store's files can't be symbolic links.
- If the sync of the store's folder fails just once, the cause isn't known, so a search exits with 3 even
  if it was a lack of room.
- An empty page is given up, but sparse pages aren't joined. Freed space is reused, and a large commit can
  leave the page file twice the size of its pages.

**Speed and counts**
- The timings of a load are for ids in order. Shuffled, a million take about 835,000 page reads.
- A refused feed empties a shell's cache.
- Once pages have been emptied, the count of reads avoided is an estimate. It was 16% too high for a
  million listings that were loaded after as many were deleted.

## How it works
Each listing is a row in three indexes, which are sorted by id, by price and by seller. An index is kept in
pages of 4 KB, and a full page splits in two. The changes that wait for one page are its *backlog*. A
*free-space map* has one byte for each page, which says how much room it has. A change is deferred only if
that map says it will fit, so merging a backlog never splits a page.

A store's folder has these files.
- `pages` holds every index's pages (src/page_file.stet). A changed page goes to a free slot, and
  never over its committed copy.
- `journal.a` or `journal.b` holds where each page is, the free-space map and the waiting changes
  (src/directory.stet). All of that is read into memory when the store is opened. One entry both
  moves a merged page and ends its backlog, so a kill leaves both or neither.
- `head` says how much of the journal is committed (src/journal.stet). Replacing it is the commit.
  The journal then gets a seal that names the new head, so that an older one is noticed. A seal only
  counts after a whole record, so no id or price in an unfinished commit can pass for one.

A command goes through these modules.
- src/main.stet and src/shell.stet each turn their words into a command, which src/commands.stet carries out.
- src/guard.stet holds the folder's lock, and checks that the folder hasn't been moved or hard-linked.
- src/store.stet keeps the engine between commands. When it takes the store back, it keeps that engine and
  opens the files again if the head is the same, and otherwise starts a new one. The head has the journal's
  size and checksum, so it changes with every commit.
- src/feed_file.stet reads a feed's lines, and src/feed.stet makes rows of them.
- src/catalog.stet keeps the three indexes in step, and checks a listing's owner in the lookup that each row
  makes anyway. src/replacement.stet reads the seller's ids from the index by seller before the feed, and
  deletes those that no row named.
- src/engine.stet decides when to defer, merge and drain. It also follows which pages an engine with
  no buffer would have cached, to count the reads avoided. Its rules are in src/engine_rules.stet.
- src/fallback.stet drops an engine that runs out of room in a search. The search then goes on from where it
  had got to in a snapshot (src/snapshot.stet), which merges a page at a time in memory and writes nothing.

A module's tests are beside it, and src/fixtures.tests has the setup that they share. src/main.tests and
src/end_to_end/, which has a file for each subject, run the whole program on a simulated machine. The
scripts in test/ run the built program.

## What's proved
`stet prove --thorough` checks the proofs. In short, they say that a deferred change always fits in its
page, that a merge applies each waiting change once, that a seller's feed leaves other sellers' rows alone,
and that a commit's steps come in a safe order. That a whole load or search gives the right answer, and
that the store survives a kill or a power cut, are only tested. The rest of this section is more exact.

The proofs are about one run, and about calls that return. They don't cover a crash or the disk. Those
about a page's rows assume that it reads back as it was written, and that an earlier run left it in order.

Two gaps apply to every rule below:
- **That a whole load or search is right is only tested.** The proofs about rows stop at the page. They
  don't cover finding the right page, giving it a new change, keeping both halves after a split, keeping
  the three indexes in step, or picking out a search's rows and printing them as listings.
- **Reading a command or a feed is only tested.** That includes names, prices and options such as
  `--seller`, `--max-removed` and `--share`. The rules hold for the values that were read.

**Pages**
- A change to a sorted page adds or removes exactly its row, and the rows stay in order. An insert of a
  row that's there, or a removal of one that isn't, is refused and changes nothing.
- Splitting a sorted page keeps every row, in order, on the correct side of the new boundary.
- Merging into a sorted page applies each waiting change once, oldest first.
- The bytes that a page is saved as decode to the same page.

**Deferring**
- A page in the cache has nothing waiting. If it has changed, it's written before it leaves the cache, or
  given up if it's empty.
- The changes that wait for a page fit in the room that the free-space map gives it, so a merge never
  finds its page full. The map is proved right for the pages that this run wrote, and is checked against
  the others each time they're read. That a change is deferred whenever it could be is only tested.

**Searching and draining**
- Reading a page into the cache merges all that's waiting for it. After that, no search, drain or commit
  adds a row to it or loses one.
- The snapshot that a search uses when there's no room writes to no file. It merges a page's waiting
  changes in memory once, oldest first. Noticing that there's no room, and going on from the right
  listing, are only tested.
- The range of rows that a search asks for is exactly the listings that match.
- A drain only ever reads the page with the largest backlog. How many it reads is only tested.

**Sellers' feeds**
- `load --seller` and `replace` never insert or remove another seller's listing, in any index. They change
  an id only if looking it up showed it to be free or the seller's own. That the lookup finds a listing
  that's there, and that a valid feed is accepted, are only tested.
- After the feed's rows, `replace` deletes each of the seller's old ids that it hasn't seen in a row, and
  no other. Those are at most `--max-removed`, or else half of the old ids, rounded up. That it collects
  every old id, and notes the id of every row, is only tested.
- `replace` commits only after its last row and its last removal, and reports only after that.

**Sharing**
- A shell that has let go of the store runs no command and drains nothing, and it opens the files again
  only after it gets the lock. So a shell's command that's refused as in use changes no file. That other
  runs wait for the lock before they write is only tested.
- A quiet `shell --share` keeps no other run waiting, but **that's only tested.** What's proved is that it
  lets go before the one place where it's meant to wait with no time limit, and that no other shell does.
- A shell that takes the store back keeps its cache and its list of waiting changes only if `head` is
  unchanged. That the same `head` means the same catalog rests on a checksum, and is only tested. So is
  that a quiet spell doesn't empty the cache.
- A shell takes the store back only after it has the lock and has then passed two checks: that the store's
  path leads to its folder, and that no file has a second hard link. Any other run passes the second before
  it opens the store's files. That those checks give the right answers is only tested.

**Committing**
- After a commit, every merged page has been written, and the journal agrees with memory on each page's
  place, room and waiting changes, and on the totals in `stats`. So it never keeps a change that's been
  merged, or drops one that hasn't. If reading the journal back succeeds, it gives that same state. That
  it does succeed is only tested.
- No page is written over a copy that the last commit needs, or over another page's latest copy.
- A new journal record is never written over a committed one, and the new `head` has the size and checksum
  of just the committed records. Saving and reading `head`, using the journal file that it names, noticing
  an older `head`, and clearing up an unfinished commit are only tested.
- A commit's steps keep their order: any page writes, a sync, the journal's record, a sync, `head`,
  and only then the freeing of old slots. That this survives a kill or a power cut is only tested.
- A feed is committed only after its last applied row, and is reported as loaded only after that.
  Noticing that it's cut short, or that it changed meanwhile, is only tested.
- A run opens the store's folder once, and writes files only through that open folder. That the lock
  it holds is that folder's, and keeps other runs out, is only tested.

## What's tested, or checked as it runs
`stet test --thorough --scripts` runs the tests.

- Searches agree with a plain model through random changes, drains, commits and restarts.
- Sellers' feeds agree with a plain model in what they refuse, what they report and what every search
  then shows. `load --seller` gives the counts of a plain `load`.
- A kill, a power cut or a disk fault at each file operation of a load, a drain, a search or a shell's
  idle merge loses no committed change, repeats none and revives no listing. An idle drain of several
  batches gets a sample of those faults. test/large.py also kills the built program.
- Those faults, or a lack of room, at each file operation of a `replace` leave the whole old catalog or
  the whole new one. test/large_seller.py replaces a million listings, and kills that too.
- A commit that's cut at any byte, or by a power cut, leaves a journal that opens, even if its rows
  imitate the store's own seals and records.
- An idle merge that finds the disk full at any file operation, and then has any later file call fail,
  loses and repeats no change. Only that second fault may end the shell.
- If the room runs out at any file operation of a search, it and the searches after it print their whole
  answers, and each change is merged once when there's room. A shell agrees with a plain model as the
  room comes and goes. That a search's memory doesn't grow with its answer was only measured: a million
  listings took 38 MB with no room, and a thousand took 36 MB.
- A shell starts draining after 200 ms without input, and finishes in one quiet spell. A command that
  arrives meanwhile waits for one batch of 64 pages.
- A feed gives the same rows however its columns are ordered, quoted or padded, and whatever capitals or
  no-break spaces its header has. One that's rewritten at any file operation of its load is refused, or
  else one whole version is loaded. One that's cut at any byte is refused, unless that's just after a
  row's line break.
- Two runs at once act as if one came after the other.
- A shared shell prints what another shell does, counts included. Two of them and other runs, taking
  turns, agree with a plain model. One goes on correctly after another run is killed or finds the disk
  full at any file operation of a `replace`, and a fault as it takes the store back loses no change.
- A shared shell stops, and changes no file, if its folder has been moved, swapped or removed. No command
  on a copy changes the original, whichever of its files are hard or symbolic links.
- The reads avoided match a real run with no buffer, as long as no page has been emptied.
- The head, the journal and each page have checksums, which are checked whenever they're read. A store
  with a changed byte, or with one file that's cut short, missing or an older copy, is reported as
  damaged, or else answers correctly. [Limits](#limits) says when an older `head` may still pass.
- A change that inserts a row that's there, or removes one that isn't, stops the program.
