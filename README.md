# vitrine

A catalog store for a marketplace's listings, indexed by id, price and seller. A change to an index
page that isn't in memory waits in a durable buffer, if a free-space map of one byte a page says that
it will fit. Reading the page merges what's waiting, and idle time drains the largest backlogs.

## Running it
Build it with `stet build -o tmp/vitrine`, and put that on your PATH.

```console
$ cat > feed.csv <<END
action,listing,seller,price
set,MLB1,Loja da Ana,19.90
set,MLB2,Casa São João,"249,00"
set,MLB3,Loja da Ana,5
delete,MLB3,,
END
$ vitrine store init
$ vitrine store load feed.csv
feed.csv: loaded 4 rows, 4 changed; deferred 8, merged 0, page reads 1, reads avoided 2
$ vitrine store price 10 300
listing,seller,price
MLB1,Loja da Ana,19.90
MLB2,Casa São João,249.00
deferred 0, merged 4, page reads 1, reads avoided 0
$ vitrine store drain
merged 4 changes into 1 page, 0 still waiting
$ echo "seller 'Loja da Ana'" | vitrine store shell
listing,seller,price
MLB1,Loja da Ana,19.90
deferred 0, merged 0, page reads 1, reads avoided 0
```

| Command | What it does |
|-|-|
| `init` | Makes an empty store, unless there's one already |
| `load FEED...` | Loads each feed, whole or not at all |
| `price LOW [HIGH]`, `seller NAME`, `listing ID` | Prints the matches as CSV, and its counts on standard error |
| `drain [PAGES]` | Merges every backlog, or just the largest few |
| `stats` | Shows what's waiting, and the reads avoided over the store's life |
| `shell [--feeds DIR]` | Runs those commands, apart from `init`, from standard input, and drains while it's quiet |

A feed is UTF-8 CSV with the four columns above, separated by commas or semicolons. `--cache-pages`
(1,024 pages of 4 KB) and `--max-waiting` (100,000 changes) size the cache and the buffer. The exit
code is 1 for a refused feed or shell command, 2 for a wrong command line, 3 for a store that's
missing, in use or on a failing disk, and 4 for a damaged one.

Loading a million listings at random prices takes 78,771 page reads and about 5 s. With
`--max-waiting 0`, which defers nothing, it takes 1,607,005 reads and about 12 s. Five million take
under a minute, 100 MB of memory and 1.7 GB of disk.

## How it works
- `pages` holds every index's pages (src/page_file.stet). A changed page goes to a free slot, and
  never over its committed copy.
- `journal.a` or `journal.b` holds where each page is, the free-space map and the waiting changes
  (src/directory.stet). All of that is read into memory when the store is opened. One entry both
  moves a merged page and ends its backlog, so a kill leaves both or neither.
- `head` says how much of the journal is committed (src/journal.stet). Replacing it is the commit.
- src/engine.stet decides when to defer, merge and drain. It also follows which pages an engine with
  no buffer would have cached, to count the reads avoided.

## What's proved
- The changes that a backlog accepts all fit in their page, if the page has the room that the map
  gave it, and a page's entry in the map never overstates its room. That the entry is kept with the
  right page is only tested, and each merge checks that its changes did fit.
- The backlog that the buffer names as its largest has at least as many changes as any other. That
  draining takes that one is only tested.
- A page is never written to a slot that's marked as committed or in use. Marking the right slots is
  only tested.
- A commit's steps keep their order: any page writes, a sync, the journal's record, a sync, the head,
  and only then the freeing of old slots. That it writes and syncs the right things is only tested.
- A feed is committed only after its last applied row, and is reported as loaded only after that.

## What's tested, or checked as it runs
- Searches agree with a plain model through random changes, drains, commits and restarts.
- A kill, a power cut or a disk fault at each file operation of a load, a drain or a search loses no
  committed change, repeats none and revives no listing. test/large.py also kills the built program.
- Two runs at once act as if one came after the other.
- The reads avoided match a real run with no buffer. They can differ once a page has been emptied,
  since the two runs give it up at different times.
- The head, the journal and each page have checksums, which are checked whenever they're read. A
  change that inserts a row that's there, or removes one that isn't, stops the program.
