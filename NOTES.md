# Notes

## Open questions
- Should a header's other Unicode spaces, such as the narrow no-break space U+202F, be dropped too? Only
  ASCII spaces and U+00A0 are, so `action` with any other beside it is a column that's ignored.

## Rules that must always hold
1. A change is deferred only when it can't force its page to split.
2. A search shows every committed change, whether it's merged or waiting, even when there's no room to save.
3. A kill during a merge never applies a change twice or revives a deleted listing. Running out of room
   never does either, and never loses a change.
4. A feed is loaded whole or not at all, and one that was reported as loaded survives a power cut.
   One that stops partway through a line changes nothing.
5. Draining takes the largest backlog first, and changes no search's answer.
6. A damaged file is reported, and never shown as listings or taken for an older catalog. README.md
   says when an older copy can't be told from the latest.
7. A seller's feed never adds, changes, takes or removes another seller's listing.
8. After `replace`, every search shows for that seller exactly the listings that the feed leaves set.
9. A `replace` that's killed or out of room leaves the whole old catalog or the whole new one.
10. A quiet `shell --share` that has finished draining keeps no other run waiting.
11. A command that's refused because the store is in use changes nothing.
12. Whatever a feed holds, a load that's killed or out of room leaves a store that opens, with the whole
    old catalog or the whole new one.
13. A shared shell runs no command on a folder that had lost the store's name when it took the store back.
14. Using a copy of a store never damages the original.

## Other rules
- An id or a seller's name is 1 to 255 bytes with no ASCII control characters, so that a page holds
  several rows. Names match byte for byte. Spaces around a feed's cells are dropped.
- A `set` row is also refused if its id or seller has a control character from U+0080 to U+009F. A listing
  that's already stored with one is still found, and can be deleted.
- A name is printed as it came, even one such as `=1+1` that a spreadsheet would run as a formula.
- A price is 0 or more, with a point or a comma and at most two decimals. `1.500` is refused, since it
  may mean either 1.50 or 1500.
- A feed names each of the four columns once, so `price,Price` is refused, and its other columns are
  ignored. A seller's feed may leave out `seller`, and that of a `replace` may leave out `action` too. If
  `action` is there, each cell of it is `set` or `delete`, in small letters. A row is at most 1 MiB, not
  counting the line break that ends it.
- A listing's id is unique across the marketplace, and a plain `load` is trusted with every seller's
  listings. So a row that names another seller moves the listing to that seller.
- A seller's feed is refused at its first row that sets a listing for another seller, or that sets or
  deletes one that's now someone else's. A cell that no feed could have, such as a bad price or a
  seller's name that's too long, is reported before either.
- The NAME of `load --seller` and `replace` is UTF-8 that a `set` row could store, with no spaces around
  it. Any other is a wrong command line, or in a shell a refused command.
- An option that's given twice, even with the same value, is a wrong command line, or in a shell a
  refused command.
- `replace` removes the seller's listings that no row names, up to half of those that the seller had,
  rounded up, or `--max-removed`. Those that `delete` rows remove don't count toward that limit. Its
  refusal has plain digits, and says `listings` even of one.
- A saved answer of `seller NAME` is refused by `replace` if it has an id with a control character.
- A feed's rows apply in order. Deleting a listing that isn't there changes nothing, so it's safe to
  load a feed again. Do that after exit code 3 or 101, when it may or may not have been committed.
- A catalog that changes one listing twice, as `set A 10` and then `set A 20` do, makes those changes
  each time it's sent, and may defer them. One that names each listing once defers nothing the second time.
- A feed whose size or time changes while it's read is refused.
- `load` stops at the first feed that it refuses, and keeps the ones before it. A shell goes on.
- A range of prices includes both ends, and is listed by price and then id. A seller's listings are
  listed by id.
- A row that changes a listing reads its page in the index by id, to find the old price and seller.
  It's the indexes by price and seller whose reads are avoided.
- The reads avoided are the reads that the same work would have taken with no buffer, less those that it
  did take. A merge costs a read, so draining gives some of the saving back. Once pages have been emptied
  the count is an estimate: it was 16% too high for a million listings loaded after as many were deleted.
- The counts are of index changes, and a new price is a removal and an insert in each index.
- When a deferred change leaves the buffer over `--max-waiting`, the largest backlogs are merged at once.
- A search that has nothing to save writes nothing, so it doesn't warn of a full disk. That's usual for
  `listing`.
- A search that had no room to save counts only its page reads, and may have read some pages twice.
- If the sync of the store's folder fails just once, the cause isn't known, so a search exits with 3 even
  if it was a lack of room.
- `stats` works with no room. A shell exits with 3 if its `load`, `replace` or `drain` has none.
- A search that meets a damaged page may already have printed the listings before it. It exits with 4.
- A damaged page isn't repaired. If changes wait for it, `drain` and an idle shell exit with 4 when they
  reach it. The store then has to be restored, or loaded afresh.
- One run has the store at a time, and a shell without `--share` has it until it ends. Others wait for
  `--wait`, 30 s. So a search can't be piped into a load of the same store: save its output first.
- `shell --share` lets go of the store once its input has been quiet for 200 ms and its draining has
  finished or found no room. It takes the store again for its next command, even a mistyped one, and
  refuses that command if the store is still in use after `--wait`.
- A shell that's still printing an answer isn't quiet, so one whose output nobody reads keeps the store.
- A shell that has let go drains nothing. What other runs defer meanwhile waits until one of its
  commands gets the store.
- `shell --share` keeps its cache unless another run has saved something meanwhile, as a load, a drain
  or a search that merges does. It then starts with an empty one.
- A run that has the store, or is waiting to get it for the first time, stays with the folder that it
  opened, even if that's moved or another store takes its name. The files in that folder can't be symbolic
  links. Back up or restore the whole folder, and only while no run has it.
- Hard links are looked for when a run gets the store, and when a shared shell takes it back. One that's
  made while a run has the store doesn't stop that run, whose writes then spoil the copy. Only `head`,
  `journal.a`, `journal.b` and `pages` count, and not other files in the folder.
- A `shell --share` looks the store's path up once it has the lock back. So if the old folder is still in
  use after `--wait`, the command is refused as in use, even if that folder has been moved.
- Idle time is when a `shell` is open and no input is arriving. Without a shell, `drain` does the same
  work when the operator asks.
- A shell starts draining after 200 ms without input, and looks for input after every 64 pages. Its
  `load` and `replace` take one feed, inside `--feeds` or else the working folder. Their options come
  first, so `replace --max-removed 3` is a wrong command, and not one for a seller of that name.
- Idle draining that finds no room prints nothing. A blank line isn't a command, so it doesn't restart it.
- An empty page is given up, but sparse pages aren't joined. Freed slots are reused, and a large commit
  can leave the page file twice the size of its pages.
