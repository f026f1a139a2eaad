# Notes

## Rules that must always hold
1. A change is deferred only when it can't force its page to split.
2. A search shows every committed change, whether it's merged or waiting, even when there's no room to save.
3. A kill during a merge never applies a change twice or revives a deleted listing. Running out of room
   never does either, and never loses a change.
4. A feed takes effect whole or not at all, whatever it holds. A `load` or a `replace` that's killed or out
   of room leaves a store that opens, with the whole old catalog or the whole new one. A feed that stops
   partway through a line changes nothing, and one that was reported as loaded survives a power cut.
5. Draining takes the largest backlog first, and changes no search's answer.
6. A damaged file is reported, and never shown as listings or taken for an older catalog. README.md's
   limits say when an older copy can't be told from the latest.
7. A seller's feed never adds, changes, takes or removes another seller's listing.
8. After `replace`, every search shows for that seller exactly the listings that the feed leaves set.
9. A quiet `shell --share` that has finished draining keeps no other run waiting.
10. A command that's refused because the store is in use changes nothing.
11. A shared shell runs no command on a folder that had lost the store's name when it took the store back.
12. Using a copy of a store never damages the original.

## Other rules
These are the ones that neither SPEC.md nor README.md gives.

### Feeds
- A `set` row is refused if its id or seller has a control character from U+0080 to U+009F. A search or a
  `delete` row may have one, since a listing may already be stored with it.
- Each cell of `action` is `set` or `delete`, in small letters.
- A header that names a column twice, as `price,Price` does, is refused.
- A seller's feed is refused at its first row that isn't theirs to make. A cell that no feed could have,
  such as a bad price, is reported before anything else in its row.
- The refusal of a `replace` that would remove too many has plain digits, and says `listings` even of one.
- Every row counts, even if a later one undoes it. So a catalog that changes a listing twice makes both
  changes each time it's sent.

### Commands
- The NAME of `load --seller` and `replace` is UTF-8 that a `set` row could store, with no spaces around
  it. Any other is a wrong command line, or in a shell a refused command.
- An option that's given twice, even with the same value, is a wrong command line, or in a shell a
  refused command.
- In a shell, a command's options come first, and `--max-removed` is never a seller's name in a `replace`.

### Counts
- The counts are of index changes, and a new price is a removal and an insert in each index.
- A row that changes a listing reads its page in the index by id, to find the old price and seller.
  It's the indexes by price and seller whose reads are avoided.
- When a deferred change leaves the buffer over `--max-waiting`, the largest backlogs are merged at once.
- A search that had no room to save counts only its page reads, and may have read some pages twice.

### No room
- A search that has nothing to save writes nothing, so it doesn't warn of a full disk. That's usual for
  `listing`.
- `stats` works with no room. A shell exits with 3 if its `load`, `replace` or `drain` has none.
- Idle draining that finds no room prints nothing. A blank line isn't a command, so it doesn't restart it.

### Sharing
- A shared shell takes the store back for any command, even a mistyped one.
- It looks the store's path up only once it has the lock. So if the old folder is still in use after
  `--wait`, the command is refused as in use, even if that folder has been moved.
- A run that has the store, or is waiting to get it for the first time, stays with the folder that it
  opened, even if that's moved or another store takes its name.
- Only the store's own files are checked for hard links, and not others in its folder.
