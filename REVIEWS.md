# Reviews

## 2027-01-07, at b975fb3
One bug, a small one. Nothing that I tried lost a committed change, repeated one or panicked.

### Bug: the command line can't find a name with a character from U+10FE80 to U+10FEFF
These are private-use characters, so few names will have one.

```sh
vitrine s init
printf 'listing,price\nP1,5\n' > p.csv
name=$(printf 'Loja\364\217\272\200')      # Loja and U+10FE80, which is valid UTF-8
vitrine s replace "$name" p.csv            # loaded 1 row, 1 changed, 0 removed
vitrine s seller "$name"
```

- **The right answer** is P1 at 5.00. The name was accepted, names match byte for byte, and a search shows
  every committed change (NOTES.md, rules 2 and 8).
- **The program** prints only the header, and exits with 0. `listing ID` misses such an id in the same way.
  `echo "seller $name" | vitrine s shell` does find P1.

### For the owner to decide
README.md or NOTES.md allows each of these, but they could hurt. I saw each one happen. The worst is first.

1. **A restore beside a quiet `shell --share` sends its later loads to the old folder.** While it has let go,
   run `mv s s.old; cp -a backup s`. Its next `load` says `loaded`, and the shell exits with 0, but the
   listings are in `s.old` and no search of `s` has them. NOTES.md allows a restore "while no run has it",
   and a shell that's open all day is easy to forget. After `rm -rf s; cp -a backup s` it exits with 3.
   Should it refuse a command once its path leads to another folder?
2. **A capital letter in an optional column's name changes what a feed does, with no warning.** `replace Ana`
   with the header `Action,listing,price` takes `delete,A1,1` as a `set`, so A1 stays on sale. With
   `listing,Seller,price`, the row `B9,Bia,4` makes B9 Ana's, where `seller` would have had it refused.
   Should a header that differs from a known column only by case be refused?
3. **A feed that's cut just after a line break removes listings,** up to half of a shop. Half is rounded up, so
   a feed of just a header empties a shop of one listing, though README.md says a cut feed can't wipe one out.
4. **Putting back an older `head` with its journals silently undoes later loads.** Searches then exit with 0
   and show the older catalog.
5. **A feed's line is read into memory whole, however far it is over the limit of 1 MiB.** A file of 1 GB
   with no line break took 980 MB before it was refused. So one seller's bad upload could use up the memory.
6. **A feed from a pipe that stalls keeps the store,** with no time limit. One that paused for 400 s was still
   loaded, and other runs are refused as in use during such a pause.
7. **A shell that has let go doesn't drain what scheduled loads defer,** until its own next command.
8. **README.md's figures for a load are for ids that come in order.** A million listings took 78,624 page
   reads and 7 s that way, and 835,894 reads and 12 s with the same rows in random order.

### What I tried
- About 12,000 random commands against a plain model, spread over two shared shells and separate runs. They had
  caches from 1 page up, long names, commands that arrived in two parts about 200 ms apart, and about 1,800
  loads or replaces that were sent a kill or given a file-size limit.
- Shared shells on a terminal, a socket, a named pipe and a non-blocking pipe, with a slow reader, after 700 s
  of quiet, and with room that came and went in a store of a million listings. Six writers at once.
- Feeds with stray quotes, bare CRs, byte-order marks, repeated or a million columns, the highest price, and rows
  at and over 1 MiB. Names that begin with each printable ASCII character, and with a sample of others.
- 400 stores with one file changed, cut, missing, older or linked. Stores and feeds reached through links, closed
  and full outputs, and a search piped into `replace`.
- 1.6 million listings with names of 255 bytes, all deleted in one feed, which left a journal of 2.3 GB.
- I didn't try a power cut or a disk that's really full.

### What README.md called proved
In a scratch copy, each of these slips left the changed function's claims proved: a shared shell that waits for
input without letting go, a shell that gives `replace` a limit of 1,000, a split whose upper half is thrown away,
a search that reads on to the end of a page, and an `init` that writes before it has the lock. I didn't run the
tests on them. README.md also said that no page is written over its own latest copy. One that isn't committed yet
is, which does no harm.
