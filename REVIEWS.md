# Reviews

## 2027-01-07, at b975fb3
One bug, a small one. Nothing that I tried lost a committed change, repeated one or panicked.

### Bug: the command line can't find a name with a character from U+10FE80 to U+10FEFF
These are private-use characters, so few names will have one.

```sh
vitrine s init
printf 'listing,price\nP1,5\n' > p.csv
name=$(printf 'Loja\364\217\272\200')      # Loja and U+10FE80, which is valid UTF-8
vitrine s replace "$name" p.csv            # loaded 1 row, 1 changed, 0 removed
vitrine s seller "$name"
```

- **The right answer** is P1 at 5.00. The name was accepted, names match byte for byte, and a search shows
  every committed change (NOTES.md, rules 2 and 8).
- **The program** prints only the header, and exits with 0. `listing ID` misses such an id in the same way.
  `echo "seller $name" | vitrine s shell` does find P1.

### For the owner to decide
README.md or NOTES.md allows each of these, but they could hurt. I saw each one happen. The worst is first.

1. **A restore beside a quiet `shell --share` sends its later loads to the old folder.** While it has let go,
   run `mv s s.old; cp -a backup s`. Its next `load` says `loaded`, and the shell exits with 0, but the
   listings are in `s.old` and no search of `s` has them. NOTES.md allows a restore "while no run has it",
   and a shell that's open all day is easy to forget. After `rm -rf s; cp -a backup s` it exits with 3.
   Should it refuse a command once its path leads to another folder?
2. **A capital letter in an optional column's name changes what a feed does, with no warning.** `replace Ana`
   with the header `Action,listing,price` takes `delete,A1,1` as a `set`, so A1 stays on sale. With
   `listing,Seller,price`, the row `B9,Bia,4` makes B9 Ana's, where `seller` would have had it refused.
   Should a header that differs from a known column only by case be refused?
3. **A feed that's cut just after a line break removes listings,** up to half of a shop. Half is rounded up, so
   a feed of just a header empties a shop of one listing, though README.md says a cut feed can't wipe one out.
4. **Putting back an older `head` with its journals silently undoes later loads.** Searches then exit with 0
   and show the older catalog.
5. **A feed's line is read into memory whole, however far it is over the limit of 1 MiB.** A file of 1 GB
   with no line break took 980 MB before it was refused. So one seller's bad upload could use up the memory.
6. **A feed from a pipe that stalls keeps the store,** with no time limit. One that paused for 400 s was still
   loaded, and other runs are refused as in use during such a pause.
7. **A shell that has let go doesn't drain what scheduled loads defer,** until its own next command.
8. **README.md's figures for a load are for ids that come in order.** A million listings took 78,624 page
   reads and 7 s that way, and 835,894 reads and 12 s with the same rows in random order.

### What I tried
- About 12,000 random commands against a plain model, spread over two shared shells and separate runs. They had
  caches from 1 page up, long names, commands that arrived in two parts about 200 ms apart, and about 1,800
  loads or replaces that were sent a kill or given a file-size limit.
- Shared shells on a terminal, a socket, a named pipe and a non-blocking pipe, with a slow reader, after 700 s
  of quiet, and with room that came and went in a store of a million listings. Six writers at once.
- Feeds with stray quotes, bare CRs, byte-order marks, repeated or a million columns, the highest price, and rows
  at and over 1 MiB. Names that begin with each printable ASCII character, and with a sample of others.
- 400 stores with one file changed, cut, missing, older or linked. Stores and feeds reached through links, closed
  and full outputs, and a search piped into `replace`.
- 1.6 million listings with names of 255 bytes, all deleted in one feed, which left a journal of 2.3 GB.
- I didn't try a power cut or a disk that's really full.

### What README.md called proved
In a scratch copy, each of these slips left the changed function's claims proved: a shared shell that waits for
input without letting go, a shell that gives `replace` a limit of 1,000, a split whose upper half is thrown away,
a search that reads on to the end of a page, and an `init` that writes before it has the lock. I didn't run the
tests on them. README.md also said that no page is written over its own latest copy. One that isn't committed yet
is, which does no harm.

## 2027-01-07, a second review, at 6b0d7cf
Three bugs, worst first. The code is as it was in the review above, so that one's bug and gaps still stand.

### Bug 1: a seller's feed that runs out of room, or is killed, can leave the whole store "damaged"
The feed has to be made for it, or be very unlucky. But a seller chooses their own ids, and needs to know
nothing about the store.

```sh
vitrine s init
printf 'action,listing,seller,price\nset,B1,Bia,7\n' > b.csv
vitrine s load b.csv
id=$(printf 'MLB0000000135OH49%.0s' $(seq 14))       # OH49 is the CRC-32C of MLB0000000135
(echo action,listing,price; seq -f "set,$id%02g,5" 0 13) > a.csv
prlimit --fsize=6144 vitrine s load --seller Ana a.csv      # no room, so it exits with 3
vitrine s seller Bia
```

- **The right answer** is B1 at 7.00. Nothing of Ana's feed was committed, and running out of room never loses
  a change (NOTES.md, rules 2 to 4).
- **The program** says `the store is damaged: the head isn't what was written`, and exits with 4, although
  there's room again. 19 of the 347 file-size limits that I tried did this, and the rest gave the right answer.
- **A price can do it too.** After b.csv, load the one row `set,A1,19723087.55` for Ana, and kill that run or
  fill its disk as it replaces `head`, as with `strace -f -e inject=renameat:error=ENOSPC`. Then `seller`,
  `load`, `drain`, `stats` and `init` all exit with 4. With a price of 5 the store is fine. That price was
  worked out for this store's counts.
- An operator would restore a backup, and lose the loads since. The listings are still there: in the first
  case, `truncate -s -1 s/journal.a` brought them back.

### Bug 2: with `--seller` given twice, one seller's feed is loaded as the other's
```sh
vitrine s init
printf 'action,listing,price\nset,B1,7\n' > old.csv
vitrine s load --seller Bia old.csv
printf 'action,listing,price\nset,A1,5\ndelete,B1,\n' > ana.csv
printf 'action,listing,price\nset,B2,8\n' > bia.csv
vitrine s load --seller Ana ana.csv --seller Bia bia.csv
```

- **The right answer** is a refusal that changes nothing, either as a wrong command line or because B1 isn't
  Ana's. A seller's feed never removes another seller's listing (NOTES.md, rule 7). A shell refuses this line.
- **The program** ignores `--seller Ana`, reports both feeds as loaded and exits with 0. Bia's B1 is gone, and
  Ana's A1 is on sale as Bia's. `replace --max-removed 0 --max-removed 9` also takes the last one silently.

### Bug 3, a small one: a shell refuses `load ./b.csv`
Run `echo 'load ./b.csv' | vitrine s shell`, with b.csv in the working folder.

- **The right answer** is to load it. A shell takes a feed that's inside the working folder (NOTES.md), and
  `./b.csv` is the name that it prints itself after `load b.csv`.
- **The program** says `a feed must be inside the folder of feeds`, and exits with 1.

### For the owner to decide
I saw each of these happen. The worst is first.

1. **Searching a backup that was made with hard links damages the live store.** With changes waiting, run
   `cp -al s backup; vitrine backup seller Bia`. A search of `s` then exits with 4. A load into `s` ruins the
   backup in the same way. NOTES.md rules out only symbolic links. Should it rule out these too, or a run
   refuse them?
2. **Two stray quotes in a column that's ignored can swallow rows.** With the header `listing,price,title`,
   the rows `A1,5,"TV 42`, `A2,6,x` and `A3,7,TV 55"` are one row of valid CSV. So `replace` removed A2 and A3,
   and exited with 0.
3. **A no-break space (U+00A0) around a cell is kept,** and text pasted from a page often has one. After `A1`
   in a `delete` row, it leaves A1 on sale. After `Ana` in a plain `load`, it moves the listing to a seller who
   only looks like Ana. After `action` in a header, it makes `replace` take a `delete` row as a `set`.
4. **An unquoted comma in a price loses the cents if the row is also a cell short.** Under the header
   `listing,price,` the row `A,19,90` sets 19.00.
5. **A shell loses its warm cache on any refused feed,** even a mistyped file name. A search that had taken
   0 page reads took 16 again. README.md and NOTES.md name only another run's save as a cause.

### What I tried
- Content that resembles the store's own records, in ids and in prices.
- About 950 faults in the built program's system calls, during a search, a `replace`, a drain and a shared shell:
  no space, a quota, an I/O error, an interruption or a kill. With ordinary feeds, none lost or repeated a change.
  Five other signals during a load, a search and a shell, in a store of a million listings.
- 12,000 random commands against a plain model and a store with no buffer. Half of the stores were begun by one
  of three older builds. In the 60 stores that only grew, the reads avoided were exact for each load and search.
- A shared shell through 130,000 commands, whose memory and open files didn't grow. A folder of feeds that was
  replaced, relinked or made late, and a store inside a store.
- Options that were repeated, empty, huge or out of place, and about 45 odd feeds.
- A million changes to one listing, a million listings at one price, 1.7 million changes waiting, 5,000 feeds in
  one load, and rows of a million lines. None took over 8 s.
- I didn't try a power cut or a disk that's really full. As the issue asked, I didn't check README.md's
  "What's proved" again.
