#!/bin/sh
# Loads a feed into the built program, $PROGRAM, and searches it. It runs in an empty folder.
set -eu

printf 'action;listing;seller;price\nset;MLB1;São João;19,90\nset;MLB2;Ana;5\n' > feed.csv
"$PROGRAM" store init
"$PROGRAM" store load feed.csv

printf 'listing,seller,price\nMLB1,São João,19.90\n' > expected
"$PROGRAM" store price 10 20 | diff expected -
"$PROGRAM" store seller 'São João' | diff expected -

# A named pipe changes all the while it's read, and isn't refused for that.
mkfifo pipe
{ echo 'action,listing,seller,price'; sleep 0.3; echo 'set,MLB3,Bia,7'; } > pipe &
"$PROGRAM" store load pipe
printf 'listing,seller,price\nMLB3,Bia,7.00\n' > expected
"$PROGRAM" store seller Bia | diff expected -

# A pipe whose writer stops partway through a line is refused, and changes nothing.
printf 'action,listing,seller,price\nset,MLB4,Bia,1\nset,MLB3,Bia,9' > pipe &
status=0
"$PROGRAM" store load pipe 2> error || status=$?
test "$status" = 1
echo 'vitrine: pipe: line 3: the last line has no line break, so the feed may be cut short' | diff - error
"$PROGRAM" store seller Bia | diff expected -

# A seller's catalog may come from a pipe too.
printf 'listing,price\nMLB6,8\n' > pipe &
test "$("$PROGRAM" store replace Bia pipe)" = 'pipe: loaded 1 row, 1 changed, 1 removed'
printf 'listing,seller,price\nMLB6,Bia,8.00\n' > expected
"$PROGRAM" store seller Bia | diff expected -

# A seller's name that isn't UTF-8 is a wrong command line.
printf 'action,listing,price\nset,MLB5,1\n' > feed.csv
status=0
"$PROGRAM" store load --seller "$(printf 'Jo\343o')" feed.csv || status=$?
test "$status" = 2

# A file-size limit cuts a commit just after an id's checksum: OH49 is the CRC-32C of MLB0000000135.
printf 'action,listing,seller,price\nset,B1,Bia,7\n' > feed.csv
"$PROGRAM" s init
"$PROGRAM" s load feed.csv
id=$(printf 'MLB0000000135OH49%.0s' $(seq 14))
(echo action,listing,price; seq -f "set,$id%02g,5" 0 13) > feed.csv
status=0
prlimit --fsize=6144 "$PROGRAM" s load --seller Ana feed.csv || status=$?
test "$status" = 3
printf 'listing,seller,price\nB1,Bia,7.00\n' > expected
"$PROGRAM" s price 0 100 | diff expected -
