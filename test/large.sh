#!/bin/sh
# Packs about 40 MB of articles with the built program, $PROGRAM. It starts in an empty folder.
set -eu

sh "$(dirname "$0")/../demo/make-articles.sh" in 10000
"$PROGRAM" pack in all > report
"$PROGRAM" check all
"$PROGRAM" unpack all out
diff -r in out

reported() { awk -v row="  $1" 'index($0, row) == 1 { gsub(",", ""); print $NF }' report; }

# The report is of the real file, moves help, and grouping saves at least a third.
size=$(wc -c < all)
[ "$size" -eq "$(reported 'after moves')" ]
[ "$size" -lt "$(reported 'by fingerprints')" ]
[ $((3 * size)) -lt $((2 * $(reported alphabetical))) ]

# No more size is traded for speed: it's within 0.1% of what the second version made.
[ "$size" -le $((7695843 + 7695)) ]

# Exactly the articles that are over the limit span blocks.
"$PROGRAM" list all > listing
awk -F '\t' '($1 > 65536) != ($2 ~ /,/) { wrong = 1 } END { exit wrong || NR != 10000 }' listing

# However its threads are scheduled, it writes the same archive.
for cores in 1 3; do
  STET_CORES=$cores "$PROGRAM" pack in again > /dev/null
  cmp all again
done

# If an article is replaced over and over meanwhile, pack names it and keeps the old archive.
(for version in $(seq 20000); do
  [ ! -e stop ] || break
  seq "$version" > draft && mv draft in/article-1.txt
done) &
until [ "$(head -n 1 in/article-1.txt)" = 1 ]; do :; done

# A busy machine can stall the writer for a whole run, which then has to store one version whole.
for attempt in $(seq 20); do
  cp all again
  status=0
  "$PROGRAM" pack in again > /dev/null 2> said || status=$?
  if grep -q article-1.txt said; then break; fi
  if [ "$status" = 0 ]; then
    "$PROGRAM" show again article-1.txt > shown
    seq "$(tail -n 1 shown)" | cmp - shown
  else
    [ "$(cat said)" = 'together: "in" changed while it was being packed' ]
  fi
done
touch stop
wait
[ "$status" = 2 ]
[ "$(cat said)" = 'together: "in/article-1.txt" changed while it was being packed' ]
cmp all again
