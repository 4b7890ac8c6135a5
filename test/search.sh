#!/bin/sh
# Searches real archives with the built program, $PROGRAM. It starts in an empty folder.
set -eu

# The counts are those of grep, and the output doesn't depend on the blocks or the cores.
sh "$(dirname "$0")/../demo/make-articles.sh" in 3000
"$PROGRAM" pack in all > /dev/null
"$PROGRAM" search all 'BA*' 'the k*' -n 0 > expected
(cd in && grep -lw 'The k[a-z]*' $(grep -lw 'ba[a-z]*' *) > ../matching)
(cd in && grep -owE 'ba[a-z]*|The k[a-z]*' $(cat ../matching)) | cut -d : -f 1 | uniq -c |
  awk '{ print $1 "\t" $2 }' | LC_ALL=C sort -k 1,1nr -k 2 > counted
[ "$(wc -l < counted)" -gt 1000 ]
cut -f 1,2 expected | cmp - counted

for options in '-b 100' '-b 4K -e 0' '-b 16M'; do
  "$PROGRAM" pack in other $options > /dev/null
  for cores in 1 3; do
    STET_CORES=$cores "$PROGRAM" search other 'BA*' 'the k*' -n 0 | cmp - expected
  done
done

# Damage is reported even to someone who reads only the first line.
printf 'spoilt' | dd of=all bs=1 seek=100 conv=notrunc 2> /dev/null
"$PROGRAM" search all the -n 0 2> errors | head -n 1 > /dev/null
grep -q damaged errors

# A word may be 100 MB long, and a match may span a gigabyte with no space in it, which is a hole.
mkdir long
{ printf 'first '; head -c 100000000 /dev/zero | tr '\0' a; printf ' middle'; } > long/text
truncate -s 1100000000 long/text
printf last >> long/text
"$PROGRAM" pack long long.tog -e 0 > /dev/null
"$PROGRAM" search long.tog 'first a*' 'middle last' > found
printf '2\ttext\tfirst %074d\n' 0 | tr 0 a | cmp - found
