#!/bin/sh
# Runs the built program, $PROGRAM, on awkward files on a real disk. It starts in an empty folder.
set -eu

deep=in/$(seq -s / 1 150)
mkdir -p in/planets in/.git "$deep" nothing
printf 'Mars is the fourth planet.\n' > in/planets/mars
seq 1 50000 > in/numbers
head -c 100000 "$PROGRAM" > in/binary
: > in/empty
echo deep > "$deep/down"
for name in planets.txt .git/config -dash 'Émile Zola' 'a\b' 'C: drive.' \
  "$(printf 'two\nlines')" "$(printf 'not\377utf8')" "$(printf '%0255d' 0)"; do
  echo "$name" > "in/$name"
done
ln -s numbers in/link

"$PROGRAM" pack in all 2> warnings
grep -q 'skipped.*link' warnings
rm in/link

for name in planets/mars numbers binary -dash 'Émile Zola' "$(printf 'not\377utf8')"; do
  "$PROGRAM" show all -- "$name" | cmp - "in/$name"
done
"$PROGRAM" unpack all out
diff -r in out

# A name or a term may have any bytes in it, and a term that looks like a path isn't one.
[ "$("$PROGRAM" search all --names "$(printf 'not\376utf8')")" = "$(printf 'not\357\277\275utf8')" ]
[ "$("$PROGRAM" search all --names /planets/mars)" = planets/mars ]
[ "$("$PROGRAM" search all --names -- -dash)" = -dash ]
[ "$("$PROGRAM" search all emile)" = "$(printf '1\tÉmile Zola\tÉmile Zola')" ]

# In a title, an invalid byte equals only itself, and is replaced when the path is printed.
"$PROGRAM" show all "$(printf 'NOT\377UTF8')" 2> said | cmp - "in/$(printf 'not\377utf8')"
[ "$(cat said)" = "$(printf 'showing not\357\277\275utf8')" ]
"$PROGRAM" show all "$(printf 'not\376utf8')" 2>&1 | grep -q 'no article is named'

"$PROGRAM" pack nothing none
"$PROGRAM" unpack none still-nothing
diff -r nothing still-nothing

# These files all claim to fill a page, which doesn't mean that they've changed.
settings=/sys/module/printk/parameters
if cat "$settings"/* > /dev/null 2>&1; then
  "$PROGRAM" pack "$settings" kernel > /dev/null
  [ "$("$PROGRAM" show kernel time)" = "$(cat "$settings/time")" ]
fi

"$PROGRAM" pack in /dev/null | grep -q 'smaller than alphabetical'

# A stream can't be read back, and the report or a warning would end up in the archive.
for stream in /dev/stdout /dev/fd/1 /dev/stderr; do
  status=0
  "$PROGRAM" pack in "$stream" > streamed 2>&1 || status=$?
  [ "$status" = 2 ]
  [ "$(grep -c TOGETHR streamed)" = 0 ]
done
"$PROGRAM" pack in /dev/stdout 2>&1 | grep -q 'has to be a regular file'

# Blocks of any size give the articles back.
for size in 1 13 2049 16M; do
  "$PROGRAM" pack in "sized-$size" -b "$size" > /dev/null
  "$PROGRAM" unpack "sized-$size" "out-$size"
  diff -r in "out-$size"
  "$PROGRAM" show "sized-$size" binary | cmp - in/binary
done

# An archive that's reached by a link is replaced in its own folder, and keeps its mode.
mkdir shelf
echo old > shelf/real
chmod 640 shelf/real
ln -s shelf/real linked
"$PROGRAM" pack in linked > /dev/null
[ -L linked ]
[ "$(ls -A shelf)" = real ]
[ "$(stat -c %a shelf/real)" = 640 ]
cmp all shelf/real

# Output that can't be written is reported like any other file, and not as a crash.
for command in 'pack in again' 'show all numbers' 'list all' 'check all' 'search all mars'; do
  status=0
  "$PROGRAM" $command > /dev/full 2> /dev/null || status=$?
  [ "$status" = 2 ]
done
