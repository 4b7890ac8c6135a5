#!/bin/sh
# Opens one of 100,000 articles by its title with the built program, $PROGRAM. It starts in an empty
# folder.
set -eu

mkdir -p $(seq -f in/Тема-%g 0 99)
awk 'BEGIN {
  for (at = 0; at < 100000; at++) {
    file = "in/Тема-" at % 100 "/Résumé " int(at / 100) ".txt"
    print at > file
    close(file)
  }
}'

# Takes a name, the text that it should open, and what standard error should say.
opens() {
  "$PROGRAM" show all "$1" > shown 2> said
  [ "$(cat shown)" = "$2" ]
  [ "$(cat said)" = "$3" ]
}

for options in '-b 3 -e 0' '-b 64K'; do
  "$PROGRAM" pack in all $options > /dev/null
  for cores in 1 3; do
    export STET_CORES=$cores
    opens 'тема-99/RESUME 999' 99999 'showing Тема-99/Résumé 999.txt'
    opens 'resume 7' 700 'showing Тема-0/Résumé 7.txt, the first of 100 that fit'
    opens 'Тема-42/Résumé 7.txt' 742 ''
  done
done

# It takes under a fifth of a second. That's on average, since other tests share the machine.
timeout 4 sh -ec 'for run in $(seq 20); do "$0" show all "resume 7" > shown 2> said; done' "$PROGRAM"
