#!/bin/sh
# Runs the built program, $PROGRAM, on a real disk. It starts in an empty folder.
set -eu

mkdir -p in/planets
printf 'Mars is the fourth planet.\n' > in/planets/mars
seq 1 50000 > in/numbers

"$PROGRAM" pack in all
"$PROGRAM" show all planets/mars | cmp - in/planets/mars
"$PROGRAM" show all numbers | cmp - in/numbers
