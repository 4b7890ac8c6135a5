#!/bin/sh
# Packs two copies of random bytes into one large block with the built program, $PROGRAM. It starts
# in an empty folder.
set -eu

# Takes a copy's size and the block size. The archive has to be within 1% of one copy.
stored_once() {
  head -c "$1" /dev/urandom > in/one
  cp in/one in/two
  "$PROGRAM" pack in all -b "$2" > /dev/null
  "$PROGRAM" show all two | cmp - in/two
  [ "$(wc -c < all)" -le $(($1 + $1 / 100)) ]
}

mkdir in
stored_once 500000 1M
stored_once 1160000 16M
stored_once 4000000 16M
stored_once 8388608 16M
