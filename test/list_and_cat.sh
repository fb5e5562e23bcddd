#!/bin/sh
# Lists a volume that mke2fs made, and prints a long file and one with holes.
set -eu
PATH=$PATH:/usr/sbin:/sbin
command -v mke2fs > /dev/null || { echo "e2fsprogs isn't installed" > "$SKIP_FILE"; exit 0; }

mkdir -p files/docs
seq 100000 > files/docs/numbers
truncate -s 3M files/holes
echo end >> files/holes
truncate -s 5M files/holes
mke2fs -q -t ext2 -d files a.img 32M > /dev/null

test "$("$PROGRAM" list a.img | cut -f 5 | paste -s -d " ")" = "/docs /docs/numbers /holes /lost+found"
"$PROGRAM" cat /docs/numbers a.img | cmp - files/docs/numbers
"$PROGRAM" cat /holes a.img | cmp - files/holes
