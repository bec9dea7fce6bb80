#!/bin/sh
# A file system of one file. Block 0 has the number of the block that holds it.
image=$1
block() { dd if="$image" bs=16 skip="$1" count=1 2> /dev/null | tr -d '\0'; }

echo "note: $(block "$(block 0)")"
