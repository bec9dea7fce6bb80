#!/usr/bin/env bash
# Whatever a student's folder is called, the command in the report gives recovery the very same disk.
set -eu

crashgrade() { "$PROGRAM" "$@"; }

# Recovery fails on just one disk, which needs three writes to be lost.
names=('José!' $'Jos\xe9e' $'tab\tbed' $'two\nlines\n' $'it\'s\t"$(exit 9)" \\n' '-x *')
for name in "${names[@]}"; do
  folder="./-class/$name"
  mkdir -p "$folder"
  printf '%s\n' 'disk 1 4' 'write 0 "a"' 'write 1 "b"' 'write 2 "c"' 'write 3 "d"' 'must ""' \
    > "$folder/recording.txt"
  printf '%s\n' '#!/bin/sh' 'if printf "\0b\0\0" | cmp -s - "$1"; then exit 7; fi' > "$folder/recover"
  chmod +x "$folder/recover"
done

cat > expected <<'END'
failed: the power fails after line 6, and the writes on lines 2,4-5 are lost
  recovery exited with code 7
END

crashgrade grade -- -class | sed -n 's/^  to repeat: //p' > commands
[ "$(wc -l < commands)" = "${#names[@]}" ]
while read -r command; do
  eval "$command" | diff expected -
done < commands
