#!/bin/sh
# A check is running while the grader makes a huge choice of losses for the next line, and mustn't
# run out of time. Its limit is tight enough to need a quiet machine, so this isn't in test/.
# Run it as `PROGRAM=tmp/crashgrade slow/wide.sh`.
set -eu

class=$(mktemp -d)
trap 'rm -r "$class"' EXIT

# Keeping only the write to block 1 is a new case, and one of the last at its line.
mkdir "$class/ann"
{
  echo 'disk 1 2'
  awk 'BEGIN { for (i = 0; i < 5000; i++) print "write", (i == 500), "01" }'
  printf 'must "ok"\nmust "ok"\n'
} > "$class/ann/recording.txt"
printf '#!/bin/sh\necho >> "%s"; sleep 0.3; printf ok\n' "$class/runs" > "$class/ann/recover"
chmod +x "$class/ann/recover"

"$PROGRAM" grade "$class" --max-states 65536 --timeout 600ms > "$class/out"
diff - "$class/out" <<'END'
ann: 100.0% (4 of 4 cases passed, merged from 131,072 crashes)
  --max-states left states out at 2 of 2 crash points
END

# A recheck would hide the timeout.
[ "$(wc -l < "$class/runs")" = 4 ]
