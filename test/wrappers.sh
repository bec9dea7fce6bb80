#!/bin/sh
# However a student's program ends, a script around it changes neither the score nor who's graded.
set -eu

# Prints the grade of a student whose `recover` is this shell code.
grade() {
  printf '#!/usr/bin/env bash\nprogram="%s"\n%s\n' "$PWD/program" "$1" > class/ann/recover
  chmod +x program class/ann/recover
  "$PROGRAM" grade class --timeout 1m | sed -n 1p
}

mkdir -p class/ann
printf 'disk 4 2\nmust "ok"\n' > class/ann/recording.txt

for ending in 'exit 0' 'exit 9' 'kill -ABRT $$' 'kill -FPE $$' 'kill -KILL $$' 'kill -SEGV $$'; do
  printf '#!/bin/sh\nprintf ok; %s\n' "$ending" > program
  grade 'exec "$program"' > unwrapped
  grep -q '^ann: ' unwrapped
  for wrapper in '"$program"; exit' 'timeout 60 "$program"; exit' 'set -o pipefail; "$program" | cat'; do
    grade "$wrapper" | diff unwrapped - || { echo "after $ending, under $wrapper"; exit 1; }
  done
done
