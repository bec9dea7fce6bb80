#!/bin/sh
# Grades real recovery commands, some of which misbehave, with the built program.
set -eu

mkdir scratch
TMPDIR=$PWD/scratch
export TMPDIR

# Adds a student whose recording has two cases, and whose recovery command is this shell code.
add_student() {
  mkdir -p "class/$1"
  printf 'disk 4 2\nmust "ok"\nwrite 1 "data"\n' > "class/$1/recording.txt"
  printf '#!/bin/sh\n%s\n' "$2" > "class/$1/recover"
  chmod +x "class/$1/recover"
}

add_student crashes 'echo "bad inode" >&2; kill -SEGV $$'
add_student dawdles 'sleep 2 > /dev/null 2>&1 & printf ok'
add_student delegates '(sleep 0.15; printf ok) &'
add_student floods 'exec yes 0123456789012345678'
add_student hangs "sleep 60 & echo \$! \$\$ >> '$PWD/pids'; trap '' TERM; wait"
add_student killed 'kill -KILL $$'
add_student killed-in-script 'sh -c "kill -KILL \$\$"'
add_student lingers "setsid sleep 60 > /dev/null 2>&1 & echo \$! >> '$PWD/pids'; printf ok"
add_student missing ''
rm class/missing/recover
add_student pries 'cat; [ "${PATH##*:}" = /course/tools ] && printf "ok${SECRET-}"'
add_student quits 'sleep 60 & exit 3'
add_student scribbles 'set -e; [ "$HOME" = "$(pwd -P)" ]; [ "$TMPDIR" = "$HOME" ]
[ "$(ls)" = disk.img ]; [ "$(wc -c < "$1")" = 8 ]
echo more >> "$1"; touch "$TMPDIR/litter" "$HOME/more-litter"; printf ok'

cat > expected <<END
crashes: 0.0% (0 of 2 cases passed, merged from 3 crashes)
  earliest failure: the power fails after line 2, and no write is lost
  recovery was killed by signal 11
  stderr: bad inode
  to repeat: crashgrade replay class/crashes --line 2 --timeout 5s
dawdles: 0.0% (0 of 2 cases passed, merged from 3 crashes)
  earliest failure: the power fails after line 2, and no write is lost
  recovery left a process running
  to repeat: crashgrade replay class/dawdles --line 2 --timeout 5s
delegates: 100.0% (2 of 2 cases passed, merged from 3 crashes)
floods: 0.0% (0 of 2 cases passed, merged from 3 crashes)
  earliest failure: the power fails after line 2, and no write is lost
  recovery printed "$(printf '0123456789012345678\\n%.0s' 1 2 3 4)"...
  instead of       "ok"
  to repeat: crashgrade replay class/floods --line 2 --timeout 5s
hangs: 0.0% (0 of 2 cases passed, merged from 3 crashes)
  earliest failure: the power fails after line 2, and no write is lost
  recovery ran out of time
  to repeat: crashgrade replay class/hangs --line 2 --timeout 5s
killed: not graded: something else killed the recovery command, perhaps for lack of memory
killed-in-script: not graded: something else killed the recovery command, perhaps for lack of memory
lingers: 0.0% (0 of 2 cases passed, merged from 3 crashes)
  earliest failure: the power fails after line 2, and no write is lost
  recovery left a process running
  to repeat: crashgrade replay class/lingers --line 2 --timeout 5s
missing: not graded: "$(pwd -P)/class/missing/recover": no such file or folder
pries: 100.0% (2 of 2 cases passed, merged from 3 crashes)
quits: 0.0% (0 of 2 cases passed, merged from 3 crashes)
  earliest failure: the power fails after line 2, and no write is lost
  recovery exited with code 3
  to repeat: crashgrade replay class/quits --line 2 --timeout 5s
scribbles: 100.0% (2 of 2 cases passed, merged from 3 crashes)
END

code=0
echo typed | SECRET=answers PATH=$PATH:/course/tools "$PROGRAM" grade class/ -j 2 > out || code=$?
diff expected out
[ "$code" = 1 ]

# No disk and no process is left behind.
[ -z "$(ls -A scratch)" ]
for pid in $(cat pids); do
  if kill -0 "$pid" 2> /dev/null; then echo "process $pid is still running"; exit 1; fi
done
