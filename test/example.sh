#!/bin/sh
# Grades the example class, and follows each report's steps as they're printed.
set -eu

cp -R "$(dirname "$0")/../example" example
crashgrade() { "$PROGRAM" "$@"; }

cat > expected <<'END'
ann: 100.0% (5 of 5 cases passed, merged from 9 crashes)
bo: 83.3% (5 of 6 cases passed, merged from 10 crashes)
  earliest failure: the power fails after line 9, and the write on line 8 is lost
  recovery printed "note: \n"
  instead of       "note: draft\n" (the closest of 2 allowed)
  to repeat: crashgrade replay example/bo --line 9 --lose 8 --timeout 5s
cy: 83.3% (5 of 6 cases passed, merged from 9 crashes)
  earliest failure: the power fails after line 11, and the write on line 10 is lost
  recovery printed "note: draft\n"
  instead of       "note: final\n"
  to repeat: crashgrade replay example/cy --line 11 --lose 10 --timeout 5s
END

for jobs in 1 8; do
  crashgrade grade example --jobs "$jobs" > report
  diff expected report
done

sed -n 's/^  to repeat: //p' report | while read -r command; do
  code=0
  eval "$command" >> replayed || code=$?
  [ "$code" = 1 ]
done
grep '^  ' report | grep -v 'to repeat' | sed 's/^  earliest failure/failed/' | diff - replayed

# A student can repeat the case from the saved disk, without the grader.
crashgrade replay example/bo --line 9 --lose 8 --save crash.img > /dev/null || [ $? = 1 ]
[ "$(example/bo/recover crash.img)" = "note: " ]
