#!/bin/sh
# Grades long recordings, and one at the highest bound, with the most jobs.
set -eu

# Adds a student with a 1 GiB disk whose recovery always passes. The awk code prints the events.
add_student() {
  mkdir -p "$1"
  { printf 'disk 4096 262144\n'; awk "BEGIN { $2 }"; } > "$1/recording.txt"
  printf '#!/bin/sh\n' > "$1/recover"
  chmod +x "$1/recover"
}

must='print "must \"\""'
add_student class/never-flushes "$must"'; for (i = 0; i < 1500; i++) print "write", i % 4, "01"'
add_student class/repeats "$must"'; for (i = 0; i < 200000; i++) print "write", i % 4, "01\nflush"'
add_student class/varies "$must"'; for (i = 1; i <= 2000; i++) printf "write 262143 %04x\nflush\n", i'
add_student wide/all-subsets 'for (i = 0; i < 16; i++) print "write", i % 9, "01"; '"$must"

"$PROGRAM" grade class --timeout 1m > out
"$PROGRAM" grade wide --timeout 1m --max-states 65536 --jobs 256 >> out
diff - out <<'END'
never-flushes: 100.0% (16 of 16 cases passed, merged from 95,743 crashes)
  --max-states left states out at 1,494 of 1,501 crash points
repeats: 100.0% (5 of 5 cases passed, merged from 600,001 crashes)
varies: 100.0% (2,001 of 2,001 cases passed, merged from 6,001 crashes)
all-subsets: 100.0% (512 of 512 cases passed, merged from 65,536 crashes)
END

# A block beyond 4 GiB is in its place in the image.
add_student far/ann 'print "must 01\nwrite 2000000 01\nflush"'
sed -i '1s/.*/disk 4096 2000001/' far/ann/recording.txt
echo 'tail -c 4096 "$1" | head -c 1' >> far/ann/recover
"$PROGRAM" replay far/ann --line 4 --timeout 1m
