# crashgrade

Grades students' file systems. From a recording of the block writes and flushes that a student's
program made, it builds the disks that a power failure could have left, and runs the student's
recovery command on them in parallel. Each student gets a score and the earliest failing case, with
a command that repeats it. It runs on Linux.

    stet build -o tmp/crashgrade && PATH=$PWD/tmp:$PATH
    crashgrade grade example

prints

    ann: 100.0% (5 of 5 cases passed, merged from 9 crashes)
    bo: 83.3% (5 of 6 cases passed, merged from 10 crashes)
      earliest failure: the power fails after line 9, and the write on line 8 is lost
      recovery printed "note: \n"
      instead of       "note: draft\n" (the closest of 2 allowed)
      to repeat: crashgrade replay example/bo --line 9 --lose 8 --timeout 5s
    ...

To give a student the crashed disk to debug, save it to a new file:

    crashgrade replay example/bo --line 9 --lose 8 --save tmp/crash.img
    example/bo/recover tmp/crash.img

**Students' code runs with your rights.** There's no sandbox, so it could read a recording, change
your files or fill the machine. If you don't trust it, make each `recover` a script of your own that
starts it in a container.

## A class
A class is a folder with a folder for each student, which holds two files.

**`recording.txt`** has an event on each line. Blank lines and lines that begin with `#` are skipped.

| Line | Meaning |
|-|-|
| `disk BLOCK_SIZE BLOCK_COUNT` | This comes first. The disk starts as zeros. |
| `write BLOCK DATA` | A whole block is written. Blocks count from 0, and zeros follow short data. |
| `flush` | A flush has completed, so every earlier write is safe. |
| `must DATA` | From here on, recovery has to find these contents. Record it when an operation is reported durable. |
| `may DATA` | Until the next `must`, recovery may also find these. Record it before an operation begins. |

DATA is a JSON string, such as `"note: draft\n"`, or hex, such as `ff00`. A string stands for its
UTF-8, so write any other bytes in hex. Crashes begin at the first `must`, so put the formatting of
the disk before it.

**`recover`** is an executable. It's run as `recover disk.img` in a new temporary folder, with no
input, and with your PATH but not your other variables. HOME and TMPDIR are that folder. It may
change the image. To pass, it prints the file system's contents exactly as one of the expected DATA
has them, exits with 0, and leaves no process running, all within its time limit.

## Cases and scores
The power may fail after any event, losing any of the writes since the last flush. Crashes that
leave the same disk with the same expected contents are one *case*. The score is the share of cases
that pass, rounded down. The earliest failure is the one at the lowest line, then with the fewest
lost writes, then with the oldest.

A case that runs out of time is run again with no other check running, and the second run counts.
Once a case has run out of time that way, that student's later timeouts count at once, unless the
grader was paused during them.

| Option of `grade` | Default | Meaning |
|-|-|-|
| `--max-states N` | 64 | The most crashes to try at one line. 64 covers six unflushed writes in full. With more, it tries those that lose or keep the fewest, newest writes first, and the report says so. |
| `--jobs N` | the number of cores | How many checks run at once. Students are graded in turn, by name. |
| `--timeout TIME` | `5s` | The limit for one check, by the wall clock, so leave room for a busy machine. |
| `--budget TIME` | none | When to stop queuing one student's cases. Queued ones finish, with any second runs, and the rest earn nothing. |

`grade` exits with 0 if everyone was graded in full, whatever their scores, and with 1 if someone ran
out of budget or was `not graded`, as for a malformed recording. `replay` exits with 0 if the case
passes and 1 if it fails. Both exit with 2 on any other error, or 102 if memory runs out.

## What's proved and what's tested
Proved, of the events that were read from a recording:
- Whichever writes a crash loses, the disk that's worked out for it keeps each write that came
  before a completed flush, unless a later write to that block replaced it.
- The writes that count as unflushed are exactly those since the last flush, and losing any other
  would change nothing.
- The expected contents are exactly those of the latest `must` and of each `may` since.
- No more than `--max-states` sets of lost writes are chosen at a line. They're all different, hold
  only unflushed writes, and include losing none and losing all. Which others are chosen, and that
  all are if they fit, is only tested.
- Crashes are ordered by the lowest line, then the fewest lost writes, then the oldest, and no two
  tie. They're listed in that order. That the listing skips none, and gives each its own disk, is
  only tested.
- A state counts as new exactly when its SHA-256 digest hasn't been seen, and different states are
  hashed from different bytes. Two crashes that allow the same contents have equal expectations,
  whatever order their `may` lines came in. That identical bytes are recognized as the same contents,
  and that each new state is run once, are only tested.
- In whatever order verdicts are tallied, the failure that's kept is one of them, and none of the
  others comes before it. That each verdict reaches the tally is only tested.
- The score is the share of tallied cases that passed, and is 100% exactly when all of them did.
- A command is only run once its image has been written without an error, and only passes if an exit
  status and output were accepted. Those are accepted exactly when they are 0 and one of the expected
  contents of that case. Collecting them from the command, and timing it, are only tested.
- If an image can't be written in full, the grader tries to remove it, and never a file that was
  already there.

The rest is only tested, including what a recording's text is read as, what an image file holds, and
the numbers that a report prints. Listing, merging, images, replaying, parallel checking and second
runs are compared with a slow model. Reports, options, time limits, signals, pauses, cleanup and a
failing disk are tried on a simulated machine. Other tests see that listing cases and writing images
let running checks go on. The scripts in test/ grade long recordings, oddly named folders, and real
commands that crash, hang, flood, leave processes behind, run inside scripts or are interrupted.
slow/wide.sh needs a quiet machine, so it's run by hand.

Checked at run time: a timeout doesn't count against a student if the grader itself stopped for a
second or more during that check. A shorter delay, or a machine that's just busy, isn't noticed, so
only the second run guards against those.
