# Notes

## Open questions
SPEC.md is a brief, so these were decided without the owner.

- **Where do the expected contents come from?** From `must` and `may` lines that the instructor's
  workload puts in the recording. Recovery prints the files that it finds, and that text is compared.
- **Can a write be torn?** No. The spec only says that a write may be lost, so each block is written
  whole or not at all.
- **What is the score?** The share of distinct cases that pass. Merged cases count once.
- **Is a student's code hostile?** It's taken to be buggy, and no worse. It gets a private copy and
  a time limit, but no sandbox.
- **Whose fault is a SIGKILL?** The grader can't tell whether the student's code or something else used
  up the machine's memory, so that student is reported as not graded. Exit code 137 counts too, since
  that's how a script passes a SIGKILL on.
- **Whose fault is a timeout?** Other checks or a pause in the grader can cause one, so the case is
  run again alone, although SPEC.md says "checked once". A command that only hangs now and then may
  pass that run. If the grader stops for a second or more during it, as by Ctrl-Z, and it times out,
  the student is not graded. After one true hang, later timeouts are believed, so crowding can still
  lower that student's score. Rechecking them all would be exact, but up to `--jobs` times slower.
- **Should the time limit count CPU time?** It's by the wall clock, so other programs that keep the
  machine busy through both runs can still fail correct code.
- **Should `--budget` stop the listing too?** It doesn't, since the score needs the number of cases.
  That takes time by the square of the writes: over two minutes for 20,000 that are never flushed.
  To stop there, a student who ran out would get no score, or one out of the cases listed so far.
- **Should sizes be limited?** They aren't, since any limit refuses some valid work. A recording that
  doesn't fit in memory ends the run for the rest of the class. A command can fill TMPDIR, and one
  that then can't write fails its case.
- **Should a later run clean up after a grader that was killed outright?** It doesn't. The running
  checks' folders stay in TMPDIR, and a `--save` file may be left partly written.

## Rules that must always hold
1. No crash takes away a write that a completed flush made safe.
2. Identical disks with the same expected contents are checked once, apart from the second run after
   a timeout, and different ones are never merged.
3. The case in my report is my earliest failing one in the recording, whichever check finished first.
4. The steps in my report repeat that very case.
5. I get full marks only if every case passed, and the grader's own trouble never fails a case.
6. Each check has a disk to itself, is stopped at its time limit, and leaves nothing behind.

## Other rules that a user would notice
- A student whose `recover` is missing or can't be started, or whose image can't be written, is not
  graded, rather than given 0. The other students still are.
- Plain files and hidden folders in the class are ignored. A student's folder can't be a link that
  leaves the class, and recording.txt can't be a link at all.
- Cases are merged within one student, never across students.
- After a command exits, the processes that it started have half a second to follow, or until its
  time limit if that's sooner.
- A command is stopped once it has printed 256 bytes more than the longest expected contents.
- A report shows up to the last 1,000 bytes of the failing command's standard error, but none if the
  command was stopped for printing too much.
- After Ctrl-C, SIGQUIT, SIGTERM or SIGHUP, the grades already printed stand, and no partial one is
  printed. The grader removes its folders first, however long that takes, unless Ctrl-C is pressed
  again.
- `replay` takes any possible crash, even one that `--max-states` left out.
- If a folder's name has a control character or isn't UTF-8, the command that repeats its case
  spells it as `$'…'`, which needs a shell such as bash or zsh.
