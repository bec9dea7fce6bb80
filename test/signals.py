#!/usr/bin/env python3
# Interrupts both commands during a check. This isn't a shell script, because a shell's background
# jobs ignore Ctrl-C.
import os
import signal
import subprocess
import time
from pathlib import Path

student, scratch, pids = Path("class/ann"), Path("scratch").absolute(), Path("pids").absolute()
student.mkdir(parents=True)
scratch.mkdir()
(student / "recording.txt").write_text('disk 4 2\nmust "ok"\n')
(student / "recover").write_text(f"""#!/bin/sh
trap '' HUP INT TERM
sleep 60 &
echo $$ $! > '{pids}.new' && mv '{pids}.new' '{pids}'
wait
""")
(student / "recover").chmod(0o755)

for arguments in (["grade", "class"], ["replay", "class/ann", "--line", "2"]):
    for sent in (signal.SIGHUP, signal.SIGINT, signal.SIGQUIT, signal.SIGTERM):
        print(*arguments, sent.name, flush=True)
        signal.signal(sent, signal.SIG_DFL)  # Otherwise the grader could inherit "ignore".
        grader = subprocess.Popen(
            [os.environ["PROGRAM"], *arguments, "--timeout", "1m"],
            env={**os.environ, "TMPDIR": str(scratch)},
            stdout=subprocess.PIPE,
        )
        while not pids.exists():
            assert grader.poll() is None, "the check never started"
            time.sleep(0.01)

        grader.send_signal(sent)
        report, _ = grader.communicate(timeout=30)
        assert (grader.returncode, report) == (-sent, b""), (grader.returncode, report)
        assert not list(scratch.iterdir()), "a disk was left behind"
        for pid in pids.read_text().split():
            assert not Path("/proc", pid).exists(), f"process {pid} is still running"
        pids.unlink()
