#!/usr/bin/env python3
"""Pauses the built program while it reads a real recording, and changes that meanwhile."""
import os
import signal
import subprocess
import time

from helpers import OLD, command, drafts, read, write

UNIVERSES = 64
SIZE = 2 << 30  # It's a hole, and takes no space.


def write_blackout(name):
    write(name, b"")
    os.truncate(name, SIZE)
    os.utime(name, (0, 0))


def bytes_read(run):
    with open(f"/proc/{run.pid}/io") as file:
        return int(file.readline().split()[1])


def run_with(change, out):
    """Returns the exit code and the errors of a run that was paused partway through the show."""
    write_blackout("show")
    write("out", OLD)
    run = subprocess.Popen(command(out=out), stdout=subprocess.DEVNULL, stderr=subprocess.PIPE)
    try:
        # It only runs for a moment at a time, so that it can't finish unseen.
        while True:
            run.send_signal(signal.SIGSTOP)
            assert os.WIFSTOPPED(os.waitpid(run.pid, os.WUNTRACED)[1]), "it ended too soon"
            if bytes_read(run) > 1 << 20:
                break
            run.send_signal(signal.SIGCONT)
            time.sleep(0.0002)

        change()
        run.send_signal(signal.SIGCONT)
        return run.wait(60), run.stderr.read()
    finally:
        run.kill()


def rename_over():
    write("other", b"\xff" * 512)
    os.rename("other", "show")


for name, universes in ("tour", UNIVERSES), ("venue", 1):
    write(name, f"universes {universes}\nmodel Par 1\ndimmer 1\nlamp A Par 1/1\n")
write("swaps", b"A replaces A")
write("cues", b"0 Preset")
os.symlink("out", "link")

# A plain output is written on several cores, and a link in order.
for out in "out", "link":
    for change in (
        lambda: write("show", b"\xff", "r+b"),
        lambda: write("show", bytes(512), "ab"),
        lambda: os.truncate("show", SIZE - 512),
    ):
        assert run_with(change, out) == (2, b"relight: show: it's busy\n")
        assert read("out") == OLD and not drafts()

    assert run_with(rename_over, out) == (0, b"")
    assert os.path.getsize("out") == SIZE // UNIVERSES
