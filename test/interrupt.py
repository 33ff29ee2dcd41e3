#!/usr/bin/env python3
"""Sends the built program real signals while it has a draft."""
import os
import resource
import signal
import subprocess
import time

from helpers import OLD, command, drafts, read, write

STOPS = signal.SIGINT, signal.SIGTERM, signal.SIGHUP


def start(show, out, venue="venue", ignored=None):
    """Starts a run, and returns once it has made its draft."""
    def prepare():
        # A run that doesn't stop mustn't fill the disk.
        resource.setrlimit(resource.RLIMIT_FSIZE, (4 << 30, 4 << 30))
        for kind in STOPS:
            signal.signal(kind, signal.SIG_IGN if kind == ignored else signal.SIG_DFL)

    run = subprocess.Popen(
        command(show, out, venue),
        stdin=subprocess.PIPE, stdout=subprocess.PIPE, stderr=subprocess.STDOUT, preexec_fn=prepare,
    )
    deadline = time.monotonic() + 30
    while not drafts():
        if run.poll() is not None or time.monotonic() > deadline:
            run.kill()
            raise AssertionError(f"no draft was seen: {run.stdout.read()}")
        time.sleep(0.001)
    return run


def interrupt(run, kind, ends_input=False):
    """Stops a run, which has to end by that signal and leave the folder as it was."""
    with open(drafts()[0], "rb") as draft:
        began = time.monotonic()
        run.send_signal(kind)
        if ends_input:
            run.stdin.close()
        try:
            code = run.wait(30)
        finally:
            run.kill()
        print(f"{kind.name}, {run.args[1]} to {run.args[-1]}: {time.monotonic() - began:.3f} s")

        # Each frame has a 77, and none is over 32 MB.
        assert 77 not in os.pread(draft.fileno(), 32 << 20, 1900 << 20), "it didn't stop early"

    assert (code, run.stdout.read()) == (-kind, b""), code
    assert not drafts(), drafts()
    assert read("out") == OLD and not os.path.exists("new")


par = b"\nmodel Par 2\ndimmer 1\nlevel zoom 2 rest 77\nlamp A Par 1/1\n"
write("tour", b"universes 1\nmodel Par 1\ndimmer 1\nlamp A Par 1/1\n")
write("venue", b"universes 1" + par)
write("arena", b"universes 63999" + par)
write("swaps", b"A replaces A")
write("cues", b"")
write("out", OLD)
os.symlink("out", "link")
os.mkfifo("fifo")
for name, size in ("long", 2 << 30), ("short", 100 * 512):
    write(name, b"")
    os.truncate(name, size)

for kind in STOPS:
    # These are on several cores.
    interrupt(start("long", "out"), kind)
    interrupt(start("long", "new"), kind)

    # These are in order. The short show is read at once, and then makes 3 GB.
    interrupt(start("long", "link"), kind)
    interrupt(start("short", "link", venue="arena"), kind)
    interrupt(start("/dev/zero", "new"), kind)

    # These wait on a pipe that has no writer, and on one that has stalled partway through a frame.
    interrupt(start("fifo", "out"), kind)
    run = start("/dev/stdin", "out")
    run.stdin.write(bytes(1_000_000))
    run.stdin.flush()
    interrupt(run, kind)

    # Ctrl-C stops a pipe's writer too, and what it had sent looks like a whole show.
    run = start("/dev/stdin", "out")
    run.stdin.write(bytes(2000 * 512))
    run.stdin.flush()
    interrupt(run, kind, ends_input=True)

    # A signal that's ignored from the start, as under nohup or after a script's &, stays ignored.
    run = start("/dev/stdin", "kept", ignored=kind)
    run.send_signal(kind)
    time.sleep(0.1)
    assert run.communicate(bytes(512))[0] == b"Translated 1 frame. No cue loses an effect.\n"
    assert run.returncode == 0 and read("kept") == bytes([0, 77]) + bytes(510)
