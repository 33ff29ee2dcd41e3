#!/usr/bin/env python3
"""Runs the built program with --mix, on a show that's long enough for several cores.

Every lamp changes in every frame. The expected show is worked out here from README.md's rules. To
time other sizes by hand, pass UNIVERSES and FRAMES.
"""
import random
import subprocess
import sys
import time

from helpers import command, read, write

universes, frames = map(int, sys.argv[1:] or [8, 5_000])
rng = random.Random(1)
FULL = 65_535
SLOTS = {"open": (255, 255, 255), "red": (255, 0, 0), "amber": (255, 160, 0), "blue": (0, 0, 255)}
COLORS = list(SLOTS.values())

WHEEL = "wheel color 5\n" + "".join(
    f"slot {name} {64 * n}-{64 * n + 63} #{bytes(rgb).hex()}\n" for n, (name, rgb) in enumerate(SLOTS.items()))
MODELS = f"""model Spot 8
dimmer 4
level cyan 1
level magenta 2
level yellow 3
level white 6
level amber 7
{WHEEL}model Led 8
level red 1
level green 2
level blue 3
model Par 8
level red 1
level green 2
level blue 3
level white 4
level amber 5
model Head 8
dimmer 4
{WHEEL}"""


def spot_on_par(look):
    """Returns the replacement's bytes, and any slot that's listed, as the next function does."""
    color = [(255 - value) * 257 * (slot * 257) // FULL for value, slot in zip(look, COLORS[look[4] // 64])]
    white_and_amber = [value * 257 for value in look[5:7]]
    return bytes(value * (look[3] * 257) // FULL // 256 for value in color + white_and_amber) + bytes(3), None


def led_on_head(look):
    largest = max(look[:3])
    color = [value * FULL // max(largest, 1) // 256 for value in look[:3]]
    nearest = min(COLORS, key=lambda rgb: sum((a - b) ** 2 for a, b in zip(rgb, color)))
    is_listed = largest > 0 and any(abs(a - b) > 64 for a, b in zip(nearest, color))
    at = COLORS.index(nearest)
    return bytes([0, 0, 0, largest, 64 * at + 31, 0, 0, 0]), at if is_listed else None


def rig(models):
    lines = (f"lamp L{n} {models[n % 2]} {n // 64 + 1}/{n % 64 * 8 + 1}\n" for n in lamps)
    return f"universes {universes}\n{MODELS}" + "".join(lines)


lamps = range(universes * 64)
write("tour", rig(["Spot", "Led"]))
write("venue", rig(["Par", "Head"]))
write("swaps", "".join(f"L{n} replaces L{n}\n" for n in lamps))
write("cues", f"0 Chase\n{frames - 1} Last\n")

# A look has the bytes of a Spot and of the Led after it.
looks = [bytes(rng.choice([0, 255, rng.randrange(256)]) for _ in range(16)) for _ in range(4000)]
sent = [spot_on_par(look[:8])[0] + led_on_head(look[8:])[0] for look in looks]
listed = [led_on_head(look[8:])[1] for look in looks]
pairs = len(lamps) // 2
chosen = rng.choices(range(len(looks)), k=frames * pairs)
write("show", b"".join(looks[n] for n in chosen))

began = time.monotonic()
report = subprocess.check_output([*command(), "--mix"], text=True)
print(f"{len(chosen) * 16 / 1e6:.0f} MB in {time.monotonic() - began:.2f} s")


def lines(part):
    for pair in range(pairs):
        seen = {listed[n] for n in part[pair::pairs]}
        lamp = f"L{2 * pair + 1}"
        yield from (f"  {lamp} on {lamp}: mix becomes {name}" for at, name in enumerate(SLOTS) if at in seen)


assert report.splitlines() == [
    f"Chase, frames 0-{frames - 2}", *lines(chosen[:-pairs]),
    f"Last, frame {frames - 1}", *lines(chosen[-pairs:]),
    f"Translated {frames:,} frames. 2 cues lose an effect.",
], report
assert read("out") == b"".join(sent[n] for n in chosen), "the translated show is wrong"
