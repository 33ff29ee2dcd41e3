#!/usr/bin/env python3
"""Runs the built program, with its real vector code, on a large show of random bytes.

The expected show is worked out here a channel at a time. To time other sizes by hand, pass
UNIVERSES and FRAMES. The default is five minutes at 44 frames a second.
"""
import random
import subprocess
import sys
import time

from helpers import command, read, write

universes, frames = map(int, sys.argv[1:] or [8, 13_200])
size = universes * 512
rng = random.Random(1)

SPOT = """model Spot 9
dimmer 1
level pan 2+3
level tilt 4+5
level zoom 6+7
level prism 8
wheel color 9
slot open 0-99 #ffffff
slot congo 100-255 #2000a0
"""
HEAD = """model Head 10
level tilt 2+1
level pan 3+4
wheel color 5
slot blue 0-20 #0000ff
slot open 50 #ffffff
level zoom 6
level focus 7 rest 77
dimmer 9+10
"""
SAME = bytes(range(256))
REVERSED = SAME[::-1]
COLOR = bytes([50] * 100 + [10] * 156)

# For each of a Head's driven channels: the Spot's channel that drives it, and how its values map.
DRIVEN = {
    1: (5, SAME), 2: (4, SAME), 3: (2, REVERSED), 4: (3, REVERSED),
    5: (9, COLOR), 6: (6, SAME), 9: (1, SAME), 10: (1, SAME),
}


def rig(model, name, starts, options):
    lamps = (f"lamp L{n} {name} {at // 512 + 1}/{at % 512 + 1} {options}\n" for n, at in enumerate(starts))
    return f"universes {universes}\n{model}" + "".join(lamps)


# Both rigs fill their universes, and the venue's lamps are in another order.
spots = [u * 512 + 53 + 9 * n for u in range(universes) for n in range(51)]
heads = [u * 512 + 2 + 10 * n for u in range(universes) for n in range(51)]
rng.shuffle(heads)
write("tour", rig(SPOT, "Spot", spots, ""))
write("venue", rig(HEAD, "Head", heads, "reversed pan"))
write("swaps", "".join(f"L{n} replaces L{n}\n" for n in range(len(spots))))
write("cues", f"0 Safe\n{frames - 1} Last\n")

# The prisms rest and the wheels are open, except for one lamp's in the last frame.
show = bytearray().join(rng.randbytes(size) for _ in range(frames))
for spot in spots:
    show[spot + 7::size] = bytes(frames)
    show[spot + 8::size] = show[spot + 8::size].translate(bytes(n % 100 for n in SAME))
show[-9], show[-2], show[-1] = 1, 1, 100
write("show", show)

expected = bytearray(len(show))
for spot, head in zip(spots, heads):
    expected[head + 6::size] = bytes([77]) * frames
    for to, (source, values) in DRIVEN.items():
        expected[head + to - 1::size] = show[spot + source - 1::size].translate(values)

began = time.monotonic()
report = subprocess.check_output(command(), text=True)
print(f"{len(show) / 1e6:.0f} MB in {time.monotonic() - began:.2f} s")

last = f"L{len(spots) - 1}"
assert report == f"""Last, frame {frames - 1}
  {last} on {last}: prism is lost
  {last} on {last}: color congo becomes blue
Translated {frames:,} frames. 1 cue loses an effect.
""", report
assert read("out") == expected, "the translated show is wrong"
