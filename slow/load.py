"""Writes the load that the program was tuned on into the current folder. It takes 5 GB.

    python3 load.py [CUES]
    time relight show --cues cues --from tour --to venue --swaps swaps -o out > report

It's two hours at 44 frames a second, on 32 universes of 2,400 lamps. Each of its 600 cues is a fade
or a movement, and then a held look.
"""
import random
import sys

cues = int(sys.argv[1]) if sys.argv[1:] else 600
UNIVERSES, CUE_FRAMES = 32, 528
SIZE = UNIVERSES * 512
rng = random.Random(1)


def wheel(name, channel, slots):
    width = 256 // len(slots)
    lines = (f"slot {slot.replace(' ', f' {n * width}-{n * width + width - 1} ', 1)}\n" for n, slot in enumerate(slots))
    return f"wheel {name} {channel}\n" + "".join(lines)


def levels(text):
    return "".join(f"level {level}\n" for level in text.split(", "))


TOUR = (
    "model Spot 20\ndimmer 6+7\n"
    + levels("pan 1+2 rest 32768, tilt 3+4 rest 32768, cyan 8, magenta 9, yellow 10, spin 13, prism 14")
    + levels("focus 15+16, zoom 17, iris 18, frost 19, speed 20")
    + wheel("shutter", 5, ["open ", "closed ", "strobe ", "pulse "])
    + wheel("color", 11, ["open #ffffff", "red #ff0000", "amber #ffb000", "green #00ff00",
                          "blue #0000ff", "congo #2000a0", "pink #ff80c0", "straw #fff0b0"])
    + wheel("gobo", 12, ["open ", "dots ", "bars ", "leaves ", "star ", "cone ", "waves ", "window "])
    + "model Wash 12\ndimmer 1\n"
    + levels("red 2+3, green 4+5, blue 6+7, white 8, amber 9, uv 10, zoom 11, strobe 12")
    + "model Par 1\ndimmer 1\n"
)
VENUE = (
    "model Spot 20\ndimmer 2\n"
    + levels("pan 17+18 rest 32768, tilt 19+20 rest 32768, cyan 5, magenta 4, yellow 3, spin 8+9")
    + levels("focus 10, zoom 11+12, iris 13, cto 14 rest 20, speed 15, fan 16 rest 128")
    + wheel("shutter", 1, ["closed ", "open ", "strobe "])
    + wheel("color", 6, ["open #ffffff", "blue #0000ff", "red #ff0000", "orange #ff8000",
                         "green #00ff00", "magenta #ff00ff"])
    + wheel("gobo", 7, ["open ", "bars ", "dots ", "star ", "breakup ", "cone ", "leaves "])
    + "model Wash 12\ndimmer 11+12\n"
    + levels("red 1, green 2, blue 3, white 4+5, amber 6, lime 7, zoom 8+9, strobe 10")
    + "model Par 1\ndimmer 1\n"
)
WIDTHS = {"Spot": 20, "Wash": 12, "Par": 1}
lamps = [(f"{model}{n}", model) for model, count in [("Spot", 400), ("Wash", 500), ("Par", 1500)] for n in range(count)]


def write_rig(name, models, order, reversed_share):
    """Addresses the lamps one after another, and returns each one's first channel."""
    starts, at, text = {}, 0, f"universes {UNIVERSES}\n{models}"
    for lamp, model in order:
        if at % 512 + WIDTHS[model] > 512:
            at += 512 - at % 512
        starts[lamp] = at
        turned = " reversed pan tilt" if model == "Spot" and rng.random() < reversed_share else ""
        text += f"lamp {lamp} {model} {at // 512 + 1}/{at % 512 + 1}{turned}\n"
        at += WIDTHS[model]
    open(name, "w").write(text)
    return starts


starts = write_rig("tour", TOUR, lamps, 0.1)
write_rig("venue", VENUE, rng.sample(lamps, len(lamps)), 0.3)
open("swaps", "w").write("".join(f"{lamp} replaces {lamp}\n" for lamp, _ in lamps if rng.randrange(40)))
open("cues", "w").write("".join(f"{n * CUE_FRAMES} Cue {n + 1}\n" for n in range(cues)))


def new_look(model):
    """Returns a lamp's bytes, and which of them snap instead of fading."""
    level = rng.choice([0, 0, 255, rng.randrange(256)])
    look = bytearray(rng.randbytes(WIDTHS[model]))
    if model == "Spot":
        look[5:7] = level, level
        look[4], look[10], look[11] = (rng.choice([0, rng.randrange(256)]) for _ in range(3))
        look[13], look[18] = (rng.choice([0] * 9 + [200]) for _ in range(2))
        return look, (4, 10, 11)
    look[0] = level
    if model == "Wash":
        look[9] = rng.choice([0] * 9 + [200])
    return look, ()


frame = bytearray(SIZE)
with open("show", "wb") as show:
    for _ in range(cues):
        steps = rng.randrange(44, 352)
        ramps = [bytes(step * (n + 1) // steps for n in range(steps)) for step in range(256)]
        rising = [bytes((start + n) % 256 for n in range(256)) for start in range(256)]
        falling = [bytes((start - n) % 256 for n in range(256)) for start in range(256)]
        fade, share = frame * steps, rng.uniform(0.1, 0.9)
        for lamp, model in lamps:
            if rng.random() < share:
                look, snaps = new_look(model)
                for n, new in enumerate(look):
                    at = starts[lamp] + n
                    old = new if n in snaps else frame[at]
                    fade[at::SIZE] = ramps[abs(new - old)].translate((rising if new > old else falling)[old])
                    frame[at] = new
        show.write(fade)
        show.write(frame * (CUE_FRAMES - steps))
