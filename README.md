# relight

A touring crew records its lighting show as frames of control bytes, but every theater's lamps expect those bytes in a different order. relight moves the recording onto another venue's lamps. You describe both rigs and say which lamp replaces which. It writes the translated show, and lists the cues that lose an effect.

## An example
These files are in demo/, along with show.dmx, a recording of six frames. The touring rig, demo/tour.rig, says what each channel does and where each lamp is addressed:

```
# The rig that the show was recorded on.
universes 1

model Spot 6
  dimmer 1
  level pan 2+3 rest 32768
  level tilt 4 rest 128
  wheel color 5
    slot open 0-9 #ffffff
    slot red 10-19 #ff0000
    slot congo 20-29 #2000a0
  level prism 6

model Par 1
  dimmer 1

model Hazer 1
  level haze 1

lamp Spot1 Spot 1/1
lamp Front Par 1/7
lamp Haze Hazer 1/8
```

The venue's rig, demo/venue.rig, has its controls in another order, and no prism, congo or hazer:

```
# Tonight's theater. Its moving head hangs the other way around.
universes 1

model Head 8
  level pan 1 rest 128
  level tilt 2+3 rest 32768
  wheel color 4
    slot open 0-15 #ffffff
    slot blue 16-31 #0000ff
    slot red 32-47 #ff0000
  level focus 5 rest 100
  dimmer 7+8

model Par 1
  dimmer 1

lamp FrontLeft Par 1/1
lamp FrontRight Par 1/2
lamp Head1 Head 1/3 reversed pan
lamp Aisles Par 1/11
```

The swap list, demo/swaps.txt, pairs the lamps:

```
Head1 replaces Spot1
FrontLeft replaces Front
FrontRight replaces Front
```

The cue sheet, demo/cues.txt, names the parts of the show:

```
# The frame at which each cue starts, counted from 0, and its name.
0 Preset
1 Sunrise
3 Storm at sea
5 Blackout
```

From the top of the project, build the program and run it:

    stet build -o tmp/relight
    tmp/relight demo/show.dmx --cues demo/cues.txt --from demo/tour.rig --to demo/venue.rig \
      --swaps demo/swaps.txt --out tmp/tonight.dmx

It writes the venue's show to tmp/tonight.dmx, and prints what to check before tonight:

    Storm at sea, frames 3-4
      Spot1 on Head1: color congo becomes blue
      Spot1 on Head1: prism is lost
      Haze has no replacement
    Translated 6 frames. 1 cue loses an effect.

Add `--mix` to carry color between wheels, RGB and CMY. A cue that isn't listed can still look wrong, so read the [limits](#limits) before you rely on the list.

## What's proved and what's only tested
Stet's compiler proves these for any rigs, swaps and cues, once they've been read from their files:
- Every frame is translated just as the rules below say, with `--mix` or without.
- A channel that nothing drives holds its resting value.
- A dimmer at zero stays at zero, and one at full stays full, on each replacement that has a dimmer. With `--mix`, a dimmer at zero or a black LED par puts out each replacement's dimmer, or if it has none, its red, green, blue, white and amber.
- A rig is refused for an overlap just when two of its lamps share a channel, and nothing is written until both rigs and the swaps are accepted.
- A frame is found to have a loss just when the rules say that it loses an effect. Each loss that's found is kept once, under its own cue.
- The output is never written in place, and never over a file that's named as an input.

These are only tested:
- The text files are read correctly, and their mistakes get the right messages.
- A whole run gives the right file and report. Random shows are compared with a second, plain translation, and large ones are run through the built program. Nothing else checks how a show is cut into frames on one core, that several cores share one count of batches, or the output's size.
- The report finds all of a frame's losses, names the right lamp, control and slot, and has its lines in order.
- A signal, a power cut or a failing disk leaves the old output or the new one, and Ctrl-C or a reported failure leaves no draft.
- A recording that changes is reported as busy, and one that ends too soon is refused.
- No swap is refused without a reason, and each failure gets the right exit code.

[More about the proofs](#more-about-the-proofs) has the rest, and what they assume.

## Limits
**Some mistakes in a rig go unreported.** Channels that the touring rig doesn't declare are dropped. A wrong count of universes cuts the show into the wrong frames, and is only noticed if the show then ends too soon.

**The stage can look wrong in a cue that isn't listed.**
- A venue's shutter or color level that rests dark, and that nothing drives, stays dark. Give it a resting value that lets light out.
- A touring lamp that's dark by its shutter, its white or its mixer can come up lit. Use its dimmer for a blackout.
- With `--mix`, a par's white that nothing drives doesn't fade, and only goes out at zero. A `uv` or other level that rests lit stays on under a black LED par, so rest those dark.
- Slots match by color even on a gobo wheel, so `fire #ff0000` can become `heart #ff0000`. A strobe that moves to a slot of one value loses its speed.
- With `--mix`, a color wheel that's left to rest in a colored slot can tint its lamp by any amount. Rest each color wheel in its open slot, in both rigs.
- A fine dimmer below 1/256 goes out on a coarse one.
- Pan and tilt aren't rescaled for lamps that turn through different angles.

**A piped recording isn't protected.** It's overwritten if you also name it as the output. If the pipe's writer stops between frames after the last cue has started, the part that came is taken for the whole show.

**Some changes to a recording can't be seen,** so let a copy finish before you start. A run won't notice:
- A change that leaves the size and the modification time as they were, as `cp -p`, a memory mapping or a write within one tick of the disk's clock can.
- A copy that's stalled for the whole run.
- A change to a device, or one that another machine makes on a network disk before this machine hears of it.

**A hidden draft, as large as the show, can be left beside the output.**
- If a long show's cores can't start, as under a low `ulimit -n`, the run exits with 102 and leaves a draft.
- `kill -9` or a power cut may leave one too. The next run to that output removes any file with the draft's name, but if two runs overlapped, you may have to.

## Running it
It exits with 0 if the show was translated, even with losses, 1 if an input was refused, 2 for a wrong option or a file that can't be read, and 3 if output can't be written.

The new show is written to a hidden draft, which then replaces the output whole, so the output can't be a pipe. Ctrl-C, a plain `kill` or closing the terminal stops the run promptly and removes the draft, and the run ends by that signal.

If the recording's size or modification time changes while it's read, the run says that it's busy, exits with 2 and keeps the old output. A recording that's only renamed over, or removed, is translated as it was when it was opened.

## The files
**A show** is raw DMX: one frame after another, with 512 bytes for each of its rig's universes. It may come through a pipe. It's refused if it ends too soon, which is partway through a frame or before its last cue.

The other files are lines of words, where a line that starts with `#` is a comment. A CR, an LF or a CR LF each ends one line.

**A cue sheet** has a line `FRAME NAME` for each cue, in order. Frames count from 0, and a cue lasts until the next.

**A swap list** has lines of `VENUE_LAMP replaces TOURING_LAMP`. A touring lamp can have several replacements, or none. A lamp with a dimmer can only be replaced by lamps that have one, except as `--mix` allows. A venue lamp's name can't start with `#`, since its swap line would be a comment.

**A rig** starts with `universes COUNT`, and then has these lines. Channels, addresses and universes count from 1.

| Line | What it declares |
|-|-|
| `model NAME CHANNELS` | A kind of lamp, and how many channels it takes. Its controls follow. |
| `dimmer COARSE[+FINE] [rest VALUE]` | The model's dimmer |
| `level NAME COARSE[+FINE] [rest VALUE]` | Any other smooth control, such as pan, zoom or red |
| `wheel NAME CHANNEL [rest VALUE]` | A control that has slots, such as colors, gobos or a shutter. Its slots follow. |
| `slot NAME LOW[-HIGH] [#RRGGBB]` | The values that select a slot, and its color if it has one |
| `lamp NAME MODEL UNIVERSE/ADDRESS [reversed LEVEL...]` | A lamp, and any of its levels that run backward |

A resting value is 0 unless it's given. It goes up to 255, or 65535 for a control with a fine channel.

## How it translates
- A control drives the replacement's control of the same kind and name. Any other control holds its resting value, and a channel with no control holds 0.
- Going from coarse to fine multiplies by 257, and going from fine to coarse keeps the coarse byte. A level that's reversed on just one of the two lamps is taken from full.
- A slot moves to the one with the same name, or else the same color, and its value keeps its place within the slot. Failing that, it gets the middle of the slot that's nearest in RGB, which is the first listed if there's a tie. If there's no color to go by, or the value is in no slot, the wheel rests.
- Where both slots give a color, a shared name only counts if their red, green and blue each differ by 64 or less. The difference then isn't listed. Where either gives no color, the name alone decides. A slot whose name doesn't count can still be the nearest, and is then listed as `color blue becomes a different blue`.
- A cue loses an effect if, in any of its frames, a lit lamp has no replacement, shows a slot that the replacement's wheel lacks (even the one that it rests in), or has moved a control that the replacement lacks away from rest. A wheel that has left rest for a value in no slot counts too.

## Mixing color
The rules for `--mix` use these terms:
- A lamp's *mixer* is its levels `red`, `green` and `blue`, or failing any of those, `cyan`, `magenta` and `yellow`. Its color is those three values, taken from full for CMY, and again where reversed.
- Its *wheel* is the one named `color`.
- An *LED par* has an RGB mixer, no other level and no dimmer. On tour, it's lit unless its mixer is black. At the venue, it may also have levels named `white` and `amber`, but no others.
- Colors are worked out in fine values, which are widened and narrowed as above. *Scaling* A by B gives A × B / 65,535, and each step rounds down.

`--mix` applies only to touring lamps that have a dimmer or are LED pars. In their swaps, neither mixer's levels match by name or are listed singly, and other controls behave as above.

An LED par may replace a lamp with a dimmer, and can only be replaced by a lamp with a dimmer or an RGB mixer. A lamp with a mixer can't be replaced by one with only part of a mixer, which is a level named `red`, `green` or `blue` but no mixer. So use those three names, even if a lamp's manual calls one `indigo` or `lime`.

**The color** starts as the touring mixer's, or white if there's none. If an LED par's replacement has a dimmer, that dimmer gets the largest of the three values, and each becomes value × 65,535 / largest. Black stays black. Color never alters a dimmer that a dimmer drives.

To *add the slot*, the color is scaled by that of the touring wheel's slot, if there's a wheel. A slot with no color, or a value in no slot, adds nothing, and is listed as `color is lost` unless the wheel is at rest. That frame has no other line for that wheel.

**A replacement with a mixer** shows the color, and its mixer doesn't hold its resting values.
- The slot is added, unless the replacement has a wheel too, which behaves as above.
- If the touring lamp has neither mixer nor wheel, the color is the replacement's resting color, or white if that's black.
- Lastly, an LED par is scaled by the touring dimmer, if there is one.

**A replacement with no mixer,** where the touring lamp has one:
- If its wheel has any colored slot, the slot is added and the color narrowed. The wheel gets the middle of the nearest slot, which is the first listed if there's a tie. If the two differ by more than 64 in red, green or blue, that's listed as `Wash on Head: mix becomes amber`. But while the narrowed color is white before the slot is added, a touring wheel drives it as above.
- Otherwise, `mix is lost` is listed if the narrowed color's red, green or blue is under 191.

`mix` lines come once in a cue, after that pair's other lines, in the order that the venue's slots are listed.

**White and amber** aren't mixed into the color or made from it. They move by name and are listed like any other level, except on a replacement that has no dimmer:
- If the touring lamp has a level of the same name, it's scaled by the touring dimmer. A white of 200 gives 200 at full, 100 at a dimmer of 128, and 0 at zero.
- Otherwise it holds its resting value, but is put out while the touring dimmer is at zero or the touring LED par is black. A reversed one is dark at full, so give it `rest 255`, or `rest 65535` if it's fine.

## Speed
Channel moves are compiled into vector shuffles. A show of 16 MB or more is translated on two cores, unless it comes through a pipe or the output is a link, which takes about twice as long.

slow/load.py writes a two-hour show of 2,400 lamps, which is 5 GB. Translating it takes about 3 seconds and 4.5 MB of memory. With `--mix` it takes 3 to 4 seconds, or 9 if all its color lamps have to use wheels. Setting up takes microseconds for each lamp, but milliseconds for one with hundreds of controls.

## More about the proofs
The rules are stated for the prover in src/by_hand.stet, src/by_hand_mix.stet and src/wheel.stet, along with NOTES.md's for a lamp with no dimmer. These are proved too:
- Each replacement has the dimmer or mixer that the rules require.
- A dimmer at zero puts out every level of a par.
- A par's white or amber gets all of the touring level when the dimmer is at full. With no such level, it rests while the touring lamp is lit. Neither changes the par's red, green or blue.
- In a frame with no loss, a lit lamp's slot goes to one of the same name or color, if the replacement has that wheel and `--mix` doesn't add the slot. Where both give a color, they differ by 64 or less in each of red, green and blue.
- In a frame with no loss, `--mix` sends a lit lamp's color exactly to a mixer's coarse bytes, or to a slot within 64. If the replacement has no mixer and no colored slot, the touring mixer is within 64 of white, but nothing shows that the replacement gives white.
- A long show is dealt to the cores with no gap or overlap, and each batch's translation is written at its own place. The draft only replaces the output once every read, write and sync has succeeded. Other shows are saved by Stet's `io.save_with`, and no other file is written.
- A show is only read to its end on one core, or saved from several, if the recording still has its size and modification time after the last read.

The proofs about color don't count the light of a white or amber, or what a control does while it rests. All of them rely on Stet's own library, including that a run fails if any core does, and assume that a recording which keeps its size and time hasn't changed. They don't rule out a panic, except from the sizes and positions that src/on_cores.stet works out from a show's length.

Two things are checked on every run, and not proved: that each lamp's controls keep to their own channels, with no fine channel on a wheel, and that each shuffle stays within its frames.

## Changing it
Start at NOTES.md and src/main.stet. Whole runs are tested in src/main.tests and src/scenes/, and the built program in test/. A change has to pass `stet prove --thorough` and `stet test --thorough --scripts`.
