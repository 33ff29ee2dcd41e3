# relight

Moves a recorded lighting show onto another venue's lamps. You describe both rigs and say which lamp replaces which. It writes the translated show, and lists the cues that lose an effect.

    stet build -o tmp/relight
    tmp/relight demo/show.dmx --cues demo/cues.txt --from demo/tour.rig --to demo/venue.rig \
      --swaps demo/swaps.txt --out tmp/tonight.dmx

That prints:

    Storm at sea, frames 3-4
      Spot1 on Head1: color congo becomes blue
      Spot1 on Head1: prism is lost
      Haze has no replacement
    Translated 6 frames. 1 cue loses an effect.

It exits with 0 if the show was translated, even with losses, 1 if an input was refused, 2 for a wrong option or a file that can't be read, and 3 if output can't be written. The output file is replaced whole or not at all.

## The files
**A show** is raw DMX: one frame after another, with 512 bytes for each of its rig's universes. To see the start of each of the demo's frames, run `od -An -v -tu1 -w512 tmp/tonight.dmx | cut -c-44`.

The others are lines of words, where a line that starts with `#` is a comment. demo/ has one of each.

**A cue sheet** has a line `FRAME NAME` for each cue, in order. Frames count from 0, and a cue lasts until the next.

**The swaps** are lines of `VENUE_LAMP replaces TOURING_LAMP`. A touring lamp can have several replacements, or none.

**A rig** starts with `universes COUNT`, and then has these lines. Channels, addresses and universes count from 1.

| Line | What it declares |
|-|-|
| `model NAME CHANNELS` | A kind of lamp, and how many channels it takes. Its controls follow. |
| `dimmer COARSE[+FINE] [rest VALUE]` | The model's dimmer |
| `level NAME COARSE[+FINE] [rest VALUE]` | Any other smooth control, such as pan, zoom or red |
| `wheel NAME CHANNEL [rest VALUE]` | A control that has slots, such as colors, gobos or a shutter. Its slots follow. |
| `slot NAME LOW[-HIGH] [#RRGGBB]` | The values that select a slot, and its color if it has one |
| `lamp NAME MODEL UNIVERSE/ADDRESS [reversed LEVEL...]` | A lamp, and any of its levels that run backward |

A resting value is 0 unless it's given. It goes up to 255, or 65535 for a control with a fine channel.

## How it translates
- A control drives the replacement's control of the same kind and name. Any other control holds its resting value, and a channel with no control holds 0.
- Going from coarse to fine multiplies by 257, and going from fine to coarse keeps the coarse byte. A level that's reversed on just one of the two lamps is taken from full.
- A slot moves to the one with the same name, or else the same color, and its value keeps its place within the slot. Failing that, it gets the middle of the slot that's nearest in RGB, which is the first listed if there's a tie. If there's no color to go by, or the value is in no slot, the wheel rests.
- A cue loses an effect if, in any of its frames, a lit lamp has no replacement, shows a slot that the replacement lacks, or has moved a control that the replacement lacks away from rest. A wheel that has left rest for a value in no slot counts too.

## Speed
The moves, widenings and reversals are compiled into shuffles that fill up to 32 channels at a time, and wheels into tables. A frame that's the same as the last isn't translated again. The show is streamed, so its length needs no memory, and each line of the report takes about a byte until it's printed.

A show of 16 MB or more is translated on two cores, while a third syncs the output. If it comes through a pipe, or the output is a link, it takes one core and about twice as long.

slow/load.py writes two hours of 32 universes at 44 frames a second (5 GB), with 2,400 lamps and 600 cues. That takes about 3 seconds and 4.5 MB, and most of the time is the system's, in copying and syncing the files. Setting up takes about 3 µs and 400 bytes for each lamp that's swapped. The slowest kind of show is one whose lamps all go dark and move a lost control in every other frame, at about 12 ns for each lamp in each frame.

## What's proved
- No rig has two lamps that share a channel. Adding a lamp fails for an overlap just when it has one.
- Nothing is written until both rigs and the swaps have been read and accepted.
- A show that's written by several cores doesn't replace the old output until a sync has succeeded. That this sync follows every write is only tested.
- A lamp with a dimmer is only replaced by lamps with one. In the plan that the shuffles are compiled from, each byte of their dimmers is an unchanged byte of its dimmer, so zero stays zero and full stays full.
- In that plan, a control that nothing drives holds its resting value, and a channel with no control holds 0.
- The slot that's chosen has the same name or color if there's such a slot. Otherwise it's the nearest in color, if there are colors to compare.

## What's only tested
- That the shuffles do what the plan says, and that every frame matches a plain channel-by-channel translation. That's tested on random rigs and shows, and on a large show with the built program. It includes reversals, the values that are sent to wheels, held frames, and how a show is shared out among cores.
- Which cues and losses are listed, also against a plain version.
- Reading the text files, including that an overlap is reported to the user.
- That a kill, a power cut or a failing disk leaves the old output or the new one, and that an input is never the output.

That a lamp's controls keep to its own channels, and don't share any, is checked at run time as each lamp is added.
