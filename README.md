# relight

Moves a recorded lighting show onto another venue's lamps. You describe both rigs and say which lamp replaces which. It writes the translated show, and lists the cues that lose an effect.

    stet build -o tmp/relight
    tmp/relight demo/show.dmx --cues demo/cues.txt --from demo/tour.rig --to demo/venue.rig \
      --swaps demo/swaps.txt --out tmp/tonight.dmx

That prints:

    Storm at sea, frames 3-4
      Spot1 on Head1: color congo becomes blue
      Spot1 on Head1: prism is lost
      Haze has no replacement
    Translated 6 frames. 1 cue loses an effect.

Add `--mix` to carry color between wheels, RGB and CMY, as described under "Mixing color".

It exits with 0 if the show was translated, even with losses, 1 if an input was refused, 2 for a wrong option or a file that can't be read, and 3 if output can't be written. The output file is replaced whole or not at all.

The new show is written to a hidden draft beside the output. Ctrl-C, a plain `kill` or closing the terminal (SIGINT, SIGTERM or SIGHUP) stops the run promptly and removes the draft, and the run ends by that signal. The output is then as it was, unless the whole new show had already taken its place. `kill -9`, another signal or a power cut may still leave a draft as large as the show, until the next run to that output. If two runs to it overlapped, you may have to remove the draft yourself.

If the recording's size or modification time changes between opening it and reading its last frame, the run says that it's busy, exits with 2 and keeps the old output. One that's only renamed over, or removed, is translated as it was when it was opened. **These changes can't be seen,** so let a copy finish before you start:
- One that leaves both the size and the time as they were. A tool may put the time back, as `cp -p` or `touch -r` can, and a write through a memory mapping may not move it. Nor does a write within one tick of the disk's clock after the last, which is a few milliseconds, or 2 seconds on FAT.
- A copy that's stalled for the whole run. The part so far is only refused if it ends partway through a frame or before the last cue.
- One that another machine makes on a network disk, until this machine hears of it.
- Any change to a device, or to what feeds a pipe.

## The files
**A show** is raw DMX: one frame after another, with 512 bytes for each of its rig's universes. To see the start of each of the demo's frames, run `od -An -v -tu1 -w512 tmp/tonight.dmx | cut -c-44`.

The others are lines of words, where a line that starts with `#` is a comment. A CR, an LF or a CR LF each ends one line, in any mixture. demo/ has one of each.

**A cue sheet** has a line `FRAME NAME` for each cue, in order. Frames count from 0, and a cue lasts until the next.

**The swaps** are lines of `VENUE_LAMP replaces TOURING_LAMP`. A touring lamp can have several replacements, or none. A venue rig is refused if a lamp's name starts with `#`, since its swap line would be a comment.

**A rig** starts with `universes COUNT`, and then has these lines. Channels, addresses and universes count from 1.

| Line | What it declares |
|-|-|
| `model NAME CHANNELS` | A kind of lamp, and how many channels it takes. Its controls follow. |
| `dimmer COARSE[+FINE] [rest VALUE]` | The model's dimmer |
| `level NAME COARSE[+FINE] [rest VALUE]` | Any other smooth control, such as pan, zoom or red |
| `wheel NAME CHANNEL [rest VALUE]` | A control that has slots, such as colors, gobos or a shutter. Its slots follow. |
| `slot NAME LOW[-HIGH] [#RRGGBB]` | The values that select a slot, and its color if it has one |
| `lamp NAME MODEL UNIVERSE/ADDRESS [reversed LEVEL...]` | A lamp, and any of its levels that run backward |

A resting value is 0 unless it's given. It goes up to 255, or 65535 for a control with a fine channel.

## How it translates
- A control drives the replacement's control of the same kind and name. Any other control holds its resting value, and a channel with no control holds 0.
- Going from coarse to fine multiplies by 257, and going from fine to coarse keeps the coarse byte. A level that's reversed on just one of the two lamps is taken from full.
- A slot moves to the one with the same name, or else the same color, and its value keeps its place within the slot. Failing that, it gets the middle of the slot that's nearest in RGB, which is the first listed if there's a tie. If there's no color to go by, or the value is in no slot, the wheel rests.
- Where both slots give a color, a shared name only counts if their red, green and blue each differ by 64 or less. Colors that close under one name aren't listed, as with `red #ff0000` and `red #e00000`. Where either gives no color, the name alone decides. A slot whose name doesn't count can still be the nearest, and is then listed as `color blue becomes a different blue`.
- A cue loses an effect if, in any of its frames, a lit lamp has no replacement, shows a slot that the replacement's wheel lacks (even the one that it rests in), or has moved a control that the replacement lacks away from rest. A wheel that has left rest for a value in no slot counts too.

## Mixing color
- A lamp's *mixer* is its levels `red`, `green` and `blue`, or failing any of those, `cyan`, `magenta` and `yellow`. Its color is those three values, taken from full for CMY, and again where reversed. **White and amber levels aren't mixed.** They move by name, like any other level, except on a replacement with no dimmer, as described below.
- Its *wheel* is the one named `color`.
- An *LED par* has an RGB mixer, no other level and no dimmer. On tour, it's lit unless its mixer is black. A venue lamp counts as one even if it also has a level named `white`, one named `amber`, or both, but any further level, such as `zoom` or `uv`, rules it out. A touring lamp with white or amber doesn't count.
- Colors are worked out in fine values, which are widened and narrowed as above. *Scaling* A by B gives A × B / 65,535, and each step rounds down.

`--mix` applies only to touring lamps that have a dimmer or are LED pars. In their swaps, neither mixer's levels match by name or are listed singly, and other controls behave as above. An LED par may replace a lamp with a dimmer. It can only be replaced by a lamp with a dimmer or an RGB mixer, and any other swap is refused.

A swap that `--mix` applies to is also refused if the touring lamp has a mixer, and its replacement has only part of one: no mixer, but a level named `red`, `green` or `blue`. **Name a lamp's three color levels `red`, `green` and `blue`,** even if its manual calls one `indigo` or `lime`.

**The color** starts as the touring mixer's, or white if there's none. If an LED par's replacement has a dimmer, that dimmer gets the largest of the three values, and each becomes value × 65,535 / largest. Black stays black. Color never alters a dimmer that a dimmer drives.

To *add the slot*, the color is scaled by that of the touring wheel's slot, if there's a wheel. A slot with no color, or a value in no slot, adds nothing, and is listed as `color is lost` unless the wheel is at rest. That frame has no other line for that wheel.

**A replacement with a mixer** shows the color, and its mixer doesn't hold its resting values.
- The slot is added, unless the replacement has a wheel too, which behaves as above.
- If the touring lamp has neither mixer nor wheel, the color is the replacement's resting color, or white if that's black.
- Lastly, an LED par is scaled by the touring dimmer, if there is one.

**A par's white and amber** aren't mixed into the color or made from it, so its red, green and blue are the same with them or without. Where the par replaces a lamp with a dimmer:
- Each follows the touring level of the same name, and isn't listed. Either lamp's level may be fine or reversed. It's scaled by the touring dimmer, so that fades and blackouts work: a white of 200 gives 200 at full, 100 at a dimmer of 128, and 0 at zero.
- If the touring lamp has no such level, the par's holds its resting value, except that it's put out while the dimmer is at zero. A reversed one is dark at full, so give it `rest 255`, or `rest 65535` if it's fine.
- A touring white or amber that the par lacks is listed as lost.

Where a lamp with no dimmer replaces a touring LED par, whatever other levels it has, its white and amber are put out while that par is black, and hold their resting values while it's lit. Either may be fine or reversed, and neither is listed. Its other levels, such as `uv`, always hold their resting values, so rest them dark.

**A replacement with no mixer,** where the touring lamp has one:
- If its wheel has any colored slot, the slot is added and the color narrowed. The wheel gets the middle of the nearest slot, which is the first listed if there's a tie. If the two differ by more than 64 in red, green or blue, that's listed as `Wash on Head: mix becomes amber`. But while the narrowed color is white before the slot is added, a touring wheel drives it as above.
- Otherwise, `mix is lost` is listed if the narrowed color's red, green or blue is under 191.

`mix` lines come once in a cue, after that pair's other lines, in the order that the venue's slots are listed.

**Rest each color wheel in its open slot,** in both rigs. A wheel that rests in a colored slot can change a lamp's color by any amount, and those cues aren't listed, since the rig declares where it rests. That happens if:
- a replacement has a mixer, and a wheel that nothing drives;
- a white mix leaves the replacement's wheel to a touring wheel that rests in no slot; or
- the touring wheel rests in a color, and the replacement has neither mixer nor wheel.

## Speed
The moves, widenings and reversals are compiled into shuffles that fill up to 32 channels at a time, and wheels into tables. A frame that's the same as the last isn't translated again. The show is streamed, so its length needs no memory, and each line of the report takes about a byte until it's printed.

A show of 16 MB or more is translated on two cores, while a third syncs the output. If it comes through a pipe, or the output is a link, it takes one core and about twice as long.

slow/load.py writes two hours of 32 universes at 44 frames a second (5 GB), with 2,400 lamps and 600 cues. That takes about 3 seconds and 4.5 MB, and most of the time is the system's, in copying and syncing the files. Setting up takes about 3 µs and 400 bytes for each lamp that's swapped. The slowest kind of show is one whose lamps all go dark and move a lost control in every other frame, at about 12 ns for each lamp in each frame.

With `--mix`, each mixed lamp's color is worked out by itself, in every frame that isn't held. That takes about 25 ns onto a mixer, and 140 ns onto a wheel of eight slots, with its losses. The same load takes 3 to 4 seconds, or 9 if all its 900 color lamps have to use wheels, and setting up takes about 9 µs for each mixed lamp.

## What's proved
The proofs start from the rigs, swaps and cues as they've been read. "The rules" are those under "How it translates" and "Mixing color", and NOTES.md's for a lamp with no dimmer. They're stated for the prover in src/by_hand.stet, src/by_hand_mix.stet and src/wheel.stet.

**Rigs**
- No two lamps in an accepted rig share a channel, and a rig is only refused for an overlap if it has one.
- A lamp with a dimmer is only replaced by lamps with one, or with `--mix`, by LED pars, which may have white and amber. With `--mix`, an LED par is only replaced by lamps with a dimmer or an RGB mixer.
- A lamp with a mixer, that `--mix` applies to, is never replaced by one with only part of a mixer. That other swaps aren't refused is only tested.

**Frames**
- For any rigs, every frame is translated just as the rules say, even one that repeats the last. That covers every level, widening, reversal, wheel, mixed color and resting value.
- A dimmer at zero stays at zero, and one at full stays full, on each replacement that has a dimmer.
- With `--mix`, a dimmer at zero or a black LED par puts out each replacement's dimmer, or if it has none, its red, green, blue, white and amber. A dimmer at zero puts out every level of a par.
- With the touring dimmer at full, a par's white or amber gets the touring level of that name, widened, narrowed or reversed as needed. If there's no such level, it holds its resting value whenever the touring lamp is lit.
- A par's red, green and blue get the same values whether or not it has white or amber.
- A touring slot moves to one whose name counts, or else to one of the same color. Failing that, it gets the nearest in color, if there are colors to compare, and the first if there's a tie.
- When two cores share a long show, it's dealt out in batches with no gap or overlap. Each batch's translation is written at its own place, or else the run fails, as it does if a read comes back short.

**Losses**
- A frame is found to have a loss just when the rules say that it loses an effect. Finding all of its losses, if it has several, is only tested.
- Each loss that's found is kept for the report once, under its frame's own cue, however many cores found it.
- In a frame with no loss, if a lit lamp's wheel is in a slot and its replacement has that wheel, it's sent to a slot of the same name or color. If both give a color, they differ by 64 or less in each of red, green and blue. That leaves out a slot that `--mix` adds to a color.
- In a frame with no loss, `--mix` sends a lit lamp's color exactly to a mixer, as far as the coarse bytes go. A wheel that stands in for a mixer gets a slot within 64 in each of red, green and blue. If the replacement has no mixer and no colored slot, the touring mixer is within 64 of white, but nothing shows that the replacement gives white.

So a cue that isn't listed can still look wrong. These proofs don't count the light of a white or amber level, or what a control does while it rests, such as a wheel in a colored slot, a closed shutter or a venue level that nothing drives.

**Saving**
- Nothing is written until both rigs and the swaps have been accepted, and the output has been checked not to be one of the five inputs. That check can't see what feeds a pipe, so a recording that's piped in is overwritten if you also name it as the output.
- The output is never written in place. It's saved whole or not at all by Stet's `io.save_with`, or for a long show, built as a draft beside it. No other file is written.
- A draft only replaces the output once the cores have ended without a failure and a last sync has succeeded, and it's never written afterward. A core fails if any of its reads, writes or syncs does.
- Reading a file in order only succeeds, and a long show's draft only replaces the output, if after the last read the recording has the size and modification time that it had when it was opened.

The proofs rely on Stet's own library, including that the run fails if any core does. They assume that a recording which keeps its size and time hasn't changed. They don't rule out a panic, except from the sizes and positions that src/show.stet works out from a show's length.

## What's only tested
- Reading the text files, including their line ends and line numbers, that each lamp's line is added at its own address, that a model's controls have different names, the message for an overlap, and that any lamp in an accepted venue rig can be named in a swap.
- That a whole run gives the right file and report. That's tested against a second, plain translation on random rigs and shows, and on a large show with the built program, both with `--mix` and without. It's all that checks how a show that's read in order is cut into frames and saved, that the cores share one count of batches, and that the output has the right size.
- Printing the report, and the words for each loss. The proofs tell that a frame loses an effect, but not that the report names the right lamp, control and slot, or has its lines in the right order.
- That a kill, a power cut or a failing disk leaves the old output or the new one, and that no draft is left after a failure that's reported.
- That Ctrl-C or a plain `kill` stops the run promptly, ends it by that signal, and leaves no draft and no half of a show.
- Which exit code each failure gets.
- That a show which is read in order is refused if it ends partway through a frame or before its last cue.
- That a recording which changes at any point while it's read is reported as busy, whatever the output, and that one which is renamed over isn't.

## What's checked at run time
- As each lamp is added, that its controls keep to its own channels and don't share any, and that no wheel has a fine channel.
- As the shuffles are compiled, that each one stays within its frames.
