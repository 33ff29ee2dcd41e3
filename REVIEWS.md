# Reviews

## 2027-01-09, of e1e7574
I ran the built program on about 15,000 random rigs and shows, short and long, with `--mix` and without, against a new model written from README.md and NOTES.md. Every byte and every cue's lines agreed, in order too. I also tried links, pipes, closed streams, one core, two runs at once, signals, recordings that were cut, renamed over or rewritten during a run, odd text, 500,000 cues, wheels of 256 slots and 63,999 universes.

I found three bugs, all in unusual handling of files, and none in the translation. Below, `DEMO` stands for `--cues demo/cues.txt --from demo/tour.rig --to demo/venue.rig --swaps demo/swaps.txt`.

### Bugs, worst first
**1. A recording that's copied over during a run can give a splice of two shows, with no warning.**
- Input: `a` and `b` are different shows of 614,400,000 random bytes. Start `tmp/main a DEMO -o out`, pause it partway (Ctrl-Z, or `kill -STOP` after 0.12 s), run `cp b a`, and let it go on.
- Right answer: exit 2, "it's busy", and the old output kept. `cp` empties the file first, and NOTES.md says that a run fails if its recording gets shorter while it's being read. A show that's half of each is neither recording's translation (rule 1).
- What it did: it exited with 0 and said "Translated 1,200,000 frames". The output matched `a`'s translation for just its first 229,376,000 bytes, and wasn't `b`'s either. The same happened with a link as the output. Without the pause, the `cp` was noticed in six tries of six.

**2. A cue sheet or swaps file whose lines end in a bare CR is misread, and not refused.** Some Mac spreadsheets export text that way.
- Input: `tr '\n' '\r' < demo/cues.txt > cues`, with the rest of the demo.
- Right answer: the demo's report, under `Storm at sea, frames 3-4`, or else a refusal, as a rig with those line ends gets. Rule 6 says that every cue that loses an effect is listed.
- What it did: it exited with 0, and listed the losses under `(no cue), frames 0-5`. A show cut to two frames was then accepted too, with "No cue loses an effect". Without the sheet's opening comment, the heading was `Preset 1 Sunrise 3 Storm at sea 5 Blackout, frames 0-5`. The swaps `# swaps\rB replaces A\r` left B dark, and said `A has no replacement`.

**3. A killed run's hidden draft can outlast later runs to that output.**
- Input: start `tmp/main a DEMO -o out` twice, so that the runs overlap, and `kill -9` the second. Let the first finish, and then run it again.
- Right answer: no draft. README.md says that one stays only "until the next run to that output".
- What it did: `.out.<hex>-2.saving~`, of 614 MB, was still there after a long run and a short one.

### For the owner to decide
The program can't see what feeds a pipe:
1. `cat show.dmx | tmp/main /dev/stdin DEMO -o show.dmx` replaces the recording with its translation, and exits with 0, though rule 7 says that no run overwrites it. And if a pipe's writer fails between frames, after the last cue has started, the part that came replaces a good output. Should a piped show be refused when its output already exists?

These follow the written rules, but the stage looks wrong, and **the cue isn't listed**. All but 4, 6 and 9 need `--mix`.

2. **A par stays lit in a blackout.** A black touring LED par is replaced by an RGBW par with `reversed white`, which rests at 0. It's sent `0,0,0,0`, which is white at full. This is NOTES.md's second open question.
3. **A white that rests lit doesn't fade.** A plain dimmer at 1 of 255, on an RGBW par whose white has `rest 255`, sends `1,1,1,255`.
4. **A control that the replacement lacks isn't listed at rest, whatever it does there.** A lamp at full behind a shutter that rests closed lights a plain dimmer at full, and only the cues with the shutter open are listed. Likewise, with `--mix`, a wash that's lit only by a white with `rest 255` leaves an RGB par black, though README.md says that a white which the par lacks is listed.
5. **A lamp with white and amber but no mixer is taken to be white.** With its dimmer at full and both levels at 0 it gives no light, but an RGBWA par is sent `255,255,255,0,0`. With just its amber up, the par is sent `255,255,255,0,255`.
6. **A touring RGBW par has no blackout.** With all four levels at 0, its replacement's dimmer stays at a `rest 255`. You've already accepted this for lamps with no dimmer.
7. **A venue lamp with part of a mixer goes dark for white.** An RGB wash at full white, on a lamp with a dimmer, `red`, `green` and `indigo`, leaves all three levels at 0. Without `--mix`, red and green are 255, and `blue is lost` is listed.
8. **A wheel that rests in a color tints the mix.** Pure blue is sent through a wheel that rests in red, which gives no light. You've already accepted this, and README.md warns of it.
9. **A fine dimmer below 1/256 goes out** on a coarse one. You've accepted this too.

Setting up is far slower than README.md's 3 µs a lamp if the lamps have very many controls or slots. A pixel bar of 511 controls takes 2 ms, or 6 ms with `--mix`. So 1,000 universes of them take 2 to 6 seconds, and 63,999 hadn't finished after 100. I don't count that as a bug, since no theater has such a rig.
