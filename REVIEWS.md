# Reviews

## 2027-01-09, of e1e7574
I ran the built program on about 15,000 random rigs and shows, short and long, with `--mix` and without, against a new model written from README.md and NOTES.md. Every byte and every cue's lines agreed, in order too. I also tried links, pipes, closed streams, one core, two runs at once, signals, recordings that were cut, renamed over or rewritten during a run, odd text, 500,000 cues, wheels of 256 slots and 63,999 universes.

I found three bugs, all in unusual handling of files, and none in the translation. Below, `DEMO` stands for `--cues demo/cues.txt --from demo/tour.rig --to demo/venue.rig --swaps demo/swaps.txt`.

### Bugs, worst first
**1. A recording that's copied over during a run can give a splice of two shows, with no warning.**
- Input: `a` and `b` are different shows of 614,400,000 random bytes. Start `tmp/main a DEMO -o out`, pause it partway (Ctrl-Z, or `kill -STOP` after 0.12 s), run `cp b a`, and let it go on.
- Right answer: exit 2, "it's busy", and the old output kept. `cp` empties the file first, and NOTES.md says that a run fails if its recording gets shorter while it's being read. A show that's half of each is neither recording's translation (rule 1).
- What it did: it exited with 0 and said "Translated 1,200,000 frames". The output matched `a`'s translation for just its first 229,376,000 bytes, and wasn't `b`'s either. The same happened with a link as the output. Without the pause, the `cp` was noticed in six tries of six.

**2. A cue sheet or swaps file whose lines end in a bare CR is misread, and not refused.** Some Mac spreadsheets export text that way.
- Input: `tr '\n' '\r' < demo/cues.txt > cues`, with the rest of the demo.
- Right answer: the demo's report, under `Storm at sea, frames 3-4`, or else a refusal, as a rig with those line ends gets. Rule 6 says that every cue that loses an effect is listed.
- What it did: it exited with 0, and listed the losses under `(no cue), frames 0-5`. A show cut to two frames was then accepted too, with "No cue loses an effect". Without the sheet's opening comment, the heading was `Preset 1 Sunrise 3 Storm at sea 5 Blackout, frames 0-5`. The swaps `# swaps\rB replaces A\r` left B dark, and said `A has no replacement`.

**3. A killed run's hidden draft can outlast later runs to that output.**
- Input: start `tmp/main a DEMO -o out` twice, so that the runs overlap, and `kill -9` the second. Let the first finish, and then run it again.
- Right answer: no draft. README.md says that one stays only "until the next run to that output".
- What it did: `.out.<hex>-2.saving~`, of 614 MB, was still there after a long run and a short one.

### For the owner to decide
The program can't see what feeds a pipe:
1. `cat show.dmx | tmp/main /dev/stdin DEMO -o show.dmx` replaces the recording with its translation, and exits with 0, though rule 7 says that no run overwrites it. And if a pipe's writer fails between frames, after the last cue has started, the part that came replaces a good output. Should a piped show be refused when its output already exists?

These follow the written rules, but the stage looks wrong, and **the cue isn't listed**. All but 4, 6 and 9 need `--mix`.

2. **A par stays lit in a blackout.** A black touring LED par is replaced by an RGBW par with `reversed white`, which rests at 0. It's sent `0,0,0,0`, which is white at full. This is NOTES.md's second open question.
3. **A white that rests lit doesn't fade.** A plain dimmer at 1 of 255, on an RGBW par whose white has `rest 255`, sends `1,1,1,255`.
4. **A control that the replacement lacks isn't listed at rest, whatever it does there.** A lamp at full behind a shutter that rests closed lights a plain dimmer at full, and only the cues with the shutter open are listed. Likewise, with `--mix`, a wash that's lit only by a white with `rest 255` leaves an RGB par black, though README.md says that a white which the par lacks is listed.
5. **A lamp with white and amber but no mixer is taken to be white.** With its dimmer at full and both levels at 0 it gives no light, but an RGBWA par is sent `255,255,255,0,0`. With just its amber up, the par is sent `255,255,255,0,255`.
6. **A touring RGBW par has no blackout.** With all four levels at 0, its replacement's dimmer stays at a `rest 255`. You've already accepted this for lamps with no dimmer.
7. **A venue lamp with part of a mixer goes dark for white.** An RGB wash at full white, on a lamp with a dimmer, `red`, `green` and `indigo`, leaves all three levels at 0. Without `--mix`, red and green are 255, and `blue is lost` is listed.
8. **A wheel that rests in a color tints the mix.** Pure blue is sent through a wheel that rests in red, which gives no light. You've already accepted this, and README.md warns of it.
9. **A fine dimmer below 1/256 goes out** on a coarse one. You've accepted this too.

Setting up is far slower than README.md's 3 µs a lamp if the lamps have very many controls or slots. A pixel bar of 511 controls takes 2 ms, or 6 ms with `--mix`. So 1,000 universes of them take 2 to 6 seconds, and 63,999 hadn't finished after 100. I don't count that as a bug, since no theater has such a rig.

## 2027-01-09, of 1d59a76
The code is the same as in the review above, so its findings stand. I looked where it didn't:
- Writes, reads, syncs and renames that were made to fail, and low limits on memory, threads and open files.
- Odd names for the output, hard and dangling links, and its owner and attributes.
- Pipes that stall for 70 seconds, runs paused as long, and recordings that grow during a run.
- 3,000 runs on one to four cores, most of them sent signals at random times, and 3,000 piped runs ended by Ctrl-C or a hang-up on a real terminal.
- slow/load.py's 5 GB show, with `--mix` and without. It gave the same file and report through a pipe as on two cores.
- UTF-16 and odd numbers, a run under valgrind, which hides AVX-512, and about 20 small rigs built on the gaps that README.md and NOTES.md name.

I found one small bug, in the list of cues. I saw no frame that breaks the written rules.

### Bug
**1. A lost resting slot isn't listed if the replacement is dark too.**
- Input: one frame of zeros, the cue `0 Cue`, the swap `V replaces T` and these rigs, with `--mix` or without.

      universes 1                 universes 1
      model Scroller 1            model Head 2
      wheel color 1               dimmer 1
      slot red 0-9 #ff0000        wheel color 2
      lamp T Scroller 1/1         slot blue 0-9 #0000ff
                                  lamp V Head 1/1

- Right answer: the cue is listed. By NOTES.md, a lamp with no dimmer always counts as lit, and a wheel that rests in a slot which its replacement's wheel lacks is "listed as for any lit lamp". README.md says so too. NOTES.md's next line suggests the words `nothing raises the dimmer`.
- What it did: it sent `0,4` and said "No cue loses an effect". With `dimmer 1 rest 255` at the venue, it lists `color red becomes blue`. So a red that turns blue is listed, and one that goes out isn't.

### For the owner to decide
Each of these exits with 0 and gives no warning.

1. **A recording that's still growing is cut off.** I started `cp` on a show of 1,200,000 frames, and ran relight on the copy 0.05 s later. It replaced the output with 452,608 frames. Frames that are added during a run are left out too. It's only refused if the part so far ends before the last cue or partway through a frame. Should a run fail if its recording grows, as it does if it shrinks?
2. **A lamp that's missing from the touring rig vanishes.** With only channel 1 declared, a show with channel 21 at full gets "No cue loses an effect". NOTES.md names this gap. Should undeclared channels that aren't 0 be reported?
3. **The wrong count of universes gives a flickering show.** Three frames of two universes, with a dimmer held at full, were read with `universes 1`. That gave six frames, with the dimmer at 255, 0, 255, 0, 255, 0. Only the count of frames hints at it. The report in item 2 would usually catch this too.
4. **A replacement can be dark all night.** A plain dimmer at full, on a head whose shutter has `slot closed 0-9` and no `rest`, is sent `255,0`, with `--mix` or without. Without `--mix`, it's also sent `255,0,0,0` on an RGB wash, and so is a CMY lamp in open white. README.md names this gap, but the default resting value leads straight to it.
5. **A cue that's blacked out by color comes up lit.** Take an RGB wash with its dimmer at full and its mixer black. Without `--mix`, a CMY lamp is sent `255,0,0,0`, which is full white. With `--mix`, a head whose wheel has `slot uv 20-29 #200040` is sent that slot at full, and the cue isn't listed, since that's within 64 of black. A dim red or green of 64 gets the same slot, also unlisted.
6. **Two slots can match and still differ.** A gobo `fire #ff0000` becomes `heart #ff0000`, since their colors are the same. A `strobe 10-250` on a `strobe 100` loses its speed.

I don't count these as bugs, since a user is unlikely to meet them:
- If a long show's cores can't start, the run exits with 102 and leaves a draft as large as the show. I saw that with `ulimit -n 11`, and when starting a thread was made to fail.
- A recording that has the name of the output's own hidden draft is translated, and then is gone.
