# Notes

## Rules that must always hold
README.md's limits say where the program is known to fall short of these.

1. Every frame that I get is what I'd get by translating it by hand, a channel at a time.
2. A channel that nothing in my show drives holds the resting value that I declared. A mixer that `--mix` sets counts as driven, and so does a white or amber while rule 3 puts it out.
3. A dimmer at zero stays at zero, and a dimmer at full stays full. With `--mix`, a dimmer at zero or a black LED par puts out its replacement's dimmer, or if it has none, its red, green, blue, white and amber.
4. If two lamps share an address, I'm told, and nothing is written.
5. A color that the venue lacks becomes the nearest one that it has.
6. Every cue that loses an effect is listed, and no other cue is.
7. No run overwrites my recording, and none that fails or is stopped by Ctrl-C leaves half a show. Ctrl-C doesn't leave a hidden one either. If my recording's size or modification time changes while it's read, my old output stays.
8. A lit lamp's color is never more than 64 off in red, green or blue unless its cue is listed, whether it goes by a slot's name or `--mix` carries it. With `--mix`, the tint of a wheel that's left where I declared it to rest doesn't count.
9. Every lamp in a venue rig that's accepted can be named in a swap.
10. A par's red, green and blue get the same values whether or not it has white or amber.
11. A rig, swap list or cue sheet means the same whichever line ends it has.

## Other rules
- A touring lamp with no dimmer always counts as lit, unless it's an LED par and `--mix` is given, when it's listed just as a lamp with a dimmer is. Any other such lamp isn't listed while all its controls rest, even if it has no replacement, or if its replacement stays lit through a blackout. The one exception is a wheel that rests in a slot which its replacement's wheel lacks, and that's listed as for any lit lamp.
- If such a lamp's replacement has a dimmer that rests at 0, it stays dark. Its cues are listed when the lamp leaves rest, or rests in a slot that the replacement's wheel lacks, with "nothing raises the dimmer" as that pair's only line.
- With `--mix`, a replacement that has only part of a mixer, and no dimmer either, is refused with one message that names both.
- With `--mix`, a touring level that isn't part of its own lamp's mixer, but has the name of one in the replacement's, drives nothing. It's listed as lost when it leaves rest.
- `mix is lost` goes by the mixer's color alone, without the slot. The touring wheel is then listed as it is without `--mix`.
- If a cue has `color is lost` and other lines for the same wheel, from other frames, `color is lost` comes last of them.
- A wheel is at rest anywhere in the slot that has its resting value.
- A slot of a single value moves to the middle of the venue's slot. Values within a slot are rounded down.
- A resting value is sent as it's written, even on a reversed level.
- Frames before the first cue are listed as "(no cue)", so an empty cue sheet treats the show as one cue.
- An empty show with no cues is accepted.
- A recording that changed while it was read is reported as busy, even if it also ended partway through a frame or before its last cue. A change just after the last frame was read may be reported too.
- A venue lamp replaces at most one touring lamp. A lamp can't run past the end of its universe, and a rig has at most 63,999 universes, as in sACN.
- Names are single words, and case matters. A rig's models, its lamps, a model's controls and a wheel's slots each need different names, and slots can't overlap. A model has at most one dimmer, which can't be reversed.
- An interrupted run prints no message, and may not list its cues even if the new show is in place. A second Ctrl-C doesn't end it before the draft is gone, even if the disk is stuck.
- A signal that's ignored when the run starts, as under `nohup` or after a script's `&`, stays ignored.
- Only the first mistake is reported.
