# Notes

## Open questions
- SPEC.md names no file formats. A show is taken to be raw DMX frames, 512 bytes for each universe, with its cues in a text file beside it. Should a console's own recording format be read too?
- If a lamp with a dimmer is replaced by one with none, nothing could keep it dark in a blackout, so that swap is refused. Should it be allowed with a warning?
- A fine control that moves to a coarse one loses its fine byte, so a dimmer below 1/256 goes out. That isn't listed as a lost effect, since nearly every cue would then be listed. Should it be?

## Rules that must always hold
1. Every frame that I get is what I'd get by translating it by hand, a channel at a time.
2. A channel that nothing in my show drives holds the resting value that I declared.
3. A dimmer at zero stays at zero, and a dimmer at full stays full.
4. If two lamps share an address, I'm told, and nothing is written.
5. A color that the venue lacks becomes the nearest one that it has.
6. Every cue that loses an effect is listed, and no other cue is.
7. A run that fails never leaves half a show, and no run overwrites my recording.
