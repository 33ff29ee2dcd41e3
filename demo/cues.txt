# The frame at which each cue starts, counted from 0, and its name.
0 Preset
1 Sunrise
3 Storm at sea
5 Blackout
