# The rig that the show was recorded on.
universes 1

model Spot 6
  dimmer 1
  level pan 2+3 rest 32768
  level tilt 4 rest 128
  wheel color 5
    slot open 0-9 #ffffff
    slot red 10-19 #ff0000
    slot congo 20-29 #2000a0
  level prism 6

model Par 1
  dimmer 1

model Hazer 1
  level haze 1

lamp Spot1 Spot 1/1
lamp Front Par 1/7
lamp Haze Hazer 1/8
