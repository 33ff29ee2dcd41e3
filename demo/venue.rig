# Tonight's theater. Its moving head hangs the other way around.
universes 1

model Head 8
  level pan 1 rest 128
  level tilt 2+3 rest 32768
  wheel color 4
    slot open 0-15 #ffffff
    slot blue 16-31 #0000ff
    slot red 32-47 #ff0000
  level focus 5 rest 100
  dimmer 7+8

model Par 1
  dimmer 1

lamp FrontLeft Par 1/1
lamp FrontRight Par 1/2
lamp Head1 Head 1/3 reversed pan
lamp Aisles Par 1/11
