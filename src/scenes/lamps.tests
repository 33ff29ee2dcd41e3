// The lamps that the tests of color use.
import ../samples { SampleLamp }

// A lamp with a dimmer, and a color wheel that has these slots.
pub fn wheel_lamp(name: Str, slots: Str) -> SampleLamp {
  SampleLamp(name, 2, "dimmer 1\nwheel color 2\n{slots}")
}

pub const rgb = "level red 1\nlevel green 2\nlevel blue 3"
pub const led = SampleLamp("Led", 3, rgb)
pub const fresnel = SampleLamp("Fresnel", 1, "dimmer 1")
pub const wash = SampleLamp("Wash", 4, "dimmer 1\nlevel red 2\nlevel green 3\nlevel blue 4")
pub const flags = SampleLamp("Flags", 3, "level cyan 1\nlevel magenta 2\nlevel yellow 3")

pub const gel_spot =
  wheel_lamp("Spot", "slot open 0-9\nslot amber 10-19 #ff8000\nslot rainbow 20-29")

pub const warm =
  SampleLamp("Warm", 3, "level red 1 rest 255\nlevel green 2 rest 200\nlevel blue 3 rest 120")

pub const profile = SampleLamp("Profile", 5, """
  dimmer 1
  level cyan 2
  level magenta 3
  level yellow 4
  wheel color 5
    slot open 0-9 #ffffff
    slot amber 10-19 #ff8000
  """)

pub const gel_head = wheel_lamp(
  "Head",
  """
    slot open 0-9 #ffffff
    slot red 10-19 #ff0000
    slot blue 20-29 #0000ff
    slot amber 30-39 #ffa000
    """,
)
