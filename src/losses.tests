import random
import ./patch
import ./plain
import ./rig_file

// The messages of the losses that a frame has, by what a Loss says of itself.
fn lost_in(frame: [u8], swaps: Patch) -> List<Text> {
  var messages = List<Text>()
  for at, lamp in swaps.touring.lamps {
    possible = of_lamp(swaps, replacements(swaps), at)
    values = frame[lamp.start..]
    if lamp.dimmer() is some(dimmer) and dimmer.bytes().all(byte => values[byte.offset] == 0) {
      continue
    }

    met = possible.filter(one => one.triggers.any(t => t.low <= values[t.offset] <= t.high))
    messages.append(met.map(one => "{one.subject} {one.effect}"))
  }

  messages
}

fn patch_of(touring: Str, venue: Str, swaps: Str) -> Patch {
  patch.parse(rig_file.parse(touring), rig_file.parse(venue), swaps)
}

test "a frame's losses are those of the plain version" (seed: u32) {
  var rng = random.new(seed)
  tour = plain.any_tour(edit rng)
  swaps = patch_of(tour.touring.text(), tour.venue.text(), tour.swaps_text())
  for _ in 0..8 {
    frame = plain.any_frame(edit rng, tour.touring)
    expect lost_in(frame, swaps) == tour.lost(frame)
  }
}

const models = """
  universes 1
  model Spot 4
    dimmer 1+2
    level prism 3 rest 10
    wheel color 4
      slot open 0-9 #ffffff
      slot congo 10-19 #2000a0
      slot spin 200-255
  model Head 2
    dimmer 1
    wheel color 2
      slot white 0-49 #ffffff
      slot blue 50-99 #0000ff
  model Flood 2
    dimmer 1
    wheel color 2
      slot clear 0-9
  model Strip 1
    level red 1
  """

fn lost(model: Str, swaps: Str, frame: [u8]) -> List<Text> {
  lost_in(frame, patch_of("{models}\nlamp A {model} 1/1", "{models}\nlamp B Head 1/1", swaps))
}

test lost {
  "Spot", "B replaces A", [255, 255, 10, 9] => []
  "Spot", "B replaces A", [0, 0, 99, 10]    => []
  "Spot", "B replaces A", [0, 1, 9, 0]      => ["A on B: prism is lost"]
  "Spot", "B replaces A", [1, 0, 10, 19]    => ["A on B: color congo becomes blue"]
  "Spot", "B replaces A", [1, 0, 10, 20]    => ["A on B: color is between slots"]
  "Spot", "B replaces A", [1, 0, 10, 255]   => ["A on B: color spin is lost"]
  "Flood", "B replaces A", [1, 0]           => ["A on B: color clear is lost"]
  "Flood", "B replaces A", [0, 0]           => []
  "Spot", "", [1, 0, 10, 0]                 => ["A has no replacement"]
  "Spot", "", [0, 0, 99, 10]                => []
  "Strip", "", [1]                          => ["A has no replacement"]
  "Strip", "B replaces A", [1]              => ["A on B: nothing raises the dimmer"]
  "Strip", "B replaces A", [0]              => []
}
