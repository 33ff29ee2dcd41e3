import random
import ./plain
import ./samples { patch_of, patch_of_pair, patch_of_tour }

// The messages of the losses that a frame has, by what a Loss says of itself.
fn lost_in(frame: [u8], swaps: Patch) -> List<Text> {
  var messages = List<Text>()
  for at, lamp in swaps.touring.lamps {
    possible = of_lamp(swaps, replacements(swaps), at)
    values = frame[lamp.start..]
    if lamp.dimmer() is some(dimmer) and dimmer.bytes().all(byte => values[byte.offset] == 0) {
      continue
    }

    if swaps.is_mixing and lamp.is_led_par() and is_black(lamp, values) { continue }

    met = possible.filter(one => {
      one.triggers.any(t => t.low <= values[t.offset] <= t.high) and is_open_in(values, one.gate)
    })

    messages.append(met.map(one => "{one.subject} {one.effect}"))
  }

  messages
}

fn is_black(par: Lamp, values: [u8]) -> Bool {
  look = Recipe(par, par).look(values, 0)
  [mix.Part.red, :green, :blue].all(part => look.value(part) == 0)
}

fn is_open_in(values: [u8], gate: Gate?) -> Bool {
  Gate { recipe, verdict, is_negated } = gate else return true
  (recipe.judge(values, 0) == verdict) != is_negated
}

test "a frame's losses are those of the plain version" (seed: u32) {
  var rng = random.new(seed)
  tour = plain.any_tour(edit rng, is_mixing: each(false, true))
  swaps = patch_of_tour(tour)
  for _ in 0..8 {
    frame = plain.any_frame(edit rng, tour.touring)
    expect lost_in(frame, swaps) == tour.lost(frame)
  }
}

const models = """
  universes 1
  model Spot 4
    dimmer 1+2
    level prism 3 rest 10
    wheel color 4
      slot open 0-9 #ffffff
      slot congo 10-19 #2000a0
      slot spin 200-255
  model Head 2
    dimmer 1
    wheel color 2
      slot white 0-49 #ffffff
      slot blue 50-99 #0000ff
  model Flood 2
    dimmer 1
    wheel color 2
      slot clear 0-9
  model Strip 1
    level red 1
  """

fn lost(model: Str, swaps: Str, frame: [u8]) -> List<Text> {
  lost_in(frame, patch_of("{models}\nlamp A {model} 1/1", "{models}\nlamp B Head 1/1", swaps))
}

test lost {
  "Spot", "B replaces A", [255, 255, 10, 9] => []
  "Spot", "B replaces A", [0, 0, 99, 10]    => []
  "Spot", "B replaces A", [0, 1, 9, 0]      => ["A on B: prism is lost"]
  "Spot", "B replaces A", [1, 0, 10, 19]    => ["A on B: color congo becomes blue"]
  "Spot", "B replaces A", [1, 0, 10, 20]    => ["A on B: color is between slots"]
  "Spot", "B replaces A", [1, 0, 10, 255]   => ["A on B: color spin is lost"]
  "Flood", "B replaces A", [1, 0]           => ["A on B: color clear is lost"]
  "Flood", "B replaces A", [0, 0]           => []
  "Spot", "", [1, 0, 10, 0]                 => ["A has no replacement"]
  "Spot", "", [0, 0, 99, 10]                => []
  "Strip", "", [1]                          => ["A has no replacement"]
  "Strip", "B replaces A", [1]              => ["A on B: nothing raises the dimmer"]
  "Strip", "B replaces A", [0]              => []
}

const led = "level red 1\nlevel green 2\nlevel blue 3"
const wash = "{led}\ndimmer 4"
const flags = "level cyan 1\nlevel magenta 2\nlevel yellow 3\ndimmer 4"
const gels = "wheel color 5\nslot open 0-9\nslot congo 10-19 #2000a0\nslot spin 20-29"
const head = "dimmer 1\nwheel color 2\nslot open 0-9 #ffffff\nslot blue 10-19 #0000ff"

// What's lost with --mix between two lamps that have these controls.
fn lost_in_mix(original: Str, replacement: Str, frame: [u8]) -> List<Text> {
  lost_in(frame, patch_of_pair(original, replacement, is_mixing: true))
    .map(message => "{message.trim_prefix("A on B: ")}")
}

test lost_in_mix {
  "dimmer 1\n{gels}", led, [9, 0, 0, 0, 9]         => []
  "dimmer 1\n{gels}", led, [9, 0, 0, 0, 10]        => []
  "dimmer 1\n{gels}", led, [9, 0, 0, 0, 20]        => ["color is lost"]
  "dimmer 1\n{gels}", led, [9, 0, 0, 0, 30]        => ["color is lost"]
  "{flags}\n{gels}", head, [0, 0, 0, 9, 10]        => ["color congo becomes blue"]
  "{flags}\n{gels}", head, [1, 0, 0, 9, 10]        => ["mix becomes blue"]
  "{flags}\n{gels}", head, [0, 0, 0, 9, 30]        => ["color is between slots"]
  "{flags}\n{gels}", head, [1, 0, 0, 9, 30]        => ["color is lost"]
  "{flags}\n{gels}", head, [65, 0, 0, 9, 20]       => ["color is lost", "mix becomes open"]
  "{flags}\n{gels}", "dimmer 1", [0, 0, 64, 9, 10] => ["color is lost"]
  flags, "dimmer 1", [0, 0, 65, 9]                 => ["mix is lost"]
  flags, "dimmer 1", [0, 0, 65, 0]                 => []
  led, "dimmer 1", [4, 4, 3]                       => []
  led, "dimmer 1", [3, 3, 2]                       => ["mix is lost"]
  led, "dimmer 1", [0, 0, 0]                       => []
  "{wash}\nlevel cyan 5", flags, [1, 2, 3, 9, 9]   => ["cyan is lost"]
  "{led}\nlevel white 4", wash, [9, 0, 0, 0]       => ["nothing raises the dimmer"]
}
