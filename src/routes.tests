import random
import ./plain
import ./samples { patch_of_pair, patch_of_tour }

// Translates a frame by the patch's routes.
fn routed(swaps: Patch, frame: [u8]) -> List<u8> {
  planned = List.filled_by(swaps.venue.universes(), universe => plan(swaps, universe))
  planned.flatten().map(route => route.value(frame))
}

test "the routes match a plain translation" (seed: u32) {
  var rng = random.new(seed)
  tour = plain.any_tour(edit rng, is_mixing: each(false, true))
  swaps = patch_of_tour(tour)
  for _ in 0..8 {
    frame = plain.any_frame(edit rng, tour.touring)
    expect routed(swaps, frame) == tour.translate(frame)
  }
}

test "white and amber don't change a par's red, green or blue" (seed: u32) {
  var rng = random.new(seed)
  tour = plain.any_tour(edit rng, is_mixing: true)
  var bare = copy tour, removed = List<Int>()
  for edit unit in bare.venue.units {
    for knob in unit.knobs {
      if knob.name is "white" | "amber" { removed.extend(knob.bytes) }
    }

    unit.knobs.retain(knob => knob.name is not "white" | "amber")
  }

  frame = plain.any_frame(edit rng, tour.touring)
  var whole = routed(patch_of_tour(tour), frame)
  for channel in removed { whole[channel] = 0 }
  expect whole == routed(patch_of_tour(bare), frame)
}

// Sends two bytes from a lamp with the control `from` to one with the control `to`.
fn sent(from: Str, to: Str, reversed: Str, bytes: [u8]) -> List<u8> {
  routed(patch_of_pair(from, to, reversed: ("", reversed)), bytes)[..2]
}

test sent {
  "dimmer 1", "dimmer 1+2", "", [255, 7]                       => [255, 255]
  "dimmer 1", "dimmer 1+2 rest 999", "", [0, 7]                => [0, 0]
  "dimmer 1+2", "dimmer 2", "", [255, 255]                     => [0, 255]
  "dimmer 1+2", "dimmer 1", "", [0, 255]                       => [0, 0]
  "level pan 1+2", "level pan 2+1", "", [10, 20]               => [20, 10]
  "level pan 1+2", "level pan 1+2", "pan", [10, 20]            => [245, 235]
  "level pan 1", "level pan 1+2", "pan", [0, 20]               => [255, 255]
  "level pan 1", "level tilt 1+2 rest 32769", "tilt", [10, 20] => [128, 1]
  "level color 1", "wheel color 1 rest 5", "", [10, 20]        => [5, 0]
}

// What a par's white is sent with --mix. The touring lamp has a dimmer, and then `from`.
fn white(from: Str, to: Str, reversed: (Str, Str), bytes: [u8]) -> List<u8> {
  rgb = "level red 3\nlevel green 4\nlevel blue 5"
  swaps = patch_of_pair("dimmer 1\n{from}", "{rgb}\n{to}", is_mixing: true, reversed: reversed)
  routed(swaps, bytes)[..2]
}

test white {
  "level white 2", "level white 1+2", ("", ""), [255, 200]         => [200, 200]
  "level white 2+3", "level white 1+2", ("", ""), [255, 10, 20]    => [10, 20]
  "level white 2+3", "level white 1", ("", "white"), [255, 10, 20] => [245, 0]
  "level white 2", "level white 1", ("white", ""), [128, 55]       => [100, 0]
  "level white 2", "level white 1", ("white", "white"), [128, 55]  => [155, 0]
  "level white 2", "level white 1+2", ("white", "white"), [0, 55]  => [255, 255]
  "level white 2", "level white 1\ndimmer 6", ("", ""), [0, 200]   => [200, 0]
  "", "level white 1+2 rest 258", ("", ""), [1]                    => [1, 2]
  "", "level white 1+2 rest 258", ("", ""), [0]                    => [0, 0]
  "", "level white 1", ("", "white"), [1]                          => [0, 0]
  "", "level white 1", ("", "white"), [0]                          => [255, 0]
}
