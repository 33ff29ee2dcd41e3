import random
import ./patch
import ./plain
import ./rig_file

fn routes_for(touring: Str, venue: Str, swaps: Str, is_mixing: Bool = false) -> List<Route> {
  parsed = patch.parse(rig_file.parse(touring), rig_file.parse(venue), swaps, is_mixing)
  List.filled_by(parsed.venue.universes(), universe => plan(parsed, universe)).flatten()
}

test "the routes match a plain translation" (seed: u32) {
  var rng = random.new(seed)
  tour = plain.any_tour(edit rng, is_mixing: each(false, true))
  routes = routes_for(tour.touring.text(), tour.venue.text(), tour.swaps_text(), tour.is_mixing)
  for _ in 0..8 {
    frame = plain.any_frame(edit rng, tour.touring)
    expect routes.map(route => route.value(frame)) == tour.translate(frame)
  }
}

test "white and amber don't change a par's red, green or blue" (seed: u32) {
  var rng = random.new(seed)
  tour = plain.any_tour(edit rng, is_mixing: true)
  var bare = copy tour.venue, removed = List<Int>()
  for edit unit in bare.units {
    for knob in unit.knobs {
      if knob.name is "white" | "amber" { removed.extend(knob.bytes) }
    }

    unit.knobs.retain(knob => knob.name is not "white" | "amber")
  }

  frame = plain.any_frame(edit rng, tour.touring)
  var with_extras = mixed_frame(tour, tour.venue, frame)
  for channel in removed { with_extras[channel] = 0 }
  expect with_extras == mixed_frame(tour, bare, frame)
}

fn mixed_frame(tour: plain.Tour, venue: plain.Stage, frame: [u8]) -> List<u8> {
  routes_for(tour.touring.text(), venue.text(), tour.swaps_text(), is_mixing: true)
    .map(route => route.value(frame))
}

// Sends two bytes from a lamp with the control `from` to one with the control `to`.
fn sent(from: Str, to: Str, options: Str, bytes: [u8]) -> List<u8> {
  routes = routes_for(
    "universes 1\nmodel M 2\n{from}\nlamp A M 1/1",
    "universes 1\nmodel M 2\n{to}\nlamp B M 1/1 {options}",
    "B replaces A",
  )
  routes[..2].map(route => route.value(bytes))
}

test sent {
  "dimmer 1", "dimmer 1+2", "", [255, 7]                                => [255, 255]
  "dimmer 1", "dimmer 1+2 rest 999", "", [0, 7]                         => [0, 0]
  "dimmer 1+2", "dimmer 2", "", [255, 255]                              => [0, 255]
  "dimmer 1+2", "dimmer 1", "", [0, 255]                                => [0, 0]
  "level pan 1+2", "level pan 2+1", "", [10, 20]                        => [20, 10]
  "level pan 1+2", "level pan 1+2", "reversed pan", [10, 20]            => [245, 235]
  "level pan 1", "level pan 1+2", "reversed pan", [0, 20]               => [255, 255]
  "level pan 1", "level tilt 1+2 rest 32769", "reversed tilt", [10, 20] => [128, 1]
  "level color 1", "wheel color 1 rest 5", "", [10, 20]                 => [5, 0]
}

// What a par's white is sent with --mix. The touring lamp has a dimmer, and then `from`.
fn white(from: Str, to: Str, reversed: (Bool, Bool), bytes: [u8]) -> List<u8> {
  options =
    [reversed.0, reversed.1].map(is_reversed => if is_reversed { "reversed white" } else { "" })
  rgb = "level red 3\nlevel green 4\nlevel blue 5"
  routes = routes_for(
    "universes 1\nmodel M 3\ndimmer 1\n{from}\nlamp A M 1/1 {options[0]}",
    "universes 1\nmodel M 6\n{rgb}\n{to}\nlamp B M 1/1 {options[1]}",
    "B replaces A",
    is_mixing: true,
  )
  routes[..2].map(route => route.value(bytes))
}

test white {
  "level white 2", "level white 1+2", (false, false), [255, 200]       => [200, 200]
  "level white 2+3", "level white 1+2", (false, false), [255, 10, 20]  => [10, 20]
  "level white 2+3", "level white 1", (false, true), [255, 10, 20]     => [245, 0]
  "level white 2", "level white 1", (true, false), [128, 55]           => [100, 0]
  "level white 2", "level white 1", (true, true), [128, 55]            => [155, 0]
  "level white 2", "level white 1+2", (true, true), [0, 55]            => [255, 255]
  "level white 2", "level white 1\ndimmer 6", (false, false), [0, 200] => [200, 0]
  "", "level white 1+2 rest 258", (false, false), [1]                  => [1, 2]
  "", "level white 1+2 rest 258", (false, false), [0]                  => [0, 0]
  "", "level white 1", (false, true), [1]                              => [0, 0]
  "", "level white 1", (false, true), [0]                              => [255, 0]
}
