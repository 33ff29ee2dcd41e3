import random
import ./plain
import ./rig_file
import ./samples { patch_of, patch_of_pair }

const models = "universes 1\nmodel Par 1\ndimmer 1\nmodel Fog 1\nlevel fog 1"
const touring_rig = "{models}\nlamp Par Par 1/1\nlamp Fog Fog 1/2"
const venue_rig = "{models}\nlamp A Par 1/1\nlamp B Par 1/2\nlamp Haze Fog 1/3"

fn replaced_by(swaps: Str) -> List<Size?> { patch_of(touring_rig, venue_rig, swaps).replaced }

test "a touring lamp can have several replacements, or none" {
  expect replaced_by("A replaces Par\nB replaces Par") == [0, 0, none]
  expect replaced_by("Haze replaces Fog\nA replaces Fog") == [1, none, 1]
  expect replaced_by("") == [none, none, none]
}

fn refusal(swaps: Str) -> Text {
  _ = replaced_by(swaps) catch e { return "{e.line}: {e.message}" }
  "accepted"
}

test refusal {
  "A Par"                          => "1: expected 'VENUE_LAMP replaces TOURING_LAMP'"
  "Par replaces A"                 => "1: the venue has no lamp named Par"
  "A replaces B"                   => "1: the tour has no lamp named B"
  "A replaces Par\nA replaces Fog" => "2: A already replaces Par"
  "Haze replaces Par"              => "1: Haze has no dimmer, so it would stay lit when Par is out"
}

test "any swap is refused just if the plain version refuses it" (seed: u32) {
  var rng = random.new(seed)
  tour = plain.any_tour(edit rng, is_mixing: each(false, true))
  (touring, venue) = (rig_file.parse(tour.touring.text()), rig_file.parse(tour.venue.text()))
  for unit in tour.touring.units {
    for other in tour.venue.units {
      line = "{other.name} replaces {unit.name}"
      is_accepted = {
        _ = parse(touring, venue, line, tour.is_mixing)
        true
      } catch _ {
        false
      }

      expect is_accepted == plain.is_allowed(unit, other, tour.is_mixing)
    }
  }
}

const rgb = "level red 1\nlevel green 2\nlevel blue 3"
const cmy = "level cyan 4\nlevel magenta 5\nlevel yellow 6"

// Swaps two lamps that have these controls.
fn swap_refusal(original: Str, replacement: Str, is_mixing: Bool) -> Text {
  _ = patch_of_pair(original, replacement, is_mixing) catch e { return e.message }
  "accepted"
}

test "an LED par can replace a lamp with a dimmer, but only with --mix" {
  refused = "B has no dimmer, so it would stay lit when A is out"
  led_par =
    rgb + each("", "\nlevel white 4") + each("", "\nlevel amber 5+6") + each("", "\nwheel strobe 7")
  expect swap_refusal("dimmer 1", led_par, is_mixing: true) == "accepted"
  expect swap_refusal("dimmer 1", led_par, is_mixing: false) == refused

  other = each(
    "{cmy}",
    "{cmy}\nlevel white 7",
    "{rgb}\nlevel zoom 7",
    "{rgb}\nlevel White 7",
    "{rgb}\nlevel white 4\nlevel amber 5\nlevel uv 6",
    "{rgb}\n{cmy}",
    rgb.replace("level b", "wheel b"),
    rgb.replace("blue", "white"),
  )
  expect swap_refusal("dimmer 1", other, is_mixing: true) == refused
}

test "with --mix, an LED par's replacement needs a dimmer or an RGB mixer" {
  expect swap_refusal(rgb, each("dimmer 1", "{rgb}\nlevel white 7"), is_mixing: true) == "accepted"

  stays_lit = "B has no dimmer or RGB mixer, so it would stay lit when A is out"
  partial = "B has only part of a mixer and no dimmer, so it can't show the colors of A"
  (other, message) = each(
    ("{cmy}", stays_lit),
    ("level red 1\nlevel green 2", partial),
    ("wheel color 1", stays_lit),
  )
  expect swap_refusal(rgb, other, is_mixing: true) == message
  expect swap_refusal(rgb, other, is_mixing: false) == "accepted"
  expect swap_refusal("{rgb}\nlevel white 7", other, is_mixing: true) == "accepted"
}

test "with --mix, a mixer can't be replaced by part of one" {
  original = each(rgb, "{rgb}\ndimmer 7", "{cmy}\ndimmer 7")
  partial = "dimmer 7\nlevel {each("red", "green", "blue")} 1"
  expect swap_refusal(original, partial, is_mixing: true)
    == "B has only part of a mixer, so it can't show the colors of A"
  expect swap_refusal(original, partial, is_mixing: false) == "accepted"

  // --mix leaves a lamp with white and no dimmer alone, and a plain dimmer has no mixer.
  expect swap_refusal(each("{rgb}\nlevel white 7", "dimmer 1"), partial, is_mixing: true)
    == "accepted"

  other = each("{partial}\n{cmy}", "dimmer 7\nwheel red 1", "dimmer 7\nlevel cyan 1")
  expect swap_refusal(original, other, is_mixing: true) == "accepted"
}
