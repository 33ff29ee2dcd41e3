// A patch is the two rigs, and which of the venue's lamps replaces which touring lamp.
import ./by_hand
import ./lines { problem }
import ./rig { Lamp, Rig }

// For each of the venue's lamps, `replaced` has the position of the touring lamp that it replaces.
// `is_mixing` is the option --mix.
pub type Patch {
  pub readonly touring: Rig,
  pub readonly venue: Rig,
  pub readonly replaced: List<Size?>,
  pub readonly is_mixing: Bool,
}
  claim @replaced.size == @venue.lamps.size
  claim every original in @replaced {
    if original is some(at) { at < @touring.lamps.size }
  }

  // A lamp that can be put out is only replaced by lamps that can.
  claim every at, original in @replaced {
    if original is some(i) {
      by_hand.can_go_out_with(@venue.lamps[at], @touring.lamps[i], @is_mixing)
    }
  }

  // A mixer that --mix applies to isn't replaced by part of one.
  claim every at, original in @replaced {
    if original is some(i) {
      not by_hand.leaves_part_of_mixer(self, @venue.lamps[at], @touring.lamps[i])
    }
  }

// Whether --mix applies to this touring lamp.
pub fn Patch.mixes(self, original: Lamp) -> Bool {
  claim result == by_hand.is_mixed(self, original)

  @is_mixing and (original.dimmer() is not none or original.is_led_par())
}

// Reads lines such as "House3 replaces Spot1".
pub fn parse(take touring: Rig, take venue: Rig, file: [u8], is_mixing: Bool = false) -> Patch {
  touring_lamps = positions(touring)
  venue_lamps = positions(venue)
  replaced = List<Size?>.filled(venue.lamps.size, none)
  var patch = Patch { touring, venue, replaced, is_mixing }
  lines.each_line(file, words => {
    [replacement, "replaces", original] =
      words else fail problem("expected 'VENUE_LAMP replaces TOURING_LAMP'")

    patch.swap(
      venue_lamps.get(replacement) else fail problem("the venue has no lamp named {replacement}"),
      touring_lamps.get(original) else fail problem("the tour has no lamp named {original}"),
    )
  })

  patch
}

fn positions(described: Rig) -> Map<Text, Size> {
  var by_name = Map<Text, Size>()
  by_name.reserve(described.lamps.size)
  for at, lamp in described.lamps { by_name[lamp.name] = at }
  by_name
}

fn Patch.swap(edit self, venue_lamp: Size, touring_lamp: Size) {
  require venue_lamp < @venue.lamps.size, touring_lamp < @touring.lamps.size

  replacement = @venue.lamps[venue_lamp]
  original = @touring.lamps[touring_lamp]
  if @replaced[venue_lamp] is some(earlier) {
    fail problem("{replacement.name} already replaces {@touring.lamps[earlier].name}")
  }

  if @refusal(replacement, original) is some(why) {
    fail problem(why.message(replacement.name, original.name))
  }

  @replaced[venue_lamp] = touring_lamp
}

// Why a venue lamp can't replace a touring lamp.
type Refusal = part_of_mixer(has_dimmer: Bool) | no_dimmer | no_dimmer_or_rgb_mixer

// Returns none if the swap is allowed.
fn Patch.refusal(self, replacement: Lamp, original: Lamp) -> Refusal? {
  claim (result is some(:part_of_mixer(_)))
    == by_hand.leaves_part_of_mixer(self, replacement, original)
  claim (result is none | some(:part_of_mixer(true)))
    == by_hand.can_go_out_with(replacement, original, @is_mixing)

  has_dimmer = replacement.dimmer() is not none
  if @mixes(original) and original.mixer() is not none and replacement.has_part_of_mixer() {
    return :part_of_mixer(has_dimmer)
  }

  if has_dimmer { return none }

  // With --mix, a par's levels can do a dimmer's job.
  if original.dimmer() is not none and not (@is_mixing and replacement.is_venue_par()) {
    return :no_dimmer
  }

  // With --mix, an LED par goes out by its mixer, which only an RGB mixer can follow.
  if @is_mixing and original.is_led_par() and replacement.mixer()?.is_cmy != false {
    return :no_dimmer_or_rgb_mixer
  }

  none
}

fn Refusal.message(self, replacement: Str, original: Str) -> Text {
  no_colors = "so it can't show the colors of {original}"
  stays_lit = "so it would stay lit when {original} is out"
  match self {
    :part_of_mixer(true) => "{replacement} has only part of a mixer, {no_colors}"
    :part_of_mixer(false) => "{replacement} has only part of a mixer and no dimmer, {no_colors}"
    :no_dimmer => "{replacement} has no dimmer, {stays_lit}"
    :no_dimmer_or_rgb_mixer => "{replacement} has no dimmer or RGB mixer, {stays_lit}"
  }
}
