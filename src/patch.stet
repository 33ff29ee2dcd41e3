// A patch is the two rigs, and which of the venue's lamps replaces which touring lamp.
import ./by_hand
import ./lines { problem }
import ./rig { Lamp, Rig, has_dimmer }

// For each of the venue's lamps, `replaced` has the position of the touring lamp that it replaces.
// `is_mixing` is the option --mix.
pub type Patch {
  pub readonly touring: Rig,
  pub readonly venue: Rig,
  pub readonly replaced: List<Size?>,
  pub readonly is_mixing: Bool,
}
  claim @replaced.size == @venue.lamps.size
  claim every original in @replaced {
    if original is some(at) { at < @touring.lamps.size }
  }

  // A lamp that can be put out is only replaced by lamps that can.
  claim every at, original in @replaced {
    if original is some(i) { may_replace(@venue.lamps[at], @touring.lamps[i], @is_mixing) }
  }

  // A mixer that --mix applies to isn't replaced by part of one.
  claim every at, original in @replaced {
    if original is some(i) and by_hand.is_mixed(self, @touring.lamps[i]) {
      by_hand.mixer(@touring.lamps[i]) is none or not by_hand.has_part_of_mixer(@venue.lamps[at])
    }
  }

pub spec fn may_replace(replacement: Lamp, original: Lamp, is_mixing: Bool) -> Bool {
  if has_dimmer(replacement) { return true }
  if is_mixing and by_hand.is_led_par(original) {
    return by_hand.mixer(replacement)?.is_cmy == false
  }

  not has_dimmer(original) or (is_mixing and by_hand.is_venue_par(replacement))
}

fn can_replace(replacement: Lamp, original: Lamp, is_mixing: Bool) -> Bool {
  claim result == may_replace(replacement, original, is_mixing)

  if replacement.dimmer() is not none { return true }
  if original.dimmer() is not none { return is_mixing and replacement.is_venue_par() }
  not (is_mixing and original.is_led_par()) or replacement.mixer()?.is_cmy == false
}

// Whether --mix applies to this touring lamp.
pub fn Patch.mixes(self, original: Lamp) -> Bool {
  claim result == by_hand.is_mixed(self, original)

  @is_mixing and (original.dimmer() is not none or original.is_led_par())
}

// Reads lines such as "House3 replaces Spot1".
pub fn parse(take touring: Rig, take venue: Rig, file: [u8], is_mixing: Bool = false) -> Patch {
  touring_lamps = positions(touring)
  venue_lamps = positions(venue)
  replaced = List<Size?>.filled(venue.lamps.size, none)
  var patch = Patch { touring, venue, replaced, is_mixing }
  lines.each_line(file, words => {
    [replacement, "replaces", original] =
      words else fail problem("expected 'VENUE_LAMP replaces TOURING_LAMP'")

    patch.swap(
      venue_lamps.get(replacement) else fail problem("the venue has no lamp named {replacement}"),
      touring_lamps.get(original) else fail problem("the tour has no lamp named {original}"),
    )
  })

  patch
}

fn positions(described: Rig) -> Map<Text, Size> {
  var by_name = Map<Text, Size>()
  by_name.reserve(described.lamps.size)
  for at, lamp in described.lamps { by_name[lamp.name] = at }
  by_name
}

fn Patch.swap(edit self, venue_lamp: Size, touring_lamp: Size) {
  require venue_lamp < @venue.lamps.size, touring_lamp < @touring.lamps.size

  replacement = @venue.lamps[venue_lamp]
  original = @touring.lamps[touring_lamp]
  if @replaced[venue_lamp] is some(earlier) {
    fail problem("{replacement.name} already replaces {@touring.lamps[earlier].name}")
  }

  can_go_out = can_replace(replacement, original, @is_mixing)
  if @mixes(original) and original.mixer() is not none and replacement.has_part_of_mixer() {
    also = if can_go_out { "" } else { " and no dimmer" }
    fail problem(
      "{replacement.name} has only part of a mixer{also}, so it can't show the colors of {original.name}"
    )
  }

  if not can_go_out {
    needed = if original.dimmer() is none { "dimmer or RGB mixer" } else { "dimmer" }
    fail problem(
      "{replacement.name} has no {needed}, so it would stay lit when {original.name} is out"
    )
  }

  @replaced[venue_lamp] = touring_lamp
}
