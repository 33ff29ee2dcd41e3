// A patch is the two rigs, and which of the venue's lamps replaces which touring lamp.
import ./lines { problem }
import ./rig { Lamp, Rig, has_dimmer }

// For each of the venue's lamps, `replaced` has the position of the touring lamp that it replaces.
pub type Patch {
  pub readonly touring: Rig,
  pub readonly venue: Rig,
  pub readonly replaced: List<Size?>,
}
  claim @replaced.size == @venue.lamps.size
  claim every original in @replaced {
    if original is some(at) { at < @touring.lamps.size }
  }

  // A lamp that has a dimmer is only replaced by lamps that have one.
  claim every at, original in @replaced {
    if original is some(i) { can_replace(@venue.lamps[at], @touring.lamps[i]) }
  }

fn can_replace(replacement: Lamp, original: Lamp) -> Bool {
  claim result == (has_dimmer(replacement) or not has_dimmer(original))

  replacement.dimmer() is not none or original.dimmer() is none
}

// Reads lines such as "House3 replaces Spot1".
pub fn parse(take touring: Rig, take venue: Rig, file: [u8]) -> Patch {
  touring_lamps = positions(touring)
  venue_lamps = positions(venue)
  replaced = List<Size?>.filled(venue.lamps.size, none)
  var patch = Patch { touring, venue, replaced }
  lines.each_line(file, words => {
    [replacement, "replaces", original] =
      words else fail problem("expected 'VENUE_LAMP replaces TOURING_LAMP'")

    patch.swap(
      venue_lamps.get(replacement) else fail problem("the venue has no lamp named {replacement}"),
      touring_lamps.get(original) else fail problem("the tour has no lamp named {original}"),
    )
  })

  patch
}

fn positions(described: Rig) -> Map<Text, Size> {
  var by_name = Map<Text, Size>()
  by_name.reserve(described.lamps.size)
  for at, lamp in described.lamps { by_name[lamp.name] = at }
  by_name
}

fn Patch.swap(edit self, venue_lamp: Size, touring_lamp: Size) {
  require venue_lamp < @venue.lamps.size, touring_lamp < @touring.lamps.size

  replacement = @venue.lamps[venue_lamp]
  original = @touring.lamps[touring_lamp]
  if @replaced[venue_lamp] is some(earlier) {
    fail problem("{replacement.name} already replaces {@touring.lamps[earlier].name}")
  }

  if not can_replace(replacement, original) {
    fail problem(
      "{replacement.name} has no dimmer, so it would stay lit when {original.name} is out"
    )
  }

  @replaced[venue_lamp] = touring_lamp
}
