// Builds the rigs and patches that tests start from.
import ./patch { Patch }
import ./plain
import ./rig_file

// A lamp with a model of its own. `controls` has that model's lines, and `reversed` has the names
// of any levels that run backward.
pub data SampleLamp { name: Text, size: Int, controls: Text, reversed: Text = "" }

pub fn SampleLamp.new(name: Str, size: Int, controls: Str, reversed: Str = "") -> SampleLamp {
  SampleLamp { name, size, controls, reversed }
}

// Describes a rig that has these lamps one after another, starting at 1/1.
pub fn rig_text(lamps: [SampleLamp]) -> Text {
  var text = "universes 1\n", address = 1
  for SampleLamp { name, size, controls, reversed } in lamps {
    option = if reversed.is_empty() { "" } else { " reversed {reversed}" }
    text.add("model {name} {size}\n{controls}\nlamp {name} {name} 1/{address}{option}\n")
    address += size
  }

  text
}

pub fn patch_of(touring: Str, venue: Str, swaps: Str, is_mixing: Bool = false) -> Patch {
  patch.parse(rig_file.parse(touring), rig_file.parse(venue), swaps, is_mixing)
}

pub fn patch_of_tour(tour: plain.Tour) -> Patch {
  patch_of(tour.touring.text(), tour.venue.text(), tour.swaps_text(), tour.is_mixing)
}

// The venue's lamp B replaces the touring lamp A. They have these controls and reversed levels.
pub fn patch_of_pair(
  original: Str,
  replacement: Str,
  is_mixing: Bool = false,
  reversed: (Str, Str) = ("", ""),
) -> Patch {
  touring = rig_text([SampleLamp("A", 8, original, reversed.0)])
  venue = rig_text([SampleLamp("B", 8, replacement, reversed.1)])
  patch_of(touring, venue, "B replaces A", is_mixing)
}
