// A rig is a set of lamps, each on its own run of channels in a frame.

pub const universe_size = 512
pub const max_universes = 63_999  // sACN has no more.

pub type Universes = Int where 1 <= it <= max_universes

// A byte's position in a frame, counted from 0 across all the universes.
pub type Channel = Int where 0 <= it < max_universes * universe_size

// How many channels a lamp takes up.
pub type Footprint = Int where 1 <= it <= universe_size

pub data Color { red: u8, green: u8, blue: u8 }

// The values from `low` to `high` select this slot. A gobo or a spin has no color.
pub data Slot { name: Text, low: u8, high: u8, color: Color? = none } where low <= high

pub fn Slot.has(self, value: u8) -> Bool { @low <= value <= @high }

// Only a level can be reversed, so no rig can turn a dimmer upside down.
pub type Kind = dimmer | level(is_reversed: Bool) | wheel(slots: List<Slot>)

// One byte of a control, and the value that it holds when nothing drives it.
pub data Byte { channel: Channel, rest: u8 = 0 }

pub data Control { name: Text, kind: Kind, coarse: Byte, fine: Byte? = none }

pub fn Control.bytes(self) -> List<Byte> {
  if @fine is some(fine) { [@coarse, fine] } else { [@coarse] }
}

pub fn Control.uses(self, channel: Channel) -> Bool {
  @coarse.channel == channel or (@fine is some(fine) and fine.channel == channel)
}

pub data Lamp { name: Text, start: Channel, size: Footprint, controls: List<Control> = [] }

pub fn Lamp.end(self) -> Size { @start + @size }

pub fn Lamp.dimmer(self) -> read Control? { @controls.first_where(c => c.kind is :dimmer) }

// Returns the control of this lamp that does the same job as `other`, which is another lamp's.
pub fn Lamp.counterpart(self, other: Control) -> read Control? {
  @controls.first_where(control => match (control.kind, other.kind) {
    (:dimmer, :dimmer) => true
    (:level(_), :level(_)) | (:wheel(_), :wheel(_)) => control.name == other.name
    else => false
  })
}

// Whether its controls are within its own channels, and no two of their bytes share one.
pub fn Lamp.is_sound(self) -> Bool {
  every i, control in @controls {
    @fits(control.coarse, i)
      and (if control.fine is some(fine) {
        @fits(fine, i) and fine.channel != control.coarse.channel
      } else {
        true
      })
  }
}

fn Lamp.fits(self, byte: Byte, owner: Int) -> Bool {
  @start <= byte.channel < @end()
    and every i, control in @controls { i == owner or not control.uses(byte.channel) }
}

pub spec fn has_dimmer(lamp: Lamp) -> Bool {
  any control in lamp.controls { control.kind is :dimmer }
}

spec fn overlap(a: Lamp, b: Lamp) -> Bool {
  a.start < b.start + b.size and b.start < a.start + a.size
}

// `owners` has the position in `lamps` of the lamp that's on each channel.
pub type Rig { pub readonly lamps: List<Lamp>, pub readonly owners: List<Size?> }
  // No two lamps share a channel.
  claim every i, a in @lamps {
    every j, b in @lamps { i == j or not overlap(a, b) }
  }
  claim universe_size <= @owners.size <= max_universes * universe_size
  claim every lamp in @lamps { lamp.end() <= @owners.size and lamp.is_sound() }
  claim every channel, owner in @owners {
    if owner is some(i) {
      i < @lamps.size and @lamps[i].start <= channel < @lamps[i].end()
    }
  }
  claim every i, lamp in @lamps {
    every channel in lamp.start..lamp.end() { @owners[channel] == i }
  }

pub fn Rig.new(universes: Universes) -> Rig {
  claim result.lamps.is_empty() and result.frame_size() == universes * universe_size

  Rig { lamps: [], owners: List<Size?>.filled(universes * universe_size, none) }
}

pub fn Rig.frame_size(self) -> Size { @owners.size }

// `channel` is the first one that the new lamp would share with `other`.
pub data Overlap { other: Text, channel: Channel }

pub fn Rig.add(edit self, lamp: Lamp) {
  require lamp.end() <= @frame_size(), lamp.is_sound()
  claim fails == any other in old @lamps { overlap(lamp, other) }
  claim @lamps == if succeeds { old @lamps + [lamp] } else { old @lamps }
  claim @frame_size() == old @frame_size()

  for channel in lamp.start..lamp.end() {
    if @owners[channel] is some(other) { fail Overlap { other: @lamps[other].name, channel } }
  }

  // Two lamps that overlap both have the later of their first channels.
  prove every other in @lamps {
    not overlap(lamp, other) or @owners[max(lamp.start, other.start)] is not none
  }

  for channel in lamp.start..lamp.end() { @owners[channel] = @lamps.size }
  @lamps.push(lamp)
}

// Writes a channel as an electrician does: UNIVERSE/ADDRESS, both counted from 1.
pub fn address(channel: Channel) -> Text {
  "{channel / universe_size + 1}/{channel % universe_size + 1}"
}
