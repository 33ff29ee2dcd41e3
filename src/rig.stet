// A rig is a set of lamps, each on its own run of channels in a frame.
import ./by_hand

pub const universe_size = 512
pub const max_universes = 63_999  // sACN has no more.
pub const max_frame_size = max_universes * universe_size

pub type Universes = Int where 1 <= it <= max_universes

// A byte's position in a frame, counted from 0 across all the universes.
pub type Channel = Int where 0 <= it < max_frame_size

// A byte's position in a lamp, counted from 0.
pub type Offset = Int where 0 <= it < universe_size

// How many channels a lamp takes up.
pub type Footprint = Int where 1 <= it <= universe_size

pub data Color { red: u8, green: u8, blue: u8 }

// The values from `low` to `high` select this slot. A gobo or a spin has no color.
pub data Slot { name: Text, low: u8, high: u8, color: Color? = none } where low <= high

pub fn Slot.has(self, value: u8) -> Bool { @low <= value <= @high }

// Only a level can be reversed, so no rig can turn a dimmer upside down.
pub type Kind = dimmer | level(is_reversed: Bool) | wheel(slots: List<Slot>)

// One byte of a control, and the value that it holds when nothing drives it.
pub data Byte { offset: Offset, rest: u8 = 0 }

pub data Control { name: Text, kind: Kind, coarse: Byte, fine: Byte? = none }

pub fn Control.bytes(self) -> List<Byte> {
  if @fine is some(fine) { [@coarse, fine] } else { [@coarse] }
}

pub fn Control.slots(self) -> [Slot] {
  if @kind is :wheel(slots) { slots } else { [] }
}

pub fn Control.uses(self, offset: Int) -> Bool {
  @coarse.offset == offset or (@fine is some(fine) and fine.offset == offset)
}

// Lamps of one model share their controls, if they have the same levels reversed.
pub data Lamp { name: Text, start: Channel, size: Footprint, controls: Frozen<List<Control>> }

pub fn Lamp.end(self) -> Size { @start + @size }

pub fn Lamp.dimmer(self) -> read Control? { @controls.first_where(c => c.kind is :dimmer) }

// Returns the control of this lamp that does the same job as `other`, which is another lamp's.
pub fn Lamp.counterpart(self, other: Control) -> read Control? {
  @controls.first_where(control => match (control.kind, other.kind) {
    (:dimmer, :dimmer) => true
    (:level(_), :level(_)) | (:wheel(_), :wheel(_)) => control.name == other.name
    else => false
  })
}

// The levels that set a lamp's red, green and blue. Cyan, magenta and yellow take those away.
pub data Mixer { red: Control, green: Control, blue: Control, is_cmy: Bool }

// Whether a control, of any lamp, is a level that has the name of one of these.
pub fn Mixer.has(self, control: Control) -> Bool {
  control.kind is :level(_)
    and (control.name == @red.name or control.name == @green.name or control.name == @blue.name)
}

pub fn Lamp.mixer(self) -> Mixer? {
  claim result == by_hand.mixer(self)

  @mixer_of("red", "green", "blue", is_cmy: false)
    else @mixer_of("cyan", "magenta", "yellow", is_cmy: true)
}

fn Lamp.mixer_of(self, red: Str, green: Str, blue: Str, is_cmy: Bool) -> Mixer? {
  claim result == by_hand.mixer_of(self, red, green, blue, is_cmy)

  Mixer { red: try @level(red), green: try @level(green), blue: try @level(blue), is_cmy }
}

pub fn Lamp.level(self, name: Str) -> read Control? {
  @controls.first_where(control => control.kind is :level(_) and control.name == name)
}

pub fn Lamp.mixer_has(self, control: Control) -> Bool {
  claim result == by_hand.is_in_mixer(self, control)

  @mixer() is some(m) and m.has(control)
}

pub fn Lamp.has_part_of_mixer(self) -> Bool {
  claim result == by_hand.has_part_of_mixer(self)

  @mixer() is none and (@level("red") else @level("green") else @level("blue")) is not none
}

pub fn Control.is_color_wheel(self) -> Bool { @kind is :wheel(_) and @name == "color" }

pub fn Lamp.color_wheel(self) -> read Control? {
  claim result == by_hand.color_wheel(self)

  @controls.first_where(c => c.is_color_wheel())
}

// On tour, an LED par has an RGB mixer, no other level and no dimmer.
pub fn Lamp.is_led_par(self) -> Bool {
  claim result == by_hand.is_led_par(self)

  mixer = @mixer() else return false
  not mixer.is_cmy and @controls.all(control => control.kind is :wheel(_) or mixer.has(control))
}

pub fn Control.is_white_or_amber(self) -> Bool {
  @kind is :level(_) and (@name == "white" or @name == "amber")
}

// At the venue, it may have white and amber too.
pub fn Lamp.is_venue_par(self) -> Bool {
  claim result == by_hand.is_venue_par(self)

  mixer = @mixer() else return false
  not mixer.is_cmy and @controls.all(control => {
    control.kind is :wheel(_) or mixer.has(control) or control.is_white_or_amber()
  })
}

// Whether its controls are within its own channels, no two of their bytes share one, and no wheel
// has a fine byte.
pub fn Lamp.is_sound(self) -> Bool {
  every i, control in @controls {
    @fits(control.coarse, i)
      and (if control.fine is some(fine) {
        @fits(fine, i) and fine.offset != control.coarse.offset and control.kind is not :wheel(_)
      } else {
        true
      })
  }
}

fn Lamp.fits(self, byte: Byte, owner: Int) -> Bool {
  byte.offset < @size
    and every i, control in @controls { i == owner or not control.uses(byte.offset) }
}

pub spec fn has_dimmer(lamp: Lamp) -> Bool {
  any control in lamp.controls { control.kind is :dimmer }
}

spec fn overlap(a: Lamp, b: Lamp) -> Bool {
  a.start < b.start + b.size and b.start < a.start + a.size
}

// For each channel, `owners` has the number of the lamp that's on it, counted from 1, or else 0.
pub type Rig { pub readonly lamps: List<Lamp>, pub readonly owners: List<u32> }
  // No two lamps share a channel.
  claim every i, a in @lamps {
    every j, b in @lamps { i == j or not overlap(a, b) }
  }
  claim universe_size <= @owners.size <= max_frame_size
  claim @owners.size % universe_size == 0
  claim every lamp in @lamps { lamp.end() <= @owners.size and lamp.is_sound() }
  claim every channel, owner in @owners {
    if owner > 0 {
      owner <= @lamps.size and @lamps[owner - 1].start <= channel < @lamps[owner - 1].end()
    }
  }
  claim every i, lamp in @lamps {
    every channel in lamp.start..lamp.end() { @owners[channel] == i + 1 }
  }

pub fn Rig.new(universes: Universes) -> Rig {
  claim result.lamps.is_empty() and result.frame_size() == universes * universe_size

  Rig { lamps: [], owners: List.filled(universes * universe_size, u32(0)) }
}

pub fn Rig.frame_size(self) -> Size { @owners.size }

pub fn Rig.universes(self) -> Size { @frame_size() / universe_size }

// Returns the position in `lamps` of the lamp that's on a channel.
pub fn Rig.owner(self, channel: Channel) -> Size? {
  require channel < @frame_size()

  if @owners[channel] == 0 { none } else { Int(@owners[channel]) - 1 }
}

// `channel` is the first one that the new lamp would share with `other`.
pub data Overlap { other: Text, channel: Channel }

pub fn Rig.add(edit self, lamp: Lamp) {
  require lamp.end() <= @frame_size(), lamp.is_sound()
  claim fails == any other in old @lamps { overlap(lamp, other) }
  claim @lamps == if succeeds { old @lamps + [lamp] } else { old @lamps }
  claim @frame_size() == old @frame_size()

  for channel in lamp.start..lamp.end() {
    if @owner(channel) is some(other) { fail Overlap { other: @lamps[other].name, channel } }
  }

  // Two lamps that overlap both have the later of their first channels.
  prove every other in @lamps {
    not overlap(lamp, other) or @owners[max(lamp.start, other.start)] > 0
  }

  for channel in lamp.start..lamp.end() { @owners[channel] = u32(@lamps.size + 1) }
  @lamps.push(lamp)
}

// Writes a channel as an electrician does: UNIVERSE/ADDRESS, both counted from 1.
pub fn address(channel: Channel) -> Text {
  "{channel / universe_size + 1}/{channel % universe_size + 1}"
}
