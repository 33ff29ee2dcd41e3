// README.md's rules for translating a frame, for claims to use. They work on whole values, a
// control at a time, and know nothing of routes or shuffles. None of this is compiled.
import ./patch { Patch }
import ./rig { Control, Lamp }
import ./wheel

// Whether `sent` is the venue's frame for the touring frame `recorded`.
pub spec fn is_translation(swaps: Patch, recorded: [u8], sent: [u8]) -> Bool {
  sent.size == swaps.venue.owners.size
    and every channel, byte in sent { is_right(swaps, recorded, channel, byte) }
}

// Whether one of the venue's channels should get this byte.
pub spec fn is_right(swaps: Patch, recorded: [u8], channel: Int, byte: Int) -> Bool {
  is_used = any lamp in swaps.venue.lamps {
    any control in lamp.controls { has_channel(lamp, control, channel) }
  }

  (is_used or byte == 0) and every at, lamp in swaps.venue.lamps {
    every control in lamp.controls {
      if has_channel(lamp, control, channel) {
        byte == byte_of(wanted(swaps, at, control, recorded), control, channel - lamp.start)
      }
    }
  }
}

pub spec fn has_channel(lamp: Lamp, control: Control, channel: Int) -> Bool {
  channel == lamp.start + control.coarse.offset
    or (control.fine is some(fine) and channel == lamp.start + fine.offset)
}

pub spec fn byte_of(value: Int, control: Control, offset: Int) -> Int {
  if control.fine is none { return value }
  if offset == control.coarse.offset { value / 256 } else { value % 256 }
}

// The value for a control of the venue's lamp that has this position.
pub spec fn wanted(swaps: Patch, lamp: Int, control: Control, recorded: [u8]) -> Int {
  replaced = (swaps.replaced.get(lamp) else none) else return rest(control)
  original = swaps.touring.lamps[replaced]
  source = counterpart(original, control) else return rest(control)
  converted(value(original, source, recorded), source, control)
}

// A control drives the one of the same kind and name.
pub spec fn counterpart(lamp: Lamp, control: Control) -> Control? {
  lamp.controls.first_where(other => match (other.kind, control.kind) {
    (:dimmer, :dimmer) => true
    (:level(_), :level(_)) | (:wheel(_), :wheel(_)) => other.name == control.name
    else => false
  })
}

spec fn converted(number: Int, from: Control, to: Control) -> Int {
  if (from.kind, to.kind) is (:wheel(touring), :wheel(venue)) {
    return wheel.sent(touring, venue, rest(to), number)
  }

  turned = if is_reversed(from) == is_reversed(to) { number } else { full(from) - number }
  if full(from) < full(to) { return turned * 257 }
  if full(from) > full(to) { turned / 256 } else { turned }
}

spec fn is_reversed(control: Control) -> Bool { control.kind is :level(true) }

// A control's value in a frame.
pub spec fn value(lamp: Lamp, control: Control, frame: [u8]) -> Int {
  coarse = byte_at(frame, lamp.start + control.coarse.offset)
  fine = control.fine else return coarse
  coarse * 256 + byte_at(frame, lamp.start + fine.offset)
}

// A spec needs a value for every input. No claim relies on the 0, since frames are always whole.
pub spec fn byte_at(bytes: [u8], at: Int) -> u8 { bytes.get(at) else 0 }

pub spec fn rest(control: Control) -> Int {
  fine = control.fine else return control.coarse.rest
  control.coarse.rest * 256 + fine.rest
}

pub spec fn full(control: Control) -> Int {
  if control.fine is none { 255 } else { 65_535 }
}

// In any translation, a dimmer at zero stays at zero, and one at full stays full.
pub proof fn dimmers_keep_their_ends(swaps: Patch, recorded: [u8], sent: [u8]) {
  require is_translation(swaps, recorded, sent)
  claim every at, lamp in swaps.venue.lamps {
    every to in lamp.controls {
      if to.kind is :dimmer and swaps.replaced[at] is some(replaced) {
        original = swaps.touring.lamps[replaced]
        if original.controls.first_where(control => control.kind is :dimmer) is some(from) {
          (value(original, from, recorded) > 0 or value(lamp, to, sent) == 0)
            and (value(original, from, recorded) < full(from) or value(lamp, to, sent) == full(to))
        }
      }
    }
  }
}
