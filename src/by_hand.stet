// README.md's rules for allowing a swap, translating a frame and losing an effect, for claims to
// use. They work on whole values, a control at a time, and know nothing of routes, shuffles or
// triggers. None of this is compiled.
import ./mix { Shade }
import ./patch { Patch }
import ./rig { Color, Control, Lamp, Mixer, Slot, has_dimmer }
import ./wheel

part by_hand_mix, proofs/by_hand

// Whether a replacement can be put out whenever the touring lamp can. No other swap is allowed.
pub spec fn can_go_out_with(replacement: Lamp, original: Lamp, is_mixing: Bool) -> Bool {
  if has_dimmer(replacement) { return true }
  if is_mixing and is_led_par(original) { return mixer(replacement)?.is_cmy == false }
  not has_dimmer(original) or (is_mixing and is_venue_par(replacement))
}

// Whether `sent` is the venue's frame for the touring frame `recorded`.
pub spec fn is_translation(swaps: Patch, recorded: [u8], sent: [u8]) -> Bool {
  sent.size == swaps.venue.owners.size
    and every channel, byte in sent { is_right(swaps, recorded, channel, byte) }
}

// Whether one of the venue's channels should get this byte.
pub spec fn is_right(swaps: Patch, recorded: [u8], channel: Int, byte: Int) -> Bool {
  is_used = any lamp in swaps.venue.lamps {
    any control in lamp.controls { has_channel(lamp, control, channel) }
  }

  (is_used or byte == 0) and every at, lamp in swaps.venue.lamps {
    every control in lamp.controls {
      if has_channel(lamp, control, channel) {
        byte == byte_of(wanted(swaps, at, control, recorded), control, channel - lamp.start)
      }
    }
  }
}

pub spec fn has_channel(lamp: Lamp, control: Control, channel: Int) -> Bool {
  channel == lamp.start + control.coarse.offset
    or (control.fine is some(fine) and channel == lamp.start + fine.offset)
}

pub spec fn byte_of(value: Int, control: Control, offset: Int) -> Int {
  if control.fine is none { return value }
  if offset == control.coarse.offset { value / 256 } else { value % 256 }
}

// The value for a control of the venue's lamp that has this position.
pub spec fn wanted(swaps: Patch, lamp: Int, control: Control, recorded: [u8]) -> Int {
  replaced = (swaps.replaced.get(lamp) else none) else return rest(control)
  original = swaps.touring.lamps[replaced]
  replacement = swaps.venue.lamps[lamp]
  if is_mixed(swaps, original) and is_set_by_mix(original, replacement, control) {
    return mixed_value(original, replacement, control, recorded)
  }

  source = counterpart(original, control) else return rest(control)
  if is_mixed(swaps, original) and is_in_mixer(original, source) { return rest(control) }
  converted(value(original, source, recorded), source, control)
}

// A control drives the one of the same kind and name.
pub spec fn counterpart(lamp: Lamp, control: Control) -> Control? {
  lamp.controls.first_where(other => match (other.kind, control.kind) {
    (:dimmer, :dimmer) => true
    (:level(_), :level(_)) | (:wheel(_), :wheel(_)) => other.name == control.name
    else => false
  })
}

spec fn converted(number: Int, from: Control, to: Control) -> Int {
  if (from.kind, to.kind) is (:wheel(touring), :wheel(venue)) {
    return wheel.sent(touring, venue, rest(to), number)
  }

  turned = if is_reversed(from) == is_reversed(to) { number } else { full(from) - number }
  if full(from) < full(to) { return turned * 257 }
  if full(from) > full(to) { turned / 256 } else { turned }
}

spec fn is_reversed(control: Control) -> Bool { control.kind is :level(true) }

// A control's value in a frame.
pub spec fn value(lamp: Lamp, control: Control, frame: [u8]) -> Int {
  coarse = byte_at(frame, lamp.start + control.coarse.offset)
  fine = control.fine else return coarse
  coarse * 256 + byte_at(frame, lamp.start + fine.offset)
}

// A spec needs a value for every input. No claim relies on the 0, since frames are always whole.
pub spec fn byte_at(bytes: [u8], at: Int) -> u8 { bytes.get(at) else 0 }

pub spec fn rest(control: Control) -> Int {
  fine = control.fine else return control.coarse.rest
  control.coarse.rest * 256 + fine.rest
}

pub spec fn full(control: Control) -> Int {
  if control.fine is none { 255 } else { 65_535 }
}

pub spec fn dimmer(lamp: Lamp) -> Control? {
  lamp.controls.first_where(control => control.kind is :dimmer)
}

// Whether a touring frame has an effect that the venue won't show.
pub spec fn loses_effect(swaps: Patch, frame: [u8]) -> Bool {
  any at, lamp in swaps.touring.lamps {
    is_lit(swaps, lamp, frame) and lamp_loses(swaps, at, lamp, frame)
  }
}

pub spec fn is_lit(swaps: Patch, lamp: Lamp, frame: [u8]) -> Bool {
  if is_mixed(swaps, lamp) and dimmer(lamp) is none { return mixer_color(lamp, frame) != gray(0) }
  is_faded_up(lamp, frame)
}

pub spec fn is_faded_up(lamp: Lamp, frame: [u8]) -> Bool {
  control = dimmer(lamp) else return true
  value(lamp, control, frame) > 0
}

// This and the rules below are about a touring lamp that's lit.
pub spec fn lamp_loses(swaps: Patch, at: Int, lamp: Lamp, frame: [u8]) -> Bool {
  if every replaced in swaps.replaced { replaced != at } {
    return is_mixed(swaps, lamp) or is_in_use(lamp, frame)
  }

  any i, replaced in swaps.replaced {
    replaced == at and pair_loses(swaps, lamp, swaps.venue.lamps[i], frame)
  }
}

pub spec fn pair_loses(swaps: Patch, lamp: Lamp, replacement: Lamp, frame: [u8]) -> Bool {
  if is_mixed(swaps, lamp) { return mixed_swap_loses(lamp, replacement, frame) }
  swap_loses(lamp, replacement, frame)
}

pub spec fn swap_loses(lamp: Lamp, replacement: Lamp, frame: [u8]) -> Bool {
  (stays_dark(lamp, replacement) and is_in_use(lamp, frame)) or any control in lamp.controls {
    control_loses(control, replacement, value(lamp, control, frame))
  }
}

// Whether nothing would raise the replacement's dimmer.
spec fn stays_dark(lamp: Lamp, replacement: Lamp) -> Bool {
  dimmer(lamp) is none and dimmer(replacement) is some(idle) and rest(idle) == 0
}

pub spec fn control_loses(control: Control, replacement: Lamp, number: Int) -> Bool {
  has_moved = not is_resting(control, number)
  other = counterpart(replacement, control) else return has_moved
  (:wheel(slots), :wheel(venue)) = (control.kind, other.kind) else return false
  (has_moved and is_between(slots, number)) or any slot in slots { slot_loses(slot, venue, number) }
}

// Even the slot that a wheel rests in can be lost, since the venue's wheel rests in another.
pub spec fn slot_loses(slot: Slot, venue: [Slot], number: Int) -> Bool {
  slot.low <= number <= slot.high and wheel.same_slot(slot, venue) is none
}

pub spec fn is_between(slots: [Slot], number: Int) -> Bool {
  every slot in slots { number < slot.low or slot.high < number }
}

pub spec fn is_in_use(lamp: Lamp, frame: [u8]) -> Bool {
  dimmer(lamp) is not none
    or any control in lamp.controls { not is_resting(control, value(lamp, control, frame)) }
}

// A wheel is at rest anywhere in the slot that has its resting value.
pub spec fn is_resting(control: Control, number: Int) -> Bool {
  number == rest(control)
    or (control.kind is :wheel(slots)
      and slots.first_where(each => each.low <= rest(control) <= each.high) is some(slot)
      and slot.low <= number <= slot.high)
}

// In any translation, a dimmer at zero stays at zero, and one at full stays full.
pub proof fn dimmers_keep_their_ends(swaps: Patch, recorded: [u8], sent: [u8]) {
  require is_translation(swaps, recorded, sent)
  claim every at, lamp in swaps.venue.lamps {
    every to in lamp.controls {
      if to.kind is :dimmer and swaps.replaced[at] is some(replaced) {
        original = swaps.touring.lamps[replaced]
        if dimmer(original) is some(from) {
          (value(original, from, recorded) > 0 or value(lamp, to, sent) == 0)
            and (value(original, from, recorded) < full(from) or value(lamp, to, sent) == full(to))
        }
      }
    }
  }
}

// If a frame isn't listed, the audience sees each wheel's slot: a lit lamp's replacements are sent
// to one of the same name or color, and never to one that looks different. This judges the rules
// for losses by what the venue is sent. A slot that --mix adds to a color has its own claim.
pub proof fn unlisted_wheels_keep_their_slots(swaps: Patch, recorded: [u8], sent: [u8]) {
  require is_translation(swaps, recorded, sent), not loses_effect(swaps, recorded)
  claim every at, lamp in swaps.venue.lamps {
    if swaps.replaced[at] is some(replaced) {
      original = swaps.touring.lamps[replaced]
      every from in original.controls {
        if is_lit(swaps, original, recorded)
            and is_shown_as_slot(swaps, original, from, lamp, recorded)
            and counterpart(lamp, from) is some(to)
            and counterpart(original, to) == from {
          keeps_slot(from, value(original, from, recorded), to, value(lamp, to, sent))
        }
      }
    }
  }
}

spec fn is_shown_as_slot(
  swaps: Patch,
  original: Lamp,
  from: Control,
  lamp: Lamp,
  frame: [u8],
) -> Bool {
  not (is_mixed(swaps, original) and is_color_wheel(from) and adds_slot(original, lamp, frame))
}

spec fn keeps_slot(from: Control, recorded: Int, to: Control, sent: Int) -> Bool {
  (:wheel(touring), :wheel(venue)) = (from.kind, to.kind) else return true
  is_between(touring, recorded) or any slot in touring {
    slot.low <= recorded <= slot.high and any shown in venue {
      shown.low <= sent <= shown.high
        and wheel.is_alike(shown, slot)
        and not looks_different(shown, slot)
    }
  }
}

// This goes by the colors alone, whatever the slots are named or however they were matched.
spec fn looks_different(shown: Slot, slot: Slot) -> Bool {
  (some(a), some(b)) = (shown.color, slot.color) else return false
  are_far_apart(a, b)
}

pub spec fn are_far_apart(a: Color, b: Color) -> Bool {
  not (-64 <= a.red - b.red <= 64
    and -64 <= a.green - b.green <= 64
    and -64 <= a.blue - b.blue <= 64)
}
