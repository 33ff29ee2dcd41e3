// Lists the effects that a patch can lose, and the values of a touring frame that would lose each.
import ./patch { Patch }
import ./rig { Channel, Control, Lamp, Slot }
import ./wheel

// It's met when the channel holds a value from `low` to `high`.
pub data Trigger { channel: Channel, low: u8, high: u8 } where low <= high

// A frame has this loss if any trigger is met while the lamp is lit. `dimmer` has the channels of
// the touring lamp's dimmer, and a lamp with none is always lit.
pub data Loss { message: Text, dimmer: List<Channel>, triggers: List<Trigger> }

// Returns them in the order of the touring rig's lamps.
pub fn possible(swaps: Patch) -> List<Loss> {
  var replacements = List.filled(swaps.touring.lamps.size, List<Size>())
  for at, original in swaps.replaced {
    if original is some(lamp) { replacements[lamp].push(at) }
  }

  var found = List<Loss>()
  for at, lamp in swaps.touring.lamps {
    if replacements[at].is_empty() {
      found.push(loss(lamp, "{lamp.name} has no replacement", in_use(lamp)))
    }

    for replacement in replacements[at] {
      found.append(swap_losses(lamp, swaps.venue.lamps[replacement]))
    }
  }

  found
}

// The channels of `triggers` are counted from the lamp's first.
fn loss(lamp: Lamp, message: Str, triggers: [Trigger]) -> Loss {
  dimmer = if lamp.dimmer() is some(control) { control.bytes() } else { [] }
  Loss {
    message,
    dimmer: dimmer.map(byte => lamp.start + byte.offset),
    triggers: triggers.map(trigger => Trigger { ..trigger, channel: lamp.start + trigger.channel }),
  }
}

fn swap_losses(original: Lamp, replacement: Lamp) -> List<Loss> {
  pair = "{original.name} on {replacement.name}"
  if original.dimmer() is none and replacement.dimmer() is some(dimmer) {
    if dimmer.bytes().all(byte => byte.rest == 0) {
      return [loss(original, "{pair}: nothing raises the dimmer", in_use(original))]
    }
  }

  var found = List<Loss>()
  for control in original.controls {
    prefix = "{pair}: {control.name}"
    counterpart = replacement.counterpart(control) else {
      found.push(loss(original, "{prefix} is lost", away_from_rest(control, 0, 255)))
      continue
    }

    (:wheel(slots), :wheel(venue_slots)) = (control.kind, counterpart.kind) else continue
    for slot in slots {
      match wheel.choose(slot, venue_slots) {
        :same(_) => {}
        :substitute(shown) => {
          trigger = Trigger { channel: control.coarse.offset, low: slot.low, high: slot.high }
          found.push(loss(original, "{prefix} {slot.name} becomes {shown.name}", [trigger]))
        }
        :missing => {
          triggers = away_from_rest(control, slot.low, slot.high)
          found.push(loss(original, "{prefix} {slot.name} is lost", triggers))
        }
      }
    }

    found.push(loss(original, "{prefix} is between slots", between_slots(control, slots)))
  }

  found
}

// A lamp is in use if it's lit, or if it has no dimmer, when any of its controls isn't at rest.
fn in_use(lamp: Lamp) -> List<Trigger> {
  if lamp.dimmer() is none {
    return lamp.controls.flat_map(c => away_from_rest(c, 0, 255))
  }

  [Trigger { channel: 0, low: 0, high: 255 }]
}

// The values from `low` to `high`, in each of a control's bytes, at which it isn't at rest. A wheel
// is at rest anywhere in the slot that has its resting value.
fn away_from_rest(control: Control, low: Int, high: Int) -> List<Trigger> {
  var triggers = List<Trigger>()
  for byte in control.bytes() {
    var first = Int(byte.rest), last = Int(byte.rest)
    if control.kind is :wheel(slots) and slots.first_where(s => s.has(byte.rest)) is some(slot) {
      (first, last) = (slot.low, slot.high)
    }

    for (from, to) in [(low, min(high, first - 1)), (max(low, last + 1), high)] {
      if from <= to {
        triggers.push(Trigger { channel: byte.offset, low: u8(from), high: u8(to) })
      }
    }
  }

  triggers
}

fn between_slots(control: Control, slots: [Slot]) -> List<Trigger> {
  var triggers = List<Trigger>(), next = 0
  for slot in slots.sorted_by(slot => slot.low) {
    triggers.append(away_from_rest(control, next, Int(slot.low) - 1))
    next = Int(slot.high) + 1
  }

  triggers + away_from_rest(control, next, 255)
}
