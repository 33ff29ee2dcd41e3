// Lists the effects that a patch can lose, and the values of a touring frame that would lose each.
import ./patch { Patch }
import ./rig { Control, Lamp, Offset, Slot }
import ./wheel

// It's met when this channel of the touring lamp holds a value from `low` to `high`.
pub data Trigger { offset: Offset, low: u8, high: u8 } where low <= high

// A frame has this loss if any trigger is met while the lamp is lit, and a lamp with no dimmer is
// always lit. It's reported as `subject`, which names the lamps, followed by `effect`.
pub data Loss { subject: Text, effect: Text, triggers: List<Trigger> }

// For each swap, the positions of the touring lamp and of its replacement, in order.
pub fn replacements(swaps: Patch) -> List<(Size, Size)> {
  var pairs = List<(Size, Size)>()
  for replacement, replaced in swaps.replaced {
    if replaced is some(original) { pairs.push((original, replacement)) }
  }

  pairs.sort()
  pairs
}

// The losses that a touring lamp can have. `pairs` is the patch's `replacements`.
pub fn of_lamp(swaps: Patch, pairs: [(Size, Size)], at: Size) -> List<Loss> {
  require at < swaps.touring.lamps.size
  claim are_within(result, swaps.touring.lamps[at])

  lamp = swaps.touring.lamps[at]
  var next = pairs.partition_point(pair => pair.0 < at), found = List<Loss>()
  if pairs.get(next)?.0 != at { return [loss(lamp.name, "has no replacement", in_use(lamp))] }
  while pairs.get(next) is some((original, replacement)) and original == at {
    invariant are_within(found, lamp)

    found.append(swap_losses(lamp, swaps.venue.lamps[replacement]))
    next += 1
  }

  found
}

// Whether every trigger is on one of the lamp's own channels.
pub spec fn are_within(possible: [Loss], lamp: Lamp) -> Bool {
  every one in possible {
    every trigger in one.triggers { trigger.offset < lamp.size }
  }
}

fn loss(subject: Str, take effect: Text, take triggers: List<Trigger>) -> Loss {
  Loss { subject, effect, triggers }
}

fn swap_losses(original: Lamp, replacement: Lamp) -> List<Loss> {
  proved require original.is_sound()
  claim are_within(result, original)

  pair = "{original.name} on {replacement.name}:"
  if original.dimmer() is none and replacement.dimmer() is some(dimmer) {
    if dimmer.bytes().all(byte => byte.rest == 0) {
      return [loss(pair, "nothing raises the dimmer", in_use(original))]
    }
  }

  var found = List<Loss>()
  for control in original.controls {
    invariant are_within(found, original)

    counterpart = replacement.counterpart(control) else {
      found.push(loss(pair, "{control.name} is lost", away_from_rest(control, 0, 255)))
      continue
    }

    (:wheel(slots), :wheel(venue_slots)) = (control.kind, counterpart.kind) else continue
    for slot in slots {
      invariant are_within(found, original)

      match wheel.choose(slot, venue_slots) {
        :same(_) => {}
        :substitute(shown) => {
          trigger = Trigger { offset: control.coarse.offset, low: slot.low, high: slot.high }
          found.push(loss(pair, "{control.name} {slot.name} becomes {shown.name}", [trigger]))
        }
        :missing => {
          triggers = away_from_rest(control, slot.low, slot.high)
          found.push(loss(pair, "{control.name} {slot.name} is lost", triggers))
        }
      }
    }

    found.push(loss(pair, "{control.name} is between slots", between_slots(control, slots)))
  }

  found
}

// A lamp is in use if it's lit, or if it has no dimmer, when any of its controls isn't at rest.
fn in_use(lamp: Lamp) -> List<Trigger> {
  proved require lamp.is_sound()
  claim every trigger in result { trigger.offset < lamp.size }

  if lamp.dimmer() is none {
    return lamp.controls.flat_map(c => away_from_rest(c, 0, 255))
  }

  [Trigger { offset: 0, low: 0, high: 255 }]
}

// The values from `low` to `high`, in each of a control's bytes, at which it isn't at rest. A wheel
// is at rest anywhere in the slot that has its resting value.
fn away_from_rest(control: Control, low: Int, high: Int) -> List<Trigger> {
  claim every trigger in result { control.uses(trigger.offset) }

  var triggers = List<Trigger>()
  for byte in control.bytes() {
    var first = Int(byte.rest), last = Int(byte.rest)
    if control.kind is :wheel(slots) and slots.first_where(s => s.has(byte.rest)) is some(slot) {
      (first, last) = (slot.low, slot.high)
    }

    for (from, to) in [(low, min(high, first - 1)), (max(low, last + 1), high)] {
      if from <= to {
        triggers.push(Trigger { offset: byte.offset, low: u8(from), high: u8(to) })
      }
    }
  }

  triggers
}

fn between_slots(control: Control, slots: [Slot]) -> List<Trigger> {
  claim every trigger in result { control.uses(trigger.offset) }

  var triggers = List<Trigger>(), next = 0
  for slot in slots.sorted_by(slot => slot.low) {
    triggers.append(away_from_rest(control, next, Int(slot.low) - 1))
    next = Int(slot.high) + 1
  }

  triggers + away_from_rest(control, next, 255)
}
