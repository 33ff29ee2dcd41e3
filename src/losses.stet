// Lists the effects that a patch can lose, and the values of a touring frame that would lose each.
import ./by_hand { byte_at, is_resting, value }
import ./mix { Recipe, Verdict }
import ./patch { Patch }
import ./rig { Control, Lamp, Offset, Slot }
import ./wheel

// It's met when this channel of the touring lamp holds a value from `low` to `high`.
pub data Trigger { offset: Offset, low: u8, high: u8 } where low <= high

const always = Trigger { offset: 0, low: 0, high: 255 }

// It's open when the recipe gives this verdict, or with `is_negated`, when it gives any other.
pub data Gate { recipe: Frozen<Recipe>, verdict: Verdict, is_negated: Bool = false }

// A frame has this loss if any trigger is met while the lamp is lit, and its gate, if it has one,
// is open. It's reported as `subject`, which names the lamps, followed by `effect`.
pub data Loss { subject: Text, effect: Text, triggers: List<Trigger>, gate: Gate? = none }

pub spec fn is_met(triggers: [Trigger], lamp: Lamp, frame: [u8]) -> Bool {
  any trigger in triggers {
    trigger.low <= byte_at(frame, lamp.start + trigger.offset) <= trigger.high
  }
}

pub spec fn any_met(possible: [Loss], lamp: Lamp, frame: [u8]) -> Bool {
  any one in possible {
    is_met(one.triggers, lamp, frame) and is_open(one.gate, lamp.start, frame)
  }
}

pub spec fn is_open(gate: Gate?, start: Int, frame: [u8]) -> Bool {
  Gate { recipe, verdict, is_negated } = gate else return true
  (mix.verdict_in(recipe, frame, start) == verdict) != is_negated
}

pub spec fn have_no_gates(possible: [Loss]) -> Bool {
  every one in possible { one.gate is none }
}

// Whether every trigger is on one of the lamp's own channels.
pub spec fn are_within(possible: [Loss], lamp: Lamp) -> Bool {
  every one in possible {
    every trigger in one.triggers { trigger.offset < lamp.size }
  }
}

// For each swap, the positions of the touring lamp and of its replacement, in order.
pub fn replacements(swaps: Patch) -> List<(Size, Size)> {
  claim are_replacements(result, swaps)

  var pairs = List<(Size, Size)>()
  for replacement, replaced in swaps.replaced {
    invariant every pair in pairs { pair.1 < replacement and swaps.replaced[pair.1] == pair.0 }

    if replaced is some(original) { pairs.push((original, replacement)) }
  }

  pairs.sort()
  pairs
}

pub spec fn are_replacements(pairs: [(Size, Size)], swaps: Patch) -> Bool {
  (every pair in pairs {
    pair.1 < swaps.replaced.size and swaps.replaced[pair.1] == pair.0
  })
    and (every i, replaced in swaps.replaced {
      if replaced is some(original) {
        any pair in pairs { pair.0 == original and pair.1 == i }
      }
    })
    and every j, later in pairs {
      every i in 0..j { pairs[i].0 <= later.0 }
    }
}

// The losses that a touring lamp can have.
pub fn of_lamp(swaps: Patch, pairs: [(Size, Size)], at: Size) -> List<Loss> {
  require at < swaps.touring.lamps.size
  proved require are_replacements(pairs, swaps)
  claim are_within(result, swaps.touring.lamps[at])
  claim by_hand.is_mixed(swaps, swaps.touring.lamps[at]) or have_no_gates(result)
  claim every frame: List<u8> {
    lamp = swaps.touring.lamps[at]
    any_met(result, lamp, frame) == by_hand.lamp_loses(swaps, at, lamp, frame)
  }

  lamp = swaps.touring.lamps[at]
  first = pairs.partition_point(pair => pair.0 < at)
  is_mixed = swaps.mixes(lamp)
  if pairs.get(first)?.0 != at {
    return [loss(lamp.name, "has no replacement", if is_mixed { [always] } else { in_use(lamp) })]
  }

  var found = List<Loss>(), next = first
  while pairs.get(next) is some((original, replacement)) and original == at {
    invariant every frame: List<u8> {
      any_met(found, lamp, frame) == any i in first..next {
        by_hand.pair_loses(swaps, lamp, swaps.venue.lamps[pairs[i].1], frame)
      }
    }

    other = swaps.venue.lamps[replacement]
    found.append(if is_mixed { mixed_swap_losses(lamp, other) } else { swap_losses(lamp, other) })
    next += 1
  }

  found
}

fn loss(subject: Str, take effect: Text, take triggers: List<Trigger>) -> Loss {
  Loss { subject, effect, triggers }
}

fn swap_losses(original: Lamp, replacement: Lamp) -> List<Loss> {
  proved require original.is_sound()
  claim are_within(result, original) and have_no_gates(result)
  claim every frame: List<u8> {
    any_met(result, original, frame) == by_hand.swap_loses(original, replacement, frame)
  }

  pair = "{original.name} on {replacement.name}:"
  var found = List<Loss>()
  for at, control in original.controls {
    invariant every frame: List<u8> {
      any_met(found, original, frame) == any done in original.controls[..at] {
        by_hand.control_loses(done, replacement, value(original, done, frame))
      }
    }

    add_control_losses(edit found, pair, original, control, replacement)
  }

  // A replacement that stays dark gets one line for all of those, since even a resting lamp can
  // lose its slot, and for any other use of the lamp.
  if original.dimmer() is none and replacement.dimmer() is some(dimmer) {
    if dimmer.bytes().all(byte => byte.rest == 0) {
      triggers = in_use(original) + found.flat_map(one => one.triggers)
      return [loss(pair, "nothing raises the dimmer", triggers)]
    }
  }

  found
}

fn add_control_losses(
  edit found: List<Loss>,
  pair: Str,
  lamp: Lamp,
  control: Control,
  replacement: Lamp,
) {
  proved require is_fit(control, lamp) and are_within(found, lamp) and have_no_gates(found)
  claim are_within(found, lamp) and have_no_gates(found)
  claim every frame: List<u8> {
    any_met(found, lamp, frame)
      == (any_met(old found, lamp, frame)
        or by_hand.control_loses(control, replacement, value(lamp, control, frame)))
  }

  counterpart = replacement.counterpart(control) else {
    found.push(loss(pair, "{control.name} is lost", away_from_rest(control, 0, 255)))
    return
  }

  (:wheel(slots), :wheel(venue_slots)) = (control.kind, counterpart.kind) else return
  for at, slot in slots {
    invariant every frame: List<u8> {
      any_met(found, lamp, frame)
        == (any_met(old found, lamp, frame) or any done in slots[..at] {
          by_hand.slot_loses(done, venue_slots, value(lamp, control, frame))
        })
    }

    effect = match wheel.choose(slot, venue_slots) {
      :same(_) => continue
      :substitute(shown) if shown.name == slot.name =>
        "{control.name} {slot.name} becomes a different {slot.name}"
      :substitute(shown) => "{control.name} {slot.name} becomes {shown.name}"
      :missing => "{control.name} {slot.name} is lost"
    }

    trigger = Trigger { offset: control.coarse.offset, low: slot.low, high: slot.high }
    found.push(loss(pair, effect, [trigger]))
  }

  found.push(loss(pair, "{control.name} is between slots", between_slots(control, slots)))
}

// The losses of a swap that --mix applies to.
fn mixed_swap_losses(original: Lamp, replacement: Lamp) -> List<Loss> {
  proved require original.is_sound()
  claim are_within(result, original)
  claim every frame: List<u8> {
    any_met(result, original, frame) == by_hand.mixed_swap_loses(original, replacement, frame)
  }

  pair = "{original.name} on {replacement.name}:"
  recipe = Frozen.of(Recipe(original, replacement))
  var found = List<Loss>()
  for at, control in original.controls {
    invariant every frame: List<u8> {
      any_met(found, original, frame) == any done in original.controls[..at] {
        by_hand.mixed_control_loses(original, done, replacement, frame)
      }
    }

    found.append(mixed_control_losses(pair, recipe, original, control, replacement))
  }

  if original.mixer() is not none and replacement.mixer() is none {
    prove every frame: List<u8> {
      is_off(mix.verdict_in(recipe, frame, original.start), recipe)
        == by_hand.mixer_loses(original, replacement, frame)
    } by {
      mix.judged_by_hand(recipe, original, replacement, frame)
    }

    found.append(mixer_losses(pair, recipe))
  }

  found
}

fn mixed_control_losses(
  pair: Str,
  recipe: Frozen<Recipe>,
  lamp: Lamp,
  control: Control,
  replacement: Lamp,
) -> List<Loss> {
  proved require lamp.is_sound() and lamp.controls.has(control)
  proved require mix.is_recipe_for(recipe, lamp, replacement)
  claim are_within(result, lamp)
  claim every frame: List<u8> {
    any_met(result, lamp, frame) == by_hand.mixed_control_loses(lamp, control, replacement, frame)
  }

  if control.kind is :dimmer or lamp.mixer_has(control) { return [] }
  if replacement.mixer_has(control) {
    return [loss(pair, "{control.name} is lost", away_from_rest(control, 0, 255))]
  }

  if control.is_color_wheel() and mix.mixer_stands_in(replacement) {
    return [colorless(pair, control)]
  }

  var found = List<Loss>()
  add_control_losses(edit found, pair, lamp, control, replacement)
  if not (control.is_color_wheel() and mix.wheel_stands_in(lamp, replacement)) { return found }

  // This wheel drives the replacement's while the mix is white, and otherwise its slot is added.
  gate = Gate { recipe, verdict: :left_to_wheel }
  prove every frame: List<u8> {
    is_open(gate, lamp.start, frame) == not by_hand.adds_slot(lamp, replacement, frame)
  } by {
    mix.judged_by_hand(recipe, lamp, replacement, frame)
  }

  for edit one in found { one.gate = gate }
  found + [Loss { ..colorless(pair, control), gate: Gate { ..gate, is_negated: true } }]
}

// The loss of a wheel whose slot is added, at the values that have no color to add.
fn colorless(pair: Str, control: Control) -> Loss {
  proved require control.fine is none
  claim result.gate is none and every trigger in result.triggers { control.uses(trigger.offset) }
  claim every lamp: Lamp {
    every frame: List<u8> {
      number = value(lamp, control, frame)
      is_met(result.triggers, lamp, frame)
        == (by_hand.slot_color(by_hand.slots_of(control), number) is none
          and not is_resting(control, number))
    }
  }

  colored = control.slots().filter(slot => slot.color is not none)
  loss(pair, "color is lost", between_slots(control, colored))
}

// The losses of a mixer whose replacement has none.
fn mixer_losses(pair: Str, recipe: Frozen<Recipe>) -> List<Loss> {
  claim every one in result { one.triggers == [always] }
  claim every lamp: Lamp {
    every frame: List<u8> {
      any_met(result, lamp, frame) == is_off(mix.verdict_in(recipe, frame, lamp.start), recipe)
    }
  }

  if recipe.slots.is_empty() { return [judged(pair, "mix is lost", recipe, :lost)] }
  List.filled_by(recipe.slots.size, at => {
    judged(pair, "mix becomes {recipe.slots[at].name}", recipe, :becomes(at))
  })
}

spec fn is_off(verdict: Verdict, recipe: Recipe) -> Bool {
  if recipe.slots.size == 0 {
    verdict is :lost
  } else {
    verdict is :becomes(at) and at < recipe.slots.size
  }
}

fn judged(subject: Str, take effect: Text, recipe: Frozen<Recipe>, verdict: Verdict) -> Loss {
  Loss { subject, effect, triggers: [always], gate: Gate { recipe, verdict } }
}

spec fn is_fit(control: Control, lamp: Lamp) -> Bool {
  control.coarse.offset < lamp.size
    and if control.fine is some(fine) {
      fine.offset < lamp.size and control.kind is not :wheel(_)
    } else {
      true
    }
}

// A lamp is in use if it's lit, or if it has no dimmer, when any of its controls isn't at rest.
fn in_use(lamp: Lamp) -> List<Trigger> {
  proved require lamp.is_sound()
  claim every trigger in result { trigger.offset < lamp.size }
  claim every frame: List<u8> {
    is_met(result, lamp, frame) == by_hand.is_in_use(lamp, frame)
  }

  if lamp.dimmer() is none {
    return lamp.controls.flat_map(c => away_from_rest(c, 0, 255))
  }

  [always]
}

// The values from `low` to `high`, in each of a control's bytes, at which it isn't at rest. A wheel
// is at rest anywhere in the slot that has its resting value.
fn away_from_rest(control: Control, low: Int, high: Int) -> List<Trigger> {
  proved require control.fine is none
    or (control.kind is not :wheel(_) and low == 0 and high == 255)
  claim every trigger in result { control.uses(trigger.offset) }
  claim every lamp: Lamp {
    every frame: List<u8> {
      number = value(lamp, control, frame)
      is_met(result, lamp, frame)
        == ((control.fine is not none or low <= number <= high) and not is_resting(control, number))
    }
  }

  var triggers = List<Trigger>()
  for byte in control.bytes() {
    var first = Int(byte.rest), last = Int(byte.rest)
    if control.kind is :wheel(slots) and slots.first_where(s => s.has(byte.rest)) is some(slot) {
      (first, last) = (slot.low, slot.high)
    }

    for (from, to) in [(low, min(high, first - 1)), (max(low, last + 1), high)] {
      if from <= to {
        triggers.push(Trigger { offset: byte.offset, low: u8(from), high: u8(to) })
      }
    }
  }

  triggers
}

fn between_slots(control: Control, slots: [Slot]) -> List<Trigger> {
  proved require control.fine is none
  claim every trigger in result { control.uses(trigger.offset) }
  claim every lamp: Lamp {
    every frame: List<u8> {
      number = value(lamp, control, frame)
      is_met(result, lamp, frame)
        == (by_hand.is_between(slots, number) and not is_resting(control, number))
    }
  }

  var triggers = List<Trigger>(), next = 0
  in_order = slots.sorted_by(slot => slot.low)
  for at, slot in in_order {
    invariant 0 <= next <= 256 and every done in in_order[..at] { done.high < next }
    invariant every lamp: Lamp {
      every frame: List<u8> {
        number = value(lamp, control, frame)
        is_met(triggers, lamp, frame)
          == (number < next
            and by_hand.is_between(in_order, number)
            and not is_resting(control, number))
      }
    }

    triggers.append(away_from_rest(control, next, Int(slot.low) - 1))
    next = max(next, Int(slot.high) + 1)
  }

  triggers + away_from_rest(control, next, 255)
}
