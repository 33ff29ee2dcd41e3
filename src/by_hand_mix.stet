// README.md's rules for --mix, in the same way.
part of by_hand

pub spec fn mixer(lamp: Lamp) -> Mixer? {
  opaque

  mixer_of(lamp, "red", "green", "blue", false)
    else mixer_of(lamp, "cyan", "magenta", "yellow", true)
}

pub spec fn mixer_of(lamp: Lamp, red: Str, green: Str, blue: Str, is_cmy: Bool) -> Mixer? {
  Mixer {
    red: try level(lamp, red),
    green: try level(lamp, green),
    blue: try level(lamp, blue),
    is_cmy,
  }
}

spec fn level(lamp: Lamp, name: Str) -> Control? {
  lamp.controls.first_where(control => control.kind is :level(_) and control.name == name)
}

// Whether a control, of any lamp, is a level that has the name of one in this lamp's mixer.
pub spec fn is_in_mixer(lamp: Lamp, control: Control) -> Bool {
  levels = mixer(lamp) else return false
  control.kind is :level(_)
    and (control.name == levels.red.name
      or control.name == levels.green.name
      or control.name == levels.blue.name)
}

pub spec fn has_part_of_mixer(lamp: Lamp) -> Bool {
  mixer(lamp) is none and any control in lamp.controls {
    control.kind is :level(_) and control.name is "red" | "green" | "blue"
  }
}

// Whether a swap leaves the color of a mixer that --mix applies to with only part of one.
pub spec fn leaves_part_of_mixer(swaps: Patch, replacement: Lamp, original: Lamp) -> Bool {
  is_mixed(swaps, original) and mixer(original) is not none and has_part_of_mixer(replacement)
}

pub spec fn is_color_wheel(control: Control) -> Bool {
  control.kind is :wheel(_) and control.name == "color"
}

pub spec fn color_wheel(lamp: Lamp) -> Control? {
  lamp.controls.first_where(control => is_color_wheel(control))
}

pub spec fn slots_of(control: Control) -> [Slot] {
  if control.kind is :wheel(slots) { slots } else { [] }
}

// This is for a touring lamp.
pub spec fn is_led_par(lamp: Lamp) -> Bool {
  mixer(lamp)?.is_cmy == false
    and every control in lamp.controls { control.kind is :wheel(_) or is_in_mixer(lamp, control) }
}

pub spec fn is_white_or_amber(control: Control) -> Bool {
  control.kind is :level(_) and (control.name == "white" or control.name == "amber")
}

pub spec fn is_venue_par(lamp: Lamp) -> Bool {
  mixer(lamp)?.is_cmy == false and every control in lamp.controls {
    control.kind is :wheel(_) or is_in_mixer(lamp, control) or is_white_or_amber(control)
  }
}

// Whether --mix applies to this touring lamp.
pub spec fn is_mixed(swaps: Patch, lamp: Lamp) -> Bool {
  swaps.is_mixing and (dimmer(lamp) is not none or is_led_par(lamp))
}

pub spec fn gray(number: u16) -> Shade { Shade { red: number, green: number, blue: number } }

pub spec fn widened(lamp: Lamp, control: Control, frame: [u8]) -> u16 {
  number = value(lamp, control, frame)
  u16(if control.fine is none { number * 257 } else { number })
}

spec fn widened_rest(control: Control) -> u16 {
  u16(if control.fine is none { rest(control) * 257 } else { rest(control) })
}

pub spec fn widened_color(color: Color) -> Shade {
  Shade { red: u16(color.red * 257), green: u16(color.green * 257), blue: u16(color.blue * 257) }
}

pub spec fn narrowed_color(shade: Shade) -> Color {
  Color { red: u8(shade.red / 256), green: u8(shade.green / 256), blue: u8(shade.blue / 256) }
}

pub spec fn narrowed(number: Int, to: Control) -> Int {
  if to.fine is none { number / 256 } else { number }
}

// Goes between the fine value of a mixer's level and the light that it gives, in either direction.
pub spec fn turned(number: u16, control: Control, is_cmy: Bool) -> u16 {
  light = if is_cmy { 65_535 - number } else { number }
  u16(if is_reversed(control) { 65_535 - light } else { light })
}

pub spec fn scaled(a: Shade, b: Shade) -> Shade {
  opaque

  Shade {
    red: share(a.red, b.red, 65_535),
    green: share(a.green, b.green, 65_535),
    blue: share(a.blue, b.blue, 65_535),
  }
}

pub spec fn brightened(shade: Shade) -> Shade {
  opaque

  most = largest(shade)
  if most == 0 { return shade }
  Shade {
    red: share(65_535, shade.red, most),
    green: share(65_535, shade.green, most),
    blue: share(65_535, shade.blue, most),
  }
}

pub spec fn share(number: u16, part: u16, whole: u16) -> u16 {
  require part <= whole, whole > 0

  u16(number * part / whole)
}

pub spec fn largest(shade: Shade) -> u16 { max(max(shade.red, shade.green), shade.blue) }

// It's white if the lamp has no mixer.
pub spec fn mixer_color(lamp: Lamp, frame: [u8]) -> Shade {
  levels = mixer(lamp) else return gray(65_535)
  Shade {
    red: turned(widened(lamp, levels.red, frame), levels.red, levels.is_cmy),
    green: turned(widened(lamp, levels.green, frame), levels.green, levels.is_cmy),
    blue: turned(widened(lamp, levels.blue, frame), levels.blue, levels.is_cmy),
  }
}

pub spec fn resting_color(levels: Mixer) -> Shade {
  Shade {
    red: turned(widened_rest(levels.red), levels.red, levels.is_cmy),
    green: turned(widened_rest(levels.green), levels.green, levels.is_cmy),
    blue: turned(widened_rest(levels.blue), levels.blue, levels.is_cmy),
  }
}

// The color before the slot is added. Here and below, --mix applies to `original`, so it's an LED
// par if it has no dimmer.
pub spec fn starting_color(original: Lamp, replacement: Lamp, frame: [u8]) -> Shade {
  if mixer(original) is not none {
    color = mixer_color(original, frame)
    is_taken_over = dimmer(original) is none and dimmer(replacement) is not none
    return if is_taken_over { brightened(color) } else { color }
  }

  if color_wheel(original) is none and mixer(replacement) is some(levels) {
    if resting_color(levels) != gray(0) { return resting_color(levels) }
  }

  gray(65_535)
}

pub spec fn slot_color(slots: [Slot], number: Int) -> Color? {
  slots.first_where(slot => slot.low <= number <= slot.high and slot.color is not none)?.color
}

pub spec fn with_slot(shade: Shade, lamp: Lamp, frame: [u8]) -> Shade {
  touring = color_wheel(lamp) else return shade
  color = slot_color(slots_of(touring), value(lamp, touring, frame)) else return shade
  scaled(shade, widened_color(color))
}

// What a replacement's mixer shows. If it lacks the touring lamp's dimmer, it's an LED par.
pub spec fn shown_color(original: Lamp, replacement: Lamp, frame: [u8]) -> Shade {
  start = starting_color(original, replacement, frame)
  color = if color_wheel(replacement) is none { with_slot(start, original, frame) } else { start }
  (some(touring), none) = (dimmer(original), dimmer(replacement)) else return color
  scaled(color, gray(widened(original, touring, frame)))
}

// Whether this is a white or amber that goes out with the touring lamp. One that rests dark, and
// has no touring level to follow, just rests.
pub spec fn is_faded_white_or_amber(original: Lamp, replacement: Lamp, control: Control) -> Bool {
  dimmer(replacement) is none
    and is_white_or_amber(control)
    and (level(original, control.name) is not none or resting_light(control) > 0)
}

spec fn resting_light(control: Control) -> u16 { turned(widened_rest(control), control, false) }

// The light of such a white or amber.
pub spec fn white_or_amber_light(original: Lamp, replacement: Lamp, name: Str, frame: [u8]) -> u16 {
  opaque

  own = level(replacement, name) else return 0
  if fade(original, frame) == 0 { return 0 }
  touring = level(original, name) else return resting_light(own)
  light = turned(widened(original, touring, frame), touring, false)
  share(light, fade(original, frame), 65_535)
}

// How far up a touring lamp is: its dimmer, or an LED par's largest level.
pub spec fn fade(lamp: Lamp, frame: [u8]) -> u16 {
  fader = dimmer(lamp) else return largest(mixer_color(lamp, frame))
  widened(lamp, fader, frame)
}

// The slots that have to stand in for the touring lamp's mixer, if any.
pub spec fn stand_in_slots(original: Lamp, replacement: Lamp) -> [Slot] {
  venue = color_wheel(replacement) else return []
  has_color = any slot in slots_of(venue) { slot.color is not none }
  if has_color and mixer(original) is not none and mixer(replacement) is none {
    slots_of(venue)
  } else {
    []
  }
}

pub spec fn wheel_stands_in(original: Lamp, replacement: Lamp) -> Bool {
  stand_in_slots(original, replacement).size > 0
}

pub spec fn is_white(shade: Shade) -> Bool {
  narrowed_color(shade) == Color { red: 255, green: 255, blue: 255 }
}

// This and the next two are about a swap whose wheel stands in for a mixer.
pub spec fn is_left_to_wheel(original: Lamp, replacement: Lamp, frame: [u8]) -> Bool {
  color_wheel(original) is not none and is_white(starting_color(original, replacement, frame))
}

pub spec fn color_to_match(original: Lamp, replacement: Lamp, frame: [u8]) -> Color {
  narrowed_color(with_slot(starting_color(original, replacement, frame), original, frame))
}

pub spec fn stand_in_slot(original: Lamp, replacement: Lamp, frame: [u8]) -> Slot? {
  slots = stand_in_slots(original, replacement)
  slots.get(try wheel.nearest_position(color_to_match(original, replacement, frame), slots))
}

// Whether --mix sets this control of the replacement's.
pub spec fn is_set_by_mix(original: Lamp, replacement: Lamp, control: Control) -> Bool {
  is_in_mixer(replacement, control)
    or is_faded_white_or_amber(original, replacement, control)
    or (control.kind is :dimmer and dimmer(original) is none)
    or (wheel_stands_in(original, replacement) and color_wheel(replacement) == control)
}

// The value for such a control.
pub spec fn mixed_value(original: Lamp, replacement: Lamp, control: Control, frame: [u8]) -> Int {
  if control.kind is :dimmer {
    return narrowed(largest(mixer_color(original, frame)), control)
  }

  if is_white_or_amber(control) {
    light = white_or_amber_light(original, replacement, control.name, frame)
    return narrowed(turned(light, control, false), control)
  }

  if mixer(replacement) is some(levels) {
    color = shown_color(original, replacement, frame)
    number = if control.name == levels.red.name {
      color.red
    } else if control.name == levels.green.name {
      color.green
    } else {
      color.blue
    }

    return narrowed(turned(number, control, levels.is_cmy), control)
  }

  wheel_value(original, replacement, control, frame)
}

pub spec fn wheel_value(original: Lamp, replacement: Lamp, venue: Control, frame: [u8]) -> Int {
  if is_left_to_wheel(original, replacement, frame) and color_wheel(original) is some(touring) {
    return converted(value(original, touring, frame), touring, venue)
  }

  slot = stand_in_slot(original, replacement, frame) else return rest(venue)
  (slot.low + slot.high) / 2
}

// This and the rules below are about a swap that --mix applies to, whose touring lamp is lit.
pub spec fn mixed_swap_loses(lamp: Lamp, replacement: Lamp, frame: [u8]) -> Bool {
  mixer_loses(lamp, replacement, frame)
    or any control in lamp.controls { mixed_control_loses(lamp, control, replacement, frame) }
}

pub spec fn mixed_control_loses(
  lamp: Lamp,
  control: Control,
  replacement: Lamp,
  frame: [u8],
) -> Bool {
  if control.kind is :dimmer or is_in_mixer(lamp, control) { return false }
  number = value(lamp, control, frame)
  if is_in_mixer(replacement, control) { return not is_resting(control, number) }
  if is_color_wheel(control) and adds_slot(lamp, replacement, frame) {
    return slot_color(slots_of(control), number) is none and not is_resting(control, number)
  }

  control_loses(control, replacement, number)
}

// Whether the touring wheel's slot is added to the color in this frame.
pub spec fn adds_slot(lamp: Lamp, replacement: Lamp, frame: [u8]) -> Bool {
  if mixer(replacement) is not none { return color_wheel(replacement) is none }
  wheel_stands_in(lamp, replacement) and not is_left_to_wheel(lamp, replacement, frame)
}

pub spec fn mixer_loses(lamp: Lamp, replacement: Lamp, frame: [u8]) -> Bool {
  if mixer(lamp) is none or mixer(replacement) is not none { return false }
  if not wheel_stands_in(lamp, replacement) {
    color = narrowed_color(starting_color(lamp, replacement, frame))
    return color.red < 191 or color.green < 191 or color.blue < 191
  }

  not is_left_to_wheel(lamp, replacement, frame)
    and stand_in_slot(lamp, replacement, frame)?.color is some(shown)
    and are_far_apart(shown, color_to_match(lamp, replacement, frame))
}

// With --mix, blackouts stay black. If a lamp's dimmer is at zero, or it's a black LED par, each of
// its replacements is sent a dimmer at zero, or if it has none, black on an RGB mixer.
pub proof fn blackouts_stay_black(swaps: Patch, at: Int, recorded: [u8], sent: [u8]) {
  require is_translation(swaps, recorded, sent), swaps.is_mixing, 0 <= at < swaps.replaced.size

  spec lamp = swaps.venue.lamps[at]
  claim if swaps.replaced[at] is some(replaced)
      and is_blacked_out(swaps.touring.lamps[replaced], recorded) {
    match dimmer(lamp) {
      some(control) => value(lamp, control, sent) == 0
      none => mixer(lamp)?.is_cmy == false and mixer_color(lamp, sent) == gray(0)
    }
  }

  if swaps.replaced[at] is some(replaced)
      and is_blacked_out(swaps.touring.lamps[replaced], recorded) {
    if dimmer(lamp) is some(control) {
      is_sent_whole(swaps, at, control, recorded, sent)
    } else {
      mixer_is_sent(swaps, at, replaced, recorded, sent)
    }
  }
}

// Nor does a white or amber light a blackout, on any replacement that has no dimmer to put it out.
pub proof fn blackouts_put_out_white_and_amber(
  swaps: Patch,
  at: Int,
  control: Control,
  recorded: [u8],
  sent: [u8],
) {
  require is_translation(swaps, recorded, sent), swaps.is_mixing, 0 <= at < swaps.replaced.size

  spec lamp = swaps.venue.lamps[at]

  require dimmer(lamp) is none, lamp.controls.has(control), is_white_or_amber(control)

  claim if swaps.replaced[at] is some(replaced)
      and is_blacked_out(swaps.touring.lamps[replaced], recorded) {
    value(lamp, control, sent) == if is_reversed(control) { full(control) } else { 0 }
  }

  is_sent_whole(swaps, at, control, recorded, sent)
}

spec fn is_blacked_out(lamp: Lamp, frame: [u8]) -> Bool {
  control = dimmer(lamp) else return is_led_par(lamp) and mixer_color(lamp, frame) == gray(0)
  value(lamp, control, frame) == 0
}

// If a frame isn't listed, the color that --mix carries from a lit lamp is no more than 64 off.
// This reads the color back from what the venue is sent.
pub proof fn unlisted_colors_are_close(
  swaps: Patch,
  at: Int,
  replaced: Size,
  recorded: [u8],
  sent: [u8],
) {
  require is_translation(swaps, recorded, sent), not loses_effect(swaps, recorded)
  require 0 <= at < swaps.replaced.size, swaps.replaced[at] == replaced

  spec original = swaps.touring.lamps[replaced]
  spec lamp = swaps.venue.lamps[at]

  require is_mixed(swaps, original), is_lit(swaps, original, recorded)

  // A mixer shows it exactly, as far as its coarse bytes go.
  claim if mixer(lamp) is not none {
    narrowed_color(mixer_color(lamp, sent)) == narrowed_color(shown_color(original, lamp, recorded))
  }

  // A wheel that stands in for a mixer is in a slot that's close to it.
  claim if wheel_stands_in(original, lamp) and not is_left_to_wheel(original, lamp, recorded) {
    color_wheel(lamp) is some(venue) and any slot in slots_of(venue) {
      slot.low <= value(lamp, venue, sent) <= slot.high
        and slot.color is some(shown)
        and not are_far_apart(shown, color_to_match(original, lamp, recorded))
    }
  }

  // Neither that nor white is left to a lamp that needs a red, green or blue level to give light.
  claim if mixer(original) is not none and mixer(lamp) is none {
    every control in lamp.controls {
      control.kind is not :level(_) or control.name is not "red" | "green" | "blue"
    }
  }

  // Any other lamp is taken to be white.
  claim if mixer(original) is not none
      and mixer(lamp) is none
      and not wheel_stands_in(original, lamp) {
    not are_far_apart(
      narrowed_color(starting_color(original, lamp, recorded)),
      narrowed_color(gray(65_535)),
    )
  }

  if mixer(lamp) is not none { mixer_is_sent(swaps, at, replaced, recorded, sent) }
  if color_wheel(lamp) is some(venue) {
    is_sent_whole(swaps, at, venue, recorded, sent)
    wheel.one_is_nearest(color_to_match(original, lamp, recorded), slots_of(venue))
  }
}

// A lamp with no dimmer can only be put out by its levels. So if it replaces a lamp whose dimmer is
// at zero, none of its levels gives any light, whatever they're named and wherever they rest.
pub proof fn pars_go_dark(swaps: Patch, at: Int, control: Control, recorded: [u8], sent: [u8]) {
  require is_translation(swaps, recorded, sent), 0 <= at < swaps.replaced.size

  spec lamp = swaps.venue.lamps[at]

  require dimmer(lamp) is none, lamp.controls.has(control), control.kind is :level(_)

  claim if swaps.replaced[at] is some(replaced)
      and not is_faded_up(swaps.touring.lamps[replaced], recorded) {
    value(lamp, control, sent) == if is_reversed(control) { full(control) } else { 0 }
  }

  is_sent_whole(swaps, at, control, recorded, sent)
}

// No more is taken from a white or amber than has to be. One that follows a touring level gets all
// of it with the dimmer at full, and any other holds its resting value while the lamp is lit.
pub proof fn lit_pars_keep_white_and_amber(
  swaps: Patch,
  at: Int,
  replaced: Size,
  control: Control,
  recorded: [u8],
  sent: [u8],
) {
  require is_translation(swaps, recorded, sent)
  require 0 <= at < swaps.replaced.size, swaps.replaced[at] == replaced

  spec original = swaps.touring.lamps[replaced]
  spec lamp = swaps.venue.lamps[at]

  require is_white_or_amber(control), level(lamp, control.name) == control

  claim if dimmer(original) is some(fader) and value(original, fader, recorded) == full(fader) {
    if counterpart(original, control) is some(from) {
      value(lamp, control, sent) == converted(value(original, from, recorded), from, control)
    }
  }

  claim if is_lit(swaps, original, recorded) and counterpart(original, control) is none {
    value(lamp, control, sent) == rest(control)
  }

  is_sent_whole(swaps, at, control, recorded, sent)
}

// A par's red, green and blue get the same values whether or not it has white or amber. The two
// lamps may be in different venues.
pub proof fn white_and_amber_leave_the_color(
  original: Lamp,
  par: Lamp,
  bare: Lamp,
  control: Control,
  frame: [u8],
) {
  require bare.controls == par.controls.filter(each => not is_white_or_amber(each))
  require is_in_mixer(bare, control)
  claim is_set_by_mix(original, par, control)
  claim mixed_value(original, par, control, frame) == mixed_value(original, bare, control, frame)

  white_and_amber_leave_the_rest(par, bare)
}
