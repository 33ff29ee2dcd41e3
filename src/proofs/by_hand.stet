// Lemmas for the claims that judge the rules by what the venue is sent.
part of by_hand

proof fn is_sent_whole(swaps: Patch, at: Int, control: Control, recorded: [u8], sent: [u8]) {
  require is_translation(swaps, recorded, sent)
  require 0 <= at < swaps.venue.lamps.size, swaps.venue.lamps[at].controls.has(control)
  claim value(swaps.venue.lamps[at], control, sent) == wanted(swaps, at, control, recorded)
}

// It holds for any two wheels, whichever lamps they're on.
proof fn converting_keeps_slot(from: Control, to: Control, number: Int) {
  claim if (from.kind, to.kind) is (:wheel(touring), :wheel(venue))
      and every slot in touring { not slot_loses(slot, venue, number) } {
    keeps_slot(from, number, to, converted(number, from, to))
  }
}

// `unlisted_wheels_keep_their_slots` applies this to each wheel, by its `about`.
proof fn wheel_keeps_slot(
  swaps: Patch,
  at: Int,
  replaced: Size,
  from: Control,
  to: Control,
  recorded: [u8],
  sent: [u8],
) {
  require is_translation(swaps, recorded, sent), not loses_effect(swaps, recorded)
  require 0 <= at < swaps.replaced.size, swaps.replaced[at] == replaced

  spec original = swaps.touring.lamps[replaced]
  spec lamp = swaps.venue.lamps[at]

  require is_lit(swaps, original, recorded), is_shown_as_slot(swaps, original, from, lamp, recorded)
  require counterpart(lamp, from) == to, counterpart(original, to) == from

  about keeps_slot(
    from,
    value(swaps.touring.lamps[replaced], from, recorded),
    to,
    value(swaps.venue.lamps[at], to, sent),
  )
  claim keeps_slot(from, value(original, from, recorded), to, value(lamp, to, sent))

  if from.kind is :wheel(_) {
    number = value(original, from, recorded)
    prove not pair_loses(swaps, original, lamp, recorded)
    prove not control_loses(from, lamp, number)
    prove not is_color_wheel(to) or color_wheel(original) == from
    is_sent_whole(swaps, at, to, recorded, sent)
    converting_keeps_slot(from, to, number)
  }
}

proof fn mixer_has_own_levels(lamp: Lamp) {
  claim if mixer(lamp) is some(levels) {
    (every control in [levels.red, levels.green, levels.blue] {
      lamp.controls.has(control) and control.kind is :level(_)
    })
      and levels.red.name != levels.green.name
      and levels.red.name != levels.blue.name
      and levels.green.name != levels.blue.name
  }
}

// What a level gives back of the light that it's sent.
spec fn kept(number: u16, control: Control) -> Int {
  if control.fine is none { number / 256 * 257 } else { number }
}

proof fn mixer_is_sent(swaps: Patch, at: Int, replaced: Size, recorded: [u8], sent: [u8]) {
  require is_translation(swaps, recorded, sent)
  require 0 <= at < swaps.replaced.size, swaps.replaced[at] == replaced

  spec lamp = swaps.venue.lamps[at]

  require is_mixed(swaps, swaps.touring.lamps[replaced]), mixer(lamp) is not none

  spec color = shown_color(swaps.touring.lamps[replaced], lamp, recorded)
  claim mixer(lamp) is some(levels)
    and mixer_color(lamp, sent).red == kept(color.red, levels.red)
    and mixer_color(lamp, sent).green == kept(color.green, levels.green)
    and mixer_color(lamp, sent).blue == kept(color.blue, levels.blue)

  mixer_has_own_levels(lamp)
  if mixer(lamp) is some(levels) {
    is_sent_whole(swaps, at, levels.red, recorded, sent)
    is_sent_whole(swaps, at, levels.green, recorded, sent)
    is_sent_whole(swaps, at, levels.blue, recorded, sent)
  }
}

proof fn white_and_amber_leave_the_rest(par: Lamp, bare: Lamp) {
  require bare.controls == par.controls.filter(each => not is_white_or_amber(each))
  claim mixer(bare) == mixer(par)
  claim dimmer(bare) == dimmer(par) and color_wheel(bare) == color_wheel(par)

  prove every name: Text {
    if name != "white" and name != "amber" { level(bare, name) == level(par, name) }
  }
}
