// What a recipe gives for a frame, and what it means for that to follow the rules.
part of mix

spec fn level_in(level: Level, frame: [u8], start: Int) -> u16 {
  number = byte_at(frame, start + level.coarse) * 256 + byte_at(frame, start + level.fine)
  u16(if level.is_inverted { full - number } else { number })
}

pub spec fn levels_in(levels: Levels, frame: [u8], start: Int) -> Shade {
  Shade {
    red: level_in(levels.red, frame, start),
    green: level_in(levels.green, frame, start),
    blue: level_in(levels.blue, frame, start),
  }
}

spec fn base_in(source: Source, frame: [u8], start: Int) -> Shade {
  match source {
    :fixed(shade) => shade
    :mixer(levels) => levels_in(levels, frame, start)
    :brightened(levels) => by_hand.brightened(levels_in(levels, frame, start))
  }
}

spec fn brightness_in(source: Source, frame: [u8], start: Int) -> u16 {
  if source is :brightened(levels) { by_hand.largest(levels_in(levels, frame, start)) } else { 0 }
}

spec fn with_slot_in(shade: Shade, touring: Wheel?, frame: [u8], start: Int) -> Shade {
  Wheel { offset, colors, .. } = touring else return shade
  color = colors.get(byte_at(frame, start + offset)) else white_slot
  by_hand.scaled(shade, by_hand.widened_color(color))
}

spec fn slotted_in(recipe: Recipe, frame: [u8], start: Int) -> Shade {
  with_slot_in(base_in(recipe.source, frame, start), recipe.wheel, frame, start)
}

spec fn shown_in(recipe: Recipe, frame: [u8], start: Int) -> Shade {
  shade = slotted_in(recipe, frame, start)
  dimmer = recipe.fading?.dimmer else return shade
  by_hand.scaled(shade, by_hand.gray(level_in(dimmer, frame, start)))
}

spec fn wheel_in(recipe: Recipe, frame: [u8], start: Int) -> u8 {
  if recipe.slots.size == 0 { return 0 }
  if recipe.wheel is some(touring) and by_hand.is_white(base_in(recipe.source, frame, start)) {
    return byte_at(touring.values, byte_at(frame, start + touring.offset))
  }

  color = by_hand.narrowed_color(slotted_in(recipe, frame, start))
  at = wheel.nearest_position(color, recipe.slots) else return 0
  slot = recipe.slots[at]
  u8((slot.low + slot.high) / 2)
}

spec fn white_or_amber_in(light: WhiteOrAmber, fade: u16, frame: [u8], start: Int) -> u16 {
  match light {
    :driven(level) => by_hand.share(level_in(level, frame, start), fade, full)
    :resting(value) => if fade == 0 { 0 } else { value }
  }
}

spec fn fade_in(recipe: Recipe, frame: [u8], start: Int) -> u16 {
  dimmer = recipe.fading?.dimmer else return by_hand.largest(base_in(recipe.source, frame, start))
  level_in(dimmer, frame, start)
}

spec fn part_in(recipe: Recipe, part: Part, frame: [u8], start: Int) -> u16 {
  fade = fade_in(recipe, frame, start)
  match part {
    :red => shown_in(recipe, frame, start).red
    :green => shown_in(recipe, frame, start).green
    :blue => shown_in(recipe, frame, start).blue
    :dimmer => brightness_in(recipe.source, frame, start)
    :wheel => u16(wheel_in(recipe, frame, start) * 257)
    :white => white_or_amber_in(recipe.fading?.white else :resting(0), fade, frame, start)
    :amber => white_or_amber_in(recipe.fading?.amber else :resting(0), fade, frame, start)
  }
}

pub spec fn is_look_of(look: Look, recipe: Recipe, frame: [u8], start: Int) -> Bool {
  every part: Part { look.value(part) == part_in(recipe, part, frame, start) }
}

pub spec fn verdict_in(recipe: Recipe, frame: [u8], start: Int) -> Verdict {
  opaque

  if recipe.wheel is not none and by_hand.is_white(base_in(recipe.source, frame, start)) {
    return :left_to_wheel
  }

  color = by_hand.narrowed_color(slotted_in(recipe, frame, start))
  at = wheel.nearest_position(color, recipe.slots) else {
    return if by_hand.are_far_apart(color, white_slot) { :lost } else { :close }
  }

  is_close = recipe.slots[at].color is some(shown) and not by_hand.are_far_apart(color, shown)
  if is_close { :close } else { :becomes(at) }
}

spec fn is_source_for(source: Source, original: Lamp, replacement: Lamp) -> Bool {
  mixer = by_hand.mixer(original)
    else return source == :fixed(by_hand.starting_color(original, replacement, []))

  is_taken_over = by_hand.dimmer(original) is none and by_hand.dimmer(replacement) is not none
  source == if is_taken_over { :brightened(Levels(mixer)) } else { :mixer(Levels(mixer)) }
}

spec fn is_wheel_for(made: Wheel, touring: Control, venue: Control?) -> Bool {
  slots = by_hand.slots_of(touring)
  made.offset == touring.coarse.offset
    and made.colors.size == 256
    and (every value in 0..256 {
      made.colors[value] == (by_hand.slot_color(slots, value) else white_slot)
    })
    and if venue is some(to) {
      every value in 0..256 {
        byte_at(made.values, value)
          == wheel.sent(slots, by_hand.slots_of(to), to.coarse.rest, value)
      }
    } else {
      true
    }
}

// Whether `by_hand.adds_slot` can hold of this swap, so that its recipe needs the touring wheel.
spec fn may_add_slot(original: Lamp, replacement: Lamp) -> Bool {
  by_hand.wheel_stands_in(original, replacement)
    or (by_hand.mixer(replacement) is not none and by_hand.color_wheel(replacement) is none)
}

// Each part of the recipe is what the rules ask of this swap.
pub spec fn is_recipe_for(recipe: Recipe, original: Lamp, replacement: Lamp) -> Bool {
  is_source_for(recipe.source, original, replacement)
    and recipe.slots == by_hand.stand_in_slots(original, replacement)
    and (if may_add_slot(original, replacement) and by_hand.color_wheel(original) is some(touring) {
      recipe.wheel is some(made) and is_wheel_for(made, touring, by_hand.color_wheel(replacement))
    } else {
      recipe.wheel is none
    })
    and if by_hand.dimmer(replacement) is none {
      recipe.fading == Fading(original, replacement)
    } else {
      recipe.fading is none
    }
}

proof fn starts_by_hand(source: Source, original: Lamp, replacement: Lamp, frame: [u8]) {
  require is_source_for(source, original, replacement)
  claim base_in(source, frame, original.start)
    == by_hand.starting_color(original, replacement, frame)
  claim if source is :brightened(_) {
    brightness_in(source, frame, original.start)
      == by_hand.largest(by_hand.mixer_color(original, frame))
  }

  if by_hand.mixer(original) is some(mixer) {
    prove levels_in(Levels(mixer), frame, original.start) == by_hand.mixer_color(original, frame)
  }
}

proof fn white_adds_nothing(shade: Shade) { claim by_hand.scaled(shade, white) == shade }

proof fn slotted_by_hand(recipe: Recipe, original: Lamp, replacement: Lamp, frame: [u8]) {
  require is_recipe_for(recipe, original, replacement), original.is_sound()

  spec base = by_hand.starting_color(original, replacement, frame)
  claim base_in(recipe.source, frame, original.start) == base
  claim slotted_in(recipe, frame, original.start)
    == if may_add_slot(original, replacement) {
      by_hand.with_slot(base, original, frame)
    } else {
      base
    }

  starts_by_hand(recipe.source, original, replacement, frame)
  white_adds_nothing(base)
}

proof fn shows_by_hand(recipe: Recipe, original: Lamp, replacement: Lamp, frame: [u8]) {
  require is_recipe_for(recipe, original, replacement), original.is_sound()
  require by_hand.mixer(replacement) is not none
  claim shown_in(recipe, frame, original.start) == by_hand.shown_color(original, replacement, frame)

  slotted_by_hand(recipe, original, replacement, frame)
}

proof fn stands_in_by_hand(
  recipe: Recipe,
  original: Lamp,
  replacement: Lamp,
  venue: Control,
  frame: [u8],
) {
  require is_recipe_for(recipe, original, replacement), original.is_sound(), replacement.is_sound()
  require by_hand.wheel_stands_in(original, replacement), by_hand.color_wheel(replacement) == venue
  claim wheel_in(recipe, frame, original.start)
    == by_hand.wheel_value(original, replacement, venue, frame)

  slotted_by_hand(recipe, original, replacement, frame)
  wheel.one_is_nearest(by_hand.color_to_match(original, replacement, frame), recipe.slots)
}

proof fn white_or_amber_by_hand(original: Lamp, replacement: Lamp, name: Str, frame: [u8]) {
  spec fade = by_hand.fade(original, frame)
  claim white_or_amber_in(WhiteOrAmber(original, replacement, name), fade, frame, original.start)
    == by_hand.white_or_amber_light(original, replacement, name, frame)
}

// A channel that's given a pick gets its byte of what the rules give for its control.
pub proof fn picked_by_hand(
  recipe: Recipe,
  chosen: Pick,
  original: Lamp,
  replacement: Lamp,
  control: Control,
  frame: [u8],
) {
  require is_recipe_for(recipe, original, replacement), original.is_sound(), replacement.is_sound()
  require by_hand.dimmer(original) is not none or by_hand.mixer(original) is not none
  require replacement.controls.has(control), is_pick_for(chosen, original, replacement, control)
  require control.fine is not none or not chosen.is_fine

  spec number = by_hand.mixed_value(original, replacement, control, frame)
  claim picked(recipe, chosen, frame, original.start)
    == if control.fine is none {
      number
    } else if chosen.is_fine {
      number % 256
    } else {
      number / 256
    }

  if by_hand.mixer(replacement) is not none { shows_by_hand(recipe, original, replacement, frame) }
  starts_by_hand(recipe.source, original, replacement, frame)
  if chosen.part is :wheel {
    stands_in_by_hand(recipe, original, replacement, control, frame)
  }

  if chosen.part is :white | :amber {
    prove fade_in(recipe, frame, original.start) == by_hand.fade(original, frame)
    white_or_amber_by_hand(original, replacement, control.name, frame)
  }
}

pub spec fn is_pick_for(chosen: Pick, original: Lamp, replacement: Lamp, control: Control) -> Bool {
  if by_hand.is_in_mixer(replacement, control) and by_hand.mixer(replacement) is some(mixer) {
    part: Part = if control.name == mixer.red.name {
      :red
    } else if control.name == mixer.green.name {
      :green
    } else {
      :blue
    }

    return chosen.part == part and chosen.is_inverted == is_inverted(control, mixer.is_cmy)
  }

  if by_hand.is_faded_white_or_amber(original, replacement, control) {
    part: Part = if control.name == "white" { :white } else { :amber }
    return chosen.part == part and chosen.is_inverted == is_inverted(control, false)
  }

  by_hand.is_set_by_mix(original, replacement, control)
    and not chosen.is_inverted
    and chosen.part == if control.kind is :dimmer { :dimmer } else { :wheel }
}

// A verdict says what the rules do about a mixer whose replacement has none.
pub proof fn judged_by_hand(recipe: Recipe, original: Lamp, replacement: Lamp, frame: [u8]) {
  require is_recipe_for(recipe, original, replacement), original.is_sound()
  require by_hand.mixer(original) is not none, by_hand.mixer(replacement) is none

  spec verdict = verdict_in(recipe, frame, original.start)
  claim (verdict is :left_to_wheel)
    == (by_hand.wheel_stands_in(original, replacement)
      and by_hand.is_left_to_wheel(original, replacement, frame))
  claim by_hand.mixer_loses(original, replacement, frame)
    == if recipe.slots.size == 0 {
      verdict is :lost
    } else {
      verdict is :becomes(at) and at < recipe.slots.size
    }

  slotted_by_hand(recipe, original, replacement, frame)
}
