// Carries a touring lamp's color to its replacement, for --mix. README.md gives the rules.
import ./by_hand { byte_at }
import ./rig { Color, Control, Lamp, Mixer, Offset, Slot }
import ./wheel

part proofs/mix

const full = 65_535

// A color in fine values.
pub data Shade { red: u16, green: u16, blue: u16 }

const black = Shade { red: 0, green: 0, blue: 0 }
const white = Shade { red: full, green: full, blue: full }
const white_slot = Color { red: 255, green: 255, blue: 255 }

fn widen(color: Color) -> Shade {
  Shade { red: u16(color.red) * 257, green: u16(color.green) * 257, blue: u16(color.blue) * 257 }
}

fn Shade.narrow(self) -> Color {
  Color { red: u8(@red / 256), green: u8(@green / 256), blue: u8(@blue / 256) }
}

fn Shade.largest(self) -> u16 { max(@red, max(@green, @blue)) }

fn Shade.scale(self, other: Shade) -> Shade {
  claim result == by_hand.scaled(self, other)

  Shade {
    red: scale(@red, other.red),
    green: scale(@green, other.green),
    blue: scale(@blue, other.blue),
  }
}

fn scale(a: u16, b: u16) -> u16 { u16(u32(a) * b / full) }

// The same color at full brightness. Black stays black.
fn Shade.brighten(self) -> Shade {
  claim result == by_hand.brightened(self)

  largest = @largest()
  if largest == 0 { return black }
  Shade {
    red: u16(u32(@red) * full / largest),
    green: u16(u32(@green) * full / largest),
    blue: u16(u32(@blue) * full / largest),
  }
}

// Where a lamp has a level. One with no fine byte has its coarse byte as both, which widens it.
pub data Level { coarse: Offset, fine: Offset, is_inverted: Bool }

fn Level.new(control: Control, is_cmy: Bool) -> Level {
  Level {
    coarse: control.coarse.offset,
    fine: (control.fine else control.coarse).offset,
    is_inverted: is_inverted(control, is_cmy),
  }
}

fn is_inverted(control: Control, is_cmy: Bool) -> Bool { (control.kind is :level(true)) != is_cmy }

// Here and below, `start` is the touring lamp's first channel.
fn Level.read(self, frame: [u8], start: Size) -> u16 {
  claim result == level_in(self, frame, start)

  join(frame[start + @coarse], frame[start + @fine], @is_inverted)
}

fn join(coarse: u8, fine: u8, is_inverted: Bool) -> u16 {
  value = u16(coarse) * 256 + fine
  if is_inverted { full - value } else { value }
}

pub data Levels { red: Level, green: Level, blue: Level }

fn Levels.new(mixer: Mixer) -> Levels {
  Levels {
    red: Level(mixer.red, mixer.is_cmy),
    green: Level(mixer.green, mixer.is_cmy),
    blue: Level(mixer.blue, mixer.is_cmy),
  }
}

fn Levels.read(self, frame: [u8], start: Size) -> Shade {
  claim result == levels_in(self, frame, start)

  Shade {
    red: @red.read(frame, start),
    green: @green.read(frame, start),
    blue: @blue.read(frame, start),
  }
}

// The levels that are black just when a lamp is out: its dimmer three times, or else its mixer.
pub fn light(lamp: Lamp) -> Levels? {
  claim every frame: List<u8> {
    if result is some(levels) {
      (levels_in(levels, frame, lamp.start) != black)
        == if by_hand.dimmer(lamp) is none {
          by_hand.mixer_color(lamp, frame) != black
        } else {
          by_hand.is_faded_up(lamp, frame)
        }
    }
  }

  dimmer = lamp.dimmer() else return Levels(try lamp.mixer())
  level = Level(dimmer, is_cmy: false)
  Levels { red: level, green: level, blue: level }
}

pub fn Levels.are_black(self, frame: [u8], start: Size) -> Bool { @read(frame, start) == black }

// Where a color starts. An LED par's is `brightened` if a dimmer takes over its brightness.
type Source = fixed(Shade) | mixer(Levels) | brightened(Levels)

fn source(original: Lamp, replacement: Lamp) -> Source {
  claim is_source_for(result, original, replacement)

  if original.mixer() is some(mixer) {
    is_brightened = original.dimmer() is none and replacement.dimmer() is not none
    return if is_brightened { :brightened(Levels(mixer)) } else { :mixer(Levels(mixer)) }
  }

  if original.color_wheel() is none and replacement.mixer() is some(mixer) {
    resting = Shade {
      red: resting_value(mixer.red, mixer.is_cmy),
      green: resting_value(mixer.green, mixer.is_cmy),
      blue: resting_value(mixer.blue, mixer.is_cmy),
    }

    if resting != black { return :fixed(resting) }
  }

  :fixed(white)
}

fn resting_value(control: Control, is_cmy: Bool) -> u16 {
  join(control.coarse.rest, (control.fine else control.coarse).rest, is_inverted(control, is_cmy))
}

// A touring wheel whose slot is added. For each of its 256 values, `colors` has what that scales
// the color by, and `values` has what any wheel of the replacement's would be sent without --mix.
data Wheel { offset: Offset, colors: List<Color>, values: List<u8> }

fn Wheel.new(touring: Control, venue: Control?) -> Wheel {
  claim is_wheel_for(result, touring, venue)

  slots = touring.slots()
  Wheel {
    offset: touring.coarse.offset,
    colors: List.filled_by(256, value => color_at(slots, u8(value))),
    values: if venue is some(to) {
      wheel.value_table(slots, to.slots(), to.coarse.rest)
    } else {
      []
    },
  }
}

// Scaling by white adds nothing.
fn color_at(slots: [Slot], value: u8) -> Color {
  claim result == (by_hand.slot_color(slots, value) else white_slot)

  slots.first_where(slot => slot.has(value) and slot.color is not none)?.color else white_slot
}

// Whether the replacement has to show a touring mixer's color with the slots of its wheel.
pub fn wheel_stands_in(original: Lamp, replacement: Lamp) -> Bool {
  claim result == by_hand.wheel_stands_in(original, replacement)

  venue = replacement.color_wheel() else return false
  original.mixer() is not none
    and replacement.mixer() is none
    and venue.slots().any(slot => slot.color is not none)
}

// Whether the replacement has to show a touring wheel's slots with its mixer.
pub fn mixer_stands_in(replacement: Lamp) -> Bool {
  replacement.mixer() is not none and replacement.color_wheel() is none
}

// Where the white or amber of a replacement with no dimmer gets its light: from a touring level, or
// else from its own resting value. A blackout has to put out either.
type WhiteOrAmber = driven(Level) | resting(u16)

fn WhiteOrAmber.new(original: Lamp, replacement: Lamp, name: Str) -> WhiteOrAmber {
  own = replacement.level(name) else return :resting(0)
  touring = original.level(name) else return :resting(resting_value(own, is_cmy: false))
  :driven(Level(touring, is_cmy: false))
}

// Whether this is a white or amber that would stay lit when the touring lamp is out.
fn is_faded_white_or_amber(original: Lamp, replacement: Lamp, control: Control) -> Bool {
  claim result == by_hand.is_faded_white_or_amber(original, replacement, control)

  control.is_white_or_amber()
    and replacement.dimmer() is none
    and (original.level(control.name) is not none or resting_value(control, is_cmy: false) > 0)
}

// `fade` is the touring dimmer, or the largest of a touring LED par's levels.
fn WhiteOrAmber.dimmed(self, fade: u16, frame: [u8], start: Size) -> u16 {
  claim result == white_or_amber_in(self, fade, frame, start)

  match self {
    :driven(level) => scale(level.read(frame, start), fade)
    :resting(value) => if fade == 0 { 0 } else { value }
  }
}

// What it takes to fade a replacement that has no dimmer. `dimmer` is the touring lamp's.
data Fading { dimmer: Level?, white: WhiteOrAmber, amber: WhiteOrAmber }

fn Fading.new(original: Lamp, replacement: Lamp) -> Fading {
  Fading {
    dimmer: original.dimmer().map(dimmer => Level(dimmer, is_cmy: false)),
    white: WhiteOrAmber(original, replacement, "white"),
    amber: WhiteOrAmber(original, replacement, "amber"),
  }
}

// Returns the color once it's faded, and how far up the touring lamp is. An LED par is faded by its
// own levels, which are `base`, so its color is left as it is.
fn Fading.apply(self, color: Shade, base: Shade, frame: [u8], start: Size) -> (Shade, u16) {
  dimmer = @dimmer else return (color, base.largest())
  fade = dimmer.read(frame, start)
  (color.scale(Shade { red: fade, green: fade, blue: fade }), fade)
}

// How one swap's color is worked out. It has offsets and not channels, so swaps between the same
// two models can share one. It has `fading` only if the replacement has no dimmer, and `slots` only
// if its wheel stands in for a mixer.
pub data Recipe { source: Source, wheel: Wheel?, fading: Fading?, slots: List<Slot> }

// The touring lamp has to be one that --mix applies to.
pub fn Recipe.new(original: Lamp, replacement: Lamp) -> Recipe {
  claim is_recipe_for(result, original, replacement)

  var recipe = Recipe {
    source: source(original, replacement),
    wheel: none,
    fading: none,
    slots: [],
  }

  needs_slots = wheel_stands_in(original, replacement)
  if needs_slots and replacement.color_wheel() is some(venue) { recipe.slots = venue.slots() }
  if (needs_slots or mixer_stands_in(replacement)) and original.color_wheel() is some(touring) {
    recipe.wheel = Wheel(touring, replacement.color_wheel())
  }

  if replacement.dimmer() is none { recipe.fading = Fading(original, replacement) }
  recipe
}

// Returns the color before the slot is added, and what a dimmer has taken over of its brightness.
fn Recipe.base(self, frame: [u8], start: Size) -> (Shade, u16) {
  claim result.0 == base_in(@source, frame, start)
  claim result.1 == brightness_in(@source, frame, start)

  match @source {
    :fixed(shade) => (shade, 0)
    :mixer(levels) => (levels.read(frame, start), 0)
    :brightened(levels) => {
      shade = levels.read(frame, start)
      (shade.brighten(), shade.largest())
    }
  }
}

fn Recipe.add_slot(self, base: Shade, frame: [u8], start: Size) -> Shade {
  claim result == with_slot_in(base, @wheel, frame, start)

  touring = @wheel else return base
  base.scale(widen(touring.colors[frame[start + touring.offset]]))
}

// A control of the replacement's that a recipe can set.
pub type Part = red | green | blue | dimmer | wheel | white | amber

// A fine value for each Part. It's an array because each mixed channel looks its own part up, and
// doing that by a `match` on a record's fields made --mix about 5% slower.
pub type Look { values: [u16; Part.all.size] }

pub fn Look.new() -> Look { Look { values: [0; Part.all.size] } }

pub fn Look.value(self, part: Part) -> u16 { @values[Int(part)] }

fn Look.set(edit self, part: Part, value: u16) { @values[Int(part)] = value }

pub fn Recipe.look(self, frame: [u8], start: Size) -> Look {
  claim is_look_of(result, self, frame, start)

  (base, brightness) = @base(frame, start)
  var look = Look(), color = @add_slot(base, frame, start)
  look.set(:dimmer, brightness)
  if not @slots.is_empty() {
    look.set(:wheel, u16(@wheel_value(base, color, frame, start)) * 257)
  }

  if @fading is some(fading) {
    (faded, fade) = fading.apply(color, base, frame, start)
    color = faded
    look.set(:white, fading.white.dimmed(fade, frame, start))
    look.set(:amber, fading.amber.dimmed(fade, frame, start))
  }

  look.set(:red, color.red)
  look.set(:green, color.green)
  look.set(:blue, color.blue)
  look
}

fn Recipe.wheel_value(self, base: Shade, shade: Shade, frame: [u8], start: Size) -> u8 {
  proved require base == base_in(@source, frame, start) and shade == slotted_in(self, frame, start)
  proved require @slots.size > 0
  claim result == wheel_in(self, frame, start)

  if @wheel is some(touring) and base.narrow() == white_slot {
    return touring.values[frame[start + touring.offset]]
  }

  nearest =
    wheel.find_nearest(shade.narrow(), @slots) else panic("a wheel that stands in has a color")
  wheel.middle(@slots[nearest])
}

// What comes of a touring mixer's color, on a replacement that has no mixer. `becomes` has the
// position of a slot that's too far off.
pub type Verdict = left_to_wheel | close | becomes(Size) | lost

pub fn Recipe.judge(self, frame: [u8], start: Size) -> Verdict {
  claim result == verdict_in(self, frame, start)

  (base, _) = @base(frame, start)
  if @wheel is not none and base.narrow() == white_slot { return :left_to_wheel }

  color = @add_slot(base, frame, start).narrow()
  at = wheel.find_nearest(color, @slots) else {
    return if wheel.are_close(color, white_slot) { :close } else { :lost }
  }

  if @slots[at].color is some(shown) and wheel.are_close(color, shown) {
    :close
  } else {
    :becomes(at)
  }
}

// Which byte of a Look one of the venue's channels gets.
pub data Pick { part: Part, is_fine: Bool, is_inverted: Bool = false }

// Returns none for a control that --mix leaves alone.
pub fn pick(original: Lamp, replacement: Lamp, control: Control, is_fine: Bool) -> Pick? {
  claim (result is not none) == by_hand.is_set_by_mix(original, replacement, control)
  claim if result is some(chosen) {
    chosen.is_fine == is_fine and is_pick_for(chosen, original, replacement, control)
  }

  if replacement.mixer() is some(mixer) and mixer.has(control) {
    part: Part = if control.name == mixer.red.name {
      :red
    } else if control.name == mixer.green.name {
      :green
    } else {
      :blue
    }

    return Pick { part, is_fine, is_inverted: is_inverted(control, mixer.is_cmy) }
  }

  if is_faded_white_or_amber(original, replacement, control) {
    part: Part = if control.name == "white" { :white } else { :amber }
    return Pick { part, is_fine, is_inverted: is_inverted(control, is_cmy: false) }
  }

  if control.kind is :dimmer and original.dimmer() is none {
    return Pick { part: :dimmer, is_fine }
  }

  if wheel_stands_in(original, replacement) and replacement.color_wheel() == control {
    return Pick { part: :wheel, is_fine }
  }

  none
}

pub fn Pick.byte(self, look: Look) -> u8 {
  value = look.value(@part)
  byte = u8(if @is_fine { value % 256 } else { value / 256 })
  if @is_inverted { 255 - byte } else { byte }
}

// The byte that a pick takes from a recipe's look.
pub spec fn picked(recipe: Recipe, pick: Pick, frame: [u8], start: Int) -> u8 {
  value = part_in(recipe, pick.part, frame, start)
  byte = if pick.is_fine { value % 256 } else { value / 256 }
  u8(if pick.is_inverted { 255 - byte } else { byte })
}
