// Random tours, and a plain translation of them that's written from README.md's rules. It works on
// whole values, a control at a time, and calls none of the program's code.
import random

pub data Gel { name: Text, low: Int, high: Int, rgb: List<Int> }  // With no color, rgb is empty.

// `bytes` are positions in the frame, with the coarse one first.
pub data Knob {
  keyword: Text,
  name: Text,
  bytes: List<Int>,
  rest: Int,
  is_reversed: Bool,
  gels: List<Gel>,
}

pub data Unit { name: Text, start: Int, size: Int, knobs: List<Knob> }
pub data Stage { universes: Int, units: List<Unit> }

// Each swap has the positions of a venue lamp and of the touring lamp that it replaces.
pub data Tour { touring: Stage, venue: Stage, swaps: List<(Int, Int)>, is_mixing: Bool }

// Without --mix, half of the tours have lamps with mixers all the same.
pub fn any_tour(edit rng: random.Rng, is_mixing: Bool = false) -> Tour {
  has_mixers = is_mixing or rng.below(2) == 0
  touring = any_stage(edit rng, "T", has_mixers)
  venue = any_stage(edit rng, "V", has_mixers)
  var swaps = List<(Int, Int)>()
  for at, unit in venue.units {
    original = rng.below(touring.units.size + 1)
    if original == touring.units.size { continue }
    if is_allowed(touring.units[original], unit, is_mixing) { swaps.push((at, original)) }
  }

  Tour { touring, venue, swaps, is_mixing }
}

pub fn is_allowed(unit: Unit, other: Unit, is_mixing: Bool) -> Bool {
  is_mixed = is_mixing and (unit.dimmer() is not none or unit.is_led_par())
  has_part = other.mixer().is_empty() and not other.levels(rgb_names).is_empty()
  if is_mixed and not unit.mixer().is_empty() and has_part { return false }
  if other.dimmer() is not none { return true }
  if is_mixing and unit.is_led_par() { return other.levels(rgb_names).size == 3 }
  unit.dimmer() is none or (is_mixing and other.is_venue_par())
}

// The lamps are mostly packed together, and often at either end of a universe.
fn any_stage(edit rng: random.Rng, prefix: Str, has_mixers: Bool) -> Stage {
  universes = 1 + rng.below(2)
  var units = List<Unit>()
  for universe in 0..universes {
    var at = [0, 0, rng.below(512), 470][rng.below(4)]
    for _ in 0..rng.below(7) {
      names = if has_mixers { any_names_with_mixer(edit rng) } else { knob_names }
      spare = if has_mixers and rng.below(4) > 0 { 6 } else { 0 }
      size = min(1 + spare + rng.below([4, 14, 40][rng.below(3)]), 512 - at)
      if size <= 0 { break }
      start = universe * 512 + at
      units.push(Unit {
        name: "{prefix}{start}",
        start,
        size,
        knobs: any_knobs(edit rng, start, size, names),
      })

      at += size + [0, 0, 0, rng.below(30)][rng.below(4)]
    }
  }

  rng.shuffle(edit units)
  Stage { universes, units }
}

const knob_names: List<(Text, Text)> = [
  ("dimmer", "dimmer"),
  ("level", "pan"),
  ("wheel", "color"),
  ("level", "tilt"),
  ("level", "color"),
  ("wheel", "gobo"),
  ("level", "zoom"),
]

const rgb_names: List<Text> = ["red", "green", "blue"]
const cmy_names: List<Text> = ["cyan", "magenta", "yellow"]
const white_and_amber: List<Text> = ["white", "amber"]

// These make LED pars, and lamps with either mixer, both, a part of one or none. Any of them may
// have white and amber.
fn any_names_with_mixer(edit rng: random.Rng) -> List<(Text, Text)> {
  rgb: List<(Text, Text)> = rgb_names.map(name => ("level", name))
  cmy: List<(Text, Text)> = cmy_names.map(name => ("level", name))
  var wheels: List<(Text, Text)> = [("wheel", "color"), ("wheel", "gobo")]
  wheels.truncate(rng.below(3))
  dimmer: List<(Text, Text)> = [("dimmer", "dimmer")]
  more: List<(Text, Text)> = white_and_amber.map(name => ("level", name))
  names = match rng.below(8) {
    0 | 1 => rgb + wheels
    2 => rgb + dimmer + wheels
    3 => cmy + dimmer + wheels
    4 => dimmer + rgb[rng.below(2)..] + cmy[rng.below(2)..] + wheels
    5 => (if rng.below(2) == 0 { rgb } else { cmy }) + knob_names
    else => knob_names
  }

  if rng.below(2) == 0 { names } else { more + names }
}

fn any_knobs(edit rng: random.Rng, start: Int, size: Int, names: [(Text, Text)]) -> List<Knob> {
  var free = List.filled_by(size, i => start + i), knobs = List<Knob>()
  rng.shuffle(edit free)
  for (keyword, name) in names {
    odds = if rgb_names.has(name) or cmy_names.has(name) { 40 } else { 4 }
    if rng.below(odds) == 0 or knobs.any(knob => knob.name == name) { continue }
    var bytes: List<Int> = [free.pop() else break]
    if keyword != "wheel" and rng.below(2) == 0 and free.pop() is some(fine) { bytes.push(fine) }
    knobs.push(Knob {
      keyword,
      name,
      bytes,
      rest: rng.below(2) * rng.below(256.pow(bytes.size)),
      is_reversed: keyword == "level" and rng.below(3) == 0,
      gels: if keyword == "wheel" { any_gels(edit rng) } else { [] },
    })
  }

  rng.shuffle(edit knobs)
  knobs
}

// There are few names and colors, so that matches, ties and differences of 64 and 65 are common.
fn any_gels(edit rng: random.Rng) -> List<Gel> {
  var names: List<Text> = ["a", "b", "c", "d", "e", "f", "g"], gels = List<Gel>(), low = 0
  rng.shuffle(edit names)
  for name in names[..rng.below(6)] {
    low += rng.below(2) * rng.below(20)
    if low > 255 { break }
    high = min(low + rng.below(3) * rng.below(60), 255)
    var rgb = List<Int>()
    for _ in 0..[0, 3, 3, 3][rng.below(4)] { rgb.push([0, 64, 190, 255][rng.below(4)]) }
    gels.push(Gel { name, low, high, rgb })
    low = high + 1
  }

  rng.shuffle(edit gels)
  gels
}

// Each control is often at zero, full or rest, and the other channels hold noise.
pub fn any_frame(edit rng: random.Rng, stage: Stage) -> List<u8> {
  var frame = List<u8>()
  for _ in 0..stage.universes * 512 { frame.push(u8(rng.below(256))) }
  for unit in stage.units {
    for knob in unit.knobs {
      values = [0, 1, knob.full(), knob.rest, knob.rest, knob.read(frame), knob.read(frame)]
      knob.write(edit frame, values[rng.below(values.size)])
    }

    // A mixer is often black, white, gray, or at the edge of what counts as white or as close.
    if unit.mixer().is_empty() or rng.below(3) == 0 { continue }
    edges: List<List<Int>> = [
      [0],
      [65_535],
      [rng.below(65_536)],
      [65_279, 65_280],
      [48_895, 48_896, 65_535],
      [0, 1],
    ]
    choices = edges[rng.below(edges.size)]
    unit.write_color(edit frame, [0, 1, 2].map(_ => choices[rng.below(choices.size)]))
  }

  frame
}

// What follows `frame` in a show: the same again, a step of a fade, a few changes or a new look.
pub fn next_frame(edit rng: random.Rng, stage: Stage, frame: [u8]) -> List<u8> {
  var next = copy frame
  match rng.below(4) {
    0 => {}
    1 => for edit byte in next { byte = u8((Int(byte) + rng.below(3) - 1).clamp(0, 255)) }
    2 => {
      look = any_frame(edit rng, stage)
      for unit in stage.units {
        for knob in unit.knobs {
          if rng.below(4) == 0 { knob.write(edit next, knob.read(look)) }
        }
      }
    }
    else => next = any_frame(edit rng, stage)
  }

  next
}

pub fn Stage.text(self) -> Text {
  var text = "universes {@universes}\n"
  for unit in @units {
    text.add("model {unit.name} {unit.size}\n")
    for knob in unit.knobs {
      name = if knob.keyword == "dimmer" { "" } else { knob.name }
      channels = knob.bytes.map(at => "{at - unit.start + 1}").join("+")
      text.add("{knob.keyword} {name} {channels} rest {knob.rest}\n")
      for gel in knob.gels {
        color = if gel.rgb.is_empty() { "" } else { "#" + gel.rgb.map(n => n.hex(2)).join("") }
        text.add("slot {gel.name} {gel.low}-{gel.high} {color}\n")
      }
    }

    text.add("lamp {unit.name} {unit.name} {unit.start / 512 + 1}/{unit.start % 512 + 1}")
    reversed = unit.knobs.filter(knob => knob.is_reversed).map(knob => knob.name)
    text.add(if reversed.is_empty() { "\n" } else { " reversed {reversed.join(" ")}\n" })
  }

  text
}

pub fn Tour.swaps_text(self) -> Text {
  @swaps.map(((v, t)) => "{@venue.units[v].name} replaces {@touring.units[t].name}\n").join("")
}

fn Unit.dimmer(self) -> read Knob? { @knobs.first_where(knob => knob.keyword == "dimmer") }

fn Unit.like(self, other: Knob) -> read Knob? {
  @knobs.first_where(knob => knob.keyword == other.keyword and knob.name == other.name)
}

fn Knob.full(self) -> Int {
  if @bytes.size == 2 { 65_535 } else { 255 }
}

fn Knob.read(self, frame: [u8]) -> Int {
  var value = 0
  for at in @bytes { value = value * 256 + frame[at] }
  value
}

fn Knob.write(self, edit frame: [u8], value: Int) {
  frame[@bytes[@bytes.size - 1]] = u8(value % 256)
  if @bytes.size == 2 { frame[@bytes[0]] = u8(value / 256) }
}

fn Knob.gel_at(self, value: Int) -> read Gel? { @gels.first_where(g => g.low <= value <= g.high) }

fn Gel.clashes_with(self, other: Gel) -> Bool {
  @rgb.size == 3 and other.rgb.size == 3 and [0, 1, 2].any(i => (@rgb[i] - other.rgb[i]).abs() > 64)
}

fn Knob.same_gel(self, wanted: Gel) -> read Gel? {
  @gels.first_where(gel => gel.name == wanted.name and not gel.clashes_with(wanted))
    else @gels.first_where(gel => gel.rgb.size == 3 and gel.rgb == wanted.rgb)
}

fn Knob.nearest_gel(self, wanted: Gel) -> Gel? {
  colored = @gels.filter(gel => gel.rgb.size == 3 and wanted.rgb.size == 3)
  colored.sorted_by(gel => [0, 1, 2].sum(i => (gel.rgb[i] - wanted.rgb[i]).pow(2))).first()
}

fn converted(value: Int, from: Knob, to: Knob) -> Int {
  if from.keyword == "wheel" {
    gel = from.gel_at(value) else return to.rest
    if to.same_gel(gel) is some(same) and gel.low < gel.high {
      return same.low + (value - gel.low) * (same.high - same.low) / (gel.high - gel.low)
    }

    shown = to.same_gel(gel) else to.nearest_gel(gel) else return to.rest
    return (shown.low + shown.high) / 2
  }

  turned = if from.is_reversed != to.is_reversed { from.full() - value } else { value }
  if to.full() < from.full() { turned / 256 } else { turned * to.full() / from.full() }
}

fn Unit.levels(self, names: [Text]) -> List<Knob> {
  names.filter_map(name => @knobs.first_where(k => k.keyword == "level" and k.name == name))
}

// It's empty if there's no mixer.
fn Unit.mixer(self) -> List<Knob> {
  [@levels(rgb_names), @levels(cmy_names)].first_where(levels => levels.size == 3) else []
}

fn Unit.wheel(self) -> read Knob? {
  @knobs.first_where(knob => knob.keyword == "wheel" and knob.name == "color")
}

fn Unit.is_led_par(self) -> Bool {
  @levels(rgb_names).size == 3 and @knobs.count(knob => knob.keyword != "wheel") == 3
}

fn Unit.is_venue_par(self) -> Bool {
  @levels(rgb_names).size == 3
    and @knobs.count(knob => knob.keyword != "wheel") == 3 + @levels(white_and_amber).size
}

fn Tour.mixes(self, unit: Unit) -> Bool {
  @is_mixing and (unit.dimmer() is not none or unit.is_led_par())
}

fn Knob.widened(self, value: Int) -> Int { value * 65_535 / @full() }

fn Knob.narrowed(self, value: Int) -> Int {
  if @bytes.size == 2 { value } else { value / 256 }
}

// Goes between a mixer's fine value and the light that it gives, in either direction.
fn Knob.turned(self, value: Int) -> Int {
  light = if cmy_names.has(@name) { 65_535 - value } else { value }
  if @is_reversed { 65_535 - light } else { light }
}

fn Unit.color(self, frame: [u8]) -> List<Int> {
  if @mixer().is_empty() { return [65_535, 65_535, 65_535] }
  @mixer().map(knob => knob.turned(knob.widened(knob.read(frame))))
}

fn Unit.write_color(self, edit frame: [u8], color: [Int]) {
  for at, knob in @mixer() {
    knob.write(edit frame, knob.narrowed(knob.turned(color[at])))
  }
}

// The color that `unit` starts with on `other`.
fn starting_color(unit: Unit, other: Unit, frame: [u8]) -> List<Int> {
  color = unit.color(frame)
  largest = color.max() else 0
  if not unit.is_led_par() or other.dimmer() is none or largest == 0 { return color }
  color.map(value => value * 65_535 / largest)
}

// It's empty if the slot adds nothing.
fn Unit.slot_color(self, frame: [u8]) -> List<Int> {
  wheel = @wheel() else return []
  wheel.gel_at(wheel.read(frame))?.rgb else []
}

fn Unit.with_slot(self, color: [Int], frame: [u8]) -> List<Int> {
  slot = @slot_color(frame)
  if slot.is_empty() { color } else { [0, 1, 2].map(i => color[i] * (slot[i] * 257) / 65_535) }
}

// The slot that the mix sends `other`'s wheel to, if it does, and the color that it stands for.
fn mixed_gel(unit: Unit, other: Unit, frame: [u8]) -> (Gel, Gel)? {
  if unit.mixer().is_empty() or not other.mixer().is_empty() { return none }
  color = starting_color(unit, other, frame)
  if color.all(value => value / 256 == 255) and unit.wheel() is not none { return none }
  wanted = Gel { name: "", low: 0, high: 0, rgb: unit.with_slot(color, frame).map(n => n / 256) }
  (try (try other.wheel()).nearest_gel(wanted), wanted)
}

fn write_mix(unit: Unit, other: Unit, frame: [u8], edit out: [u8]) {
  if unit.is_led_par() and other.dimmer() is some(dimmer) {
    dimmer.write(edit out, dimmer.narrowed(unit.color(frame).max() else 0))
  }

  if mixed_gel(unit, other, frame) is some((gel, _)) and other.wheel() is some(wheel) {
    wheel.write(edit out, (gel.low + gel.high) / 2)
  }

  var color = starting_color(unit, other, frame)
  if other.wheel() is none { color = unit.with_slot(color, frame) }
  if unit.mixer().is_empty() and unit.wheel() is none {
    resting = other.mixer().map(knob => knob.turned(knob.widened(knob.rest)))
    if resting.any(value => value > 0) { color = resting }
  }

  if other.is_venue_par() and unit.dimmer() is some(dimmer) {
    level = dimmer.widened(dimmer.read(frame))
    color = color.map(value => value * level / 65_535)
    for to in other.levels(white_and_amber) {
      if unit.like(to) is some(from) {
        light = from.turned(from.widened(from.read(frame))) * level / 65_535
        to.write(edit out, to.narrowed(to.turned(light)))
      } else if level == 0 {
        to.write(edit out, to.narrowed(to.turned(0)))
      }
    }
  }

  if unit.is_led_par() and unit.color(frame) == [0, 0, 0] and other.dimmer() is none {
    for to in other.levels(white_and_amber) { to.write(edit out, to.narrowed(to.turned(0))) }
  }

  other.write_color(edit out, color)
}

// The knob of `other`'s that the knob `from` of `unit`'s drives by name.
fn Tour.driven(self, unit: Unit, from: Knob, other: Unit) -> Knob? {
  to = try other.like(from)
  if @mixes(unit) and (unit.mixer().has(from) or other.mixer().has(to)) { none } else { to }
}

pub fn Tour.translate(self, frame: [u8]) -> List<u8> {
  var out = List.filled(@venue.universes * 512, u8(0))
  for unit in @venue.units {
    for knob in unit.knobs { knob.write(edit out, knob.rest) }
  }

  for (replacement, original) in @swaps {
    (unit, other) = (@touring.units[original], @venue.units[replacement])
    for from in unit.knobs {
      to = @driven(unit, from, other) else continue
      to.write(edit out, converted(from.read(frame), from, to))
    }

    if @mixes(unit) { write_mix(unit, other, frame, edit out) }
  }

  out
}

fn Knob.is_resting(self, frame: [u8]) -> Bool {
  value = @read(frame)
  value == @rest or @gels.any(gel => gel.low <= value <= gel.high and gel.low <= @rest <= gel.high)
}

// What's lost when the knob `from` drives this one, or none.
fn knob_loss(from: Knob, driven: Knob?, frame: [u8]) -> Text? {
  is_resting = from.is_resting(frame)
  to = driven else return if is_resting { none } else { "is lost" }
  if from.keyword != "wheel" { return none }
  gel = from.gel_at(from.read(frame)) else return if is_resting { none } else { "is between slots" }
  if to.same_gel(gel) is not none { return none }
  shown = to.nearest_gel(gel) else return "{gel.name} is lost"
  "{gel.name} becomes {if shown.name == gel.name { "a different " } else { "" }}{shown.name}"
}

// Whether a knob of `unit`'s is left out of the rules for single knobs, since the mix carries it.
fn is_carried(unit: Unit, knob: Knob, other: Unit, frame: [u8]) -> Bool {
  if unit.wheel() != knob { return knob.keyword == "dimmer" or unit.mixer().has(knob) }
  if other.mixer().is_empty() {
    mixed_gel(unit, other, frame) is not none
  } else {
    other.wheel() is none
  }
}

fn mix_loss(unit: Unit, other: Unit, frame: [u8]) -> Text? {
  if mixed_gel(unit, other, frame) is some((gel, wanted)) {
    return if gel.clashes_with(wanted) { "becomes {gel.name}" } else { none }
  }

  is_white = starting_color(unit, other, frame).all(value => value / 256 >= 191)
  if is_white or not other.mixer().is_empty() { none } else { "is lost" }
}

pub fn Tour.lost(self, frame: [u8]) -> List<Text> {
  var messages = List<Text>()
  for at, unit in @touring.units {
    is_mixed = @mixes(unit)
    is_in_use = match unit.dimmer() {
      some(dimmer) => dimmer.read(frame) > 0
      none if is_mixed => unit.color(frame) != [0, 0, 0]
      none => unit.knobs.any(knob => not knob.is_resting(frame))
    }

    if (is_mixed or unit.dimmer() is not none) and not is_in_use { continue }
    replacements = @swaps.filter(swap => swap.1 == at).map(swap => @venue.units[swap.0])
    if replacements.is_empty() and is_in_use { messages.push("{unit.name} has no replacement") }
    for other in replacements {
      pair = "{unit.name} on {other.name}"
      if not is_mixed and unit.dimmer() is none and other.dimmer()?.rest == 0 {
        lacks_slot = unit.knobs.any(knob => {
          knob.gel_at(knob.rest) is some(gel)
            and other.like(knob) is some(to)
            and to.same_gel(gel) is none
        })

        if is_in_use or lacks_slot { messages.push("{pair}: nothing raises the dimmer") }
        continue
      }

      for knob in unit.knobs {
        if is_mixed and is_carried(unit, knob, other, frame) {
          if unit.wheel() == knob
              and unit.slot_color(frame).is_empty()
              and not knob.is_resting(frame) {
            messages.push("{pair}: color is lost")
          }
        } else if knob_loss(knob, @driven(unit, knob, other), frame) is some(how) {
          messages.push("{pair}: {knob.name} {how}")
        }
      }

      if is_mixed and mix_loss(unit, other, frame) is some(how) {
        messages.push("{pair}: mix {how}")
      }
    }
  }

  messages
}
