// Random tours, and a plain translation of them that's written from README.md's rules. It works on
// whole values, a control at a time, and calls none of the program's code.
import random

pub data Gel { name: Text, low: Int, high: Int, rgb: List<Int> }  // With no color, rgb is empty.

// `bytes` are positions in the frame, with the coarse one first.
pub data Knob {
  keyword: Text,
  name: Text,
  bytes: List<Int>,
  rest: Int,
  is_reversed: Bool,
  gels: List<Gel>,
}

pub data Unit { name: Text, start: Int, size: Int, knobs: List<Knob> }
pub data Stage { universes: Int, units: List<Unit> }

// Each swap has the positions of a venue lamp and of the touring lamp that it replaces.
pub data Tour { touring: Stage, venue: Stage, swaps: List<(Int, Int)> }

pub fn any_tour(edit rng: random.Rng) -> Tour {
  touring = any_stage(edit rng, "T")
  venue = any_stage(edit rng, "V")
  var swaps = List<(Int, Int)>()
  for at, unit in venue.units {
    original = rng.below(touring.units.size + 1)
    if original == touring.units.size { continue }
    if touring.units[original].dimmer() is none or unit.dimmer() is not none {
      swaps.push((at, original))
    }
  }

  Tour { touring, venue, swaps }
}

// The lamps are mostly packed together, and often at either end of a universe.
fn any_stage(edit rng: random.Rng, prefix: Str) -> Stage {
  universes = 1 + rng.below(2)
  var units = List<Unit>()
  for universe in 0..universes {
    var at = [0, 0, rng.below(512), 470][rng.below(4)]
    for _ in 0..rng.below(7) {
      size = min(1 + rng.below([4, 14, 40][rng.below(3)]), 512 - at)
      if size <= 0 { break }
      start = universe * 512 + at
      units.push(Unit {
        name: "{prefix}{start}",
        start,
        size,
        knobs: any_knobs(edit rng, start, size),
      })

      at += size + [0, 0, 0, rng.below(30)][rng.below(4)]
    }
  }

  rng.shuffle(edit units)
  Stage { universes, units }
}

const knob_names: List<(Text, Text)> = [
  ("dimmer", "dimmer"),
  ("level", "pan"),
  ("wheel", "color"),
  ("level", "tilt"),
  ("level", "color"),
  ("wheel", "gobo"),
  ("level", "zoom"),
]

fn any_knobs(edit rng: random.Rng, start: Int, size: Int) -> List<Knob> {
  var free = List.filled_by(size, i => start + i), knobs = List<Knob>()
  rng.shuffle(edit free)
  for (keyword, name) in knob_names {
    if rng.below(4) == 0 or knobs.any(knob => knob.name == name) { continue }
    var bytes: List<Int> = [free.pop() else break]
    if keyword != "wheel" and rng.below(2) == 0 and free.pop() is some(fine) { bytes.push(fine) }
    knobs.push(Knob {
      keyword,
      name,
      bytes,
      rest: rng.below(2) * rng.below(256.pow(bytes.size)),
      is_reversed: keyword == "level" and rng.below(3) == 0,
      gels: if keyword == "wheel" { any_gels(edit rng) } else { [] },
    })
  }

  rng.shuffle(edit knobs)
  knobs
}

// There are few names and colors, so that matches, ties and differences of 64 and 65 are common.
fn any_gels(edit rng: random.Rng) -> List<Gel> {
  var names: List<Text> = ["a", "b", "c", "d", "e", "f", "g"], gels = List<Gel>(), low = 0
  rng.shuffle(edit names)
  for name in names[..rng.below(6)] {
    low += rng.below(2) * rng.below(20)
    if low > 255 { break }
    high = min(low + rng.below(3) * rng.below(60), 255)
    var rgb = List<Int>()
    for _ in 0..[0, 3, 3, 3][rng.below(4)] { rgb.push([0, 64, 190, 255][rng.below(4)]) }
    gels.push(Gel { name, low, high, rgb })
    low = high + 1
  }

  rng.shuffle(edit gels)
  gels
}

// Each control is often at zero, full or rest, and the other channels hold noise.
pub fn any_frame(edit rng: random.Rng, stage: Stage) -> List<u8> {
  var frame = List<u8>()
  for _ in 0..stage.universes * 512 { frame.push(u8(rng.below(256))) }
  for unit in stage.units {
    for knob in unit.knobs {
      values = [0, 1, knob.full(), knob.rest, knob.rest, knob.read(frame), knob.read(frame)]
      knob.write(edit frame, values[rng.below(values.size)])
    }
  }

  frame
}

// What follows `frame` in a show: the same again, a step of a fade, a few changes or a new look.
pub fn next_frame(edit rng: random.Rng, stage: Stage, frame: [u8]) -> List<u8> {
  var next = copy frame
  match rng.below(4) {
    0 => {}
    1 => for edit byte in next { byte = u8((Int(byte) + rng.below(3) - 1).clamp(0, 255)) }
    2 => {
      look = any_frame(edit rng, stage)
      for unit in stage.units {
        for knob in unit.knobs {
          if rng.below(4) == 0 { knob.write(edit next, knob.read(look)) }
        }
      }
    }
    else => next = any_frame(edit rng, stage)
  }

  next
}

pub fn Stage.text(self) -> Text {
  var text = "universes {@universes}\n"
  for unit in @units {
    text.add("model {unit.name} {unit.size}\n")
    for knob in unit.knobs {
      name = if knob.keyword == "dimmer" { "" } else { knob.name }
      channels = knob.bytes.map(at => "{at - unit.start + 1}").join("+")
      text.add("{knob.keyword} {name} {channels} rest {knob.rest}\n")
      for gel in knob.gels {
        color = if gel.rgb.is_empty() { "" } else { "#" + gel.rgb.map(n => n.hex(2)).join("") }
        text.add("slot {gel.name} {gel.low}-{gel.high} {color}\n")
      }
    }

    text.add("lamp {unit.name} {unit.name} {unit.start / 512 + 1}/{unit.start % 512 + 1}")
    reversed = unit.knobs.filter(knob => knob.is_reversed).map(knob => knob.name)
    text.add(if reversed.is_empty() { "\n" } else { " reversed {reversed.join(" ")}\n" })
  }

  text
}

pub fn Tour.swaps_text(self) -> Text {
  @swaps.map(((v, t)) => "{@venue.units[v].name} replaces {@touring.units[t].name}\n").join("")
}

fn Unit.dimmer(self) -> read Knob? { @knobs.first_where(knob => knob.keyword == "dimmer") }

fn Unit.like(self, other: Knob) -> read Knob? {
  @knobs.first_where(knob => knob.keyword == other.keyword and knob.name == other.name)
}

fn Knob.full(self) -> Int {
  if @bytes.size == 2 { 65_535 } else { 255 }
}

fn Knob.read(self, frame: [u8]) -> Int {
  var value = 0
  for at in @bytes { value = value * 256 + frame[at] }
  value
}

fn Knob.write(self, edit frame: [u8], value: Int) {
  frame[@bytes[@bytes.size - 1]] = u8(value % 256)
  if @bytes.size == 2 { frame[@bytes[0]] = u8(value / 256) }
}

fn Knob.gel_at(self, value: Int) -> read Gel? { @gels.first_where(g => g.low <= value <= g.high) }

fn Gel.clashes_with(self, other: Gel) -> Bool {
  @rgb.size == 3 and other.rgb.size == 3 and [0, 1, 2].any(i => (@rgb[i] - other.rgb[i]).abs() > 64)
}

fn Knob.same_gel(self, wanted: Gel) -> read Gel? {
  @gels.first_where(gel => gel.name == wanted.name and not gel.clashes_with(wanted))
    else @gels.first_where(gel => gel.rgb.size == 3 and gel.rgb == wanted.rgb)
}

fn Knob.nearest_gel(self, wanted: Gel) -> Gel? {
  colored = @gels.filter(gel => gel.rgb.size == 3 and wanted.rgb.size == 3)
  colored.sorted_by(gel => [0, 1, 2].sum(i => (gel.rgb[i] - wanted.rgb[i]).pow(2))).first()
}

fn converted(value: Int, from: Knob, to: Knob) -> Int {
  if from.keyword == "wheel" {
    gel = from.gel_at(value) else return to.rest
    if to.same_gel(gel) is some(same) and gel.low < gel.high {
      return same.low + (value - gel.low) * (same.high - same.low) / (gel.high - gel.low)
    }

    shown = to.same_gel(gel) else to.nearest_gel(gel) else return to.rest
    return (shown.low + shown.high) / 2
  }

  turned = if from.is_reversed != to.is_reversed { from.full() - value } else { value }
  if to.full() < from.full() { turned / 256 } else { turned * to.full() / from.full() }
}

pub fn Tour.translate(self, frame: [u8]) -> List<u8> {
  var out = List.filled(@venue.universes * 512, u8(0))
  for unit in @venue.units {
    for knob in unit.knobs { knob.write(edit out, knob.rest) }
  }

  for (replacement, original) in @swaps {
    for from in @touring.units[original].knobs {
      to = @venue.units[replacement].like(from) else continue
      to.write(edit out, converted(from.read(frame), from, to))
    }
  }

  out
}

fn Knob.is_resting(self, frame: [u8]) -> Bool {
  value = @read(frame)
  value == @rest or @gels.any(gel => gel.low <= value <= gel.high and gel.low <= @rest <= gel.high)
}

// What's lost when the knob `from` is moved to the lamp `unit`.
fn knob_loss(from: Knob, unit: Unit, frame: [u8]) -> Text? {
  is_resting = from.is_resting(frame)
  to = unit.like(from) else return if is_resting { none } else { "is lost" }
  if from.keyword != "wheel" { return none }
  gel = from.gel_at(from.read(frame)) else return if is_resting { none } else { "is between slots" }
  if to.same_gel(gel) is not none { return none }
  shown = to.nearest_gel(gel) else return "{gel.name} is lost"
  "{gel.name} becomes {if shown.name == gel.name { "a different " } else { "" }}{shown.name}"
}

pub fn Tour.lost(self, frame: [u8]) -> List<Text> {
  var messages = List<Text>()
  for at, unit in @touring.units {
    is_in_use = match unit.dimmer() {
      some(dimmer) => dimmer.read(frame) > 0
      none => unit.knobs.any(knob => not knob.is_resting(frame))
    }

    if unit.dimmer() is not none and not is_in_use { continue }
    replacements = @swaps.filter(swap => swap.1 == at).map(swap => @venue.units[swap.0])
    if replacements.is_empty() and is_in_use { messages.push("{unit.name} has no replacement") }
    for other in replacements {
      pair = "{unit.name} on {other.name}"
      if unit.dimmer() is none and other.dimmer()?.rest == 0 {
        if is_in_use { messages.push("{pair}: nothing raises the dimmer") }
        continue
      }

      for knob in unit.knobs {
        if knob_loss(knob, other, frame) is some(how) { messages.push("{pair}: {knob.name} {how}") }
      }
    }
  }

  messages
}
