const spot = """
  universes 2
  model Spot 8
    dimmer 1 rest 7
    level pan 3+2 rest 32769
    wheel color 8 rest 4
      slot open 0-9 #ffFE01
      slot spin 200
  """

test "a lamp gets its model's controls at its own address" {
  parsed =
    parse("{spot}\nlamp A Spot 2/505 reversed pan\nlamp B Spot 1/1\nlamp C Spot 2/1 reversed pan")
  expect parsed.frame_size() == 1024
  expect parsed.lamps[0] == Lamp {
    name: "A",
    start: 1016,
    size: 8,
    controls: Frozen.of([
      Control { name: "dimmer", kind: :dimmer, coarse: Byte { offset: 0, rest: 7 } },
      Control {
        name: "pan",
        kind: :level(true),
        coarse: Byte { offset: 2, rest: 128 },
        fine: Byte { offset: 1, rest: 1 },
      },
      Control {
        name: "color",
        kind: :wheel([
          Slot { name: "open", low: 0, high: 9, color: Color { red: 255, green: 254, blue: 1 } },
          Slot { name: "spin", low: 200, high: 200 },
        ]),
        coarse: Byte { offset: 7, rest: 4 },
      },
    ]),
  }

  expect parsed.lamps[1].controls[1].kind == :level(false)
  expect parsed.lamps[2].controls == parsed.lamps[0].controls
}

test "each lamp has its own model's levels, with just its own reversed" {
  models = "model A 2\nlevel x 1\nlevel y 2\nmodel Ax 2\nlevel x 2\nlevel y 1"
  choices = ["", "reversed x", "reversed y", "reversed y x"]
  lamps = [(each("A", "Ax"), each(choices)), (each("A", "Ax"), each(choices))]
  var text = "universes 1\n{models}"
  for at, (model, reversed) in lamps { text.add("\nlamp L{at} {model} 1/{1 + 2 * at} {reversed}") }

  for at, (model, reversed) in lamps {
    controls = parse(text).lamps[at].controls
    expect controls[0].coarse.offset == if model == "A" { 0 } else { 1 }
    for control in controls {
      expect control.kind == :level(reversed.contains(control.name))
    }
  }
}

// What's said about the last of these lines, when they follow the Spot model.
fn refusal(more: Str) -> Text {
  _ = parse("{spot}\n{more}") catch e {
    expect e.line == 7 + more.lines().size
    return e.message
  }

  "accepted"
}

test refusal {
  "lamp A Spot 1/1\nlamp B Spot 1/8" => "B overlaps A at 1/8"
  "lamp A Spot 1/1\nlamp B Spot 1/9\nlamp C Spot 2/1" => "accepted"
  "lamp A Spot 1/1\nlamp A Spot 1/9" => "there's already a lamp named A"
  "lamp A Spot 1/506"                => "A runs past the end of its universe"
  "lamp A Spot 3/1"                  => "the universe has to be a number from 1 to 2, not '3'"
  "lamp A Spot 1/0"                  => "the address has to be a number from 1 to 512, not '0'"
  "lamp A Spot 17"                   => "an address has to look like 1/17, not '17'"
  "lamp A Wash 1/1"                  => "no model above is named Wash"
  "lamp A Spot 1/1 reversed dimmer"  => "only a level can be reversed, and A has no level named dimmer"
  "lamp A Spot 1/1 reversed"         => "expected 'lamp NAME MODEL UNIVERSE/ADDRESS [reversed LEVEL...]'"
  "lamp A Spot 1/1\nlevel zoom 4"    => "this line has to be part of a model"
  "model Spot 4"                     => "there's already a model named Spot"
  "model Big 513"                    => "the count of channels has to be a number from 1 to 512, not '513'"
  "level zoom 9"                     => "the channel has to be a number from 1 to 8, not '9'"
  "level zoom 4+2"                   => "channel 2 already belongs to pan"
  "level zoom 4+4"                   => "the coarse and fine channels are the same"
  "level zoom 4 rest 256"            => "the resting value has to be a number from 0 to 255, not '256'"
  "level zoom 4 reversed"            => "only 'rest VALUE' can follow a control's channels"
  "level dimmer 4"                   => "only a dimmer can be named dimmer"
  "dimmer 4"                         => "the model already has dimmer"
  "wheel gobo 4+5"                   => "a wheel can't have a fine channel"
  "slot red 9-12"                    => "red overlaps open"
  "slot open 10"                     => "the wheel already has a slot named open"
  "slot red 20-10"                   => "the slot's last value has to be a number from 20 to 255, not '10'"
  "slot red 10 #f00"                 => "a color has to look like #ff8000, not '#f00'"
  "level zoom 4\nslot red 10"        => "a slot has to follow its wheel"
  "model Par 1\nslot red 10"         => "a slot has to follow its wheel"
  "universes 3"                      => "expected model, dimmer, level, wheel, slot or lamp"
}

type Near = Int where 0 <= it < 20

test "a rig is refused at its first overlap, in any universe" (lamps: List<(Bool, Near)>) {
  var text = "universes 2\nmodel M 3", starts = List<Int>()
  for (is_second, near) in lamps {
    start = if is_second { 512 + near } else { 509 - near }
    text.add("\nlamp L{starts.size} M {start / 512 + 1}/{start % 512 + 1}")
    if starts.any(other => (other - start).abs() < 3) {
      _ = parse(text) catch e {
        expect e.line == 3 + starts.size and e.message.starts_with("L{starts.size} overlaps ")
        return
      }

      panic("the overlap was accepted")
    }

    starts.push(start)
    expect parse(text).lamps.map(lamp => Int(lamp.start)) == starts
  }
}

test "a rig starts with its count of universes" {
  expect parse(each("", "model Par 1", "universes 0", "universes 64000")) fails Mistake {
    line: 1,
    ..,
  }
}
