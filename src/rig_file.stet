// Reads a rig's description. README.md gives the format.
import ./lines { Mistake, number, problem }
import ./rig {
  Byte, Channel, Color, Control, Footprint, Kind, Lamp, Offset, Rig, Slot, universe_size,
}

// A kind of lamp.
data Model { size: Footprint, controls: List<Control> = [] }

// `open_model` is the one that a control on the next line would belong to. `hung` has the controls
// that lamps share, under their model's name followed by those of the reversed levels.
type Reader {
  rig: Rig,
  is_venue: Bool,
  models: Map<Text, Model> = Map(),
  open_model: Text? = none,
  hung: Map<Text, Frozen<List<Control>>> = Map(),
  lamp_names: Set<Text> = Set(),
}

const start_message = "a rig has to start with 'universes COUNT'"

// A venue's lamps come first on their swap lines, so their names can't start a comment.
pub fn parse(file: [u8], is_venue: Bool = false) -> Rig {
  var reader: Reader? = none
  lines.each_line(file, words => {
    if edit reader is some(started) {
      started.read_line(words)
    } else {
      ["universes", count] = words else fail problem(start_message)
      reader = Reader { rig: Rig.new(number(count, "the count", 1, rig.max_universes)), is_venue }
    }
  })

  finished = take reader else fail Mistake { line: 1, message: start_message }
  finished.rig
}

fn Reader.read_line(edit self, words: [Str]) {
  match words {
    ["model", name, size] => @add_model(name, size)
    ["dimmer", channels, ..] => @model().add_control("dimmer", :dimmer, channels, words[2..])
    ["level", name, channels, ..] => @model().add_control(name, :level(false), channels, words[3..])
    ["wheel", name, channel, ..] => @model().add_control(name, :wheel([]), channel, words[3..])
    ["slot", name, values] => @model().add_slot(name, values, none)
    ["slot", name, values, color] => @model().add_slot(name, values, parse_color(color))
    ["lamp", name, model, address] => @add_lamp(name, model, address, [])
    ["lamp", name, model, address, "reversed", _, ..] => @add_lamp(name, model, address, words[5..])
    else => fail problem("expected {usage(words[0])}")
  }
}

table usage(keyword: Str) -> Str {
  "model"  => "'model NAME CHANNELS'"
  "dimmer" => "'dimmer COARSE[+FINE] [rest VALUE]'"
  "level"  => "'level NAME COARSE[+FINE] [rest VALUE]'"
  "wheel"  => "'wheel NAME CHANNEL [rest VALUE]'"
  "slot"   => "'slot NAME LOW[-HIGH] [#RRGGBB]'"
  "lamp"   => "'lamp NAME MODEL UNIVERSE/ADDRESS [reversed LEVEL...]'"
  else     => "model, dimmer, level, wheel, slot or lamp"
}

fn Reader.add_model(edit self, name: Str, size: Str) {
  if @models.has(name) { fail problem("there's already a model named {name}") }
  @models[name] = Model { size: number(size, "the count of channels", 1, universe_size) }
  @open_model = name
}

fn Reader.model(self) -> edit Model fails lines.Problem {
  name = @open_model else fail problem("this line has to be part of a model")
  @models.get(name) else panic("the open model was added")
}

fn Model.add_control(edit self, name: Str, kind: Kind, channels: Str, options: [Str]) {
  if name == "dimmer" and kind is not :dimmer { fail problem("only a dimmer can be named dimmer") }
  if @controls.any(control => control.name == name) { fail problem("the model already has {name}") }

  (coarse_word, fine_word) = channels.cut('+')
  coarse = @free_channel(coarse_word)
  if fine_word is some(word) {
    if kind is :wheel(_) { fail problem("a wheel can't have a fine channel") }
    fine = @free_channel(word)
    if fine == coarse { fail problem("the coarse and fine channels are the same") }
    rest = parse_rest(options, 65_535)
    @controls.push(Control {
      name,
      kind,
      coarse: Byte { offset: coarse, rest: u8(rest / 256) },
      fine: Byte { offset: fine, rest: u8(rest % 256) },
    })
  } else {
    rest = parse_rest(options, 255)
    @controls.push(Control { name, kind, coarse: Byte { offset: coarse, rest: u8(rest) } })
  }
}

fn Model.free_channel(self, word: Str) -> Offset {
  channel = number(word, "the channel", 1, @size) - 1
  if @controls.first_where(control => control.uses(channel)) is some(other) {
    fail problem("channel {word} already belongs to {other.name}")
  }

  channel
}

fn parse_rest(options: [Str], full: Int) -> Int {
  match options {
    [] => 0
    ["rest", value] => number(value, "the resting value", 0, full)
    else => fail problem("only 'rest VALUE' can follow a control's channels")
  }
}

fn Model.add_slot(edit self, name: Str, values: Str, color: Color?) {
  (low_word, high_word) = values.cut('-')
  low = u8(number(low_word, "the slot's first value", 0, 255))
  high = u8(number(high_word else low_word, "the slot's last value", low, 255))

  misplaced = problem("a slot has to follow its wheel")
  edit control = @controls.get(@controls.size - 1) else fail misplaced
  :wheel(slots) = edit control.kind else fail misplaced
  for other in slots {
    if other.name == name { fail problem("the wheel already has a slot named {name}") }
    if other.low <= high and low <= other.high { fail problem("{name} overlaps {other.name}") }
  }

  slots.push(Slot { name, low, high, color })
}

fn parse_color(word: Str) -> Color {
  if word.strip_prefix("#") is some(hex) and hex.size == 6 and hex.parse_digits(16) is some(rgb) {
    return Color { red: u8(rgb >> 16), green: u8((rgb >> 8) & 255), blue: u8(rgb & 255) }
  }

  fail problem("a color has to look like #ff8000, not '{word}'")
}

fn Reader.add_lamp(edit self, name: Str, model_name: Str, address: Str, reversed: [Str]) {
  @open_model = none
  if @is_venue and lines.starts_comment(name) {
    fail problem("a venue lamp can't be named {name}, since its swap line would be a comment")
  }

  if @lamp_names.has(name) { fail problem("there's already a lamp named {name}") }
  model = @models.get(model_name) else fail problem("no model above is named {model_name}")
  start = parse_address(address, @rig.universes())
  if start % universe_size + model.size > universe_size {
    fail problem("{name} runs past the end of its universe")
  }

  key = "{model_name} {reversed.join(" ")}"
  controls = @hung.get_or_insert_by(key, () => Frozen.of(model.reverse_levels(reversed, name)))
  lamp = Lamp { name, start, size: model.size, controls }

  // allow(slow-guard): It checks one lamp's controls, once.
  @rig.add(lamp) catch e {
    fail problem("{name} overlaps {e.other} at {rig.address(e.channel)}")
  }

  @lamp_names.add(name)
}

fn parse_address(word: Str, universes: Int) -> Channel {
  (universe, some(address)) =
    word.cut('/') else fail problem("an address has to look like 1/17, not '{word}'")

  universes_before = number(universe, "the universe", 1, universes) - 1
  universes_before * universe_size + number(address, "the address", 1, universe_size) - 1
}

fn Model.reverse_levels(self, names: [Str], lamp: Str) -> List<Control> {
  var controls = copy @controls
  for name in names {
    at = controls.find_where(control => control.name == name and control.kind is :level(_))
      else fail problem("only a level can be reversed, and {lamp} has no level named {name}")

    controls[at].kind = :level(true)
  }

  controls
}
