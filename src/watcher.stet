// Watches frames for losses.
//
// Each channel has a range of safe values, in which it can't cause a loss that hasn't been seen
// yet. A frame is compared with those ranges a vector at a time, and only a lamp that has left them
// is looked at, which gives it new ones. In a cue, that happens to a lamp just a few times.
import masks
import printf
import ./losses { Loss }
import ./patch { Patch }
import ./rig { Lamp }

// How many channels are compared at a time. A frame has a whole number of these.
const block = 64

// One trigger of the loss that has this number.
data Check { loss: u32, offset: u16, low: u8, high: u8 }

// A lamp that can have a loss. `dimmer` has the offsets of its dimmer's first and last bytes, and
// its triggers are `checks[from..to]`.
data Watched { start: u32, size: u16, dimmer: (u16, u16)?, from: u32, to: u32 }

fn Watched.end(self) -> Size { Int(@start) + @size }

// The positions of a loss's words in `subjects` and `effects`.
data Wording { subject: u32, effect: u32 }

// The losses that a patch can have, numbered in the order that they're reported. `lamps` is in the
// order of their addresses.
pub type Checklist {
  frame_size: Size,
  lamps: List<Watched> = [],
  checks: List<Check> = [],
  wordings: List<Wording> = [],
  subjects: List<Text> = [],
  effects: List<Text> = [],
}

pub fn Checklist.new(swaps: Patch) -> Checklist {
  var list = Checklist { frame_size: swaps.touring.frame_size() }, effects = Map<Text, u32>()
  losses.each_lamp(swaps, (lamp, possible) => list.add(lamp, possible, edit effects))
  list.effects = effects.keys().map(effect => printf.replace_control_chars(effect))
  list.lamps.sort_by(lamp => lamp.start)
  list
}

fn Checklist.add(edit self, lamp: Lamp, possible: [Loss], edit effects: Map<Text, u32>) {
  from = u32(@checks.size)
  for one in possible {
    if one.triggers.is_empty() { continue }
    loss = u32(@wordings.size)
    for trigger in one.triggers {
      @checks.push(Check {
        loss,
        offset: u16(trigger.offset),
        low: trigger.low,
        high: trigger.high,
      })
    }

    subject = printf.replace_control_chars(one.subject)
    if @subjects.last() != subject { @subjects.push(subject) }
    effect = effects.get_or_insert(one.effect, u32(effects.size))
    @wordings.push(Wording { subject: u32(@subjects.size - 1), effect })
  }

  to = u32(@checks.size)
  if from == to { return }
  dimmer = lamp.dimmer().map(d => (u16(d.coarse.offset), u16((d.fine else d.coarse).offset)))
  @lamps.push(Watched { start: u32(lamp.start), size: u16(lamp.size), dimmer, from, to })
}

// Appends what the user is told about a loss.
pub fn Checklist.describe(self, loss: Size, edit text: Text) {
  wording = @wordings[loss]
  text.add("{@subjects[wording.subject]} {@effects[wording.effect]}")
}

// `seen` has a flag for each loss. The ranges are only known once there has been a frame.
pub type Watcher { lows: List<u8>, highs: List<u8>, seen: List<Bool>, has_ranges: Bool = false }

pub fn Watcher.new(list: Checklist) -> Watcher {
  Watcher {
    lows: List.filled(list.frame_size, u8(0)),
    highs: List.filled(list.frame_size, u8(255)),
    seen: List.filled(list.wordings.size, false),
  }
}

pub fn Watcher.watch(edit self, list: Checklist, frame: [u8]) {
  require frame.size == list.frame_size

  if not @has_ranges {
    for lamp in list.lamps { @look_at(lamp, list.checks, frame) }
    @has_ranges = true
    return
  }

  var from = 0
  while next_unsafe(frame, @lows, @highs, from) is some((start, unsafe)) {
    var left = unsafe, at = list.lamps.partition_point(lamp => lamp.end() <= start), done = 0
    while left != 0 {
      channel = start + masks.first_set_bit(left)
      left = masks.clear_first_set_bit(left)
      if channel < done { continue }
      while list.lamps[at].end() <= channel { at += 1 }
      @look_at(list.lamps[at], list.checks, frame)
      done = list.lamps[at].end()
    }

    from = start + block
  }
}

// Finds a block that has channels outside their ranges, and returns its start and a bit for each.
simd fn next_unsafe(frame: [u8], lows: [u8], highs: [u8], from: Size) -> (Size, u64)? {
  require lows.size == frame.size, highs.size == frame.size, frame.size % block == 0

  var at = from
  while at + block <= frame.size {
    unsafe =
      masks.bitmask_x64(k => (frame[at + k] < lows[at + k]) | (frame[at + k] > highs[at + k]))
    if unsafe != 0 { return (at, unsafe) }
    at += block
  }

  none
}

// Notes the lamp's losses in this frame, and gives its channels ranges that hold their values.
fn Watcher.look_at(edit self, lamp: Watched, checks: [Check], frame: [u8]) {
  start = Int(lamp.start)
  values = frame[start..lamp.end()]
  edit lows = @lows[start..lamp.end()]
  edit highs = @highs[start..lamp.end()]
  lows.fill(0)
  highs.fill(255)

  // A dark lamp is safe until its dimmer moves, whatever its other channels do.
  if lamp.dimmer is some((coarse, fine)) and values[coarse] == 0 and values[fine] == 0 {
    (highs[coarse], highs[fine]) = (0, 0)
    return
  }

  for check in checks[Int(lamp.from)..Int(lamp.to)] {
    if @seen[check.loss] { continue }
    value = values[check.offset]
    if value < check.low {
      highs[check.offset] = min(highs[check.offset], check.low - 1)
    } else if value > check.high {
      lows[check.offset] = max(lows[check.offset], check.high + 1)
    } else {
      @seen[check.loss] = true
    }
  }
}

// Returns the numbers, in order, of the losses that frames have had since the last call.
pub fn Watcher.take_seen(edit self) -> List<Size> {
  var found = List<Size>()
  for loss, is_seen in @seen {
    if is_seen { found.push(loss) }
  }

  @seen.fill(false)
  @has_ranges = false
  found
}
