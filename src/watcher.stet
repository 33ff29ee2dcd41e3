// Watches frames for losses.
//
// Each channel has a range of safe values, in which it can't cause a loss that hasn't been seen
// yet. A frame is compared with those ranges a vector at a time, and only a lamp that has left them
// is looked at, which gives it new ones. In a cue, that happens to a lamp just a few times.
//
// With --mix, some lamps' losses depend on several channels at once, so no ranges are safe. Those
// lamps are looked at in every frame.
import masks
import ./by_hand { byte_at }
import ./checklist {
  Check, Checklist, MixedLamp, RangedLamp, has_loss, has_ranged_loss, mixed_has_loss,
}
import ./mix { Recipe, Verdict }

part proofs/watcher

// How many channels are compared at a time. A frame has a whole number of these.
const block = 64

// `seen` has a flag for each loss. The ranges are only known once there has been a frame.
pub type Watcher {
  pub readonly list: ProofOnly<Checklist>,
  lows: List<u8>,
  highs: List<u8>,
  pub readonly seen: List<Bool>,
  has_ranges: Bool = false,
}
  claim @lows.size == @list.frame_size and @highs.size == @list.frame_size
  claim @seen.size == @list.wordings.size
  claim if @has_ranges {
    every lamp in @list.ranged { is_guarded(lamp, @list.checks, @lows, @highs, @seen) }
  }

pub spec fn has_seen(watcher: Watcher, loss: Int) -> Bool { watcher.seen.get(loss) == true }

pub fn Watcher.new(list: Checklist) -> Watcher {
  claim result.list == list and not result.seen.has(true)

  Watcher {
    list: proof_only(list),
    lows: List.filled(list.frame_size, u8(0)),
    highs: List.filled(list.frame_size, u8(255)),
    seen: List.filled(list.wordings.size, false),
  }
}

pub fn Watcher.watch(edit self, list: Checklist, frame: [u8]) {
  require frame.size == list.frame_size
  proved require @list == list
  claim @list == list
  claim every loss: Size {
    has_seen(self, loss) == (has_seen(old self, loss) or has_loss(list, frame, loss))
  }

  @watch_ranges(list, frame)
  for lamp in list.mixed { look_at_mixed(lamp, list.recipes, frame, edit @seen) }
}

// Notes the lamp's losses in this frame. A swap's checks are next to each other, so its color is
// only judged once.
fn look_at_mixed(lamp: MixedLamp, recipes: [Recipe], frame: [u8], edit seen: [Bool]) {
  claim every loss: Size {
    (seen.get(loss) == true)
      == ((old seen).get(loss) == true or mixed_has_loss(lamp, recipes, frame, loss))
  }

  if lamp.light.are_black(frame, lamp.start) { return }

  var judged: u32? = none, verdict = Verdict.close
  for (check, gate) in lamp.checks {
    invariant if judged is some(recipe) {
      recipe < recipes.size and verdict == mix.verdict_in(recipes[recipe], frame, lamp.start)
    }

    if not (check.low <= frame[Int(lamp.start) + check.offset] <= check.high) { continue }
    if gate is some(wanted) {
      if judged != wanted.recipe {
        (judged, verdict) = (wanted.recipe, recipes[wanted.recipe].judge(frame, lamp.start))
      }

      if (verdict == wanted.verdict) == wanted.is_negated { continue }
    }

    seen[check.loss] = true
  }
}

fn Watcher.watch_ranges(edit self, list: Checklist, frame: [u8]) {
  require frame.size == list.frame_size
  proved require @list == list
  claim @list == list
  claim every loss: Size {
    has_seen(self, loss) == (has_seen(old self, loss) or has_ranged_loss(list, frame, loss))
  }

  if not @has_ranges {
    for at in 0..list.ranged.size {
      invariant @list == list and not @has_ranges and adds_no_other(list, old @seen, @seen, frame)

      @look_at_ranged(list, at, frame)
    }

    @has_ranges = true
    return
  }

  var from = 0
  while next_unsafe(frame, @lows, @highs, from) is some((start, unsafe)) {
    invariant @list == list and @has_ranges and adds_no_other(list, old @seen, @seen, frame)
    invariant from % block == 0 and every channel in 0..from { is_settled(self, frame, channel) }

    var left = unsafe, at = list.ranged.partition_point(lamp => lamp.end() <= start), done = 0
    while left != 0 {
      invariant every channel in 0..start + block {
        is_settled(self, frame, channel)
          or (channel >= max(start, done) and has_bit(left, channel - start))
      }

      channel = start + masks.first_set_bit(left)
      left = masks.clear_first_set_bit(left)
      if channel < done { continue }
      while list.ranged[at].end() <= channel {
        invariant 0 <= at <= list.ranged.size
          and every i in 0..at { list.ranged[i].end() <= channel }

        at += 1
      }

      @look_at_ranged(list, at, frame)
      done = list.ranged[at].end()
    }

    from = start + block
  }
}

// Finds a block that has channels outside their ranges, and returns its start and a bit for each.
simd fn next_unsafe(frame: [u8], lows: [u8], highs: [u8], from: Size) -> (Size, u64)? {
  require lows.size == frame.size, highs.size == frame.size, frame.size % block == 0
  proved require from % block == 0
  claim every channel in from..(result?.0 else frame.size) { is_safe(frame, lows, highs, channel) }
  claim if result is some((start, unsafe)) {
    start % block == 0
      and every k in 0..block { has_bit(unsafe, k) or is_safe(frame, lows, highs, start + k) }
  }

  var at = from
  while at + block <= frame.size {
    unsafe =
      masks.bitmask_x64(k => (frame[at + k] < lows[at + k]) | (frame[at + k] > highs[at + k]))
    if unsafe != 0 { return (at, unsafe) }
    at += block
  }

  none
}

// Notes the lamp's losses in this frame, and gives its channels ranges that hold their values.
fn Watcher.look_at_ranged(edit self, list: Checklist, at: Size, frame: [u8]) {
  proved require @list == list
  claim at < list.ranged.size and @list == list and @has_ranges == old @has_ranges
  claim adds_no_other(list, old @seen, @seen, frame)
  claim every i, lamp in list.ranged {
    if i == at or is_guarded(lamp, list.checks, old @lows, old @highs, old @seen) {
      is_guarded(lamp, list.checks, @lows, @highs, @seen)
    }
  }

  claim every channel in 0..frame.size {
    if has_channel(list.ranged[at], channel) or is_safe(frame, old @lows, old @highs, channel) {
      is_safe(frame, @lows, @highs, channel)
    }
  }

  lamp = list.ranged[at]
  start = Int(lamp.start)
  values = frame[start..lamp.end()]
  edit lows = @lows[start..lamp.end()]
  edit highs = @highs[start..lamp.end()]
  lows.fill(0)
  highs.fill(255)

  // A dark lamp is safe until its dimmer moves, whatever its other channels do.
  if lamp.dimmer is some((coarse, fine)) and values[coarse] == 0 and values[fine] == 0 {
    (highs[coarse], highs[fine]) = (0, 0)
    return
  }

  for done, check in list.checks[Int(lamp.from)..Int(lamp.to)] {
    // A range only narrows toward the frame's value, and past each trigger that isn't met.
    invariant every offset, value in values { lows[offset] <= value <= highs[offset] }
    invariant every i in Int(lamp.from)..lamp.from + done {
      is_ruled_out(list.checks[i], lows[list.checks[i].offset], highs[list.checks[i].offset], @seen)
    }

    if @seen[check.loss] { continue }
    value = values[check.offset]
    if value < check.low {
      highs[check.offset] = min(highs[check.offset], check.low - 1)
    } else if value > check.high {
      lows[check.offset] = max(lows[check.offset], check.high + 1)
    } else {
      @seen[check.loss] = true
    }
  }
}

// Returns the numbers, in order, of the losses that frames have had since the last call.
pub fn Watcher.take_seen(edit self) -> List<Size> {
  claim every loss: Size { result.has(loss) == has_seen(old self, loss) }
  claim is_rising(result)
  claim @list == old @list and not @seen.has(true)

  var found = List<Size>()
  for loss, is_seen in @seen {
    if is_seen { found.push(loss) }
  }

  @seen.fill(false)
  @has_ranges = false
  found
}

pub spec fn is_rising(losses: [Size]) -> Bool {
  every j in 0..losses.size {
    every i in 0..j { losses[i] < losses[j] }
  }
}
