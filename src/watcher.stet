// Watches frames for losses.
//
// Each channel has a range of safe values, in which it can't cause a loss that hasn't been seen
// yet. A frame is compared with those ranges a vector at a time, and only a lamp that has left them
// is looked at, which gives it new ones. In a cue, that happens to a lamp just a few times.
//
// With --mix, some lamps' losses depend on several channels at once, so no ranges are safe. Those
// lamps are looked at in every frame.
import masks
import printf
import ./by_hand { byte_at }
import ./losses { Loss, Trigger }
import ./mix { Levels, Recipe, Verdict }
import ./numbering { is_numbered, position_in }
import ./patch { Patch }
import ./rig { Lamp }

part proofs/watcher

// How many channels are compared at a time. A frame has a whole number of these.
const block = 64

// One trigger of the loss that has this number.
data Check { loss: u32, offset: u16, low: u8, high: u8 }

// A lamp whose losses each depend on one channel, so that it can be watched by safe ranges.
// `dimmer` has the offsets of its dimmer's first and last bytes, and its triggers are
// `checks[from..to]`.
data RangedLamp { start: u32, size: u16, dimmer: (u16, u16)?, from: u32, to: u32 }

fn RangedLamp.end(self) -> Size { Int(@start) + @size }

// A `losses.Gate`, with its recipe's position in place of the recipe.
data NumberedGate { recipe: u32, verdict: Verdict, is_negated: Bool }

// A lamp that --mix applies to, and that's an LED par or has a loss with a gate. It's out when
// `light` is black.
data MixedLamp { start: u32, light: Levels, checks: List<(Check, NumberedGate?)> }

// The positions of a loss's words in `subjects` and `effects`.
data Wording { subject: u32, effect: u32 }

// The losses that a patch can have, numbered in the order that they're reported.
pub type Checklist {
  frame_size: Size,
  ranged: List<RangedLamp>,
  checks: List<Check>,
  mixed: List<MixedLamp>,
  recipes: List<Recipe>,
  wordings: List<Wording>,
  subjects: List<Text>,
  effects: List<Text>,
}
  claim every lamp in @ranged { keeps_within(lamp, @checks) and lamp.end() <= @frame_size }
  claim every check in @checks { check.loss < @wordings.size }

  // The ranged lamps are in the order of their addresses.
  claim every j, later in @ranged {
    every i in 0..j { @ranged[i].end() <= later.start }
  }

// Whether a frame has the loss that has this number.
pub spec fn has_loss(list: Checklist, frame: [u8], loss: Int) -> Bool {
  has_ranged_loss(list, frame, loss)
    or any lamp in list.mixed { mixed_has_loss(lamp, list.recipes, frame, loss) }
}

// A frame has one of its losses just if it loses an effect, by the rules.
pub spec fn is_checklist_of(list: Checklist, swaps: Patch) -> Bool {
  every frame: List<u8> {
    by_hand.loses_effect(swaps, frame) == any loss: Size { has_loss(list, frame, loss) }
  }
}

// A checklist so far. Its lamps are in the rig's order.
type Builder {
  ranged: List<RangedLamp> = [],
  checks: List<Check> = [],
  mixed: List<MixedLamp> = [],
  recipes: Map<Recipe, u32> = Map(),
  wordings: List<Wording> = [],
  subjects: List<Text> = [],
  effects: Map<Text, u32> = Map(),
}
  claim every lamp in @ranged { keeps_within(lamp, @checks) and lamp.size > 0 }
  claim every check in @checks { check.loss < @wordings.size }
  claim is_numbered(@recipes) and every lamp in @mixed { have_recipes(lamp.checks, @recipes.size) }

pub fn Checklist.new(swaps: Patch) -> Checklist {
  claim is_checklist_of(result, swaps)

  var builder = Builder {}
  pairs = losses.replacements(swaps)
  for at, lamp in swaps.touring.lamps {
    invariant every added in builder.ranged {
      any earlier in swaps.touring.lamps[..at] { is_at(added, earlier) }
    }

    invariant every frame: List<u8> {
      finds_loss(builder, frame) == any i, done in swaps.touring.lamps[..at] {
        by_hand.is_lit(swaps, done, frame) and by_hand.lamp_loses(swaps, i, done, frame)
      }
    }

    possible = losses.of_lamp(swaps, pairs, at)
    if swaps.mixes(lamp) and (lamp.dimmer() is none or possible.any(one => one.gate is not none)) {
      builder.add_mixed(lamp, possible)
    } else {
      builder.add_ranged(lamp, possible)
    }
  }

  spec built = builder
  Builder { ranged, checks, mixed, recipes, wordings, subjects, effects } = take builder
  list = Checklist {
    frame_size: swaps.touring.frame_size(),
    ranged: by_address(ranged),
    checks,
    mixed,
    recipes: recipes.keys(),
    wordings,
    subjects,
    effects: effects.keys().map(effect => printf.replace_control_chars(effect)),
  }

  prove every frame: List<u8> {
    finds_loss(built, frame) == by_hand.loses_effect(swaps, frame)
  }

  prove every frame: List<u8> {
    finds_loss(built, frame) == any loss: Size { has_loss(list, frame, loss) }
  } by {
    has_what_was_built(list, built, frame)
  }

  list
}

fn by_address(take lamps: List<RangedLamp>) -> List<RangedLamp> {
  proved require are_apart(lamps) and every lamp in lamps { lamp.size > 0 }
  claim is_permutation(result, old lamps)
  claim every j, later in result {
    every i in 0..j { result[i].end() <= later.start }
  }

  lamps.sort_by(lamp => lamp.start)
  lamps
}

fn Builder.add_ranged(edit self, lamp: Lamp, possible: [Loss]) {
  proved require lamp.is_sound() and losses.are_within(possible, lamp)
  proved require losses.have_no_gates(possible)
  claim @mixed == old @mixed and identical(@recipes, old @recipes)
  claim @ranged == old @ranged
    or (@ranged.last() is some(last) and @ranged == old @ranged + [last] and is_at(last, lamp))
  claim every frame: List<u8> {
    any_ranged_loses(@ranged, @checks, frame)
      == (any_ranged_loses(old @ranged, old @checks, frame)
        or (by_hand.is_faded_up(lamp, frame) and losses.any_met(possible, lamp, frame)))
  }

  from = u32(@checks.size)
  for at, one in possible {
    invariant every i in Int(from)..@checks.size { @checks[i].offset < lamp.size }
    invariant every frame: List<u8> {
      meets_any(@checks, from, @checks.size, lamp.start, frame)
        == losses.any_met(possible[..at], lamp, frame)
    }

    if not one.triggers.is_empty() { @add_ranged_loss(one) }
  }

  to = u32(@checks.size)
  if from == to { return }
  dimmer = lamp.dimmer().map(d => (u16(d.coarse.offset), u16((d.fine else d.coarse).offset)))
  @ranged.push(RangedLamp { start: u32(lamp.start), size: u16(lamp.size), dimmer, from, to })
}

fn Builder.add_ranged_loss(edit self, one: Loss) {
  claim @mixed == old @mixed and identical(@recipes, old @recipes)
  claim @ranged == old @ranged and (old @checks).is_prefix_of(@checks)
  claim @checks.size == old @checks.size + one.triggers.size

  // Its checks are its triggers, under a number that no other loss has.
  claim every at, trigger in one.triggers {
    is_check(@checks[old @checks.size + at], trigger, old @wordings.size)
  }

  loss = @add_wording(one)
  for trigger in one.triggers { @checks.push(check_of(trigger, loss)) }
}

fn check_of(trigger: Trigger, loss: u32) -> Check {
  Check { loss, offset: u16(trigger.offset), low: trigger.low, high: trigger.high }
}

fn Builder.add_mixed(edit self, lamp: Lamp, possible: [Loss]) {
  claim @ranged == old @ranged and @checks == old @checks
  claim every frame: List<u8> {
    is_lit = if by_hand.dimmer(lamp) is none {
      by_hand.mixer_color(lamp, frame) != by_hand.gray(0)
    } else {
      by_hand.is_faded_up(lamp, frame)
    }

    any_mixed_loses(@mixed, @recipes.keys(), frame)
      == (any_mixed_loses(old @mixed, (old @recipes).keys(), frame)
        or (is_lit and losses.any_met(possible, lamp, frame)))
  }

  var checks = List<(Check, NumberedGate?)>()
  for at, one in possible {
    invariant (old @recipes).keys().is_prefix_of(@recipes.keys())
      and have_recipes(checks, @recipes.size)
    invariant every frame: List<u8> {
      passes_any(checks, @recipes.keys(), lamp.start, frame)
        == losses.any_met(possible[..at], lamp, frame)
    }

    if not one.triggers.is_empty() { checks.append(@gated_checks(one)) }
  }

  if checks.is_empty() { return }
  light = mix.light(lamp) else panic("--mix only applies to a lamp with a dimmer or a mixer")
  @mixed.push(MixedLamp { start: u32(lamp.start), light, checks })
}

fn Builder.gated_checks(edit self, one: Loss) -> List<(Check, NumberedGate?)> {
  claim @ranged == old @ranged and @checks == old @checks and @mixed == old @mixed
  claim (old @recipes).keys().is_prefix_of(@recipes.keys()) and have_recipes(result, @recipes.size)
  claim every lamp: Lamp {
    every frame: List<u8> {
      passes_any(result, @recipes.keys(), lamp.start, frame)
        == (losses.is_met(one.triggers, lamp, frame)
          and losses.is_open(one.gate, lamp.start, frame))
    }
  }

  loss = @add_wording(one)
  var gate: NumberedGate? = none
  if one.gate is some(losses.Gate { recipe, verdict, is_negated }) {
    gate = NumberedGate { recipe: position_in(edit @recipes, recipe), verdict, is_negated }
  }

  one.triggers.map(trigger => (check_of(trigger, loss), gate))
}

// Returns the loss's number.
fn Builder.add_wording(edit self, one: Loss) -> u32 {
  loss = u32(@wordings.size)
  subject = printf.replace_control_chars(one.subject)
  if @subjects.last() != subject { @subjects.push(subject) }
  effect = @effects.get_or_insert(one.effect, u32(@effects.size))
  @wordings.push(Wording { subject: u32(@subjects.size - 1), effect })
  loss
}

// Appends what the user is told about a loss.
pub fn Checklist.describe(self, loss: Size, edit text: Text) {
  wording = @wordings[loss]
  text.add("{@subjects[wording.subject]} {@effects[wording.effect]}")
}

// `seen` has a flag for each loss. The ranges are only known once there has been a frame.
pub type Watcher {
  pub readonly list: ProofOnly<Checklist>,
  lows: List<u8>,
  highs: List<u8>,
  pub readonly seen: List<Bool>,
  has_ranges: Bool = false,
}
  claim @lows.size == @list.frame_size and @highs.size == @list.frame_size
  claim @seen.size == @list.wordings.size
  claim if @has_ranges {
    every lamp in @list.ranged { is_guarded(lamp, @list.checks, @lows, @highs, @seen) }
  }

pub spec fn has_seen(watcher: Watcher, loss: Int) -> Bool { watcher.seen.get(loss) == true }

pub fn Watcher.new(list: Checklist) -> Watcher {
  claim result.list == list and not result.seen.has(true)

  Watcher {
    list: proof_only(list),
    lows: List.filled(list.frame_size, u8(0)),
    highs: List.filled(list.frame_size, u8(255)),
    seen: List.filled(list.wordings.size, false),
  }
}

pub fn Watcher.watch(edit self, list: Checklist, frame: [u8]) {
  require frame.size == list.frame_size
  proved require @list == list
  claim @list == list
  claim every loss: Size {
    has_seen(self, loss) == (has_seen(old self, loss) or has_loss(list, frame, loss))
  }

  @watch_ranges(list, frame)
  for lamp in list.mixed { lamp.look_at(list.recipes, frame, edit @seen) }
}

// Notes the lamp's losses in this frame. A swap's checks are next to each other, so its color is
// only judged once.
fn MixedLamp.look_at(self, recipes: [Recipe], frame: [u8], edit seen: [Bool]) {
  claim every loss: Size {
    (seen.get(loss) == true)
      == ((old seen).get(loss) == true or mixed_has_loss(self, recipes, frame, loss))
  }

  if @light.are_black(frame, @start) { return }

  var judged: u32? = none, verdict = Verdict.close
  for (check, gate) in @checks {
    invariant if judged is some(recipe) {
      recipe < recipes.size and verdict == mix.verdict_in(recipes[recipe], frame, @start)
    }

    if not (check.low <= frame[Int(@start) + check.offset] <= check.high) { continue }
    if gate is some(wanted) {
      if judged != wanted.recipe {
        (judged, verdict) = (wanted.recipe, recipes[wanted.recipe].judge(frame, @start))
      }

      if (verdict == wanted.verdict) == wanted.is_negated { continue }
    }

    seen[check.loss] = true
  }
}

fn Watcher.watch_ranges(edit self, list: Checklist, frame: [u8]) {
  require frame.size == list.frame_size
  proved require @list == list
  claim @list == list
  claim every loss: Size {
    has_seen(self, loss) == (has_seen(old self, loss) or has_ranged_loss(list, frame, loss))
  }

  if not @has_ranges {
    for at in 0..list.ranged.size {
      invariant @list == list and not @has_ranges and adds_no_other(list, old @seen, @seen, frame)

      @look_at(list, at, frame)
    }

    @has_ranges = true
    return
  }

  var from = 0
  while next_unsafe(frame, @lows, @highs, from) is some((start, unsafe)) {
    invariant @list == list and @has_ranges and adds_no_other(list, old @seen, @seen, frame)
    invariant from % block == 0 and every channel in 0..from { is_settled(self, frame, channel) }

    var left = unsafe, at = list.ranged.partition_point(lamp => lamp.end() <= start), done = 0
    while left != 0 {
      invariant every channel in 0..start + block {
        is_settled(self, frame, channel)
          or (channel >= max(start, done) and has_bit(left, channel - start))
      }

      channel = start + masks.first_set_bit(left)
      left = masks.clear_first_set_bit(left)
      if channel < done { continue }
      while list.ranged[at].end() <= channel {
        invariant 0 <= at <= list.ranged.size
          and every i in 0..at { list.ranged[i].end() <= channel }

        at += 1
      }

      @look_at(list, at, frame)
      done = list.ranged[at].end()
    }

    from = start + block
  }
}

// Finds a block that has channels outside their ranges, and returns its start and a bit for each.
simd fn next_unsafe(frame: [u8], lows: [u8], highs: [u8], from: Size) -> (Size, u64)? {
  require lows.size == frame.size, highs.size == frame.size, frame.size % block == 0
  proved require from % block == 0
  claim every channel in from..(result?.0 else frame.size) { is_safe(frame, lows, highs, channel) }
  claim if result is some((start, unsafe)) {
    start % block == 0
      and every k in 0..block { has_bit(unsafe, k) or is_safe(frame, lows, highs, start + k) }
  }

  var at = from
  while at + block <= frame.size {
    unsafe =
      masks.bitmask_x64(k => (frame[at + k] < lows[at + k]) | (frame[at + k] > highs[at + k]))
    if unsafe != 0 { return (at, unsafe) }
    at += block
  }

  none
}

// Notes the lamp's losses in this frame, and gives its channels ranges that hold their values.
fn Watcher.look_at(edit self, list: Checklist, at: Size, frame: [u8]) {
  proved require @list == list
  claim at < list.ranged.size and @list == list and @has_ranges == old @has_ranges
  claim adds_no_other(list, old @seen, @seen, frame)
  claim every i, lamp in list.ranged {
    if i == at or is_guarded(lamp, list.checks, old @lows, old @highs, old @seen) {
      is_guarded(lamp, list.checks, @lows, @highs, @seen)
    }
  }

  claim every channel in 0..frame.size {
    if has_channel(list.ranged[at], channel) or is_safe(frame, old @lows, old @highs, channel) {
      is_safe(frame, @lows, @highs, channel)
    }
  }

  lamp = list.ranged[at]
  start = Int(lamp.start)
  values = frame[start..lamp.end()]
  edit lows = @lows[start..lamp.end()]
  edit highs = @highs[start..lamp.end()]
  lows.fill(0)
  highs.fill(255)

  // A dark lamp is safe until its dimmer moves, whatever its other channels do.
  if lamp.dimmer is some((coarse, fine)) and values[coarse] == 0 and values[fine] == 0 {
    (highs[coarse], highs[fine]) = (0, 0)
    return
  }

  for done, check in list.checks[Int(lamp.from)..Int(lamp.to)] {
    // A range only narrows toward the frame's value, and past each trigger that isn't met.
    invariant every offset, value in values { lows[offset] <= value <= highs[offset] }
    invariant every i in Int(lamp.from)..lamp.from + done {
      is_ruled_out(list.checks[i], lows[list.checks[i].offset], highs[list.checks[i].offset], @seen)
    }

    if @seen[check.loss] { continue }
    value = values[check.offset]
    if value < check.low {
      highs[check.offset] = min(highs[check.offset], check.low - 1)
    } else if value > check.high {
      lows[check.offset] = max(lows[check.offset], check.high + 1)
    } else {
      @seen[check.loss] = true
    }
  }
}

// Returns the numbers, in order, of the losses that frames have had since the last call.
pub fn Watcher.take_seen(edit self) -> List<Size> {
  claim every loss: Size { result.has(loss) == has_seen(old self, loss) }
  claim is_rising(result)
  claim @list == old @list and not @seen.has(true)

  var found = List<Size>()
  for loss, is_seen in @seen {
    if is_seen { found.push(loss) }
  }

  @seen.fill(false)
  @has_ranges = false
  found
}

pub spec fn is_rising(losses: [Size]) -> Bool {
  every j in 0..losses.size {
    every i in 0..j { losses[i] < losses[j] }
  }
}
