// Lists the losses that a patch can have, in the form that a Watcher looks for them.
import printf
import ./by_hand { byte_at }
import ./losses { Loss, Trigger }
import ./mix { Levels, Recipe, Verdict }
import ./numbering { is_numbered, position_in }
import ./patch { Patch }
import ./rig { Lamp }

part proofs/checklist

// One trigger of the loss that has this number.
pub data Check { loss: u32, offset: u16, low: u8, high: u8 }

// A lamp whose losses each depend on one channel, so that it can be watched by safe ranges.
// `dimmer` has the offsets of its dimmer's first and last bytes, and its triggers are
// `checks[from..to]`.
pub data RangedLamp { start: u32, size: u16, dimmer: (u16, u16)?, from: u32, to: u32 }

pub fn RangedLamp.end(self) -> Size { Int(@start) + @size }

// A `losses.Gate`, with its recipe's position in place of the recipe.
pub data NumberedGate { recipe: u32, verdict: Verdict, is_negated: Bool }

// A lamp that --mix applies to, and that's an LED par or has a loss with a gate. It's out when
// `light` is black.
pub data MixedLamp { start: u32, light: Levels, checks: List<(Check, NumberedGate?)> }

// The positions of a loss's words in `subjects` and `effects`.
pub data Wording { subject: u32, effect: u32 }

// The losses that a patch can have, numbered in the order that they're reported.
pub type Checklist {
  pub readonly frame_size: Size,
  pub readonly ranged: List<RangedLamp>,
  pub readonly checks: List<Check>,
  pub readonly mixed: List<MixedLamp>,
  pub readonly recipes: List<Recipe>,
  pub readonly wordings: List<Wording>,
  subjects: List<Text>,
  effects: List<Text>,
}
  claim every lamp in @ranged { keeps_within(lamp, @checks) and lamp.end() <= @frame_size }
  claim every check in @checks { check.loss < @wordings.size }

  // The ranged lamps are in the order of their addresses.
  claim every j, later in @ranged {
    every i in 0..j { @ranged[i].end() <= later.start }
  }

// Whether a frame has the loss that has this number.
pub spec fn has_loss(list: Checklist, frame: [u8], loss: Int) -> Bool {
  has_ranged_loss(list, frame, loss)
    or any lamp in list.mixed { mixed_has_loss(lamp, list.recipes, frame, loss) }
}

// A frame has one of its losses just if it loses an effect, by the rules.
pub spec fn is_checklist_of(list: Checklist, swaps: Patch) -> Bool {
  every frame: List<u8> {
    by_hand.loses_effect(swaps, frame) == any loss: Size { has_loss(list, frame, loss) }
  }
}

// A checklist so far. Its lamps are in the rig's order.
type Builder {
  ranged: List<RangedLamp> = [],
  checks: List<Check> = [],
  mixed: List<MixedLamp> = [],
  recipes: Map<Recipe, u32> = Map(),
  wordings: List<Wording> = [],
  subjects: List<Text> = [],
  effects: Map<Text, u32> = Map(),
}
  claim every lamp in @ranged { keeps_within(lamp, @checks) and lamp.size > 0 }
  claim every check in @checks { check.loss < @wordings.size }
  claim is_numbered(@recipes) and every lamp in @mixed { have_recipes(lamp.checks, @recipes.size) }

pub fn Checklist.new(swaps: Patch) -> Checklist {
  claim is_checklist_of(result, swaps)

  var builder = Builder {}
  pairs = losses.replacements(swaps)
  for at, lamp in swaps.touring.lamps {
    invariant every added in builder.ranged {
      any earlier in swaps.touring.lamps[..at] { is_at(added, earlier) }
    }

    invariant every frame: List<u8> {
      finds_loss(builder, frame) == any i, done in swaps.touring.lamps[..at] {
        by_hand.is_lit(swaps, done, frame) and by_hand.lamp_loses(swaps, i, done, frame)
      }
    }

    possible = losses.of_lamp(swaps, pairs, at)
    if swaps.mixes(lamp) and (lamp.dimmer() is none or possible.any(one => one.gate is not none)) {
      builder.add_mixed(lamp, possible)
    } else {
      builder.add_ranged(lamp, possible)
    }
  }

  spec built = builder
  Builder { ranged, checks, mixed, recipes, wordings, subjects, effects } = take builder
  list = Checklist {
    frame_size: swaps.touring.frame_size(),
    ranged: by_address(ranged),
    checks,
    mixed,
    recipes: recipes.keys(),
    wordings,
    subjects,
    effects: effects.keys().map(effect => printf.replace_control_chars(effect)),
  }

  prove every frame: List<u8> {
    finds_loss(built, frame) == by_hand.loses_effect(swaps, frame)
  }

  prove every frame: List<u8> {
    finds_loss(built, frame) == any loss: Size { has_loss(list, frame, loss) }
  } by {
    has_what_was_built(list, built, frame)
  }

  list
}

fn by_address(take lamps: List<RangedLamp>) -> List<RangedLamp> {
  proved require are_apart(lamps) and every lamp in lamps { lamp.size > 0 }
  claim is_permutation(result, old lamps)
  claim every j, later in result {
    every i in 0..j { result[i].end() <= later.start }
  }

  lamps.sort_by(lamp => lamp.start)
  lamps
}

fn Builder.add_ranged(edit self, lamp: Lamp, possible: [Loss]) {
  proved require lamp.is_sound() and losses.are_within(possible, lamp)
  proved require losses.have_no_gates(possible)
  claim @mixed == old @mixed and identical(@recipes, old @recipes)
  claim @ranged == old @ranged
    or (@ranged.last() is some(last) and @ranged == old @ranged + [last] and is_at(last, lamp))
  claim every frame: List<u8> {
    any_ranged_loses(@ranged, @checks, frame)
      == (any_ranged_loses(old @ranged, old @checks, frame)
        or (by_hand.is_faded_up(lamp, frame) and losses.any_met(possible, lamp, frame)))
  }

  from = u32(@checks.size)
  for at, one in possible {
    invariant every i in Int(from)..@checks.size { @checks[i].offset < lamp.size }
    invariant every frame: List<u8> {
      meets_any(@checks, from, @checks.size, lamp.start, frame)
        == losses.any_met(possible[..at], lamp, frame)
    }

    if not one.triggers.is_empty() { @add_ranged_loss(one) }
  }

  to = u32(@checks.size)
  if from == to { return }
  dimmer = lamp.dimmer().map(d => (u16(d.coarse.offset), u16((d.fine else d.coarse).offset)))
  @ranged.push(RangedLamp { start: u32(lamp.start), size: u16(lamp.size), dimmer, from, to })
}

fn Builder.add_ranged_loss(edit self, one: Loss) {
  claim @mixed == old @mixed and identical(@recipes, old @recipes)
  claim @ranged == old @ranged and (old @checks).is_prefix_of(@checks)
  claim @checks.size == old @checks.size + one.triggers.size

  // Its checks are its triggers, under a number that no other loss has.
  claim every at, trigger in one.triggers {
    is_check(@checks[old @checks.size + at], trigger, old @wordings.size)
  }

  loss = @add_wording(one)
  for trigger in one.triggers { @checks.push(check_of(trigger, loss)) }
}

fn check_of(trigger: Trigger, loss: u32) -> Check {
  Check { loss, offset: u16(trigger.offset), low: trigger.low, high: trigger.high }
}

fn Builder.add_mixed(edit self, lamp: Lamp, possible: [Loss]) {
  claim @ranged == old @ranged and @checks == old @checks
  claim every frame: List<u8> {
    is_lit = if by_hand.dimmer(lamp) is none {
      by_hand.mixer_color(lamp, frame) != by_hand.gray(0)
    } else {
      by_hand.is_faded_up(lamp, frame)
    }

    any_mixed_loses(@mixed, @recipes.keys(), frame)
      == (any_mixed_loses(old @mixed, (old @recipes).keys(), frame)
        or (is_lit and losses.any_met(possible, lamp, frame)))
  }

  var checks = List<(Check, NumberedGate?)>()
  for at, one in possible {
    invariant (old @recipes).keys().is_prefix_of(@recipes.keys())
      and have_recipes(checks, @recipes.size)
    invariant every frame: List<u8> {
      passes_any(checks, @recipes.keys(), lamp.start, frame)
        == losses.any_met(possible[..at], lamp, frame)
    }

    if not one.triggers.is_empty() { checks.append(@gated_checks(one)) }
  }

  if checks.is_empty() { return }
  light = mix.light(lamp) else panic("--mix only applies to a lamp with a dimmer or a mixer")
  @mixed.push(MixedLamp { start: u32(lamp.start), light, checks })
}

fn Builder.gated_checks(edit self, one: Loss) -> List<(Check, NumberedGate?)> {
  claim @ranged == old @ranged and @checks == old @checks and @mixed == old @mixed
  claim (old @recipes).keys().is_prefix_of(@recipes.keys()) and have_recipes(result, @recipes.size)
  claim every lamp: Lamp {
    every frame: List<u8> {
      passes_any(result, @recipes.keys(), lamp.start, frame)
        == (losses.is_met(one.triggers, lamp, frame)
          and losses.is_open(one.gate, lamp.start, frame))
    }
  }

  loss = @add_wording(one)
  var gate: NumberedGate? = none
  if one.gate is some(losses.Gate { recipe, verdict, is_negated }) {
    gate = NumberedGate { recipe: position_in(edit @recipes, recipe), verdict, is_negated }
  }

  one.triggers.map(trigger => (check_of(trigger, loss), gate))
}

// Returns the loss's number.
fn Builder.add_wording(edit self, one: Loss) -> u32 {
  loss = u32(@wordings.size)
  subject = printf.replace_control_chars(one.subject)
  if @subjects.last() != subject { @subjects.push(subject) }
  effect = @effects.get_or_insert(one.effect, u32(@effects.size))
  @wordings.push(Wording { subject: u32(@subjects.size - 1), effect })
  loss
}

// Appends what the user is told about a loss.
pub fn Checklist.describe(self, loss: Size, edit text: Text) {
  wording = @wordings[loss]
  text.add("{@subjects[wording.subject]} {@effects[wording.effect]}")
}
