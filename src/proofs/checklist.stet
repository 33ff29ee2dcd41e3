// What it means for a frame to have one of a checklist's losses.
part of checklist

pub spec fn has_ranged_loss(list: Checklist, frame: [u8], loss: Int) -> Bool {
  any lamp in list.ranged { ranged_has_loss(lamp, list.checks, frame, loss) }
}

spec fn ranged_has_loss(lamp: RangedLamp, checks: [Check], frame: [u8], loss: Int) -> Bool {
  is_ranged_lit(lamp, frame) and any at, check in checks {
    lamp.from <= at < lamp.to and check.loss == loss and meets(check, lamp.start, frame)
  }
}

spec fn is_ranged_lit(lamp: RangedLamp, frame: [u8]) -> Bool {
  (coarse, fine) = lamp.dimmer else return true
  byte_at(frame, lamp.start + coarse) > 0 or byte_at(frame, lamp.start + fine) > 0
}

spec fn meets(check: Check, start: Int, frame: [u8]) -> Bool {
  check.low <= byte_at(frame, start + check.offset) <= check.high
}

spec fn meets_any(checks: [Check], from: Int, to: Int, start: Int, frame: [u8]) -> Bool {
  any at, check in checks { from <= at < to and meets(check, start, frame) }
}

spec fn any_ranged_loses(lamps: [RangedLamp], checks: [Check], frame: [u8]) -> Bool {
  any lamp in lamps {
    is_ranged_lit(lamp, frame) and meets_any(checks, lamp.from, lamp.to, lamp.start, frame)
  }
}

spec fn is_check(check: Check, trigger: Trigger, loss: Int) -> Bool {
  check.loss == loss
    and check.offset == trigger.offset
    and check.low == trigger.low
    and check.high == trigger.high
}

// Whether all that's watched is on the lamp's own channels.
spec fn keeps_within(lamp: RangedLamp, checks: [Check]) -> Bool {
  lamp.to <= checks.size
    and (if lamp.dimmer is some((coarse, fine)) {
      coarse < lamp.size and fine < lamp.size
    } else {
      true
    })
    and every at in Int(lamp.from)..Int(lamp.to) { checks[at].offset < lamp.size }
}

spec fn is_at(ranged: RangedLamp, lamp: Lamp) -> Bool {
  ranged.start == lamp.start and ranged.size == lamp.size
}

spec fn are_apart(lamps: [RangedLamp]) -> Bool {
  every i, a in lamps {
    every j, b in lamps {
      i == j or a.start + a.size <= b.start or b.start + b.size <= a.start
    }
  }
}

spec fn finds_loss(builder: Builder, frame: [u8]) -> Bool {
  any_ranged_loses(builder.ranged, builder.checks, frame)
    or any_mixed_loses(builder.mixed, builder.recipes.keys(), frame)
}

spec fn any_mixed_loses(lamps: [MixedLamp], recipes: [Recipe], frame: [u8]) -> Bool {
  any lamp in lamps {
    is_mixed_lit(lamp, frame) and passes_any(lamp.checks, recipes, lamp.start, frame)
  }
}

pub spec fn mixed_has_loss(lamp: MixedLamp, recipes: [Recipe], frame: [u8], loss: Int) -> Bool {
  is_mixed_lit(lamp, frame) and any gated in lamp.checks {
    gated.0.loss == loss and passes(gated, recipes, lamp.start, frame)
  }
}

spec fn is_mixed_lit(lamp: MixedLamp, frame: [u8]) -> Bool {
  mix.levels_in(lamp.light, frame, lamp.start) != by_hand.gray(0)
}

spec fn passes_any(
  checks: [(Check, NumberedGate?)],
  recipes: [Recipe],
  start: Int,
  frame: [u8],
) -> Bool {
  any gated in checks { passes(gated, recipes, start, frame) }
}

// Whether the check's trigger is met and its gate is open.
spec fn passes(gated: (Check, NumberedGate?), recipes: [Recipe], start: Int, frame: [u8]) -> Bool {
  if not meets(gated.0, start, frame) { return false }
  gate = gated.1 else return true
  gate.recipe < recipes.size
    and (mix.verdict_in(recipes[gate.recipe], frame, start) == gate.verdict) != gate.is_negated
}

spec fn have_recipes(checks: [(Check, NumberedGate?)], count: Int) -> Bool {
  every gated in checks {
    if gated.1 is some(gate) { gate.recipe < count }
  }
}

// A check that's met gives its loss's number, in whatever order the lamps are.
proof fn has_what_was_built(list: Checklist, built: Builder, frame: [u8]) {
  require is_permutation(list.ranged, built.ranged), list.checks == built.checks
  require list.mixed == built.mixed, list.recipes == built.recipes.keys()
  claim finds_loss(built, frame) == any loss: Size { has_loss(list, frame, loss) }

  prove every lamp in list.ranged {
    every at, check in list.checks {
      if is_ranged_lit(lamp, frame)
          and lamp.from <= at < lamp.to
          and meets(check, lamp.start, frame) {
        has_loss(list, frame, check.loss)
      }
    }
  }

  prove every lamp in list.mixed {
    every gated in lamp.checks {
      if is_mixed_lit(lamp, frame) and passes(gated, list.recipes, lamp.start, frame) {
        has_loss(list, frame, gated.0.loss)
      }
    }
  }
}
