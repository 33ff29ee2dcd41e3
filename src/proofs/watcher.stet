// Why a frame that's within the safe ranges has no loss that hasn't been seen.
part of watcher

spec fn lamp_has_loss(lamp: Watched, checks: [Check], frame: [u8], loss: Int) -> Bool {
  is_lit(lamp, frame) and any at, check in checks {
    lamp.from <= at < lamp.to and check.loss == loss and meets(check, lamp.start, frame)
  }
}

spec fn is_lit(lamp: Watched, frame: [u8]) -> Bool {
  (coarse, fine) = lamp.dimmer else return true
  byte_at(frame, lamp.start + coarse) > 0 or byte_at(frame, lamp.start + fine) > 0
}

spec fn meets(check: Check, start: Int, frame: [u8]) -> Bool {
  check.low <= byte_at(frame, start + check.offset) <= check.high
}

spec fn meets_any(checks: [Check], from: Int, to: Int, start: Int, frame: [u8]) -> Bool {
  any at, check in checks { from <= at < to and meets(check, start, frame) }
}

spec fn any_loses(lamps: [Watched], checks: [Check], frame: [u8]) -> Bool {
  any lamp in lamps {
    is_lit(lamp, frame) and meets_any(checks, lamp.from, lamp.to, lamp.start, frame)
  }
}

spec fn is_check(check: Check, trigger: Trigger, loss: Int) -> Bool {
  check.loss == loss
    and check.offset == trigger.offset
    and check.low == trigger.low
    and check.high == trigger.high
}

// Whether all that's watched is on the lamp's own channels.
spec fn keeps_within(lamp: Watched, checks: [Check]) -> Bool {
  lamp.to <= checks.size
    and (if lamp.dimmer is some((coarse, fine)) {
      coarse < lamp.size and fine < lamp.size
    } else {
      true
    })
    and every at in Int(lamp.from)..Int(lamp.to) { checks[at].offset < lamp.size }
}

// Whether the ranges keep the lamp dark, or leave out every trigger of a loss that's still unseen.
spec fn is_guarded(lamp: Watched, checks: [Check], lows: [u8], highs: [u8], seen: [Bool]) -> Bool {
  (lamp.dimmer is some((coarse, fine))
      and byte_at(highs, lamp.start + coarse) == 0
      and byte_at(highs, lamp.start + fine) == 0)
    or every at, check in checks {
      if lamp.from <= at < lamp.to {
        is_ruled_out(
          check,
          byte_at(lows, lamp.start + check.offset),
          byte_at(highs, lamp.start + check.offset),
          seen,
        )
      }
    }
}

spec fn is_ruled_out(check: Check, low: u8, high: u8, seen: [Bool]) -> Bool {
  seen.get(check.loss) == true or high < check.low or check.high < low
}

spec fn is_safe(frame: [u8], lows: [u8], highs: [u8], channel: Int) -> Bool {
  byte_at(lows, channel) <= byte_at(frame, channel) <= byte_at(highs, channel)
}

spec fn has_channel(lamp: Watched, channel: Int) -> Bool {
  lamp.start <= channel < lamp.start + lamp.size
}

// Whether a channel needs no more attention in this frame.
spec fn is_settled(watcher: Watcher, frame: [u8], channel: Int) -> Bool {
  is_safe(frame, watcher.lows, watcher.highs, channel)
    or every lamp in watcher.list.lamps { not has_channel(lamp, channel) }
}

// Whether it has kept what it had seen, and added only losses that the frame has.
spec fn adds_no_other(list: Checklist, before: [Bool], after: [Bool], frame: [u8]) -> Bool {
  before.size == after.size and every loss, is_seen in after {
    is_seen == before[loss] or (is_seen and has_loss(list, frame, loss))
  }
}

spec fn is_at(watched: Watched, lamp: Lamp) -> Bool {
  watched.start == lamp.start and watched.size == lamp.size
}

spec fn are_apart(lamps: [Watched]) -> Bool {
  every i, a in lamps {
    every j, b in lamps {
      i == j or a.start + a.size <= b.start or b.start + b.size <= a.start
    }
  }
}
