// Why a frame that's within the safe ranges has no loss that hasn't been seen.
part of watcher

// Whether the ranges keep the lamp dark, or leave out every trigger of a loss that's still unseen.
spec fn is_guarded(
  lamp: RangedLamp,
  checks: [Check],
  lows: [u8],
  highs: [u8],
  seen: [Bool],
) -> Bool {
  (lamp.dimmer is some((coarse, fine))
      and byte_at(highs, lamp.start + coarse) == 0
      and byte_at(highs, lamp.start + fine) == 0)
    or every at, check in checks {
      if lamp.from <= at < lamp.to {
        is_ruled_out(
          check,
          byte_at(lows, lamp.start + check.offset),
          byte_at(highs, lamp.start + check.offset),
          seen,
        )
      }
    }
}

spec fn is_ruled_out(check: Check, low: u8, high: u8, seen: [Bool]) -> Bool {
  seen.get(check.loss) == true or high < check.low or check.high < low
}

spec fn is_safe(frame: [u8], lows: [u8], highs: [u8], channel: Int) -> Bool {
  byte_at(lows, channel) <= byte_at(frame, channel) <= byte_at(highs, channel)
}

spec fn has_channel(lamp: RangedLamp, channel: Int) -> Bool {
  lamp.start <= channel < lamp.start + lamp.size
}

// Whether a channel needs no more attention in this frame.
spec fn is_settled(watcher: Watcher, frame: [u8], channel: Int) -> Bool {
  is_safe(frame, watcher.lows, watcher.highs, channel)
    or every lamp in watcher.list.ranged { not has_channel(lamp, channel) }
}

// Whether it has kept what it had seen, and added only losses that the frame has.
spec fn adds_no_other(list: Checklist, before: [Bool], after: [Bool], frame: [u8]) -> Bool {
  before.size == after.size and every loss, is_seen in after {
    is_seen == before[loss] or (is_seen and has_ranged_loss(list, frame, loss))
  }
}
