// Watches frames for losses, testing a vector of triggers at a time.
import ./losses { Loss }
import ./routes { Route }
import ./shuffles { Program, lanes }

// Each trigger has a lane. `gather` shuffles a frame into three rows of them: the trigger's own
// channel, and the coarse and fine bytes of its lamp's dimmer. Spare lanes are never lit.
pub type Watcher {
  gather: Program,
  rows: List<u8>,
  lows: List<u8>,
  spans: List<u8>,
  met: List<u8>,  // This isn't 0 if the trigger has been met since the last `take_seen`.
  lane_losses: List<Size>,
}

pub fn Watcher.new(possible: [Loss], frame_size: Size) -> Watcher {
  width = possible.sum(loss => loss.triggers.size).round_up(lanes)
  zeros = List.filled(width, u8(0))
  var plan = List.filled(3 * width, Route.hold(0)), lows = copy zeros, spans = copy zeros
  var lane_losses = List<Size>()
  for at, loss in possible {
    for trigger in loss.triggers {
      lane = lane_losses.size
      plan[lane] = :move(trigger.channel)
      plan[width + lane] = if loss.dimmer.first() is some(from) { :move(from) } else { :hold(255) }
      if loss.dimmer.get(1) is some(from) { plan[2 * width + lane] = :move(from) }
      lows[lane] = trigger.low
      spans[lane] = trigger.high - trigger.low
      lane_losses.push(at)
    }
  }

  gather = shuffles.compile(plan, frame_size)
  Watcher { gather, rows: List.filled(3 * width, u8(0)), lows, spans, met: zeros, lane_losses }
}

pub fn Watcher.watch(edit self, frame: [u8]) {
  @gather.run(frame, edit @rows)
  test_triggers(@rows, @lows, @spans, edit @met)
}

simd fn test_triggers(rows: [u8], lows: [u8], spans: [u8], edit met: [u8]) {
  require rows.size == 3 * met.size, lows.size == met.size, spans.size == met.size

  values = rows[..met.size]
  coarse = rows[met.size..2 * met.size]
  fine = rows[2 * met.size..]
  for i in 0..met.size {
    // A value below the range wraps to one above it, so one comparison tests both ends.
    brightness = coarse[i] | fine[i]
    met[i] |= if values[i] -% lows[i] <= spans[i] { brightness } else { 0 }
  }
}

// Returns the positions, in order, of the losses that frames have had since the last call.
pub fn Watcher.take_seen(edit self) -> List<Size> {
  var seen = List<Size>()
  for lane, loss in @lane_losses {
    if @met[lane] != 0 and seen.last() != loss { seen.push(loss) }
  }

  @met.fill(0)
  seen
}
