// What the cores share while they translate a long show.
must only panic explicitly

import tasks
import ./cues { Found, Report }
import ./rig { max_frame_size }

// A count of frames whose bytes fit in a Size on any rig. That's over a year at 44 a second. A
// longer show is translated in order, which needs no positions.
pub type Frames = Int where 0 <= it <= (1 << 56) / max_frame_size

// It counts the frames that have been dealt out, written and sent to a sync.
pub type Progress {
  frames: Frames,
  frames_per_sync: Size,
  report: Report,
  dealt: Frames = 0,
  written: Size = 0,
  synced: Size = 0,
}
  claim @dealt <= @frames

pub fn Progress.new(frames: Frames, frames_per_sync: Size, take report: Report) -> Progress {
  Progress { frames, frames_per_sync, report }
}

pub locked port Shared = Progress {
  deal,
  stop_dealing,
  add_written,
  is_done,
  is_sync_due,
  start_sync,
  add_losses,
  take_report,
}

// Wakes the core that syncs.
const due_or_done = tasks.Notify.new()

// Waits until another sync is due, and counts it as started. Returns false once the whole show has
// been written, or if the run is canceled.
pub fn wait_for_sync() -> Bool {
  is_awake = due_or_done.wait_until(forever, () => Shared.is_done() or Shared.is_sync_due())
  if not is_awake or Shared.is_done() { return false }
  Shared.start_sync()
  true
}

// Returns where the next batch starts and ends.
fn Progress.deal(edit self, batch_frames: Size) -> (Frames, Frames)? {
  // Each batch starts where the last ended, and they stop at the end of the show.
  claim match result {
    some((first, end)) =>
      first == old @dealt and end == @dealt and end == min(first + batch_frames, @frames)
    none => old @dealt == @frames and @dealt == @frames
  }

  if @dealt == @frames { return none }
  first = replace(edit @dealt, min(@dealt + batch_frames, @frames))
  (first, @dealt)
}

// Stops the other writers at their next batch.
fn Progress.stop_dealing(edit self) { @dealt = @frames }

fn Progress.add_written(edit self, frames: Size) {
  was_due = @is_sync_due()
  @written = Size.of(@written + frames) else panic("no frame is written twice")
  if @is_done() or (@is_sync_due() and not was_due) { due_or_done.wake_all() }
}

fn Progress.is_done(self) -> Bool { @written == @frames }

fn Progress.is_sync_due(self) -> Bool { @written - @synced >= @frames_per_sync }

fn Progress.start_sync(edit self) { @synced = @written }

fn Progress.add_losses(edit self, found: Found) {
  claim Report.add(found: found) called

  @report.add(found)
}

fn Progress.take_report(edit self) -> Report { replace(edit @report, Report.new([])) }
