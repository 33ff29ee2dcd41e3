// Translates a show's frames, and finds each cue's losses. A frame that's the same as the one
// before, as in a held look, isn't translated or watched again.
import ./by_hand
import ./cues { Cue }
import ./patch { Patch }
import ./rig { universe_size }
import ./routes
import ./shuffles { Compiler, Program }
import ./watcher { Checklist, Watcher }

// All that has to be known before the first frame.
pub data Job { program: Program, list: Checklist, sheet: List<Cue> }

pub fn Job.new(swaps: Patch, take sheet: List<Cue>) -> Job {
  claim is_compiled(result.program, swaps)

  Job { program: compile(swaps), list: Checklist.new(swaps), sheet }
}

fn compile(swaps: Patch) -> Program {
  claim is_compiled(result, swaps)

  var compiler = Compiler.new(swaps.touring.frame_size())
  for universe in 0..swaps.venue.universes() {
    invariant compiler.input_size == swaps.touring.frame_size()
    invariant compiler.plan.size == universe * universe_size
    invariant every channel, route in compiler.plan { routes.is_right(swaps, channel, route) }

    compiler.add(routes.plan(swaps, universe))
  }

  compiler.finish()
}

// For every frame, what the program makes is the translation by hand.
spec fn is_compiled(program: Program, swaps: Patch) -> Bool {
  program.input_size == swaps.touring.frame_size() and every frame: List<u8> {
    by_hand.is_translation(swaps, frame, shuffles.made(program, frame))
  }
}

pub fn Job.larger_frame(self) -> Size { max(@program.input_size, @program.output_size) }

// `output` has room for `batch_frames` frames, and the latest batch has the first `filled`. The
// last `alike` frames were all `previous`. `cue` is counted as a Report counts it.
pub type Translator {
  batch_frames: Size,
  output: List<u8>,
  filled: Size = 0,
  previous: List<u8>,
  alike: Int = 0,
  cue: Size = 0,
  watcher: Watcher,
}

pub fn Translator.new(job: Job, batch_frames: Size) -> Translator {
  require batch_frames > 0

  Translator {
    batch_frames,
    output: List.filled(batch_frames * job.program.output_size + shuffles.lanes, u8(0)),
    previous: List.filled(job.program.input_size, u8(0)),
    watcher: Watcher.new(job.list),
  }
}

// Adds a frame to the batch, or starts a new batch if that's full. The frames' numbers have to
// rise, but may leave gaps. When a cue ends, `found` gets its number and its losses, if it has any.
pub fn Translator.add(edit self, job: Job, number: Int, frame: [u8], found: fn(Size, [Size])) {
  is_new_cue = job.sheet.get(@cue) is some(next) and next.start <= number
  if is_new_cue {
    @end_cue(found)
    @cue = job.sheet.partition_point(cue => cue.start <= number)
  }

  size = job.program.output_size
  place = if @filled == @batch_frames { 0 } else { @filled }
  is_held = @alike > 0 and frame == @previous
  if not is_held {
    job.program.run(frame, edit @output[place * size..(place + 1) * size + shuffles.lanes])
    @previous.copy_from(frame)
    @alike = 0
  } else if @alike < @batch_frames {
    // Once a look has filled every place, there's nothing left to copy.
    @output.copy_items((@filled - 1) * size, place * size, size)
  }

  if is_new_cue or not is_held { @watcher.watch(job.list, frame) }
  @alike += 1
  @filled = place + 1
}

// The translated frames of the latest batch.
pub fn Translator.batch(self, job: Job) -> [u8] { @output[..@filled * job.program.output_size] }

// Call this after the last frame.
pub fn Translator.end_cue(edit self, found: fn(Size, [Size])) {
  seen = @watcher.take_seen()
  if not seen.is_empty() { found(@cue, seen) }
}
