// Translates a show's frames, and finds each cue's losses. A frame that's the same as the one
// before, as in a held look, isn't translated or watched again.
import ./by_hand
import ./checklist { Checklist, has_loss }
import ./cues { Cue, Found, has_started, is_in_cue }
import ./patch { Patch }
import ./rig { universe_size }
import ./routes
import ./shuffles { Compiler, Program, made }
import ./watcher { Watcher, has_seen }

// All that has to be known before the first frame.
pub type Job {
  pub readonly swaps: ProofOnly<Patch>,
  pub readonly program: Program,
  pub readonly list: Checklist,
  pub readonly sheet: List<Cue>,
}
  claim is_compiled(@program, @swaps) and 0 < @program.output_size <= rig.max_frame_size
  claim checklist.is_checklist_of(@list, @swaps)
  claim cues.is_in_order(@sheet)

pub fn Job.new(swaps: Patch, take sheet: List<Cue>) -> Job {
  proved require cues.is_in_order(sheet)
  claim result.swaps == swaps and result.sheet == old sheet

  Job { swaps: proof_only(swaps), program: compile(swaps), list: Checklist.new(swaps), sheet }
}

fn compile(swaps: Patch) -> Program {
  claim is_compiled(result, swaps)

  var compiler = Compiler.new(swaps.touring.frame_size())
  for universe in 0..swaps.venue.universes() {
    invariant compiler.plan.size == universe * universe_size
    invariant every channel, route in compiler.plan { routes.is_right(swaps, channel, route) }

    compiler.add(routes.plan(swaps, universe))
  }

  compiler.finish()
}

// For every frame, what the program makes is the translation by hand.
spec fn is_compiled(program: Program, swaps: Patch) -> Bool {
  program.input_size == swaps.touring.frame_size()
    and every frame: List<u8> { by_hand.is_translation(swaps, frame, made(program, frame)) }
}

pub fn Job.larger_frame(self) -> Size { max(@program.input_size, @program.output_size) }

// `output` has room for `batch_frames` frames, and the latest batch has the first `filled`. The
// last `alike` frames were all `previous`. `cue` is counted as a Report counts it.
pub type Translator {
  pub readonly job: ProofOnly<Job>,
  pub readonly batch_frames: Size,
  output: List<u8>,
  pub readonly filled: Size = 0,
  previous: List<u8>,
  alike: Int = 0,
  pub readonly cue: Size = 0,
  pub readonly watcher: Watcher,
}
  claim @filled <= @batch_frames
    and 0 < @batch_frames
    and 0 <= @alike
    and (@alike == 0 or @filled > 0)
  claim @watcher.list == @job.list and (@alike == 0 or is_watched(@watcher, @previous))
  claim @output.size == @batch_frames * @job.program.output_size + shuffles.lanes

  // The places that those frames went to still have their translation, even in the last batch.
  claim every place in 0..@batch_frames {
    if age(place, @filled, @batch_frames) < @alike {
      has_frame(@output, place, @job.program.output_size, made(@job.program, @previous))
    }
  }

// How many frames have been added since the one that went to this place.
spec fn age(place: Int, filled: Int, batch_frames: Int) -> Int {
  if place < filled { filled - 1 - place } else { filled - 1 - place + batch_frames }
}

spec fn has_frame(output: [u8], place: Int, size: Int, frame: [u8]) -> Bool {
  frame.size == size and appears_at(output, frame, place * size)
}

pub fn Translator.new(job: Job, batch_frames: Size) -> Translator {
  require batch_frames > 0
  claim result.job == job and result.batch_frames == batch_frames and result.filled == 0
  claim result.cue == 0 and not result.watcher.seen.has(true)

  Translator {
    job: proof_only(job),
    batch_frames,
    output: List.filled(batch_frames * job.program.output_size + shuffles.lanes, u8(0)),
    previous: List.filled(job.program.input_size, u8(0)),
    watcher: Watcher.new(job.list),
  }
}

// Adds a frame to the batch, or starts a new batch if that's full. The frames' numbers have to
// rise, but may leave gaps. If the frame starts a new cue, this returns any losses of the last.
pub fn Translator.add(edit self, job: Job, number: Int, frame: [u8]) -> Found? {
  proved require @job == job
  claim @job == job and @batch_frames == old @batch_frames
  claim @filled == if old @filled == @batch_frames { 1 } else { old @filled + 1 }

  // The batch gets the frame's translation, and the earlier frames in it are left as they were.
  claim batch_of(self)
    == (if @filled == 1 { [] } else { batch_of(old self) }) + made(job.program, frame)

  // The frame's losses are added to those of its own cue.
  claim if has_started(job.sheet, old @cue, number) { is_in_cue(job.sheet, @cue, number) }
  claim every loss: Size {
    has_seen(@watcher, loss)
      == (has_loss(job.list, frame, loss) or (@cue == old @cue and has_seen(old @watcher, loss)))
  }

  claim if @cue == old @cue { result is none } else { is_all_seen(result, old self) }

  var found: Found? = none
  if job.sheet.get(@cue) is some(next) and next.start <= number {
    found = @end_cue()
    @cue = job.sheet.partition_point(cue => cue.start <= number)
  }

  if @alike > 0 and frame == @previous {
    @add_frame(job.program, frame, is_held: true)
  } else {
    @watcher.watch(job.list, frame)
    @add_frame(job.program, frame, is_held: false)
  }

  found
}

fn Translator.add_frame(edit self, program: Program, frame: [u8], is_held: Bool) {
  proved require @job.program == program and is_held == (@alike > 0 and frame == @previous)
  proved require is_watched(@watcher, frame)
  claim @cue == old @cue and @watcher == old @watcher
  claim @job == old @job and @batch_frames == old @batch_frames
  claim @filled == if old @filled == @batch_frames { 1 } else { old @filled + 1 }
  claim batch_of(self)
    == (if @filled == 1 { [] } else { batch_of(old self) }) + made(program, frame)

  size = program.output_size
  place = if @filled == @batch_frames { 0 } else { @filled }
  spec look = made(program, frame)
  if not is_held {
    program.run(frame, edit @output[place * size..(place + 1) * size + shuffles.lanes])
    @previous.copy_from(frame)
    @alike = 0
  } else if @alike < @batch_frames {
    // Once a look has filled every place, there's nothing left to copy.
    prove has_frame(@output, @filled - 1, size, look)
    @output.copy_items((@filled - 1) * size, place * size, size)
  }

  prove has_frame(@output, place, size, look)
  @alike += 1
  @filled = place + 1
}

// The translated frames of the latest batch.
pub fn Translator.batch(self, job: Job) -> [u8] {
  proved require @job == job
  claim result == batch_of(self)

  @output[..@filled * job.program.output_size]
}

pub spec fn batch_of(translator: Translator) -> [u8] {
  translator.output[..translator.filled * translator.job.program.output_size]
}

// Call this after the last frame.
pub fn Translator.end_cue(edit self) -> Found? {
  claim is_all_seen(result, old self) and not @watcher.seen.has(true)

  // The next frame has to be watched, even if it's held.
  @alike = 0
  seen = @watcher.take_seen()
  if seen.is_empty() { none } else { Found(@cue, seen) }
}

// Whether this is just what the translator has seen in its cue.
spec fn is_all_seen(found: Found?, translator: Translator) -> Bool {
  (found is none or found?.cue == translator.cue) and every loss: Size {
    has_seen(translator.watcher, loss) == (found is some(all) and all.losses.has(loss))
  }
}

spec fn is_watched(watching: Watcher, frame: [u8]) -> Bool {
  every loss: Size {
    not has_loss(watching.list, frame, loss) or has_seen(watching, loss)
  }
}
