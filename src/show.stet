// Streams a show through its translation, and saves the result whole or not at all.
//
// Most of the time goes to copying the files and waiting for the disk. So a long show is cut into
// batches, which two cores read, translate and write while another syncs what they've written.
must only panic explicitly

import cli
import cores
import io
import ./cues { Report }
import ./draft { Draft }
import ./outcome { Failure, Outcome }
import ./progress { Frames, Progress, Shared }
import ./recording { Recording }
import ./shuffles { Program, made }
import ./translator { Job, Translator, batch_of }

// How the work is cut up. Tests use smaller sizes.
pub data Sizes {
  long_show_bytes: Size = 16 << 20,  // a shorter show isn't worth starting cores for
  read_bytes: Size = 32 << 10,
  batch_bytes: Size = 256 << 10,
  sync_bytes: Size = 16 << 20,
  max_writers: Size = 2,  // a file takes one write at a time, so more would only wait
} where long_show_bytes > 0, sync_bytes > 0, 0 < max_writers < 256

// If it's canceled, it soon fails, and leaves no draft.
pub fn translate(
  job: Job,
  show: cli.File,
  out: Path,
  sizes: Sizes,
  is_signal_pending: fn() -> Bool,
) -> Outcome {
  {
    opened = Recording.open_if_file(show)
    if opened is some(file) and long_show_frames(job, file, sizes) is some(frames) {
      if Draft.start(out, frames * job.program.output_size) is some(output) {
        return translate_on_cores(job, file, frames, output, out, sizes)
      }
    }

    translate_in_order(job, show, opened, out, sizes, is_signal_pending)
  } catch io.Error(e) {
    fail Failure.write_failed(e.unquoted())
  }
}

// This takes any show and any output, and is what reports a show that's wrong or can't be opened.
fn translate_in_order(
  job: Job,
  show: cli.File,
  opened: Recording?,
  out: Path,
  sizes: Sizes,
  is_signal_pending: fn() -> Bool,
) -> Outcome {
  var report = Report.new(job.sheet), frames = 0
  io.save_with(out, add => {
    frames = match opened {
      some(file) => write_frames(job, file, out, sizes, edit report, add)
      none => write_frames(job, Recording.open(show), out, sizes, edit report, add)
    }

    // Ctrl-C also stops a pipe's writer, and that mustn't be taken for the end of the show.
    if is_signal_pending() { fail io.error(out, :canceled) }
    if cues.unreached(job.sheet, frames) is some(cue) {
      fail Failure.refused("{show} ends before the cue {cue.name}, at frame {cue.start}")
    }
  })

  Outcome { frames, report }
}

// Returns the count of frames.
fn write_frames(
  job: Job,
  show: Recording,
  out: Path,
  sizes: Sizes,
  edit report: Report,
  add: fn([u8]) fails io.Error,
) -> Int {
  // Each frame goes by its own number, which decides its cue.
  claim before Translator.add(_, _, number, _) { number == Translator.add.calls.size }

  // All that the translator finds reaches the report, up to the last frame.
  claim never uses Translator.add except [add_and_report]
  claim after Translator.end_cue(_) returned some(found) { Report.add(found: found) called }
  claim if succeeds {
    after Translator.add(_, _, _, _) returned _ { Translator.end_cue called }
  }

  // The recording is still unchanged after the last read.
  claim if succeeds {
    after io.Reader.fill(_, _) returned _ { Recording.fail_if_changed returned _ }
  }

  batch_frames = frames_in(sizes.batch_bytes, job.larger_frame())
  var translator = Translator.new(job, 1), frames = 0
  show.each_frame(job.program.input_size, frame => {
    if frames % batch_frames == 0 { draft.stop_if_canceled(out) }
    add_and_report(edit translator, job, frames, frame, edit report)
    add(translator.batch(job))
    frames += 1
  })

  if translator.end_cue() is some(found) { report.add(found) }
  frames
}

fn add_and_report(
  edit translator: Translator,
  job: Job,
  number: Int,
  frame: [u8],
  edit report: Report,
) {
  proved require translator.job == job
  claim translator.job == job
  claim after Translator.add(_, _, _, _) returned some(found) { Report.add(found: found) called }

  if translator.add(job, number, frame) is some(found) { report.add(found) }
}

// Returns the show's count of frames, if it's long, and has whole frames and every cue.
fn long_show_frames(job: Job, show: Recording, sizes: Sizes) -> Frames? {
  claim if result is some(frames) {
    show.opened.size == frames * job.program.input_size
      and every cue in job.sheet { cue.start < frames }
  }

  size = show.opened.size
  frames = try Frames.of(size / job.program.input_size)
  is_sound = size % job.program.input_size == 0 and cues.unreached(job.sheet, frames) is none
  if is_sound and frames >= sizes.long_show_bytes.ceil_div(job.larger_frame()) {
    frames
  } else {
    none
  }
}

fn translate_on_cores(
  job: Job,
  show: Recording,
  frames: Frames,
  output: Draft,
  out: Path,
  sizes: Sizes,
) -> Outcome {
  frames_per_sync = sizes.sync_bytes.ceil_div(job.program.output_size)
  with Shared = Progress(frames, frames_per_sync, Report.new(job.sheet)) {
    output.finish(out, () => {
      write_on_cores(job, show, output, out, sizes)
      show.fail_if_changed()
    })

    Outcome { frames, report: Shared.take_report() }
  }
}

fn write_on_cores(job: Job, show: Recording, output: Draft, out: Path, sizes: Sizes) {
  writers = min(cores.count(), sizes.max_writers)
  cores.each(writers + 1, core => {
    // A core fails if any of its reads, writes or syncs does.
    claim if succeeds {
      Recording.read_exactly never failed and Draft.write_at never failed and draft.no_sync_failed()
    }

    // Only a failure stops the dealing before the end of the show.
    claim if succeeds { Shared.stop_dealing never called }

    {
      if core < writers {
        write_batches(job, show, output, out, sizes)
      } else {
        keep_synced(output, out)
      }
    } catch e {
      Shared.stop_dealing()
      fail e
    }
  })
}

fn write_batches(job: Job, show: Recording, output: Draft, out: Path, sizes: Sizes) {
  // Each write is the translation of the batch that was dealt, and goes to that batch's place.
  claim before Draft.write_at(_, _, at, data) {
    last Shared.deal(_) returned some((first, end))
      and at == first * job.program.output_size
      and every contents: List<u8> {
        if was_read_from(contents) { data == made_frames(job.program, contents, first, end) }
      }
  }

  // It writes every batch that it's dealt, until they run out.
  claim before Draft.write_at(_, _, _, _) {
    Shared.deal.calls.size == Draft.write_at.calls.size + 1
  }

  claim if succeeds {
    after Shared.deal(_) returned some(_) { Draft.write_at returned _ }
  }

  claim if succeeds {
    last Shared.deal(wanted) returned batch
      and (batch is none or (batch is some((first, end)) and end - first < wanted))
  }

  // All that its translator finds reaches the report, up to the last frame that it was given.
  claim after Translator.add(_, _, _, _) returned some(found) { Shared.add_losses(found) called }
  claim after Translator.end_cue(_) returned some(found) { Shared.add_losses(found) called }
  claim if succeeds {
    after Translator.add(_, _, _, _) returned _ { Translator.end_cue called }
  }

  batch_frames = frames_in(sizes.batch_bytes, job.larger_frame())
  read_frames = min(frames_in(sizes.read_bytes, job.program.input_size), batch_frames)
  var translator = Translator.new(job, batch_frames)
  var input = List.filled(read_frames * job.program.input_size, u8(0))
  while Shared.deal(batch_frames) is some((first, end)) {
    draft.stop_if_canceled(out)
    translate_batch(job, show, first, end, read_frames, edit input, edit translator)
    output.write_at(out, first * job.program.output_size, translator.batch(job))
    Shared.add_written(end - first)

    // Only the last batch can be short, and a translator can't start another after one.
    if end - first < batch_frames { break }
  }

  if translator.end_cue() is some(found) { Shared.add_losses(found) }
}

// Reads `read_frames` at a time into `input`.
fn translate_batch(
  job: Job,
  show: Recording,
  first: Frames,
  end: Frames,
  read_frames: Size,
  edit input: [u8],
  edit translator: Translator,
) {
  require 0 < end - first <= translator.batch_frames, read_frames > 0
  proved require input.size == read_frames * job.program.input_size
  proved require translator.job == job
  proved require translator.filled == 0 or translator.filled == translator.batch_frames
  claim translator.job == job and translator.batch_frames == old translator.batch_frames
  claim if succeeds { translator.filled == end - first }

  // Each frame goes by its own number, which decides its cue.
  claim before Translator.add(_, _, number, _) { number == first + Translator.add.calls.size }
  claim every contents: List<u8> {
    if succeeds and was_read_from(contents) {
      batch_of(translator) == made_frames(job.program, contents, first, end)
    }
  }

  size = job.program.input_size
  var start = first
  while start < end {
    invariant first <= start <= end and has_added(translator, old translator, start - first)

    count = min(read_frames, end - start)
    edit piece = input[..count * size]
    show.read_exactly(start * size, edit piece)
    for at in 0..count {
      invariant has_added(translator, old translator, start + at - first)
      invariant every contents: List<u8> {
        if start + at > first and was_read_from(contents) {
          batch_of(translator) == made_frames(job.program, contents, first, start + at)
        }
      }

      frame = piece[at * size..(at + 1) * size]
      prove every contents: List<u8> {
        if was_read_from(contents) { frame == frame_of(contents, start + at, size) }
      }

      if translator.add(job, start + at, frame) is some(found) { Shared.add_losses(found) }
    }

    start += count
  }
}

spec fn has_added(now: Translator, before: Translator, frames: Int) -> Bool {
  now.job == before.job
    and now.batch_frames == before.batch_frames
    and now.filled == if frames == 0 { before.filled } else { frames }
}

// Whether every read so far has agreed with these contents of the show.
spec fn was_read_from(contents: [u8]) -> Bool {
  every Recording.read_exactly(_, at, into) returned _ { appears_at(contents, into, at) }
}

// What the program makes of a show's frames from `first` up to `end`.
spec fn made_frames(program: Program, show: [u8], first: Int, end: Int) -> [u8] {
  decreases end - first

  if end <= first { return [] }
  made_frames(program, show, first, end - 1)
    + made(program, frame_of(show, end - 1, program.input_size))
}

spec fn frame_of(show: [u8], number: Int, size: Int) -> [u8] {
  start = number * size
  if 0 <= start <= start + size <= show.size { show[start..start + size] } else { [] }
}

// How many frames to handle at once. It's a power of two, so that batches seldom share a page.
fn frames_in(bytes: Size, frame_size: Size) -> Size {
  require frame_size > 0
  claim result > 0

  var frames = 1
  while frames <= bytes / frame_size / 2 { frames *= 2 }
  frames
}

// Keeps the disk busy from the start, so that little is left for the last sync.
fn keep_synced(output: Draft, out: Path) {
  claim if succeeds { draft.no_sync_failed() }

  while progress.wait_for_sync() { output.sync(out) }
}
