// Translates a show a frame at a time, on one core.
must only panic explicitly

import io
import ./cues { Report }
import ./draft
import ./outcome { Failure, Outcome }
import ./recording { Recording, Source }
import ./sizes { Sizes, frames_in }
import ./translator { Job, Translator }

// This takes any show and any output, and is what reports a show that's wrong or can't be opened.
pub fn translate(
  job: Job,
  take source: Source,
  out: Path,
  sizes: Sizes,
  is_signal_pending: fn() -> Bool,
) -> Outcome {
  var report = Report.new(job.sheet), frames = 0
  io.save_with(out, add => {
    frames = write_frames(job, source.open(), out, sizes, edit report, add)

    // Ctrl-C also stops a pipe's writer, and that mustn't be taken for the end of the show.
    if is_signal_pending() { fail io.error(out, :canceled) }
    if cues.unreached(job.sheet, frames) is some(cue) {
      fail Failure.refused("{source.name} ends before the cue {cue.name}, at frame {cue.start}")
    }
  })

  Outcome { frames, report }
}

// Returns the count of frames.
fn write_frames(
  job: Job,
  show: Recording,
  out: Path,
  sizes: Sizes,
  edit report: Report,
  add: fn([u8]) fails io.Error,
) -> Int {
  // Each frame goes by its own number, which decides its cue.
  claim before Translator.add(_, _, number, _) { number == Translator.add.calls.size }

  // All that the translator finds reaches the report, up to the last frame.
  claim never uses Translator.add except [add_and_report]
  claim after Translator.end_cue(_) returned some(found) { Report.add(found: found) called }
  claim if succeeds {
    after Translator.add(_, _, _, _) returned _ { Translator.end_cue called }
  }

  // The recording is still unchanged after the last read.
  claim if succeeds {
    after io.Reader.fill(_, _) returned _ { Recording.fail_if_changed returned _ }
  }

  batch_frames = frames_in(sizes.batch_bytes, job.larger_frame())
  var translator = Translator.new(job, 1), frames = 0
  each_frame(show, job.program.input_size, frame => {
    if frames % batch_frames == 0 { draft.stop_if_canceled(out) }
    add_and_report(edit translator, job, frames, frame, edit report)
    add(translator.batch(job))
    frames += 1
  })

  if translator.end_cue() is some(found) { report.add(found) }
  frames
}

fn add_and_report(
  edit translator: Translator,
  job: Job,
  number: Int,
  frame: [u8],
  edit report: Report,
) {
  proved require translator.job == job
  claim translator.job == job
  claim after Translator.add(_, _, _, _) returned some(found) { Report.add(found: found) called }

  if translator.add(job, number, frame) is some(found) { report.add(found) }
}

// Passes `handle` each frame of the show, in order.
fn each_frame<E>(show: Recording, size: Size, handle: fn([u8]) fails E) {
  var reader = show.file.reader()
  loop {
    available = reader.fill(size) catch e { fail Failure.read_failed(e.unquoted()) }
    if available < size {
      // This comes first, since a show that's still being copied may end anywhere.
      show.fail_if_changed()
      if available == 0 { return }
      fail Failure.refused(
        "{show.file.name}: the last frame has only {available} of its {size} bytes"
      )
    }

    handle(reader.buffered()[..size])
    reader.skip(size)
  }
}
