// Translates a long show on several cores.
//
// Most of the time goes to copying the files and waiting for the disk. So the show is cut into
// batches, which two cores read, translate and write while another syncs what they've written.
must only panic explicitly

import cores
import ./cues { Report }
import ./draft { Draft }
import ./outcome { Outcome }
import ./progress { Frames, Progress, Shared }
import ./recording { Recording }
import ./shuffles { Program, made }
import ./sizes { Sizes, frames_in }
import ./translator { Job, Translator, batch_of }

// Returns the show's count of frames, if it's long, and has whole frames and every cue.
pub fn long_show_frames(job: Job, show: Recording, sizes: Sizes) -> Frames? {
  claim if result is some(frames) {
    show.opened.size == frames * job.program.input_size
      and every cue in job.sheet { cue.start < frames }
  }

  size = show.opened.size
  frames = try Frames.of(size / job.program.input_size)
  is_sound = size % job.program.input_size == 0 and cues.unreached(job.sheet, frames) is none
  if is_sound and frames >= sizes.long_show_bytes.ceil_div(job.larger_frame()) {
    frames
  } else {
    none
  }
}

pub fn translate(
  job: Job,
  show: Recording,
  frames: Frames,
  output: Draft,
  out: Path,
  sizes: Sizes,
) -> Outcome {
  frames_per_sync = sizes.sync_bytes.ceil_div(job.program.output_size)
  with Shared = Progress(frames, frames_per_sync, Report.new(job.sheet)) {
    output.finish(out, () => {
      write_draft(job, show, output, out, sizes)
      show.fail_if_changed()
    })

    Outcome { frames, report: Shared.take_report() }
  }
}

fn write_draft(job: Job, show: Recording, output: Draft, out: Path, sizes: Sizes) {
  writers = min(cores.count(), sizes.max_writers)
  cores.each(writers + 1, core => {
    // A core fails if any of its reads, writes or syncs does.
    claim if succeeds {
      Recording.read_exactly never failed and Draft.write_at never failed and draft.no_sync_failed()
    }

    // Only a failure stops the dealing before the end of the show.
    claim if succeeds { Shared.stop_dealing never called }

    {
      if core < writers {
        write_batches(job, show, output, out, sizes)
      } else {
        keep_synced(output, out)
      }
    } catch e {
      Shared.stop_dealing()
      fail e
    }
  })
}

fn write_batches(job: Job, show: Recording, output: Draft, out: Path, sizes: Sizes) {
  // Each write is the translation of the batch that was dealt, and goes to that batch's place.
  claim before Draft.write_at(_, _, at, data) {
    last Shared.deal(_) returned some((first, end))
      and at == first * job.program.output_size
      and every contents: List<u8> {
        if was_read_from(contents) { data == made_frames(job.program, contents, first, end) }
      }
  }

  // It writes every batch that it's dealt, until they run out.
  claim before Draft.write_at(_, _, _, _) {
    Shared.deal.calls.size == Draft.write_at.calls.size + 1
  }

  claim if succeeds {
    after Shared.deal(_) returned some(_) { Draft.write_at returned _ }
  }

  claim if succeeds {
    last Shared.deal(wanted) returned batch
      and (batch is none or (batch is some((first, end)) and end - first < wanted))
  }

  // All that its translator finds reaches the report, up to the last frame that it was given.
  claim after Translator.add(_, _, _, _) returned some(found) { Shared.add_losses(found) called }
  claim after Translator.end_cue(_) returned some(found) { Shared.add_losses(found) called }
  claim if succeeds {
    after Translator.add(_, _, _, _) returned _ { Translator.end_cue called }
  }

  batch_frames = frames_in(sizes.batch_bytes, job.larger_frame())
  read_frames = min(frames_in(sizes.read_bytes, job.program.input_size), batch_frames)
  var translator = Translator.new(job, batch_frames)
  var input = List.filled(read_frames * job.program.input_size, u8(0))
  while Shared.deal(batch_frames) is some((first, end)) {
    draft.stop_if_canceled(out)
    translate_batch(job, show, first, end, read_frames, edit input, edit translator)
    output.write_at(out, first * job.program.output_size, translator.batch(job))
    Shared.add_written(end - first)

    // Only the last batch can be short, and a translator can't start another after one.
    if end - first < batch_frames { break }
  }

  if translator.end_cue() is some(found) { Shared.add_losses(found) }
}

// Reads `read_frames` at a time into `input`.
fn translate_batch(
  job: Job,
  show: Recording,
  first: Frames,
  end: Frames,
  read_frames: Size,
  edit input: [u8],
  edit translator: Translator,
) {
  require 0 < end - first <= translator.batch_frames, read_frames > 0
  proved require input.size == read_frames * job.program.input_size
  proved require translator.job == job
  proved require translator.filled == 0 or translator.filled == translator.batch_frames
  claim translator.job == job and translator.batch_frames == old translator.batch_frames
  claim if succeeds { translator.filled == end - first }

  // Each frame goes by its own number, which decides its cue.
  claim before Translator.add(_, _, number, _) { number == first + Translator.add.calls.size }
  claim every contents: List<u8> {
    if succeeds and was_read_from(contents) {
      batch_of(translator) == made_frames(job.program, contents, first, end)
    }
  }

  size = job.program.input_size
  var start = first
  while start < end {
    invariant first <= start <= end and has_added(translator, old translator, start - first)

    count = min(read_frames, end - start)
    edit piece = input[..count * size]
    show.read_exactly(start * size, edit piece)
    for at in 0..count {
      invariant has_added(translator, old translator, start + at - first)
      invariant every contents: List<u8> {
        if start + at > first and was_read_from(contents) {
          batch_of(translator) == made_frames(job.program, contents, first, start + at)
        }
      }

      frame = piece[at * size..(at + 1) * size]
      prove every contents: List<u8> {
        if was_read_from(contents) { frame == frame_of(contents, start + at, size) }
      }

      if translator.add(job, start + at, frame) is some(found) { Shared.add_losses(found) }
    }

    start += count
  }
}

spec fn has_added(now: Translator, before: Translator, frames: Int) -> Bool {
  now.job == before.job
    and now.batch_frames == before.batch_frames
    and now.filled == if frames == 0 { before.filled } else { frames }
}

// Whether every read so far has agreed with these contents of the show.
spec fn was_read_from(contents: [u8]) -> Bool {
  every Recording.read_exactly(_, at, into) returned _ { appears_at(contents, into, at) }
}

// What the program makes of a show's frames from `first` up to `end`.
spec fn made_frames(program: Program, show: [u8], first: Int, end: Int) -> [u8] {
  decreases end - first

  if end <= first { return [] }
  made_frames(program, show, first, end - 1)
    + made(program, frame_of(show, end - 1, program.input_size))
}

spec fn frame_of(show: [u8], number: Int, size: Int) -> [u8] {
  start = number * size
  if 0 <= start <= start + size <= show.size { show[start..start + size] } else { [] }
}

// Keeps the disk busy from the start, so that little is left for the last sync.
fn keep_synced(output: Draft, out: Path) {
  claim if succeeds { draft.no_sync_failed() }

  while progress.wait_for_sync() { output.sync(out) }
}
