// Streams a show through its translation, and saves the result whole or not at all.
must only panic explicitly

import cli
import io
import ./draft { Draft }
import ./in_order
import ./on_cores
import ./outcome { Failure, Outcome }
import ./recording { Source }
import ./sizes { Sizes }
import ./translator { Job }

// If it's canceled, it soon fails, and leaves no draft.
pub fn translate(
  job: Job,
  show: cli.File,
  out: Path,
  sizes: Sizes,
  is_signal_pending: fn() -> Bool,
) -> Outcome {
  {
    source = Source(show)
    if source.plain_file is some(recording)
        and on_cores.long_show_frames(job, recording, sizes) is some(frames) {
      if Draft.start(out, frames * job.program.output_size) is some(output) {
        return on_cores.translate(job, recording, frames, output, out, sizes)
      }
    }

    in_order.translate(job, source, out, sizes, is_signal_pending)
  } catch io.Error(e) {
    fail Failure.write_failed(e.unquoted())
  }
}
