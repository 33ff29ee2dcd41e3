// The command: it reads the descriptions, and then streams the show through the translation.
import cli
import io
import system
import ./cues
import ./lines { Mistake }
import ./patch { Patch }
import ./rig { Rig }
import ./rig_file
import ./show { Failure, Sizes }
import ./translator { Job }

// Nothing is written until both rigs and the swaps have been accepted.
claim before show.translate(_, _, _, _) { read_patch returned _ }
claim never uses files except [files.read, show.translate]

// Moves a recorded lighting show onto another venue's lamps, and lists the cues that lose an
// effect.
data Options {
  show: cli.File,   // the recording: frames of 512 bytes for each universe
  cues: cli.File,   // the frame at which each cue starts
  from: cli.File,   // the touring rig
  to: cli.File,     // the venue's rig
  swaps: cli.File,  // which lamp replaces which
  out: cli.File,    // where to write the translated show
}

Options is cli.Cli {
  show as "SHOW", from as "--from RIG", to as "--to RIG", out as "-o --out"
}

fn read_input(file: cli.File) -> List<u8> {
  io.read(file.path()) catch e { fail Failure.read_failed(e.unquoted()) }
}

fn refusal(file: cli.File, mistake: Mistake) -> Failure {
  :refused("{file}:{mistake.line}: {mistake.message}")
}

fn read_rig(file: cli.File) -> Rig {
  rig_file.parse(read_input(file)) catch Mistake(e) { fail refusal(file, e) }
}

fn read_patch(options: Options) -> Patch {
  patch.parse(
    read_rig(options.from),
    read_rig(options.to),
    read_input(options.swaps),
  ) catch Mistake(e) {
    fail refusal(options.swaps, e)
  }
}

fn refuse_overwriting(input: cli.File, out: Path) {
  is_same = io.is_same_file(input.path(), out) catch e { fail Failure.write_failed(e.unquoted()) }
  if is_same {
    fail Failure.refused("{input} is an input, so it can't be the output")
  }
}

// The rigs are dropped once they've been compiled.
fn read_job(options: Options) -> Job {
  swaps = read_patch(options)
  sheet = cues.parse(read_input(options.cues)) catch Mistake(e) { fail refusal(options.cues, e) }
  Job.new(swaps, sheet)
}

fn run(options: Options, sizes: Sizes) {
  job = read_job(options)
  out = options.out.path()
  for input in [options.show, options.cues, options.from, options.to, options.swaps] {
    refuse_overwriting(input, out)
  }

  outcome = show.translate(job, options.show, out, sizes)
  outcome.report.print(
    job.sheet,
    job.list,
    outcome.frames,
    piece => io.write_stdout(piece),
  ) catch e {
    fail Failure.write_failed("the show was written, but the list of cues wasn't: {e.unquoted()}")
  }
}

fn report_error(exit_code: u8, message: Str) -> u8 {
  io.report(exit_code, "relight: {system.unquoted_line(message)}")
}

fn main() -> u8 { relight(Sizes {}) }

fn relight(sizes: Sizes) -> u8 {
  options = cli.read<Options>("relight") catch e { return cli.report(e) }
  run(options, sizes) catch failure {
    return match failure {
      :refused(message) => report_error(1, message)
      :read_failed(message) => report_error(2, message)
      :write_failed(message) => report_error(3, message)
    }
  }

  0
}
