// The command: it reads the descriptions, and then streams the show through the translation.
import cli
import io
import system
import ./cues
import ./draft { Draft }
import ./interrupt
import ./lines { Mistake }
import ./on_cores
import ./outcome { Failure }
import ./patch { Patch }
import ./recording { Recording }
import ./rig { Rig }
import ./rig_file
import ./show
import ./sizes { Sizes }
import ./translator { Job }

// A file is only written by `io.save_with`, or as a draft. Nothing else can open one to write, so
// these writes can't reach the output itself.
claim never uses files except [
  files.read,
  io.save_with,
  Disk.open_to_change,
  Disk.draft,
  Disk.reserve,
  Disk.write_at,
  Disk.sync_yielding,
  Disk.publish,
  Disk.unlink,
  io.sync_parent,
]

// Neither way starts until both rigs and the swaps have been accepted, and never on an input.
claim before io.save_with(path, durable, _) { durable and may_write(path) }
claim before Draft.start(path, _) { may_write(path) }
claim never uses Disk.draft except [io.save_with, Draft.start]

// A draft only replaces the output once all of its writes have succeeded, and none comes later.
claim never uses Disk.write_at except [io.save_with, on_cores.write_draft]
claim never uses Disk.publish except [io.save_with, Draft.publish]
claim before Draft.publish(_, _) { last on_cores.write_draft returned _ }
claim before on_cores.write_draft(_, _, _, _, _) { not Draft.publish called }

// Nor does it unless the recording was still unchanged after the cores had read it.
claim before Draft.publish(_, _) {
  after on_cores.write_draft(_, _, _, _, _) returned _ { Recording.fail_if_changed returned _ }
}

spec fn may_write(path: Path) -> Bool {
  read_patch returned _ and any cli.read<Options>(_, _, _, _, _) returned options {
    every input in [options.show, options.cues, options.from, options.to, options.swaps] {
      io.is_same_file(input.path(), path) returned false
    }
  }
}

// Moves a recorded lighting show onto another venue's lamps, and lists the cues that lose an
// effect.
data Options {
  show: cli.File,   // the recording: frames of 512 bytes for each universe
  cues: cli.File,   // the frame at which each cue starts
  from: cli.File,   // the touring rig
  to: cli.File,     // the venue's rig
  swaps: cli.File,  // which lamp replaces which
  out: cli.File,    // where to write the translated show
  mix: Bool,        // carry color between wheels, RGB and CMY
}

Options is cli.Cli {
  show as "SHOW", from as "--from RIG", to as "--to RIG", out as "-o --out"
}

fn read_input(file: cli.File) -> List<u8> {
  io.read(file.path()) catch e { fail Failure.read_failed(e.unquoted()) }
}

fn refusal(file: cli.File, mistake: Mistake) -> Failure {
  :refused("{file}:{mistake.line}: {mistake.message}")
}

fn read_rig(file: cli.File, is_venue: Bool) -> Rig {
  rig_file.parse(read_input(file), is_venue) catch Mistake(e) { fail refusal(file, e) }
}

fn read_patch(options: Options) -> Patch {
  // An overlap stops the run. Its lamp isn't just left out of the rig.
  claim if succeeds { Rig.add never failed }

  patch.parse(
    read_rig(options.from, is_venue: false),
    read_rig(options.to, is_venue: true),
    read_input(options.swaps),
    is_mixing: options.mix,
  ) catch Mistake(e) {
    fail refusal(options.swaps, e)
  }
}

fn refuse_overwriting(input: cli.File, out: Path) {
  is_same = io.is_same_file(input.path(), out) catch e {
    if e.path == input.path().display() { fail Failure.read_failed(e.unquoted()) }
    fail Failure.write_failed(e.unquoted())
  }

  if is_same {
    fail Failure.refused("{input} is an input, so it can't be the output")
  }
}

// The rigs are dropped once they've been compiled.
fn read_job(options: Options) -> Job {
  swaps = read_patch(options)
  sheet = cues.parse(read_input(options.cues)) catch Mistake(e) { fail refusal(options.cues, e) }
  Job.new(swaps, sheet)
}

fn run(options: Options, sizes: Sizes) {
  job = read_job(options)
  out = options.out.path()
  for input in [options.show, options.cues, options.from, options.to, options.swaps] {
    refuse_overwriting(input, out)
  }

  outcome = interrupt.cancel_at_signal(is_signal_pending => {
    show.translate(job, options.show, out, sizes, is_signal_pending)
  })

  outcome.report.print(
    job.sheet,
    job.list,
    outcome.frames,
    piece => io.write_stdout(piece),
  ) catch e {
    fail Failure.write_failed("the show was written, but the list of cues wasn't: {e.unquoted()}")
  }
}

fn report_error(exit_code: u8, message: Str) -> u8 {
  io.report(exit_code, "relight: {system.unquoted_line(message)}")
}

fn main() -> u8 { relight(Sizes {}) }

fn relight(sizes: Sizes) -> u8 {
  options = cli.read<Options>("relight") catch e { return cli.report(e) }
  run(options, sizes) catch failure {
    return match failure {
      :refused(message) => report_error(1, message)
      :read_failed(message) => report_error(2, message)
      :write_failed(message) => report_error(3, message)
    }
  }

  0
}
