// Recordings that change while they're read. test/busy.py changes a real one.
import file_details
import io
import system
import tasks
import server/scenarios {
  CommandResult, main_host, read_file, read_file_bytes, run_command, write_file,
}
import ../main {
  command, failure, has_draft, pause_at_each_operation, sample_show, small_batches, translation,
  with_sizes, with_tool,
}
import ../sizes { Sizes }

const busy = failure(2, "show: it's busy")

// Runs the command, and calls `change` just before each of its file operations in turn. It also
// returns how much of the show had been read by then, or none if the show hadn't been opened.
fn run_with_change(line: Str, change: concurrent fn()) -> (CommandResult, Int?) {
  earlier = files_measured()
  (ran, read) = pause_at_each_operation(
    () => run_command(line),
    () => {
      so_far: Int? = if files_measured() > earlier { bytes_read() } else { none }
      change()
      so_far
    },
  )

  (ran, read else some(bytes_read()))
}

// The show is the only file that the program opens and measures, or reads a piece at a time.
fn files_measured() -> Int {
  Disk.stat_file.calls.count(call => call.result is not none)
    + Disk.size.calls.count(call => call.result is not none)
}

fn bytes_read() -> Int {
  Disk.read_at.calls.sum(call => if call.result is some(:ok(n)) { n } else { 0 })
    + Disk.read_at_yielding.calls.sum(call => if call.result is some(:ok(n)) { n } else { 0 })
}

fn cut_show(kept: Size) {
  main_host().edit_disk(disk => disk.files["show"].truncate(kept))
}

test "a show that's cut short during a run is never saved with stale frames" with scenarios {
  (kept, refusal) = each(
    (1024, "show ends before the cue Close-up, at frame 2"),
    (1025, "show: the last frame has only 1 of its 512 bytes"),
  )
  with_tool(() => {
    (ran, _) = run_with_change(command, () => cut_show(kept))

    // The cut came after the last read, before the show was opened, or between the two.
    if ran.exit_code == 0 {
      expect read_file_bytes("out") == translation
    } else {
      expect ran == failure(1, refusal) or ran == busy
      expect read_file("out") == "last night's show"
    }
  })
}

test "a show that's cut between two reads in order isn't taken to have ended" with scenarios {
  with_sizes(Sizes {}, () => {
    write_file("show", concat(List.filled(200, sample_show)))
    (ran, _) = run_with_change(command, () => cut_show(sample_show.size))

    // If the cut came before the first read, the short show is the one that was asked for.
    if ran.exit_code == 0 {
      expect read_file_bytes("out") == translation
        or read_file_bytes("out") == concat(List.filled(200, translation))
    } else {
      expect ran == busy
      expect read_file("out") == "last night's show"
    }
  })
}

// Writes over the show in place, as `cp` does, a second after it was last written.
fn copy_over_show(contents: [u8]) {
  _ = tasks.sleep(1s)
  write_file("show", contents)
}

test "a show that's copied over, or is still being copied, is busy" with scenarios {
  with_tool(() => {
    other = each(translation, concat([sample_show, sample_show]))
    (ran, read) = run_with_change(command, () => copy_over_show(other))
    if read is some(count) and count < sample_show.size {
      expect ran == busy and read_file("out") == "last night's show"
    }
  })
}

// Gives the show these contents, and moves its time by this much.
fn edit_show(contents: [u8], seconds: Int) {
  main_host().run_function(() => {
    file = io.open_to_write("show")
    time = system.FileTime.from_seconds(file.stat().modified.seconds + seconds)
    file.resize(contents.size)
    file.write_at(0, contents)
    file_details.set_times("show", time, time)
  })
}

// A show may be whole, or end before its last cue or partway through a frame.
const shows: List<List<u8>> = [
  sample_show,
  translation,
  sample_show[..1024],
  sample_show[..1025],
  [],
]

test "any change to a show's size or time while it's read is busy, whatever the output" (
  was: u8,
  is_now: u8,
  shift: u8,
  output: u8,
  is_long: Bool,
) with scenarios {
  (before, after) = (shows[was % shows.size], shows[is_now % shows.size])
  seconds = if before.size == after.size { [-1, 1][shift % 2] } else { [-1, 0, 1][shift % 3] }
  line = command.replace("-o out", "-o {["out", "new", "link", "/dev/null"][output % 4]}")
  with_sizes(if is_long { small_batches } else { Sizes {} }, () => {
    write_file("show", before)
    main_host().run_function(() => file_details.make_symlink("out", "link"))
    (ran, read) = run_with_change(line, () => edit_show(after, seconds))
    if read is some(count) and count < before.size {
      expect ran == busy
      expect read_file("out") == "last night's show" and read_file("new") is none
      expect not has_draft()
    }

    // A change that came before the show was opened does no harm.
    if read is none { expect ran == run_command(line) }
  })
}

test "a show that's only renamed over is translated as it was when it was opened" with scenarios {
  with_tool(() => {
    write_file("other", concat([translation, sample_show]))
    (ran, read) =
      run_with_change(command, () => { main_host().run_function(() => io.rename("other", "show")) })

    expect ran.exit_code == 0
    if read is not none { expect read_file_bytes("out") == translation }
  })
}
