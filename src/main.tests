// These tests run the real main on a simulated machine. So do those in scenes/, which has a file
// for each topic, and uses the helpers here.
import file_details
import random
import server/scenarios {
  CommandResult, check_all_or_nothing, main_host, read_file, read_file_bytes, remove_file,
  run_command, start_command, write_file,
}
import sim
import tasks
import unix
import ./plain
import ./samples { SampleLamp, rig_text }

pub const touring_rig = """
  universes 1
  model Spot 3
    dimmer 1
    level pan 2
    level zoom 3
  lamp Spot Spot 1/1
  """

pub const venue_rig = """
  universes 1
  model Head 5
    level pan 1+2
    dimmer 3+4
    level focus 5 rest 77
  lamp Head Head 1/2 reversed pan
  """

pub const command = "show --cues cues --from tour --to venue --swaps swaps -o out"
pub const mix_command = "{command} --mix"

pub fn frame(start: [u8]) -> List<u8> { concat([start, List.filled(512 - start.size, u8(0))]) }

pub const recording = concat([frame([255, 10, 0]), frame([0, 0, 9]), frame([1, 255, 9])])

const translation = concat([
  frame([0, 245, 245, 255, 255, 77]),
  frame([0, 255, 255, 0, 0, 77]),
  frame([0, 0, 0, 1, 1, 77]),
])

// With these sizes, even a show of a few frames is shared out among the cores.
const small_batches = Sizes {
  long_show_bytes: 1,
  read_bytes: 1024,
  batch_bytes: 1024,
  sync_bytes: 1,
}

// Runs the scene with the real sizes, and again with small batches.
pub fn with_tool(scene: fn()) { with_sizes(each(Sizes {}, small_batches), scene) }

pub fn with_sizes(sizes: Sizes, scene: fn()) {
  scenarios.run(() => relight(sizes), autostart: false, () => {
    write_file("tour", touring_rig)
    write_file("venue", venue_rig)
    write_file("swaps", "Head replaces Spot")
    write_file("show", recording)
    write_file("cues", "0 Preset\n1 Blackout\n2 Close-up")
    write_file("out", "last night's show")
    scene()
  })
}

pub fn failure(exit_code: u8, message: Str) -> CommandResult {
  CommandResult { exit_code, stderr: "relight: {message}\n" }
}

// Writes a show for one touring lamp, which the venue's all replace. `starts` has the first bytes
// of each frame.
pub fn write_swap(
  original: SampleLamp,
  replacements: [SampleLamp],
  sheet: Str,
  starts: [List<u8>],
) {
  write_file("tour", rig_text([original]))
  write_file("venue", rig_text(replacements))
  write_file("swaps", replacements.map(lamp => "{lamp.name} replaces {original.name}\n").join(""))
  write_file("cues", sheet)
  write_file("show", starts.flat_map(start => frame(start)))
}

// The command has to succeed, write frames that start with these bytes, and print these lines.
pub fn expect_run(line: Str, starts: [List<u8>], report: [Str]) {
  expect run_command(line) == CommandResult { stdout: "{report.join("\n")}\n" }
  expect read_file_bytes("out") == starts.flat_map(start => frame(start))
}

test "a show is translated, and the cues that lose an effect are listed" with scenarios {
  with_tool(() => {
    expect run_command(command) == CommandResult {
      stdout: """
        Close-up, frame 2
          Spot on Head: zoom is lost
        Translated 3 frames. 1 cue loses an effect.

        """,
    }

    expect read_file_bytes("out") == translation
  })
}

test "any show and its listed cues match the plain version's" (seed: u32) with scenarios {
  var rng = random.new(seed), show = List<u8>(), expected = List<u8>()
  var sheet = "", lossy_cues = List<Text>()
  tour = plain.any_tour(edit rng, is_mixing: each(false, true))
  var recorded = plain.any_frame(edit rng, tour.touring)
  for cue in 0..rng.below(10) {
    sheet.add("{show.size / (512 * tour.touring.universes)} Q{cue}\n")
    for _ in 0..1 + rng.below(3) {
      recorded = plain.next_frame(edit rng, tour.touring, recorded)
      show.extend(recorded)
      expected.extend(tour.translate(recorded))
      if not tour.lost(recorded).is_empty() { lossy_cues.push_unique("Q{cue}") }
    }
  }

  batches = Sizes { ..small_batches, batch_bytes: rng.below(5000), max_writers: 1 + rng.below(3) }
  with_sizes(if rng.below(2) == 0 { Sizes {} } else { batches }, () => {
    write_file("tour", tour.touring.text())
    write_file("venue", tour.venue.text())
    write_file("swaps", tour.swaps_text())
    write_file("show", show)
    write_file("cues", sheet)
    ran = run_command(if tour.is_mixing { mix_command } else { command })
    expect ran.exit_code == 0 and ran.stderr == ""
    expect read_file_bytes("out") == expected
    headings = ran.stdout.lines().filter(line => line.starts_with("Q"))
    expect headings.map(line => "{line.cut(',').0}") == lossy_cues
  })
}

test "losses before the first cue are listed too" with scenarios {
  with_tool(() => {
    write_file("cues", "")
    expect run_command(command).stdout.lines() == [
      "(no cue), frames 0-2",
      "  Spot on Head: zoom is lost",
      "Translated 3 frames. 1 cue loses an effect.",
    ]
  })
}

test "an output that's read-only isn't replaced" with scenarios {
  with_tool(() => {
    main_host().run_function(() => file_details.chmod("out", 0x124))  // r--r--r--
    expect run_command(command) == failure(3, "out: access is denied")
    expect read_file("out") == "last night's show"
  })
}

test "files that can't be read or written have their own exit codes" with scenarios {
  with_tool(() => {
    expect run_command(command.replace("show", "x")) == failure(2, "x: no such file or folder")
    expect run_command(command.replace("tour", "x")) == failure(2, "x: no such file or folder")
    expect run_command(command.replace("out", "x/y")) == failure(3, "x/y: no such file or folder")
    expect run_command(command.replace("out", "new/")).exit_code == 3
    expect run_command(command.replace("out", "new/.")).exit_code == 3
    expect run_command("show").exit_code == 2
    expect read_file("out") == "last night's show"
  })
}

test "a show in a folder that can't be entered isn't blamed on the output" with scenarios {
  with_tool(() => {
    write_file("locked/show", recording)
    main_host().edit_disk(disk => { disk.denied = ["locked/show"] })
    expect run_command(command.replace("show", "locked/show"))
      == failure(2, "locked/show: access is denied")
  })
}

test "whichever file operation fails, an input exits with 2 and the output with 3" with scenarios {
  with_tool(() => {
    operation = each(0..80)
    main_host().edit_disk(disk => { disk.failing_calls = [operation] })
    ran = run_command(command)
    if operation == 79 { expect ran.exit_code == 0 }  // So no operation was left out.
    expect ran.exit_code == match ran.stderr.trim_prefix("relight: ").cut(':').0 {
      "" => 0
      "show" | "cues" | "tour" | "venue" | "swaps" => 2
      else => 3
    }
  })
}

test "whatever fails, the output is the old show or the new one" with scenarios {
  with_tool(() => check_all_or_nothing(command))
}

fn has_draft() -> Bool {
  main_host()
    .edit_disk(disk => disk.files.any((name, _) => name.contains(".out") or name.contains(".new")))
}

// No run in these tests gets as far as this.
const max_file_operations = 60

// Tries `work` once for each of its file operations, and calls `meanwhile` while it's paused just
// before that one. The second result is none in the tries where `work` ends first.
fn pause_at_each_operation<A, B>(
  work: concurrent fn() -> A,
  meanwhile: concurrent fn() -> B,
) -> (A, B?) {
  operation = each(1..=max_file_operations)
  (done, paused) = sim.pause_at_file_operation(operation, 1m, work, _ => meanwhile())
  if operation == max_file_operations { expect paused is none }  // So no operation was left out.
  (done, paused)
}

test "whenever a signal comes, it ends the run, and no half of a show is left" with scenarios {
  kind: unix.SignalKind = each(:int, :term)
  was_absent = each(false, true)
  with_tool(() => {
    if was_absent { remove_file("out") }
    process = start_command(command)
    (exit_code, signaled) = pause_at_each_operation(
      () => process.wait_for_exit(1m),
      () => {
        // Nothing happens while the disk is stuck, so the user tries again.
        for _ in 0..each(1, 2) {
          process.signal(kind)
          _ = tasks.sleep(10s)
        }

        read_file_bytes("out")
      },
    )

    at_signal = signaled else return
    expect exit_code == kind.exit_code()
    expect not has_draft()
    expect read_file_bytes("out") == at_signal
  })
}

test "cores that each see a part of a cue list all of its losses, once" with scenarios {
  with_sizes(Sizes { ..small_batches, batch_bytes: 512, max_writers: 3 }, () => {
    write_file("tour", "{touring_rig}\nlamp B Spot 1/4\nlamp C Spot 1/7")
    write_file("cues", "0 Storm\n4 Calm\n5 Bows")
    (zoom, b, c) = (frame([1, 0, 9]), frame([0, 0, 0, 1]), frame([0, 0, 0, 0, 0, 0, 1]))
    write_file("show", concat([c, zoom, c, b, frame([]), b, b]))
    expect simulate(only: [], () => run_command(command)) == CommandResult {
      stdout: """
        Storm, frames 0-3
          Spot on Head: zoom is lost
          B has no replacement
          C has no replacement
        Bows, frames 5-6
          B has no replacement
        Translated 7 frames. 2 cues lose an effect.

        """,
    }

    (dark, lit) = (frame([0, 255, 255, 0, 0, 77]), frame([0, 255, 255, 1, 1, 77]))
    expect read_file_bytes("out") == concat([dark, lit, dark, dark, dark, dark, dark])
  })
}

test "whatever fails, a run on several cores that succeeds lists every loss" with scenarios {
  with_sizes(small_batches, () => {
    expected = run_command(command)
    var ran = expected
    simulate(except: [:crash, :power_loss], () => { ran = run_command(command) })
    expect ran.exit_code != 0 or ran == expected
  })
}

const busy = failure(2, "show: it's busy")

// Runs the command, and calls `change` just before each of its file operations in turn. It also
// returns how much of the show had been read by then, or none if the show hadn't been opened.
fn run_with_change(line: Str, change: concurrent fn()) -> (CommandResult, Int?) {
  earlier = files_measured()
  (ran, read) = pause_at_each_operation(
    () => run_command(line),
    () => {
      so_far: Int? = if files_measured() > earlier { bytes_read() } else { none }
      change()
      so_far
    },
  )

  (ran, read else some(bytes_read()))
}

// The show is the only file that the program opens and measures, or reads a piece at a time.
fn files_measured() -> Int {
  Disk.stat_file.calls.count(call => call.result is not none)
    + Disk.size.calls.count(call => call.result is not none)
}

fn bytes_read() -> Int {
  Disk.read_at.calls.sum(call => if call.result is some(:ok(n)) { n } else { 0 })
    + Disk.read_at_yielding.calls.sum(call => if call.result is some(:ok(n)) { n } else { 0 })
}

fn cut_show(kept: Size) {
  main_host().edit_disk(disk => disk.files["show"].truncate(kept))
}

test "a show that's cut short during a run is never saved with stale frames" with scenarios {
  (kept, refusal) = each(
    (1024, "show ends before the cue Close-up, at frame 2"),
    (1025, "show: the last frame has only 1 of its 512 bytes"),
  )
  with_tool(() => {
    (ran, _) = run_with_change(command, () => cut_show(kept))

    // The cut came after the last read, before the show was opened, or between the two.
    if ran.exit_code == 0 {
      expect read_file_bytes("out") == translation
    } else {
      expect ran == failure(1, refusal) or ran == busy
      expect read_file("out") == "last night's show"
    }
  })
}

test "a show that's cut between two reads in order isn't taken to have ended" with scenarios {
  with_sizes(Sizes {}, () => {
    write_file("show", concat(List.filled(200, recording)))
    (ran, _) = run_with_change(command, () => cut_show(recording.size))

    // If the cut came before the first read, the short show is the one that was asked for.
    if ran.exit_code == 0 {
      expect read_file_bytes("out") == translation
        or read_file_bytes("out") == concat(List.filled(200, translation))
    } else {
      expect ran == busy
      expect read_file("out") == "last night's show"
    }
  })
}

// Writes over the show in place, as `cp` does, a second after it was last written.
fn copy_over_show(contents: [u8]) {
  _ = tasks.sleep(1s)
  write_file("show", contents)
}

test "a show that's copied over, or is still being copied, is busy" with scenarios {
  with_tool(() => {
    other = each(translation, concat([recording, recording]))
    (ran, read) = run_with_change(command, () => copy_over_show(other))
    if read is some(count) and count < recording.size {
      expect ran == busy and read_file("out") == "last night's show"
    }
  })
}

// Gives the show these contents, and moves its time by this much.
fn edit_show(contents: [u8], seconds: Int) {
  main_host().run_function(() => {
    file = io.open_to_write("show")
    time = system.FileTime.from_seconds(file.stat().modified.seconds + seconds)
    file.resize(contents.size)
    file.write_at(0, contents)
    file_details.set_times("show", time, time)
  })
}

// A show may be whole, or end before its last cue or partway through a frame.
const shows: List<List<u8>> = [recording, translation, recording[..1024], recording[..1025], []]

test "any change to a show's size or time while it's read is busy, whatever the output" (
  was: u8,
  is_now: u8,
  shift: u8,
  output: u8,
  is_long: Bool,
) with scenarios {
  (before, after) = (shows[was % shows.size], shows[is_now % shows.size])
  seconds = if before.size == after.size { [-1, 1][shift % 2] } else { [-1, 0, 1][shift % 3] }
  line = command.replace("-o out", "-o {["out", "new", "link", "/dev/null"][output % 4]}")
  with_sizes(if is_long { small_batches } else { Sizes {} }, () => {
    write_file("show", before)
    main_host().run_function(() => file_details.make_symlink("out", "link"))
    (ran, read) = run_with_change(line, () => edit_show(after, seconds))
    if read is some(count) and count < before.size {
      expect ran == busy
      expect read_file("out") == "last night's show" and read_file("new") is none
      expect not has_draft()
    }

    // A change that came before the show was opened does no harm.
    if read is none { expect ran == run_command(line) }
  })
}

test "a show that's only renamed over is translated as it was when it was opened" with scenarios {
  with_tool(() => {
    write_file("other", concat([translation, recording]))
    (ran, read) =
      run_with_change(command, () => { main_host().run_function(() => io.rename("other", "show")) })

    expect ran.exit_code == 0
    if read is not none { expect read_file_bytes("out") == translation }
  })
}

test "a sync that fails just once stops a run on several cores" with scenarios {
  with_sizes(small_batches, () => {
    main_host().edit_disk(disk => { disk.failing_syncs = 1 })

    // In some orders it's a sync that goes on beside the writes, and in others it's the last one.
    ran = simulate(only: [], () => run_command(command))
    expect ran == failure(3, "out: the system reported an error")
    expect read_file("out") == "last night's show"

    // Here a second sync of the file would fail too, but a real disk might not say so again.
    expect Disk.sync_yielding.calls.size == 1
  })
}

test "a draft that can't be put in place is reported, and removed" with scenarios {
  with_sizes(small_batches, () => {
    Disk.publish.answer_next(each(:failed(:denied), :canceled, :timed_out))
    expect run_command(command).exit_code == 3
    expect read_file("out") == "last night's show"
    expect not has_draft()
  })
}

test "a disk that fills up is reported, and no draft is left on it" with scenarios {
  with_tool(() => {
    main_host().edit_disk(disk => { disk.free_bytes = 1100 })
    expect run_command(command) == failure(3, "out: the disk is full")
    expect read_file("out") == "last night's show"
    expect not has_draft()
  })
}

test "/dev/null takes a show, and nothing else in /dev does" with scenarios {
  with_tool(() => {
    main_host().edit_disk(disk => { disk.files["/dev/tape"] = [] })
    expect run_command(command.replace("-o out", "-o /dev/null")) == run_command(command)
    expect run_command(command.replace("-o out", "-o {each("/dev/tape", "/dev/new")}")).exit_code
      == 3
  })
}

const demo = embed "../demo/"

test "the demo gives what README.md shows" with scenarios {
  with_tool(() => {
    for (name, contents) in demo { write_file(name, contents) }
    ran = run_command(
      "show.dmx --cues cues.txt --from tour.rig --to venue.rig --swaps swaps.txt -o out"
    )
    expect ran.stdout.lines() == [
      "Storm at sea, frames 3-4",
      "  Spot1 on Head1: color congo becomes blue",
      "  Spot1 on Head1: prism is lost",
      "  Haze has no replacement",
      "Translated 6 frames. 1 cue loses an effect.",
    ]
    expect read_file_bytes("out") == concat([
      frame([64, 64, 127, 128, 128, 0, 100, 0, 0, 0]),
      frame([128, 128, 191, 100, 100, 32, 100, 0, 128, 128]),
      frame([255, 255, 223, 90, 90, 32, 100, 0, 255, 255]),
      frame([0, 0, 55, 60, 60, 23, 100, 0, 255, 255]),
      frame([0, 0, 35, 60, 60, 23, 100, 0, 255, 255]),
      frame([0, 0, 127, 128, 128, 23, 100, 0, 0, 0]),
    ])
  })
}
