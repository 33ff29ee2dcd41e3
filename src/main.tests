// These tests run the real main on a simulated machine. So do those in scenes/, which has a file
// for each topic, and uses the helpers here.
import random
import sim
import server/scenarios { CommandResult, main_host, read_file_bytes, run_command, write_file }
import ./plain
import ./samples { SampleLamp, rig_text }

pub const touring_rig = """
  universes 1
  model Spot 3
    dimmer 1
    level pan 2
    level zoom 3
  lamp Spot Spot 1/1
  """

pub const venue_rig = """
  universes 1
  model Head 5
    level pan 1+2
    dimmer 3+4
    level focus 5 rest 77
  lamp Head Head 1/2 reversed pan
  """

pub const command = "show --cues cues --from tour --to venue --swaps swaps -o out"
pub const mix_command = "{command} --mix"

pub fn frame(start: [u8]) -> List<u8> { concat([start, List.filled(512 - start.size, u8(0))]) }

pub const sample_show = concat([frame([255, 10, 0]), frame([0, 0, 9]), frame([1, 255, 9])])

pub const translation = concat([
  frame([0, 245, 245, 255, 255, 77]),
  frame([0, 255, 255, 0, 0, 77]),
  frame([0, 0, 0, 1, 1, 77]),
])

// With these sizes, even a show of a few frames is shared out among the cores.
pub const small_batches = Sizes {
  long_show_bytes: 1,
  read_bytes: 1024,
  batch_bytes: 1024,
  sync_bytes: 1,
}

// Runs the scene with the real sizes, and again with small batches.
pub fn with_tool(scene: fn()) { with_sizes(each(Sizes {}, small_batches), scene) }

pub fn with_sizes(sizes: Sizes, scene: fn()) {
  scenarios.run(() => relight(sizes), autostart: false, () => {
    write_file("tour", touring_rig)
    write_file("venue", venue_rig)
    write_file("swaps", "Head replaces Spot")
    write_file("show", sample_show)
    write_file("cues", "0 Preset\n1 Blackout\n2 Close-up")
    write_file("out", "last night's show")
    scene()
  })
}

pub fn failure(exit_code: u8, message: Str) -> CommandResult {
  CommandResult { exit_code, stderr: "relight: {message}\n" }
}

// Writes a show for one touring lamp, which the venue's all replace. `starts` has the first bytes
// of each frame.
pub fn write_swap(
  original: SampleLamp,
  replacements: [SampleLamp],
  sheet: Str,
  starts: [List<u8>],
) {
  write_file("tour", rig_text([original]))
  write_file("venue", rig_text(replacements))
  write_file("swaps", replacements.map(lamp => "{lamp.name} replaces {original.name}\n").join(""))
  write_file("cues", sheet)
  write_file("show", starts.flat_map(start => frame(start)))
}

// The command has to succeed, write frames that start with these bytes, and print these lines.
pub fn expect_run(line: Str, starts: [List<u8>], report: [Str]) {
  expect run_command(line) == CommandResult { stdout: "{report.join("\n")}\n" }
  expect read_file_bytes("out") == starts.flat_map(start => frame(start))
}

pub fn has_draft() -> Bool {
  main_host()
    .edit_disk(disk => disk.files.any((name, _) => name.contains(".out") or name.contains(".new")))
}

// No run in these tests gets as far as this.
const max_file_operations = 60

// Tries `work` once for each of its file operations, and calls `meanwhile` while it's paused just
// before that one. The second result is none in the tries where `work` ends first.
pub fn pause_at_each_operation<A, B>(
  work: concurrent fn() -> A,
  meanwhile: concurrent fn() -> B,
) -> (A, B?) {
  operation = each(1..=max_file_operations)
  (done, paused) = sim.pause_at_file_operation(operation, 1m, work, _ => meanwhile())
  if operation == max_file_operations { expect paused is none }  // So no operation was left out.
  (done, paused)
}

test "a show is translated, and the cues that lose an effect are listed" with scenarios {
  with_tool(() => {
    expect run_command(command) == CommandResult {
      stdout: """
        Close-up, frame 2
          Spot on Head: zoom is lost
        Translated 3 frames. 1 cue loses an effect.

        """,
    }

    expect read_file_bytes("out") == translation
  })
}

test "levels are widened, narrowed and reversed, and one that nothing drives rests" with scenarios {
  with_tool(() => {
    spot = SampleLamp("Spot", 4, "dimmer 1\nlevel pan 2+3\nlevel tilt 4")
    controls = "dimmer 1+2\nlevel pan 3\nlevel tilt 4+5\nlevel focus 7+8 rest 258"
    head = SampleLamp("Head", 8, controls, reversed: "pan tilt")
    write_swap(spot, [head], "0 Preset", [[100, 10, 20, 30]])
    expect_run(
      command,
      [[100, 100, 245, 225, 225, 0, 1, 2]],
      ["Translated 1 frame. No cue loses an effect."],
    )
  })
}

test "a lamp in any universe can have two replacements, or none" with scenarios {
  with_tool(() => {
    write_file("tour", "universes 2\nmodel Par 1\ndimmer 1\nlamp Front Par 2/1\nlamp Back Par 1/1")
    pars = ["Left", "Spare", "Right"].map(name => SampleLamp(name, 1, "dimmer 1 rest 7"))
    write_file("venue", rig_text(pars))
    write_file("swaps", "Left replaces Front\nRight replaces Front")
    write_file("cues", "0 Preset\n1 Silhouette")
    write_file("show", concat([frame([0]), frame([90]), frame([60]), frame([0])]))
    expect_run(
      command,
      [[90, 7, 90], [0, 7, 0]],
      [
        "Silhouette, frame 1",
        "  Back has no replacement",
        "Translated 2 frames. 1 cue loses an effect.",
      ],
    )
  })
}

test "any show and its listed cues match the plain version's" (seed: u32) with scenarios {
  var rng = random.new(seed), show = List<u8>(), expected = List<u8>()
  var sheet = "", lossy_cues = List<Text>()
  tour = plain.any_tour(edit rng, is_mixing: each(false, true))
  var recorded = plain.any_frame(edit rng, tour.touring)
  for cue in 0..rng.below(10) {
    sheet.add("{show.size / (512 * tour.touring.universes)} Q{cue}\n")
    for _ in 0..1 + rng.below(3) {
      recorded = plain.next_frame(edit rng, tour.touring, recorded)
      show.extend(recorded)
      expected.extend(tour.translate(recorded))
      if not tour.lost(recorded).is_empty() { lossy_cues.push_unique("Q{cue}") }
    }
  }

  batches = Sizes { ..small_batches, batch_bytes: rng.below(5000), max_writers: 1 + rng.below(3) }
  with_sizes(if rng.below(2) == 0 { Sizes {} } else { batches }, () => {
    write_file("tour", tour.touring.text())
    write_file("venue", tour.venue.text())
    write_file("swaps", tour.swaps_text())
    write_file("show", show)
    write_file("cues", sheet)
    ran = run_command(if tour.is_mixing { mix_command } else { command })
    expect ran.exit_code == 0 and ran.stderr == ""
    expect read_file_bytes("out") == expected
    headings = ran.stdout.lines().filter(line => line.starts_with("Q"))
    expect headings.map(line => "{line.cut(',').0}") == lossy_cues
  })
}

test "losses before the first cue are listed too" with scenarios {
  with_tool(() => {
    write_file("cues", "")
    expect run_command(command).stdout.lines() == [
      "(no cue), frames 0-2",
      "  Spot on Head: zoom is lost",
      "Translated 3 frames. 1 cue loses an effect.",
    ]
  })
}

const demo = embed "../demo/"
const readme: [u8] = embed "../README.md"

test "README.md shows the demo's text files as they are" {
  for (name, contents) in demo {
    if name != "show.dmx" { expect readme.contains(concat(["```\n", contents, "```"])) }
  }
}

test "the demo gives what README.md shows" with scenarios {
  with_tool(() => {
    for (name, contents) in demo { write_file(name, contents) }
    ran = run_command(
      "show.dmx --cues cues.txt --from tour.rig --to venue.rig --swaps swaps.txt -o out"
    )
    expect ran.stdout.lines() == [
      "Storm at sea, frames 3-4",
      "  Spot1 on Head1: color congo becomes blue",
      "  Spot1 on Head1: prism is lost",
      "  Haze has no replacement",
      "Translated 6 frames. 1 cue loses an effect.",
    ]
    expect ran.stdout.lines().all(line => readme.contains("\n    {line}\n"))
    expect read_file_bytes("out") == concat([
      frame([64, 64, 127, 128, 128, 0, 100, 0, 0, 0]),
      frame([128, 128, 191, 100, 100, 32, 100, 0, 128, 128]),
      frame([255, 255, 223, 90, 90, 32, 100, 0, 255, 255]),
      frame([0, 0, 55, 60, 60, 23, 100, 0, 255, 255]),
      frame([0, 0, 35, 60, 60, 23, 100, 0, 255, 255]),
      frame([0, 0, 127, 128, 128, 23, 100, 0, 0, 0]),
    ])
  })
}
