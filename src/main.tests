// These tests run the real main on a simulated machine.
import random
import server/scenarios {
  CommandResult, check_all_or_nothing, read_file, read_file_bytes, run_command, write_file,
}
import ./plain

const touring_rig = """
  universes 1
  model Spot 3
    dimmer 1
    level pan 2
    level zoom 3
  lamp Spot Spot 1/1
  """

const venue_rig = """
  universes 1
  model Head 5
    level pan 1+2
    dimmer 3+4
    level focus 5 rest 77
  lamp Head Head 1/2 reversed pan
  """

const command = "show --from tour --to venue --swaps swaps -o out"

fn frame(start: [u8]) -> List<u8> { concat([start, List.filled(512 - start.size, u8(0))]) }

const recording = concat([frame([255, 10, 0]), frame([0, 0, 9]), frame([1, 255, 9])])

fn with_tool(scene: fn()) {
  scenarios.run(main, autostart: false, () => {
    write_file("tour", touring_rig)
    write_file("venue", venue_rig)
    write_file("swaps", "Head replaces Spot")
    write_file("show", recording)
    write_file("out", "last night's show")
    scene()
  })
}

fn failure(exit_code: u8, message: Str) -> CommandResult {
  CommandResult { exit_code, stderr: "relight: {message}\n" }
}

test "a show is translated" with scenarios {
  with_tool(() => {
    expect run_command(command) == CommandResult {}
    expect read_file_bytes("out") == concat([
      frame([0, 245, 245, 255, 255, 77]),
      frame([0, 255, 255, 0, 0, 77]),
      frame([0, 0, 0, 1, 1, 77]),
    ])
  })
}

test "any show matches a plain translation" (seed: u32) with scenarios {
  var rng = random.new(seed), show = List<u8>(), expected = List<u8>()
  tour = plain.any_tour(edit rng)
  for _ in 0..rng.below(20) {
    recorded = plain.any_frame(edit rng, tour.touring)
    show.extend(recorded)
    expected.extend(tour.translate(recorded))
  }

  with_tool(() => {
    write_file("tour", tour.touring.text())
    write_file("venue", tour.venue.text())
    write_file("swaps", tour.swaps_text())
    write_file("show", show)
    expect run_command(command) == CommandResult {}
    expect read_file_bytes("out") == expected
  })
}

test "a refused run leaves the output as it was" with scenarios {
  (name, contents, message) = each(
    ("tour", "{touring_rig}\nlamp Two Spot 1/3", "tour:7: Two overlaps Spot at 1/3"),
    ("venue", "{venue_rig}\nlamp Two Head 1/1", "venue:7: Two overlaps Head at 1/2"),
    ("swaps", "Spot replaces Head", "swaps:1: the venue has no lamp named Spot"),
    ("show", "x".repeat(515), "show: the last frame has only 3 of its 512 bytes"),
  )
  with_tool(() => {
    write_file(name, contents)
    expect run_command(command) == failure(1, message)
    expect read_file("out") == "last night's show"
  })
}

test "an input is never overwritten" with scenarios {
  name = each("show", "tour", "venue", "swaps")
  with_tool(() => {
    before = read_file_bytes(name)
    expect run_command(command.replace("-o out", "-o ./{name}"))
      == failure(1, "{name} is an input, so it can't be the output")
    expect read_file_bytes(name) == before
  })
}

test "files that can't be read or written have their own exit codes" with scenarios {
  with_tool(() => {
    expect run_command(command.replace("show", "x")) == failure(2, "x: no such file or folder")
    expect run_command(command.replace("tour", "x")) == failure(2, "x: no such file or folder")
    expect run_command(command.replace("out", "x/y")) == failure(3, "x/y: no such file or folder")
    expect run_command("show").exit_code == 2
    expect read_file("out") == "last night's show"
  })
}

test "whatever fails, the output is the old show or the new one" with scenarios {
  with_tool(() => check_all_or_nothing(command))
}
