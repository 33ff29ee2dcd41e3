// Inputs that are refused, and what that leaves.
import server/scenarios { read_file, read_file_bytes, run_command, write_file }
import ../main { command, failure, recording, touring_rig, venue_rig, with_tool }

test "a refused run leaves the output as it was" with scenarios {
  (name, contents, message) = each(
    ("tour", "{touring_rig}\nlamp Two Spot 1/3", "tour:7: Two overlaps Spot at 1/3"),
    ("venue", "{venue_rig}\nlamp Two Head 1/1", "venue:7: Two overlaps Head at 1/2"),
    ("swaps", "Spot replaces Head", "swaps:1: the venue has no lamp named Spot"),
    ("cues", "Preset", "cues:1: expected 'FRAME NAME'"),
    ("cues", "3 Bows", "show ends before the cue Bows, at frame 3"),
    ("show", "x".repeat(515), "show: the last frame has only 3 of its 512 bytes"),
  )
  with_tool(() => {
    write_file(name, contents)
    expect run_command(command) == failure(1, message)
    expect read_file("out") == "last night's show"
  })
}

test "a show that has every cue is still refused if it ends partway through a frame"
    with scenarios {
  with_tool(() => {
    write_file("show", concat([recording, "xyz"]))
    expect run_command(command) == failure(1, "show: the last frame has only 3 of its 512 bytes")
    expect read_file("out") == "last night's show"
  })
}

test "an input is never overwritten" with scenarios {
  name = each("show", "cues", "tour", "venue", "swaps")
  with_tool(() => {
    before = read_file_bytes(name)
    expect run_command(command.replace("-o out", "-o ./{name}"))
      == failure(1, "{name} is an input, so it can't be the output")
    expect read_file_bytes(name) == before
  })
}
