// Inputs that are refused, and what that leaves.
import server/scenarios { read_file, read_file_bytes, run_command, write_file }
import ../main {
  command, failure, frame, has_draft, sample_show, touring_rig, venue_rig, with_tool, write_swap,
}
import ../samples { SampleLamp }

test "a refused run leaves the output as it was" with scenarios {
  (name, contents, message) = each(
    ("tour", "{touring_rig}\nlamp Two Spot 1/3", "tour:7: Two overlaps Spot at 1/3"),
    ("venue", "{venue_rig}\nlamp Two Head 1/1", "venue:7: Two overlaps Head at 1/2"),
    ("swaps", "Spot replaces Head", "swaps:1: the venue has no lamp named Spot"),
    ("cues", "Preset", "cues:1: expected 'FRAME NAME'"),
    ("cues", "3 Bows", "show ends before the cue Bows, at frame 3"),
    ("show", "x".repeat(515), "show: the last frame has only 3 of its 512 bytes"),
  )
  with_tool(() => {
    write_file(name, contents)
    expect run_command(command) == failure(1, message)
    expect read_file("out") == "last night's show"
  })
}

test "a show that has every cue is still refused if it ends partway through a frame"
    with scenarios {
  with_tool(() => {
    write_file("show", concat([sample_show, "xyz"]))
    expect run_command(command) == failure(1, "show: the last frame has only 3 of its 512 bytes")
    expect read_file("out") == "last night's show"
  })
}

test "an input is never overwritten" with scenarios {
  name = each("show", "cues", "tour", "venue", "swaps")
  with_tool(() => {
    before = read_file_bytes(name)
    expect run_command(command.replace("-o out", "-o ./{name}"))
      == failure(1, "{name} is an input, so it can't be the output")
    expect read_file_bytes(name) == before
  })
}

test "a run that can't go ahead writes nothing, and leaves the recording as it was" with scenarios {
  with_tool(() => {
    write_swap(SampleLamp("A", 1, "dimmer 1"), [SampleLamp("B", 1, "dimmer 1")], "0 Preset", [
      [100],
    ])
    write_file("crowded", "universes 1\nmodel Head 3\ndimmer 1\nlamp B Head 1/1\nlamp C Head 1/3")
    write_file("ragged", concat([frame([100]), "..."]))
    write_file("more", "0 Preset\n1 Bows")

    // Each case changes one word of the command line.
    (usual, changed, expected) = each(
      ("venue", "crowded", failure(1, "crowded:5: C overlaps B at 1/3")),
      ("show", "ragged", failure(1, "ragged: the last frame has only 3 of its 512 bytes")),
      (" cues", " more", failure(1, "show ends before the cue Bows, at frame 1")),
      ("new", "show", failure(1, "show is an input, so it can't be the output")),
      ("show", "matinee", failure(2, "matinee: no such file or folder")),
    )
    expect run_command(command.replace("-o out", "-o new").replace(usual, changed)) == expected
    expect read_file("new") is none and not has_draft()
    expect read_file_bytes("show") == frame([100])
    expect read_file_bytes("ragged") == concat([frame([100]), "..."])
  })
}
