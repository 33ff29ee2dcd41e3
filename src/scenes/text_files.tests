// The names and the line ends that rigs, swaps and cue sheets can have.
import server/scenarios { read_file, read_file_bytes, run_command, write_file }
import ../main { command, failure, frame, touring_rig, with_sizes, with_tool }
import ../sizes { Sizes }

const pars = "universes 1\nmodel Par 1\ndimmer 1"

test "a venue lamp named #2 is refused, whether or not the swaps mention it" with scenarios {
  with_tool(() => {
    write_file("tour", "{pars}\nlamp Front Par 1/1")
    write_file("venue", "{pars}\nlamp Left Par 1/1\nlamp #2 Par 1/2")
    write_file("swaps", "Left replaces Front\n{each("#2 replaces Front", "")}")
    expect run_command(command) == failure(
      1,
      "venue:5: a venue lamp can't be named #2, since its swap line would be a comment",
    )
    expect read_file("out") == "last night's show"
  })
}

test "a touring lamp's name can start with #, and any lamp's can have one later" with scenarios {
  with_tool(() => {
    write_file("tour", "{pars}\nlamp #1 Par 1/1\nlamp #2 Par 1/2\nlamp Par#3 Par 1/3")
    write_file("venue", "{pars}\nlamp Par#1 Par 1/1")
    write_file("swaps", "# Only one lamp tonight.\nPar#1 replaces #1")
    write_file("show", frame([100, 100]))
    write_file("cues", "0 Preset")
    expect run_command(command).stdout.lines() == [
      "Preset, frame 0",
      "  #2 has no replacement",
      "Translated 1 frame. 1 cue loses an effect.",
    ]
    expect read_file_bytes("out") == frame([100])
  })
}

// These are what a reader of lines or of swaps might take for something other than a name.
const name_parts: List<Text> = ["A", "#", "replaces", "/", "\"", "\u{feff}", "\u{a0}", "\u{b}"]

test "any lamp in a venue rig that's accepted can be named in a swap" with scenarios {
  name = each(name_parts) + each(name_parts + [""])
  with_sizes(Sizes {}, () => {
    write_file("tour", "{pars}\nlamp {name} Par 1/1")
    write_file("venue", "{pars}\nlamp Left Par 1/1\nlamp {name} Par 1/2")
    write_file("swaps", "Left replaces {name}\n{name} replaces {name}")
    write_file("show", frame([255]))
    write_file("cues", "")
    ran = run_command(command)
    if ran.exit_code == 0 {
      expect read_file_bytes("out") == frame([255, 255])
    } else {
      expect ran.exit_code == 1 and ran.stderr.starts_with("relight: venue:5: ")
      expect name.starts_with("#")  // No other name may be refused.
    }
  })
}

test "a rig's names can't send control characters to the terminal" with scenarios {
  with_tool(() => {
    write_file("tour", touring_rig.replace("zoom", "\u{1b}z").replace("lamp Spot", "lamp \u{7}S"))
    write_file("swaps", "Head replaces \u{7}S")
    expect run_command(command).stdout.lines()[1] == "  \u{fffd}S on Head: \u{fffd}z is lost"
  })
}

test "lines may end in a bare CR" with scenarios {
  with_tool(() => {
    write_file("tour", "universes 1\rmodel Spot 2\rdimmer 1\rlevel prism 2\rlamp A Spot 1/1\r")
    write_file(
      "venue",
      "universes 1\rmodel Plain 1\rdimmer 1\r# Front of house\rlamp B Plain 1/1\r",
    )
    write_file("swaps", "# swaps\rB replaces A\r")
    write_file("cues", "# Act one\r0 Preset\r1 Storm at sea\r2 Blackout\r")
    write_file("show", concat([frame([100, 0]), frame([50, 20]), frame([0, 0])]))
    expect run_command(command).stdout.lines() == [
      "Storm at sea, frame 1",
      "  A on B: prism is lost",
      "Translated 3 frames. 1 cue loses an effect.",
    ]
    expect read_file_bytes("out") == concat([frame([100]), frame([50]), frame([0])])
  })
}

test "a message counts a CR, an LF and a CR LF as one line each" with scenarios {
  with_tool(() => {
    write_file("cues", "# Act one\r\n0 Preset\r\rsoon Storm\n")
    expect run_command(command)
      == failure(1, "cues:4: the frame has to be a number from 0 to {Int.max_value()}, not 'soon'")
  })
}
