// How --mix carries color between wheels, RGB and CMY.
import server/scenarios { read_file, run_command }
import ../main { command, expect_run, failure, mix_command, with_tool, write_swap }
import ../samples { SampleLamp }
import ./lamps { flags, fresnel, gel_head, gel_spot, led, profile, rgb, warm, wash }

test "a slot's color goes to a mixer, and one with no color is lost" with scenarios {
  with_tool(() => {
    write_swap(gel_spot, [wash], "0 Dusk\n1 Party", [[100, 15], [100, 25]])
    expect_run(
      mix_command,
      [[100, 255, 128, 0], [100, 255, 255, 255]],
      [
        "Party, frame 1",
        "  Spot on Wash: color is lost",
        "Translated 2 frames. 1 cue loses an effect.",
      ],
    )
  })
}

test "without --mix, a slot's color doesn't go to a mixer" with scenarios {
  with_tool(() => {
    write_swap(gel_spot, [wash], "0 Dusk", [[100, 15]])
    expect_run(
      command,
      [[100, 0, 0, 0]],
      [
        "Dusk, frame 0",
        "  Spot on Wash: color is lost",
        "Translated 1 frame. 1 cue loses an effect.",
      ],
    )
  })
}

test "an LED par is scaled by the dimmer of the lamp that it replaces" with scenarios {
  with_tool(() => {
    write_swap(gel_spot, [led], "0 Dusk\n1 Blackout", [[100, 15], [0, 25]])
    expect_run(
      mix_command,
      [[100, 50, 0], [0, 0, 0]],
      ["Translated 2 frames. No cue loses an effect."],
    )
  })
}

test "a CMY color and its slot go to an RGB mixer" with scenarios {
  with_tool(() => {
    write_swap(profile, [wash], "0 Dusk", [[100, 55, 127, 0, 15]])
    expect_run(mix_command, [[100, 200, 64, 0]], ["Translated 1 frame. No cue loses an effect."])
  })
}

test "an LED par drives a dimmer, and the nearest slot if there is one" with scenarios {
  with_tool(() => {
    sheet = "0 Dusk\n1 Night\n2 Blackout"
    write_swap(led, [gel_head, fresnel], sheet, [[100, 50, 0], [40, 0, 120], [0, 0, 0]])
    expect_run(
      mix_command,
      [[100, 34, 100], [120, 24, 120], [0, 14, 0]],
      [
        "Dusk, frame 0",
        "  Led on Fresnel: mix is lost",
        "Night, frame 1",
        "  Led on Head: mix becomes blue",
        "  Led on Fresnel: mix is lost",
        "Translated 3 frames. 2 cues lose an effect.",
      ],
    )
  })
}

test "a white mix leaves the wheel alone, and one that's 65 off is listed" with scenarios {
  with_tool(() => {
    frames: List<List<u8>> = [[100, 0, 0, 0, 12], [100, 64], [100, 65]]
    write_swap(profile, [gel_head], "0 Dusk\n1 Cool\n2 Cooler", frames)
    expect_run(
      mix_command,
      [[100, 32], [100, 4], [100, 4]],
      [
        "Cooler, frame 2",
        "  Profile on Head: mix becomes open",
        "Translated 3 frames. 1 cue loses an effect.",
      ],
    )
  })
}

test "a lamp with no color gets its replacement's resting color, or white" with scenarios {
  with_tool(() => {
    write_swap(fresnel, [led, warm], "0 Preset", [[102]])
    expect_run(
      mix_command,
      [[102, 102, 102, 102, 80, 48]],
      ["Translated 1 frame. No cue loses an effect."],
    )
  })
}

test "an LED par can't be replaced by a lamp that can't go out" with scenarios {
  with_tool(() => {
    write_swap(led, [flags], "0 Dusk", [[100, 50, 0]])
    expect run_command(mix_command) == failure(
      1,
      "swaps:1: Flags has no dimmer or RGB mixer, so it would stay lit when Led is out",
    )
    expect read_file("out") == "last night's show"
  })
}

test "mix lines come once in a cue, last for their pair, in the venue's slot order" with scenarios {
  with_tool(() => {
    (blue, red): (List<u8>, List<u8>) = ([9, 170, 255, 0], [9, 0, 255, 170, 99])
    write_swap(profile, [gel_head, fresnel], "0 Chase", [blue, red, blue, [9, 0, 0, 0, 99]])
    expect_run(
      mix_command,
      [[9, 24, 9], [9, 14, 9], [9, 24, 9], [9, 0, 9]],
      [
        "Chase, frames 0-3",
        "  Profile on Head: color is between slots",
        "  Profile on Head: color is lost",
        "  Profile on Head: mix becomes red",
        "  Profile on Head: mix becomes blue",
        "  Profile on Fresnel: color is lost",
        "  Profile on Fresnel: mix is lost",
        "Translated 4 frames. 1 cue loses an effect.",
      ],
    )
  })
}

test "an LED par with no replacement is listed while it's lit, even at rest" with scenarios {
  with_tool(() => {
    write_swap(warm, [], "0 Preset\n1 Blackout", [[255, 200, 120], [0, 0, 0]])
    expect_run(
      mix_command,
      [[], []],
      [
        "Preset, frame 0",
        "  Warm has no replacement",
        "Translated 2 frames. 1 cue loses an effect.",
      ],
    )
  })
}

test "a mixer can't be replaced by part of one, but only --mix refuses it" with scenarios {
  with_tool(() => {
    whole = SampleLamp("Wash", 4, "{rgb}\ndimmer 4", reversed: "red green blue")
    partial = SampleLamp("Par", 4, whole.controls.replace("blue", "indigo"))
    write_swap(whole, [partial], "0 Day", [[5, 5, 5, 127]])
    expect run_command(mix_command)
      == failure(1, "swaps:1: Par has only part of a mixer, so it can't show the colors of Wash")
    expect read_file("out") == "last night's show"

    expect_run(
      command,
      [[250, 250, 0, 127]],
      ["Day, frame 0", "  Wash on Par: blue is lost", "Translated 1 frame. 1 cue loses an effect."],
    )
  })
}
