// What --mix does with the white and amber of a replacement that has no dimmer.
import server/scenarios { read_file, run_command }
import ../main { command, expect_run, failure, mix_command, with_tool, write_swap }
import ../samples { SampleLamp }
import ./lamps { fresnel, gel_spot, led, rgb, wash }

const rgbw = "{rgb}\nlevel white 4"
const rgbw_par = SampleLamp("Par", 4, rgbw)
const rgbwa_wash = SampleLamp("Wash", 6, "{wash.controls}\nlevel white 5\nlevel amber 6")

test "a par's white isn't made from the color" with scenarios {
  with_tool(() => {
    write_swap(gel_spot, [rgbw_par], "0 Dusk\n1 Dawn", [[100, 15], [60, 0]])
    expect_run(
      mix_command,
      [[100, 50, 0, 0], [60, 60, 60, 0]],
      ["Translated 2 frames. No cue loses an effect."],
    )
  })
}

test "a par with white and amber replaces a plain dimmer" with scenarios {
  with_tool(() => {
    par = "level amber 1\nlevel white 2\nlevel red 3+4\nlevel green 5\nlevel blue 6"
    write_swap(fresnel, [SampleLamp("Par", 6, par)], "0 Preset", [[80]])
    expect_run(
      mix_command,
      [[0, 0, 80, 80, 80, 80]],
      ["Translated 1 frame. No cue loses an effect."],
    )
  })
}

test "an amber that the par lacks is lost" with scenarios {
  with_tool(() => {
    write_swap(rgbwa_wash, [rgbw_par], "0 Dusk\n1 Fire", [[100, 127, 64], [100, 127, 64, 0, 0, 60]])
    expect_run(
      mix_command,
      [[49, 25, 0, 0], [49, 25, 0, 0]],
      [
        "Fire, frame 1",
        "  Wash on Par: amber is lost",
        "Translated 2 frames. 1 cue loses an effect.",
      ],
    )
  })
}

test "a par with white is refused if it has uv too, or without --mix" with scenarios {
  (par, line) = each((SampleLamp("Par", 5, "{rgbw}\nlevel uv 5"), mix_command), (rgbw_par, command))
  with_tool(() => {
    write_swap(gel_spot, [par], "0 Dusk", [[100, 15]])
    expect run_command(line)
      == failure(1, "swaps:1: Par has no dimmer, so it would stay lit when Spot is out")
    expect read_file("out") == "last night's show"
  })
}

test "a touring lamp with white still isn't an LED par" with scenarios {
  with_tool(() => {
    bar = SampleLamp("Bar", 4, "level white 1\nlevel red 2\nlevel green 3\nlevel blue 4")
    write_swap(bar, [rgbw_par, fresnel], "0 Dusk", [[10, 20, 30, 40]])
    expect_run(
      mix_command,
      [[20, 30, 40, 10, 0]],
      [
        "Dusk, frame 0",
        "  Bar on Fresnel: nothing raises the dimmer",
        "Translated 1 frame. 1 cue loses an effect.",
      ],
    )
  })
}

test "a par's white and amber fade and black out with the touring dimmer" with scenarios {
  with_tool(() => {
    fade: List<List<u8>> = [[255, 9, 0, 0, 200, 60], [128, 9, 0, 0, 200, 60], [0, 9, 0, 0, 200, 60]]
    write_swap(rgbwa_wash, [SampleLamp("Par", 5, "{rgbw}\nlevel amber 5")], "0 Fade", fade)
    expect_run(
      mix_command,
      [[9, 0, 0, 200, 60], [4, 0, 0, 100, 30], [0, 0, 0, 0, 0]],
      ["Translated 3 frames. No cue loses an effect."],
    )
  })
}

test "a black LED par puts out a white that rests lit, and a reversed amber" with scenarios {
  with_tool(() => {
    par = SampleLamp("Par", 5, "{rgbw} rest 90\nlevel amber 5", reversed: "amber")
    write_swap(led, [par], "0 Blackout\n1 Glow", [[0, 0, 0], [10, 0, 0]])
    expect_run(
      mix_command,
      [[0, 0, 0, 0, 255], [10, 0, 0, 90, 0]],
      ["Translated 2 frames. No cue loses an effect."],
    )
  })
}

test "a black LED par puts out white beside other levels, but not behind a dimmer" with scenarios {
  with_tool(() => {
    zoom = SampleLamp("Zoom", 5, "{rgbw} rest 90\nlevel zoom 5 rest 30")
    dimmed = SampleLamp("Dimmed", 5, "{rgbw} rest 90\ndimmer 5")
    write_swap(led, [zoom, dimmed], "0 Blackout\n1 Glow", [[0, 0, 0], [100, 0, 0]])
    expect_run(
      mix_command,
      [[0, 0, 0, 0, 30, 0, 0, 0, 90, 0], [100, 0, 0, 90, 30, 255, 0, 0, 90, 100]],
      ["Translated 2 frames. No cue loses an effect."],
    )
  })
}
