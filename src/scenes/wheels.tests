// Which slot a wheel is sent to, and when that's listed.
import server/scenarios
import ../main { command, expect_run, mix_command, with_tool, write_swap }
import ../samples { SampleLamp }
import ./lamps { wheel_lamp }

test "a spin keeps its speed, and the wheel rests for a lost slot or for none" with scenarios {
  with_tool(() => {
    gobos = "dimmer 1\nwheel gobo 2\nslot open 0-9\nslot stars 10-19\nslot spin 100-110"
    fewer = "dimmer 1\nwheel gobo 2 rest 3\nslot open 0-9\nslot spin 200-250"
    write_swap(
      SampleLamp("Spot", 2, gobos),
      [SampleLamp("Head", 2, fewer)],
      "1 Whirl\n2 Night sky",
      [[100, 50], [100, 105], [100, 15]],
    )
    expect_run(
      command,
      [[100, 3], [100, 225], [100, 3]],
      [
        "(no cue), frame 0",
        "  Spot on Head: gobo is between slots",
        "Night sky, frame 2",
        "  Spot on Head: gobo stars is lost",
        "Translated 3 frames. 2 cues lose an effect.",
      ],
    )
  })
}

test "a slot that the venue lacks is listed, even if the touring wheel rests in it" with scenarios {
  with_tool(() => {
    write_swap(
      SampleLamp("Spot", 2, "dimmer 1\nwheel shutter 2\nslot open 0-9"),
      [SampleLamp("Head", 2, "dimmer 1\nwheel shutter 2\nslot closed 0-9\nslot on 10-19")],
      "0 Preset\n1 Blackout\n2 Close-up",
      [[255, 0], [0, 0], [255, 9]],
    )
    expect_run(
      command,
      [[255, 0], [0, 0], [255, 0]],
      [
        "Preset, frame 0",
        "  Spot on Head: shutter open is lost",
        "Close-up, frame 2",
        "  Spot on Head: shutter open is lost",
        "Translated 3 frames. 2 cues lose an effect.",
      ],
    )
  })
}

test "a lost resting slot is listed, even if the replacement is dark too" with scenarios {
  with_tool(() => {
    scroller = SampleLamp("Scroll", 1, "wheel color 1\nslot red 0-9 #ff0000")
    blue = wheel_lamp("Head1", "slot blue 0-9 #0000ff")
    red = wheel_lamp("Head2", "slot red 10-19 #ff0000")
    write_swap(scroller, [blue, red], "0 Preset", [[0]])
    expect_run(
      each(command, mix_command),
      [[0, 4, 0, 10]],
      [
        "Preset, frame 0",
        "  Scroll on Head1: nothing raises the dimmer",
        "Translated 1 frame. 1 cue loses an effect.",
      ],
    )
  })
}

test "a numbered slot goes to its color, and not to its number" with scenarios {
  with_tool(() => {
    spot = wheel_lamp("Spot", "slot 1 0-9 #ff0000\nslot 2 10-19 #00ff00")
    head = wheel_lamp("Head", "slot 1 0-9 #00ff00\nslot 2 10-19 #ff0000")
    write_swap(spot, [head], "0 Murder", [[100, 5]])
    expect_run(command, [[100, 15]], ["Translated 1 frame. No cue loses an effect."])

    // At the next venue, it's slot 2 that's missed.
    write_swap(head, [wheel_lamp("Plain", "slot open 0-255")], "0 Murder", [[100, 15]])
    expect_run(
      command,
      [[100, 0]],
      [
        "Murder, frame 0",
        "  Head on Plain: color 2 is lost",
        "Translated 1 frame. 1 cue loses an effect.",
      ],
    )
  })
}

test "a numbered slot whose color is missing gets the nearest, and is listed" with scenarios {
  with_tool(() => {
    spot = wheel_lamp("Spot", "slot 1 0-9 #ff0000")
    head = wheel_lamp("Head", "slot 1 0-9 #00ff00\nslot 2 10-19 #ff8000")
    write_swap(spot, [head], "0 Dusk\n1 Blackout", [[100, 5], [0, 5]])
    expect_run(
      command,
      [[100, 14], [0, 14]],
      [
        "Dusk, frame 0",
        "  Spot on Head: color 1 becomes 2",
        "Translated 2 frames. 1 cue loses an effect.",
      ],
    )
  })
}

test "a name counts for colors that are 64 apart, and not for 65" with scenarios {
  with_tool(() => {
    spot = wheel_lamp("Spot", "slot red 0-9 #ff0000\nslot blue 10-19 #0000ff")
    head = wheel_lamp("Head", "slot blue 0-9 #0041ff\nslot red 10-19 #bf4040")
    write_swap(spot, [head], "0 Dusk\n1 Night", [[100, 5], [100, 15]])
    expect_run(
      command,
      [[100, 15], [100, 4]],
      [
        "Night, frame 1",
        "  Spot on Head: color blue becomes a different blue",
        "Translated 2 frames. 1 cue loses an effect.",
      ],
    )
  })
}

test "the name alone decides if either slot has no color" with scenarios {
  with_tool(() => {
    spot = wheel_lamp("Spot", "slot red 0-9 #ff0000\nslot blue 10-19")
    head = wheel_lamp("Head", "slot blue 0-9 #00ff00\nslot red 10-19\nslot pink 20-29 #ff4080")
    write_swap(spot, [head], "0 Dusk\n1 Night", [[100, 5], [100, 15]])
    expect_run(command, [[100, 15], [100, 5]], ["Translated 2 frames. No cue loses an effect."])
  })
}
