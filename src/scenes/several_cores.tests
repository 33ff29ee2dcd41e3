// The report of a show that several cores share.
import server/scenarios { CommandResult, read_file_bytes, run_command, write_file }
import ../main { command, frame, small_batches, touring_rig, with_sizes }
import ../sizes { Sizes }

test "cores that each see a part of a cue list all of its losses, once" with scenarios {
  with_sizes(Sizes { ..small_batches, batch_bytes: 512, max_writers: 3 }, () => {
    write_file("tour", "{touring_rig}\nlamp B Spot 1/4\nlamp C Spot 1/7")
    write_file("cues", "0 Storm\n4 Calm\n5 Bows")
    (zoom, b, c) = (frame([1, 0, 9]), frame([0, 0, 0, 1]), frame([0, 0, 0, 0, 0, 0, 1]))
    write_file("show", concat([c, zoom, c, b, frame([]), b, b]))
    expect simulate(only: [], () => run_command(command)) == CommandResult {
      stdout: """
        Storm, frames 0-3
          Spot on Head: zoom is lost
          B has no replacement
          C has no replacement
        Bows, frames 5-6
          B has no replacement
        Translated 7 frames. 2 cues lose an effect.

        """,
    }

    (dark, lit) = (frame([0, 255, 255, 0, 0, 77]), frame([0, 255, 255, 1, 1, 77]))
    expect read_file_bytes("out") == concat([dark, lit, dark, dark, dark, dark, dark])
  })
}

test "whatever fails, a run on several cores that succeeds lists every loss" with scenarios {
  with_sizes(small_batches, () => {
    expected = run_command(command)
    var ran = expected
    simulate(except: [:crash, :power_loss], () => { ran = run_command(command) })
    expect ran.exit_code != 0 or ran == expected
  })
}
