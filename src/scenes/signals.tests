// Ctrl-C and a plain kill. test/interrupt.py sends real signals to the built program.
import tasks
import unix
import server/scenarios { read_file_bytes, remove_file, start_command }
import ../main { command, has_draft, pause_at_each_operation, with_tool }

test "whenever a signal comes, it ends the run, and no half of a show is left" with scenarios {
  kind: unix.SignalKind = each(:int, :term)
  was_absent = each(false, true)
  with_tool(() => {
    if was_absent { remove_file("out") }
    process = start_command(command)
    (exit_code, signaled) = pause_at_each_operation(
      () => process.wait_for_exit(1m),
      () => {
        // Nothing happens while the disk is stuck, so the user tries again.
        for _ in 0..each(1, 2) {
          process.signal(kind)
          _ = tasks.sleep(10s)
        }

        read_file_bytes("out")
      },
    )

    at_signal = signaled else return
    expect exit_code == kind.exit_code()
    expect not has_draft()
    expect read_file_bytes("out") == at_signal
  })
}
