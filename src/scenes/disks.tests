// Files that can't be read or written, and disks that fail.
import file_details
import server/scenarios { check_all_or_nothing, main_host, read_file, run_command, write_file }
import ../main { command, failure, has_draft, sample_show, small_batches, with_sizes, with_tool }

test "an output that's read-only isn't replaced" with scenarios {
  with_tool(() => {
    main_host().run_function(() => file_details.chmod("out", 0x124))  // r--r--r--
    expect run_command(command) == failure(3, "out: access is denied")
    expect read_file("out") == "last night's show"
  })
}

test "files that can't be read or written have their own exit codes" with scenarios {
  with_tool(() => {
    expect run_command(command.replace("show", "x")) == failure(2, "x: no such file or folder")
    expect run_command(command.replace("tour", "x")) == failure(2, "x: no such file or folder")
    expect run_command(command.replace("out", "x/y")) == failure(3, "x/y: no such file or folder")
    expect run_command(command.replace("out", "new/")).exit_code == 3
    expect run_command(command.replace("out", "new/.")).exit_code == 3
    expect run_command("show").exit_code == 2
    expect read_file("out") == "last night's show"
  })
}

test "a show in a folder that can't be entered isn't blamed on the output" with scenarios {
  with_tool(() => {
    write_file("locked/show", sample_show)
    main_host().edit_disk(disk => { disk.denied = ["locked/show"] })
    expect run_command(command.replace("show", "locked/show"))
      == failure(2, "locked/show: access is denied")
  })
}

test "whichever file operation fails, an input exits with 2 and the output with 3" with scenarios {
  with_tool(() => {
    operation = each(0..80)
    main_host().edit_disk(disk => { disk.failing_calls = [operation] })
    ran = run_command(command)
    if operation == 79 { expect ran.exit_code == 0 }  // So no operation was left out.
    expect ran.exit_code == match ran.stderr.trim_prefix("relight: ").cut(':').0 {
      "" => 0
      "show" | "cues" | "tour" | "venue" | "swaps" => 2
      else => 3
    }
  })
}

test "whatever fails, the output is the old show or the new one" with scenarios {
  with_tool(() => check_all_or_nothing(command))
}

test "a sync that fails just once stops a run on several cores" with scenarios {
  with_sizes(small_batches, () => {
    main_host().edit_disk(disk => { disk.failing_syncs = 1 })

    // In some orders it's a sync that goes on beside the writes, and in others it's the last one.
    ran = simulate(only: [], () => run_command(command))
    expect ran == failure(3, "out: the system reported an error")
    expect read_file("out") == "last night's show"

    // Here a second sync of the file would fail too, but a real disk might not say so again.
    expect Disk.sync_yielding.calls.size == 1
  })
}

test "a draft that can't be put in place is reported, and removed" with scenarios {
  with_sizes(small_batches, () => {
    Disk.publish.answer_next(each(:failed(:denied), :canceled, :timed_out))
    expect run_command(command).exit_code == 3
    expect read_file("out") == "last night's show"
    expect not has_draft()
  })
}

test "a disk that fills up is reported, and no draft is left on it" with scenarios {
  with_tool(() => {
    main_host().edit_disk(disk => { disk.free_bytes = 1100 })
    expect run_command(command) == failure(3, "out: the disk is full")
    expect read_file("out") == "last night's show"
    expect not has_draft()
  })
}

test "/dev/null takes a show, and nothing else in /dev does" with scenarios {
  with_tool(() => {
    main_host().edit_disk(disk => { disk.files["/dev/tape"] = [] })
    expect run_command(command.replace("-o out", "-o /dev/null")) == run_command(command)
    expect run_command(command.replace("-o out", "-o {each("/dev/tape", "/dev/new")}")).exit_code
      == 3
  })
}
