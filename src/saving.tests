// Saving the picture, through failures, signals and other runs.
import system { FakeDisk }
import unix { SignalKind }
import server/scenarios {
  CommandResult, check_all_or_nothing, main_host, read_file_bytes, run_command, write_file,
}
import ./harness { file_names, refusal, sample, saved_by, small_picture, with_tool }

test "the picture is printed even if standard output can't be looked up" with scenarios {
  with_tool(() => {
    main_host().edit_disk(disk => { disk.denied = ["/dev/stdout"] })
    process = scenarios.start_command("in -o -")
    expect process.wait_for_exit(1s) == 0 and process.stdout_bytes() == saved_by("in")
  })
}

test "a picture that can't be saved is reported" with scenarios {
  with_tool(() => {
    expect run_command("in -o x/out")
      == refusal(3, "the picture wasn't saved: \"x/out\": no such file or folder")
  })
}

test "an --out that the user may not look at is a picture that can't be saved" with scenarios {
  with_tool(() => {
    main_host().edit_disk(disk => { disk.denied = ["out"] })
    expect run_command("{each("in", "-")} -o out", input: sample)
      == refusal(3, "the picture wasn't saved: \"out\": access is denied")
  })
}

test "whichever call to the disk fails, the exit code says which file it was" with scenarios {
  with_tool(() => {
    write_file("out", small_picture)
    trace = each("in", "-")
    var codes = Set<Int>()
    for passing in 0..40 {
      main_host().edit_disk(disk => { disk.failing_calls = [passing] })
      result = run_command("{trace} -o out", input: sample)
      match result.exit_code {
        0 => expect result == CommandResult {}
        2 => expect result.stderr.starts_with("heatstrip: \"in\": ")
        3 => expect result.stderr.starts_with("heatstrip: the picture wasn't saved: \"out\": ")
        else => panic("no other code is for a disk's failure")
      }

      codes.add(result.exit_code)
    }

    // The failures have to reach both files, and go on past the last call.
    expect codes == if trace == "in" { Set<Int>.of([0, 2, 3]) } else { Set<Int>.of([0, 3]) }
    expect main_host().edit_disk(disk => disk.failing_calls.size) == 1
  })
}

test "whatever fails, the picture is saved whole or not at all" with scenarios {
  with_tool(() => check_all_or_nothing("in -o out"))
}

test "whatever fails, an earlier picture is kept or replaced whole" with scenarios {
  with_tool(() => {
    _ = saved_by("in --scale 2")
    check_all_or_nothing("in -o out")
  })
}

test "two runs that save to one file at once leave one of their pictures" with scenarios {
  with_tool(() => {
    pictures = [saved_by("in --scale 2"), saved_by("in --scale 3")]
    simulate(only: [], () => {
      results = tasks.map([2, 3], scale => run_command("in --scale {scale} -o both"))
      expect results.all(result => result == CommandResult {})
    })

    expect read_file_bytes("both") is some(file) and pictures.has(file)
  })
}

test "whenever a signal comes, it ends the run and leaves only a whole picture" with scenarios {
  signal = each(SignalKind.int, SignalKind.term, SignalKind.hup)
  with_tool(() => {
    later = saved_by("in")
    earlier = saved_by("in --scale 2")
    var was_stopped = false, has_finished = false
    for delay in 0..30 {
      write_file("out", earlier)
      process = scenarios.start_command("in -o out")
      _ = tasks.sleep(1ms * delay)
      process.signal(signal)
      code = process.wait_for_exit(1s)
      names = file_names()
      expect names == ["in", "out"] and process.stderr() == ""
      if code == 0 {
        expect read_file_bytes("out") == later
        has_finished = true
      } else {
        expect code == 128 + signal.number
        expect read_file_bytes("out") == earlier or read_file_bytes("out") == later
        was_stopped = true
      }
    }

    expect was_stopped and has_finished
  })
}

test "no report is printed after a signal, even if it comes as the save ends" with scenarios {
  signal = each(SignalKind.int, SignalKind.term, SignalKind.hup)
  with_tool(() => {
    report = run_command("in --report").stdout
    var was_stopped_once_saved = false, has_finished = false
    for delay in 0..30 {
      write_file("out", "")
      process = scenarios.start_command("in -o out --report")
      _ = tasks.sleep(1ms * delay)
      printed = process.stdout()  // A signal may also come after the save, and the report.
      process.signal(signal)
      code = process.wait_for_exit(1s)
      is_saved = read_file_bytes("out")?.size != 0
      if code == 0 {
        expect is_saved and process.stdout() == report
        has_finished = true
      } else {
        expect code == 128 + signal.number
          and process.stdout() == printed
          and process.stderr() == ""
        if is_saved and printed == "" { was_stopped_once_saved = true }
      }
    }

    expect was_stopped_once_saved and has_finished
  })
}

// The pieces are too small to reach the disk, whose calls would notice the signal themselves.
fn save_ten_slow_pieces() -> u8 {
  save(:path("out"), :stream, add => {
    for _ in 0..10 {
      _ = tasks.sleep(1s)  // This is the time that a piece takes to draw.
      add("piece")
      Log.line("added")
    }
  }) catch _ {
    return io.report(1, "failed")
  }

  io.report(0, "saved")
}

test "a save takes no more pieces after a signal, and ends the run itself" with scenarios {
  signal = each(SignalKind.int, SignalKind.term, SignalKind.hup)
  scenarios.run(save_ten_slow_pieces, autostart: false, () => {
    process = scenarios.start_command("")
    _ = tasks.sleep(3500ms)
    process.signal(signal)
    expect process.wait_for_exit(1s) == 128 + signal.number
    expect process.stderr() == "added\n".repeat(3)
    expect main_host().edit_disk(disk => disk.files.size) == 0
  })
}

// Nothing can cut a sync short, so a signal has to wait for all that it has to write.
test "a save of any size never has more than 20 MB to sync"
    with Signals = sockets.FakeSignals.new(), Fs, Disk, FileInfo, FileControl = FakeDisk.new() {
  piece = List.filled(each(3000, 65_536), u8(7))
  count = 45_000_000 / piece.size
  var syncs = 0, unsynced = 0
  save(:path("out"), :stream, add => {
    for _ in 0..count {
      add(piece)
      unsynced += piece.size
      expect unsynced <= 20_000_000
      if Disk.sync_yielding.calls.size > syncs { unsynced = 0 }
      syncs = Disk.sync_yielding.calls.size
    }
  })

  expect Fs.files.get("out")?.size == count * piece.size
}

type Begun {}

// `route_to` has to tell beforehand which paths std won't replace.
test "a system path is one that save_by_writer refuses to begin"
    with Fs, Disk, FileInfo, FileControl = FakeDisk.new() {
  names = ["dev", "sys", "shm", "fd", "device", "", ".", ".."]
  for first in names {
    for second in names {
      for third in names {
        for start in ["", "/"] {
          path = system.any_path("{start}{first}/{second}/{third}/3")
          file_changes.save_by_writer(path, _ => { fail Begun {} }) catch e {
            expect (e is io.Error { reason: :invalid, .. }) == is_system_path(path)
          }
        }
      }
    }
  }
}
