import system { FakeDisk }
import unix { SignalKind }
import server/scenarios { main_host }

// The pieces are too small to reach the disk, whose calls would notice the signal themselves.
fn save_ten_slow_pieces() -> u8 {
  save(:path("out"), :stream, add => {
    for _ in 0..10 {
      _ = tasks.sleep(1s)  // This is the time that a piece takes to draw.
      add("piece")
      Log.line("added")
    }
  }) catch _ {
    return io.report(1, "failed")
  }

  io.report(0, "saved")
}

test "a save takes no more pieces after a signal, and ends the run itself" with scenarios {
  signal = each(SignalKind.int, SignalKind.term, SignalKind.hup)
  scenarios.run(save_ten_slow_pieces, autostart: false, () => {
    process = scenarios.start_command("")
    _ = tasks.sleep(3500ms)
    process.signal(signal)
    expect process.wait_for_exit(1s) == 128 + signal.number
    expect process.stderr() == "added\n".repeat(3)
    expect main_host().edit_disk(disk => disk.files.size) == 0
  })
}

// Nothing can cut a sync short, so a signal has to wait for all that it has to write.
test "a save of any size never has more than 20 MB to sync"
    with Signals = sockets.FakeSignals.new(), Fs, Disk, FileInfo, FileControl = FakeDisk.new() {
  piece = List.filled(each(3000, 65_536), u8(7))
  count = 45_000_000 / piece.size
  var syncs = 0, unsynced = 0
  save(:path("out"), :stream, add => {
    for _ in 0..count {
      add(piece)
      unsynced += piece.size
      expect unsynced <= 20_000_000
      if Disk.sync_yielding.calls.size > syncs { unsynced = 0 }
      syncs = Disk.sync_yielding.calls.size
    }
  })

  expect Fs.files.get("out")?.size == count * piece.size
}

type Begun {}

// `route_to` has to tell beforehand which paths std won't replace.
test "a system path is one that save_by_writer refuses to begin"
    with Fs, Disk, FileInfo, FileControl = FakeDisk.new() {
  names = ["dev", "sys", "shm", "fd", "device", "", ".", ".."]
  for first in names {
    for second in names {
      for third in names {
        for start in ["", "/"] {
          path = system.any_path("{start}{first}/{second}/{third}/3")
          file_changes.save_by_writer(path, _ => { fail Begun {} }) catch e {
            expect (e is io.Error { reason: :invalid, .. }) == is_system_path(path)
          }
        }
      }
    }
  }
}
