// Whole runs with --lock.
import sim
import server/scenarios { CommandResult, read_file_bytes, run_command, write_file }
import ./harness {
  expect_report, lock_options_for, no_room, options_for, pixels_of, saved_at, saved_by, too_large,
  vs_options_for, with_tool,
}
import ./locking { Lock }
import ./model

test "a locked page's row is green, and kswapd takes the others" with scenarios {
  with_tool(() => {
    write_file("t", "0 1 2 3\n4 4 5\n9 1\n")
    expect_report(
      "t --lock 1 --size 6 --min 1 --low 2 --high 4 --report -o a.ppm",
      """
        set 1: min 1, low 2, high 4
        burst 4-5: free 1, reclaimed 3, returned 0, stalls 0
        total: accesses 6, faults 5, refaults 0, stalls 0, bursts 1, reclaimed 3, resident 2
        """,
    )

    file = saved_at("a.ppm")
    expect file.starts_with("P6\n10 11\n")
    rows = pixels_of(file).chunks(10 * 3).list()
    expect rows[6].chunks(3).all(pixel => pixel == [63, 185, 80])
    for row in rows[7..9] {
      expect row.chunks(3).map(pixel => pixel == [0, 0, 0]) == List.filled_by(10, tick => tick >= 4)
    }
  })
}

test "a stalled fault passes over a locked page" with scenarios {
  with_tool(() => {
    write_file("t", "0 1 2 3 4 1 2\n")
    expect_report(
      "t --lock 1 --size 4 --min 1 --low 1 --high 1 --report",
      """
        set 1: min 1, low 1, high 1
        total: accesses 6, faults 5, refaults 1, stalls 2, bursts 0, reclaimed 0, resident 3
        """,
    )
  })
}

test "locks may overlap, and apply to every set" with scenarios {
  with_tool(() => {
    write_file("t", "0 15 16 17 18 19\n1 20 21 22 23\n8 15 16 17 18 19\n")
    expect_report(
      "t --lock 0x10-0x11 --lock 17-18 --size 10 --min 1 --low 2 --high 4 --vs 2,3,5 --report",
      """
        set 1: min 1, low 2, high 4
        burst 1-2: free 1, reclaimed 3, returned 2, stalls 0
        total: accesses 14, faults 11, refaults 2, stalls 0, bursts 1, reclaimed 3, resident 8

        set 2: min 2, low 3, high 5
        burst 1-2: free 2, reclaimed 3, returned 1, stalls 1
        total: accesses 14, faults 11, refaults 2, stalls 1, bursts 1, reclaimed 3, resident 7
        """,
    )
  })
}

test "a locked page outlasts a billion idle ticks" with scenarios {
  with_tool(() => {
    write_file("t", "0 1 2 3 4\n3 5\n1000000000 6 7 8\n2000000000 5\n")
    expect_report(
      "t --lock 5-5 --size 6 --min 1 --low 2 --high 4 --report",
      """
        set 1: min 1, low 2, high 4
        burst 3-4: free 1, reclaimed 3, returned 0, stalls 0
        burst 1000000000-1000000001: free 1, reclaimed 3, returned 0, stalls 0
        total: accesses 9, faults 8, refaults 0, stalls 0, bursts 2, reclaimed 6, resident 2
        """,
    )
  })
}

test "locks that only keep kswapd from high give a burst that's unfinished" with scenarios {
  with_tool(() => {
    write_file("t", "0 1 2 3\n4 4 5\n2000000000 1\n")
    expect_report(
      "t --lock 1-5 --size 6 --min 1 --low 2 --high 4 --report",
      """
        set 1: min 1, low 2, high 4
        burst 4-2000000000: free 1, reclaimed 0, returned 0, stalls 0, unfinished
        total: accesses 6, faults 5, refaults 0, stalls 0, bursts 1, reclaimed 0, resident 5
        """,
    )
  })
}

test "a lock on pages that the trace never names is ignored" with scenarios {
  with_tool(() => {
    write_file("t", "0 1 2 3\n4 4 5\n9 1\n")
    expect_report(
      "t --lock 0 --lock 6-0xffffffffff --size 6 --min 1 --low 2 --high 4 --report",
      """
        set 1: min 1, low 2, high 4
        burst 4-5: free 1, reclaimed 3, returned 1, stalls 0
        total: accesses 6, faults 6, refaults 1, stalls 0, bursts 1, reclaimed 3, resident 3
        """,
    )
  })
}

test "locking no page that the trace names changes nothing" (bursts: u8) with scenarios {
  // The pages are 1, 4, 7 and so on, and the locks fill the gaps between them.
  text = model.any_accesses(1 + bursts % 12)
    .map(access => "{access.tick} {access.page * 3 + 1}\n")
    .join("")
  locks = List.filled_by(16, at => Lock { first: u64(at * 3 + 2), last: u64(at * 3 + 3) })
  arguments = "- --report {options_for(model.any_settings())}"
  with_tool(() => {
    plain = run_command("{arguments} -o plain", input: text)
    expect plain.exit_code == 0
    expect run_command("{arguments} --lock 0{lock_options_for(locks)} -o locked", input: text)
      == plain
    expect read_file_bytes("locked") == read_file_bytes("plain")
  })
}

test "a fault with only locked pages to evict is refused, and nothing is written" with scenarios {
  with_tool(() => {
    write_file("t", "0 1 2 3\n4 4 5\n9 1\n")
    zone = "t --lock 1-4 --size 6 --min 1 --low 2 --high 4 --vs 2,2,2"
    for out in ["--report", "-o out", "-o -", "--report -o out"] {
      expect run_command("{zone} {out}") == no_room(2, 4)
    }

    expect read_file_bytes("out") is none
    expect run_command("{zone} --ticks 4 --report").exit_code == 0
    expect run_command("{zone} --scale 2000 -o out") == too_large("20000 by 48000")
  })
}

test "a set that runs out of room on the last tick is fine if --ticks ends first" with scenarios {
  zone = "t --lock 1-4 --size 6 --min 1 --low 2 --high 4 --vs 2,2,2"
  with_tool(() => {
    write_file("t", "0 1 2 3\n3 7\n10 7 4\n1234 5\n")
    expect run_command("{zone} --report") == no_room(2, 1234)
    expect_report(
      "{zone} --ticks 1234 --report",
      """
        set 1: min 1, low 2, high 4
        burst 10-1233: free 1, reclaimed 1, returned 0, stalls 0, unfinished
        total: accesses 6, faults 5, refaults 0, stalls 0, bursts 1, reclaimed 1, resident 4

        set 2: min 2, low 2, high 2
        total: accesses 6, faults 5, refaults 0, stalls 1, bursts 0, reclaimed 0, resident 4
        """,
    )

    expect run_command("{zone} --scale 100 -o a.ppm") == too_large("123500 by 2600")
    expect read_file_bytes("a.ppm") is none
  })
}

test "with locks, each set's strip and numbers are the model's, or the run is refused" (bursts: u8)
    with scenarios {
  accesses = model.any_accesses(1 + bursts % 12)
  sets = model.any_sets()
  locks = model.any_locks()
  ticks = 1 + Sim.below(60)
  text = model.as_text(accesses)
  with_tool(() => {
    shared = "- --ticks {ticks}{lock_options_for(locks)}"
    result = run_command(
      "{shared} {options_for(sets[0])}{vs_options_for(sets[1..])} --report -o both",
      input: text,
    )
    var expected = List<Text>(), alone = List<List<u8>>()
    for at, set in sets {
      if model.stuck_on(accesses, set, ticks, locks) is some(tick) {
        expect result == no_room(at + 1, tick) and read_file_bytes("both") is none
        return
      }

      expected.push(model.report(accesses, set, ticks, locks).text(at + 1, set))
      file = saved_by("{shared} {options_for(set)}", text)
      model.expect_picture(file, accesses, set, ticks, 1, locks)
      alone.push(copy pixels_of(file))
    }

    expect result == CommandResult { stdout: expected.join("\n") }
    expect read_file_bytes("both") is some(both)
      and pixels_of(both) == alone.join(List.filled(2 * ticks * 3, u8(255)))
  })
}
