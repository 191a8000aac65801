// The report that a run prints.
import sim
import server/scenarios { CommandResult, read_file_bytes, run_command, write_file }
import ./harness { expect_report, line_with, options_for, saved_by, vs_options_for, with_tool }
import ./model

test "a report alone gives a heading, the bursts and the total" with scenarios {
  with_tool(() => {
    expect_report(
      "- --report --size 6 --min 1 --low 2 --high 4",
      """
        set 1: min 1, low 2, high 4
        burst 4-5: free 1, reclaimed 3, returned 1, stalls 0
        total: accesses 6, faults 6, refaults 1, stalls 0, bursts 1, reclaimed 3, resident 3
        """,
      input: "0 1 2 3\n4 4 5\n9 1\n",
    )
  })
}

test "a report with no other option is of the default zone" with scenarios {
  with_tool(() => {
    write_file("t", line_with(0, 62) + "20 0 61\n")
    expect_report(
      "t --report",
      """
        set 1: min 4, low 8, high 20
        burst 0-7: free 4, reclaimed 16, returned 0, stalls 2
        total: accesses 64, faults 63, refaults 1, stalls 2, bursts 1, reclaimed 16, resident 45
        """,
    )
  })
}

test "a report has each set in order, and comes with the picture" with scenarios {
  with_tool(() => {
    write_file("t", "0 1 2 3 4\n2 5 6\n6 1 4 3\n")
    expect_report(
      "t --report -o a.ppm --size 6 --min 1 --low 2 --high 3 --ticks 10 --vs 1,1,1 --vs 0,4,5",
      """
        set 1: min 1, low 2, high 3
        burst 2-2: free 1, reclaimed 2, returned 1, stalls 1
        burst 6-6: free 1, reclaimed 2, returned 0, stalls 0
        total: accesses 9, faults 8, refaults 2, stalls 1, bursts 2, reclaimed 4, resident 3

        set 2: min 1, low 1, high 1
        total: accesses 9, faults 7, refaults 1, stalls 2, bursts 0, reclaimed 0, resident 5

        set 3: min 0, low 4, high 5
        burst 0-1: free 2, reclaimed 3, returned 2, stalls 0
        burst 2-2: free 3, reclaimed 2, returned 1, stalls 0
        burst 6-7: free 2, reclaimed 3, returned 0, stalls 0
        total: accesses 9, faults 9, refaults 3, stalls 0, bursts 3, reclaimed 8, resident 1
        """,
    )

    expect read_file_bytes("a.ppm") is some(file) and file.starts_with("P6\n10 40\n")
  })
}

test "waking on the next tick starts a new burst, and later accesses count for nothing"
    with scenarios {
  with_tool(() => {
    write_file("t", "0 1 2 3\n1 4 5\n2 1 6 7 8\n3 2\n")
    expect_report(
      "t --report --size 4 --min 0 --low 2 --high 3 --ticks 3",
      """
        set 1: min 0, low 2, high 3
        burst 0-0: free 1, reclaimed 2, returned 1, stalls 0
        burst 1-1: free 1, reclaimed 2, returned 0, stalls 0
        burst 2-2: free 0, reclaimed 2, returned 0, stalls 1, unfinished
        total: accesses 9, faults 9, refaults 1, stalls 1, bursts 3, reclaimed 6, resident 2
        """,
    )
  })
}

test "a page that a burst evicts twice can return twice" with scenarios {
  with_tool(() => {
    write_file("t", "0 1 2\n1 1\n2 2\n3 1\n4 3 4 5 3\n")
    expect_report(
      "t --report --size 3 --min 1 --low 2 --high 3 --batch 1 --ticks 6",
      """
        set 1: min 1, low 2, high 3
        burst 0-5: free 1, reclaimed 6, returned 3, stalls 3
        total: accesses 9, faults 9, refaults 4, stalls 3, bursts 1, reclaimed 6, resident 0
        """,
    )
  })
}

test "a report alone has no pixel limit, and skips idle ticks" with scenarios {
  with_tool(() => {
    write_file("t", "0 1 2 3\n1700000000 4 5\n2147483646 1\n")
    expect_report(
      "t --report --size 6 --min 1 --low 2 --high 4 --vs 1,3,3",
      """
        set 1: min 1, low 2, high 4
        burst 1700000000-1700000001: free 1, reclaimed 3, returned 1, stalls 0
        total: accesses 6, faults 6, refaults 1, stalls 0, bursts 1, reclaimed 3, resident 3

        set 2: min 1, low 3, high 3
        burst 1700000000-1700000000: free 1, reclaimed 2, returned 1, stalls 0
        burst 2147483646-2147483646: free 2, reclaimed 1, returned 0, stalls 0
        total: accesses 6, faults 6, refaults 1, stalls 0, bursts 2, reclaimed 3, resident 3
        """,
    )
  })
}

test "each set's numbers are the model's for it alone, with or without a picture" (bursts: u8)
    with scenarios {
  accesses = model.any_accesses(1 + bursts % 12)
  sets = model.any_sets()
  ticks = 1 + Sim.below(60)
  text = model.as_text(accesses)
  expected =
    List.filled_by(sets.size, at => model.report(accesses, sets[at], ticks).text(at + 1, sets[at]))
  with_tool(() => {
    arguments = "- --ticks {ticks} {options_for(sets[0])}{vs_options_for(sets[1..])}"
    for out in ["", " -o both"] {
      expect run_command("{arguments} --report{out}", input: text)
        == CommandResult { stdout: expected.join("\n") }
    }

    expect read_file_bytes("both") == saved_by(arguments, text)
  })
}
