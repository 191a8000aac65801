// Whole runs: the picture that they save, and the order in which mistakes are reported.
import sim
import server/scenarios {
  CommandResult, main_host, read_file, read_file_bytes, run_command, write_file,
}
import ./harness {
  expect_report, line_with, lock_options_for, no_room, not_a_ppm, options_for, pixels_of, refusal,
  sample, saved_at, saved_by, small_picture, timestamps, too_large, vs_options_for, with_tool,
}
import ./model

test "a trace is read from a file or from standard input" with scenarios {
  with_tool(() => {
    file = saved_by("in")
    expect file.strip_prefix("P6\n4 9\n255\n")?.size == 4 * 9 * 3
    expect saved_by("-", sample) == file
  })
}

test "--ticks cuts a trace short or runs on after it, and --scale enlarges it" with scenarios {
  with_tool(() => {
    expect saved_by("in --ticks 2").starts_with("P6\n2 9\n")
    expect saved_by("in --ticks 50 --scale 2").starts_with("P6\n100 18\n")
  })
}

test "each option sets its own part of the zone" with scenarios {
  text = "0 0 1 2 3 4 5 6 7 8 9 10\n8 11 12 13\n10 14 15\n39 0"
  settings = Settings { size: 9, min: 1, low: 2, high: 7, batch: 4, age_every: 5, generations: 6 }
  layout = Layout.of(40, 16, 1, 1)
  var expected = List<u8>()
  replays = strips.replay_each(parser.parse(text), [settings], 40)
  picture.draw(replays, layout, piece => expected.extend(piece))
  with_tool(() => {
    options = "--size 9 --min 1 --low 2 --high 7 --batch 4 --age-every 5 --generations 6"
    expect saved_by("- {options}", text) == expected
  })
}

test "every pixel of the saved picture matches the model" (bursts: u8) with scenarios {
  accesses = model.any_accesses(1 + bursts % 12)
  settings = model.any_settings()
  ticks = 1 + Sim.below(60)
  scale = 1 + Sim.below(3)
  text = model.as_text(accesses)
  with_tool(() => {
    file = saved_by("- {options_for(settings)} --ticks {ticks} --scale {scale}", text)
    model.expect_picture(file, accesses, settings, ticks, scale)
  })
}

test "each set's strip is the picture that its watermarks give alone" (bursts: u8) with scenarios {
  accesses = model.any_accesses(1 + bursts % 12)
  sets = model.any_sets()
  ticks = 1 + Sim.below(60)
  scale = 1 + Sim.below(3)
  text = model.as_text(accesses)
  with_tool(() => {
    shared = "- --ticks {ticks} --scale {scale}"
    alone = sets.map(set => copy pixels_of(saved_by("{shared} {options_for(set)}", text)))
    width = ticks * scale
    stacked = alone.join(List.filled(2 * scale * width * 3, u8(255)))
    expect saved_by("{shared} {options_for(sets[0])}{vs_options_for(sets[1..])}", text)
      == concat(["P6\n{width} {stacked.size / (width * 3)}\n255\n", stacked])
  })
}

test "a page keeps its row if --ticks ends the picture before its first access" with scenarios {
  with_tool(() => {
    file = saved_by("- --ticks 1", "0 5\n1 4")
    expect file.starts_with("P6\n1 8\n")
    expect file.last_items(6) == [0x2b, 0x2b, 0x2b, 0xff, 0xf3, 0xb0]
  })
}

test "the largest numbers that the options take are drawn" with scenarios {
  most = 1 << 56
  with_tool(() => {
    _ = saved_by("in --size {most} --min {most - 1} --low {most} --high {most}")
    _ = saved_by("in --batch {Int.max_value()} --age-every {Int.max_value()} --generations 64")
  })
}

table Mistake | arguments: Str               | message: Str {
  min         | "--min 9"                    | "--min 9 is above --low 8"
  low         | "--low 21"                   | "--low 21 is above --high 20"
  high        | "--size 19"                  | "--high 20 is above --size 19"
  min_is_size | "--size 4 --low 4 --high 4"  | "--min 4 leaves no page to use"
  huge_zone   | "--size 9223372036854775807" | "--size must be at least 0, and not too large"
  no_batch    | "--batch 0"                  | "--batch must be at least 1"
  generations | "--generations 1"            | "--generations must be 2 to 64"
  no_ticks    | "--ticks 0"                  | "--ticks must be 1 to 2147483647"
  huge_scale  | "--scale 2147483648"         | "--scale must be 1 to 2147483647"
}

test "options that make no sense are refused" with scenarios {
  with_tool(() => {
    for mistake in Mistake.all {
      expect run_command("in -o out {mistake.arguments}")
        == refusal(2, "{mistake.message} (see --help)")
    }

    expect read_file_bytes("out") is none
  })
}

test "a --vs that isn't three decimal numbers between commas is refused" with scenarios {
  values = [
    "4,8", "4,8,20,", ",8,20", "4,8,20,30", "4,,20", "4;8;20", "-0,8,20", "+4,8,20", "4,8,0x14",
    "4,8,2.0", "4,8,99999999999999999999",
  ]

  with_tool(() => {
    for value in values {
      expect run_command("in -o out --vs 4,8,20 --vs {value}") == refusal(
        2,
        "--vs \"{value}\" must be MIN,LOW,HIGH, in decimal and up to --size (see --help)",
      )
    }

    expect read_file_bytes("out") is none
  })
}

test "a --vs that breaks the rule for watermarks is refused, with its value" with scenarios {
  with_tool(() => {
    for value in ["9,8,20", "4,21,20", "4,8,31", "30,30,30", "04,8,031"] {
      expect run_command("in -o out --size 30 --vs {value}")
        == refusal(2, "--vs \"{value}\" needs MIN <= LOW <= HIGH <= 30 and MIN < 30 (see --help)")
    }

    expect read_file_bytes("out") is none
    _ = saved_by("in --size 30 --vs 0,0,0 --vs 29,30,30 --vs 04,08,020")
  })
}

// This --out can't be saved, so that a run that isn't refused doesn't go on to fill the disk.
test "a trace whose ticks are a clock's milliseconds is refused" with scenarios {
  with_tool(() => {
    expect run_command("- -o missing/out", input: line_with(3_600_000, 300))
      == too_large("3600001 by 306")
  })
}

test "a picture is refused from the first tick that takes it over the limit" (pages: u8)
    with scenarios {
  set_time_limit(120s)  // A picture that just fits is replayed, for up to 35 million ticks.
  page_count = 1 + Int(pages)
  scale = sim.one_of([1, 2, 3, 10, 125, 900])
  height = (6 + page_count) * scale
  most_ticks = 250_000_000 / (height * scale)
  has_ticks_option = Sim.below(2) == 0
  with_tool(() => {
    for ticks in [most_ticks, most_ticks + 1] {
      result = if has_ticks_option {
        run_command("- --scale {scale} --ticks {ticks} -o x/out", input: line_with(0, page_count))
      } else {
        run_command("- --scale {scale} -o x/out", input: line_with(ticks - 1, page_count))
      }

      if ticks == most_ticks {
        // A picture that's allowed gets as far as the folder that's missing.
        expect result == refusal(3, "the picture wasn't saved: \"x/out\": no such file or folder")
      } else {
        expect result == too_large("{ticks * scale} by {height}")
      }
    }
  })
}

table Oversize | input: Text              | options: Str                            | size: Str {
  seconds      | timestamps               | ""                                      | "1700000001 by 7"
  last_tick    | "2147483646 1"           | ""                                      | "2147483647 by 7"
  milliseconds | line_with(3_600_000, 64) | ""                                      | "3600001 by 70"
  one_tick     | "0 1 2 3 4"              | "--ticks 26 --scale 1000"               | "26000 by 10000"
  one_pixel    | line_with(0, 35)         | "--ticks 6097561"                       | "6097561 by 41"
  scale        | sample                   | "--scale 1000000000"                    | "4000000000 by 9000000000"
  two_sets     | "0 1 2 3 4"              | "--vs 4,24,48 --ticks 12 --scale 1000"  | "12000 by 22000"
  largest      | "0 1"                    | "--ticks 2147483647 --scale 2147483647" | "4611686014132420609 by 15032385529"
}

test "a picture that's too large gets its message, and nothing is written" with scenarios {
  oversize = each(Oversize.all)
  out = each("new", "earlier", "-", "missing/out")
  with_tool(() => {
    write_file("in", oversize.input)
    write_file("earlier", small_picture)
    changes = main_host().edit_disk(disk => disk.changes_tried)
    expect run_command("{each("in", "-")} {oversize.options} -o {out}", input: oversize.input)
      == too_large(oversize.size)
    expect main_host().edit_disk(disk => disk.changes_tried) == changes
    expect read_file("earlier") == small_picture and read_file("new") is none
  })
}

test "a picture of exactly 250,000,000 pixels is allowed" with scenarios {
  with_tool(() => {
    expect run_command("- --ticks 25 --scale 1000 -o x/out", input: "0 1 2 3 4")
      == refusal(3, "the picture wasn't saved: \"x/out\": no such file or folder")
  })
}

test "a trace with a far-off tick is drawn if --ticks makes its picture small" with scenarios {
  with_tool(() => {
    expect saved_by("- --ticks 10", timestamps) == saved_by("- --ticks 10", "0 1")
  })
}

test "any other mistake is reported before a picture's size" with scenarios {
  with_tool(() => {
    write_file("far", timestamps)
    expect run_command("far --min 9 -o out") == refusal(2, "--min 9 is above --low 8 (see --help)")
    expect run_command("far -o far") == refusal(2, "--out is the trace (see --help)")
    expect run_command("- -o far", input: timestamps) == not_a_ppm()
    expect run_command("- -o out", input: "{timestamps}5 oops\n")
      == refusal(1, "line 3: expected a page number, such as 42 or 0x2a")
    expect run_command("- --ticks 2000000000 -o out", input: "# empty")
      == refusal(1, "the trace has no accesses")
  })
}

test "a bad trace is refused" with scenarios {
  with_tool(() => {
    expect run_command("- -o out", input: "0 1\n1 x")
      == refusal(1, "line 2: expected a page number, such as 42 or 0x2a")
    expect run_command("- -o out", input: "# empty") == refusal(1, "the trace has no accesses")
    expect run_command("x -o out") == refusal(2, "\"x\": no such file or folder")
    expect read_file_bytes("out") is none
  })
}

test "a report alone gives a heading, the bursts and the total" with scenarios {
  with_tool(() => {
    expect_report(
      "- --report --size 6 --min 1 --low 2 --high 4",
      """
        set 1: min 1, low 2, high 4
        burst 4-5: free 1, reclaimed 3, returned 1, stalls 0
        total: accesses 6, faults 6, refaults 1, stalls 0, bursts 1, reclaimed 3, resident 3
        """,
      input: "0 1 2 3\n4 4 5\n9 1\n",
    )
  })
}

test "a report has each set in order, and comes with the picture" with scenarios {
  with_tool(() => {
    write_file("t", "0 1 2 3 4\n2 5 6\n6 1 4 3\n")
    expect_report(
      "t --report -o a.ppm --size 6 --min 1 --low 2 --high 3 --ticks 10 --vs 1,1,1 --vs 0,4,5",
      """
        set 1: min 1, low 2, high 3
        burst 2-2: free 1, reclaimed 2, returned 1, stalls 1
        burst 6-6: free 1, reclaimed 2, returned 0, stalls 0
        total: accesses 9, faults 8, refaults 2, stalls 1, bursts 2, reclaimed 4, resident 3

        set 2: min 1, low 1, high 1
        total: accesses 9, faults 7, refaults 1, stalls 2, bursts 0, reclaimed 0, resident 5

        set 3: min 0, low 4, high 5
        burst 0-1: free 2, reclaimed 3, returned 2, stalls 0
        burst 2-2: free 3, reclaimed 2, returned 1, stalls 0
        burst 6-7: free 2, reclaimed 3, returned 0, stalls 0
        total: accesses 9, faults 9, refaults 3, stalls 0, bursts 3, reclaimed 8, resident 1
        """,
    )

    expect read_file_bytes("a.ppm") is some(file) and file.starts_with("P6\n10 40\n")
  })
}

test "waking on the next tick starts a new burst, and later accesses count for nothing"
    with scenarios {
  with_tool(() => {
    write_file("t", "0 1 2 3\n1 4 5\n2 1 6 7 8\n3 2\n")
    expect_report(
      "t --report --size 4 --min 0 --low 2 --high 3 --ticks 3",
      """
        set 1: min 0, low 2, high 3
        burst 0-0: free 1, reclaimed 2, returned 1, stalls 0
        burst 1-1: free 1, reclaimed 2, returned 0, stalls 0
        burst 2-2: free 0, reclaimed 2, returned 0, stalls 1, unfinished
        total: accesses 9, faults 9, refaults 1, stalls 1, bursts 3, reclaimed 6, resident 2
        """,
    )
  })
}

test "a page that a burst evicts twice can return twice" with scenarios {
  with_tool(() => {
    write_file("t", "0 1 2\n1 1\n2 2\n3 1\n4 3 4 5 3\n")
    expect_report(
      "t --report --size 3 --min 1 --low 2 --high 3 --batch 1 --ticks 6",
      """
        set 1: min 1, low 2, high 3
        burst 0-5: free 1, reclaimed 6, returned 3, stalls 3
        total: accesses 9, faults 9, refaults 4, stalls 3, bursts 1, reclaimed 6, resident 0
        """,
    )
  })
}

test "a report alone has no pixel limit, and skips idle ticks" with scenarios {
  with_tool(() => {
    write_file("t", "0 1 2 3\n1700000000 4 5\n2147483646 1\n")
    expect_report(
      "t --report --size 6 --min 1 --low 2 --high 4 --vs 1,3,3",
      """
        set 1: min 1, low 2, high 4
        burst 1700000000-1700000001: free 1, reclaimed 3, returned 1, stalls 0
        total: accesses 6, faults 6, refaults 1, stalls 0, bursts 1, reclaimed 3, resident 3

        set 2: min 1, low 3, high 3
        burst 1700000000-1700000000: free 1, reclaimed 2, returned 1, stalls 0
        burst 2147483646-2147483646: free 2, reclaimed 1, returned 0, stalls 0
        total: accesses 6, faults 6, refaults 1, stalls 0, bursts 2, reclaimed 3, resident 3
        """,
    )
  })
}

test "each set's numbers are the model's for it alone, with or without a picture" (bursts: u8)
    with scenarios {
  accesses = model.any_accesses(1 + bursts % 12)
  sets = model.any_sets()
  ticks = 1 + Sim.below(60)
  text = model.as_text(accesses)
  expected =
    List.filled_by(sets.size, at => model.report(accesses, sets[at], ticks).text(at + 1, sets[at]))
  with_tool(() => {
    arguments = "- --ticks {ticks} {options_for(sets[0])}{vs_options_for(sets[1..])}"
    for out in ["", " -o both"] {
      expect run_command("{arguments} --report{out}", input: text)
        == CommandResult { stdout: expected.join("\n") }
    }

    expect read_file_bytes("both") == saved_by(arguments, text)
  })
}

test "a run needs a picture or a report, and can't print both" with scenarios {
  with_tool(() => {
    expect run_command("in") == refusal(2, "--out is needed (see --help)")
    expect run_command("in --vs 4,24,48") == refusal(2, "--out is needed (see --help)")
    expect run_command("in --report -o -")
      == refusal(2, "--out is standard output, which --report needs (see --help)")
  })
}

test "a picture that's refused or isn't saved means no report" with scenarios {
  with_tool(() => {
    write_file("t", "0 1 2 3 4\n")
    expect run_command("t --vs 4,24,48 --ticks 12 --scale 1000 --report -o a.ppm")
      == too_large("12000 by 22000")
    expect run_command("t --report -o t") == refusal(2, "--out is the trace (see --help)")
    write_file("t", "0 1\n")
    expect run_command("t --report --vs 4,24,48 -o missing/a.ppm")
      == refusal(3, "the picture wasn't saved: \"missing/a.ppm\": no such file or folder")
  })
}

test "a bad --vs or a bad trace means no report, and the --vs is reported first" with scenarios {
  with_tool(() => {
    write_file("t", "0 1\n5 oops\n")
    expect run_command("t --report --vs 4,24,48 --vs 4,24,70")
      == refusal(2, "--vs \"4,24,70\" needs MIN <= LOW <= HIGH <= 64 and MIN < 64 (see --help)")
    expect run_command("t --report")
      == refusal(1, "line 2: expected a page number, such as 42 or 0x2a")
    expect run_command("- --report", input: "# empty") == refusal(1, "the trace has no accesses")
    write_file("t", "# nothing yet\n\n")
    expect run_command("t --report") == refusal(1, "the trace has no accesses")
    expect run_command("- --report --ticks 1", input: "0 1\n2147483647 1")
      == refusal(1, "line 2: expected a tick from 0 to 2147483646")
  })
}

test "a locked page's row is green, and kswapd takes the others" with scenarios {
  with_tool(() => {
    write_file("t", "0 1 2 3\n4 4 5\n9 1\n")
    expect_report(
      "t --lock 1 --size 6 --min 1 --low 2 --high 4 --report -o a.ppm",
      """
        set 1: min 1, low 2, high 4
        burst 4-5: free 1, reclaimed 3, returned 0, stalls 0
        total: accesses 6, faults 5, refaults 0, stalls 0, bursts 1, reclaimed 3, resident 2
        """,
    )

    file = saved_at("a.ppm")
    expect file.starts_with("P6\n10 11\n")
    rows = pixels_of(file).chunks(10 * 3).list()
    expect rows[6].chunks(3).all(pixel => pixel == [63, 185, 80])
    for row in rows[7..9] {
      expect row.chunks(3).map(pixel => pixel == [0, 0, 0]) == List.filled_by(10, tick => tick >= 4)
    }
  })
}

test "a stalled fault passes over a locked page" with scenarios {
  with_tool(() => {
    write_file("t", "0 1 2 3 4 1 2\n")
    expect_report(
      "t --lock 1 --size 4 --min 1 --low 1 --high 1 --report",
      """
        set 1: min 1, low 1, high 1
        total: accesses 6, faults 5, refaults 1, stalls 2, bursts 0, reclaimed 0, resident 3
        """,
    )
  })
}

test "locks may overlap, and apply to every set" with scenarios {
  with_tool(() => {
    write_file("t", "0 15 16 17 18 19\n1 20 21 22 23\n8 15 16 17 18 19\n")
    expect_report(
      "t --lock 0x10-0x11 --lock 17-18 --size 10 --min 1 --low 2 --high 4 --vs 2,3,5 --report",
      """
        set 1: min 1, low 2, high 4
        burst 1-2: free 1, reclaimed 3, returned 2, stalls 0
        total: accesses 14, faults 11, refaults 2, stalls 0, bursts 1, reclaimed 3, resident 8

        set 2: min 2, low 3, high 5
        burst 1-2: free 2, reclaimed 3, returned 1, stalls 1
        total: accesses 14, faults 11, refaults 2, stalls 1, bursts 1, reclaimed 3, resident 7
        """,
    )
  })
}

test "a lock on pages that the trace never names is ignored" with scenarios {
  with_tool(() => {
    write_file("t", "0 1 2 3\n4 4 5\n9 1\n")
    expect_report(
      "t --lock 0 --lock 6-0xffffffffff --size 6 --min 1 --low 2 --high 4 --report",
      """
        set 1: min 1, low 2, high 4
        burst 4-5: free 1, reclaimed 3, returned 1, stalls 0
        total: accesses 6, faults 6, refaults 1, stalls 0, bursts 1, reclaimed 3, resident 3
        """,
    )
  })
}

test "a locked page outlasts a billion idle ticks" with scenarios {
  with_tool(() => {
    write_file("t", "0 1 2 3 4\n3 5\n1000000000 6 7 8\n2000000000 5\n")
    expect_report(
      "t --lock 5-5 --size 6 --min 1 --low 2 --high 4 --report",
      """
        set 1: min 1, low 2, high 4
        burst 3-4: free 1, reclaimed 3, returned 0, stalls 0
        burst 1000000000-1000000001: free 1, reclaimed 3, returned 0, stalls 0
        total: accesses 9, faults 8, refaults 0, stalls 0, bursts 2, reclaimed 6, resident 2
        """,
    )
  })
}

test "a bad --lock is refused with its value, before the trace is read" with scenarios {
  with_tool(() => {
    write_file("t", "0 1 2 3\n4 4 5\n9 1\n")
    for value in ["3-1", "1,2", "-1", "1-", "1-2-3", "0x", "0x10-15", "0X"] {
      for trace in ["t", "missing"] {
        result = run_command("{trace} --lock 1 --lock {value} --report")
        expect result.exit_code == 2 and result.stdout == ""
        expect result.stderr.replace("\"", "")
          == "heatstrip: --lock {value} must be a page, or FIRST-LAST with FIRST <= LAST (see --help)\n"
      }
    }
  })
}

test "a fault with only locked pages to evict is refused, and nothing is written" with scenarios {
  with_tool(() => {
    write_file("t", "0 1 2 3\n4 4 5\n9 1\n")
    zone = "t --lock 1-4 --size 6 --min 1 --low 2 --high 4 --vs 2,2,2"
    for out in ["--report", "-o out", "-o -", "--report -o out"] {
      expect run_command("{zone} {out}") == no_room(2, 4)
    }

    expect read_file_bytes("out") is none
    expect run_command("{zone} --ticks 4 --report").exit_code == 0
    expect run_command("{zone} --scale 2000 -o out") == too_large("20000 by 48000")
  })
}

test "locks that only keep kswapd from high give a burst that's unfinished" with scenarios {
  with_tool(() => {
    write_file("t", "0 1 2 3\n4 4 5\n2000000000 1\n")
    expect_report(
      "t --lock 1-5 --size 6 --min 1 --low 2 --high 4 --report",
      """
        set 1: min 1, low 2, high 4
        burst 4-2000000000: free 1, reclaimed 0, returned 0, stalls 0, unfinished
        total: accesses 6, faults 5, refaults 0, stalls 0, bursts 1, reclaimed 0, resident 5
        """,
    )
  })
}

test "with locks, each set's strip and numbers are the model's, or the run is refused" (bursts: u8)
    with scenarios {
  accesses = model.any_accesses(1 + bursts % 12)
  sets = model.any_sets()
  locks = model.any_locks()
  ticks = 1 + Sim.below(60)
  text = model.as_text(accesses)
  with_tool(() => {
    shared = "- --ticks {ticks}{lock_options_for(locks)}"
    result = run_command(
      "{shared} {options_for(sets[0])}{vs_options_for(sets[1..])} --report -o both",
      input: text,
    )
    var expected = List<Text>(), alone = List<List<u8>>()
    for at, set in sets {
      if model.stuck_on(accesses, set, ticks, locks) is some(tick) {
        expect result == no_room(at + 1, tick) and read_file_bytes("both") is none
        return
      }

      expected.push(model.report(accesses, set, ticks, locks).text(at + 1, set))
      file = saved_by("{shared} {options_for(set)}", text)
      model.expect_picture(file, accesses, set, ticks, 1, locks)
      alone.push(copy pixels_of(file))
    }

    expect result == CommandResult { stdout: expected.join("\n") }
    expect read_file_bytes("both") is some(both)
      and pixels_of(both) == alone.join(List.filled(2 * ticks * 3, u8(255)))
  })
}

test "locking no page that the trace names changes nothing" (bursts: u8) with scenarios {
  // The pages are 1, 4, 7 and so on, and the locks fill the gaps between them.
  text = model.any_accesses(1 + bursts % 12)
    .map(access => "{access.tick} {access.page * 3 + 1}\n")
    .join("")
  locks = List.filled_by(16, at => Lock { first: u64(at * 3 + 2), last: u64(at * 3 + 3) })
  arguments = "- --report {options_for(model.any_settings())}"
  with_tool(() => {
    plain = run_command("{arguments} -o plain", input: text)
    expect plain.exit_code == 0
    expect run_command("{arguments} --lock 0{lock_options_for(locks)} -o locked", input: text)
      == plain
    expect read_file_bytes("locked") == read_file_bytes("plain")
  })
}

test "kernel addresses are pages, and their rows go by their true values" with scenarios {
  with_tool(() => {
    write_file("t", "0 0xffff888000001000\n1 0X2A 42\n2 18446744073709551615 0xffffffffffffffff\n")
    expect_report(
      "t --report -o a.ppm",
      """
        set 1: min 4, low 8, high 20
        total: accesses 5, faults 3, refaults 0, stalls 0, bursts 0, reclaimed 0, resident 3
        """,
    )

    file = saved_at("a.ppm")
    expect file.starts_with("P6\n3 9\n")
    rows = pixels_of(file).chunks(3 * 3).list()
    expect rows[6..].map(row => row.chunks(3).list().count(pixel => pixel == [0x2b, 0x2b, 0x2b]))
      == [1, 0, 2]
  })
}

test "a lock may cross 2^63, or take every page" with scenarios {
  zone = "--size 6 --min 1 --low 2 --high 4 --report"
  with_tool(() => {
    write_file(
      "t",
      "0 0x7ffffffffffffffe 0x7fffffffffffffff 0x8000000000000000 0x8000000000000001 7\n"
        + "5 0x7fffffffffffffff 9223372036854775808 0x8000000000000001\n",
    )
    expect_report(
      "t --lock 0x7fffffffffffffff-0X8000000000000000 {zone}",
      """
        set 1: min 1, low 2, high 4
        burst 0-1: free 1, reclaimed 3, returned 1, stalls 0
        total: accesses 8, faults 6, refaults 1, stalls 0, bursts 1, reclaimed 3, resident 3
        """,
    )

    write_file("t", "0 1 2 0xffff888000001000\n4 4 5\n9 1\n")
    expect_report(
      "t --lock 0-0xffffffffffffffff {zone}",
      """
        set 1: min 1, low 2, high 4
        burst 4-9: free 1, reclaimed 0, returned 0, stalls 0, unfinished
        total: accesses 6, faults 5, refaults 0, stalls 0, bursts 1, reclaimed 0, resident 5
        """,
    )
  })
}

test "a page number that's too large is refused with the limit" with scenarios {
  number = each("0x10000000000000000", "0X10000000000000000", "18446744073709551616")
  with_tool(() => {
    expect run_command("- --report", input: "0 1\n1 {number}\n")
      == refusal(1, "line 2: expected a page number up to 0xffffffffffffffff")
    for value in ["{number}", "0-{number}", "{number}-0", "x-{number}", "1-2-{number}"] {
      result = run_command("in --lock {value} --report")
      expect result.exit_code == 2 and result.stdout == ""
      expect result.stderr.replace("\"", "")
        == "heatstrip: --lock {value} goes past the last page, 0xffffffffffffffff (see --help)\n"
    }
  })
}

test "renumbering the pages and the locks in order changes no pixel and no number" (bursts: u8)
    with scenarios {
  accesses = model.any_accesses(1 + bursts % 12)
  locks = model.any_locks()
  sets = model.any_sets()
  numbers = model.any_numbers(24)
  renumbered = accesses
    .map(access => "{access.tick} {model.in_any_notation(numbers[Int(access.page)])}\n")
    .join("")
  relocked = locks.map(lock => {
    first = model.in_any_notation(numbers[Int(lock.first)])
    " --lock {first}-{model.in_any_notation(numbers[Int(lock.last)])}"
  })

  text = model.as_text(accesses)
  arguments = "- --report {options_for(sets[0])}{vs_options_for(sets[1..])}"
  with_tool(() => {
    plain = run_command("{arguments}{lock_options_for(locks)} -o plain", input: text)
    expect plain.exit_code == 0 or plain.stderr.contains("no page to evict")
    expect run_command("{arguments}{relocked.join("")} -o renumbered", input: renumbered) == plain
    expect read_file_bytes("renumbered") == read_file_bytes("plain")
  })
}

const readme: [u8] = embed "../README.md"
const example: [u8] = embed "../examples/server.trace"

// Reads an option's default from README.md's table, so that neither can change without the other.
fn documented(option: Str) -> Int {
  text = readme.utf8_lossy()
  row = text.lines().first_where(line => line.starts_with("| `{option}` |"))
    else panic("the option has no row")
  cell = row.split('|').get(2) else panic("the row has no default")
  cell.trim().to_int() else panic("the default isn't a number")
}

fn documented_settings() -> Settings {
  Settings {
    size: documented("--size"),
    min: documented("--min"),
    low: documented("--low"),
    high: documented("--high"),
    batch: documented("--batch"),
    age_every: documented("--age-every"),
    generations: documented("--generations"),
  }
}

test "--help gives README.md's defaults" with scenarios {
  with_tool(() => {
    help = run_command("--help").stdout
    for option in "--size --min --low --high --batch --age-every --generations --scale".words() {
      line = help.lines().first_where(each => each.starts_with("  {option} "))
        else panic("the option has no help")
      expect line.ends_with("({documented(option)} by default)")
    }
  })
}

test "with no options, the example is drawn by README.md's defaults" with scenarios {
  text = example.utf8_lossy()
  accesses = model.as_written(parser.parse(text))
  with_tool(() => {
    file = saved_by("-", text)
    model.expect_picture(file, accesses, documented_settings(), 400, documented("--scale"))
  })
}

// The length of each run of ticks on which kswapd worked.
fn burst_lengths(strip: strips.Strip) -> List<Int> {
  runs = strip.chunks_by(column => column.reclaimed > 0)
  runs.filter(run => run[0].reclaimed > 0).map(run => Int(run.size))
}

test "as README.md says, wider watermarks give sooner and longer bursts, and fewer stalls" {
  trace = parser.parse(example.utf8_lossy())
  usual = strips.replay(trace, documented_settings(), 400)
  wide = strips.replay(trace, Settings { ..documented_settings(), low: 24, high: 48 }, 400)
  first_wake = usual.find_where(column => column.reclaimed > 0) else panic("kswapd never woke")
  expect wide[..first_wake].any(column => column.reclaimed > 0)
  expect burst_lengths(wide).sum() / burst_lengths(wide).size
    > burst_lengths(usual).sum() / burst_lengths(usual).size
  expect 2 * wide.sum(column => column.stalls) < usual.sum(column => column.stalls)
}

test "README.md's comparison is what the example gives" with scenarios {
  with_tool(() => {
    report = run_command("- --vs 4,24,48 --report", input: example.utf8_lossy()).stdout
    expect report.contains("refaults 154, stalls 39") and report.contains("refaults 171, stalls 12")
    indented = report.lines().map(line => if line.is_empty() { "\n" } else { "    {line}\n" })
    expect readme.contains("prints:\n\n{indented.join("")}\n")
  })
}

test "README.md's locks give what it says on the example" with scenarios {
  text = example.utf8_lossy()
  with_tool(() => {
    result = run_command("- --lock 0-11 --report -o out", input: text)
    total = result.stdout.lines().last() else panic("nothing was printed")
    expect total.contains("refaults 144") and readme.contains("ends with:\n\n    {total}\n")

    // The example's first 12 rows are its pages 0 to 11.
    file = saved_at("out")
    locks = [Lock { first: 0, last: 11 }]
    model.expect_picture(
      file,
      model.as_written(parser.parse(text)),
      documented_settings(),
      400,
      1,
      locks,
    )
    too_many = run_command("- --lock 0-47 --report", input: text).stdout
    expect too_many.contains("burst 76-399: ") and too_many.contains(", unfinished\n")
  })
}

test "a report with no other option is of the default zone" with scenarios {
  with_tool(() => {
    write_file("t", line_with(0, 62) + "20 0 61\n")
    expect_report(
      "t --report",
      """
        set 1: min 4, low 8, high 20
        burst 0-7: free 4, reclaimed 16, returned 0, stalls 2
        total: accesses 64, faults 63, refaults 1, stalls 2, bursts 1, reclaimed 16, resident 45
        """,
    )
  })
}

test "a set that runs out of room on the last tick is fine if --ticks ends first" with scenarios {
  zone = "t --lock 1-4 --size 6 --min 1 --low 2 --high 4 --vs 2,2,2"
  with_tool(() => {
    write_file("t", "0 1 2 3\n3 7\n10 7 4\n1234 5\n")
    expect run_command("{zone} --report") == no_room(2, 1234)
    expect_report(
      "{zone} --ticks 1234 --report",
      """
        set 1: min 1, low 2, high 4
        burst 10-1233: free 1, reclaimed 1, returned 0, stalls 0, unfinished
        total: accesses 6, faults 5, refaults 0, stalls 0, bursts 1, reclaimed 1, resident 4

        set 2: min 2, low 2, high 2
        total: accesses 6, faults 5, refaults 0, stalls 1, bursts 0, reclaimed 0, resident 4
        """,
    )

    expect run_command("{zone} --scale 100 -o a.ppm") == too_large("123500 by 2600")
    expect read_file_bytes("a.ppm") is none
  })
}
