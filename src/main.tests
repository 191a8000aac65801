// Whole runs: the picture that they save, and the order in which mistakes are reported.
import sim
import server/scenarios { read_file_bytes, run_command, write_file }
import ./harness {
  not_a_ppm, options_for, pixels_of, refusal, sample, saved_by, timestamps, too_large,
  vs_options_for, with_tool,
}
import ./model

test "a trace is read from a file or from standard input" with scenarios {
  with_tool(() => {
    file = saved_by("in")
    expect file.strip_prefix("P6\n4 9\n255\n")?.size == 4 * 9 * 3
    expect saved_by("-", sample) == file
  })
}

test "--ticks cuts a trace short or runs on after it, and --scale enlarges it" with scenarios {
  with_tool(() => {
    expect saved_by("in --ticks 2").starts_with("P6\n2 9\n")
    expect saved_by("in --ticks 50 --scale 2").starts_with("P6\n100 18\n")
  })
}

test "every pixel of the saved picture matches the model" (bursts: u8) with scenarios {
  accesses = model.any_accesses(1 + bursts % 12)
  settings = model.any_settings()
  ticks = 1 + Sim.below(60)
  scale = 1 + Sim.below(3)
  text = model.as_text(accesses)
  with_tool(() => {
    file = saved_by("- {options_for(settings)} --ticks {ticks} --scale {scale}", text)
    model.expect_picture(file, accesses, settings, ticks, scale)
  })
}

test "each set's strip is the picture that its watermarks give alone" (bursts: u8) with scenarios {
  accesses = model.any_accesses(1 + bursts % 12)
  sets = model.any_sets()
  ticks = 1 + Sim.below(60)
  scale = 1 + Sim.below(3)
  text = model.as_text(accesses)
  with_tool(() => {
    shared = "- --ticks {ticks} --scale {scale}"
    alone = sets.map(set => copy pixels_of(saved_by("{shared} {options_for(set)}", text)))
    width = ticks * scale
    stacked = alone.join(List.filled(2 * scale * width * 3, u8(255)))
    expect saved_by("{shared} {options_for(sets[0])}{vs_options_for(sets[1..])}", text)
      == concat(["P6\n{width} {stacked.size / (width * 3)}\n255\n", stacked])
  })
}

test "a page keeps its row if --ticks ends the picture before its first access" with scenarios {
  with_tool(() => {
    file = saved_by("- --ticks 1", "0 5\n1 4")
    expect file.starts_with("P6\n1 8\n")
    expect file.last_items(6) == [0x2b, 0x2b, 0x2b, 0xff, 0xf3, 0xb0]
  })
}

test "any other mistake is reported before a picture's size" with scenarios {
  with_tool(() => {
    write_file("far", timestamps)
    expect run_command("far --min 9 -o out") == refusal(2, "--min 9 is above --low 8 (see --help)")
    expect run_command("far -o far") == refusal(2, "--out is the trace (see --help)")
    expect run_command("- -o far", input: timestamps) == not_a_ppm()
    expect run_command("- -o out", input: "{timestamps}5 oops\n")
      == refusal(1, "line 3: expected a page number, such as 42 or 0x2a")
    expect run_command("- --ticks 2000000000 -o out", input: "# empty")
      == refusal(1, "the trace has no accesses")
  })
}

test "a bad trace is refused" with scenarios {
  with_tool(() => {
    expect run_command("- -o out", input: "0 1\n1 x")
      == refusal(1, "line 2: expected a page number, such as 42 or 0x2a")
    expect run_command("- -o out", input: "# empty") == refusal(1, "the trace has no accesses")
    expect run_command("x -o out") == refusal(2, "\"x\": no such file or folder")
    expect read_file_bytes("out") is none
  })
}

test "a picture that's refused or isn't saved means no report" with scenarios {
  with_tool(() => {
    write_file("t", "0 1 2 3 4\n")
    expect run_command("t --vs 4,24,48 --ticks 12 --scale 1000 --report -o a.ppm")
      == too_large("12000 by 22000")
    expect run_command("t --report -o t") == refusal(2, "--out is the trace (see --help)")
    write_file("t", "0 1\n")
    expect run_command("t --report --vs 4,24,48 -o missing/a.ppm")
      == refusal(3, "the picture wasn't saved: \"missing/a.ppm\": no such file or folder")
  })
}

test "a bad --vs or a bad trace means no report, and the --vs is reported first" with scenarios {
  with_tool(() => {
    write_file("t", "0 1\n5 oops\n")
    expect run_command("t --report --vs 4,24,48 --vs 4,24,70")
      == refusal(2, "--vs \"4,24,70\" needs MIN <= LOW <= HIGH <= 64 and MIN < 64 (see --help)")
    expect run_command("t --report")
      == refusal(1, "line 2: expected a page number, such as 42 or 0x2a")
    expect run_command("- --report", input: "# empty") == refusal(1, "the trace has no accesses")
    write_file("t", "# nothing yet\n\n")
    expect run_command("t --report") == refusal(1, "the trace has no accesses")
    expect run_command("- --report --ticks 1", input: "0 1\n2147483647 1")
      == refusal(1, "line 2: expected a tick from 0 to 2147483646")
  })
}
