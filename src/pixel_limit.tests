// Runs whose pictures are at the limit of 250,000,000 pixels, or over it.
import sim
import server/scenarios { main_host, read_file, run_command, write_file }
import ./harness {
  line_with, refusal, sample, saved_by, small_picture, timestamps, too_large, with_tool,
}

// This --out can't be saved, so that a run that isn't refused doesn't go on to fill the disk.
test "a trace whose ticks are a clock's milliseconds is refused" with scenarios {
  with_tool(() => {
    expect run_command("- -o missing/out", input: line_with(3_600_000, 300))
      == too_large("3600001 by 306")
  })
}

test "a picture is refused from the first tick that takes it over the limit" (pages: u8)
    with scenarios {
  set_time_limit(120s)  // A picture that just fits is replayed, for up to 35 million ticks.
  page_count = 1 + Int(pages)
  scale = sim.one_of([1, 2, 3, 10, 125, 900])
  height = (6 + page_count) * scale
  most_ticks = 250_000_000 / (height * scale)
  has_ticks_option = Sim.below(2) == 0
  with_tool(() => {
    for ticks in [most_ticks, most_ticks + 1] {
      result = if has_ticks_option {
        run_command("- --scale {scale} --ticks {ticks} -o x/out", input: line_with(0, page_count))
      } else {
        run_command("- --scale {scale} -o x/out", input: line_with(ticks - 1, page_count))
      }

      if ticks == most_ticks {
        // A picture that's allowed gets as far as the folder that's missing.
        expect result == refusal(3, "the picture wasn't saved: \"x/out\": no such file or folder")
      } else {
        expect result == too_large("{ticks * scale} by {height}")
      }
    }
  })
}

table Oversize | input: Text              | options: Str                            | size: Str {
  seconds      | timestamps               | ""                                      | "1700000001 by 7"
  last_tick    | "2147483646 1"           | ""                                      | "2147483647 by 7"
  milliseconds | line_with(3_600_000, 64) | ""                                      | "3600001 by 70"
  one_tick     | "0 1 2 3 4"              | "--ticks 26 --scale 1000"               | "26000 by 10000"
  one_pixel    | line_with(0, 35)         | "--ticks 6097561"                       | "6097561 by 41"
  scale        | sample                   | "--scale 1000000000"                    | "4000000000 by 9000000000"
  two_sets     | "0 1 2 3 4"              | "--vs 4,24,48 --ticks 12 --scale 1000"  | "12000 by 22000"
  largest      | "0 1"                    | "--ticks 2147483647 --scale 2147483647" | "4611686014132420609 by 15032385529"
}

test "a picture that's too large gets its message, and nothing is written" with scenarios {
  oversize = each(Oversize.all)
  out = each("new", "earlier", "-", "missing/out")
  with_tool(() => {
    write_file("in", oversize.input)
    write_file("earlier", small_picture)
    changes = main_host().edit_disk(disk => disk.changes_tried)
    expect run_command("{each("in", "-")} {oversize.options} -o {out}", input: oversize.input)
      == too_large(oversize.size)
    expect main_host().edit_disk(disk => disk.changes_tried) == changes
    expect read_file("earlier") == small_picture and read_file("new") is none
  })
}

test "a picture of exactly 250,000,000 pixels is allowed" with scenarios {
  with_tool(() => {
    expect run_command("- --ticks 25 --scale 1000 -o x/out", input: "0 1 2 3 4")
      == refusal(3, "the picture wasn't saved: \"x/out\": no such file or folder")
  })
}

test "a trace with a far-off tick is drawn if --ticks makes its picture small" with scenarios {
  with_tool(() => {
    expect saved_by("- --ticks 10", timestamps) == saved_by("- --ticks 10", "0 1")
  })
}
