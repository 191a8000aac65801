// What the options set, and which are refused.
import server/scenarios { read_file_bytes, run_command, write_file }
import ./harness { refusal, saved_by, with_tool }
import ./parser
import ./picture { Layout }
import ./strips

test "each option sets its own part of the zone" with scenarios {
  text = "0 0 1 2 3 4 5 6 7 8 9 10\n8 11 12 13\n10 14 15\n39 0"
  settings = Settings { size: 9, min: 1, low: 2, high: 7, batch: 4, age_every: 5, generations: 6 }
  layout = Layout.of(40, 16, 1, 1)
  var expected = List<u8>()
  replays = strips.replay_each(parser.parse(text), [settings], 40)
  picture.draw(replays, layout, piece => expected.extend(piece))
  with_tool(() => {
    options = "--size 9 --min 1 --low 2 --high 7 --batch 4 --age-every 5 --generations 6"
    expect saved_by("- {options}", text) == expected
  })
}

test "the largest numbers that the options take are drawn" with scenarios {
  most = 1 << 56
  with_tool(() => {
    _ = saved_by("in --size {most} --min {most - 1} --low {most} --high {most}")
    _ = saved_by("in --batch {Int.max_value()} --age-every {Int.max_value()} --generations 64")
  })
}

test "a run needs a picture or a report, and can't print both" with scenarios {
  with_tool(() => {
    expect run_command("in") == refusal(2, "--out is needed (see --help)")
    expect run_command("in --vs 4,24,48") == refusal(2, "--out is needed (see --help)")
    expect run_command("in --report -o -")
      == refusal(2, "--out is standard output, which --report needs (see --help)")
  })
}

table Mistake | arguments: Str               | message: Str {
  min         | "--min 9"                    | "--min 9 is above --low 8"
  low         | "--low 21"                   | "--low 21 is above --high 20"
  high        | "--size 19"                  | "--high 20 is above --size 19"
  min_is_size | "--size 4 --low 4 --high 4"  | "--min 4 leaves no page to use"
  huge_zone   | "--size 9223372036854775807" | "--size must be at least 0, and not too large"
  no_batch    | "--batch 0"                  | "--batch must be at least 1"
  generations | "--generations 1"            | "--generations must be 2 to 64"
  no_ticks    | "--ticks 0"                  | "--ticks must be 1 to 2147483647"
  huge_scale  | "--scale 2147483648"         | "--scale must be 1 to 2147483647"
}

test "options that make no sense are refused" with scenarios {
  with_tool(() => {
    for mistake in Mistake.all {
      expect run_command("in -o out {mistake.arguments}")
        == refusal(2, "{mistake.message} (see --help)")
    }

    expect read_file_bytes("out") is none
  })
}

test "a --vs that isn't three decimal numbers between commas is refused" with scenarios {
  values = [
    "4,8", "4,8,20,", ",8,20", "4,8,20,30", "4,,20", "4;8;20", "-0,8,20", "+4,8,20", "4,8,0x14",
    "4,8,2.0", "4,8,99999999999999999999",
  ]

  with_tool(() => {
    for value in values {
      expect run_command("in -o out --vs 4,8,20 --vs {value}") == refusal(
        2,
        "--vs \"{value}\" must be MIN,LOW,HIGH, in decimal and up to --size (see --help)",
      )
    }

    expect read_file_bytes("out") is none
  })
}

test "a --vs that breaks the rule for watermarks is refused, with its value" with scenarios {
  with_tool(() => {
    for value in ["9,8,20", "4,21,20", "4,8,31", "30,30,30", "04,8,031"] {
      expect run_command("in -o out --size 30 --vs {value}")
        == refusal(2, "--vs \"{value}\" needs MIN <= LOW <= HIGH <= 30 and MIN < 30 (see --help)")
    }

    expect read_file_bytes("out") is none
    _ = saved_by("in --size 30 --vs 0,0,0 --vs 29,30,30 --vs 04,08,020")
  })
}

test "a bad --lock is refused with its value, before the trace is read" with scenarios {
  with_tool(() => {
    write_file("t", "0 1 2 3\n4 4 5\n9 1\n")
    for value in ["3-1", "1,2", "-1", "1-", "1-2-3", "0x", "0x10-15", "0X"] {
      for trace in ["t", "missing"] {
        result = run_command("{trace} --lock 1 --lock {value} --report")
        expect result.exit_code == 2 and result.stdout == ""
        expect result.stderr.replace("\"", "")
          == "heatstrip: --lock {value} must be a page, or FIRST-LAST with FIRST <= LAST (see --help)\n"
      }
    }
  })
}
