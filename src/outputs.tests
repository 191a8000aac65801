// No output damages the trace, however the trace arrives.
import sim
import tasks
import server/scenarios {
  CommandResult, main_host, read_file, read_file_bytes, run_command, write_file,
}
import ./harness {
  expect_report, file_names, not_a_ppm, refusal, sample, saved_by, small_picture, with_tool,
}
import ./model

test "the picture never replaces the trace" with scenarios {
  with_tool(() => {
    expect run_command("in -o ./in{each("", " --report")}")
      == refusal(2, "--out is the trace (see --help)")
    expect read_file("in") == sample
  })
}

test "a trace that's piped in isn't replaced by its picture" with scenarios {
  with_tool(() => {
    result = run_command("- -o in", input: sample)
    expect read_file("in") == sample
    expect result == not_a_ppm()
  })
}

test "a trace that tee records at --out isn't replaced by its picture" with scenarios {
  with_tool(() => {
    process = scenarios.start_command("- -o x")
    write_file("x", "")
    _ = tasks.sleep(1s)
    process.type_text("0 1 2 3\n")
    write_file("x", "0 1 2 3\n")
    process.close_input()
    expect process.wait_for_exit(1s) == 2 and read_file("x") == "0 1 2 3\n"
    expect process.stderr() == not_a_ppm().stderr
  })
}

table Holding | contents: Text? | is_replaced: Bool {
  missing     | none            | true
  empty       | ""              | true
  picture     | small_picture   | true
  trace       | sample          | false
  notes       | "notes"         | false
}

type PipeStep = send_line | wait(seconds: u16) | put(Holding)

fn put_at_out(holding: Holding) {
  if holding.contents is some(text) {
    write_file("out", text)
  } else {
    main_host().edit_disk(disk => { _ = disk.files.swap_remove("out") })
  }
}

test "however a piped trace arrives, it's read to its end, and --out is judged as it is then" (
  first: Holding,
  steps: List<PipeStep>,
) with scenarios {
  with_tool(() => {
    put_at_out(first)
    process = scenarios.start_command("- -o out --report")
    process.type_text(sample)
    var holding = first
    for step in steps {
      match step {
        :send_line => process.type_text("3 1\n")
        :wait(seconds) => _ = tasks.sleep(10ms + 1s * Int(seconds))
        :put(next) => {
          put_at_out(next)
          holding = next
        }
      }
    }

    expect process.wait_for_exit(1s) is none
    process.close_input()
    if holding.is_replaced {
      expect process.wait_for_exit(1s) == 0
      expect read_file_bytes("out") is some(file) and file == saved_by("in")
    } else {
      expect process.wait_for_exit(1s) == 2 and process.stdout() == ""
      expect read_file("out") == holding.contents
    }

    expect file_names() == ["in", "out"]
  })
}

test "a file that's put at --out while a piped trace's picture is unfinished is kept"
    with scenarios {
  operation = each(1..=40)
  with_tool(() => {
    whole = saved_by("in --scale 30")
    put_at_out(each(Holding.missing, Holding.picture))
    (result, was_finished) = sim.pause_at_file_operation(
      operation,
      1m,
      () => run_command("- --scale 30 -o out", input: sample),
      _ => {
        has_picture = main_host().edit_disk(disk => disk.files.any((_, file) => file == whole))
        put_at_out(:notes)
        has_picture
      },
    )

    if operation == 40 { expect was_finished is none }  // So no operation was left out.
    if was_finished == false {
      expect result == not_a_ppm()
      expect read_file("out") == "notes"
      expect file_names() == ["in", "out"]
    }
  })
}

// A pipe may filter or unpack its file, so the file needn't be anything like what's read.
test "a piped trace's picture only replaces a picture or an empty file" (rest: List<u8>)
    with scenarios {
  start = each<Text>("", "P", "P6", "# ", sample, model.any_header())
  earlier = concat([start, rest])
  with_tool(() => {
    write_file("earlier", earlier)
    result = run_command("- -o earlier", input: sample)
    if earlier.is_empty() or model.is_ppm(earlier) {
      expect result == CommandResult {} and read_file_bytes("earlier") == saved_by("in")
    } else {
      expect read_file_bytes("earlier") == earlier and result.exit_code == 2
    }
  })
}

test "a piped trace in any order and style replaces an empty file, and is reported" with scenarios {
  with_tool(() => {
    write_file("empty.ppm", "")
    expect_report(
      "- --size 6 --min 1 --low 2 --high 4 --report -o empty.ppm",
      """
        set 1: min 1, low 2, high 4
        burst 2-3: free 1, reclaimed 3, returned 2, stalls 0
        total: accesses 8, faults 7, refaults 2, stalls 0, bursts 1, reclaimed 3, resident 4
        """,
      input: "# out of order\r\n6 2 1\r2\t4 # and not 9\n\n  0 3 1 0x2\r\n02 5 3\n",
    )

    expect read_file_bytes("empty.ppm")?.strip_prefix("P6\n7 11\n255\n")?.size == 7 * 11 * 3
  })
}
