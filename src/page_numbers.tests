// Whole runs with page numbers up to the limit, and past it.
import server/scenarios { read_file_bytes, run_command, write_file }
import ./harness {
  expect_report, lock_options_for, options_for, pixels_of, refusal, saved_at, vs_options_for,
  with_tool,
}
import ./model

test "kernel addresses are pages, and their rows go by their true values" with scenarios {
  with_tool(() => {
    write_file("t", "0 0xffff888000001000\n1 0X2A 42\n2 18446744073709551615 0xffffffffffffffff\n")
    expect_report(
      "t --report -o a.ppm",
      """
        set 1: min 4, low 8, high 20
        total: accesses 5, faults 3, refaults 0, stalls 0, bursts 0, reclaimed 0, resident 3
        """,
    )

    file = saved_at("a.ppm")
    expect file.starts_with("P6\n3 9\n")
    rows = pixels_of(file).chunks(3 * 3).list()
    expect rows[6..].map(row => row.chunks(3).list().count(pixel => pixel == [0x2b, 0x2b, 0x2b]))
      == [1, 0, 2]
  })
}

test "a lock may cross 2^63, or take every page" with scenarios {
  zone = "--size 6 --min 1 --low 2 --high 4 --report"
  with_tool(() => {
    write_file(
      "t",
      "0 0x7ffffffffffffffe 0x7fffffffffffffff 0x8000000000000000 0x8000000000000001 7\n"
        + "5 0x7fffffffffffffff 9223372036854775808 0x8000000000000001\n",
    )
    expect_report(
      "t --lock 0x7fffffffffffffff-0X8000000000000000 {zone}",
      """
        set 1: min 1, low 2, high 4
        burst 0-1: free 1, reclaimed 3, returned 1, stalls 0
        total: accesses 8, faults 6, refaults 1, stalls 0, bursts 1, reclaimed 3, resident 3
        """,
    )

    write_file("t", "0 1 2 0xffff888000001000\n4 4 5\n9 1\n")
    expect_report(
      "t --lock 0-0xffffffffffffffff {zone}",
      """
        set 1: min 1, low 2, high 4
        burst 4-9: free 1, reclaimed 0, returned 0, stalls 0, unfinished
        total: accesses 6, faults 5, refaults 0, stalls 0, bursts 1, reclaimed 0, resident 5
        """,
    )
  })
}

test "a page number that's too large is refused with the limit" with scenarios {
  number = each("0x10000000000000000", "0X10000000000000000", "18446744073709551616")
  with_tool(() => {
    expect run_command("- --report", input: "0 1\n1 {number}\n")
      == refusal(1, "line 2: expected a page number up to 0xffffffffffffffff")
    for value in ["{number}", "0-{number}", "{number}-0", "x-{number}", "1-2-{number}"] {
      result = run_command("in --lock {value} --report")
      expect result.exit_code == 2 and result.stdout == ""
      expect result.stderr.replace("\"", "")
        == "heatstrip: --lock {value} goes past the last page, 0xffffffffffffffff (see --help)\n"
    }
  })
}

test "renumbering the pages and the locks in order changes no pixel and no number" (bursts: u8)
    with scenarios {
  accesses = model.any_accesses(1 + bursts % 12)
  locks = model.any_locks()
  sets = model.any_sets()
  numbers = model.any_numbers(24)
  renumbered = accesses
    .map(access => "{access.tick} {model.in_any_notation(numbers[Int(access.page)])}\n")
    .join("")
  relocked = locks.map(lock => {
    first = model.in_any_notation(numbers[Int(lock.first)])
    " --lock {first}-{model.in_any_notation(numbers[Int(lock.last)])}"
  })

  text = model.as_text(accesses)
  arguments = "- --report {options_for(sets[0])}{vs_options_for(sets[1..])}"
  with_tool(() => {
    plain = run_command("{arguments}{lock_options_for(locks)} -o plain", input: text)
    expect plain.exit_code == 0 or plain.stderr.contains("no page to evict")
    expect run_command("{arguments}{relocked.join("")} -o renumbered", input: renumbered) == plain
    expect read_file_bytes("renumbered") == read_file_bytes("plain")
  })
}
