// Which files count as a PPM, and so may be replaced by a piped trace's picture.
import server/scenarios { read_file, read_file_bytes, run_command, write_file }
import ./harness { expect_report, not_a_ppm, sample, saved_by, with_tool }
import ./model

table Start   | text: Str                 | is_ppm: Bool {
  shortest    | "P3 1 1 1"                | true
  comments    | "P6#a\n1#b\r1#c\n#d\n255" | true
  pixels      | "P6\t1\u{b}1\u{c}255abc"  | true
  magic       | "P6\n"                    | false
  no_space    | "P61 1 255"               | false
  two_numbers | "P6 10 10 "               | false
  commented   | "P6 1 1 # 255"            | false
  word        | "P6 1x 1 255"             | false
  signed      | "P6 1 1 -255"             | false
  gray        | "P5 1 1 255"              | false
  indented    | " P6 1 1 255"             | false
}

test "a PPM is P6 or P3 and three numbers, each after white space or comments" with scenarios {
  with_tool(() => {
    for start in Start.all {
      expect model.is_ppm(start.text) == start.is_ppm
      write_file("out", start.text)
      expect run_command("- -o out", input: sample).exit_code == if start.is_ppm { 0 } else { 2 }
      expect (read_file_bytes("out") == start.text.bytes) != start.is_ppm
    }
  })
}

test "notes that begin with P6 aren't taken for a PPM" with scenarios {
  with_tool(() => {
    write_file("notes.txt", "P6 lab notes\n")
    expect run_command("- --report -o notes.txt", input: "0 1 2 3\n4 4 5\n9 1\n") == not_a_ppm()
    expect read_file("notes.txt") == "P6 lab notes\n"
  })
}

test "a piped trace's picture replaces a plain PPM" with scenarios {
  with_tool(() => {
    write_file("old.ppm", "P3\n# one black pixel\n1 1\n255\n0 0 0\n")
    expect_report(
      "- --size 6 --min 1 --low 2 --high 4 --report -o old.ppm",
      """
        set 1: min 1, low 2, high 4
        burst 4-5: free 1, reclaimed 3, returned 1, stalls 0
        total: accesses 6, faults 6, refaults 1, stalls 0, bursts 1, reclaimed 3, resident 3
        """,
      input: "0 1 2 3\n4 4 5\n9 1\n",
    )

    write_file("t", "0 1 2 3\n4 4 5\n9 1\n")
    expect read_file_bytes("old.ppm") == saved_by("t --size 6 --min 1 --low 2 --high 4")
  })
}
