// README.md's defaults and examples are the program's.
import server/scenarios { run_command, write_file }
import ./harness { saved_at, saved_by, with_tool }
import ./locking { Lock }
import ./model
import ./parser
import ./strips
import ./zones { Settings }

const readme: [u8] = embed "../README.md"
const example: [u8] = embed "../examples/server.trace"

// Reads an option's default from README.md's table, so that neither can change without the other.
fn documented(option: Str) -> Int {
  text = readme.utf8_lossy()
  row = text.lines().first_where(line => line.starts_with("| `{option}` |"))
    else panic("the option has no row")
  cell = row.split('|').get(2) else panic("the row has no default")
  cell.trim().to_int() else panic("the default isn't a number")
}

fn documented_settings() -> Settings {
  Settings {
    size: documented("--size"),
    min: documented("--min"),
    low: documented("--low"),
    high: documented("--high"),
    batch: documented("--batch"),
    age_every: documented("--age-every"),
    generations: documented("--generations"),
  }
}

test "--help gives README.md's defaults" with scenarios {
  with_tool(() => {
    help = run_command("--help").stdout
    for option in "--size --min --low --high --batch --age-every --generations --scale".words() {
      line = help.lines().first_where(each => each.starts_with("  {option} "))
        else panic("the option has no help")
      expect line.ends_with("({documented(option)} by default)")
    }
  })
}

test "with no options, the example is drawn by README.md's defaults" with scenarios {
  text = example.utf8_lossy()
  accesses = model.as_written(parser.parse(text))
  with_tool(() => {
    file = saved_by("-", text)
    model.expect_picture(file, accesses, documented_settings(), 400, documented("--scale"))
  })
}

// The length of each run of ticks on which kswapd worked.
fn burst_lengths(strip: strips.Strip) -> List<Int> {
  runs = strip.chunks_by(column => column.reclaimed > 0)
  runs.filter(run => run[0].reclaimed > 0).map(run => Int(run.size))
}

test "as README.md says, wider watermarks give sooner and longer bursts, and fewer stalls" {
  trace = parser.parse(example.utf8_lossy())
  usual = strips.replay(trace, documented_settings(), 400)
  wide = strips.replay(trace, Settings { ..documented_settings(), low: 24, high: 48 }, 400)
  first_wake = usual.find_where(column => column.reclaimed > 0) else panic("kswapd never woke")
  expect wide[..first_wake].any(column => column.reclaimed > 0)
  expect burst_lengths(wide).sum() / burst_lengths(wide).size
    > burst_lengths(usual).sum() / burst_lengths(usual).size
  expect 2 * wide.sum(column => column.stalls) < usual.sum(column => column.stalls)
}

// Whether README.md shows this as the whole of what a command prints.
fn is_shown(report: Str) -> Bool {
  indented = report.lines().map(line => if line.is_empty() { "\n" } else { "    {line}\n" })
  readme.contains("prints:\n\n{indented.join("")}\n")
}

test "README.md's first example runs as shown" with scenarios {
  arguments = "examples/server.trace --report --scale 3 -o tmp/server.ppm"
  expect readme.contains("    tmp/heatstrip {arguments}\n")
  with_tool(() => {
    write_file("examples/server.trace", example)
    write_file("tmp/heatstrip", "")
    result = run_command(arguments)
    expect result.exit_code == 0 and is_shown(result.stdout)
    expect saved_at("tmp/server.ppm").starts_with("P6\n1200 378\n")
  })
}

test "README.md's comparison is what the example gives" with scenarios {
  with_tool(() => {
    report = run_command("- --vs 4,24,48 --report", input: example.utf8_lossy()).stdout
    expect report.contains("refaults 154, stalls 39") and report.contains("refaults 171, stalls 12")
    expect is_shown(report)
  })
}

test "README.md's locks give what it says on the example" with scenarios {
  text = example.utf8_lossy()
  with_tool(() => {
    result = run_command("- --lock 0-11 --report -o out", input: text)
    total = result.stdout.lines().last() else panic("nothing was printed")
    expect total.contains("refaults 144") and readme.contains("ends with:\n\n    {total}\n")

    // The example's first 12 rows are its pages 0 to 11.
    file = saved_at("out")
    locks = [Lock { first: 0, last: 11 }]
    model.expect_picture(
      file,
      model.as_written(parser.parse(text)),
      documented_settings(),
      400,
      1,
      locks,
    )
    too_many = run_command("- --lock 0-47 --report", input: text).stdout
    expect too_many.contains("burst 76-399: ") and too_many.contains(", unfinished\n")
  })
}
