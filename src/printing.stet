// Prints the report on each set of watermarks.
import io
import ./reports
import ./room
import ./traces { TickCount, Trace }
import ./zones { Settings }

pub data NotPrinted { error: io.Error }

// Only one set's numbers are in memory at a time.
pub fn print_report(trace: Trace, sets: [Settings], ticks: TickCount) {
  proved require room.all_have_room(trace, sets, ticks)

  // Each heading has the numbers that its set gives alone, and no set is left out.
  claim before reports.Report.text(report, number, settings) {
    number == reports.Report.text.calls.size + 1
      and sets.get(number - 1) == settings
      and report == reports.replay(trace, settings, ticks)
  }

  claim if succeeds { reports.Report.text.calls.size == sets.size }

  for at, settings in sets {
    if at > 0 { print("\n") }
    print(reports.replay(trace, settings, ticks).text(at + 1, settings))
  }
}

fn print(text: Str) {
  io.write_stdout(text) catch error { fail NotPrinted { error } }
}
