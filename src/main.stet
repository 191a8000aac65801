// The command: it reads a trace, replays it, and saves the picture or prints the report.
must only panic explicitly

import cli
import file_changes
import io
import ./command_line { Options }
import ./inputs
import ./outputs
import ./picture { Factor, Layout }
import ./reports
import ./room
import ./saving
import ./strips { TickCount }
import ./traces { Trace }
import ./zones { Settings }

// Only one set's numbers are in memory at a time.
fn print_report(trace: Trace, sets: [Settings], ticks: TickCount) {
  proved require room.all_have_room(trace, sets, ticks)

  // Each heading has the numbers that its set gives alone, and no set is left out.
  claim before reports.Report.text(report, number, settings) {
    number == reports.Report.text.calls.size + 1
      and sets.get(number - 1) == settings
      and report == reports.replay(trace, settings, ticks)
  }

  claim if succeeds { reports.Report.text.calls.size == sets.size }

  for at, settings in sets {
    if at > 0 { io.write_stdout("\n") }
    io.write_stdout(reports.replay(trace, settings, ticks).text(at + 1, settings))
  }
}

type NotSaved { error: io.Error }
type NotPrinted { error: io.Error }

fn run(options: Options) {
  // What's drawn is the replay of the trace that was read, with each of the options' sets.
  claim before picture.draw(drawn, _, _) {
    any strips.replay_each(replayed, replayed_with, count) returned replays {
      identical(drawn, replays)
        and last command_line.sets_from(given) returned chosen
        and identical(given, options)
        and replayed_with == chosen
        and last traces.parse(_, _) returned parsed
        and identical(parsed, replayed)
        and count == (options.ticks else replayed.length())
    }
  }

  // The trace is read with the options' locks, which every set then shares.
  claim before traces.parse(_, locked) {
    last command_line.locks_from(given) returned chosen
      and identical(given, options)
      and locked == chosen
  }

  // It's drawn at the options' scale, with room for every set and every page of the trace.
  claim before picture.draw(_, drawn_in, _) {
    last Layout.of(_, rows, scale, strip_count) returned laid_out
      and identical(drawn_in, laid_out)
      and scale == options.scale
      and strip_count == 1 + options.vs.size
      and last traces.parse(_, _) returned parsed
      and rows == parsed.page_count
  }

  // A run is refused for its size just when the picture that was asked for is too large.
  claim (fails picture.TooLarge) == any traces.parse(_, _) returned parsed {
    width = (options.ticks else parsed.length()) * options.scale
    height = picture.height_of(parsed.page_count, options.scale, 1 + options.vs.size)
    options.out is not none and not parsed.accesses.is_empty() and width * height > 250_000_000
  }

  // No tick is replayed, and nothing is saved or printed, for a picture that's too large.
  claim before strips.replay_each(replayed, replayed_with, count) {
    count * options.scale
        * picture.height_of(replayed.page_count, options.scale, replayed_with.size)
      <= 250_000_000
  }

  claim before io.save_or_print(_, _) { strips.replay_each returned _ }
  claim before file_changes.save_by_writer(_, _, _) { strips.replay_each returned _ }

  // --out is only judged once the whole trace has arrived, and nothing is drawn unless it passed.
  claim before outputs.keep_picture_off_trace(_, _) { io.Reader.read_all returned _ }
  claim before picture.draw(_, _, _) {
    last outputs.keep_picture_off_trace(checked, _) returned _
      and identical(checked.file(), options.out?.path())
  }

  // A run is only refused for its locks if a set has no room for them, and then writes nothing.
  claim if fails room.NoRoom(_) {
    io.save_or_print never called
      and file_changes.save_by_writer never called
      and io.write_stdout never called
      and any traces.parse(_, _) returned parsed {
        last command_line.sets_from(_) returned chosen
          and not room.all_have_room(parsed, chosen, options.ticks else parsed.length())
      }
  }

  // A run with --out only succeeds if the whole picture was drawn and saved.
  claim if succeeds and options.out is not none { saving.was_saved() and picture.draw returned _ }

  // The report is of the same trace, sets and ticks, whether or not there's a picture.
  claim before print_report(reported, reported_with, count) {
    last command_line.sets_from(given) returned chosen
      and identical(given, options)
      and reported_with == chosen
      and last traces.parse(_, _) returned parsed
      and identical(parsed, reported)
      and count == (options.ticks else reported.length())
  }

  // It's printed just when it's asked for, and only after any picture has been saved.
  claim if succeeds and options.report { print_report returned _ }
  claim before io.write_stdout(_) {
    options.report and (options.out is none or saving.was_saved())
  }

  // A report alone makes no strip.
  claim if options.out is none { strips.replay_each never called }

  destination = command_line.destination_from(options)
  sets = command_line.sets_from(options)
  locks = command_line.locks_from(options)
  input = inputs.read_whole(options.trace.path())
  source = input.source
  outputs.check_for_clashes(source, destination, options.report) catch io.Error(error) {
    fail NotSaved { error }
  }

  trace = input.into_trace(locks)
  ticks: Int = options.ticks else trace.length()
  if destination is some(out) {
    strip_count = Factor.of(sets.size) else panic("no command line holds billions of options")
    layout = Layout.of(ticks, trace.page_count, options.scale, strip_count)
    room.check(trace, sets, ticks)  // A picture's size is reported first.
    replays = strips.replay_each(trace, sets, ticks)
    saving.save(out, source, add => picture.draw(replays, layout, add)) catch io.Error(error) {
      fail NotSaved { error }
    }
  } else {
    room.check(trace, sets, ticks)
  }

  if options.report {
    print_report(trace, sets, ticks) catch error { fail NotPrinted { error } }
  }
}

fn size_message(size: picture.TooLarge) -> LogLine {
  var message: LogLine = "the picture would be {size.width} by {size.height} pixels,"
  message.add(" and the limit is {picture.max_pixels} in all: lower --ticks or --scale")
  message
}

// Reports a run that the options rule out, as cli does its own mistakes, with exit code 2.
fn refuse(message: LogLine) -> u8 { cli.report(cli.invalid("heatstrip", message)) }

fn main() -> u8 {
  run(cli.read<Options>("heatstrip")) catch e {
    return match e {
      cli.Error(error) => cli.report(error)
      command_line.BadOption(bad) => refuse(bad.message)
      outputs.Clash(clash) => refuse(clash.message)
      io.Error(error) => io.report(2, "heatstrip: {error}")
      traces.InvalidLine(line) =>
        io.report(1, "heatstrip: line {line.line_number}: {line.problem.message}")
      inputs.NoAccesses(_) => io.report(1, "heatstrip: the trace has no accesses")
      picture.TooLarge(size) => refuse(size_message(size))
      room.NoRoom(failure) => refuse(failure.message())
      NotSaved(failure) => io.report(3, "heatstrip: the picture wasn't saved: {failure.error}")
      NotPrinted(failure) => io.report(3, "heatstrip: the report wasn't printed: {failure.error}")
    }
  }

  0
}
