// The command: it takes a run through its steps, and gives each failure an exit code.
must only panic explicitly

part run_rules

import cli
import file_changes
import io
import ./command_line { Options }
import ./inputs
import ./locking { Lock }
import ./outputs { Destination }
import ./parser
import ./picture { Layout, Scale, StripCount }
import ./printing
import ./room
import ./saving
import ./strips { Replay }
import ./traces { RunLength, Trace }
import ./zones { Settings }

// The picture that a run is to draw.
data Drawing { out: Destination, layout: Layout }

type NotSaved { error: io.Error }

// The steps are in the order in which mistakes are reported, and none writes until all have passed.
fn run(options: Options) {
  // The picture and the report are of the trace that was read, as the options ask.
  claim before parser.parse(_, locked) { are_the_locks(options, locked) }
  claim before picture.draw(drawn, _, _) { are_the_replays(options, drawn) }
  claim before picture.draw(_, drawn_in, _) { is_the_layout(options, drawn_in) }
  claim before printing.print_report(reported, reported_with, count) {
    is_as_asked(options, reported, reported_with, count)
  }

  // --out is only judged once the whole trace has arrived, and nothing is drawn unless it passed.
  claim before outputs.keep_picture_off_trace(_, _) { io.Reader.read_all returned _ }
  claim before picture.draw(_, _, _) { out_has_passed_its_check(options) }

  // Just the pictures that are too large are refused for their size, before any replay or save.
  claim (fails picture.TooLarge) == asks_for_too_many_pixels(options)
  claim before strips.replay_each(replayed, replayed_with, count) {
    not is_over_limit(replayed, count, options.scale, replayed_with.size)
  }

  claim before io.save_or_print(_, _) { strips.replay_each returned _ }
  claim before file_changes.save_by_writer(_, _, _) { strips.replay_each returned _ }

  // A run is only refused for its locks if a set has no room for them, and then writes nothing.
  claim if fails room.NoRoom(_) { has_written_nothing() and has_a_set_without_room(options) }

  // A run makes just what it's asked for, and saves any picture before it prints the report.
  claim if succeeds and options.out is not none { saving.was_saved() and picture.draw returned _ }
  claim if options.out is none { strips.replay_each never called }
  claim if succeeds and options.report { printing.print_report returned _ }
  claim before io.write_stdout(_) {
    options.report and (options.out is none or saving.was_saved())
  }

  destination = command_line.destination_from(options)
  sets = command_line.sets_from(options)
  locks = command_line.locks_from(options)
  input = inputs.read_whole(options.trace.path())
  source = input.source

  // An --out that can't be looked at couldn't be saved either.
  outputs.check_for_clashes(source, destination, options.report) catch io.Error(error) {
    fail NotSaved { error }
  }

  trace = input.into_trace(locks)
  ticks: Int = options.ticks else trace.length()
  drawing = destination.map(out => Drawing.new(out, trace, sets, ticks, options.scale))
  room.check(trace, sets, ticks)
  if drawing is some(Drawing { out, layout }) {
    replays = strips.replay_each(trace, sets, ticks)
    saving.save(out, source, add => picture.draw(replays, layout, add)) catch io.Error(error) {
      fail NotSaved { error }
    }
  }

  if options.report { printing.print_report(trace, sets, ticks) }
}

fn Drawing.new(
  out: Destination,
  trace: Trace,
  sets: [Settings],
  ticks: RunLength,
  scale: Scale,
) -> Drawing {
  strip_count = StripCount.of(sets.size) else panic("no command line holds billions of options")
  Drawing { out, layout: Layout.of(ticks, trace.page_count, scale, strip_count) }
}

// Exit code 2 and a pointer to --help, as for the mistakes that cli finds itself.
fn refuse(message: LogLine) -> u8 { cli.report(cli.invalid("heatstrip", message)) }

fn complain(code: u8, message: LogLine) -> u8 { io.report(code, "heatstrip: {message}") }

pub fn main() -> u8 {
  run(cli.read<Options>("heatstrip")) catch e {
    return match e {
      cli.Error(error) => cli.report(error)
      command_line.BadOption(bad) => refuse(bad.message)
      io.Error(error) => complain(2, "{error}")
      outputs.Clash(clash) => refuse(clash.message)
      parser.InvalidLine(line) => complain(1, "line {line.line_number}: {line.problem.message}")
      inputs.NoAccesses(_) => complain(1, "the trace has no accesses")
      picture.TooLarge(size) => refuse(size.message())
      room.NoRoom(failure) => refuse(failure.message())
      NotSaved(failure) => complain(3, "the picture wasn't saved: {failure.error}")
      printing.NotPrinted(failure) => complain(3, "the report wasn't printed: {failure.error}")
    }
  }

  0
}
