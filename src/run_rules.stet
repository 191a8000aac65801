// What the claims on `run` ask about the calls that it has made so far. Only claims use these.
part of main

// These are the trace that was read, the options' sets, and the ticks that the options ask for.
spec fn is_as_asked(options: Options, trace: Trace, sets: [Settings], ticks: Int) -> Bool {
  last command_line.sets_from(given) returned chosen
    and identical(given, options)
    and sets == chosen
    and last parser.parse(_, _) returned parsed
    and identical(parsed, trace)
    and ticks == (options.ticks else trace.length())
}

spec fn are_the_locks(options: Options, locks: [Lock]) -> Bool {
  last command_line.locks_from(given) returned chosen
    and identical(given, options)
    and locks == chosen
}

spec fn are_the_replays(options: Options, replays: [Replay]) -> Bool {
  any strips.replay_each(trace, sets, ticks) returned made {
    identical(replays, made) and is_as_asked(options, trace, sets, ticks)
  }
}

// It has the options' scale, and space for every set and every page of the trace.
spec fn is_the_layout(options: Options, layout: Layout) -> Bool {
  last Layout.of(_, rows, scale, strip_count) returned laid_out
    and identical(layout, laid_out)
    and scale == options.scale
    and strip_count == 1 + options.vs.size
    and last parser.parse(_, _) returned parsed
    and rows == parsed.page_count
}

spec fn is_over_limit(trace: Trace, ticks: Int, scale: Int, strip_count: Int) -> Bool {
  ticks * scale * picture.height_of(trace.page_count, scale, strip_count) > 250_000_000
}

spec fn asks_for_too_many_pixels(options: Options) -> Bool {
  any parser.parse(_, _) returned trace {
    ticks = options.ticks else trace.length()
    options.out is not none
      and not trace.accesses.is_empty()
      and is_over_limit(trace, ticks, options.scale, 1 + options.vs.size)
  }
}

spec fn has_a_set_without_room(options: Options) -> Bool {
  any parser.parse(_, _) returned trace {
    last command_line.sets_from(_) returned sets
      and not room.all_have_room(trace, sets, options.ticks else trace.length())
  }
}

spec fn out_has_passed_its_check(options: Options) -> Bool {
  last outputs.keep_picture_off_trace(checked, _) returned _
    and identical(checked.file(), options.out?.path())
}

spec fn has_written_nothing() -> Bool {
  io.save_or_print never called
    and file_changes.save_by_writer never called
    and io.write_stdout never called
}
