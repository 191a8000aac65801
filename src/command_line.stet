// The options, and the settings and locks that they stand for.
import cli
import ./locking { Lock }
import ./outputs { Clash, Destination }
import ./picture { Scale }
import ./traces { RunLength }
import ./zones { GenerationCount, Positive, Settings }

// Replays a page-access trace through a memory zone, and draws each page's age on each tick.
pub data Options {
  trace: cli.FileOrDash,             // lines of "TICK PAGE..."
  out: cli.FileOrDash?,              // where to save the PPM, which is optional with --report
  report: Bool,                      // print each set's bursts and totals
  size: Size = 64,                   // pages in the zone
  min: Size = 4,                     // faults evict pages themselves to keep this many free
  low: Size = 8,                     // kswapd wakes when fewer pages than this are free
  high: Size = 20,                   // kswapd sleeps when this many pages are free
  vs: List<Text>,                    // other watermarks to compare with those
  lock: List<Text>,                  // a page, or a range FIRST-LAST, that's never evicted
  batch: Positive = 2,               // the most pages that kswapd evicts in a tick
  age_every: Positive = 8,           // ticks from one aging pass to the next
  generations: GenerationCount = 8,  // generations that a page ages through
  ticks: RunLength?,                 // ticks to replay, if not up to the trace's last
  scale: Scale = 1,                  // pixels to a tick and to a page
}

Options is cli.Cli {
  trace as "TRACE", out as "-o --out FILE", vs as "--vs MIN,LOW,HIGH", lock as "--lock PAGES"
}

pub data BadOption { message: LogLine }

// Where the picture goes, if there's one. A run needs a picture or a report, and can't print both.
pub fn destination_from(options: Options) -> Destination? {
  out = options.out else {
    if options.report { return none }
    fail BadOption { message: "--out is needed" }
  }

  if out.path() is some(path) { return :path(path) }
  if options.report { fail Clash.report_is_picture }
  :stdout
}

// The messages give the values, since some of them may be defaults that the user didn't type.
fn settings_from(options: Options) -> Settings {
  claim succeeds
    == (options.min <= options.low <= options.high <= options.size and options.min < options.size)
  claim if succeeds {
    (result.size, result.min, result.low, result.high)
        == (options.size, options.min, options.low, options.high)
      and (result.batch, result.age_every, result.generations)
        == (options.batch, options.age_every, options.generations)
  }

  Options { size, min, low, high, batch, age_every, generations, .. } = options
  if min > low {
    fail BadOption { message: "--min {min} is above --low {low}" }
  }

  if low > high {
    fail BadOption { message: "--low {low} is above --high {high}" }
  }

  if high > size {
    fail BadOption { message: "--high {high} is above --size {size}" }
  }

  if min == size {
    fail BadOption { message: "--min {min} leaves no page to use" }
  }

  Settings { size, min, low, high, batch, age_every, generations }
}

// Reads a value of --vs.
fn parse_watermarks(value: Str) -> (Int, Int, Int)? {
  [min, low, high] = value.split(',').list() else return none
  (try min.parse_digits(10), try low.parse_digits(10), try high.parse_digits(10))
}

// The first set's settings, with the watermarks in a value of --vs.
fn with_watermarks(first: Settings, value: Str) -> Settings {
  claim succeeds
    == (parse_watermarks(value) is some((min, low, high))
      and 0 <= min <= low <= high <= first.size
      and min < first.size)
  claim if succeeds { is_variation(result, first, value) }

  (min, low, high) = parse_watermarks(value) else fail BadOption {
    message: "--vs {value} must be MIN,LOW,HIGH, in decimal and up to --size",
  }

  size = first.size
  if not (0 <= min <= low <= high <= size and min < size) {
    fail BadOption { message: "--vs {value} needs MIN <= LOW <= HIGH <= {size} and MIN < {size}" }
  }

  Settings { ..first, min, low, high }
}

// A set has the watermarks in its value of --vs, and is otherwise like the first.
spec fn is_variation(set: Settings, first: Settings, value: Str) -> Bool {
  parse_watermarks(value) is some((min, low, high))
    and (set.min, set.low, set.high) == (min, low, high)
    and (set.size, set.batch, set.age_every, set.generations)
      == (first.size, first.batch, first.age_every, first.generations)
}

// The settings for each set of watermarks, in order.
pub fn sets_from(options: Options) -> List<Settings> {
  claim if succeeds {
    result.size == 1 + options.vs.size
      and result[0] == settings_from(options)
      and every at, value in options.vs { is_variation(result[at + 1], result[0], value) }
  }

  first = settings_from(options)
  var sets: List<Settings> = [first]
  for value in options.vs { sets.push(with_watermarks(first, value)) }
  sets
}

pub fn locks_from(options: Options) -> List<Lock> {
  claim succeeds == every value in options.lock { locking.parse(value) returns _ }
  claim if succeeds {
    result.size == options.lock.size
      and every at, value in options.lock { locking.parse(value) == result[at] }
  }

  var locks = List<Lock>()
  for value in options.lock {
    lock = locking.parse(value) catch problem {
      fail BadOption { message: "--lock {value} {problem.message}" }
    }

    locks.push(lock)
  }

  locks
}
