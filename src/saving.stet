// Writes the picture to its destination, and ends the run if a signal comes meanwhile.
import file_changes
import io
import sockets
import tasks
import ./inputs { Source }
import ./outputs { Destination }

// A signal has to wait for any sync that has begun, so a file is synced after each of these.
const bytes_per_sync = 16_000_000

// How each kind of destination is written.
type Route =
  // Standard output as `-`, a pipe or a device is written in place. Signals aren't caught, since
  // there's nothing to remove, and a write may block.
  | stream
  // A file that the shell has opened is left to `io.save_or_print`. That writes it in place if it's
  // named as a stream or a descriptor, such as /dev/fd/3, and replaces it after `-o x > x`.
  | open_file(Path)
  // Any other file, old or new, is written under a hidden name, which then replaces it.
  | replacement(Path)

fn route_to(destination: Destination) -> Route {
  :path(path) = destination else return :stream
  match io.stat(path) {
    some(stat) if stat.kind is not :file => :stream
    some(stat) if outputs.is_standard_stream(stat) => :open_file(path)
    else => if is_system_path(path) { :open_file(path) } else { :replacement(path) }
  }
}

// Whether the path is spelled as one in /dev or /sys, where `save_by_writer` replaces nothing.
// /dev/shm holds ordinary files.
fn is_system_path(path: Path) -> Bool {
  text = path.display()
  names = text.split('/').filter(name => name != "" and name != ".")
  if not text.starts_with("/") or names.has("..") { return false }
  match names {
    ["dev", "shm", ..] => false
    ["dev" | "sys", _, ..] => true
    else => false
  }
}

// Whether the picture has been written, by any route.
pub spec fn was_saved() -> Bool {
  io.save_or_print returned _ or file_changes.save_by_writer returned _
}

// Saves or prints the pieces that `fill` adds.
pub fn save(
  destination: Destination,
  source: Source,
  fill: fn(fn([u8]) fails io.Error) fails io.Error,
) {
  claim if succeeds { was_saved() }

  match route_to(destination) {
    :stream => io.save_or_print(destination.file(), fill)
    :open_file(path) => quit_at_signal(() => {
      io.save_or_print(path, add => fill_until_canceled(path, fill, add))
    })
    :replacement(path) => quit_at_signal(() => {
      replace_file(path, source, add => fill_until_canceled(path, fill, add))
    })
  }
}

fn replace_file(path: Path, source: Source, fill: fn(fn([u8]) fails io.Error) fails io.Error) {
  file_changes.save_by_writer(path, file => {
    var synced: Size = 0
    fill(piece => {
      file.add(piece)
      if file.position() - synced >= bytes_per_sync {
        file.sync()
        synced = file.position()
      }
    })

    // Drawing takes a while, so look again at what's about to be replaced.
    file.sync()
    outputs.keep_picture_off_trace(:path(path), source)
  })
}

// A signal cancels `write`, which removes its unfinished file. The run then ends here, by that
// signal, since a caller would go on to print the report, or take a second to free the strips.
fn quit_at_signal<E>(write: fn() fails E | io.Error) {
  (_, received) = sockets.until_signal([:int, :term, :hup], 5s, write) catch io.Error(error) {
    if error.reason is :canceled { tasks.quit(3) }
    fail error
  }

  // The signal may have come too late to cancel anything.
  if received is some(signal) {
    Signals.exit_with_signal(signal)
    tasks.quit(3)
  }
}

// Drawing never waits, so it has to pause between pieces to notice that it was canceled.
fn fill_until_canceled(
  path: Path,
  fill: fn(fn([u8]) fails io.Error) fails io.Error,
  add: fn([u8]) fails io.Error,
) {
  fill(piece => {
    if not tasks.yield_now() { fail io.error(path, :canceled) }
    add(piece)
  })
}
