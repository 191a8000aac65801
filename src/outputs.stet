// Where the picture goes, and the checks that keep it and the report from damaging the trace.
import io
import ./inputs { Source }
import ./ppm

// What --out names.
pub type Destination = stdout | path(Path)

pub table Clash        | message: LogLine {
  picture_is_trace     | "--out is the trace"
  picture_may_be_trace | "--out isn't a PPM, and may be the trace"
  report_is_trace      | "standard output is the trace"
  report_is_picture    | "--out is standard output, which --report needs"
}

// Call this only once the trace has been read to its end. A pipe's writer may be recording it at
// --out, as tee does, and would be cut off by an earlier refusal.
pub fn check_for_clashes(source: Source, picture: Destination?, has_report: Bool) {
  if picture is some(destination) { keep_picture_off_trace(destination, source) }
  if has_report {
    keep_report_off_trace(source)
    if picture is some(:path(path)) { keep_report_off_picture(path) }
  }
}

pub fn keep_picture_off_trace(destination: Destination, source: Source) {
  match source {
    :file(trace) => if is_same(destination.stat(), trace) { fail Clash.picture_is_trace }
    :stream => if destination is :path(path) and has_other_data(path) {
      fail Clash.picture_may_be_trace
    }
  }
}

fn keep_report_off_trace(source: Source) {
  if source is :file(trace) and is_same(stream_stat("/dev/stdout"), trace) {
    fail Clash.report_is_trace
  }
}

// A device such as /dev/null can take both.
fn keep_report_off_picture(picture: Path) {
  stdout = stream_stat("/dev/stdout") else return
  if stdout.kind is not :char_device and is_same(io.stat(picture), stdout) {
    fail Clash.report_is_picture
  }
}

// Whether this is a file that holds something other than a picture.
fn has_other_data(path: Path) -> Bool {
  stat = io.stat(path) else return false
  stat.kind is :file and stat.size > 0 and not ppm.is_ppm(io.open(path))
}

pub fn is_standard_stream(file: io.Stat) -> Bool {
  is_same(stream_stat("/dev/stdout"), file) or is_same(stream_stat("/dev/stderr"), file)
}

pub fn Destination.file(self) -> Path? {
  if self is :path(path) { path } else { none }
}

fn Destination.stat(self) -> io.Stat? {
  match self {
    :stdout => stream_stat("/dev/stdout")
    :path(path) => io.stat(path)
  }
}

// A standard stream is already open, so it can be printed to even where it can't be looked up.
fn stream_stat(name: Path) -> io.Stat? {
  io.stat(name) catch _ { none }
}

fn is_same(found: io.Stat?, file: io.Stat) -> Bool {
  found is some(stat) and stat.is_same_file(file)
}
