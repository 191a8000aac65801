// Reads the trace from its file or from standard input.
import io
import ./locking { Lock }
import ./parser
import ./traces { Trace }

// Where the trace is kept. A pipe, a terminal or any other stream could be fed from any file.
pub type Source = file(io.Stat) | stream

// All that was read, before it's parsed.
pub type Input { pub readonly source: Source, text: Text }

pub type NoAccesses {}

// Reads to the end of the file at `path`, or of standard input.
pub fn read_whole(path: Path?) -> Input {
  (reader, source) = open(path)
  Input { source, text: reader.read_all().utf8_lossy() }
}

fn open(path: Path?) -> (io.Reader, Source) {
  file = if path is some(named) {
    io.open(named)
  } else {
    io.open_stdin() else return (io.stdin(), :stream)
  }

  stat = file.stat()
  (file.into_reader(), if stat.kind is :file { :file(stat) } else { :stream })
}

// This takes the input, so that its text is freed before the replay.
pub fn Input.into_trace(take self, locks: [Lock]) -> Trace {
  trace = parser.parse(@text, locks)
  if trace.accesses.is_empty() { fail NoAccesses {} }
  trace
}
