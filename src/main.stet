// The command: it reads a trace, and says how large its strip would be.
import cli
import io
import ./traces { Trace }

// Checks a page-access trace.
data Options {
  trace: cli.FileOrDash,  // lines of "TICK PAGE...", or - for standard input
}

Options is cli.Cli { trace as "TRACE" }

fn read_trace(path: Path?) -> Trace {
  traces.parse(io.reader_or_stdin(path).read_all().utf8_lossy())
}

fn main() -> u8 {
  options = cli.read<Options>("heatstrip") catch e { return cli.report(e) }
  trace = read_trace(options.trace.path()) catch e {
    return match e {
      traces.InvalidLine(line) =>
        io.report(1, "heatstrip: line {line.line_number}: {line.problem.message}")
      io.Error(error) => io.report(2, "heatstrip: {error}")
    }
  }

  if trace.page_count == 0 { return io.report(1, "heatstrip: the trace has no accesses") }
  Console.print("{trace.length()} ticks, {trace.page_count} pages")
  0
}
