// Helpers for the tests that run the real main on a simulated machine.
import server/scenarios { CommandResult, main_host, read_file_bytes, run_command }
import ./locking { Lock }
import ./main
import ./zones { Settings }

pub const sample = "0 1 2 3\n3 1\n"
pub const timestamps = "0 1\n1700000000 1\n"
pub const small_picture = "P6\n1 1\n255\nabc"

// The machine starts with one file, named in, which holds `sample`.
pub fn with_tool(scene: fn()) {
  scenarios.run(main.main, autostart: false, files: [("in", sample)], scene)
}

// A line of a trace that accesses this many pages.
pub fn line_with(tick: Int, page_count: Int) -> Text {
  "{tick}" + List.filled_by(page_count, page => " {page}").join("") + "\n"
}

pub fn options_for(settings: Settings) -> Text {
  Settings { size, min, low, high, batch, age_every, generations } = settings
  "--size {size} --min {min} --low {low} --high {high} --batch {batch}"
    + " --age-every {age_every} --generations {generations}"
}

pub fn vs_options_for(sets: [Settings]) -> Text {
  sets.map(set => " --vs {set.min},{set.low},{set.high}").join("")
}

pub fn lock_options_for(locks: [Lock]) -> Text {
  locks.map(lock => " --lock {lock.first}-0x{lock.last.hex(1)}").join("")
}

// Runs the command, and returns the picture that it saved.
pub fn saved_by(arguments: Str, input: Str = "") -> List<u8> {
  expect run_command("{arguments} -o out", input: input) == CommandResult {}
  saved_at("out")
}

pub fn saved_at(name: Str) -> List<u8> { read_file_bytes(name) else panic("nothing was saved") }

pub fn file_names() -> List<Text> { main_host().edit_disk(disk => disk.files.keys().sorted()) }

// A PPM's pixels, without its header.
pub fn pixels_of(file: [u8]) -> [u8] {
  var rest = file
  for _ in 0..3 {
    rest = rest.cut('\n').1 else panic("the header has three lines")
  }

  rest
}

// Runs the command, and checks that it prints just this report.
pub fn expect_report(arguments: Str, report: Str, input: Str = "") {
  expect run_command(arguments, input: input) == CommandResult { stdout: "{report}\n" }
}

pub fn refusal(exit_code: u8, message: Str) -> CommandResult {
  CommandResult { exit_code, stderr: "heatstrip: {message}\n" }
}

pub fn not_a_ppm() -> CommandResult {
  refusal(2, "--out isn't a PPM, and may be the trace (see --help)")
}

pub fn too_large(size: Str) -> CommandResult {
  refusal(
    2,
    "the picture would be {size} pixels, and the limit is 250000000 in all:"
      + " lower --ticks or --scale (see --help)",
  )
}

pub fn no_room(set: Int, tick: Int) -> CommandResult {
  refusal(
    2,
    "--lock leaves set {set} no page to evict on tick {tick}:"
      + " lock fewer pages or raise --size (see --help)",
  )
}
