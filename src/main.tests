// Helpers for the tests in command/, which run the real main on a simulated machine.
import server/scenarios { CommandResult, write_file }
import ./log_stream
import ./samples { scan_of }

// Runs a scene on a machine whose folder `hole` has this log, and just these scans.
pub fn with_hole(log: Str, scans: [(Str, [u8])], scene: fn()) {
  scenarios.run(main, autostart: false, files: [("hole/log.txt", log)], () => {
    for (name, scan) in scans { write_file("hole/{name}", scan) }
    scene()
  })
}

// An ordinary hole, for the tests that vary only its log or the options.
pub const two_trays = "start 10\ntray a\nmarker 10.3\ntray b\nmarker 10.6\n"
pub const scan_a = scan_of([(:rock, 150), (:crack, 2), (:rock, 50), (:marker, 20), (:rock, 60)])
const scan_b = scan_of([(:gap, 9), (:rock, 70), (:rubble, 40), (:marker, 25), (:gap, 5)])

pub fn with_two_scans(log: Str, scene: fn()) {
  with_hole(log, [("a", scan_a), ("b", scan_b)], scene)
}

// More than one read of the log, so that it's streamed.
pub fn long_comment() -> Text { "# {"é".repeat(log_stream.chunk_size / 2)}\n" }

// Returns a line of the report, with single spaces between its cells.
pub fn line_of(result: CommandResult, index: Size) -> Text {
  result.stdout.lines()[index].words().list().join(" ")
}

// `lines` are all that follows the heading. `top_width` is the width of the column top_m.
pub fn reported(lines: Str, exit_code: u8 = 0, top_width: Size = 5) -> CommandResult {
  heading = "interval  {"top_m".pad_start(top_width)}  bottom_m  drilled_mm  recovered_mm"
    + "  recovery_%  rubble_mm  pieces  sound_mm  soundness_%  flag\n"
  CommandResult { exit_code, stdout: heading + lines }
}

pub fn listing(rows: Str, exit_code: u8 = 0, stderr: Str = "") -> CommandResult {
  heading = "interval,tray,from_mm,to_mm,kind,min_depth_m,max_depth_m,"
    + "piece,piece_mm,sound,break_above,break_mm,flag\n"
  CommandResult { exit_code, stdout: heading + rows, stderr }
}

pub fn refusal(message: Str) -> CommandResult {
  CommandResult { exit_code: 2, stderr: "drillcore: {message}\n" }
}
