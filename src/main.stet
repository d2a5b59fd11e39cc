// drillcore FOLDER [OPTIONS]
//
// Reads a hole's log and its trays' scans, and prints recovery and soundness by depth, or a list of
// the pieces.
import cli
import io
import system
import ./flags
import ./hole_reader { read_hole }
import ./piece_list
import ./report
import ./scan { Thresholds }
import ./settings { Settings }

const exit_flagged: u8 = 1
const exit_bad_input: u8 = 2
const exit_output_lost: u8 = 3

const defaults = Settings {}

// Reports the recovery and soundness of drill core by depth, from scans of its trays.
data Options {
  folder: cli.File,  // holds log.txt and the scans that it names
  pieces: Bool,  // list each run of rock or rubble as CSV, in place of the report
  sound_above: Size = defaults.sound_above,  // a longer piece is sound
  note_tolerance: Size = defaults.note_tolerance,  // how far a note may miss its break
  max_speck: Size = defaults.max_speck,  // a crack up to this long, inside rock, is read as rock
  rubble_height: u8 = defaults.thresholds.rubble_height,  // anything lower is a gap
  rock_height: u8 = defaults.thresholds.rock_height,  // anything lower is rubble
  rock_brightness: u8 = defaults.thresholds.rock_brightness,  // darker rock is a crack
  marker_height: u8 = defaults.thresholds.marker_height,  // a marker block is at least this high
  marker_brightness: u8 = defaults.thresholds.marker_brightness,  // and at least this bright
} where rubble_height <= rock_height, "--rubble-height is above --rock-height"

Options is cli.Cli {
  folder as "FOLDER",
  sound_above as "--sound-above MM",
  note_tolerance as "--note-tolerance MM",
  max_speck as "--max-speck MM"
}

fn Options.settings(self) -> Settings {
  thresholds = Thresholds {
    rubble_height: @rubble_height,
    rock_height: @rock_height,
    rock_brightness: @rock_brightness,
    marker_height: @marker_height,
    marker_brightness: @marker_brightness,
  }

  Settings {
    sound_above: @sound_above,
    note_tolerance: @note_tolerance,
    max_speck: @max_speck,
    thresholds,
    keeps_segments: @pieces,
  }
}

fn main() -> u8 {
  // Unless the command line is refused, the hole is read, with the user's settings.
  claim cli.read<Options> failed _ or read_hole called
  claim before read_hole(_, settings) {
    any cli.read<Options>(_, _, _, _, _) returned options { settings == options.settings() }
  }

  // A flag always shows in the exit code, and a clean hole is never said to have one. The codes
  // are written out, so that a slip in a constant can't change these claims too.
  claim every read_hole returned hole {
    result == 3 or result == if flags.has_any_flag(hole) { 1 } else { 0 }
  }

  claim (result == 3) == (io.with_stdout failed _)

  // Good input gets the report or the list, whichever was asked for, and bad input gets neither.
  claim not (read_hole returned _)
    or result == 3
    or report.print returned _
    or piece_list.print returned _
  claim if read_hole failed _ {
    result == 2 and report.print never called and piece_list.print never called
  }

  claim before report.print(hole) { last read_hole returned read and identical(read, hole) }
  claim before piece_list.print(hole) { last read_hole returned read and identical(read, hole) }
  claim every cli.read<Options>(_, _, _, _, _) returned options {
    if options.pieces { report.print never called } else { piece_list.print never called }
  }

  options = cli.read<Options>("drillcore") catch e { return cli.report(e) }
  hole = read_hole(options.folder.path(), options.settings()) catch e {
    return io.report(exit_bad_input, "drillcore: {system.unquoted_line(e.message)}")
  }

  // Each prints by itself, the report from several threads. This catches any output that was lost.
  var has_flags = false
  io.with_stdout(_ => {
    has_flags = if options.pieces { piece_list.print(hole) } else { report.print(hole) }
  }) catch e {
    output = if options.pieces { "list" } else { "report" }
    return io.report(exit_output_lost, "drillcore: the {output} is incomplete: {e}")
  }

  if has_flags { exit_flagged } else { 0 }
}
