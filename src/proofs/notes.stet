// The terms in which the proofs speak of a tray's placed notes.
part of notes

spec fn is_in_break(tray: LoggedScan, settings: Settings, at: Int) -> Bool {
  at < tray.scan.size / 2
    and plain_scan.kind(tray.scan, settings.thresholds, at) is :crack | :gap | :rubble
}

// These are the broken millimeters that the tray's notes are about, in order.
pub spec fn are_on_breaks(placed: [Note], tray: LoggedScan, settings: Settings) -> Bool {
  are_in_order(placed)
    and (every note in placed { is_in_break(tray, settings, note.position()) })
    and are_all_placed(placed, tray, settings, :handling)
    and are_all_placed(placed, tray, settings, :natural)
}

pub spec fn are_all_placed(
  placed: [Note],
  tray: LoggedScan,
  settings: Settings,
  cause: Cause,
) -> Bool {
  every at in 0..tray.scan.size / 2 {
    placed.any(each => each.cause() == cause and each.position() == at)
      == (is_in_break(tray, settings, at) and tray.is_noted(settings, cause, at))
  }
}

pub spec fn are_in_order(placed: [Note]) -> Bool {
  every j in 0..placed.size {
    every i in 0..j { placed[i].position() <= placed[j].position() }
  }
}

// Just the first `count` of the notes come before `position`.
pub spec fn are_passed(placed: [Note], count: Int, position: Int) -> Bool {
  0 <= count <= placed.size
    and every index, note in placed { (note.position() < position) == (index < count) }
}

pub spec fn causes(placed: [Note], first: Int, last: Int) -> Noted {
  require 0 <= first, last <= placed.size

  Noted {
    handling: any index in first..last { placed[index].cause() is :handling },
    natural: any index in first..last { placed[index].cause() is :natural },
  }
}
