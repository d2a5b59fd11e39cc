// Why more handling notes, or fewer natural ones, never lower a sound length: they can only rejoin
// more pieces.
part of hole

spec fn rejoins_as_much(mended: LoggedScan, plain: LoggedScan) -> Bool {
  mended.adds_notes_to(plain, :handling) or plain.adds_notes_to(mended, :natural)
}

proof fn tray_is_more_noted(mended: LoggedScan, plain: LoggedScan, settings: Settings) {
  require rejoins_as_much(mended, plain)
  claim is_more_noted(mended.spots(settings), plain.spots(settings))
}

proof fn trays_are_more_noted(mended: [LoggedScan], plain: [LoggedScan], settings: Settings) {
  require mended.size == plain.size,
    every index, tray in mended { rejoins_as_much(tray, plain[index]) }
  claim is_more_noted(laid_out(mended, settings), laid_out(plain, settings))

  if mended.size > 0 {
    last = mended.size - 1
    trays_are_more_noted(mended[..last], plain[..last], settings)
    tray_is_more_noted(mended[last], plain[last], settings)
  }
}

proof fn intervals_are_more_noted(mended: [Spot], plain: [Spot]) {
  require is_more_noted(mended, plain)
  claim depths(mended) == depths(plain)
  claim every index in 0..by_interval(plain).size {
    by_interval(mended).get(index) is some(core) and is_more_noted(core, by_interval(plain)[index])
  }

  if mended.size > 0 {
    intervals_are_more_noted(mended[..mended.size - 1], plain[..plain.size - 1])
  }
}

proof fn hole_is_more_noted(before: Hole, after: Hole, index: Size) {
  require after.settings == before.settings, after.start == before.start
  require after.trays.size == before.trays.size
  require every at, tray in after.trays { rejoins_as_much(tray, before.trays[at]) }
  claim is_as_sound(after.intervals(), before.intervals(), index)

  intervals_are_plain(before)
  intervals_are_plain(after)
  trays_are_more_noted(after.trays, before.trays, before.settings)
  intervals_are_more_noted(after.plain().spots, before.plain().spots)
  if index < before.intervals().size {
    tallies.more_noted_core(
      by_interval(after.plain().spots)[index],
      by_interval(before.plain().spots)[index],
      before.settings.sound_above,
    )
  }
}
