// Why more notes never lower a sound length: they only mark more spots, and so rejoin more pieces.
part of hole

proof fn tray_is_more_noted(noted: LoggedScan, plain: LoggedScan, settings: Settings) {
  require noted.has_notes_of(plain)
  claim is_more_noted(noted.spots(settings), plain.spots(settings))
}

proof fn trays_are_more_noted(noted: [LoggedScan], plain: [LoggedScan], settings: Settings) {
  require noted.size == plain.size, every index, tray in noted { tray.has_notes_of(plain[index]) }
  claim is_more_noted(laid_out(noted, settings), laid_out(plain, settings))

  if noted.size > 0 {
    last = noted.size - 1
    trays_are_more_noted(noted[..last], plain[..last], settings)
    tray_is_more_noted(noted[last], plain[last], settings)
  }
}

proof fn cores_are_more_noted(noted: [Spot], plain: [Spot]) {
  require is_more_noted(noted, plain)
  claim depths(noted) == depths(plain)
  claim every index in 0..cores(plain).size {
    cores(noted).get(index) is some(core) and is_more_noted(core, cores(plain)[index])
  }

  if noted.size > 0 {
    cores_are_more_noted(noted[..noted.size - 1], plain[..plain.size - 1])
  }
}
