// Tallies a stretch of trays without knowing what lies above them, so that each thread can work on
// its own part of a hole.
part proofs/stretch

import ./core_log { Tray }
import ./ledger { Ledger, first_rock_in }
import ./notes { Place }
import ./plain_core {
  LoggedScan, Spot, by_interval, depths, joined_intervals, laid_out, last_interval, logged,
}
import ./plain_scan
import ./scan { Scan }
import ./settings { Settings }
import ./tally as tallies { Tally, ends_in_rock }
import ./tray_layout { TrayLayout }

pub type Stretch {
  pub readonly settings: Settings,
  pub readonly scanned: Size = 0,
  pub readonly ledger: Ledger,
  pub readonly stray_notes: List<Place> = [],
  pub readonly files: Text = "",  // if segments are kept, their trays' names, each ending in LF
  layout: TrayLayout = TrayLayout(),  // of the latest tray
  pub readonly trays: ProofOnly<List<LoggedScan>> = proof_only([]),  // all that were added
}
  claim @ledger.spots == laid_out(@trays, @settings) and @ledger.goes_by(@settings)
  claim @scanned == @trays.sum(tray => tray.scan.size / 2)
  claim @scanned == @ledger.length()
  claim @stray_notes.map(note => note.position)
    == @trays.flat_map(tray => tray.stray_notes(@settings))

pub fn Stretch.new(settings: Settings) -> Stretch {
  claim result.trays.is_empty() and result.settings == settings

  Stretch { settings, ledger: Ledger(settings) }
}

pub fn Stretch.add_tray(edit self, tray: Tray, scan: Scan) {
  claim if succeeds { @trays == old @trays + [logged(tray, scan)] }
  claim @settings == old @settings

  // Each block gets its own depth from the log, or else the tray is refused.
  claim fails
    == (plain_scan.block_count(scan, @settings.thresholds, scan.size / 2)
      != tray.marker_depths.size)

  @layout.find(tray, scan, @settings, edit @stray_notes)
  @layout.add_to(edit @ledger, tray, scan, @settings)
  if @settings.keeps_segments { @files.add("{tray.file}\n") }
  @scanned += scan.size / 2
  @trays = proof_only(@trays + [logged(tray, scan)])
}

// Its disagreements, with any at the break between it and the core above, which has this tally.
pub fn Stretch.disagreements_below(
  self,
  above: Tally,
  spots: ProofOnly<List<Spot>>,
) -> List<Place> {
  spec below = laid_out(@trays, @settings)
  proved require above.sound_above == @settings.sound_above
  proved require above.is_of(last_interval(spots)), not ends_in_rock(spots)
  claim plain_core.disagreements(spots) + result.map(place => Int(place.position))
    == plain_core.disagreements(spots + below)

  proof trays_are_marked_well(@trays, @settings)
  proof joined_disagreements(spots, below, above.sound_above)
  first = @ledger.sections.first()?.tally else @ledger.rest
  if not above.notes_disagree_above(first) { return @ledger.disagreements }
  [@ledger.first_rock else panic("its first tally has a piece")] + @ledger.disagreements
}

pub fn Stretch.into_stray_notes(take self) -> List<Place> { @stray_notes }
