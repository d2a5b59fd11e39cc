// Accounts for segments of core, from the top down. It tallies them between marker blocks, finds
// the breaks whose notes disagree, and keeps the segments if they're to be listed.
part proofs/ledger

import ./core_log { Depth }
import ./notes { Noted, Place }
import ./plain_core { Spot, by_interval, depths, last_interval, unmarked_spots }
import ./segment { Segment, are_segments_of, is_segment_of }
import ./segment_list { SegmentList }
import ./settings { Settings }
import ./tally as tallies { Tally, ends_in_rock }

// The core that leads up to a marker block, from the block before or from the stretch's start.
pub data Section { tally: Tally, bottom: Depth }

pub type Ledger {
  pub readonly keeps_segments: Bool,
  pub readonly sections: List<Section> = [],
  pub readonly rest: Tally,  // what follows the last marker block
  pub readonly markers: Size = 0,
  // the rock below each break with both kinds of note
  pub readonly disagreements: List<Place> = [],
  pub readonly first_rock: Place? = none,  // The break above it may begin in another ledger.
  pub readonly segments: SegmentList = SegmentList(),
  pub readonly spots: ProofOnly<List<Spot>> = proof_only([]),  // the plain core that was added
}
  claim are_tallies_of(@sections, @rest, @spots, @rest.sound_above)
  claim are_places_of(@disagreements, @first_rock, @spots)
  claim if @keeps_segments { are_segments_of(@segments.all, @spots) }

// Whether there's a tally for each of the plain intervals, with the depth at which it ends.
pub spec fn are_tallies_of(
  sections: [Section],
  rest: Tally,
  spots: [Spot],
  sound_above: Size,
) -> Bool {
  opaque

  sections.size == depths(spots).size
    and rest.sound_above == sound_above
    and rest.is_of(by_interval(spots)[sections.size])
    and every index, section in sections {
      section.bottom == depths(spots)[index]
        and section.tally.sound_above == sound_above
        and section.tally.is_of(by_interval(spots)[index])
    }
}

pub spec fn Ledger.length(self) -> Int {
  @sections.sum(each => each.tally.length()) + @rest.length() + @markers
}

pub spec fn Ledger.goes_by(self, settings: Settings) -> Bool {
  @rest.sound_above == settings.sound_above and @keeps_segments == settings.keeps_segments
}

// It has one more segment than before. Here and below, `spots` is that segment's plain core.
pub spec fn Ledger.has_added(self, before: Ledger, segment: Segment, spots: [Spot]) -> Bool {
  @spots == before.spots + spots
    and @length() == before.length() + if segment.kind is :tray_end { 0 } else { segment.length }
    and @rest.sound_above == before.rest.sound_above
    and @keeps_segments == before.keeps_segments
}

pub fn Ledger.new(settings: Settings) -> Ledger {
  claim result.spots.is_empty() and result.length() == 0 and result.goes_by(settings)

  Ledger { keeps_segments: settings.keeps_segments, rest: Tally(settings.sound_above) }
}

// Adds rock that begins at `position`, in the tray whose scan is `file`.
pub inline fn Ledger.add_rock(
  edit self,
  rock: Segment,
  file: Str,
  position: Size,
  spots: ProofOnly<List<Spot>>,
) {
  proved require rock.kind is :rock, spots.first()?.at == position
  proved require is_segment_of(rock, spots, ends_in_rock(@spots))
  claim @has_added(old self, rock, spots)

  proof rock_places(@spots, spots, rock.noted)
  proof tallies.disagreement_is_counted(last_interval(@spots), @rest.sound_above)
  if @first_rock is none { @first_rock = Place { file, position } }
  if @rest.notes_disagree() { @disagreements.push(Place { file, position }) }

  @rest.add(rock)
  proof segment_is_tallied(@spots, rock, spots, @sections, old @rest, @rest)
  if @keeps_segments { @segments.push(rock) }
  @spots = proof_only(@spots + spots)
}

// Adds rubble, a gap or a tray's end.
pub inline fn Ledger.add_break(edit self, segment: Segment, spots: ProofOnly<List<Spot>>) {
  proved require segment.kind is :rubble | :gap | :tray_end
  proved require is_segment_of(segment, spots, ends_in_rock(@spots))
  claim @has_added(old self, segment, spots)

  @rest.add(segment)
  proof segment_is_tallied(@spots, segment, spots, @sections, old @rest, @rest)
  proof no_rock_no_places(@spots, spots)
  if @keeps_segments { @segments.push(segment) }
  @spots = proof_only(@spots + spots)
}

// Adds a marker block that has this depth written on it.
pub fn Ledger.add_block(edit self, block: Segment, depth: Depth, spots: ProofOnly<List<Spot>>) {
  proved require block.kind is :marker, spots.first()?.depth == depth
  proved require is_segment_of(block, spots, ends_in_rock(@spots))
  claim @has_added(old self, block, spots)

  section = Section { tally: @rest, bottom: depth }
  @rest = Tally(@rest.sound_above)
  proof block_is_tallied(@spots, block, spots, @sections, section, @rest)
  proof no_rock_no_places(@spots, spots)
  @sections.push(section)
  @markers += block.length
  if @keeps_segments { @segments.push(block) }
  @spots = proof_only(@spots + spots)
}
