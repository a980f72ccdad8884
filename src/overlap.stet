// Finds the shift that lays the most of one ink over another, out of all that there's room for.
//
// The shifts that bring two parallel runs onto one line lie along a grid line themselves, which is
// called a track here. A shift is on at most one track for each axis, and its overlap is the sum of
// theirs. So the best one is either at a track's peak, or where two tracks cross.
import ./grid { Axis, Room, Shift }
import ./ink { Ink }

// This keeps a huge scatter of lines quick. It's enough for every crossing if there are at most
// 10,000 pairs of runs, or if each ink is at most 300 squares across.
const most_crossings = 2500 * 2500

// From this position on a track to the next bend, the overlap changes by `slope` with each step.
data Bend { at: Int, overlap: Int = 0, slope: Int }

// The peak is the best of the positions that there's room for.
data Track { offset: Int, bends: List<Bend>, peak: Bend }

// Each change is a position, and what's added to the slope there.
fn Track.of(axis: Axis, offset: Int, room: Room, take changes: List<(Int, Int)>) -> Track {
  (first, last) = span(axis, offset, room)
  changes.sort_by_int(change => change.0)
  var bends = List<Bend>(), bend = Bend { at: 0, slope: 0 }, peak = bend
  for (at, change) in changes {
    // Since the last bend, the overlap has been highest at one end of what there's room for.
    (from, to) = (max(bend.at, first), min(at, last))
    end = if bend.slope > 0 { to } else { from }
    if from <= to and bend.overlap_at(end) > peak.overlap {
      peak = Bend { ..bend, at: end, overlap: bend.overlap_at(end) }
    }

    bend = Bend { at, overlap: bend.overlap_at(at), slope: bend.slope + change }
    bends.push(bend)
  }

  Track { offset, bends, peak }
}

// Returns the first and last positions of a line as it passes through the room.
fn span(axis: Axis, offset: Int, room: Room) -> (Int, Int) {
  Room { least, most } = room
  match axis {
    :level => (least.right, most.right)
    :upright => (least.up, most.up)
    :rising => (max(least.right, least.up - offset), min(most.right, most.up - offset))
    :falling => (max(least.right, offset - most.up), min(most.right, offset - least.up))
  }
}

fn Bend.overlap_at(self, position: Int) -> Int { @overlap + @slope * (position - @at) }

fn Track.overlap_at(self, position: Int) -> Int {
  bend = @bends[..@bends.partition_point(each => each.at <= position)].last() else return 0
  bend.overlap_at(position)
}

// All the tracks of one axis, by their offsets. Those with the highest peaks come first.
data Bundle { axis: Axis, tracks: Map<Int, Track>, highest: Int }

fn Bundle.of(axis: Axis, wanted: Ink, drawn: Ink, room: Room) -> Bundle {
  var by_offset = Map<Int, List<(Int, Int)>>()
  targets = drawn.runs.filter(target => target.axis == axis)
  for run in wanted.runs {
    if run.axis != axis { continue }

    // As a run slides past its target, their overlap grows, holds and shrinks again.
    for target in targets {
      by_offset.get_or_insert(target.offset - run.offset, []).extend([
        (target.from - run.to, 1),
        (target.from - run.from, -1),
        (target.to - run.to, -1),
        (target.to - run.from, 1),
      ])
    }
  }

  var ranked = by_offset.map((offset, changes) => Track.of(axis, offset, room, changes))
  ranked.sort_by_int(track => -track.peak.overlap)
  highest = ranked.first()?.peak.overlap else 0
  Bundle { axis, tracks: Map.of(ranked, track => (track.offset, track)), highest }
}

fn Bundle.overlap(self, shift: Shift) -> Int {
  track = @tracks.get(@axis.offset(shift.right, shift.up)) else return 0
  track.overlap_at(@axis.position(shift.right, shift.up))
}

// Returns the position where a line meets one of a later axis. Two diagonals may cross in the
// middle of a square, and this then gives a corner of that square, which does no harm to try.
fn crossing(axis: Axis, offset: Int, later_axis: Axis, later_offset: Int) -> Int {
  match (axis, later_axis) {
    (:level, :upright) => later_offset
    (:level, :rising) => offset - later_offset
    (:upright, :rising) => offset + later_offset
    (:rising, _) => (later_offset - offset) / 2
    else => later_offset - offset
  }
}

// The shift with the most overlap so far. There's none until one beats the overlap that was given.
data Leader { room: Room, shift: Shift?, overlap: Int }

fn Leader.challenge(edit self, bundles: [Bundle], point: (Int, Int)) {
  shift = @room.nearest(Shift { right: point.0, up: point.1 })
  overlap = bundles.sum(bundle => bundle.overlap(shift))
  if overlap > @overlap { self = Leader { ..self, shift, overlap } }
}

fn length_along(axis: Axis, ink: Ink) -> Int {
  ink.runs.sum(run => if run.axis == axis { run.steps() } else { 0 })
}

// A search is cut short if it leaves out a shift that might have been better.
pub type Search = complete | cut_short

pub data Found { shift: Shift? = none, search: Search = :complete }

// Finds no shift unless one overlaps more than `to_beat` steps. The work grows with the number of
// pairs of runs, and with the crossings that are tried.
pub fn best_shift(
  wanted: Ink,
  drawn: Ink,
  room: Room,
  to_beat: Int,
  crossings_to_try: Int = most_crossings,
) -> Found {
  at_most = Axis.all.sum(axis => min(length_along(axis, wanted), length_along(axis, drawn)))
  if at_most <= to_beat { return Found {} }

  bundles = Axis.all.map(axis => Bundle.of(axis, wanted, drawn, room))
  var leader = Leader { room, shift: none, overlap: to_beat }
  var crossings = 0, search = Search.complete
  for first, Bundle { axis, tracks, .. } in bundles {
    for offset, track in tracks {
      leader.challenge(bundles, axis.point(offset, track.peak.at))

      // A crossing is reached from its first two axes, so only later ones can add to its overlap.
      for second in first + 1..bundles.size {
        from_later = bundles[second + 1..].sum(later => later.highest)
        for other_offset, other in bundles[second].tracks {
          needed = leader.overlap - other.peak.overlap - from_later
          if track.peak.overlap <= needed { break }
          if crossings == crossings_to_try {
            search = :cut_short
            break
          }

          crossings += 1
          at = crossing(axis, offset, bundles[second].axis, other_offset)
          if track.overlap_at(at) > needed { leader.challenge(bundles, axis.point(offset, at)) }
        }
      }
    }
  }

  Found { shift: leader.shift, search }
}
