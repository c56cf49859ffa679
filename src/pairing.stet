// Which two tracks can be of one plume, and so may be crossed.
import ./sighting { share_post, Sighting }
import ./sweeps { are_two_plumes, told_apart }
import ./tracks { Track }

// Bearings that were taken further apart than this aren't crossed.
pub const max_crossing_gap = 30m

// No sighting in one track was told apart from a sighting in the other.
pub spec fn never_told_apart(a: Track, b: Track) -> Bool {
  opaque
  never_told_from(a, b.latest.sighting)
    and every entry in b.earlier { never_told_from(a, entry.sighting) }
}

spec fn never_told_from(track: Track, sighting: Sighting) -> Bool {
  not told_apart(track.latest.sighting, sighting)
    and every entry in track.earlier { not told_apart(entry.sighting, sighting) }
}

// The latest sighting or one of its repeats was taken within 30 minutes of that time.
pub spec fn seen_near(track: Track, moment: Moment) -> Bool {
  opaque
  -30m <= track.latest.sighting.seen - moment <= 30m
    or any entry in track.earlier { -30m <= entry.sighting.seen - moment <= 30m }
}

// Repeats leave no long gap, so a time between the first `count` of them is near one.
proof fn repeats_leave_no_gap(track: Track, count: Int, moment: Moment) {
  require 0 <= count <= track.earlier.size, moment <= track.latest.sighting.seen
  require count > 0 or track.latest.sighting.seen - moment <= 30m
  require count == 0 or track.earlier[count - 1].sighting.seen - moment <= 30m
  claim seen_near(track, moment)

  if count > 0 and track.earlier[count - 1].sighting.seen < moment {
    next = if count == 1 { track.latest } else { track.earlier[count - 2] }
    if next.sighting.seen - moment <= 30m { repeats_leave_no_gap(track, count - 1, moment) }
  }
}

// Two bearings from one post are of two plumes, and so are two that were taken far apart in time.
pub fn can_cross(a: Track, b: Track) -> Bool {
  claim if result {
    not share_post(a.latest.sighting, b.latest.sighting) and never_told_apart(a, b)
  }

  claim if result and b.latest.sighting.seen <= a.latest.sighting.seen {
    seen_near(a, b.latest.sighting.seen)
  } by {
    repeats_leave_no_gap(a, a.earlier.size, b.latest.sighting.seen)
  }

  a.first_seen() - b.last_seen() <= max_crossing_gap
    and b.first_seen() - a.last_seen() <= max_crossing_gap
    and not a.latest.sighting.is_from(b.latest.sighting.lookout, b.latest.sighting.position)
    and not were_told_apart(a, b)
}

// The latest sightings may be from two posts though their repeats were from one.
pub fn were_told_apart(a: Track, b: Track) -> Bool {
  claim result or (never_told_apart(a, b) and never_told_apart(b, a))

  not a.all_sightings(one => b.all_sightings(other => not are_two_plumes(one, other)))
}
