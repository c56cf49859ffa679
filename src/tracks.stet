// A lookout reports the same plume again and again. Those sightings are folded into one track, so
// that they count as one bearing and don't make a second fire.
import ./earth { Place }
import ./rays { Ray }
import ./sighting { share_post, Entry, Sighting, SightingId }
import ./sweeps { sweep_time, Sweeps }

// A sighting isn't a repeat of one that was taken longer than this before it.
pub const max_repeat_gap = 30m

// `latest` gives the bearing, and `earlier` goes back in time from it.
pub type Track { pub readonly latest: Entry, pub readonly earlier: List<Entry> = [] }
  // A repeat is from the same post, no more accurate, and within the two accuracies.
  claim every entry in @earlier { could_replace(@latest.sighting, entry.sighting) }

  // Each was taken 2 to 30 minutes before the next, or sooner if it's the very same bearing.
  claim if @earlier.size > 0 { follows(@latest.sighting, @earlier[0].sighting) }
  claim every at in 1..@earlier.size { follows(@earlier[at - 1].sighting, @earlier[at].sighting) }

spec fn could_replace(newer: Sighting, older: Sighting) -> Bool {
  hundredths = (newer.bearing.units - older.bearing.units).abs()
  share_post(newer, older)
    and newer.accuracy <= older.accuracy
    and min(hundredths, 36_000 - hundredths) <= newer.accuracy.units + older.accuracy.units
}

spec fn follows(newer: Sighting, older: Sighting) -> Bool {
  gap = newer.seen - older.seen
  0s <= gap <= 30m and (gap >= 2m or newer.bearing == older.bearing)
}

pub fn Track.ray(self) -> Ray {
  claim result.bearing == @latest.sighting.bearing and result.accuracy == @latest.sighting.accuracy

  rays.ray_of(@latest.sighting)
}

// Tests the latest sighting and its repeats.
pub fn Track.all_sightings(self, holds: fn(Sighting) -> Bool) -> Bool {
  holds(@latest.sighting) and @earlier.all(entry => holds(entry.sighting))
}

pub fn Track.ids(self) -> List<SightingId> { [@latest.id] + @earlier.map(entry => entry.id) }

pub fn Track.has(self, id: SightingId) -> Bool {
  @latest.id == id or @earlier.any(entry => entry.id == id)
}

pub fn Track.last_seen(self) -> Moment { @latest.sighting.seen }
pub fn Track.first_seen(self) -> Moment { @earliest().seen }

// Sorts the latest first, and then the lowest id.
pub fn Track.recency(self) -> (Int, Int) { (-@last_seen().micros(), Int(@latest.id)) }

fn Track.earliest(self) -> read Sighting {
  if @earlier.last() is some(entry) { entry.sighting } else { @latest.sighting }
}

pub spec fn times_in_track(track: Track, id: SightingId) -> Int {
  (if track.latest.id == id { 1 } else { 0 }) + track.earlier.count(entry => entry.id == id)
}

pub spec fn times_in(tracks: [Track], id: SightingId) -> Int {
  tracks.sum(track => times_in_track(track, id))
}

pub fn ids_in(tracks: [Track]) -> List<SightingId> {
  claim every id: SightingId { result.count(it => it == id) == times_in(tracks, id) }

  var ids = List<SightingId>()
  for done, track in tracks {
    invariant every id: SightingId { ids.count(it => it == id) == times_in(tracks[..done], id) }

    ids.append(track.ids())
  }

  ids
}

// Returns the tracks with the most recent first.
pub fn fold_repeats(entries: [Entry]) -> List<Track> {
  // No sighting is lost or doubled.
  claim every id: SightingId {
    times_in(result, id) == entries.count(entry => entry.id == id)
  }

  sweeps = Sweeps(entries)
  newest_first = entries.sorted_by(entry => -entry.sighting.seen.micros())
  var tracks = List<Track>()
  for done, entry in newest_first {
    invariant every id: SightingId {
      times_in(tracks, id) == newest_first[..done].count(other => other.id == id)
    }

    if find_track(tracks, entry, sweeps) is some(at) {
      tracks[at].add_repeat(entry)
    } else {
      tracks.push(Track { latest: entry })
    }
  }

  tracks
}

// Takes out the repeats that had a place behind them, and any that are too old to be repeats
// without those. Returns them as tracks of their own.
pub fn Track.remove_repeats_facing_away(edit self, place: Place) -> List<Track> {
  claim every id: SightingId {
    times_in_track(self, id) + times_in(result, id) == times_in_track(old self, id)
  }

  var kept = Track { latest: @latest }, strays = List<Entry>()
  for done, entry in @earlier {
    invariant every id: SightingId {
      times_in_track(kept, id) + strays.count(it => it.id == id)
        == times_in_track(self, id) - @earlier[done..].count(it => it.id == id)
    }

    if rays.faces(entry.sighting, place) and kept.repeats(entry.sighting) {
      kept.add_repeat(entry)
    } else {
      strays.push(entry)
    }
  }

  self = kept
  fold_repeats(strays)
}

fn Track.add_repeat(edit self, entry: Entry) {
  proved require @repeats(entry.sighting)

  @earlier.push(entry)
}

// Of the tracks that repeat an older sighting, finds the one with the closest bearing.
fn find_track(tracks: [Track], older: Entry, sweeps: Sweeps) -> Int? {
  claim if result is some(at) { 0 <= at < tracks.size and tracks[at].repeats(older.sighting) }

  var matches = List<Int>()
  for at, track in tracks {
    if track.repeats(older.sighting) and not sweeps.is_of_another_plume(track.latest, older) {
      matches.push(at)
    }
  }

  bearing = older.sighting.bearing
  matches.min_by(at => earth.angle_between(tracks[at].latest.sighting.bearing, bearing))
}

fn Track.repeats(self, older: Sighting) -> Bool {
  newer = @latest.sighting
  gap = @first_seen() - older.seen
  if not (0s <= gap <= max_repeat_gap and newer.is_from(older.lookout, older.position)) {
    return false
  }

  // A rough glance mustn't replace a careful bearing.
  if newer.accuracy > older.accuracy { return false }

  if gap < sweep_time and older.bearing != @earliest().bearing { return false }
  earth.angle_between(newer.bearing, older.bearing) <= newer.accuracy + older.accuracy
}
