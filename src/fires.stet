// A fire as it's reported. No other module can make one, so its claims hold whatever the search
// does.
import ./doubts { Doubt }
import ./earth { Bearing, Place }
import ./fixes { Fix }
import ./sighting { Sighting, SightingId }
import ./tracks { faces, times_in, Track }

pub type Fire {
  pub readonly fix: Fix,
  pub readonly support: List<Track>,
  pub readonly also: List<Track> = [],  // From its duplicates. These have no part in the fix.
  pub readonly doubts: List<Doubt>,
  pub readonly rivals: List<Place>,  // Where else its bearings may be pointing.
}
  // No fire is placed behind a lookout who supports it, and no other sighting that's shown under it
  // has it behind either.
  claim all_face(@support, @fix.place)
  claim all_face(@also, @fix.place)

  // Nearly parallel bearings never produce a confident position.
  claim if @doubts.is_empty() {
    any a in @support {
      any b in @support {
        not nearly_parallel(a.latest.sighting.bearing, b.latest.sighting.bearing)
      }
    }
  }

  // No crew is sent with confidence to search more than 2 km around.
  claim if @doubts.is_empty() { @fix.precision.long_error() <= 2_000.0 }

spec fn all_face(shown: [Track], place: Place) -> Bool {
  every track in shown {
    faces(track.latest.sighting, place)
      and every entry in track.earlier { faces(entry.sighting, place) }
  }
}

// They're within 15° of the same direction, or of opposite ones.
spec fn nearly_parallel(a: Bearing, b: Bearing) -> Bool {
  hundredths = (a.units - b.units).abs()
  hundredths < 1_500 or 16_500 < hundredths < 19_500 or hundredths > 34_500
}

pub spec fn times_under(fire: Fire, id: SightingId) -> Int {
  times_in(fire.support, id) + times_in(fire.also, id)
}

pub fn Fire.is_confident(self) -> Bool { @doubts.is_empty() }

// Tests every sighting that's shown under the fire.
pub fn Fire.all_sightings(self, holds: fn(Sighting) -> Bool) -> Bool {
  @support.all(track => track.all_sightings(holds))
    and @also.all(track => track.all_sightings(holds))
}

// Shows a duplicate's sightings under this fire.
pub fn Fire.absorb(edit self, duplicate: Fire) {
  proved require all_face(duplicate.support, @fix.place), all_face(duplicate.also, @fix.place)
  claim every id: SightingId {
    times_under(self, id) == times_under(old self, id) + times_under(duplicate, id)
  }

  shown = @also + duplicate.support + duplicate.also
  @also = shown.sorted_by(track => track.recency())
}

// Returns none if the bearings don't agree on a place near `start`, or if it's behind a repeat.
pub fn locate(
  take support: List<Track>,
  start: Place,
  search_doubts: [Doubt],
  take rivals: List<Place>,
) -> Fire? {
  claim if result is some(fire) { identical(fire.support, old support) }

  bearings = support.map(track => track.ray())
  fix = try fixes.fit(bearings, start)
  if not support.all(track => track.earlier.all(it => faces(it.sighting, fix.place))) {
    return none
  }

  Fire { fix, support, doubts: doubts.of_geometry(bearings, fix.precision) + search_doubts, rivals }
}
