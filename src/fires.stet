// A fire as it's reported. No other module can make one, so its claims hold whatever the search
// does.
import ./doubts { has_three_angles, has_two_angles, Doubt }
import ./earth { Place }
import ./fixes { Fix }
import ./pairing { can_cross, never_told_apart, seen_near }
import ./rays { faces }
import ./sighting { share_post, Sighting, SightingId }
import ./tracks { times_in, Track }

pub type Fire {
  pub readonly fix: Fix,
  pub readonly support: List<Track>,
  pub readonly also: List<Track> = [],  // From its duplicates. These have no part in the fix.
  pub readonly doubts: List<Doubt>,
  pub readonly rivals: List<Place>,  // Where else its bearings may be pointing.

  // The time of the earlier fire that settled its doubt, if it's on a trail that did.
  pub readonly confirmed: Moment? = none,
}
  claim @support.size >= 2

  // No fire is placed behind a lookout who supports it, and no other sighting that's shown under it
  // has it behind either.
  claim all_face(@support, @fix.place)
  claim all_face(@also, @fix.place)

  // A lookout gives a fire one bearing from each post.
  claim every i, a in @support {
    every j, b in @support {
      i == j or not share_post(a.latest.sighting, b.latest.sighting)
    }
  }

  // Bearings cross only if they, or their repeats, were taken within 30 minutes of each other.
  claim every a in @support {
    every b in @support {
      seen_near(a, b.latest.sighting.seen) or seen_near(b, a.latest.sighting.seen)
    }
  }

  // Two plumes that a lookout told apart are never put together.
  claim none_told_apart(@support, @support)
  claim none_told_apart(@support, @also) and none_told_apart(@also, @also)

  // Nearly parallel bearings never produce a confident position, even on a trail.
  claim @doubts.has(:parallel) or has_two_angles(@support.map(track => track.ray()))

  // Nor does a crossing that neither a third bearing nor a trail confirms.
  claim if @doubts.is_empty() and @confirmed is none {
    has_three_angles(@support.map(track => track.ray()))
  }

  // No crew is sent with confidence to search more than 2 km around.
  claim @doubts.has(:vague) or @fix.precision.long_error() <= 2_000.0

  // A confirmed fire counts as confident.
  claim @confirmed is none or @doubts.is_empty()

spec fn all_face(shown: [Track], place: Place) -> Bool {
  every track in shown { track_faces(track, place) }
}

spec fn track_faces(track: Track, place: Place) -> Bool {
  opaque
  faces(track.latest.sighting, place)
    and every entry in track.earlier { faces(entry.sighting, place) }
}

spec fn none_told_apart(first: [Track], second: [Track]) -> Bool {
  every a in first {
    every b in second { never_told_apart(a, b) and never_told_apart(b, a) }
  }
}

// No sighting under one fire was told apart from a sighting under the other.
pub spec fn never_two_plumes(a: Fire, b: Fire) -> Bool {
  opaque
  none_told_apart(a.support, b.support)
    and none_told_apart(a.support, b.also)
    and none_told_apart(a.also, b.support)
    and none_told_apart(a.also, b.also)
}

pub spec fn none_confirmed(found: [Fire]) -> Bool {
  every fire in found { fire.confirmed is none }
}

pub spec fn times_under(fire: Fire, id: SightingId) -> Int {
  times_in(fire.support, id) + times_in(fire.also, id)
}

pub fn Fire.is_confident(self) -> Bool { @doubts.is_empty() }
pub fn Fire.is_confident_by_itself(self) -> Bool { @is_confident() and @confirmed is none }
pub fn Fire.is_contested(self) -> Bool { @doubts.has(:contested) }

// An earlier fire can stand in for a third bearing, but it settles no other doubt. That includes
// `parallel`, since nearly parallel bearings never produce a confident position.
pub fn Fire.can_be_confirmed(self) -> Bool {
  claim if @doubts.has(:contested) or @doubts.has(:crowded) { not result }

  @doubts == [:unchecked]
}

pub fn Fire.confirm(edit self, witness: Fire) {
  proved require @can_be_confirmed()

  // Its position, error and sightings stay the same.
  claim identical(self, Fire { ..old self, doubts: [], confirmed: witness.time() })

  @doubts = []
  @confirmed = witness.time()
}

// The time of its latest FROM line.
pub fn Fire.time(self) -> Moment {
  @support.max_by(track => track.last_seen())?.last_seen() else panic("a fire has bearings")
}

pub fn Fire.distance_to(self, other: Fire) -> F64 { @fix.place.distance_to(other.fix.place) }

// The id of every sighting that's shown under the fire.
pub fn Fire.ids(self) -> List<SightingId> {
  claim every id: SightingId { result.count(it => it == id) == times_under(self, id) }
  claim result.has(@support[0].latest.id)

  tracks.ids_in(@support) + tracks.ids_in(@also)
}

fn Fire.has(self, id: SightingId) -> Bool {
  @support.any(track => track.has(id)) or @also.any(track => track.has(id))
}

// Two fires are the same if they have the same sightings, even if they're from different searches
// or only one is confirmed. The first test just saves sorting the ids of unrelated fires.
pub fn Fire.is_same_as(self, other: Fire) -> Bool {
  other.has(@support[0].latest.id) and @ids().sorted() == other.ids().sorted()
}

// Tests every sighting that's shown under the fire.
pub fn Fire.all_sightings(self, holds: fn(Sighting) -> Bool) -> Bool {
  @support.all(track => track.all_sightings(holds))
    and @also.all(track => track.all_sightings(holds))
}

// Whether a lookout saw the two fires as two plumes.
pub fn Fire.was_told_apart_from(self, other: Fire) -> Bool {
  any_told_apart(@support, other.support)
    or any_told_apart(@support, other.also)
    or any_told_apart(@also, other.support)
    or any_told_apart(@also, other.also)
}

fn any_told_apart(first: [Track], second: [Track]) -> Bool {
  claim result or none_told_apart(first, second)

  first.any(a => second.any(b => pairing.were_told_apart(a, b)))
}

// Shows a duplicate's sightings under this fire.
pub fn Fire.absorb(edit self, duplicate: Fire) {
  proved require all_face(duplicate.support, @fix.place), all_face(duplicate.also, @fix.place)
  proved require not @was_told_apart_from(duplicate)
  claim every id: SightingId {
    times_under(self, id) == times_under(old self, id) + times_under(duplicate, id)
  }

  shown = @also + duplicate.support + duplicate.also
  prove all_face(shown, @fix.place)
  @also = shown.sorted_by(track => track.recency())
}

// Returns none if the bearings can't be of one plume, if they don't agree on a place near `start`,
// or if it's behind a repeat.
pub fn locate(
  take support: List<Track>,
  start: Place,
  search_doubts: [Doubt],
  take rivals: List<Place>,
) -> Fire? {
  claim if result is some(fire) {
    identical(fire.support, old support) and fire.confirmed is none
  }

  if support.size < 2 or not all_cross(support) or any_told_apart(support, support) { return none }
  bearings = support.map(track => track.ray())
  fix = try fixes.fit(bearings, start)
  if not support.all(track => track.earlier.all(it => faces(it.sighting, fix.place))) {
    return none
  }

  Fire { fix, support, doubts: doubts.of_geometry(bearings, fix.precision) + search_doubts, rivals }
}

fn all_cross(support: [Track]) -> Bool {
  claim if result {
    every i, a in support {
      every j, b in support { i == j or can_cross(a, b) }
    }
  }

  for i, a in support {
    for j, b in support {
      if i != j and not can_cross(a, b) { return false }
    }
  }

  true
}
