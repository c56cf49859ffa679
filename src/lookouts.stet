// The lookouts who are on duty, and which of them could best settle a doubtful fire.
import ./doubts
import ./earth { Bearing, Place, Position }
import ./fires { Fire }
import ./pairing
import ./rays { Ray }
import ./sighting { Accuracy, Entry, Name, SightingId }

// `as_of` is when the lookout was known to be at that position.
pub data Lookout { name: Name, position: Position, accuracy: Accuracy, as_of: Moment }

// Whom to ask, and where they should look. The distance is in metres. `again` has the lookouts
// whose bearings are too old to cross with the answer. `given` has the lines under other fires on
// which this lookout has already given the bearing.
pub data Advice {
  lookout: Name,
  bearing: Bearing,
  distance: F64,
  again: List<Name>,
  given: List<SightingId>,
}

// Returns none if nobody else is within sight of the fire.
pub fn advise(fire: Fire, all_fires: [Fire], on_duty: [Lookout], entries: [Entry]) -> Advice? {
  available = on_duty.filter(lookout => lookout.has_fresh_view_of(fire))
  in_line = lines_pointing_at(fire, all_fires)

  // Whoever has given the bearing comes last, since it would only go under the other fire again.
  best = try available.min_by(lookout => {
    (not lookout.own_ids(in_line).is_empty(), lookout.doubt_left(fire, all_fires))
  })

  ray = best.ray_to(fire.fix.place)
  Advice {
    lookout: best.name,
    bearing: ray.bearing,
    distance: ray.origin.distance_to(fire.fix.place),
    again: with_old_bearings(fire, entries),
    given: best.own_ids(in_line).sorted(),
  }
}

// The other fires' FROM and ALSO lines that miss this one's error by at most their accuracy.
fn lines_pointing_at(fire: Fire, all_fires: [Fire]) -> List<Entry> {
  error = fire.fix.precision.long_error()
  var lines = List<Entry>()
  for other in all_fires {
    if fire.is_same_as(other) { continue }
    for track in other.support + other.also {
      ray = track.ray()
      if ray.angle_outside(fire.fix.place, error) <= earth.radians(ray.accuracy) {
        lines.push(track.latest)
      }
    }
  }

  lines
}

// The ids of those that the lookout took from their present post.
fn Lookout.own_ids(self, lines: [Entry]) -> List<SightingId> {
  lines.filter(line => line.sighting.is_from(@name, @position)).map(line => line.id)
}

// A bearing's age goes from its time as it's printed to the latest sighting on the whole list.
fn with_old_bearings(fire: Fire, entries: [Entry]) -> List<Name> {
  latest = sighting.latest_time(entries)
  var names = List<Name>()
  for track in fire.support {
    age = latest - track.last_seen().round_down(1s)
    if age > pairing.max_crossing_gap { names.push_unique(track.latest.sighting.lookout) }
  }

  names.sorted()
}

fn Lookout.has_fresh_view_of(self, fire: Fire) -> Bool {
  rays.is_in_sight(@position.place(), fire.fix.place)
    and not fire.support.any(track => track.latest.sighting.is_from(@name, @position))
}

fn Lookout.ray_to(self, place: Place) -> Ray {
  origin = @position.place()
  Ray(origin, origin.bearing_to(place), @accuracy)
}

// What would still be in doubt if this lookout saw the fire, with what matters most first.
fn Lookout.doubt_left(self, fire: Fire, all_fires: [Fire]) -> (Int, Int, Int, F64) {
  place = fire.fix.place
  ray = @ray_to(place)
  precision = fire.fix.precision.plus(ray.miss_slope(place))

  rivals_in_line = fire.rivals.count(rival => ray.passes_near(rival))
  remaining = doubts.of_geometry(fire.support.map(track => track.ray()) + [ray], precision)
  fires_in_line = all_fires.count(other => ray.passes_near(other.fix.place))
  (rivals_in_line, remaining.size, fires_in_line, precision.long_error())
}
