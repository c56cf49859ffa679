// Compares smoke with the registered burns. A match is only ever a note beside the smoke, since a
// burn can escape and a wildfire can start next to one.
import ./earth { Place, Position }
import ./fires { Fire }
import ./rays
import ./sighting { Name, Sighting }
import ./tracks { Track }

const max_notes = 3

pub type Radius = Int where 1 <= it <= 20_000  // In metres.

pub data Burn { name: Name, centre: Position, radius: Radius, starts: Moment, ends: Moment }
  where starts < ends

// The best match comes first.
pub table Likeness | word: Str {
  likely           | "likely"
  possible         | "possible"
  out_of_hours     | "out-of-hours"
}

pub data Note { burn: Name, likeness: Likeness }

fn Burn.allows(self, sighting: Sighting) -> Bool { @starts <= sighting.seen <= @ends }

spec fn seen_between(shown: [Track], starts: Moment, ends: Moment) -> Bool {
  every track in shown {
    starts <= track.latest.sighting.seen <= ends
      and every entry in track.earlier { starts <= entry.sighting.seen <= ends }
  }
}

// Whether a sighting misses the burn by at most half its accuracy, or was taken inside it.
fn Burn.is_pointed_at_by(self, sighting: Sighting) -> Bool {
  miss = rays.ray_of(sighting).angle_outside(@centre.place(), F64(@radius))
  miss <= earth.radians(sighting.accuracy) / 2.0
}

spec fn all_point_at(shown: [Track], burn: Burn) -> Bool {
  every track in shown {
    burn.is_pointed_at_by(track.latest.sighting)
      and every entry in track.earlier { burn.is_pointed_at_by(entry.sighting) }
  }
}

fn Burn.distance_to(self, place: Place) -> F64 { @centre.place().distance_to(place) }

// A fire that's doubtful, outside the burn or seen outside its hours isn't passed off as the burn.
// Nor is one with a sighting that points elsewhere, which may be of a wildfire beside it.
spec fn accounts_for(burn: Burn, fire: Fire) -> Bool {
  opaque
  fire.doubts.is_empty()
    and burn.distance_to(fire.fix.place) <= F64(burn.radius)
    and sightings_fit(burn, fire)
}

spec fn sightings_fit(burn: Burn, fire: Fire) -> Bool {
  opaque
  seen_between(fire.support, burn.starts, burn.ends)
    and seen_between(fire.also, burn.starts, burn.ends)
    and all_point_at(fire.support, burn)
    and all_point_at(fire.also, burn)
}

pub spec fn is_likely(register: [Burn], name: Name, fire: Fire, earlier: [Fire]) -> Bool {
  any burn in register {
    burn.name == name
      and accounts_for(burn, fire)
      and every past in earlier { sightings_fit(burn, past) }
  }
}

// Returns none if the fire's ellipse doesn't touch the burn.
fn Burn.likeness(self, fire: Fire, earlier: [Fire] = []) -> Likeness? {
  claim if result is some(:likely) {
    accounts_for(self, fire) and every past in earlier { sightings_fit(self, past) }
  }

  if not fire.fix.reaches(@centre.place(), F64(@radius)) { return none }
  if not fire.all_sightings(it => @allows(it)) { return :out_of_hours }
  is_inside = @distance_to(fire.fix.place) <= F64(@radius)
  if not (is_inside and fire.is_confident()) { return :possible }
  if not fire.all_sightings(it => @is_pointed_at_by(it)) { return :possible }
  has_always_fitted =
    earlier.all(past => past.all_sightings(it => @allows(it) and @is_pointed_at_by(it)))
  if has_always_fitted { :likely } else { :possible }
}

// The burns that a fire may be, likeliest first and then nearest. `earlier` has the fires before
// it, if it's on a trail.
pub fn notes_on_fire(register: [Burn], fire: Fire, earlier: [Fire] = []) -> List<Note> {
  claim every note in result {
    if note.likeness is :likely { is_likely(register, note.burn, fire, earlier) }
  }

  best_notes(register, fire.fix.place, burn => burn.likeness(fire, earlier))
}

// The nearest burns that a lone bearing points at during their hours.
pub fn notes_on_bearing(register: [Burn], track: Track) -> List<Note> {
  claim every note in result { note.likeness is :possible }

  ray = track.ray()
  best_notes(register, ray.origin, burn => {
    is_match = track.all_sightings(it => burn.allows(it))
      and ray.points_into(burn.centre.place(), F64(burn.radius))
    if is_match { :possible } else { none }
  })
}

// The nearest burn that covers one of a fire's rival places, while that smoke was seen.
pub fn burn_at_rival(register: [Burn], fire: Fire, rival: Place) -> Name? {
  covering = register.filter(burn => {
    burn.distance_to(rival) <= F64(burn.radius) and fire.all_sightings(it => burn.allows(it))
  })

  covering.min_by(burn => burn.distance_to(rival))?.name
}

fn best_notes(register: [Burn], place: Place, compare: fn(Burn) -> Likeness?) -> List<Note> {
  claim every note in result {
    any burn in register {
      burn.name == note.burn and compare(burn) == some(note.likeness)
    }
  }

  var notes = List<(F64, Note)>()
  for burn in register {
    likeness = compare(burn) else continue
    notes.push((burn.distance_to(place), Note { burn: burn.name, likeness }))
  }

  notes.sort_by(((distance, note)) => (Int(note.likeness), distance))
  notes.first_items(max_notes).map(((_, note)) => note)
}

// A confident fire was inside the burn's circle and hours, and the latest confident one is outside
// the circle by more than its error.
pub spec fn has_escaped(register: [Burn], name: Name, trail: [Fire]) -> Bool {
  opaque
  latest = trail.last_where(fire => fire.doubts.is_empty()) else return false
  any burn in register {
    burn.name == name
      and burn.distance_to(latest.fix.place) - F64(burn.radius) > latest.fix.precision.long_error()
      and any fire in trail {
        fire.doubts.is_empty()
          and burn.distance_to(fire.fix.place) <= F64(burn.radius)
          and burn.starts <= fire.time() <= burn.ends
      }
  }
}

// The burns that a trail has left, alphabetically. Its earliest fire comes first.
pub fn escaped(register: [Burn], trail: [Fire]) -> List<Name> {
  // No escape is missed, and none rests on a doubtful fire or on a distance within the error.
  claim every name: Name { result.has(name) == has_escaped(register, name, trail) }

  latest = trail.last_where(fire => fire.is_confident()) else return []
  left = register.filter(burn => {
    burn.is_clear_of(latest) and trail.any(fire => fire.is_confident() and burn.holds(fire))
  })

  left.map(burn => burn.name).sorted()
}

fn Burn.holds(self, fire: Fire) -> Bool {
  @starts <= fire.time() <= @ends and @distance_to(fire.fix.place) <= F64(@radius)
}

fn Burn.is_clear_of(self, fire: Fire) -> Bool {
  @distance_to(fire.fix.place) - F64(@radius) > fire.fix.precision.long_error()
}
