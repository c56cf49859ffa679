// Which way a trail is heading, and how fast.
import ./earth { Bearing }
import ./fires { Fire }
import ./trails { Trail }

// A fire that's longer than this before the trail's last one says nothing of its motion now.
const max_age = 90m

// Two fires are only compared if they're at least this far apart.
const min_interval = 5m

// The speed is in km/h.
pub type Motion = unknown | still | moving(heading: Bearing, speed: F64)

spec fn are_comparable(from: Fire, to: Fire, trail: Trail) -> Bool {
  from.doubts.is_empty()
    and to.doubts.is_empty()
    and trail.last().time() - from.time() <= 90m
    and to.time() - from.time() >= 5m
}

spec fn is_beyond_errors(from: Fire, to: Fire) -> Bool {
  from.fix.place.distance_to(to.fix.place)
    > from.fix.precision.long_error() + to.fix.precision.long_error()
}

pub fn of_trail(trail: Trail) -> Motion {
  // No heading rests on a doubtful fire, or on a distance within the errors.
  claim if result is :moving(heading, _) {
    any from in trail.fires {
      any to in trail.fires {
        are_comparable(from, to, trail)
          and is_beyond_errors(from, to)
          and heading == from.fix.place.bearing_to(to.fix.place)
      }
    }
  }

  // Nor is a fire called still for lack of evidence.
  claim if result is :still {
    any from in trail.fires {
      any to in trail.fires {
        are_comparable(from, to, trail) and not is_beyond_errors(from, to)
      }
    }
  }

  now = trail.last().time()
  recent = trail.fires.filter(fire => fire.is_confident() and now - fire.time() <= max_age)
  latest = recent.last() else return :unknown
  older = recent.filter(fire => latest.time() - fire.time() >= min_interval)
  if older.is_empty() { return :unknown }

  start = older.last_where(fire => has_moved(fire, latest)) else return :still
  hours = (latest.time() - start.time()).float_seconds() / 3_600.0
  :moving(start.fix.place.bearing_to(latest.fix.place), start.distance_to(latest) / 1_000.0 / hours)
}

fn has_moved(from: Fire, to: Fire) -> Bool {
  from.distance_to(to) > from.fix.precision.long_error() + to.fix.precision.long_error()
}
