// Which way a trail is heading, and how fast.
import ./earth { Bearing }
import ./fires { Fire }
import ./trails { Trail }

// A fire that's longer than this before the trail's last one says nothing of its motion now.
const max_age = 90m

// Two fires are only compared if they're at least this far apart.
const min_interval = 5m

// The speed is in km/h.
pub type Motion = unknown | still | moving(heading: Bearing, speed: F64)

spec fn are_comparable(from: Fire, to: Fire, trail: Trail) -> Bool {
  from.doubts.is_empty()
    and to.doubts.is_empty()
    and trail.last().time() - from.time() <= 90m
    and to.time() - from.time() >= 5m
}

spec fn is_beyond_errors(from: Fire, to: Fire) -> Bool {
  from.fix.place.distance_to(to.fix.place)
    > from.fix.precision.long_error() + to.fix.precision.long_error()
}

spec fn shows(from: Fire, to: Fire, motion: Motion) -> Bool {
  if motion is :moving(heading, _) {
    is_beyond_errors(from, to)
      and if from.fix.place.bearing_to(to.fix.place) returns bearing { heading == bearing }
  } else {
    not is_beyond_errors(from, to)
  }
}

// The last fire is further from the latest confident one than their errors allow.
spec fn has_run_on(trail: Trail) -> Bool {
  trail.fires.last_where(fire => fire.doubts.is_empty()) is some(sure)
    and is_beyond_errors(sure, trail.last())
}

// No heading rests on a doubtful fire, or on a distance within the errors. Nor is a fire called
// still for lack of evidence, or once it has been seen somewhere else.
pub spec fn is_founded(motion: Motion, trail: Trail) -> Bool {
  opaque
  if motion is :still and has_run_on(trail) { return false }
  motion is :unknown or any from in trail.fires {
    any to in trail.fires { are_comparable(from, to, trail) and shows(from, to, motion) }
  }
}

proof fn founded_on(from: Fire, to: Fire, motion: Motion, trail: Trail) {
  require any fire in trail.fires { identical(fire, from) }
  require any fire in trail.fires { identical(fire, to) }
  require are_comparable(from, to, trail), shows(from, to, motion)
  require motion is not :still or not has_run_on(trail)
  claim is_founded(motion, trail)
}

pub fn of_trail(trail: Trail) -> Motion {
  claim is_founded(result, trail)

  latest = trail.fires.last_where(fire => fire.is_confident()) else return :unknown
  now = trail.last().time()
  recent = trail.fires.filter(fire => fire.is_confident() and now - fire.time() <= max_age)
  older = recent.filter(fire => latest.time() - fire.time() >= min_interval)
  if older.is_empty() { return :unknown }

  start = older.last_where(fire => has_moved(fire, latest)) else {
    // A doubtful last fire gives no heading, but it can show that the fire may not be still.
    if has_moved(latest, trail.last()) { return :unknown }
    proof founded_on(older[0], latest, :still, trail)
    return :still
  }

  hours = (latest.time() - start.time()).float_seconds() / 3_600.0
  heading = start.fix.place.bearing_to(latest.fix.place)
  found = Motion.moving(heading, start.distance_to(latest) / 1_000.0 / hours)
  proof founded_on(start, latest, found, trail)
  found
}

fn has_moved(from: Fire, to: Fire) -> Bool {
  from.distance_to(to) > from.fix.precision.long_error() + to.fix.precision.long_error()
}
