// A bearing as a line in space, from the lookout toward the smoke.
import vectors { Vec3 }
import ./earth { Bearing, Degrees, Offset, Place }
import ./sighting { Accuracy, Sighting }

// How near and how far a lookout can take a bearing on smoke, in metres.
const min_range = 50.0
pub const max_range = 80_000.0

// A bearing can't support a place that it misses by more than this many standard deviations.
const max_miss = 3.0

pub type Ray {
  pub readonly origin: Place,
  pub readonly bearing: Bearing,
  pub readonly accuracy: Accuracy,
  ahead: Vec3<F64>,
  right: Vec3<F64>,
  deviation: F64,  // The bearing's standard deviation, in radians.
  fan: F64,        // How far to the side the smoke may be, for each metre ahead.
}

pub fn Ray.new(origin: Place, bearing: Bearing, accuracy: Accuracy) -> Ray {
  ahead = origin.in_space(earth.step_along(bearing, 1.0))
  right = origin.in_space(earth.step_along(earth.bearing_of(bearing + 90), 1.0))
  deviation = earth.radians(accuracy) / 2.0
  Ray { origin, bearing, accuracy, ahead, right, deviation, fan: (max_miss * deviation).tan() }
}

pub fn ray_of(sighting: Sighting) -> Ray {
  Ray(sighting.position.place(), sighting.bearing, sighting.accuracy)
}

// Whether a place was in front of the lookout.
pub fn faces(sighting: Sighting, place: Place) -> Bool {
  ray_of(sighting).distance_ahead(place) > 0.0
}

// This is negative for a place that's behind the lookout.
pub fn Ray.distance_ahead(self, place: Place) -> F64 { (place.point - @origin.point).dot(@ahead) }

fn Ray.distance_right(self, place: Place) -> F64 { (place.point - @origin.point).dot(@right) }

// Whether this could be a bearing on smoke at that place.
pub fn Ray.points_at(self, place: Place) -> Bool {
  claim if result { @distance_ahead(place) > 0.0 }

  ahead = @distance_ahead(place)
  @distance_right(place).abs() <= ahead * @fan
    and ahead >= min_range
    and is_in_sight(@origin, place)
}

// Whether a place is within sight, and within twice the bearing's accuracy.
pub fn Ray.points_roughly_at(self, place: Place) -> Bool {
  is_in_sight(@origin, place) and @angle_to(place).abs() <= 2.0 * earth.radians(@accuracy)
}

// A looser test than `points_at`, for a place that's only a first estimate.
pub fn Ray.passes_near(self, place: Place) -> Bool {
  @distance_right(place).abs() <= 2.0 * @fan * @distance_ahead(place)
}

// Whether this could be a bearing on smoke from somewhere in a circle.
pub fn Ray.points_into(self, centre: Place, radius: F64) -> Bool {
  gap = @origin.distance_to(centre) - radius
  if gap <= 0.0 { return true }
  ahead = @distance_ahead(centre)
  ahead > 0.0 and gap <= max_range and @distance_right(centre).abs() <= ahead * @fan + radius
}

// How far the bearing would have to turn to touch a circle, in radians. From inside, it's 0.
pub fn Ray.angle_outside(self, centre: Place, radius: F64) -> F64 {
  distance = @origin.distance_to(centre)
  if distance <= radius { return 0.0 }
  max(@angle_to(centre).abs() - (radius / distance).asin(), 0.0)
}

pub fn is_in_sight(lookout: Place, smoke: Place) -> Bool {
  min_range <= lookout.distance_to(smoke) <= max_range
}

// How far a place is to the right of the bearing, in standard deviations.
pub fn Ray.miss(self, place: Place) -> F64 { @angle_to(place) / @deviation }

// How far the bearing misses a place, in radians.
pub fn Ray.angle_off(self, place: Place) -> F64 { @angle_to(place).abs() }

fn Ray.angle_to(self, place: Place) -> F64 { @distance_right(place).atan2(@distance_ahead(place)) }

// How fast `miss` grows as the place moves east and north.
pub fn Ray.miss_slope(self, place: Place) -> Offset {
  ahead = @distance_ahead(place)
  right = @distance_right(place)
  sideways = place.flatten(@right.scale(ahead) - @ahead.scale(right))
  sideways.scale(1.0 / ((ahead * ahead + right * right) * @deviation))
}

// Where two bearings cross, if that's in front of both lookouts and within their sight. The Earth's
// curve can put this a metre or two out, so a close lookout may not point at it until it's fitted.
pub fn crossing(a: Ray, b: Ray) -> Place? {
  distance = -b.distance_right(a.origin) / a.ahead.dot(b.right)
  if not (min_range <= distance <= max_range) { return none }
  place = a.origin.moved(a.origin.flatten(a.ahead).scale(distance))
  if min_range <= b.distance_ahead(place) <= max_range { place } else { none }
}
