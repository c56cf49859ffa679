// A fix is the position that best fits several bearings, with its uncertainty.
import vectors { vec2 }
import ./earth { Bearing, Offset, Place }
import ./rays { Ray }

const max_steps = 20

// A fit ends at a step that's small both in metres and in standard deviations. Close to a lookout,
// half a metre can be the whole width of their bearing.
const close_in_metres = 0.5
const close_in_deviations = 0.1

// An ellipse of this many standard deviations holds the true position 19 times in 20.
const ellipse_scale = 2.4477

pub data Fix { place: Place, precision: Precision }

// The inverse of a position's covariance, to which each bearing adds.
pub type Precision { east: F64 = 0.0, north: F64 = 0.0, mixed: F64 = 0.0 }

// Returns none if the bearings don't agree on a place that's in front of them all, or if they're so
// nearly parallel that the smoke could be anywhere along them.
pub fn fit(bearings: [Ray], start: Place) -> Fix? {
  claim if result is some(fix) {
    every ray in bearings { ray.points_at(fix.place) }
  }

  fix = try least_squares(bearings, start)
  is_located = fix.precision.long_error() <= rays.max_range
  if is_located and bearings.all(ray => ray.points_at(fix.place)) { fix } else { none }
}

// This is the Gauss-Newton method, on the angles by which the bearings miss.
pub fn least_squares(bearings: [Ray], start: Place) -> Fix? {
  var place = start
  for _ in 0..max_steps {
    var precision = Precision {}, pull = vec2(0.0, 0.0)
    for ray in bearings {
      slope = ray.miss_slope(place)
      precision = precision.plus(slope)
      pull = pull - slope.scale(ray.miss(place))
    }

    step = precision.solve(pull)
    if not (step.length() <= rays.max_range) { return none }  // That includes a NaN.
    if step.length() < close_in_metres and step.dot(pull) < close_in_deviations.powi(2) {
      return Fix { place, precision }
    }

    place = place.moved(step)
  }

  none
}

pub fn Precision.plus(self, slope: Offset) -> Precision {
  Precision {
    east: @east + slope.x * slope.x,
    north: @north + slope.y * slope.y,
    mixed: @mixed + slope.x * slope.y,
  }
}

fn Precision.determinant(self) -> F64 { @east * @north - @mixed * @mixed }

fn Precision.solve(self, pull: Offset) -> Offset {
  step = vec2(@north * pull.x - @mixed * pull.y, @east * pull.y - @mixed * pull.x)
  step.scale(1.0 / @determinant())
}

fn Precision.larger_eigenvalue(self) -> F64 {
  (@east + @north) / 2.0 + vec2((@east - @north) / 2.0, @mixed).length()
}

// The error ellipse's two half-axes, in metres.
pub fn Precision.long_error(self) -> F64 {
  ellipse_scale * (@larger_eigenvalue() / @determinant()).sqrt()
}

pub fn Precision.short_error(self) -> F64 { ellipse_scale / @larger_eigenvalue().sqrt() }

// The direction of the long axis, from 0° to 180°.
pub fn Precision.long_axis(self) -> Bearing {
  angle = (-2.0 * @mixed).atan2(@north - @east) / 2.0
  earth.bearing_along(vec2(angle.cos(), angle.sin()))
}

// Whether a place is inside the error ellipse, or within `margin` metres of it.
pub fn Fix.reaches(self, other: Place, margin: F64 = 0.0) -> Bool {
  long = @precision.long_error()
  short = @precision.short_error()
  if @place.distance_to(other) > long + margin { return false }

  offset = @place.flatten(other.point - @place.point)
  axis = earth.step_along(@precision.long_axis(), 1.0)
  distance_outside(vec2(long, short), vec2(offset.dot(axis), offset.cross(axis))) <= margin
}

// The distance to a point from an ellipse that lies along x and y, or 0 if the point is inside.
fn distance_outside(half_axes: Offset, point: Offset) -> F64 {
  if point.over(half_axes).length() <= 1.0 { return 0.0 }

  // The nearest point on the edge is `point * squares / (squares + t)`, for a t found by halving.
  squares = half_axes.times(half_axes)
  var low = 0.0, high = point.times(half_axes).length(), nearest = point
  for _ in 0..50 {
    middle = (low + high) / 2.0
    nearest = point.times(squares).over(squares + vec2(middle, middle))
    if nearest.over(half_axes).length() > 1.0 { low = middle } else { high = middle }
  }

  (point - nearest).length()
}
