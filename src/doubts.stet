// The reasons not to be confident of a fire.
import ./earth { Degrees }
import ./fixes { Precision }
import ./rays { Ray }

// Bearings that cross at less than this are nearly parallel.
const min_cut: Degrees = 15

// The longest half-axis that a confident fire's ellipse may have, in metres.
const max_confident_error = 2_000.0

pub table Doubt | meaning: Str {
  parallel      | "the bearings are nearly parallel"
  unchecked     | "no third bearing from another angle confirms the crossing"
  vague         | "the position may be out by more than 2 km"
  contested     | "the bearings fit other fires almost as well"
  crowded       | "there are too many crossings to compare them all, so clear old sightings"
}

pub spec fn has_two_angles(bearings: [Ray]) -> Bool {
  any a in bearings {
    any b in bearings { not nearly_parallel(a, b) }
  }
}

pub spec fn has_three_angles(bearings: [Ray]) -> Bool {
  any a in bearings {
    any b in bearings {
      any c in bearings {
        not (nearly_parallel(a, b) or nearly_parallel(a, c) or nearly_parallel(b, c))
      }
    }
  }
}

// They're within 15° or their two accuracies of the same direction, or of opposite ones.
spec fn nearly_parallel(a: Ray, b: Ray) -> Bool {
  opaque
  hundredths = (a.bearing.units - b.bearing.units).abs()
  off_line = min(hundredths, min((hundredths - 18_000).abs(), 36_000 - hundredths))
  off_line < 1_500 or off_line <= a.accuracy.units + b.accuracy.units
}

// The doubts that come from a fire's own bearings, whatever else is on the list.
pub fn of_geometry(bearings: [Ray], precision: Precision) -> List<Doubt> {
  claim result.is_empty() == (has_three_angles(bearings) and precision.long_error() <= 2_000.0)
  claim result.has(:parallel) == not has_two_angles(bearings)
  claim result.has(:vague) == not (precision.long_error() <= 2_000.0)

  var found = List<Doubt>()
  if not bearings.any(a => bearings.any(b => cuts(a, b))) { found.push(:parallel) }
  if not has_three_cuts(bearings) { found.push(:unchecked) }
  if not (precision.long_error() <= max_confident_error) { found.push(:vague) }
  found
}

// Two lookouts in line with the smoke are no check on each other, since any stray bearing that
// crosses their line meets both.
fn has_three_cuts(bearings: [Ray]) -> Bool {
  claim result == has_three_angles(bearings)

  bearings.any(a => bearings.any(b => cuts(a, b) and bearings.any(c => cuts(a, c) and cuts(b, c))))
}

// Whether two bearings cross at a useful angle. Rough ones need a wider one, or they might really
// be parallel.
fn cuts(a: Ray, b: Ray) -> Bool {
  claim result == not nearly_parallel(a, b)

  angle = earth.angle_between(a.bearing, b.bearing)
  cut = min(angle, 180 - angle)
  cut >= min_cut and cut > a.accuracy + b.accuracy
}
