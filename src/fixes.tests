import random
import ./district { km }
import ./earth { Degrees }
import ./sighting { Accuracy }

fn from(east: F64, north: F64, bearing: Bearing, accuracy: Accuracy = 1) -> Ray {
  Ray(km(east, north).place(), bearing, accuracy)
}

fn fix_of(bearings: [Ray]) -> Fix? { fit(bearings, try rays.crossing(bearings[0], bearings[1])) }

// Half a degree is 87 m at 10 km, and the ellipse is 2.45 times that.
test "a square crossing is least certain across the longer sightline" {
  fix = fix_of([from(0.0, -20.0, 0), from(-10.0, 0.0, 90)]) else panic("they cross")
  expect fix.place.distance_to(km(0.0, 0.0).place()) < 10.0
  expect (fix.precision.long_error() - 427.0).abs() < 1.0
  expect (fix.precision.short_error() - 214.0).abs() < 1.0
  expect earth.angle_between(fix.precision.long_axis(), 90) < 0.2

  expect fix.reaches(km(0.4, 0.0).place()) and not fix.reaches(km(0.0, 0.4).place())
  expect fix.reaches(km(0.0, 1.0).place(), 800.0) and not fix.reaches(km(0.0, 1.0).place(), 760.0)
}

test "a narrow crossing is least certain along the bearings" {
  fix = fix_of([from(0.0, 1.0, 48), from(1.0, 0.0, 42)]) else panic("they cross")
  expect earth.angle_between(fix.precision.long_axis(), 45) < 0.5
}

test "bearings don't cross behind a lookout, at one, out of sight or when they're parallel" {
  other = each(
    from(10.0, 0.0, 45),
    from(10.0, 10.0, 90),
    from(10.0, -10.0, 270),
    from(0.0, 0.0, 30),
    from(10.0, 0.0, 355),
    from(10.0, 0.0, 0),
    from(0.0, 20.0, 180),
  )
  expect fix_of([from(0.0, 0.0, 0), other]) is none
}

test "a careful bearing outweighs a rough one" {
  fix = fix_of([from(-10.0, 0.0, 90), from(0.5, 10.0, 180, 10), from(0.0, -10.0, 0, 0.5)])
    else panic("they agree")
  expect fix.place.distance_to(km(0.0, 0.0).place()) < 15.0
}

test "a bearing that points elsewhere spoils the fix" {
  expect fix_of([from(0.0, -10.0, 0), from(-10.0, 0.0, 90), from(10.0, 10.0, 235)]) is none
}

test "the ellipse holds the true position 19 times in 20" {
  smoke = km(3.0, 14.0).place()
  var rng = random.new(1), held = 0
  for _ in 0..2_000 {
    bearings = [km(0.0, 0.0), km(-15.0, -5.0), km(20.0, 30.0)].map(tower => {
      error = Degrees.units((rng.normal() * 100.0).round().to_int() else panic("it's small"))
      Ray(tower.place(), earth.bearing_of(tower.place().bearing_to(smoke) + error), 2)
    })

    if fit(bearings, km(5.0, 12.0).place()) is some(fix) and fix.reaches(smoke) { held += 1 }
  }

  expect 1_870 <= held <= 1_930
}
