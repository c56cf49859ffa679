import ./district { km, listed, noon, sees }
import ./picture
import ./sighting { Sighting }

const smoke = km(0.0, 20.0)

fn on_duty(name: Name, east: F64, north: F64, accuracy: Accuracy = 1) -> Lookout {
  Lookout { name, position: km(east, north), accuracy, as_of: noon }
}

// The advice for the fire that's nearest to `smoke`.
fn advice(sightings: [Sighting], roster: [Lookout]) -> Advice? {
  found = picture.build(listed(sightings)).fires
  fire = found.min_by(it => it.fix.place.distance_to(smoke.place())) else panic("there's a fire")
  advise(fire, found, roster, listed(sightings))
}

fn narrow_pair() -> List<Sighting> {
  [sees("a", km(-1.0, 0.0), smoke), sees("b", km(1.0, 0.0), smoke)]
}

test "a narrow crossing needs a view from the side, more than a close one" {
  best = advice(narrow_pair(), [on_duty("in-line", 0.0, 15.0), on_duty("side", -30.0, 20.0)])
    else panic("somebody can see it")
  expect best.lookout == "side" and 89.5 < best.bearing < 90.5
  expect (best.distance - 30_000.0).abs() < 100.0
}

test "of two equal views, the more accurate lookout is asked" {
  roster = [on_duty("rough", -30.0, 20.0, 2), on_duty("sharp", 30.0, 20.0, 0.5)]
  expect advice(narrow_pair(), roster)?.lookout == "sharp"
}

test "nobody is asked who is out of sight, or who gave a bearing from where they stand" {
  expect advice(narrow_pair(), []) is none
  expect advice(narrow_pair(), [on_duty("a", -1.0, 0.0), on_duty("far", 90.0, 20.0)]) is none
  expect advice(narrow_pair(), [on_duty("a", -15.0, 10.0)])?.lookout == "a"
}

test "a close lookout with a rival crossing in line is passed over for one who can settle it" {
  sightings = [smoke, km(0.0, 26.0)].flat_map(fire => [
    sees("a", km(-15.0, 0.0), fire),
    sees("b", km(15.0, 0.0), fire),
  ])
  roster = [on_duty("close", -3.0, 16.0), on_duty("far", 30.0, 20.0)]
  expect advice(sightings, roster)?.lookout == "far"

  settled = picture.build(listed(sightings + [sees("far", km(30.0, 20.0), smoke)])).fires
  expect settled.map(fire => fire.doubts) == [[], [:unchecked]]
}

// Who has to look again, when the latest sighting is of some other smoke at that time.
fn again_at(latest: Moment, sightings: [Sighting]) -> List<Name> {
  elsewhere = district.looks("other", km(0.0, -30.0), 180, seen: latest)
  advice([elsewhere] + sightings, [on_duty("side", -30.0, 20.0)])?.again else panic("side is asked")
}

test "a lookout with old bearings from two posts is named once, though they're off duty" {
  truck = [sees("truck", km(-9.0, 0.0), smoke), sees("truck", km(9.0, 0.0), smoke)]
  expect again_at(noon + 30m, truck) == []
  expect again_at(noon + 1_801s, truck) == ["truck"]
}

test "a bearing's age is from the time on its line, which has neither repeats nor fractions" {
  sightings = narrow_pair() + [sees("a", km(-1.0, 0.0), smoke, seen: noon + 20m + 900ms)]
  expect again_at(noon + 50m, sightings) == ["b"]
  expect again_at(noon + 50m + 500ms, sightings) == ["a", "b"]
}

// ## Bearings that were already given

// The lines that `side` has given, when their bearing on a nearer fire is turned so far from
// `smoke`.
fn given_when(turn: earth.Degrees, post: Lookout) -> List<Int> {
  tower = km(-30.0, 20.0)
  aim = earth.bearing_of(tower.place().bearing_to(smoke.place()) + turn)
  pair = [sees("a", km(-15.0, 0.0), smoke), sees("b", km(15.0, 0.0), smoke)]
  nearer = [district.looks("side", tower, aim), district.looks("c", km(-25.0, 15.0), 0)]
  later = nearer.map(it => Sighting { ..it, seen: noon + 1h })
  advice(pair[..] + later, [post])?.given.map(id => Int(id)) else panic("side is asked")
}

// From there, the circle of the fire's long error reaches 1.2° to either side.
test "a line is given if it misses the fire's error by at most its own accuracy" {
  rough = on_duty("side", -30.0, 20.0, accuracy: 10)
  expect given_when(2.1, rough) == [3] and given_when(-2.1, rough) == [3]
  expect given_when(2.3, rough) == [] and given_when(-2.3, rough) == []
}

test "a line from another post isn't given" {
  expect given_when(0, on_duty("side", -30.0, 20.19)) == [3]
  expect given_when(0, on_duty("side", -30.0, 20.21)) == []
}

test "a fire's own ALSO line isn't given" {
  pair = [sees("a", km(-15.0, 0.0), smoke), sees("b", km(15.0, 0.0), smoke)]
  rough = [
    sees("side", km(-30.0, 20.0), smoke, 5, noon + 1h),
    sees("b", km(15.0, 0.0), smoke, 5, noon + 1h),
  ]
  expect picture.build(listed(pair[..] + rough)).fires.map(fire => fire.also.size) == [2]
  expect advice(pair[..] + rough, [on_duty("side", -30.0, 20.0)])?.given == []
}
