import ./audit
import ./district {
  bad_day, four_towers, km, listed, looks, noon, sees, sighted, smoke, two_towers, well_watched_day,
}
import ./doubts { Doubt }
import ./earth { Bearing, Degrees, Position }
import ./lists { Lists }
import ./replies
import ./sighting { Accuracy, Name, Sighting }

fn ids(shown: [Track]) -> List<Int> { shown.map(track => Int(track.latest.id)).sorted() }

fn doubts_of(sightings: [Sighting]) -> List<List<Doubt>> {
  build(listed(sightings)).fires.map(fire => fire.doubts)
}

expect build([]).fires.is_empty() and build([]).unmatched.is_empty()

test "a sighting that matches nothing stays on the list, however old it is" {
  picture = build(listed([
    sees("west", km(0.0, 0.0), smoke),
    sees("east", km(25.0, 0.0), smoke),
    looks("north", km(10.0, 30.0), 0),  // Its line runs through the fire, but backward.
    sees("south", km(10.0, -10.0), smoke, seen: noon - 10_000h),
  ]))
  expect picture.fires.map(fire => ids(fire.support)) == [[1, 2]]
  expect picture.fires[0].fix.place.distance_to(smoke.place()) < 5.0
  expect ids(picture.unmatched) == [3, 4]
}

test "a distant tower and a crew beside the smoke make a fire, whichever is listed first" {
  tower = looks("tower", Position { latitude: -36.425747, longitude: 145.324173 }, 204.34, 0.5)
  crew = looks("crew", Position { latitude: -36.999875, longitude: 144.997443 }, 93.49, 0.1)
  picture = build(listed(each([crew, tower], [tower, crew])))
  expect picture.fires.map(fire => ids(fire.support)) == [[1, 2]]
}

type OfSix = Int where 0 <= it < 6
type OfEight = Int where 0 <= it < 8
data Vantage { range: OfEight, care: Step }

fn Vantage.sighting(self, lookout: Name, side: Bearing) -> Sighting {
  ranges = [0.07, 0.1, 0.3, 2.0, 20.0, 40.0, 60.0, 78.0]
  accuracies: List<Accuracy> = [0.1, 0.2, 1, 2]
  away = earth.step_along(side, ranges[@range])
  sees(lookout, km(10.0 + away.x, 15.0 + away.y), smoke, accuracies[@care])
}

test "any two bearings that cross well and within sight make a fire there" (
  first: Vantage,
  second: Vantage,
  side: Bearing,
  turn: OfSix,
) {
  other_side = earth.bearing_of(side + Degrees.units(3_000 + 2_400 * turn))
  found = build(listed([first.sighting("a", side), second.sighting("b", other_side)])).fires
  expect found.size == 1
  expect found[0].fix.place.distance_to(smoke.place()) < 30.0
}

test "a second round of bearings doesn't make a second fire, or shrink the ellipse" {
  sightings = [0m, 10m].flat_map(after => sighted(smoke, after, from: two_towers))
  once = build(listed(sightings[..2]))
  twice = build(listed(sightings))
  expect twice.fires.map(fire => ids(fire.support)) == [[3, 4]] and twice.unmatched.is_empty()
  expect twice.fires[0].fix == once.fires[0].fix
}

test "two bearings make a doubtful fire, and a third from another angle makes it confident" {
  two = sighted(smoke, from: two_towers)
  expect doubts_of(two) == [[:unchecked]]
  expect doubts_of(two + sighted(smoke, from: [:north])) == [[]]
  expect doubts_of(two + [sees("opposite", km(20.0, 30.0), smoke)]) == [[:unchecked]]
  expect doubts_of(two + [sees("same-tower", km(0.0, 0.0), smoke)]) == [[:unchecked]]
}

test "nearly parallel bearings are doubtful, however many, sharp and close they are" {
  towers = [km(9.7, 12.0), km(10.0, 11.0), km(10.3, 12.0), km(9.8, 18.0), km(10.2, 19.0)]
  sightings = List.filled_by(5, at => sees("tower-{at}", towers[at], smoke, accuracy: 0.1))
  expect doubts_of(sightings) == [[:parallel, :unchecked]]
}

test "rough bearings that might really be parallel count as parallel" {
  sightings = [sees("a", km(9.8, 14.0), smoke, 15), sees("b", km(10.2, 14.0), smoke, 15)]
  expect doubts_of(sightings) == [[:parallel, :unchecked]]
}

test "rough bearings from far away give a vague position" {
  towers = [km(-20.0, 0.0), km(40.0, 0.0), km(10.0, 50.0)]
  expect doubts_of(List.filled_by(3, at => sees("tower-{at}", towers[at], smoke, 5))) == [[:vague]]
}

test "two lookouts can't tell two fires from their false crossings, and say so" {
  other = km(14.0, 25.0)
  sightings = [smoke, other].flat_map(fire => sighted(fire, from: two_towers))
  unsure = build(listed(sightings)).fires
  expect unsure.size == 2
  expect unsure.all(fire => fire.doubts.has(:contested) and fire.rivals.size == 2)
  mentioned = unsure.flat_map(fire => fire.rivals + [fire.fix.place])
  expect [smoke, other].all(real => mentioned.any(place => place.distance_to(real.place()) < 10.0))

  // One more bearing, on either fire, settles both.
  expect doubts_of(sightings + sighted(smoke, from: [:north])) == [[], [:unchecked]]
}

test "bearings that just miss a well-seen fire don't make a second confident one" {
  beside = km(10.5, 15.0)
  towers = [km(-5.0, 15.0), km(25.0, 16.0), km(10.0, 5.0), km(9.0, 25.0), km(3.0, 8.0)]
  careful = List.filled_by(5, at => sees("tower-{at}", towers[at], smoke, accuracy: 0.2))
  careless = [0.0, 10.0, 20.0].map(east => sees("careless-{east}", km(east, 3.0), beside, 0.8))
  found = build(listed(careful + careless)).fires
  expect found.map(fire => fire.doubts) == [[], [:contested]]
  expect found[1].rivals == [found[0].fix.place]
}

test "40 lookouts who all see one smoke make one confident fire" {
  expect build(well_watched_day(721, 40).entries).fires.map(fire => fire.doubts) == [[]]
}

test "however many lookouts see one smoke, it's one confident fire, and inside its ellipse" {
  set_time_limit(120s)
  lookout_count = each(10, 20, 40, 100, 200)
  var confident = 0, held = 0
  for seed in 0..200 {
    day = well_watched_day(seed, lookout_count)
    found = build(day.entries).fires
    if found.size == 1 and found[0].is_confident() { confident += 1 }
    if found[0].fix.reaches(day.fires[0].place()) { held += 1 }
  }

  // The ellipse should hold 190, give or take 10 by chance.
  expect confident >= 190 and held >= 180
}

test "on a bad day most fires are confident, and hardly any confident one is a false crossing" {
  var confident = 0, false_crossings = 0
  for seed in 0..100 {
    day = bad_day(seed, 6, 8)
    for fire in build(day.entries).fires {
      if not fire.is_confident() { continue }
      confident += 1
      if not day.fires.any(real => fire.fix.reaches(real.place(), 500.0)) { false_crossings += 1 }
    }
  }

  expect confident >= 550 and false_crossings * 100 <= confident
}

// There are few values of each, so that lookouts share spots, line up and look at one another.
type Step = Int where 0 <= it <= 3
type CompassPoint = Int where 0 <= it < 16
data Glance { lookout: Step, east: Step, north: Step, point: CompassPoint, care: Step, when: Step }

fn Glance.sighting(self) -> Sighting {
  accuracies: List<Accuracy> = [0.1, 1, 5, 30]
  looks(
    "tower-{@lookout}",
    km(F64(@east * @east), F64(@north * @north)),
    Degrees.units(@point * 2_250),
    accuracies[@care],
    noon + 15m * @when,
  )
}

test "on awkward input, each sighting is shown once, and points at its fire" (
  glances: List<Glance>,
) {
  entries = listed(glances.map(glance => glance.sighting()))
  _ = audit.check_report(replies.report(Lists { entries }), entries, [])
}

data Look { tower: Step, care: Step, minutes: u8 }

test "one smoke is one fire, whoever sights it again, whenever and however carefully" (
  again: List<Look>,
) {
  accuracies: List<Accuracy> = [0.5, 1, 2, 5]
  first: List<Look> = [
    Look { tower: 0, care: 1, minutes: 0 },
    Look { tower: 1, care: 1, minutes: 0 },
  ]
  sightings = (first + again).map(look => {
    four_towers[look.tower].sees(smoke, 1m * look.minutes, accuracies[look.care])
  })

  found = build(listed(sightings)).fires
  expect found.size == 1
  expect found[0].fix.place.distance_to(smoke.place()) < 10.0
}

test "a repeat that had the fire behind it is unmatched, and the other repeats stay" {
  picture = build(listed([
    sees("west", km(0.0, 0.0), smoke),
    looks("truck", km(10.0, 14.9), 0),
    looks("truck", km(10.0, 15.05), 0, seen: noon - 10m),  // The same post, but past the fire.
    looks("truck", km(10.0, 14.9), 0, seen: noon - 20m),
    looks("north", km(10.0, 30.0), 0, seen: noon - 5h),
  ]))
  expect picture.fires.map(fire => ids(fire.support)) == [[1, 2]]
  expect picture.fires[0].support[1].earlier.map(entry => Int(entry.id)) == [4]
  expect picture.unmatched.map(track => Int(track.latest.id)) == [3, 5]
}

test "a rough repeat that points away from the fire is unmatched" {
  picture = build(listed([
    sees("west", km(0.0, 0.0), smoke),
    sees("east", km(25.0, 0.0), smoke),
    looks("south", km(10.0, 0.0), 31, 30),
    looks("south", km(10.0, 0.0), 91, 30, seen: noon - 10m),
  ]))
  expect picture.fires.map(fire => ids(fire.support)) == [[1, 2, 3]]
  expect ids(picture.unmatched) == [4]
}

test "a repeat that had the fire behind it doesn't bring another bearing within 30 minutes" {
  west = sees("west", km(0.0, 0.0), smoke, seen: noon - 45m)
  truck = looks("truck", km(10.0, 14.9), 0)
  for (north, fire_count) in [(14.95, 1), (15.05, 0)] {
    repeat = looks("truck", km(10.0, north), 0, seen: noon - 20m)
    expect build(listed([west, truck, repeat])).fires.size == fire_count
  }
}

test "a repeat that had the fire behind it doesn't make a repeat of one that's too old" {
  for (age, unmatched) in [(30m, "3"), (31m, "3 4")] {
    picture = build(listed([
      sees("west", km(0.0, 0.0), smoke),
      looks("truck", km(10.0, 14.9), 0),
      looks("truck", km(10.0, 15.05), 0, seen: noon - 20m),
      looks("truck", km(10.0, 14.9), 0, seen: noon - age),
    ]))
    expect picture.fires.map(fire => ids(fire.support)) == [[1, 2]]
    entries = picture.unmatched.flat_map(track => [track.latest] + track.earlier)
    expect entries.map(entry => "{entry.id}").join(" ") == unmatched
  }
}
