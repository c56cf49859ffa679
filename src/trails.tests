import ./district { km, listed, looks, noon, sees, sighted, smoke, sure, unchecked }
import ./sighting { Sighting }
import ./doubts
import ./earth

// Each trail's fires, earliest first, by their lowest ids.
fn trails_of(sightings: [Sighting]) -> List<List<Int>> {
  follow(listed(sightings), 10).trails.map(trail => trail.fires.map(fire => lowest(fire.ids())))
}

expect trails_of([]) == []

test "a fire continues a trail from up to 5 km and 90 minutes away" {
  first = sighted(km(10.0, 15.0), 0m)
  expect trails_of(first + sighted(km(10.0, 19.99), 90m)) == [[1, 4]]
  expect trails_of(first + sighted(km(10.0, 20.01), 90m)) == [[4], [1]]
  expect trails_of(first + sighted(km(10.0, 15.0), 90m + 1us)) == [[4], [1]]
}

test "the distance and the time go from the trail's last fire" {
  sightings = [2, 0, 1].flat_map(step => sighted(km(10.0, 11.0 + 4.0 * F64(step)), 1h * step))
  expect trails_of(sightings) == [[4, 7, 1]]
}

test "the nearest pair is joined first, even if that leaves another fire with no trail" {
  before = sighted(km(10.0, 11.0), 0m) + sighted(km(10.0, 15.0), 0m)
  after = sighted(km(10.0, 17.0), 15m) + sighted(km(10.0, 14.0), 15m)
  expect trails_of(before + after).sorted() == [[1], [4, 10], [7]]
}

// The first two fires are in the very same place, and are two trails since they were told apart.
test "of two trails that tie, the one with the lowest id is continued" {
  first = sighted(smoke, 0m) + sighted(km(10.02, 15.0), 10m, accuracy: 2)
  (second, third) = (sighted(smoke, 11m), sighted(smoke, 30m))
  expect trails_of(first + second + third) == [[1, 10], [7]]
  expect trails_of(second + first + third) == [[1, 10], [4]]
}

test "of two fires that tie, the one with the lowest id continues the trail" {
  entries = listed([0m, 15m, 15m].flat_map(time => sighted(smoke, time)))
  found = [0, 3, 6].map(at => picture.build(entries[at..at + 3]).fires[0])
  var trails = List<Trail>()
  add_fires(edit trails, found[..1], 0)
  add_fires(edit trails, if each(true, false) { found[1..].reversed() } else { found[1..] }, 1)
  expect trails.map(trail => trail.fires.map(fire => lowest(fire.ids()))) == [[1, 4], [7]]
}

test "a fire that was told apart from the nearest trail may continue another" {
  stray = looks("crew", km(0.0, -5.0), 180)
  far = [km(0.0, 5.0), km(20.0, 5.0)].map(post => sees("truck", post, km(10.0, 11.0)))
  sightings = [stray] + far + sighted(km(10.0, 15.0), 10m)
  expect trails_of(sightings + sighted(km(10.0, 14.0), 12m - 1us)) == [[2, 7], [4]]
  expect trails_of(sightings + sighted(km(10.0, 14.0), 12m)) == [[4, 7], [2]]
}

test "the unmatched sightings of all rounds come latest first, and then by lowest id" {
  entries = listed([(0, 0m), (90, 1h), (180, 0m), (270, 20m)].map(((bearing, time)) => {
    looks("ida", km(0.0, 0.0), earth.Degrees(bearing), seen: noon + time)
  }))

  expect follow(entries, 10).unmatched.map(track => Int(track.latest.id)) == [2, 4, 1, 3]
}

// ## Confirming a fire

// How long after noon the fire was that confirms the first trail's last one.
fn confirmed_from(sightings: [Sighting]) -> Duration? {
  follow(listed(sightings), 10).trails[0].last().confirmed.map(time => time - noon)
}

test "a fire is confirmed from up to 2 km and 90 minutes away" {
  expect confirmed_from(sure(0.0, 0m) + unchecked(1.99, 90m)) == 0m
  expect confirmed_from(sure(0.0, 0m) + unchecked(2.01, 90m)) is none
  expect confirmed_from(sure(0.0, 0m) + unchecked(0.0, 45m) + unchecked(0.0, 90m + 1us)) is none
}

test "a fire is confirmed past later ones that are too far away, doubtful or confirmed" {
  between = each(sure(3.0, 15m), unchecked(3.0, 15m), unchecked(1.0, 15m))
  expect confirmed_from(sure(0.0, 0m) + between + unchecked(0.0, 30m)) == 0m
}

test "a fire that's confident by itself isn't confirmed" {
  expect confirmed_from(sure(0.0, 0m) + sure(0.0, 15m)) is none
}

test "a fire on another trail confirms nothing, however near" {
  sightings = sure(0.0, 10m) + [looks("crew", km(0.0, -5.0), 180)] + unchecked(1.0, 11m)
  expect trails_of(sightings) == [[5], [1]] and confirmed_from(sightings) is none
}

test "a fire that the search doubts isn't confirmed, however many bearings it has" {
  doubt = each(doubts.Doubt.contested, doubts.Doubt.crowded)
  known = picture.build(listed(sure(0.0, 0m))).fires[0]
  again = picture.build(listed(each(sure(0.0, 15m), unchecked(0.0, 15m)))).fires[0]
  doubted = fires.locate(again.support, again.fix.place, [doubt], []) else panic("it was located")
  var trails = List<Trail>()
  add_fires(edit trails, [known], 0)
  add_fires(edit trails, [doubted], 1)
  expect trails.size == 1 and trails[0].last().doubts == again.doubts + [doubt]
  expect trails[0].last().confirmed is none
}
