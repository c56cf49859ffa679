import ./district { km, listed, looks, noon, sees, sighted }
import ./sighting { Sighting }
import ./earth

// Each trail's fires, earliest first, by their lowest ids.
fn trails_of(sightings: [Sighting]) -> List<List<Int>> {
  follow(listed(sightings), 10).trails.map(trail => trail.fires.map(fire => lowest(fire.ids())))
}

expect trails_of([]) == []

test "a fire continues a trail from up to 5 km and 90 minutes away" {
  first = sighted(km(10.0, 15.0), 0m)
  expect trails_of(first + sighted(km(10.0, 19.99), 90m)) == [[1, 4]]
  expect trails_of(first + sighted(km(10.0, 20.01), 90m)) == [[4], [1]]
  expect trails_of(first + sighted(km(10.0, 15.0), 90m + 1us)) == [[4], [1]]
}

test "the distance and the time go from the trail's last fire" {
  sightings = [2, 0, 1].flat_map(step => sighted(km(10.0, 11.0 + 4.0 * F64(step)), 1h * step))
  expect trails_of(sightings) == [[4, 7, 1]]
}

test "the nearest pair is joined first, even if that leaves another fire with no trail" {
  before = sighted(km(10.0, 11.0), 0m) + sighted(km(10.0, 15.0), 0m)
  after = sighted(km(10.0, 17.0), 15m) + sighted(km(10.0, 14.0), 15m)
  expect trails_of(before + after).sorted() == [[1], [4, 10], [7]]
}

// The first two fires are in the very same place, and are two trails since they were told apart.
test "of two trails that tie, the one with the lowest id is continued" {
  smoke = km(10.0, 15.0)
  first = sighted(smoke, 0m) + sighted(km(10.02, 15.0), 10m, accuracy: 2)
  (second, third) = (sighted(smoke, 11m), sighted(smoke, 30m))
  expect trails_of(first + second + third) == [[1, 10], [7]]
  expect trails_of(second + first + third) == [[1, 10], [4]]
}

test "of two fires that tie, the one with the lowest id continues the trail" {
  smoke = km(10.0, 15.0)
  entries = listed([0m, 15m, 15m].flat_map(time => sighted(smoke, time)))
  found = [0, 3, 6].map(at => picture.build(entries[at..at + 3]).fires[0])
  var trails = List<Trail>()
  add_fires(edit trails, found[..1], 0)
  add_fires(edit trails, if each(true, false) { found[1..].reversed() } else { found[1..] }, 1)
  expect trails.map(trail => trail.fires.map(fire => lowest(fire.ids()))) == [[1, 4], [7]]
}

test "a fire that was told apart from the nearest trail may continue another" {
  stray = looks("crew", km(0.0, -5.0), 180)
  far = [km(0.0, 5.0), km(20.0, 5.0)].map(post => sees("truck", post, km(10.0, 11.0)))
  sightings = [stray] + far + sighted(km(10.0, 15.0), 10m)
  expect trails_of(sightings + sighted(km(10.0, 14.0), 12m - 1us)) == [[2, 7], [4]]
  expect trails_of(sightings + sighted(km(10.0, 14.0), 12m)) == [[4, 7], [2]]
}

test "the unmatched sightings of all rounds come latest first, and then by lowest id" {
  entries = listed([(0, 0m), (90, 1h), (180, 0m), (270, 20m)].map(((bearing, time)) => {
    looks("ida", km(0.0, 0.0), earth.Degrees(bearing), seen: noon + time)
  }))

  expect follow(entries, 10).unmatched.map(track => Int(track.latest.id)) == [2, 4, 1, 3]
}
