import ./district { km, listed, looks, noon, sees }

fn ids(shown: [Track]) -> List<Int> { shown.map(track => Int(track.latest.id)).sorted() }

const smoke = km(10.0, 15.0)

expect build([]).fires.is_empty() and build([]).unmatched.is_empty()

test "a sighting that matches nothing stays on the list, however old it is" {
  picture = build(listed([
    sees("west", km(0.0, 0.0), smoke),
    sees("east", km(25.0, 0.0), smoke),
    looks("north", km(10.0, 30.0), 0),  // Its line runs through the fire, but backward.
    sees("south", km(10.0, -10.0), smoke, seen: noon - 10_000h),
  ]))
  expect picture.fires.map(fire => ids(fire.support)) == [[1, 2]]
  expect picture.fires[0].fix.place.distance_to(smoke.place()) < 5.0
  expect ids(picture.unmatched) == [3, 4]
}

test "a second round of bearings doesn't make a second fire, or shrink the ellipse" {
  sightings = [noon, noon + 10m].flat_map(seen => [
    sees("west", km(0.0, 0.0), smoke, seen: seen),
    sees("east", km(25.0, 0.0), smoke, seen: seen),
  ])
  once = build(listed(sightings[..2]))
  twice = build(listed(sightings))
  expect twice.fires.map(fire => ids(fire.support)) == [[3, 4]] and twice.unmatched.is_empty()
  expect twice.fires[0].fix == once.fires[0].fix
}
