import ./district { km, listed, noon, sees }
import ./earth { Position }
import ./picture
import ./sighting { Accuracy, Sighting }

const first = km(9.0, 11.0)
const other = km(8.7, 12.8)

// These towers' bearings on a plume, taken so long after noon.
fn look(
  at: [Int],
  plume: Position,
  after: Duration = 0m,
  accuracy: Accuracy = 1,
) -> List<Sighting> {
  towers = [km(0.0, 0.0), km(18.0, 0.0), km(31.0, 11.0)]
  at.map(tower => sees("tower-{tower}", towers[tower], plume, accuracy, noon + after))
}

// The doubts and the FROM ids of the fire that's within 100 m of a plume.
fn fire_at(plume: Position, sightings: [Sighting]) -> Text {
  found = picture.build(listed(sightings)).fires
  fire = found.first_where(it => it.fix.place.distance_to(plume.place()) < 100.0) else return "none"
  "{fire.doubts} {fire.support.map(track => Int(track.latest.id)).sorted()}"
}

fn sweep() -> List<Sighting> { look([0, 1, 2], first) + look([1, 2], other) }

test "a second look that's on the other plume still checks it" {
  expect fire_at(other, sweep() + look([0], other, 15m, 5)) == "[] [4, 5, 6]"
}

test "a fire is held though the plume beside it was sighted long before" {
  earlier = look([0, 1, 2], first, each(-20m, -1h))
  expect fire_at(other, sweep() + look([0], first, 15m, 2) + earlier) == "[unchecked] [4, 5]"
}

test "a fire is held with its repeats" {
  again = look([0, 1, 2], first, 10m) + look([1, 2], other, 10m)
  expect fire_at(other, sweep() + again + look([0], first, 25m, 2)) == "[unchecked] [9, 10]"
}

test "lookouts who only saw one plume don't replace it when they give the one beside it" {
  near = km(9.0, 12.0)
  sightings =
    look([0, 1, 2], near, 0m, 2) + look([1], first, 0m, 2) + look([0, 1, 2], first, 10m, 2)
  expect fire_at(near, sightings) == "[] [1, 2, 3]"
  expect fire_at(first, sightings) == "[] [5, 6, 7]"
}

test "a second look doesn't settle a contest between two lookouts' crossings" {
  both = look([0, 1], first) + look([0, 1], other)
  found = picture.build(listed(both + look([0], first, 15m, 2))).fires
  expect found.map(fire => fire.ids().sorted()).sorted()
    == picture.build(listed(both)).fires.map(fire => fire.ids().sorted()).sorted()
  expect found.all(fire => fire.is_contested())
}

test "repeats that bring a third lookout's bearing within 30 minutes still settle a contest" {
  both = look([0, 1], first) + look([0, 1], other)
  sightings = both + look([0, 1], first, 25m) + look([2], first, 40m)
  expect fire_at(first, sightings) == "[] [5, 6, 7]"
  expect fire_at(other, sightings) == "[unchecked] [3, 4]"
}

test "a fire that two lookouts follow as it moves isn't held where it was" {
  moved = km(8.7, 13.7)
  sightings = look([0, 1, 2], first, 0m, 0.2)
    + look([2], other, 0m, 0.2)
    + look([0, 1], other)
    + look([0, 1], moved, 15m)

  // The third lookout's old bearing now crosses each of the new ones somewhere else.
  expect fire_at(moved, sightings) == "[unchecked, contested] [7, 8]"
  expect fire_at(other, sightings) == "none"
}
