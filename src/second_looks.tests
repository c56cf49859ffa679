import ./district { km, listed, sighted, Tower }
import ./earth { Position }
import ./picture
import ./sighting { Sighting }

const towers: List<Tower> = [:west, :mill, :ridge]
const first = km(9.0, 11.0)
const other = km(8.7, 12.8)

// The doubts and the FROM ids of the fire that's within 100 m of a plume.
fn fire_at(plume: Position, sightings: [Sighting]) -> Text {
  found = picture.build(listed(sightings)).fires
  fire = found.first_where(it => it.fix.place.distance_to(plume.place()) < 100.0) else return "none"
  "{fire.doubts} {fire.support.map(track => Int(track.latest.id)).sorted()}"
}

fn sweep() -> List<Sighting> {
  sighted(first, from: towers) + sighted(other, from: [:mill, :ridge])
}

test "a second look that's on the other plume still checks it" {
  expect fire_at(other, sweep() + sighted(other, 15m, 5, from: [:west])) == "[] [4, 5, 6]"
}

test "a fire is held though the plume beside it was sighted long before" {
  earlier = sighted(first, each(-20m, -1h), from: towers)
  expect fire_at(other, sweep() + sighted(first, 15m, 2, from: [:west]) + earlier)
    == "[unchecked] [4, 5]"
}

test "a fire is held with its repeats" {
  again = sighted(first, 10m, from: towers) + sighted(other, 10m, from: [:mill, :ridge])
  expect fire_at(other, sweep() + again + sighted(first, 25m, 2, from: [:west]))
    == "[unchecked] [9, 10]"
}

test "lookouts who only saw one plume don't replace it when they give the one beside it" {
  near = km(9.0, 12.0)
  sightings = sighted(near, 0m, 2, from: towers)
    + sighted(first, 0m, 2, from: [:mill])
    + sighted(first, 10m, 2, from: towers)
  expect fire_at(near, sightings) == "[] [1, 2, 3]"
  expect fire_at(first, sightings) == "[] [5, 6, 7]"
}

test "a second look doesn't settle a contest between two lookouts' crossings" {
  both = sighted(first, from: [:west, :mill]) + sighted(other, from: [:west, :mill])
  found = picture.build(listed(both + sighted(first, 15m, 2, from: [:west]))).fires
  expect found.map(fire => fire.ids().sorted()).sorted()
    == picture.build(listed(both)).fires.map(fire => fire.ids().sorted()).sorted()
  expect found.all(fire => fire.is_contested())
}

test "repeats that bring a third lookout's bearing within 30 minutes still settle a contest" {
  both = sighted(first, from: [:west, :mill]) + sighted(other, from: [:west, :mill])
  sightings = both + sighted(first, 25m, from: [:west, :mill]) + sighted(first, 40m, from: [:ridge])
  expect fire_at(first, sightings) == "[] [5, 6, 7]"
  expect fire_at(other, sightings) == "[unchecked] [3, 4]"
}

test "a fire that two lookouts follow as it moves isn't held where it was" {
  moved = km(8.7, 13.7)
  sightings = sighted(first, 0m, 0.2, from: towers)
    + sighted(other, 0m, 0.2, from: [:ridge])
    + sighted(other, from: [:west, :mill])
    + sighted(moved, 15m, from: [:west, :mill])

  // The third lookout's old bearing now crosses each of the new ones somewhere else.
  expect fire_at(moved, sightings) == "[unchecked, contested] [7, 8]"
  expect fire_at(other, sightings) == "none"
}
