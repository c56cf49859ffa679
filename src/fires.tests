import ./district { four_towers, listed, sighted, smoke, two_towers }
import ./picture
import ./sighting { Entry }

fn fire_of(entries: [Entry]) -> Fire { picture.build(entries).fires[0] }

test "two fires are the same just when they have the same sightings, in any order" {
  entries = listed(sighted(smoke, from: four_towers) + sighted(smoke, 1h, from: two_towers))
  fire = fire_of(entries[..4])
  expect fire.is_same_as(fire_of(entries[..4].reversed()))

  // These have one FROM line fewer, two ALSO lines more, and nothing in common.
  for other in [fire_of(entries[..3]), fire_of(entries), fire_of(entries[4..])] {
    expect not fire.is_same_as(other) and not other.is_same_as(fire)
  }
}
