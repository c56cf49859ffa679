import ./district { four_towers, km, listed, looks, noon, sees, sighted, smoke, two_towers }
import ./earth { Degrees }
import ./picture
import ./sighting { Sighting }
import ./tracks { Track }

fn all_turned(sightings: [Sighting], angle: Degrees) -> List<Sighting> {
  sightings.map(it => district.turned(it, angle))
}

fn ids(shown: [Track]) -> Text { shown.map(track => "{track.latest.id}").join(" ") }

// Each listed fire's FROM ids, and then its ALSO ids in brackets.
fn outline(sightings: [Sighting]) -> Text {
  found = picture.build(listed(sightings)).fires
  found.map(fire => "{ids(fire.support)} ({ids(fire.also)})").join(", ")
}

test "the fire that's kept has the fewest doubts, and then the smallest error" {
  expect outline(sighted(smoke, 0m, 2) + sighted(smoke, 1h, 0.5, from: two_towers)) == "1 2 3 (4 5)"
  expect outline(sighted(smoke, 0m, 0.5) + sighted(smoke, 1h, from: four_towers))
    == "1 2 3 (4 5 6 7)"
}

test "of two errors that print the same, the later fire is kept though its error is larger" {
  rounds = [sighted(smoke), all_turned(sighted(smoke, 1h), 0.01)]
  errors = rounds.map(it => picture.build(listed(it)).fires[0].fix.precision.long_error())
  expect errors[0] < errors[1] and errors[0].ceil() == errors[1].ceil()
  expect outline(rounds[0] + rounds[1]) == "4 5 6 (1 2 3)"
}

test "every bearing has to be within twice its accuracy, however old it is" {
  side = each(-1, 1)
  long_ago = sighted(smoke, -10_000h, 2, from: two_towers)
  first = sighted(smoke) + long_ago[..1]
  expect outline(first + all_turned(long_ago[1..], Degrees.units(398 * side))) == "1 2 3 (4 5)"
  expect outline(first + all_turned(long_ago[1..], Degrees.units(402 * side))) == "1 2 3 (), 4 5 ()"
}

test "every bearing has to have the kept fire within sight" {
  // How many kilometres south of the kept fire the lookout stands, and the later smoke is.
  for (post, later, expected) in [
    (79.9, 0.2, "1 2 3 (4 5)"),
    (80.1, 0.2, "1 2 3 (), 4 5 ()"),
    (0.06, -0.1, "1 2 3 (4 5)"),
    (0.04, -0.1, "1 2 3 (), 4 5 ()"),
  ] {
    beside = km(10.0, 15.0 - later)
    truck = sees("truck", km(10.0, 15.0 - post), beside, seen: noon + 1h)
    expect outline(sighted(smoke) + sighted(beside, 1h, from: [:west]) + [truck]) == expected
  }
}

test "different bearings are two plumes if one post gave them less than 2 minutes apart" {
  side = each(-1, 1)
  expect outline(sighted(smoke) + all_turned(sighted(smoke, 119s * side, 2, from: two_towers), 3.5))
    == "1 2 3 (), 4 5 ()"
  expect outline(sighted(smoke) + all_turned(sighted(smoke, 2m * side, 2, from: two_towers), 3.5))
    == "1 2 3 (4 5)"
}

test "the same bearing, another lookout or another post isn't a second plume" {
  // Those from new posts miss by enough that the search doesn't add them to the first fire.
  again = each(
    sighted(smoke, 1m, from: two_towers),
    all_turned(sighted(smoke, 1m, from: two_towers), 1.8)
      .map(it => Sighting { ..it, lookout: "relief" }),
    all_turned([sees("west", km(0.3, 0.0), smoke), sees("east", km(25.3, 0.0), smoke)], 1.8),
  )
  expect outline(sighted(smoke, 0m, 0.1) + again) == "1 2 3 (4 5)"
}

test "two plumes stay two fires when only their repeats were that close in time" {
  both = sighted(smoke) + all_turned(sighted(smoke, 1m, 2, from: two_towers), 3.5)
  expect outline(
    both + sighted(smoke, 10m) + all_turned(sighted(smoke, 20m, 2, from: two_towers), 3.5)
  ) == "6 7 8 (), 9 10 ()"
}

test "two plumes don't both go under a later fire" {
  both = sighted(smoke) + all_turned(sighted(smoke, 1m, from: two_towers), 1)
  expect outline(both + sighted(smoke, 1h)) == "6 7 8 (1 2 3), 4 5 ()"
}

test "a fire doesn't go under a later one that's closer to the plume it was told apart from" {
  other = sighted(km(10.4, 15.0), 1m)
  later = sighted(smoke, 1h, 0.1).map(it => Sighting { ..it, lookout: "relief" })

  // That plume is a lone bearing, or a fire that's too sharp to go under the later one.
  expect outline(later + other + sighted(smoke, from: [:west])) == "1 2 3 (), 4 5 6 ()"
  expect outline(later + other + sighted(km(9.9, 15.0), 0m, 0.1, from: two_towers))
    == "1 2 3 (), 4 5 6 (), 7 8 ()"
}

test "a fire goes under the best one that it could be, and the listed fires keep their order" {
  other = km(10.5, 15.0)
  sightings = sighted(smoke, 0m, 0.2)
    + sighted(other, 1h, 0.4, from: four_towers)
    + sighted(other, 2h, 2, from: two_towers)
  expect outline(sightings) == "4 5 6 7 (), 1 2 3 (8 9)"
}

test "a fire that has moved isn't joined up through one that's no longer listed" {
  moving = sighted(km(10.5, 15.0), 1h) + sighted(km(11.0, 15.0), 2h, from: two_towers)
  expect outline(moving) == "1 2 3 (4 5)"
  expect outline(moving + sighted(smoke, 0m, 0.5)) == "6 7 8 (1 2 3), 4 5 ()"
}

test "the sightings of several duplicates are shown latest first, and then by id" {
  sightings = sighted(smoke)
    + sighted(smoke, 1h, from: two_towers)
    + sighted(smoke, 2h, 2, from: two_towers)
    + sighted(smoke, 2h, 1.5, from: two_towers)
  expect outline(sightings) == "1 2 3 (6 7 8 9 4 5)"
}

test "a fire doesn't go under one that's behind the lookout of one of its repeats" {
  beyond = km(10.0, 15.3)
  later = sighted(beyond, 1h, from: [:west]) + [looks("truck", km(10.0, 14.9), 0, seen: noon + 1h)]
  repeat = looks("truck", km(10.0, 15.05), 0, seen: noon + 50m)
  expect outline(sighted(smoke) + later) == "1 2 3 (4 5)"
  expect outline(sighted(smoke) + later + [repeat]) == "1 2 3 (), 4 5 ()"
}
