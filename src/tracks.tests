import ./audit
import ./district { km, listed, looks, noon }
import ./earth { Bearing, Degrees }
import ./sighting { Accuracy }

fn ida(bearing: Bearing, after: Duration, accuracy: Accuracy = 1) -> Sighting {
  looks("ida", km(0.0, 0.0), bearing, accuracy, noon + after)
}

fn folded(sightings: [Sighting]) -> List<List<Int>> {
  fold_repeats(listed(sightings)).map(track => {
    [Int(track.latest.id)] + track.earlier.map(entry => Int(entry.id))
  })
}

test "repeats fold into the latest, whatever order they arrive in" {
  sightings = [ida(0.5, 25m), ida(359.5, 50m), ida(0, 0m)]
  expect folded(sightings) == [[2, 1, 3]]
  expect fold_repeats(listed(sightings))[0].first_seen() == noon
}

test "two plumes that are almost in line keep a track each" {
  expect folded([ida(40, 0s), ida(41, 30s), ida(40, 10m), ida(41, 11m)]) == [[4, 2], [3, 1]]
}

test "another bearing, time, lookout or post isn't a repeat, and nor is a rougher look" {
  later = each(
    ida(42.01, 10m),
    ida(40, 31m),
    ida(40, 10m, accuracy: 10),
    looks("hope", km(0.0, 0.0), 40, seen: noon + 10m),
    looks("ida", km(1.0, 0.0), 40, seen: noon + 10m),
  )
  expect folded([ida(40, 0m), later]) == [[2], [1]]
}

test "repeating one of two close plumes doesn't swallow the other" {
  expect folded([ida(40, 0s), ida(41, 30s), ida(40, 10m)]) == [[3, 1], [2]]
}

test "a bearing doesn't replace the other plume's just because it can't replace its own" {
  own = each(ida(40, 0s, accuracy: 0.5), ida(40, 1m, accuracy: 0.5), ida(40, -1m))
  expect folded([own, ida(41, 30s), ida(40, 30m)]).all(ids => ids.size == 1)
}

test "two plumes that have both drifted keep a track each" {
  expect folded([ida(40, 0s), ida(41, 30s), ida(40.6, 10m), ida(41.6, 11m)]).size == 2
}

test "the very same bearing is a repeat, however soon it comes" {
  expect folded([ida(40, 0s), ida(40, 5s)]) == [[2, 1]]
}

test "of two sightings, the later is a repeat just when the rule allows it" {
  older = ida(359, 0s, accuracy: 2)
  for after in [0s, 119s, 2m, 30m, 1_801s] {
    for metres in [0.0, 199.0, 201.0] {
      for accuracy in [1, 2, 3] {
        for hundredths in [0, 1, 300, 301, 400, 401, -300, -301] {
          bearing = earth.bearing_of(older.bearing + Degrees.units(hundredths))
          post = km(0.0, metres / 1_000.0)
          newer = looks("ida", post, bearing, Degrees.units(100 * accuracy), noon + after)
          is_repeat = audit.follows(newer, older) and audit.could_replace(newer, older)
          expect folded([newer, older]).size == if is_repeat { 1 } else { 2 }
        }
      }
    }
  }
}
