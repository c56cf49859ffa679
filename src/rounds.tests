import ./district { km, listed, looks, noon }

// The ids in each round, for sightings that were taken so long after noon.
fn rounds_of(times: [Duration], minutes: Minutes) -> List<List<Int>> {
  entries = listed(times.map(time => looks("ida", km(0.0, 0.0), 45, seen: noon + time)))
  split(entries, minutes).map(round => round.map(entry => Int(entry.id)))
}

expect rounds_of([], 10) == []

test "a round takes a sighting that's just its length later, and none after that" {
  minutes = each(1, 10, 30)
  expect rounds_of([0m, 1m * minutes, 1m * minutes + 1us], minutes) == [[1, 2], [3]]
}

test "a round is measured from its earliest sighting, whatever order they came in" {
  expect rounds_of([24m, 16m, 8m, 0m, 27m, 26m], 10) == [[4, 3], [2, 1, 6], [5]]
}

// A report depends on that order.
test "sightings that tie stay in the order of their ids" {
  expect rounds_of([5m, 0m, 5m, 0m], 10) == [[2, 4, 1, 3]]
}
