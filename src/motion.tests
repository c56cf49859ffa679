import ./district { km, listed, sighted, sure, unchecked }
import ./sighting { Sighting }

fn motion_of(sightings: [Sighting]) -> Text {
  [trail] = trails.follow(listed(sightings), 1).trails else panic("it's one trail")
  match of_trail(trail) {
    :unknown => "unknown"
    :still => "still"
    :moving(heading, speed) => "{(heading.units + 50) / 100 % 360} at {speed.to_fixed(0)}"
  }
}

test "fires are compared only if they're at least 5 minutes apart" {
  expect motion_of(sure(0.0, 0m)) == "unknown"
  expect motion_of(sure(0.0, 0m) + sure(1.0, 5m - 1us)) == "unknown"
  expect motion_of(sure(0.0, 0m) + sure(1.0, 5m)) == "0 at 12"
  expect motion_of(sure(0.0, 0m) + sure(2.0, 3m) + sure(1.0, 6m)) == "0 at 10"
}

test "a move within the two errors is still, until enough of them add up" {
  creeping = sure(0.0, 0m) + sure(0.4, 6m)
  expect motion_of(creeping) == "still"
  expect motion_of(creeping + sure(0.8, 12m)) == "0 at 4"
}

test "the heading is from the most recent fire that's far enough" {
  expect motion_of(sure(0.0, 0m) + sure(3.0, 15m) + sure(2.0, 30m) + sure(2.0, 45m)) == "180 at 2"
}

test "a doubtful fire has no part in the motion, wherever it comes" {
  expect motion_of(unchecked(0.0, 0m) + sure(2.0, 30m)) == "unknown"
  expect motion_of(sure(0.0, 0m) + unchecked(2.0, 30m)) == "unknown"
  expect motion_of(sure(0.0, 0m) + unchecked(2.0, 30m) + sure(0.0, 1h)) == "still"
  expect motion_of(sure(2.0, 0m) + sure(0.0, 30m) + unchecked(4.0, 1h)) == "180 at 4"
}

test "a still trail is unknown while its last fire is doubtful, and beyond the two errors" {
  quiet = sure(0.0, 0m) + sure(0.0, 15m)
  rough = sighted(km(10.0, 19.0), 30m, accuracy: 10)[..2]
  expect motion_of(quiet + unchecked(4.0, 30m)) == "unknown"
  expect motion_of(quiet + rough) == "still"
  expect motion_of(quiet + unchecked(4.0, 30m) + unchecked(0.0, 45m)) == "still"
}

test "the 90 minutes go back from the last fire, even if that's doubtful" {
  moved = sure(0.0, 0m) + sure(2.0, 30m)
  expect motion_of(moved + unchecked(4.5, 90m)) == "0 at 4"
  expect motion_of(moved + unchecked(4.5, 90m + 1us)) == "unknown"
  expect motion_of(moved + sure(2.0, 90m + 1us)) == "still"
}

test "a confirmed fire counts at either end of the motion" {
  moved = sure(0.0, 0m) + sure(2.0, 30m)
  expect motion_of(moved + unchecked(2.0, 90m)) == "0 at 1"
  expect motion_of(moved + unchecked(2.0, 90m + 1us)) == "still"
  expect motion_of(sure(0.0, 0m) + unchecked(1.5, 30m) + sure(0.5, 1h)) == "180 at 2"
}
