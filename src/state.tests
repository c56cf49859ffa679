import ./earth { Position }

const now = Moment.from_seconds(1_578_366_000)

fn seen_at(lookout: Name, seen: Moment) -> Sighting {
  position = Position { latitude: -36.8, longitude: 144.7 }
  Sighting { lookout, position, bearing: 45, accuracy: 1, seen }
}

test "a lookout's clock may be five minutes fast, and no more" {
  var state = State {}
  expect state.add_sighting(seen_at("ida", now + 5m), now) == SightingId(1)
  expect state.add_sighting(seen_at("ida", now + 301s), now) fails :future
}

test "a full list refuses new sightings and drops none, and one lookout can't fill it" {
  var state = State {}
  for tower in 0..8 {
    for age in 0..250 {
      _ = state.add_sighting(seen_at("tower-{tower}", now - 1s * age), now)
    }

    expect state.add_sighting(seen_at("tower-{tower}", now - 1h), now) fails :full(_)
  }

  expect state.add_sighting(seen_at("ida", now), now) fails :full("sightings")
  expect state.add_sighting(seen_at("tower-0", now), now) == SightingId(1)
  expect state.entries().size == 2_000
}

test "a sighting puts its lookout on duty, but a late one doesn't move them" {
  var state = State {}
  _ = state.add_sighting(seen_at("ida", now), now)
  elsewhere = Position { latitude: -30.0, longitude: 140.0 }
  _ = state.add_sighting(Sighting { ..seen_at("ida", now - 1h), position: elsewhere }, now)
  expect state.roster().map(lookout => lookout.position.latitude) == [-36.8]
}

test "the roster holds 200 lookouts" {
  var state = State {}
  for tower in 0..200 { _ = state.add_sighting(seen_at("tower-{tower}", now), now) }

  expect state.add_sighting(seen_at("ida", now), now) fails :full("lookouts")
  state.stand_down("tower-0")
  expect state.add_sighting(seen_at("ida", now), now) == SightingId(201)
}
