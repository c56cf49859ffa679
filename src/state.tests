import ./earth { Position }

const now = Moment.from_seconds(1_578_366_000)

fn seen_at(lookout: Name, seen: Moment) -> Sighting {
  position = Position { latitude: -36.8, longitude: 144.7 }
  Sighting { lookout, position, bearing: 45, accuracy: 1, seen }
}

test "a lookout's clock may be five minutes fast, and no more" {
  var state = State {}
  expect state.add_sighting(seen_at("ida", now + 5m), now) == SightingId(1)
  expect state.add_sighting(seen_at("ida", now + 301s), now) fails :future
}

test "a full list refuses new sightings and drops none, and one lookout can't fill it" {
  var state = State {}
  for tower in 0..8 {
    for age in 0..250 {
      _ = state.add_sighting(seen_at("tower-{tower}", now - 1s * age), now)
    }

    expect state.add_sighting(seen_at("tower-{tower}", now - 1h), now) fails :full(_)
  }

  expect state.add_sighting(seen_at("ida", now), now) fails :full("sightings")
  expect state.add_sighting(seen_at("tower-0", now), now) == SightingId(1)
  expect state.entries().size == 2_000
}

test "a sighting puts its lookout on duty, but a late one doesn't move them" {
  var state = State {}
  _ = state.add_sighting(seen_at("ida", now), now)
  elsewhere = Position { latitude: -30.0, longitude: 140.0 }
  _ = state.add_sighting(Sighting { ..seen_at("ida", now - 1h), position: elsewhere }, now)
  expect state.roster().map(lookout => lookout.position.latitude) == [-36.8]
}

test "the roster holds 200 lookouts" {
  var state = State {}
  for tower in 0..200 { _ = state.add_sighting(seen_at("tower-{tower}", now), now) }

  expect state.add_sighting(seen_at("ida", now), now) fails :full("lookouts")
  state.stand_down("tower-0")
  expect state.add_sighting(seen_at("ida", now), now) == SightingId(201)
}

fn state_with(sightings: [Sighting]) -> State {
  var state = State {}
  for at, sighting in sightings { state.sightings.put(SightingId(at + 1), sighting) }

  state
}

fn is_refused(before: [Sighting], after: [Sighting]) -> Bool {
  var tx = saved_state.fake_tx("", now)
  saved_state.run_rules(state_with(before), state_with(after), edit tx)
  tx.broken_rule is not none
}

test "the store's rule refuses an altered sighting, and allows one that's added or cleared" {
  sighting = seen_at("ida", now)
  expect is_refused([sighting], [seen_at("ida", now - 1s)])
  expect not is_refused([], [sighting]) and not is_refused([sighting], [])
}

test "the register holds 2,000 burns, and one of those can still be replaced" {
  centre = Position { latitude: -36.8, longitude: 144.7 }
  burn = Burn { name: "stubble", centre, radius: 500, starts: now, ends: now + 1h }
  var state = State {}
  for block in 0..2_000 { state.register_burn(Burn { ..burn, name: "block-{block}" }) }

  expect state.register_burn(burn) fails :full("burns")
  expect state.register_burn(Burn { ..burn, name: "block-0" }) succeeds
  expect state.burn_register().size == 2_000
}
