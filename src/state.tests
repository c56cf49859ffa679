import ./commands
import ./district { km, noon }
import ./earth { Position }
import ./ledger { Ledger, Order }
import ./muddle { Look, OfFour, OfThree }
import ./protocol
import ./replies

const now = Moment.from_seconds(1_578_366_000)

fn seen_at(lookout: Name, seen: Moment) -> Sighting {
  position = Position { latitude: -36.8, longitude: 144.7 }
  Sighting { lookout, position, bearing: 45, accuracy: 1, seen }
}

test "a lookout's clock may be five minutes fast, and no more" {
  var state = State {}
  expect state.add_sighting(seen_at("ida", now + 5m), now) == SightingId(1)
  expect state.add_sighting(seen_at("ida", now + 301s), now) fails :future
}

test "a full list refuses new sightings and drops none, and one lookout can't fill it" {
  var state = State {}
  for tower in 0..8 {
    for age in 0..250 {
      _ = state.add_sighting(seen_at("tower-{tower}", now - 1s * age), now)
    }

    expect state.add_sighting(seen_at("tower-{tower}", now - 1h), now) fails :full(_)
  }

  expect state.add_sighting(seen_at("ida", now), now) fails :full("sightings")
  expect state.add_sighting(seen_at("tower-0", now), now) == SightingId(1)
  expect state.entries().size == 2_000
}

test "a sighting puts its lookout on duty, but a late one doesn't move them" {
  var state = State {}
  _ = state.add_sighting(seen_at("ida", now), now)
  elsewhere = Position { latitude: -30.0, longitude: 140.0 }
  _ = state.add_sighting(Sighting { ..seen_at("ida", now - 1h), position: elsewhere }, now)
  expect state.roster().map(lookout => lookout.position.latitude) == [-36.8]
}

test "the roster holds 200 lookouts" {
  var state = State {}
  for tower in 0..200 { _ = state.add_sighting(seen_at("tower-{tower}", now), now) }

  expect state.add_sighting(seen_at("ida", now), now) == SightingId(201)
  expect state.roster().size == 200 and not state.on_duty.has("ida")
  state.stand_down("tower-0", now)
  expect state.add_sighting(seen_at("ida", now + 1m), now) == SightingId(202)
  expect state.roster().size == 200 and state.on_duty.has("ida")
}

test "the last 200 lookouts to go off stay off, whatever their names and the clock do" {
  tick = each(1s, 0s, -1s)
  var state = State {}

  // Tower 0 goes off again just before it would be forgotten, and tower 299 goes off many times.
  order = List.filled_by(200, at => at) + [0] + List.filled_by(400, at => min(200 + at, 299))
  for turn, tower in order {
    name: Name = "tower-{tower}"
    for command in [protocol.Command.on_duty(name, km(0.0, 0.0), 1), :off_duty(name)] {
      expect commands.run(edit state, command, now + tick * turn) == "OK"
    }
  }

  for tower in 0..300 {
    if tower == 0 or tower > 100 {
      _ = state.add_sighting(seen_at("tower-{tower}", now - 1h), now)
    }
  }

  expect state.entries().size == 200 and state.roster().size == 0
}

fn state_with(sightings: [Sighting]) -> State {
  var state = State {}
  for at, sighting in sightings { state.sightings.put(SightingId(at + 1), sighting) }

  state
}

fn is_refused(before: [Sighting], after: [Sighting]) -> Bool {
  var tx = saved_state.fake_tx("", now)
  saved_state.run_rules(state_with(before), state_with(after), edit tx)
  tx.broken_rule is not none
}

test "the store's rule refuses an altered sighting, and allows one that's added or cleared" {
  sighting = seen_at("ida", now)
  expect is_refused([sighting], [seen_at("ida", now - 1s)])
  expect not is_refused([], [sighting]) and not is_refused([sighting], [])
}

test "the register holds 2,000 burns, and one of those can still be replaced" {
  centre = Position { latitude: -36.8, longitude: 144.7 }
  burn = Burn { name: "stubble", centre, radius: 500, starts: now, ends: now + 1h }
  var state = State {}
  for block in 0..2_000 { state.register_burn(Burn { ..burn, name: "block-{block}" }) }

  expect state.register_burn(burn) fails :full("burns")
  expect state.register_burn(Burn { ..burn, name: "block-0" }) succeeds
  expect state.burn_register().size == 2_000
}

// ## The roster and the names against a plain model

// The state, and the model that it's compared with.
data Desk { state: State = State {}, ledger: Ledger = Ledger {} }

// A desk whose roster has room for just so many more lookouts.
fn desk_with_room(room: Size) -> Desk {
  var desk = Desk {}
  for number in room..200 {
    spare = Lookout { name: "spare-{number}", position: km(0.0, 0.0), accuracy: 1, as_of: noon }
    desk.state.put_on_duty(spare)
    desk.ledger.roster[spare.name] = ledger.Duty {
      position: spare.position,
      accuracy: 1,
      as_of: noon,
    }
  }

  desk
}

fn Desk.give(edit self, order: Order, clock: Moment) {
  :command(command) = protocol.parse(order.line()) else panic("it's a command")
  reply = commands.run(edit @state, command, clock) catch reason { "ERR {reason}" }
  expect reply == @ledger.carry_out(order, clock)
  expect replies.listing(@state.roster().map(replies.lookout_line)) == @ledger.listed(:lookouts)
  expect @state.entries() == @ledger.entries
  expect @state.names.all().to_list().map(((id, name)) => (name, Int(id))).sorted()
    == @ledger.pins.map((name, id) => (name, id)).sorted()
}

type Call = sight(tower: OfFour, steps: OfThree, minute: OfThree) | on(OfFour) | off(OfFour) | wait

// A lookout's clock says 0, 1 or 2 minutes past noon, so it may be ahead of the server's or behind.
test "however full the roster is, it changes as the model does" (room: OfFour, calls: List<Call>) {
  var desk = desk_with_room(room), clock = noon
  for call in calls {
    match call {
      :sight(tower, steps, when) =>
        desk.give(:sight(Look { tower, steps, smoke: 0, care: 0, slip: 0, when }), clock)
      :on(tower) => desk.give(:on(tower), clock)
      :off(tower) => desk.give(:off(tower), clock)
      :wait => clock += 1m
    }
  }
}

test "sightings are cleared as the model does it, whatever the server's clock says" {
  clock = each(noon, noon + 10m - 1us, noon + 10m, now)
  var desk = Desk {}
  desk.give(:sight(Look { tower: 0, steps: 0, smoke: 0, care: 0, slip: 0, when: 0 }), clock)
  desk.give(:clear_before(1), clock)
  expect desk.state.entries().is_empty() == (clock >= noon + 10m)
}

test "names are pinned, moved and removed as the model does it" (orders: List<Order>) {
  var desk = Desk {}
  for at in 0..3 {
    desk.give(:sight(Look { tower: at, steps: 0, smoke: 0, care: 0, slip: 0, when: 2 + at }), now)
    desk.give(:pin(at, at + 1), now)
  }

  for order in orders {
    if order is not :list(_) { desk.give(order, now) }
  }
}
