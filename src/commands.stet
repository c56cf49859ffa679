// The commands that write. Each edits a draft of the State, which is discarded if it's rejected.
import ./access
import ./lookouts { Lookout }
import ./protocol { Command }
import ./sighting { SightingId }
import ./state { State }

// Returns the reply.
pub fn run(edit state: State, command: Command, now: Moment) -> Text {
  // A sighting leaves the list only by a CLEAR that names it, or names a later time.
  claim every id: SightingId {
    if (old state).sightings.get(id) is some(listed) and not state.sightings.has(id) {
      (command is :clear(ids) and ids.has(id))
        or (command is :clear_before(cutoff) and listed.seen < cutoff)
    }
  }

  // A time that's over 5 minutes ahead clears nothing, and no other time is refused.
  claim if command is :clear_before(cutoff) {
    fails == (cutoff > now + 5m) and (succeeds or identical(state, old state))
  }

  // Whatever a lookout sends, it touches no burn, no listed sighting and nobody else on the roster.
  claim if access.speaker(command) is some(own) {
    identical(state.burns, (old state).burns)
      and state.on_duty.differs_only_at((old state).on_duty, own)
      and every id: SightingId {
        identical(state.sightings.row(id), (old state).sightings.row(id))
          or ((old state).sightings.row(id) is none
            and state.sightings.row(id) is some(added)
            and added.lookout == own)
      }
  }

  // Registering or cancelling a burn touches no sighting.
  claim if command is :burn(_) | :cancel(_) { identical(state.sightings, (old state).sightings) }

  // A sighting that's acknowledged is on the list, under the id in the reply.
  claim if succeeds and command is :sight(sighting) {
    any id: SightingId {
      result == "OK {id}" and state.sightings.row(id) == some(sighting)
    }
  }

  // Only its time or the limits on sightings can refuse a sighting, whoever is on duty.
  claim if fails and command is :sight(sighting) {
    sighting.seen > now + 5m
      or (old state).sightings.size() >= 2_000
      or (old state).sightings_from(sighting.lookout) >= 250
  }

  // Nor does a sighting overfill the roster, which would make the store refuse it.
  claim state.on_duty.size() <= max((old state).on_duty.size(), 200)

  // An OFF is remembered, and a sighting from no later than that doesn't undo it.
  claim if succeeds and command is :off_duty(name) {
    not state.on_duty.has(name) and state.departures.row(name) is some(off) and off.at == now
  }

  claim if command is :sight(sighting)
      and (old state).departures.row(sighting.lookout) is some(off)
      and sighting.seen <= off.at {
    state.on_duty.has(sighting.lookout) == (old state).on_duty.has(sighting.lookout)
  }

  // Any listed sighting can be named, and no other.
  claim if command is :pin_name(name, id) {
    succeeds == (old state).sightings.has(id) and (fails or state.names.row(id) == some(name))
  }

  // A name stays on its sighting until it's replaced, moved or removed, or the sighting is cleared.
  claim every id: SightingId {
    if (old state).names.row(id) is some(had) and state.names.row(id) != some(had) {
      (command is :pin_name(name, target) and (name == had or target == id))
        or (command is :unpin_name(name) and name == had)
        or not state.sightings.has(id)
    }
  }

  // A cleared sighting leaves no name behind, so the names can't outgrow their table.
  claim every id: SightingId {
    if (old state).sightings.has(id) and not state.sightings.has(id) { not state.names.has(id) }
  }

  match command {
    :sight(sighting) => return "OK {state.add_sighting(sighting, now)}"
    :clear(ids) => state.clear(ids)
    :clear_before(cutoff) => return "OK {state.clear_before(cutoff, now)} cleared"
    :on_duty(name, position, accuracy) =>
      state.put_on_duty(Lookout { name, position, accuracy, as_of: now })
    :off_duty(name) => state.stand_down(name, now)
    :burn(burn) => state.register_burn(burn)
    :cancel(name) => state.cancel_burn(name)
    :pin_name(name, id) => state.pin_name(name, id)
    :unpin_name(name) => state.unpin_name(name)
  }

  "OK"
}
