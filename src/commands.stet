// The commands that write. Each edits a draft of the State, which is discarded if it's rejected.
import ./lookouts { Lookout }
import ./protocol { Command }
import ./sighting { SightingId }
import ./state { State }

// Returns the reply.
pub fn run(edit state: State, command: Command, now: Moment) -> Text {
  // A sighting leaves the list only by a CLEAR that names it, or names a later time.
  claim every id: SightingId {
    if (old state).sightings.get(id) is some(listed) and not state.sightings.has(id) {
      (command is :clear(ids) and ids.has(id))
        or (command is :clear_before(cutoff) and listed.seen < cutoff)
    }
  }

  match command {
    :sight(sighting) => return "OK {state.add_sighting(sighting, now)}"
    :clear(ids) => state.clear(ids)
    :clear_before(cutoff) => return "OK {state.clear_before(cutoff)} cleared"
    :on_duty(name, position, accuracy) =>
      state.put_on_duty(Lookout { name, position, accuracy, as_of: now })
    :off_duty(name) => state.stand_down(name)
    :burn(burn) => state.register_burn(burn)
    :cancel(name) => state.cancel_burn(name)
  }

  "OK"
}
