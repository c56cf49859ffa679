// Sightings that aren't repeats, such as an hourly round, give the search the same fire again. This
// lists that fire once.
import ./fires { times_under, Fire }
import ./pairing
import ./rays
import ./sighting { SightingId }
import ./tracks { Track }

// `position` is where the fire comes in the report.
type Listed { position: Int, fire: Fire }

spec fn times_listed(listed: [Listed], id: SightingId) -> Int {
  listed.sum(it => times_under(it.fire, id))
}

spec fn none_confirmed(listed: [Listed]) -> Bool {
  every it in listed { it.fire.confirmed is none }
}

// Puts each duplicate under the best fire that it could be. The rest keep their order.
pub fn merge(found: [Fire], unmatched: [Track]) -> List<Fire> {
  // No sighting is lost or doubled.
  claim every id: SightingId {
    result.sum(fire => times_under(fire, id)) == found.sum(fire => times_under(fire, id))
  }

  claim if fires.none_confirmed(found) { fires.none_confirmed(result) }

  var waiting = List<Listed>()
  for position, fire in found {
    invariant every id: SightingId {
      times_listed(waiting, id) == found[..position].sum(it => times_under(it, id))
    }

    invariant if fires.none_confirmed(found) { none_confirmed(waiting) }

    waiting.push(Listed { position, fire })
  }

  var kept = List<Listed>()
  while waiting.find_min_by(it => (rank(it.fire), it.position)) is some(at) {
    invariant every id: SightingId {
      times_listed(kept, id) + times_listed(waiting, id) == found.sum(it => times_under(it, id))
    }

    invariant if fires.none_confirmed(found) { none_confirmed(kept) and none_confirmed(waiting) }

    var best = waiting.remove(at)
    waiting = absorb_duplicates(edit best.fire, waiting, found, unmatched)
    kept.push(best)
  }

  kept.sort_by(it => it.position)
  kept.map(it => it.fire)
}

// Returns the fires that don't go under this one. Only one of two plumes that were told apart can,
// so the nearest are tried first. Otherwise this fire could take in its neighbour, and leave its
// own duplicate listed.
fn absorb_duplicates(
  edit kept: Fire,
  others: [Listed],
  found: [Fire],
  unmatched: [Track],
) -> List<Listed> {
  claim every id: SightingId {
    times_under(kept, id) + times_listed(result, id)
      == times_under(old kept, id) + times_listed(others, id)
  }

  claim kept.confirmed == (old kept).confirmed
  claim if none_confirmed(others) { none_confirmed(result) }

  nearest_first = others.sorted_by(it => it.fire.fix.place.distance_to(kept.fix.place))
  var rest = List<Listed>()
  for done, next in nearest_first {
    invariant every id: SightingId {
      times_under(kept, id) + times_listed(rest, id)
        == times_under(old kept, id) + times_listed(nearest_first[..done], id)
    }

    if goes_under(next.fire, kept) and not is_other_plume(next.fire, kept, found, unmatched) {
      kept.absorb(next.fire)
    } else {
      rest.push(next)
    }
  }

  rest
}

// Lower is better. The error is rounded as the report prints it.
fn rank(fire: Fire) -> (Int, F64, Int) {
  (fire.doubts.size, fire.fix.precision.long_error().ceil(), -fire.time().micros())
}

fn goes_under(fire: Fire, kept: Fire) -> Bool {
  place = kept.fix.place
  fire.support.all(track => track.ray().points_roughly_at(place))
    and not kept.was_told_apart_from(fire)
    and fire.all_sightings(sighting => rays.faces(sighting, place))  // A repeat may not.
}

// Whether the kept fire is closer to a plume that this one was told apart from. That plume may not
// have gone under it, since it may be too sharp to point at it, or only a lone bearing.
fn is_other_plume(fire: Fire, kept: Fire, found: [Fire], unmatched: [Track]) -> Bool {
  place = kept.fix.place
  found.any(other => {
    other.distance_to(kept) < fire.distance_to(kept) and other.was_told_apart_from(fire)
  })
    or unmatched.any(lone => fire.support.any(track => {
      pairing.were_told_apart(lone, track)
        and lone.ray().angle_off(place) < track.ray().angle_off(place)
    }))
}
