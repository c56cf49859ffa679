// Sightings that aren't repeats, such as an hourly round, give the search the same fire again. This
// lists that fire once.
import ./fires { times_under, Fire }
import ./sighting { SightingId }
import ./tracks

// `position` is where the fire comes in the report.
type Listed { position: Int, fire: Fire }

spec fn times_listed(listed: [Listed], id: SightingId) -> Int {
  listed.sum(it => times_under(it.fire, id))
}

// Puts each duplicate under the best fire that it could be. The rest keep their order.
pub fn merge(found: [Fire]) -> List<Fire> {
  // No sighting is lost or doubled.
  claim every id: SightingId {
    result.sum(fire => times_under(fire, id)) == found.sum(fire => times_under(fire, id))
  }

  var best_first = List<Listed>()
  for position, fire in found {
    invariant every id: SightingId {
      times_listed(best_first, id) == found[..position].sum(it => times_under(it, id))
    }

    best_first.push(Listed { position, fire })
  }

  best_first.sort_by(it => rank(it.fire))

  var kept = List<Listed>()
  for done, next in best_first {
    invariant every id: SightingId {
      times_listed(kept, id) == times_listed(best_first[..done], id)
    }

    if kept.find_where(it => goes_under(next.fire, it.fire)) is some(at) {
      kept[at].fire.absorb(next.fire)
    } else {
      kept.push(next)
    }
  }

  kept.sort_by(it => it.position)
  kept.map(it => it.fire)
}

// Lower is better. The error is rounded as the report prints it.
fn rank(fire: Fire) -> (Int, F64, Int) {
  last_seen = fire.support.map(track => track.last_seen()).max() else panic("a fire has bearings")
  (fire.doubts.size, fire.fix.precision.long_error().ceil(), -last_seen.micros())
}

fn goes_under(fire: Fire, kept: Fire) -> Bool {
  place = kept.fix.place
  fire.support.all(track => track.ray().points_roughly_at(place))
    and not kept.was_told_apart_from(fire)
    and fire.all_sightings(sighting => tracks.faces(sighting, place))  // A repeat may not.
}
