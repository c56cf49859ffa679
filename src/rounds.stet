// Splits the list of sightings into rounds, which are short enough that a fire hardly moves in one.
import ./sighting { Entry, SightingId }

pub type Minutes = Int where 1 <= it <= 30

pub const default_minutes: Minutes = 10

// The earliest sighting that's left starts a round, which takes everything up to `minutes` later.
pub fn split(entries: [Entry], minutes: Minutes) -> List<List<Entry>> {
  // No sighting is lost or doubled.
  claim every id: SightingId {
    result.sum(round => round.count(it => it.id == id)) == entries.count(it => it.id == id)
  }

  oldest_first = entries.sorted_by(entry => entry.sighting.seen)
  var rounds = List<List<Entry>>()
  for done, entry in oldest_first {
    invariant every id: SightingId {
      rounds.sum(round => round.count(it => it.id == id))
        == oldest_first[..done].count(it => it.id == id)
    }

    if rounds.last() is some(open) and entry.sighting.seen - open[0].sighting.seen <= 1m * minutes {
      rounds[rounds.size - 1].push(entry)
    } else {
      rounds.push([entry])
    }
  }

  rounds
}
