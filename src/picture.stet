// Sorts the list of sightings into fires, and sightings that match nothing.
import ./duplicates
import ./fires { times_under, Fire }
import ./groups { Scene }
import ./search { Finding }
import ./second_looks
import ./sighting { Entry, SightingId }
import ./tracks { times_in, Track }

pub type Picture { pub readonly fires: List<Fire> = [], pub readonly unmatched: List<Track> }
  claim fires.none_confirmed(@fires)  // Only a trail confirms a fire.

pub spec fn times_shown(picture: Picture, id: SightingId) -> Int {
  picture.fires.sum(fire => times_under(fire, id)) + times_in(picture.unmatched, id)
}

pub fn build(entries: [Entry]) -> Picture {
  // Each sighting is shown exactly once. So it supports at most one fire, and if it supports none,
  // it stays on the list.
  claim every id: SightingId {
    times_shown(result, id) == entries.count(entry => entry.id == id)
  }

  var picture = search_all(entries)
  held = picture.upset_by_second_looks(entries)
  if not held.is_empty() {
    picture = search_all(without(entries, held))
    picture.fires.append(held)
  }

  picture.unmatched.sort_by(track => track.recency())
  picture.fires.sort_by(fire => (fire.doubts.size, -fire.support.size))
  picture.fires = duplicates.merge(picture.fires, picture.unmatched)
  picture
}

// The fires are in no order, and may have duplicates.
fn search_all(entries: [Entry]) -> Picture {
  claim every id: SightingId {
    times_shown(result, id) == entries.count(entry => entry.id == id)
  }

  all = tracks.fold_repeats(entries)
  var picture = Picture { unmatched: all }
  for finding in search.explain(Scene(all)) {
    picture.add_fire(finding.group.members.map(at => all[at].latest.id), finding)
  }

  picture
}

// Returns those fires as they were. A crowded search has already used up the time for a report.
fn Picture.upset_by_second_looks(self, entries: [Entry]) -> List<Fire> {
  claim fires.none_confirmed(result)

  if @fires.any(fire => fire.doubts.has(:crowded)) { return [] }
  looks = second_looks.find(entries) else return []
  before = search_all(entries.filter(entry => not looks.is_set_aside(entry)))
  looks.fires_to_hold(before.fires, @fires)
}

fn without(entries: [Entry], held: [Fire]) -> List<Entry> {
  claim every id: SightingId {
    result.count(entry => entry.id == id) + held.sum(fire => times_under(fire, id))
      == entries.count(entry => entry.id == id)
  }

  var rest = copy entries
  for fire in held { remove_each(edit rest, fire.ids()) }

  rest
}

fn remove_each(edit entries: List<Entry>, ids: [SightingId]) {
  claim every id: SightingId {
    entries.count(entry => entry.id == id) + ids.count(it => it == id)
      == (old entries).count(entry => entry.id == id)
  }

  for next in ids {
    entries.remove(entries.find_where(entry => entry.id == next) else panic("it's on the list"))
  }
}

// Moves these sightings' tracks from the unmatched list to a new fire. A repeat that had the fire
// behind it was of some other smoke, so it stays unmatched.
fn Picture.add_fire(edit self, ids: [SightingId], finding: Finding) {
  claim every id: SightingId { times_shown(self, id) == times_shown(old self, id) }

  place = finding.group.fix.place
  var support = @unmatched.filter(track => ids.has(track.latest.id))
  @unmatched.retain(track => not ids.has(track.latest.id))
  for edit track in support {
    invariant every id: SightingId {
      times_in(support, id) + times_in(@unmatched, id) == times_in(old @unmatched, id)
    }

    @unmatched.append(track.remove_repeats_facing_away(place))
  }

  fire = fires.locate(support, place, finding.doubts, finding.rivals)
    else panic("the search has fitted these bearings")
  @fires.push(fire)
}
