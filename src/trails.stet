// Follows each fire from round to round, and confirms one that's where a sure one lately was.
import ./fires { times_under, Fire }
import ./picture { times_shown, Picture }
import ./rounds { Minutes }
import ./sighting { Entry, SightingId }
import ./tracks { times_in, Track }

// How far a trail may go from one fire to the next, in metres and in time.
const max_step_distance = 5_000.0
const max_step_time = 90m

// How far a fire may be from the earlier one that confirms it.
const max_witness_distance = 2_000.0
const max_witness_age = 90m

pub type Trail {
  pub readonly fires: List<Fire>,  // The earliest comes first.
  pub readonly round: Int,         // The last fire's round.
  position: Int,                   // Where the last fire comes in its round.
}
  claim @fires.size > 0

  // No trail has two plumes that a lookout told apart.
  claim every a in @fires {
    every b in @fires { fires.never_two_plumes(a, b) }
  }

  // Each fire is within 5 km and 90 minutes of the one before.
  claim every at in 1..@fires.size { is_short_step(@fires[at - 1], @fires[at]) }

  // A fire is confirmed only by an earlier one on this trail, and has the time of the last that
  // could. None that only lacks a third bearing is left doubtful if there's such a fire.
  claim every at, fire in @fires { is_judged_by(@fires[..at], fire) }

spec fn is_judged_by(earlier: [Fire], fire: Fire) -> Bool {
  opaque
  if earlier.last_where(past => vouches_for(past, fire)) is some(witness) {
    fire.doubts != [:unchecked] and (fire.confirmed is none or fire.confirmed == witness.time())
  } else {
    fire.confirmed is none
  }
}

spec fn vouches_for(past: Fire, fire: Fire) -> Bool {
  past.doubts.is_empty()
    and past.confirmed is none
    and past.distance_to(fire) <= 2_000.0
    and fire.time() - past.time() <= 90m
}

spec fn is_short_step(from: Fire, to: Fire) -> Bool {
  from.distance_to(to) <= 5_000.0 and to.time() - from.time() <= 90m
}

pub spec fn times_along(trail: Trail, id: SightingId) -> Int {
  trail.fires.sum(fire => times_under(fire, id))
}

pub spec fn times_on(trails: [Trail], id: SightingId) -> Int {
  trails.sum(trail => times_along(trail, id))
}

pub fn Trail.last(self) -> read Fire { @fires[@fires.size - 1] }
pub fn Trail.earlier(self) -> [Fire] { @fires[..@fires.size - 1] }
pub fn Trail.ids(self) -> List<SightingId> { @fires.flat_map(fire => fire.ids()) }

// `rounds` has each round's fires, and `unmatched` the sightings that matched nothing in theirs.
pub type History {
  pub readonly rounds: List<List<Fire>> = [],
  pub readonly trails: List<Trail> = [],
  pub readonly unmatched: List<Track> = [],
}

spec fn times_followed(history: History, id: SightingId) -> Int {
  times_on(history.trails, id) + times_in(history.unmatched, id)
}

// The trails and the unmatched sightings come with the latest first.
pub fn follow(entries: [Entry], minutes: Minutes) -> History {
  // Each sighting is under one fire of one trail, or else it's unmatched.
  claim every id: SightingId {
    times_followed(result, id) == entries.count(entry => entry.id == id)
  }

  all = rounds.split(entries, minutes)
  var history = History {}
  for done, round in all {
    invariant every id: SightingId {
      times_followed(history, id) == all[..done].sum(each => each.count(it => it.id == id))
    }

    history.add_round(picture.build(round))
  }

  history.trails.sort_by(trail => (-trail.round, trail.position))
  history.unmatched.sort_by(track => track.recency())
  history
}

fn History.add_round(edit self, found: Picture) {
  claim every id: SightingId {
    times_followed(self, id) == times_followed(old self, id) + times_shown(found, id)
  }

  add_fires(edit @trails, found.fires, @rounds.size)
  @rounds.push(found.fires)
  @unmatched.extend(found.unmatched)
}

spec fn times_waiting(waiting: [Fire?], id: SightingId) -> Int {
  waiting.sum(left => if left is some(fire) { times_under(fire, id) } else { 0 })
}

// Each of a round's fires continues a trail, or else starts one.
fn add_fires(edit trails: List<Trail>, found: [Fire], round: Int) {
  proved require fires.none_confirmed(found)
  claim every id: SightingId {
    times_on(trails, id) == times_on(old trails, id) + found.sum(fire => times_under(fire, id))
  }

  var waiting: List<Fire?> = found.map(fire => some(fire))
  for pair in nearest_pairs(trails, found) {
    invariant every id: SightingId {
      times_on(trails, id) + times_waiting(waiting, id)
        == times_on(old trails, id) + found.sum(fire => times_under(fire, id))
    }

    edit trail = trails[pair.trail]
    if trail.round < round and waiting[pair.fire] is some(fire) and trail.may_continue_with(fire) {
      trail.continue_with(fire, round, pair.fire)
      waiting[pair.fire] = none
    }
  }

  for position, left in waiting {
    invariant every id: SightingId {
      times_on(trails, id) + times_waiting(waiting[position..], id)
        == times_on(old trails, id) + found.sum(fire => times_under(fire, id))
    }

    if left is some(fire) { trails.push(Trail { fires: [fire], round, position }) }
  }
}

fn Trail.is_near(self, fire: Fire) -> Bool {
  @last().distance_to(fire) <= max_step_distance and fire.time() - @last().time() <= max_step_time
}

fn Trail.may_continue_with(self, fire: Fire) -> Bool {
  @is_near(fire) and not @fires.any(it => it.was_told_apart_from(fire))
}

fn Trail.continue_with(edit self, fire: Fire, round: Int, position: Int) {
  proved require @may_continue_with(fire), fire.confirmed is none

  next = @confirmed(fire)
  prove every past in @fires {
    fires.never_two_plumes(past, next) and fires.never_two_plumes(next, past)
  }

  @fires.push(next)
  @round = round
  @position = position
}

// Returns the fire as it is, unless one on this trail confirms it.
fn Trail.confirmed(self, take fire: Fire) -> Fire {
  proved require fire.confirmed is none
  claim is_judged_by(@fires, result)
  claim identical(result.support, (old fire).support) and identical(result.also, (old fire).also)

  if fire.can_be_confirmed() and @fires.last_where(past => confirms(past, fire)) is some(witness) {
    fire.confirm(witness)
  }

  fire
}

// A fire that was itself confirmed is no witness, or one sure fire could vouch for a whole trail.
fn confirms(past: Fire, fire: Fire) -> Bool {
  past.is_confident_by_itself()
    and past.distance_to(fire) <= max_witness_distance
    and fire.time() - past.time() <= max_witness_age
}

// A trail and a fire, by their positions in their lists. The lowest `rank` is joined first.
type Pair { trail: Int, fire: Int, rank: (F64, Int, Int) }

fn nearest_pairs(trails: [Trail], found: [Fire]) -> List<Pair> {
  var pairs = List<Pair>()
  for trail_at, trail in trails {
    for fire_at, fire in found {
      if not trail.is_near(fire) { continue }
      rank = (trail.last().distance_to(fire), lowest(trail.ids()), lowest(fire.ids()))
      pairs.push(Pair { trail: trail_at, fire: fire_at, rank })
    }
  }

  pairs.sorted_by(pair => pair.rank)
}

fn lowest(ids: [SightingId]) -> Int { Int(ids.min() else panic("a fire has sightings")) }
