// A lookout's second look at one plume is no evidence against another. But it can replace a bearing
// on the other, or cross with one, and so take that fire off the report. This finds the fires that
// second looks have upset, so that they can be held as they were.
import ./earth
import ./fires { Fire }
import ./rays
import ./sighting { Entry, SightingId }
import ./sweeps { are_two_plumes, sweep_time, Sweeps }
import ./tracks { Track }

// A sighting is in the same round as a sweep that comes up to this much later.
const round_time = 10m

pub type SecondLooks {
  sweeps: Sweeps,
  all: Set<SightingId>,
  late: Map<SightingId, Entry>,  // Those that came after the plumes which they may upset.
  final: Set<SightingId>,        // Each lookout's last sighting of each plume that they told apart.
}

// Whether a lookout gave much the same bearing again. Unlike a repeat, it may be rougher, or any
// time later.
fn is_second_look(newer: Entry, older: Entry, sweeps: Sweeps) -> Bool {
  (again, first) = (newer.sighting, older.sighting)
  again.seen > first.seen
    and earth.angle_between(again.bearing, first.bearing) <= again.accuracy + first.accuracy
    and again.is_from(first.lookout, first.position)
    and not are_two_plumes(again, first)
    and not sweeps.is_of_another_plume(newer, older)
    and not sweeps.is_of_another_plume(older, newer)
}

// Returns none if there are no late ones.
pub fn find(entries: [Entry]) -> SecondLooks? {
  sweeps = Sweeps(entries)
  looks = entries.filter(look => entries.any(older => is_second_look(look, older, sweeps)))
  all = Set.of(looks.map(look => look.id))

  // Each lookout's first and last sightings of the plumes that they told apart.
  firsts = entries.filter(entry => not all.has(entry.id) and sweeps.any_told_apart([entry.id]))
  lasts = tracks.fold_repeats(entries).filter(track => {
    sweeps.any_told_apart(track.ids())
      and not looks.any(look => is_second_look(look, track.latest, sweeps))
  })

  // A round in which a plume is taken up or dropped is kept whole. With only part of that round,
  // the plume's bearings would stand in for the missing ones.
  dropped = lasts.filter(track => looks.any(look => is_in_later_sweep(look, track)))
  turns = firsts.map(entry => entry.sighting.seen) + dropped.map(track => track.last_seen())
  since = try lasts.map(track => track.last_seen()).min()
  late = looks.filter(look => {
    seen = look.sighting.seen
    is_in_turn = turns.any(turn => -sweep_time < turn - seen <= round_time)
    is_said_twice =
      entries.any(it => seen - it.sighting.seen < sweep_time and is_second_look(look, it, sweeps))
    seen > since and (is_said_twice or not is_in_turn)
  })

  if late.is_empty() { return none }
  final = Set.of(lasts.map(track => track.latest.id))
  SecondLooks { sweeps, all, late: Map.of(late, look => (look.id, look)), final }
}

fn is_in_later_sweep(look: Entry, track: Track) -> Bool {
  look.sighting.seen - track.last_seen() >= sweep_time
    and look.sighting.lookout == track.latest.sighting.lookout
}

pub fn SecondLooks.is_late(self, entry: Entry) -> Bool { @late.has(entry.id) }

// `before` has the fires that are found without the late looks, and `after` those that are found
// with them. Returns some of `before`, or nothing if no fire was upset.
pub fn SecondLooks.fires_to_hold(self, before: [Fire], after: [Fire]) -> List<Fire> {
  claim if fires.none_confirmed(before) { fires.none_confirmed(result) }

  upset = before.filter(fire => @protects(fire) and @upset(fire, before, after))
  if upset.is_empty() { return [] }

  // The next search mustn't upset another fire, or be left sure of one side of a contest.
  before.filter(
    fire => is_intact(fire, after) or upset.any(other => {
      fire.is_same_as(other)
        or (other.is_contested() and fire.is_contested() and other.was_told_apart_from(fire))
    })
  )
}

// Some lookout has to have told the fire apart, and left it at that. And a doubtful fire that rests
// on a second look may be the very false crossing to be rid of.
fn SecondLooks.protects(self, fire: Fire) -> Bool {
  fire.ids().any(id => @final.has(id))
    and (fire.is_confident() or not fire.support.any(track => @all.has_all(Set.of(track.ids()))))
}

fn is_intact(fire: Fire, after: [Fire]) -> Bool {
  after.any(it => it.doubts.size <= fire.doubts.size and fire.is_same_as(it))
}

// A fire that no late look is on should be intact. If one lookout looked at it again, it may have
// moved, or have been shown to be false if it was contested. Two can locate it afresh.
fn SecondLooks.upset(self, fire: Fire, before: [Fire], after: [Fire]) -> Bool {
  if is_intact(fire, after) { return false }
  neighbours = (before + after).filter(other => other.was_told_apart_from(fire))
  own = @late.values().filter(look => @is_on(look, fire, neighbours))
  if own.is_empty() { return true }
  if own.any(look => look.sighting.lookout != own[0].sighting.lookout) { return false }

  ids = Set.of(fire.ids() + own.map(look => look.id))
  is_found = after.any(it => {
    it.support.count(track => track.ids().any(id => ids.has(id))) >= 2
      and (it.is_confident() or not fire.is_confident())
      and not it.was_told_apart_from(fire)
  })

  not is_found and not fire.is_contested()
}

// A look is on whichever plume it passes closer to. But a lookout who supports the fire has to be
// giving that bearing again, and is believed if they're within their accuracy of it.
fn SecondLooks.is_on(self, look: Entry, fire: Fire, neighbours: [Fire]) -> Bool {
  sighting = look.sighting
  ray = rays.ray_of(sighting)
  miss = ray.angle_off(fire.fix.place)
  given = fire.support.first_where(track => {
    track.latest.sighting.is_from(sighting.lookout, sighting.position)
  })

  if given is some(track) {
    if not is_second_look(look, track.latest, @sweeps) { return false }
    if miss <= earth.radians(sighting.accuracy) { return true }
  } else if not ray.points_at(fire.fix.place) {
    return false
  }

  not neighbours.any(it => ray.points_at(it.fix.place) and ray.angle_off(it.fix.place) < miss)
}
