// A lookout's second look at one plume is no evidence against another. But it can replace a bearing
// on the other, or cross with one, and so take that fire off the report. So picture.stet searches
// again with the second looks set aside, and holds the fires that they upset as they were.
import ./earth
import ./fires { Fire }
import ./rays
import ./sighting { Entry, SightingId }
import ./sweeps { are_two_plumes, sweep_time, Sweeps }
import ./tracks { Track }

// Lookouts don't all report at once. Those that go with one lookout's sweep may come up to this
// much before it.
const max_lead = 10m

pub type SecondLooks {
  sweeps: Sweeps,
  look_ids: Set<SightingId>,          // Every second look on the list.
  set_aside: Map<SightingId, Entry>,  // The ones that the search is done again without.
  last_word_ids: Set<SightingId>,     // The latest sighting of each track that `is_last_word`.
}

// Whether a lookout gave much the same bearing again. Unlike a repeat, it may be rougher, or any
// time later.
fn is_second_look(newer: Entry, older: Entry, sweeps: Sweeps) -> Bool {
  (again, first) = (newer.sighting, older.sighting)
  again.seen > first.seen
    and earth.angle_between(again.bearing, first.bearing) <= again.accuracy + first.accuracy
    and again.is_from(first.lookout, first.position)
    and not are_two_plumes(again, first)
    and not sweeps.is_of_another_plume(newer, older)
    and not sweeps.is_of_another_plume(older, newer)
}

// Whether a lookout told this plume apart from another, and hasn't given it again.
fn is_last_word(track: Track, looks: [Entry], sweeps: Sweeps) -> Bool {
  sweeps.any_told_apart(track.ids())
    and not looks.any(look => is_second_look(look, track.latest, sweeps))
}

// ## Which looks to set aside

// Returns none if there's nothing to set aside, so that searching again would change nothing.
pub fn find(entries: [Entry]) -> SecondLooks? {
  sweeps = Sweeps(entries)
  looks = entries.filter(look => entries.any(older => is_second_look(look, older, sweeps)))
  last_words = tracks.fold_repeats(entries).filter(track => is_last_word(track, looks, sweeps))
  set_aside = looks_to_set_aside(looks, last_words, entries, sweeps)
  if set_aside.is_empty() { return none }

  SecondLooks {
    sweeps,
    look_ids: ids_of(looks),
    set_aside: Map.of(set_aside, look => (look.id, look)),
    last_word_ids: Set.of(last_words.map(track => track.latest.id)),
  }
}

fn ids_of(entries: [Entry]) -> Set<SightingId> { Set.of(entries.map(entry => entry.id)) }

pub fn SecondLooks.is_set_aside(self, entry: Entry) -> Bool { @set_aside.has(entry.id) }

fn looks_to_set_aside(
  looks: [Entry],
  last_words: [Track],
  entries: [Entry],
  sweeps: Sweeps,
) -> List<Entry> {
  // A fire is only held as of some lookout's last word on it. The looks up to the first of those
  // are part of how such a fire was found, so they stay.
  first_last_word = last_words.map(track => track.last_seen()).min() else return []
  later = looks.filter(look => look.sighting.seen > first_last_word)

  changes = times_taken_up(entries, looks, sweeps) + times_dropped(last_words, looks)
  later.filter(look => not goes_with_change(look, changes) or is_said_twice(look, entries, sweeps))
}

// When lookouts first gave the plumes that they told apart.
fn times_taken_up(entries: [Entry], looks: [Entry], sweeps: Sweeps) -> List<Moment> {
  look_ids = ids_of(looks)
  firsts = entries.filter(entry => not look_ids.has(entry.id) and sweeps.any_told_apart([entry.id]))
  firsts.map(entry => entry.sighting.seen)
}

// When lookouts last gave the plumes that they then left out of a later sweep.
fn times_dropped(last_words: [Track], looks: [Entry]) -> List<Moment> {
  dropped = last_words.filter(track => looks.any(look => is_in_later_sweep(look, track)))
  dropped.map(track => track.last_seen())
}

fn is_in_later_sweep(look: Entry, track: Track) -> Bool {
  look.sighting.seen - track.last_seen() >= sweep_time
    and look.sighting.lookout == track.latest.sighting.lookout
}

// The bearings from about when a plume is taken up or dropped have to stay together. With only some
// of them, the search would let that plume's bearings stand in for the missing ones.
fn goes_with_change(look: Entry, changes: [Moment]) -> Bool {
  changes.any(change => -sweep_time < change - look.sighting.seen <= max_lead)
}

// Whether the lookout had already given this bearing in the same sweep. Setting it aside then
// leaves no bearing missing, even beside a change.
fn is_said_twice(look: Entry, entries: [Entry], sweeps: Sweeps) -> Bool {
  entries.any(first => {
    look.sighting.seen - first.sighting.seen < sweep_time and is_second_look(look, first, sweeps)
  })
}

// ## Which fires to hold

// `before` has the fires that are found with those looks set aside, and `after` those that are
// found from the whole list. Returns some of `before`, or nothing if no fire was upset.
pub fn SecondLooks.fires_to_hold(self, before: [Fire], after: [Fire]) -> List<Fire> {
  claim if fires.none_confirmed(before) { fires.none_confirmed(result) }

  upset = before.filter(fire => @may_hold(fire) and @has_upset(fire, before, after))
  if upset.is_empty() { return [] }

  // What isn't held is grouped afresh. That mustn't upset a fire that's intact, or make one side of
  // a contest look sure because the other side is held.
  before.filter(fire => {
    is_intact(fire, after)
      or upset.any(other => fire.is_same_as(other) or are_in_contest(other, fire))
  })
}

// Some lookout has to have told the fire apart, and left it at that. And a doubtful fire that rests
// on a second look may be the very false crossing to be rid of.
fn SecondLooks.may_hold(self, fire: Fire) -> Bool {
  if not fire.ids().any(id => @last_word_ids.has(id)) { return false }
  rests_on_look = fire.support.any(track => track.ids().all(id => @look_ids.has(id)))
  fire.is_confident() or not rests_on_look
}

fn is_intact(fire: Fire, after: [Fire]) -> Bool {
  after.any(it => it.doubts.size <= fire.doubts.size and fire.is_same_as(it))
}

fn are_in_contest(a: Fire, b: Fire) -> Bool {
  a.is_contested() and b.is_contested() and a.was_told_apart_from(b)
}

// Whether the fire has changed by more than the looks at the fire itself can explain.
fn SecondLooks.has_upset(self, fire: Fire, before: [Fire], after: [Fire]) -> Bool {
  if is_intact(fire, after) { return false }

  own_looks = @looks_at(fire, before + after)
  lookout_count = Set.of(own_looks.map(look => look.sighting.lookout)).size
  match lookout_count {
    // Nothing new was said about it, so nothing explains the change.
    0 => true

    // One bearing may move a fire, or show that a contested one was false.
    1 => not fire.is_contested() and not is_still_found(fire, own_looks, after)

    // Two can locate it afresh, wherever it has gone.
    else => false
  }
}

// Whether some fire has two of this one's bearings, old or new, and hasn't lost its confidence or
// taken in the plume beside it.
fn is_still_found(fire: Fire, own_looks: [Entry], after: [Fire]) -> Bool {
  ids = Set.of(fire.ids() + own_looks.map(look => look.id))
  after.any(it => {
    it.support.count(track => track.ids().any(id => ids.has(id))) >= 2
      and (it.is_confident() or not fire.is_confident())
      and not it.was_told_apart_from(fire)
  })
}

// The looks that were set aside and are at this fire, and not at one of the others.
fn SecondLooks.looks_at(self, fire: Fire, others: [Fire]) -> List<Entry> {
  neighbours = others.filter(other => other.was_told_apart_from(fire))
  @set_aside.values().filter(look => @is_on(look, fire, neighbours))
}

// A look is on whichever plume it passes closer to. But a lookout who supports the fire has to be
// giving that bearing again, and is believed if they're within their accuracy of it.
fn SecondLooks.is_on(self, look: Entry, fire: Fire, neighbours: [Fire]) -> Bool {
  sighting = look.sighting
  ray = rays.ray_of(sighting)
  miss = ray.angle_off(fire.fix.place)
  given = fire.support.first_where(track => {
    track.latest.sighting.is_from(sighting.lookout, sighting.position)
  })

  if given is some(track) {
    if not is_second_look(look, track.latest, @sweeps) { return false }
    if miss <= earth.radians(sighting.accuracy) { return true }
  } else if not ray.points_at(fire.fix.place) {
    return false
  }

  not neighbours.any(it => ray.points_at(it.fix.place) and ray.angle_off(it.fix.place) < miss)
}
