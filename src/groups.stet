// Finds and scores the groups of bearings that could be of one plume. A bearing is known here by
// its track's position in the list.
import ./earth { Place }
import ./fixes { Fix }
import ./pairing
import ./rays { Ray }
import ./tracks { Track }

// Scores are roughly the natural logarithms of odds. Any two bearings may cross by chance, so a
// crossing is worth less than a third bearing that passes through it.
const crossing_worth = 3.0

// Once a group of this size is found, its other pairs aren't grown, since they'd lead back to it.
const large_group = 5

// One more bearing hardly moves a group of this size, so the rest can be added with a single fit.
const steady_group = 8

// After this much work, a search stops comparing explanations and is `crowded`. That doesn't bound
// its time, since it still has to make one explanation, and README.md has a report that took about
// 90 seconds. This counts rough steps, and not time, so that a list always gives the same report.
pub const max_work = 2_000_000_000

type Sightline {
  ray: Ray,
  worth: F64,            // How unlikely it is to pass through a given place by chance.
  partners: List<Bool>,  // For each other bearing, whether the two can be of one plume.
  last_seen: Moment,
  repeats: List<(Ray, Moment)>,  // The latest comes first.
}

// When its track would begin, after `Track.remove_repeats_facing_away`. The search asks this too
// often to build that track.
fn Sightline.first_seen_facing(self, place: Place) -> Moment {
  var first = @last_seen
  for (ray, seen) in @repeats {
    if first - seen <= tracks.max_repeat_gap and ray.distance_ahead(place) > 0.0 { first = seen }
  }

  first
}

pub type Scene { lines: List<Sightline> }

// `members` is sorted.
pub data Group { members: List<Int>, fix: Fix, score: F64 }

// Roughly how many steps it takes to put a group together.
pub fn Group.cost(self) -> Int { @members.size * (@members.size + 100) }

pub fn Scene.new(all: [Track]) -> Scene {
  lines = all.map(track => Sightline {
    ray: track.ray(),
    worth: (earth.radians(360) / earth.radians(track.latest.sighting.accuracy)).ln(),
    partners: all.map(other => pairing.can_cross(track, other)),
    last_seen: track.last_seen(),
    repeats: track.earlier.map(entry => (rays.ray_of(entry.sighting), entry.sighting.seen)),
  })

  Scene { lines }
}

pub fn Scene.bearings(self) -> List<Int> { List.filled_by(@lines.size, at => at) }

fn Scene.can_pair(self, first: Int, second: Int) -> Bool { @lines[first].partners[second] }

fn Scene.group_of(self, take members: List<Int>, start: Place) -> Group? {
  if members.size < 2 { return none }
  fix = try fixes.fit(members.map(at => @lines[at].ray), start)
  if not @were_seen_together(members, fix.place) { return none }
  score = @score(members, fix.place)
  Group { members, fix, score }
}

// A repeat that had the place behind it was of some other smoke, so it can't bridge a gap in time.
fn Scene.were_seen_together(self, members: [Int], place: Place) -> Bool {
  stalest = members.min_by(at => @lines[at].last_seen) else panic("a group has bearings")
  deadline = @lines[stalest].last_seen + pairing.max_crossing_gap
  members.all(at => {
    line = @lines[at]
    line.last_seen <= deadline or line.first_seen_facing(place) <= deadline
  })
}

// The two sharpest bearings only make a crossing, and the others are the evidence for it. Of two
// crossings that are otherwise equal, the one nearer its lookouts is a little likelier.
fn Scene.score(self, members: [Int], place: Place) -> F64 {
  var total = crossing_worth, sharpest = 0.0, next_sharpest = 0.0
  for at in members {
    line = @lines[at]
    total += line.worth - line.ray.miss(place).powi(2) / 2.0
    total -= line.ray.distance_ahead(place) / rays.max_range / F64(members.size)
    next_sharpest = max(next_sharpest, min(sharpest, line.worth))
    sharpest = max(sharpest, line.worth)
  }

  total - sharpest - next_sharpest + size_worth(members.size)
}

// Many bearings always fit two places better than one, if they're sorted by which way they miss.
// So beyond `steady_group`, a bearing's odds of being on a group grow with the group's size.
fn size_worth(size: Size) -> F64 {
  var total = 0.0
  for others in steady_group..size { total += (F64(others) / F64(steady_group)).ln() }

  total
}

pub fn Scene.pair(self, first: Int, second: Int) -> Group? {
  if not @can_pair(first, second) { return none }
  place = try rays.crossing(@lines[first].ray, @lines[second].ray)
  @group_of([min(first, second), max(first, second)], place)
}

// Whether a bearing passes near a group that has none from its post, at about the same time.
pub fn Scene.might_join(self, group: Group, bearing: Int) -> Bool {
  @lines[bearing].ray.passes_near(group.fix.place)
    and group.members.all(member => @can_pair(bearing, member))
}

// The group with one more bearing, if that makes it better.
pub fn Scene.joined(self, group: Group, bearing: Int) -> Group? {
  if not @might_join(group, bearing) { return none }

  var members = group.members
  members.insert(members.partition_point(member => member < bearing), bearing)
  larger = try @group_of(members, group.fix.place)
  if larger.score > group.score { larger } else { none }
}

// The group with only some of its bearings, if they still make one.
pub fn Scene.narrowed(self, group: Group, keeps: fn(Int) -> Bool) -> Group? {
  @group_of(group.members.filter(member => keeps(member)), group.fix.place)
}

// The bearings in `pool` that pass near a place, closest first.
pub fn Scene.near(self, place: Place, pool: [Int]) -> List<Int> {
  near = pool.filter(at => @lines[at].ray.passes_near(place))
  misses = near.map(at => (@lines[at].ray.miss(place).abs(), at))
  misses.sorted_by(((miss, _)) => miss).map(((_, at)) => at)
}

// Adds the bearings that agree with a group, of those that are `near` it.
pub fn Scene.grown(self, take group: Group, near: [Int]) -> Group {
  for done, bearing in near {
    if group.members.size >= steady_group { return @joined_by_all(group, near[done..]) else group }
    if @joined(group, bearing) is some(larger) { group = larger }
  }

  group
}

// Adds every newcomer that points at the group, and drops those that miss once it has moved.
fn Scene.joined_by_all(self, group: Group, newcomers: [Int]) -> Group? {
  var members = group.members, place = group.fix.place
  for bearing in newcomers {
    if @lines[bearing].ray.points_at(place) and members.all(member => @can_pair(bearing, member)) {
      members.push(bearing)
    }
  }

  loop {
    place = (try fixes.least_squares(members.map(at => @lines[at].ray), place)).place
    agreeing = members.filter(at => @lines[at].ray.points_at(place))
    if agreeing.size == members.size { return @group_of(members.sorted(), place) }
    members = agreeing
  }
}

// Crosses each of `fresh` with the others and with `spare`, and grows a group from each crossing.
// Once `work` passes `max_work`, it only crosses the bearings that no large group has explained.
pub fn Scene.candidates(self, fresh: [Int], spare: [Int], edit work: Int) -> List<Group> {
  pool = fresh + spare
  var found = List<Group>(), known = Set<List<Int>>(), large_groups_of = Map<Int, List<Int>>()
  for at, first in fresh {
    var is_covered = List.filled(@lines.size, false)
    for index in large_groups_of.swap_remove(first) else [] {
      for member in found[index].members { is_covered[member] = true }
    }

    for second in pool[at + 1..] {
      if work > max_work and is_covered[first] { break }
      if is_covered[second] { continue }
      seed = @pair(first, second) else continue
      near = @near(seed.fix.place, pool)
      group = @grown(seed, near)
      work += pool.size + 100 * near.size + group.cost()
      if not known.add(group.members) { continue }
      if group.members.size >= large_group {
        for member in group.members {
          is_covered[member] = true
          large_groups_of.get_or_insert(member, []).push(found.size)
        }
      }

      found.push(group)
    }
  }

  found
}

// Takes the best candidate, and then the best of what's left of the others, and so on.
pub fn Scene.pick_greedily(self, take candidates: List<Group>) -> List<Group> {
  var waiting = Heap.of(candidates, is_better)
  var picked = List<Group>(), is_taken = List.filled(@lines.size, false)
  while waiting.pop(is_better) is some(group) {
    if group.members.all(member => not is_taken[member]) {
      for member in group.members { is_taken[member] = true }
      picked.push(group)
    } else if @narrowed(group, member => not is_taken[member]) is some(rest) {
      waiting.push(rest, is_better)
    }
  }

  picked
}

fn is_better(a: Group, b: Group) -> Bool { a.score > b.score }
