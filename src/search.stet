// Chooses the groups that best explain all the bearings together.
//
// With several fires, three bearings often meet by chance, and a greedy choice lets that false
// crossing rob the real fires. So each candidate is then tried in turn: it's given its bearings,
// the bearings that this upsets are grouped afresh, and the change is kept if the total score
// rises.
import ./doubts { Doubt }
import ./earth { Place }
import ./fixes { Fix }
import ./groups { Group, Scene }

// A smaller gain may only be rounding.
const min_gain = 0.001

// An explanation that scores within this of the best has odds of better than about 1 to 20.
const close_call = 3.0
const max_rivals = 3

pub data Finding { group: Group, doubts: List<Doubt>, rivals: List<Place> = [] }

type Explanation {
  chosen: List<Group>,   // No bearing is in two of these.
  group_of: List<Int?>,  // For each bearing, its group's index in `chosen`.
  unmatched: List<Int>,
  challenges: Map<Int, List<Rival>> = Map(),  // For each group that a close call does without.
}

// A fire in another explanation, and how that explanation compares with this one.
type Rival { fix: Fix, gain: F64 }

// `removed` has indexes in an Explanation's `chosen`.
type Change { removed: List<Int> = [], added: List<Group> = [], work: Int = 0 }

fn Change.unused(self, bearings: [Int]) -> List<Int> {
  used = Set.of(@added.flat_map(group => group.members))
  bearings.filter(bearing => not used.has(bearing))
}

pub fn explain(scene: Scene, work_limit: Int = groups.max_work) -> List<Finding> {
  var work = 0
  var candidates = scene.candidates(scene.bearings(), [], edit work)
  candidates.sort_by(group => -group.score)
  var best = Explanation(scene, scene.pick_greedily(candidates))
  var has_improved = true

  // The last round changes nothing, so it sets every candidate against the final explanation.
  while has_improved {
    has_improved = best.dissolve_false_groups(scene)
    for candidate in candidates {
      if work > work_limit { return best.findings(scene, [:crowded]) }
      change = best.forcing(scene, candidate)
      work += change.work
      if best.consider(scene, change) { has_improved = true }
    }
  }

  best.findings(scene, [])
}

fn Explanation.findings(self, scene: Scene, shared_doubts: List<Doubt>) -> List<Finding> {
  List.filled_by(@chosen.size, at => {
    var finding = Finding { group: @chosen[at], doubts: shared_doubts }
    if @challenges.get(at) is some(rivals) {
      finding.doubts.push(:contested)
      finding.rivals = rivals.map(rival => rival.fix.place)
    } else if @echoed_by(scene, finding.group) is some(place) {
      finding.doubts.push(:contested)
      finding.rivals = [place]
    }

    finding
  })
}

// Where many lookouts see one fire, the few who just miss it can cross one another beside it.
// Returns the place of the stronger fire, if this group may be such an echo.
fn Explanation.echoed_by(self, scene: Scene, group: Group) -> Place? {
  stronger = @chosen.first_where(other => {
    other.score >= group.score and group.members.all(member => scene.might_join(other, member))
  })

  stronger?.fix.place
}

fn Explanation.new(scene: Scene, take chosen: List<Group>) -> Explanation {
  bearings = scene.bearings()
  var group_of: List<Int?> = List.filled(bearings.size, none)
  for at, group in chosen {
    for member in group.members { group_of[member] = at }
  }

  unmatched = bearings.filter(bearing => group_of[bearing] is none)
  Explanation { chosen, group_of, unmatched }
}

// Makes the change and returns true if it's an improvement. If it nearly is, that's remembered.
fn Explanation.consider(edit self, scene: Scene, change: Change) -> Bool {
  gain = change.added.sum(group => group.score) - change.removed.sum(at => @chosen[at].score)
  if gain > min_gain {
    @apply(scene, change)
    return true
  }

  if gain > -close_call { @note_close_call(change, gain) }
  false
}

fn Explanation.note_close_call(edit self, change: Change, gain: F64) {
  elsewhere = change.added.filter(group => {
    not change.removed.any(at => @chosen[at].fix.reaches(group.fix.place))
  })

  for at in change.removed {
    displaced = @chosen[at]
    if change.added.any(group => displaced.fix.reaches(group.fix.place)) { continue }

    edit rivals = @challenges.get_or_insert(at, [])
    for group in elsewhere {
      is_new = not rivals.any(rival => rival.fix.reaches(group.fix.place))
      if is_new and group.members.any(member => displaced.members.has(member)) {
        rivals.push(Rival { fix: group.fix, gain })
      }
    }

    rivals.sort_by(rival => -rival.gain)
    rivals.truncate(max_rivals)
  }
}

fn Explanation.apply(edit self, scene: Scene, change: Change) {
  var chosen = change.added
  for at, group in @chosen {
    if not change.removed.has(at) { chosen.push(group) }
  }

  self = Explanation(scene, chosen)
}

// Breaks up each group whose bearings are worth more elsewhere. Returns whether there was one.
fn Explanation.dissolve_false_groups(edit self, scene: Scene) -> Bool {
  var has_improved = false
  for bearing in @chosen.map(group => group.members[0]) {
    at = @group_of[bearing] else continue
    var change = Change { removed: [at] }
    @rehome(scene, edit change, @chosen[at].members)
    if @consider(scene, change) { has_improved = true }
  }

  has_improved
}

// What would follow if the candidate were a real fire.
fn Explanation.forcing(self, scene: Scene, candidate: Group) -> Change {
  var change = Change { added: [candidate] }
  for member in candidate.members {
    if @group_of[member] is some(at) { change.removed.push_unique(at) }
  }

  // A robbed group that still has three bearings stays put, and may replace those that it lost.
  var loose = List<Int>()
  for at in change.removed {
    robbed = @chosen[at]
    left = robbed.members.filter(member => not candidate.members.has(member))
    if left.size >= 3 and scene.narrowed(robbed, member => left.has(member)) is some(rest) {
      change.added.push(rest)
    } else {
      loose.append(left)
    }
  }

  var spare = change.unused(loose + @unmatched)
  for edit group in change.added[1..] {
    group = scene.grown(group, scene.near(group.fix.place, spare))
    spare.retain(bearing => not group.members.has(bearing))
  }

  regrouped = @regroup(scene, edit change, loose)
  change.added.append(regrouped.filter(group => group.members.size >= 3))
  @rehome(scene, edit change, change.unused(loose))
  change.work += change.added.sum(group => group.cost() + 30 * (@chosen.size + @unmatched.size))
  change
}

// Moves each loose bearing to the group that gains most by it, and makes new groups of the rest.
fn Explanation.rehome(self, scene: Scene, edit change: Change, loose: [Int]) {
  for bearing in loose { @adopt(scene, edit change, bearing) }

  regrouped = @regroup(scene, edit change, loose)
  change.added.append(regrouped)
}

fn Explanation.regroup(self, scene: Scene, edit change: Change, loose: [Int]) -> List<Group> {
  fresh = change.unused(loose)
  if fresh.is_empty() { return [] }
  spare = change.unused(@unmatched)
  scene.pick_greedily(scene.candidates(fresh, spare, edit change.work))
}

type Home = chosen(Int) | added(Int)
type Offer { home: Home, larger: Group, gain: F64 }

fn Explanation.adopt(self, scene: Scene, edit change: Change, bearing: Int) {
  var offers = List<Offer>()
  for at, group in @chosen {
    if scene.joined(group, bearing) is some(larger) and not change.removed.has(at) {
      offers.push(Offer { home: :chosen(at), gain: larger.score - group.score, larger })
    }
  }

  for at, group in change.added {
    if scene.joined(group, bearing) is some(larger) {
      offers.push(Offer { home: :added(at), gain: larger.score - group.score, larger })
    }
  }

  offer = offers.max_by(it => it.gain) else return
  match offer.home {
    :added(at) => change.added[at] = offer.larger
    :chosen(at) => {
      change.removed.push(at)
      change.added.push(offer.larger)
    }
  }
}
