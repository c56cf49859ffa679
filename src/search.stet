// Chooses the groups that best explain all the bearings together.
//
// With several fires, three bearings often meet by chance, and a greedy choice lets that false
// crossing rob the real fires. So each candidate is then tried in turn: it's given its bearings,
// the bearings that this upsets are grouped afresh, and the change is kept if the total score
// rises.
import ./groups { Group, Scene }

// This keeps a report to a few seconds. Each trial is charged for every bearing on the list.
const max_work = 20_000_000

// A smaller gain may only be rounding.
const min_gain = 0.001

// No bearing is in two groups. `group_of` gives each one's place in `chosen`.
type Explanation { chosen: List<Group>, group_of: List<Int?>, unmatched: List<Int> }

// `removed` has places in an Explanation's `chosen`.
type Change { removed: List<Int> = [], added: List<Group> = [] }

fn Change.unused(self, bearings: [Int]) -> List<Int> {
  used = Set.of(@added.flat_map(group => group.members))
  bearings.filter(bearing => not used.has(bearing))
}

pub fn explain(scene: Scene) -> List<Group> {
  bearings = scene.bearings()
  candidates = scene.candidates(bearings).sorted_by(group => -group.score)
  var best = Explanation(scene, scene.pick_greedily(candidates))
  var work = 0, has_improved = true
  while has_improved {
    has_improved = best.dissolve_false_groups(scene)
    for candidate in candidates {
      work += bearings.size
      if work > max_work { return best.chosen }
      change = best.forcing(scene, candidate)
      if best.gain(change) > min_gain {
        best.apply(scene, change)
        has_improved = true
      }
    }
  }

  best.chosen
}

fn Explanation.new(scene: Scene, take chosen: List<Group>) -> Explanation {
  bearings = scene.bearings()
  var group_of: List<Int?> = List.filled(bearings.size, none)
  for at, group in chosen {
    for member in group.members { group_of[member] = at }
  }

  unmatched = bearings.filter(bearing => group_of[bearing] is none)
  Explanation { chosen, group_of, unmatched }
}

fn Explanation.gain(self, change: Change) -> F64 {
  change.added.sum(group => group.score) - change.removed.sum(at => @chosen[at].score)
}

fn Explanation.apply(edit self, scene: Scene, change: Change) {
  var chosen = change.added
  for at, group in @chosen {
    if not change.removed.has(at) { chosen.push(group) }
  }

  self = Explanation(scene, chosen)
}

// Breaks up each group whose bearings are worth more elsewhere. Returns whether there was one.
fn Explanation.dissolve_false_groups(edit self, scene: Scene) -> Bool {
  var has_improved = false
  for bearing in @chosen.map(group => group.members[0]) {
    at = @group_of[bearing] else continue
    var change = Change { removed: [at] }
    @rehome(scene, edit change, @chosen[at].members)
    if @gain(change) > min_gain {
      @apply(scene, change)
      has_improved = true
    }
  }

  has_improved
}

// What would follow if the candidate were a real fire.
fn Explanation.forcing(self, scene: Scene, candidate: Group) -> Change {
  var change = Change { added: [candidate] }
  for member in candidate.members {
    if @group_of[member] is some(at) { change.removed.push_unique(at) }
  }

  // A robbed group that still has three bearings stays put, and may replace those that it lost.
  var loose = List<Int>()
  for at in change.removed {
    robbed = @chosen[at]
    left = robbed.members.filter(member => not candidate.members.has(member))
    if left.size >= 3 and scene.narrowed(robbed, member => left.has(member)) is some(rest) {
      change.added.push(rest)
    } else {
      loose.append(left)
    }
  }

  var spare = change.unused(loose + @unmatched)
  for edit group in change.added[1..] {
    group = scene.grown(group, spare)
    spare.retain(bearing => not group.members.has(bearing))
  }

  regrouped = @regroup(scene, change, loose)
  change.added.append(regrouped.filter(group => group.members.size >= 3))
  @rehome(scene, edit change, change.unused(loose))
  change
}

// Moves each loose bearing to the group that gains most by it, and makes new groups of the rest.
fn Explanation.rehome(self, scene: Scene, edit change: Change, loose: [Int]) {
  for bearing in loose { @adopt(scene, edit change, bearing) }

  change.added.append(@regroup(scene, change, loose))
}

fn Explanation.regroup(self, scene: Scene, change: Change, loose: [Int]) -> List<Group> {
  fresh = change.unused(loose)
  if fresh.is_empty() { return [] }
  scene.pick_greedily(scene.candidates(fresh, change.unused(@unmatched)))
}

type Home = chosen(Int) | added(Int)
type Offer { home: Home, larger: Group, gain: F64 }

fn Explanation.adopt(self, scene: Scene, edit change: Change, bearing: Int) {
  var offers = List<Offer>()
  for at, group in @chosen {
    if scene.joined(group, bearing) is some(larger) and not change.removed.has(at) {
      offers.push(Offer { home: :chosen(at), gain: larger.score - group.score, larger })
    }
  }

  for at, group in change.added {
    if scene.joined(group, bearing) is some(larger) {
      offers.push(Offer { home: :added(at), gain: larger.score - group.score, larger })
    }
  }

  offer = offers.max_by(it => it.gain) else return
  match offer.home {
    :added(at) => change.added[at] = offer.larger
    :chosen(at) => {
      change.removed.push(at)
      change.added.push(offer.larger)
    }
  }
}
