import ./district { bad_day, Day }
import ./tracks

fn count_found(day: Day, chosen: [Group]) -> Int {
  day.fires.count(fire => chosen.any(group => group.fix.reaches(fire.place(), 300.0)))
}

test "six lookouts find 19 in 20 of eight fires, which is more than a greedy choice does" {
  var found = 0, found_greedily = 0
  for seed in 0..50 {
    day = bad_day(seed, 6, 8)
    scene = Scene(tracks.fold_repeats(day.entries))
    found += count_found(day, explain(scene).map(finding => finding.group))
    var work = 0
    candidates = scene.candidates(scene.bearings(), [], edit work)
    found_greedily += count_found(day, scene.pick_greedily(candidates))
  }

  expect found >= 380 and found > found_greedily
}

// Every group that can be built up from a pair, one bearing at a time.
fn every_group(scene: Scene) -> List<Group> {
  bearings = scene.bearings()
  var waiting = bearings.flat_map(a => bearings.filter_map(b => scene.pair(a, b)))
  var found = Map<List<Int>, Group>()
  while waiting.pop() is some(group) {
    if found.has(group.members) { continue }
    waiting.append(bearings.filter_map(bearing => scene.joined(group, bearing)))
    found[group.members] = group
  }

  found.values()
}

// Tries every choice of groups that share no bearing.
fn best_total(available: [Group]) -> F64 {
  first = available.first() else return 0.0
  bearing = first.members[0]
  var best = best_total(available.filter(group => not group.members.has(bearing)))
  for group in available {
    if not group.members.has(bearing) { continue }
    rest = available.filter(other => not other.members.any(member => group.members.has(member)))
    best = max(best, group.score + best_total(rest))
  }

  best
}

test "on small days, the search nearly always does as well as trying everything" {
  var shortfalls = List<F64>()
  for seed in 0..200 {
    scene = Scene(tracks.fold_repeats(bad_day(seed, 3 + seed % 2, 4 - seed % 2).entries))
    chosen = explain(scene).map(finding => finding.group)
    members = chosen.flat_map(group => group.members)
    expect Set.of(members).size == members.size
    shortfall = best_total(every_group(scene)) - chosen.sum(group => group.score)
    if shortfall > 0.01 { shortfalls.push(shortfall) }
  }

  expect shortfalls.size <= 4 and shortfalls.all(shortfall => shortfall < 3.0)
}

test "a search that's cut short still reports fires, but is confident of none" {
  scene = Scene(tracks.fold_repeats(bad_day(1, 6, 8).entries))
  findings = explain(scene, work_limit: 100)
  expect findings.size >= 8 and findings.all(finding => finding.doubts.has(:crowded))
}
