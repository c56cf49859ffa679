import ./district { km, listed, looks, noon, sees, smoke }
import ./sighting { Sighting }

// The ids of the sightings in each group.
fn grouped(sightings: [Sighting]) -> List<List<Int>> {
  all = tracks.fold_repeats(listed(sightings))
  scene = Scene(all)
  var work = 0
  picked = scene.pick_greedily(scene.candidates(scene.bearings(), [], edit work))
  picked.map(group => group.members.map(at => Int(all[at].latest.id)).sorted()).sorted()
}

test "three lookouts tell two fires from their false crossings" {
  sightings = [smoke, km(14.0, 24.0)].flat_map(fire => [
    sees("west", km(0.0, 0.0), fire),
    sees("east", km(25.0, 0.0), fire),
    sees("north", km(-10.0, 30.0), fire),
  ])
  expect grouped(sightings) == [[1, 2, 3], [4, 5, 6]]
}

test "bearings cross only if they were taken within half an hour" {
  west = sees("west", km(0.0, 0.0), smoke)
  expect grouped([west, sees("east", km(25.0, 0.0), smoke, seen: noon + 30m)]) == [[1, 2]]
  expect grouped([west, sees("east", km(25.0, 0.0), smoke, seen: noon + 31m)]) == []
}

test "a fire doesn't vanish because only one lookout goes on reporting it" {
  repeats = [0m, 25m, 50m, 75m].map(later => sees("west", km(0.0, 0.0), smoke, seen: noon + later))
  expect grouped(repeats + [sees("east", km(25.0, 0.0), smoke)]) == [[4, 5]]
}

test "a post gives a fire one bearing, but a crew that moves can cross its own" {
  close_plumes = [looks("west", km(0.0, 0.0), 33.7), looks("west", km(0.0, 0.0), 33.9)]
  expect grouped(close_plumes + [sees("east", km(25.0, 0.0), smoke)]).map(ids => ids.size) == [2]
  expect grouped([sees("truck", km(0.0, 0.0), smoke), sees("truck", km(8.0, 0.0), smoke)])
    == [[1, 2]]
}

test "two bearings within 200 m are from one post, wherever else the lookout has stood" {
  elsewhere = looks("truck", km(0.0, -0.15), 200, seen: noon + 1m)
  both = [sees("truck", km(0.0, 0.0), smoke), sees("truck", km(0.0, 0.15), smoke)]
  east = sees("east", km(25.0, 0.0), smoke)
  expect grouped(both + [east, elsewhere]).map(ids => ids.size) == [2]
}

test "two bearings over 200 m apart can cross, though the lookout has also stood between them" {
  between = looks("truck", km(10.0, 14.5), 180, seen: noon + 1m)
  both = [sees("truck", km(9.85, 14.5), smoke), sees("truck", km(10.15, 14.5), smoke)]
  expect grouped(both + [between]) == [[1, 2]]
}

test "two plumes stay apart when the lookout repeats each from a different post" {
  sweep = [looks("west", km(0.0, 0.0), 33.7), looks("west", km(0.0, 0.0), 34.5)]
  again = [
    looks("west", km(0.0, -0.15), 33.7, seen: noon + 10m),
    looks("west", km(0.0, 0.15), 34.5, seen: noon + 10m),
  ]
  east = sees("east", km(25.0, 0.0), smoke)
  expect grouped(again[..] + [east]) == [[1, 2, 3]]
  expect grouped(sweep[..] + again + [east]).map(ids => ids.size) == [2]
}
