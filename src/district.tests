// Helpers for tests, which lay out a made-up district in kilometres east and north of its middle.
import random
import ./earth { Bearing, Degrees, Position }
import ./sighting { Accuracy, Entry, Name, Sighting, SightingId }

pub const noon = Moment.from_seconds(1_578_358_800)

pub fn km(east: F64, north: F64) -> Position {
  Position { latitude: -37.0 + north / 110.98, longitude: 145.0 + east / 89.01 }
}

pub fn looks(
  lookout: Name,
  position: Position,
  bearing: Bearing,
  accuracy: Accuracy = 1,
  seen: Moment = noon,
) -> Sighting {
  Sighting { lookout, position, bearing, accuracy, seen }
}

pub fn sees(
  lookout: Name,
  position: Position,
  plume: Position,
  accuracy: Accuracy = 1,
  seen: Moment = noon,
) -> Sighting {
  looks(lookout, position, position.place().bearing_to(plume.place()), accuracy, seen)
}

// Where most tests put their fire.
pub const smoke = km(10.0, 15.0)

pub table Tower | km_east: F64 | km_north: F64 {
  west          | 0.0          | 0.0
  east          | 25.0         | 0.0
  north         | -5.0         | 20.0
  peak          | 10.0         | 30.0
  mill          | 18.0         | 0.0
  ridge         | 31.0         | 11.0
  gap           | 12.0         | 30.0
}

// Two of these leave a fire at `smoke` unchecked, and three make it confident.
pub const two_towers: List<Tower> = [:west, :east]
pub const three_towers: List<Tower> = [:west, :east, :north]
pub const four_towers: List<Tower> = [:west, :east, :north, :peak]

// The tower's exact bearing on a plume, taken so long after noon.
pub fn Tower.sees(self, plume: Position, after: Duration = 0m, accuracy: Accuracy = 1) -> Sighting {
  sees(Name(@name), km(@km_east, @km_north), plume, accuracy, noon + after)
}

// One such bearing from each of these towers.
pub fn sighted(
  plume: Position,
  after: Duration = 0m,
  accuracy: Accuracy = 1,
  from: [Tower] = three_towers,
) -> List<Sighting> {
  from.map(tower => tower.sees(plume, after, accuracy))
}

// Sightings of a fire that's so many km north of `smoke`. Its long error is about 280 m.
pub fn sure(north: F64, after: Duration) -> List<Sighting> {
  sighted(km(10.0, 15.0 + north), after)
}

// The same without the third tower, so it's doubtful unless a trail confirms it.
pub fn unchecked(north: F64, after: Duration) -> List<Sighting> { sure(north, after)[..2] }

pub fn turned(sighting: Sighting, angle: Degrees) -> Sighting {
  Sighting { ..sighting, bearing: earth.bearing_of(sighting.bearing + angle) }
}

// Numbers the sightings from 1.
pub fn listed(sightings: [Sighting]) -> List<Entry> {
  List.filled_by(sightings.size, at => Entry { id: SightingId(at + 1), sighting: sightings[at] })
}

pub data Day { fires: List<Position>, entries: List<Entry> }

// Scatters lookouts and fires over 55 km each way. A lookout misses one fire in five, errs as much
// as its accuracy says, and now and then reports smoke that nobody else can see.
pub fn bad_day(seed: Int, lookout_count: Size, fire_count: Size) -> Day {
  var rng = random.new(seed)
  fires = List.filled_by(fire_count, _ => km(rng.float() * 55.0, rng.float() * 55.0))
  var sightings = List<Sighting>()
  for number in 0..lookout_count {
    tower = km(rng.float() * 55.0, rng.float() * 55.0)
    for fire in fires {
      if rng.chance(0.2) { continue }
      error = Degrees.units((rng.normal() * 50.0).round().to_int() else panic("it's small"))
      bearing = earth.bearing_of(tower.place().bearing_to(fire.place()) + error)
      sightings.push(looks("tower-{number}", tower, bearing))
    }

    if rng.chance(0.2) {
      sightings.push(looks("tower-{number}", tower, Degrees.units(rng.below(36_000))))
    }
  }

  rng.shuffle(edit sightings)
  Day { fires, entries: listed(sightings) }
}

// The same district, sighted in several rounds. Half of the fires start in a later one. Lookouts
// are up to 5 minutes late, and miss one fire in five and one round in ten. One sweep in four is
// only good to 2°.
pub fn long_day(seed: Int, rounds: Size, interval: Duration) -> Day {
  var rng = random.new(seed)
  fires = List.filled_by(6, _ => km(rng.float() * 55.0, rng.float() * 55.0))
  first_rounds = List.filled_by(6, at => if at < 3 { 0 } else { rng.below(rounds) })
  var sightings = List<Sighting>()
  for number in 0..6 {
    tower = km(rng.float() * 55.0, rng.float() * 55.0)
    for round in 0..rounds {
      if rng.chance(0.1) { continue }
      accuracy: Accuracy = if rng.chance(0.25) { 2 } else { 1 }
      begun = noon + interval * round + 1s * rng.below(300)
      for at, fire in fires {
        if round < first_rounds[at] or rng.chance(0.2) { continue }
        sighting = sees("tower-{number}", tower, fire, accuracy, begun + 15s * at)
        sightings.push(with_error(sighting, edit rng))
      }
    }
  }

  rng.shuffle(edit sightings)
  Day { fires, entries: listed(sightings) }
}

// Five fires that run north at `speed` km/h, from the places in the result. Six lookouts sweep them
// every 15 minutes for two hours. They're up to 4 minutes late, and miss one fire in five.
pub fn windy_day(seed: Int, speed: F64) -> Day {
  var rng = random.new(seed)
  origins = List.filled_by(5, _ => (rng.float() * 55.0, rng.float() * 55.0))
  var sightings = List<Sighting>()
  for number in 0..6 {
    tower = km(rng.float() * 55.0, rng.float() * 55.0)
    for round in 0..=8 {
      begun = 15m * round + 1s * rng.below(240)
      for at, (east, north) in origins {
        if rng.chance(0.2) { continue }
        time = begun + 15s * at
        fire = km(east, north + speed * time.float_seconds() / 3_600.0)
        sightings.push(with_error(sees("tower-{number}", tower, fire, 1, noon + time), edit rng))
      }
    }
  }

  rng.shuffle(edit sightings)
  Day { fires: origins.map(((east, north)) => km(east, north)), entries: listed(sightings) }
}

// A sweep of two plumes, and then bearings on just the first. `on_other` has the second's ids.
pub data Revisit {
  plumes: [Position; 2],
  sweep: List<Sighting>,
  on_other: List<Int>,
  later: List<Sighting>,
}

// The plumes are 0.4 to 4.4 km apart, and every bearing is exact. One of three to five lookouts
// gives both, and the rest may miss either. Those who gave the first give it again, up to three
// times in the next hour, and as roughly or as carefully as they like.
pub fn revisit(edit rng: random.Rng) -> Revisit {
  accuracies: List<Accuracy> = [0.5, 1, 2, 5]
  towers = [Tower.west, :mill, :ridge, :north, :gap]
  away = earth.step_along(Degrees.units(rng.below(36_000)), 0.4 + 4.0 * rng.float() * rng.float())
  plumes = [km(9.0, 11.0), km(9.0 + away.x, 11.0 + away.y)]
  count = 3 + rng.below(3)
  (teller, accuracy) = (rng.below(count), accuracies[rng.below(4)])
  times = List.filled_by(1 + rng.below(3), _ => 1m * (2 + rng.below(59)))

  var day = Revisit { plumes, sweep: [], on_other: [], later: [] }
  for at, tower in towers[..count] {
    if at == teller or rng.chance(0.75) {
      day.sweep.push(tower.sees(plumes[0], 0m, accuracy))
      for after in times {
        again = tower.sees(plumes[0], after, accuracies[rng.below(4)])
        if rng.chance(0.6) { day.later.push(again) }
      }
    }

    if at == teller or rng.chance(0.75) {
      day.sweep.push(tower.sees(plumes[1], 0m, accuracy))
      day.on_other.push(day.sweep.size)
    }
  }

  day
}

// One fire that every lookout sights once, to within 2°.
pub fn well_watched_day(seed: Int, lookout_count: Size) -> Day {
  var rng = random.new(seed)
  fire = km(rng.float() * 40.0, rng.float() * 40.0)
  sightings = List.filled_by(lookout_count, number => {
    tower = km(rng.float() * 40.0, rng.float() * 40.0)
    with_error(sees("tower-{number}", tower, fire, 2), edit rng)
  })

  Day { fires: [fire], entries: listed(sightings) }
}

fn with_error(sighting: Sighting, edit rng: random.Rng) -> Sighting {
  hundredths = (rng.normal() * F64(sighting.accuracy.units) / 2.0).round()
  turned(sighting, Degrees.units(hundredths.to_int() else panic("it's small")))
}
