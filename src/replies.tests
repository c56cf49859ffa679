import random
import ./audit { metres }
import ./district { km, listed, noon, sighted, turned, Revisit }
import ./earth { Position }
import ./muddle { Muddle, OfFour, Slip }
import ./printed { PrintedFire }
import ./sighting { Accuracy, Sighting }

test "a printed report keeps the rules" (drawn: Muddle, seed: Int) {
  for day in [drawn, muddle.busy(seed)] {
    _ = audit.check_report(report(day.lists()), day.entries(), day.register(), day.roster())
  }
}

test "printed reports on busy days keep the rules, and have every kind of line" {
  kinds: List<Text> = [
    "FIRE confident", "  ALSO", "repeats=", "DOUBT parallel", "DOUBT unchecked", "DOUBT vague",
    "DOUBT contested", " burn=", " likely", " possible", " out-of-hours", "  ASK", " again=",
    " given=", "UNMATCHED",
  ]
  replies = List.filled_by(1_000, seed => {
    day = muddle.busy(seed)
    reply = report(day.lists())
    _ = audit.check_report(reply, day.entries(), day.register(), day.roster())
    reply
  })

  expect kinds.filter(kind => replies.count(reply => reply.contains(kind)) < 10) == []
}

// The report's lines, without what it says about burns.
fn without_burns(reply: Str) -> Text {
  lines = reply.lines()[1..].filter(line => not line.starts_with("  BURN "))
  lines.map(line => line.cut_text(" burn=").0).join("\n")
}

test "burns add notes to a report, and change nothing else in it" (drawn: Muddle, seed: Int) {
  for day in [drawn, muddle.busy(seed)] {
    expect without_burns(report(day.lists()))
      == report(Lists { ..day.lists(), register: [] }).lines()[1..].join("\n")
  }
}

// ## Days with several rounds

fn fires_in(entries: [Entry]) -> List<PrintedFire> {
  audit.check_report(report(Lists { entries }), entries, []).fires
}

fn PrintedFire.reaches(self, smoke: Position) -> Bool {
  metres(@position, smoke) <= F64(@long_error) + 300.0
}

test "over four rounds, 19 fires in 20 are listed by themselves, and few are doubled or false" {
  set_time_limit(120s)
  interval = each(10m, 25m, 1h)
  var found = 0, doubled = 0, confident = 0, false_crossings = 0
  for seed in 0..250 {
    day = district.long_day(seed, 4, interval)

    // A listed fire counts for the nearest real one alone, so two that were merged count once.
    var times_listed = List.filled(day.fires.size, 0)
    for fire in fires_in(day.entries) {
      nearest = day.fires.find_min_by(real => metres(fire.position, real)) else panic("there are 6")
      is_real = fire.reaches(day.fires[nearest])
      if is_real { times_listed[nearest] += 1 }
      if fire.is_confident { confident += 1 }
      if fire.is_confident and not is_real { false_crossings += 1 }
    }

    found += times_listed.count(times => times > 0)
    doubled += times_listed.count(times => times > 1)
  }

  expect found >= 1_425 and doubled <= 150
  expect confident >= 1_125 and false_crossings * 50 <= confident
}

// The three towers sight each of the smokes, and each tower may be out by half its accuracy.
fn sweep(
  smokes: [Position],
  after: Duration,
  accuracy: Accuracy,
  slips: [Slip; 3],
) -> List<Sighting> {
  exact = smokes.flat_map(smoke => sighted(smoke, after, accuracy))
  List.filled_by(
    exact.size,
    at => turned(exact[at], Degrees.units(accuracy.units * slips[at % 3] / 4)),
  )
}

data Round { minutes: u8, is_rough: Bool, slips: [Slip; 3], is_smoking: [Bool; 3] }

fn Round.sightings(self, smokes: [Position; 3]) -> List<Sighting> {
  smoking = [0, 1, 2].filter(at => @is_smoking[at]).map(at => smokes[at])
  sweep(smoking, 2m * @minutes, if @is_rough { 1 } else { 0.5 }, @slips)
}

test "separate fires stay separate, whenever each is sighted" (rounds: List<Round>) {
  // No tower has two of these in line, and no three bearings on them meet anywhere else.
  smokes = [km(10.0, 15.0), km(0.0, 10.0), km(22.0, 16.0)]
  fires = fires_in(listed(rounds.flat_map(round => round.sightings(smokes))))
  for at, smoke in smokes {
    was_seen = rounds.any(round => round.is_smoking[at])
    expect fires.any(fire => fire.reaches(smoke) and fire.long_error < 1_000) == was_seen
  }

  // No confident fire is false, or has a sighting of another smoke under it.
  for fire in fires.filter(it => it.is_confident) {
    expect smokes.any(smoke => {
      fire.reaches(smoke) and fire.sightings().all(it => audit.points_within(it, smoke, 0.6))
    })
  }
}

// One bearing on each of these smokes meets the other two by chance.
test "a fire that a chance crossing has robbed of a bearing is still named, as a rival place" {
  smokes = [km(10.0, 15.0), km(20.0, 18.0), km(8.0, 27.0)]
  entries = listed(sweep(smokes[1..], 0m, 1, [0, 1, 1]) + sweep(smokes, 0m, 1, [1, 1, 0]))
  named = fires_in(entries).flat_map(fire => fire.rivals + [fire.position])
  expect smokes.all(smoke => named.any(place => metres(place, smoke) < 300.0))
}

test "two close plumes that were once told apart stay two fires, whatever is sighted later" (
  rounds: List<Round>,
) {
  smokes = [km(10.0, 15.0), km(10.2, 15.1), km(10.1, 15.05)]
  first = sighted(smokes[0], -2m) + sighted(smokes[1], -2m)
  fires = fires_in(listed(first + rounds.flat_map(round => round.sightings(smokes))))
  expect fires.count(fire => metres(fire.position, smokes[2]) < 1_000.0) >= 2
  for id in 1..=3 {
    expect not fires.any(fire => {
      [id, id + 3].all(it => fire.entries().any(entry => Int(entry.id) == it))
    })
  }
}

type Minutes = Int where 0 <= it <= 90

// Every tower sights one of two plumes, or both, 30 seconds apart and without error.
data Visit { minutes: Minutes, is_rough: Bool, order: OfFour }

fn Visit.sightings(self, plumes: [Position; 2], start: Duration) -> List<Sighting> {
  orders: List<List<Int>> = [[0, 1], [1, 0], [0], [1]]
  var sightings = List<Sighting>()
  for turn, at in orders[@order] {
    after = start + 1m * @minutes + 30s * turn
    sightings.append(sighted(plumes[at], after, if @is_rough { 2 } else { 1 }))
  }

  sightings
}

test "each of two plumes that were told apart is listed where it is, whichever is sighted later" (
  is_rough: Bool,
  is_reversed: Bool,
  spacing: OfFour,
  visits: List<Visit>,
) {
  apart = 0.2 * F64(spacing + 1)
  plumes = [km(10.0, 15.0), km(10.0 + apart, 15.0 + apart / 2.0)]
  first = Visit { minutes: 0, is_rough, order: if is_reversed { 1 } else { 0 } }
  later = visits.flat_map(visit => visit.sightings(plumes, 3m))
  fires = fires_in(listed(first.sightings(plumes, 0m) + later))

  // With plumes this close, the search may give one lookout's bearing to the wrong one.
  for plume in plumes {
    expect fires.any(fire => fire.is_mostly_on(plume) and fire.reaches(plume))
  }
}

fn PrintedFire.is_mostly_on(self, plume: Position) -> Bool {
  @from.count(row => audit.points_within(row.latest.sighting, plume, 0.02)) * 2 > @from.size
}

fn PrintedFire.from_ids(self) -> List<Int> { @from.map(row => Int(row.latest.id)).sorted() }

// The second plume's fire, if the sweep locates it from its own bearings, and it was told apart.
fn Revisit.other_fire(self) -> PrintedFire? {
  fires_in(listed(@sweep)).first_where(fire => {
    fire.entries().all(entry => @on_other.has(Int(entry.id)))
      and fire.sightings().any(a => @sweep.any(b => audit.told_apart(a, b)))
  })
}

test "lookouts who give one of two plumes again leave the other's fire where it was" (seed: Int) {
  var rng = random.new(seed)
  for _ in 0..50 {
    day = district.revisit(edit rng)
    was = day.other_fire() else continue
    expect fires_in(listed(day.sweep + day.later)).any(fire => {
      metres(fire.position, was.position) < 100.0
        and fire.from_ids().count(id => day.on_other.has(id)) >= 2
    })
  }
}

test "other lookouts who later sight one of two plumes don't take in the other's fire" (seed: Int) {
  var rng = random.new(seed)
  for _ in 0..50 {
    day = district.revisit(edit rng)
    was = day.other_fire() else continue
    relief = sighted(day.plumes[0], 1h, 0.2).map(it => Sighting { ..it, lookout: "relief" })
    expect fires_in(listed(day.sweep + relief)).any(fire => fire.from_ids() == was.from_ids())
  }
}

// The report after one visit to a 300 m burn, and one to a wildfire that's `away` from it, in km.
fn beside_burn(away: earth.Offset, to_burn: Visit, to_wildfire: Visit) -> printed.Printed {
  centre = km(10.0, 15.0)
  burn = Burn { name: "stubble", centre, radius: 300, starts: noon, ends: noon + 2h }
  plumes = [centre, km(10.0 + away.x, 15.0 + away.y)]
  visits = [Visit { ..to_burn, order: 2 }, Visit { ..to_wildfire, order: 3 }]
  entries = listed(visits.flat_map(visit => visit.sightings(plumes, 0m)))
  audit.check_report(report(Lists { entries, register: [burn] }), entries, [burn])
}

test "a wildfire that's 1 km or more from a burn leaves a sign, whenever each is sighted" (
  side: Bearing,
  spacing: OfFour,
  to_burn: Visit,
  to_wildfire: Visit,
) {
  shown = beside_burn(earth.step_along(side, 1.0 + 0.1 * F64(spacing)), to_burn, to_wildfire)
  expect shown.fires.any(fire => not fire.burns.has(("stubble", "likely")))
    or not shown.unmatched.is_empty()
}

test "a wildfire that two towers have in line with a burn is left as the third's lone bearing" {
  visit = Visit { minutes: 0, is_rough: false, order: 0 }
  shown = beside_burn(earth.step_along(114.45, 1.3), Visit { ..visit, minutes: 2 }, visit)
  expect shown.fires.map(fire => fire.burns) == [[("stubble", "likely")]]
  expect shown.unmatched.map(row => Int(row.latest.id)) == [4]
}
