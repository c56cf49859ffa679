// Holds a printed report to the rules in NOTES.md. The rules are written out again here, with
// their own geometry, so that they share no mistake with the server.
import ./burns { Burn }
import ./earth { Position }
import ./lookouts { Lookout }
import ./printed { degrees, Printed, PrintedFire, Row }
import ./sighting { Entry, Sighting }

// A printed position is rounded, by up to this many metres.
const rounding = 1.0

pub fn check_report(
  reply: Str,
  entries: [Entry],
  register: [Burn],
  roster: [Lookout] = [],
) -> Printed {
  report = printed.read_report(reply, entries)

  // Every sighting is shown exactly once.
  shown =
    report.fires.flat_map(fire => fire.entries()) + report.unmatched.flat_map(row => row.entries())
  expect shown.map(entry => Int(entry.id)).sorted() == entries.map(entry => Int(entry.id)).sorted()

  for row in report.fires.flat_map(fire => fire.from + fire.also) + report.unmatched {
    check_repeats(row)
  }

  for fire in report.fires {
    check_position(fire)
    check_posts(fire)
    check_times(fire)
    check_plumes(fire)
    check_doubts(fire)
    check_again(fire, entries)
    check_given(fire, report, roster)
    check_burns(fire, register)
    check_burn_order(fire, register)
    expect not report.fires.any(other => belongs_under(fire, other, report))
  }

  report
}

fn check_repeats(row: Row) {
  chain = row.sightings()
  for at in 1..chain.size {
    expect follows(chain[at - 1], chain[at]) and could_replace(chain[0], chain[at])
  }
}

pub fn follows(newer: Sighting, older: Sighting) -> Bool {
  least = if newer.bearing == older.bearing { 0 } else { 120 }
  least <= (newer.seen - older.seen).seconds() <= 1_800
}

pub fn could_replace(newer: Sighting, older: Sighting) -> Bool {
  apart = (newer.bearing.units - older.bearing.units).abs()
  share_post(newer, older)
    and newer.accuracy <= older.accuracy
    and min(apart, 36_000 - apart) <= newer.accuracy.units + older.accuracy.units
}

fn check_position(fire: PrintedFire) {
  expect fire.from.size >= 2
  for sighting in fire.sightings() { expect points_within(sighting, fire.position, 90.0) }

  for (rows, accuracies) in [(fire.from, 1.5), (fire.also, 2.0)] {
    for row in rows {
      latest = row.latest.sighting
      expect points_within(latest, fire.position, accuracies * degrees(latest.accuracy))
      expect 50.0 - rounding <= metres(latest.position, fire.position) <= 80_000.0 + rounding
    }
  }
}

// A lookout gives a fire one bearing from each post.
fn check_posts(fire: PrintedFire) {
  for at, a in fire.from {
    for b in fire.from[..at] { expect not share_post(a.latest.sighting, b.latest.sighting) }
  }
}

// Bearings cross only if they, or their repeats, were taken within 30 minutes of each other.
fn check_times(fire: PrintedFire) {
  for first in fire.from {
    for second in fire.from {
      expect first.sightings().any(a => {
        second.sightings().any(b => (a.seen - b.seen).seconds().abs() <= 1_800)
      })
    }
  }
}

// Two plumes that a lookout told apart are never put together.
fn check_plumes(fire: PrintedFire) {
  all = fire.sightings()
  expect not all.any(a => all.any(b => told_apart(a, b)))
}

pub fn told_apart(a: Sighting, b: Sighting) -> Bool {
  a.bearing != b.bearing and (a.seen - b.seen).seconds().abs() < 120 and share_post(a, b)
}

fn share_post(a: Sighting, b: Sighting) -> Bool {
  a.lookout == b.lookout and metres(a.position, b.position) <= 200.0
}

fn check_doubts(fire: PrintedFire) {
  from = fire.from.map(row => row.latest.sighting)
  has_two = from.any(a => from.any(b => cross_well(a, b)))
  has_three = from.any(a => {
    from.any(b => cross_well(a, b) and from.any(c => cross_well(a, c) and cross_well(b, c)))
  })

  expect fire.doubts.has("parallel") == not has_two
  expect fire.doubts.has("unchecked") == not has_three
  expect fire.doubts.has("vague") == (fire.long_error > 2_000)
  expect fire.is_confident == fire.doubts.is_empty()
  expect fire.has_advice == not fire.is_confident
}

fn cross_well(a: Sighting, b: Sighting) -> Bool {
  apart = (a.bearing.units - b.bearing.units).abs() % 18_000
  [apart, 18_000 - apart].all(cut => cut >= 1_500 and cut > a.accuracy.units + b.accuracy.units)
}

// ASK names each lookout whose FROM line is over 30 minutes older than the latest sighting of all.
fn check_again(fire: PrintedFire, entries: [Entry]) {
  ending = fire.ask_ending else return
  latest = entries.map(entry => entry.sighting.seen).max() else panic("a fire has sightings")
  stale = fire.from.map(row => row.latest.sighting).filter(it => it.seen + 1_800s < latest)
  names = Set.of(stale.map(it => it.lookout)).keys().sorted()
  expect ending.cut_text("given=").0.trim_end()
    == if names.is_empty() { "" } else { "again=" + names.join(",") }
}

// Nobody is asked for a bearing that they've given while somebody else could be, and ASK says so if
// they have.
fn check_given(fire: PrintedFire, report: Printed, roster: [Lookout]) {
  (name, ending) = (fire.asked else return, fire.ask_ending else return)
  asked = roster.first_where(it => it.name == name) else panic("they aren't on duty")
  shown = ending.cut_text("given=").1.map(ids => ids.split(',').map(printed.whole)) else []
  expect shown == Set.of(shown).keys().sorted()
  expect given_by(asked, fire, report, -2.0 * rounding).all(id => shown.has(id))
  expect shown.all(id => given_by(asked, fire, report, rounding).has(id))
  if shown.is_empty() { return }

  for other in roster {
    could_be_asked = 50.0 + rounding <= metres(other.position, fire.position) <= 80_000.0 - rounding
      and not fire.from.any(row => is_from_post(row, other))
    expect not could_be_asked or not given_by(other, fire, report, rounding).is_empty()
  }
}

// The lookout's lines under other fires that point at this one, if its error were `slack` longer.
fn given_by(lookout: Lookout, fire: PrintedFire, report: Printed, slack: F64) -> List<Int> {
  rows = report.fires.filter(other => other != fire).flat_map(other => other.from + other.also)
  radius = max(F64(fire.long_error) + slack, 0.0)
  rows
    .filter(row => is_from_post(row, lookout))
    .filter(row => points_at_circle(row.latest.sighting, fire.position, radius, accuracies: 1.0))
    .map(row => Int(row.latest.id))
}

fn is_from_post(row: Row, lookout: Lookout) -> Bool {
  sighting = row.latest.sighting
  sighting.lookout == lookout.name and metres(sighting.position, lookout.position) <= 200.0
}

// Whether the rule on duplicates plainly puts one fire under the other, even allowing for rounding.
fn belongs_under(fire: PrintedFire, better: PrintedFire, report: Printed) -> Bool {
  (better.doubts.size, better.long_error) < (fire.doubts.size, fire.long_error)
    and fire.from.all(row => {
      latest = row.latest.sighting
      points_within(latest, better.position, 2.0 * degrees(latest.accuracy), slack: -rounding)
        and 50.0 + rounding <= metres(latest.position, better.position) <= 80_000.0 - rounding
    })
    and fire.sightings().all(a => {
      points_within(a, better.position, 90.0, slack: -rounding)
        and not better.sightings().any(b => told_apart(a, b))
    })
    and not may_have_closer_plume(fire, better.position, report)
}

// Whether the fire was told apart from another fire that's nearer to a place, or from a lone
// bearing that passes closer to it. A duplicate's position isn't printed, so any may be nearer.
fn may_have_closer_plume(fire: PrintedFire, place: Position, report: Printed) -> Bool {
  has_nearer_fire = report.fires.any(other => {
    is_nearer = metres(other.position, place) < metres(fire.position, place) + 4.0 * rounding
    rows = if is_nearer { other.from + other.also } else { copy other.also }
    rows.any(row => any_told_apart(row.sightings(), fire.sightings()))
  })

  has_nearer_fire or report.unmatched.any(lone => fire.from.any(row => {
    own_miss = degrees_off(row.latest.sighting, place)
    any_told_apart(lone.sightings(), row.sightings())
      and points_within(lone.latest.sighting, place, own_miss, slack: 2.0 * rounding)
  }))
}

fn any_told_apart(first: [Sighting], second: [Sighting]) -> Bool {
  first.any(a => second.any(b => told_apart(a, b)))
}

fn check_burns(fire: PrintedFire, register: [Burn]) {
  for (name, word) in fire.burns {
    burn = register.first_where(it => it.name == name) else panic("the report made up a burn")
    outside = metres(burn.centre, fire.position) - F64(burn.radius)
    is_in_hours = was_seen_during(fire, burn)
    expect outside <= F64(fire.long_error) + rounding
    match word {
      "likely" => expect is_in_hours and looks_like(fire, burn, rounding)
      "possible" => expect is_in_hours and not looks_like(fire, burn, -rounding)
      else => expect word == "out-of-hours" and not is_in_hours
    }
  }

  around = register.count(burn => metres(burn.centre, fire.position) < F64(burn.radius) - rounding)
  expect min(around, 3) <= fire.burns.size <= 3
}

// No BURN line has the place of a burn around the fire that's a better match, or as good and
// nearer.
fn check_burn_order(fire: PrintedFire, register: [Burn]) {
  best_first: List<Text> = ["likely", "possible", "out-of-hours"]
  var rest = copy register
  for (name, word) in fire.burns {
    shown = rest.remove(rest.find_where(it => it.name == name) else panic("a burn is shown twice"))
    rank = best_first.find(word) else panic("no such word is in README.md")
    for other in rest {
      furthest = metres(other.centre, fire.position) + 2.0 * rounding
      if furthest < F64(other.radius) or fire.burns.any(it => it.0 == other.name) {
        expect (rank, metres(shown.centre, fire.position)) <= (worst_rank(fire, other), furthest)
      }
    }
  }
}

// Where a matching burn's word comes, if the rounding went against it.
fn worst_rank(fire: PrintedFire, burn: Burn) -> Int {
  if not was_seen_during(fire, burn) { return 2 }
  if looks_like(fire, burn, -rounding) { 0 } else { 1 }
}

fn was_seen_during(fire: PrintedFire, burn: Burn) -> Bool {
  fire.sightings().all(it => burn.starts <= it.seen <= burn.ends)
}

// Whether a fire is confident and inside a burn that's `slack` metres wider, and every sighting
// under it points at that burn.
fn looks_like(fire: PrintedFire, burn: Burn, slack: F64) -> Bool {
  radius = F64(burn.radius) + slack
  fire.is_confident
    and metres(burn.centre, fire.position) <= radius
    and fire.sightings().all(it => points_at_circle(it, burn.centre, radius))
}

pub fn points_at_circle(
  sighting: Sighting,
  centre: Position,
  radius: F64,
  accuracies: F64 = 0.5,
) -> Bool {
  distance = metres(sighting.position, centre)
  if distance <= radius { return true }
  half_span = (radius / distance).asin().to_degrees()
  points_within(sighting, centre, half_span + accuracies * degrees(sighting.accuracy), slack: 0.0)
}

pub fn points_within(
  sighting: Sighting,
  smoke: Position,
  allowed: F64,
  slack: F64 = rounding,
) -> Bool {
  degrees_off(sighting, smoke) <= allowed + (slack / metres(sighting.position, smoke)).to_degrees()
}

fn degrees_off(sighting: Sighting, smoke: Position) -> F64 {
  (_, bearing) = course(sighting.position, smoke)
  ((bearing - degrees(sighting.bearing) + 180.0).floor_mod(360.0) - 180.0).abs()
}

pub fn metres(from: Position, to: Position) -> F64 { course(from, to).0 }

// The distance and the bearing, by the surveyor's mid-latitude formula on the WGS 84 ellipsoid.
fn course(from: Position, to: Position) -> (F64, F64) {
  eccentricity_squared = 0.00669438
  middle = ((from.latitude + to.latitude) / 2.0).to_radians()
  across = (to.longitude - from.longitude).to_radians()
  squash = 1.0 - eccentricity_squared * middle.sin().powi(2)
  radius = 6_378_137.0 / squash.sqrt()
  east = across * radius * middle.cos()
  north =
    (to.latitude - from.latitude).to_radians() * radius * (1.0 - eccentricity_squared) / squash
  bearing = east.atan2(north) - across * middle.sin() / 2.0
  ((east * east + north * north).sqrt(), bearing.to_degrees())
}
