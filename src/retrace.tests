// A slow, plain model of TRAILS, written from README.md and NOTES.md. It starts from each round's
// REPORT, and takes the exact places from the server, since the printed ones are rounded.
import ./audit
import ./burns { Burn }
import ./earth { Place }
import ./fires { Fire }
import ./lists { Lists }
import ./picture
import ./printed
import ./replies
import ./sighting { Entry }

// A FIRE or UNMATCHED line of one round's report, with the lines under it.
type Section { lines: List<Text>, time: Moment, entries: List<Entry> }

// `fire` and `section` are as the round's report has them, even if the trail confirms the fire.
type Stop { section: Section, fire: Fire, confirmed: Moment? = none }

// The latest stop comes first.
type Route { stops: List<Stop> }

fn Stop.place(self) -> Place { @fire.fix.place }
fn Stop.error(self) -> F64 { @fire.fix.precision.long_error() }
fn Stop.metres_from(self, place: Place) -> F64 { place.distance_to(@place()) }
fn Stop.outside(self, burn: Burn) -> F64 { @metres_from(burn.centre.place()) - F64(burn.radius) }
fn Stop.seconds_after(self, other: Stop) -> Int { (@section.time - other.section.time).seconds() }
fn Stop.is_confident(self) -> Bool { @fire.doubts.is_empty() or @confirmed is not none }

fn Stop.fire_line(self) -> Text {
  if @is_confident() {
    @section.lines[0].replace("doubtful", "confident")
  } else {
    @section.lines[0]
  }
}

fn Route.entries(self) -> List<Entry> { @stops.flat_map(stop => stop.section.entries) }
fn Route.confident(self) -> List<Stop> { @stops.filter(stop => stop.is_confident()) }

fn ids_of(entries: [Entry]) -> List<Int> { entries.map(entry => Int(entry.id)).sorted() }

pub fn trails(lists: Lists, minutes: Int) -> Text {
  var left = copy lists.entries, routes = List<Route>(), lone = List<Section>()
  while left.map(entry => entry.sighting.seen).min() is some(start) {
    round = left.filter(entry => entry.sighting.seen <= start + 1m * minutes)
    left.retain(entry => not round.has(entry))
    routes = joined(routes, lists.read_round(round, edit lone))
  }

  lone.sort_by(section => (-section.time.seconds(), Int(section.entries[0].id)))
  sections = routes.map(route => lists.section_of(route.with_confirmations())) + lone
  replies.listing(sections.flat_map(section => {
    names = section.entries.filter_map(entry => lists.names.get(entry.id)).sorted()
    ending = if names.is_empty() { "" } else { " names=" + names.join(",") }
    [section.lines[0] + ending] + section.lines[1..]
  }))
}

fn Lists.read_round(self, round: [Entry], edit lone: List<Section>) -> List<Stop> {
  reply = replies.report(Lists { ..self, entries: round })
  var blocks = List<List<Text>>()
  for line in reply.lines()[1..] {
    if not line.starts_with(" ") { blocks.push([]) }
    blocks[blocks.size - 1].push(line)
  }

  report = printed.read_report(reply, round)
  for at, row in report.unmatched {
    lines = blocks[report.fires.size + at]
    lone.push(Section { lines, time: row.latest.sighting.seen, entries: row.entries() })
  }

  exact = picture.build(round).fires
  List.filled_by(exact.size, at => {
    shown = report.fires[at]
    time = shown.from.map(row => row.latest.sighting.seen).max() else panic("it has FROM lines")
    Stop { section: Section { lines: blocks[at], time, entries: shown.entries() }, fire: exact[at] }
  })
}

// Returns the routes that end at this round's stops, in their order, and then the rest.
fn joined(take open: List<Route>, stops: [Stop]) -> List<Route> {
  var fresh = stops.map(stop => Route { stops: [stop] })
  loop {
    var choices = List<(F64, Int, Int, Int, Int)>()
    for from, route in open {
      for to, stop in stops {
        if fresh[to].stops.size > 1 or not may_continue(route, stop) { continue }
        distance = stop.metres_from(route.stops[0].place())
        choices.push(
          (distance, ids_of(route.entries())[0], ids_of(stop.section.entries)[0], from, to)
        )
      }
    }

    (_, _, _, from, to) = choices.min_by(choice => choice) else return fresh + open
    fresh[to].stops.append(open.remove(from).stops)
  }
}

fn may_continue(route: Route, stop: Stop) -> Bool {
  stop.metres_from(route.stops[0].place()) <= 5_000.0
    and stop.seconds_after(route.stops[0]) <= 5_400
    and not route.entries().any(a => {
      stop.section.entries.any(b => audit.told_apart(a.sighting, b.sighting))
    })
}

fn Route.with_confirmations(take self) -> Route {
  for at in 0..@stops.size {
    stop = @stops[at]
    is_barred = stop.fire.doubts.any(doubt => doubt is :contested | :crowded | :parallel)
    if stop.fire.doubts.is_empty() or stop.error() > 2_000.0 or is_barred { continue }
    witnesses = @stops[at + 1..].filter(past => {
      past.fire.doubts.is_empty()
        and stop.metres_from(past.place()) <= 2_000.0
        and stop.seconds_after(past) <= 5_400
    })

    @stops[at].confirmed = witnesses.map(past => past.section.time).max()
  }

  self
}

fn Lists.section_of(self, route: Route) -> Section {
  last = route.stops[0]
  time = last.section.time
  now = @entries.map(entry => entry.sighting.seen).max() else panic("a trail has sightings")
  var lines: List<Text> = [
    "TRAIL {printed.utc(time)} age={(now - time).seconds() / 60}min {route.motion()}",
    last.fire_line(),
  ]
  lines += last.section.lines[1..].filter(
    line => line.words().first() is not some("BURN" | "ASK" | "UNSETTLED")
  )
  if last.confirmed is some(witnessed) {
    lines.retain(line => not line.starts_with("  DOUBT"))
    lines.push("  CONFIRMED {printed.utc(witnessed)}")
  }

  lines += route.burn_lines(@register)
  if not last.is_confident() { lines.push(last.advice(now)) }

  sure = route.confident()
  for burn in @register.sorted_by(it => it.name[..]) {
    was_inside =
      sure.any(stop => stop.outside(burn) <= 0.0 and burn.starts <= stop.section.time <= burn.ends)
    if was_inside and sure[0].outside(burn) > sure[0].error() {
      lines.push("  ESCAPED {burn.name}")
    }
  }

  for stop in route.stops[1..] {
    found = stop.fire_line().words().list()[1..4].join(" ")
    ids = ids_of(stop.section.entries).map(id => "{id}").join(",")
    lines.push("  WAS {printed.utc(stop.section.time)} {found} ids={ids}")
  }

  Section { lines, time, entries: route.entries() }
}

fn Stop.advice(self, now: Moment) -> Text {
  in_round = @section.lines[@section.lines.size - 1]
  (opening, given) = in_round.cut_text(" given=")
  stale = @fire.support.map(track => track.latest.sighting).filter(it => it.seen + 30m < now)
  if stale.is_empty() or not in_round.starts_with("  ASK") { return in_round }
  again = Set.of(stale.map(it => it.lookout)).keys().sorted().join(",")
  "{opening.cut_text(" again=").0} again={again}" + (given.map(ids => " given={ids}") else "")
}

fn Route.burn_lines(self, register: [Burn]) -> List<Text> {
  var notes = List<(Int, F64, Text)>()
  for burn in register {
    [note] = burns.notes_on_fire([burn], @stops[0].fire) else continue
    all_fit = @entries().all(entry => {
      burn.starts <= entry.sighting.seen <= burn.ends
        and audit.points_at_circle(entry.sighting, burn.centre, F64(burn.radius))
    })

    is_sure_inside = @stops[0].is_confident() and @stops[0].outside(burn) <= 0.0
    likeness: burns.Likeness = match note.likeness {
      :likely | :possible => if is_sure_inside and all_fit { :likely } else { :possible }
      :out_of_hours => :out_of_hours
    }

    distance = @stops[0].metres_from(burn.centre.place())
    notes.push((Int(likeness), distance, "  BURN {burn.name} {likeness.word}"))
  }

  notes.sorted_by(note => (note.0, note.1)).first_items(3).map(note => note.2)
}

fn Route.motion(self) -> Text {
  recent = @confident().filter(stop => @stops[0].seconds_after(stop) <= 5_400)
  var verdict = "unknown"
  for stop in recent {
    seconds = recent[0].seconds_after(stop)
    if seconds < 300 { continue }
    verdict = "still"
    metres = recent[0].metres_from(stop.place())
    if metres > stop.error() + recent[0].error() {
      heading = printed.degrees(stop.place().bearing_to(recent[0].place())).round().floor_mod(360.0)
      return "heading={heading} speed={(metres / F64(seconds) * 3.6).to_fixed(1)}km/h"
    }
  }

  if verdict == "still" and not @stops[0].is_confident() {
    gap = @stops[0].metres_from(recent[0].place())
    if gap > @stops[0].error() + recent[0].error() { return "unknown" }
  }

  verdict
}
