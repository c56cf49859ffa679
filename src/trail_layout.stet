// What TRAILS says, line by line. replies.stet has the wording.
import ./burns { Burn }
import ./fires { times_under, Fire }
import ./layout { Line }
import ./lookouts { Lookout }
import ./motion { Motion }
import ./rounds { Minutes }
import ./sighting { Entry, Name, SightingId }
import ./trails { times_along, Trail }

pub type TrailLine =
  | trail(trail: Trail, age: Duration, motion: Motion)
  | report(Line)
  | escaped(Name)
  | was(Fire)

spec fn times_on(lines: [TrailLine], id: SightingId) -> Int {
  lines.sum(line => match line {
    :report(shown) => layout.times_on_line(shown, id)
    :was(fire) => times_under(fire, id)
    :trail(_, _, _) | :escaped(_) => 0
  })
}

pub fn lines(
  entries: [Entry],
  roster: [Lookout],
  register: [Burn],
  minutes: Minutes,
) -> List<TrailLine> {
  // Each sighting is on exactly one line.
  claim every id: SightingId {
    times_on(result, id) == entries.count(entry => entry.id == id)
  }

  history = trails.follow(entries, minutes)
  var shown = List<TrailLine>()
  for trail in history.trails {
    shown.append(trail_lines(trail, history.rounds[trail.round], entries, roster, register))
  }

  for track in history.unmatched {
    shown.append(as_in_report(layout.unmatched_lines(track, register)))
  }

  shown
}

// `round` has the fires that were located along with the trail's last one.
fn trail_lines(
  trail: Trail,
  round: [Fire],
  entries: [Entry],
  roster: [Lookout],
  register: [Burn],
) -> List<TrailLine> {
  claim every id: SightingId { times_on(result, id) == times_along(trail, id) }

  age = sighting.latest_time(entries) - trail.last().time()
  var shown: List<TrailLine> = [:trail(trail, age, motion.of_trail(trail))]
  last = layout.fire_lines(trail.last(), round, entries, roster, register, trail.earlier())
  shown.append(as_in_report(last))
  shown.append(burns.escaped(register, trail.fires).map(burn => TrailLine.escaped(burn)))
  shown.append(trail.earlier().reversed().map(fire => TrailLine.was(fire)))
  shown
}

fn as_in_report(section: [Line]) -> List<TrailLine> { section.map(line => TrailLine.report(line)) }
