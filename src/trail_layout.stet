// What TRAILS says, line by line. replies.stet has the wording.
import ./burns { Burn }
import ./fires { times_under, Fire }
import ./layout { Line }
import ./lists { Lists }
import ./motion { Motion }
import ./rounds { Minutes }
import ./sighting { Name, SightingId }
import ./tracks { times_in, times_in_track, Track }
import ./trails { times_along, Trail }

pub type TrailLine =
  | trail(trail: Trail, age: Duration, motion: Motion)
  | report(Line)
  | escaped(Name)
  | was(Fire)

spec fn times_on(lines: [TrailLine], id: SightingId) -> Int {
  lines.sum(line => match line {
    :report(shown) => layout.times_on_line(shown, id)
    :was(fire) => times_under(fire, id)
    :trail(_, _, _) | :escaped(_) => 0
  })
}

// The trail that the last of these lines is under, if any.
spec fn open_trail(shown: [TrailLine]) -> Trail? {
  match try shown.last() {
    :trail(trail, _, _) => trail
    :report(:unmatched(_)) => none
    else => open_trail(shown[..shown.size - 1])
  }
}

// Each motion, `likely` and ESCAPED is true of the trail that it's under.
spec fn is_fair(shown: [TrailLine], register: [Burn]) -> Bool {
  last = shown.last() else return true
  is_fair(shown[..shown.size - 1], register) and is_true_of(last, open_trail(shown), register)
}

spec fn is_true_of(line: TrailLine, open: Trail?, register: [Burn]) -> Bool {
  trail = open else return line is :report(it) and layout.may_stand_under(it, none, register, [])
  match line {
    :trail(_, _, moving) => motion.is_founded(moving, trail)
    :report(it) => layout.may_stand_under(it, trail.last(), register, trail.earlier())
    :escaped(burn) => burns.has_escaped(register, burn, trail.fires)
    :was(_) => true
  }
}

// The first line is the heading, and they're all true of it.
spec fn is_section(shown: [TrailLine], open: Trail?, register: [Burn]) -> Bool {
  shown.size > 0 and identical(open_trail(shown[..1]), open) and every at, line in shown {
    (line is :trail(_, _, _) | :report(:unmatched(_))) == (at == 0)
      and is_true_of(line, open, register)
  }
}

proof fn section_is_fair(above: [TrailLine], section: [TrailLine], open: Trail?, register: [Burn]) {
  require is_fair(above, register), is_section(section, open, register)
  claim is_fair(above + section, register) and identical(open_trail(above + section), open)

  if section.size > 1 {
    section_is_fair(above, section[..section.size - 1], open, register)
  }
}

pub fn lines(lists: Lists, minutes: Minutes) -> List<TrailLine> {
  // Each sighting is on exactly one line.
  claim every id: SightingId {
    times_on(result, id) == lists.entries.count(entry => entry.id == id)
  }

  claim is_fair(result, lists.register)

  history = trails.follow(lists.entries, minutes)
  var shown = List<TrailLine>()
  for done, trail in history.trails {
    invariant every id: SightingId {
      times_on(shown, id) == trails.times_on(history.trails[..done], id)
    }

    section = trail_lines(trail, history.rounds[trail.round], lists)
    proof section_is_fair(shown, section, trail, lists.register)
    shown.append(section)
  }

  for done, track in history.unmatched {
    invariant every id: SightingId {
      times_on(shown, id)
        == trails.times_on(history.trails, id) + times_in(history.unmatched[..done], id)
    }

    shown.append(unmatched_lines(track, lists.register))
  }

  shown
}

// `round` has the fires that were located along with the trail's last one.
fn trail_lines(trail: Trail, round: [Fire], lists: Lists) -> List<TrailLine> {
  claim every id: SightingId { times_on(result, id) == times_along(trail, id) }
  claim is_section(result, trail, lists.register)

  age = sighting.latest_time(lists.entries) - trail.last().time()
  var shown: List<TrailLine> = [:trail(trail, age, motion.of_trail(trail))]
  last = layout.fire_lines(trail.last(), round, lists, trail.earlier())
  shown.append(as_in_report(last))
  shown.append(burns.escaped(lists.register, trail.fires).map(burn => TrailLine.escaped(burn)))
  shown.append(trail.earlier().reversed().map(fire => TrailLine.was(fire)))
  shown
}

fn unmatched_lines(track: Track, register: [Burn]) -> List<TrailLine> {
  claim every id: SightingId { times_on(result, id) == times_in_track(track, id) }
  claim is_section(result, none, register)

  as_in_report(layout.unmatched_lines(track, register))
}

fn as_in_report(section: [Line]) -> List<TrailLine> { section.map(line => TrailLine.report(line)) }
