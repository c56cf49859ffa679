// What a report says, line by line. replies.stet has the wording.
import ./burns { Burn, Note }
import ./doubts { Doubt }
import ./earth { Place }
import ./fires { times_under, Fire }
import ./lists { Lists }
import ./lookouts { Advice }
import ./picture
import ./sighting { Name, SightingId }
import ./tracks { times_in, times_in_track, Track }

pub type Line =
  | fire(Fire)
  | from(Track)
  | also(Track)
  | doubt(Doubt)
  | confirmed(Moment)
  | rival(place: Place, burn: Name?)
  | burn(Note)
  | advice(Advice?)
  | unmatched(Track)

pub spec fn times_on_line(line: Line, id: SightingId) -> Int {
  match line {
    :from(track) | :also(track) | :unmatched(track) => times_in_track(track, id)
    :fire(_) | :doubt(_) | :confirmed(_) | :rival(_, _) | :burn(_) | :advice(_) => 0
  }
}

spec fn times_on(lines: [Line], id: SightingId) -> Int {
  lines.sum(line => times_on_line(line, id))
}

// The lines that say what was seen and how sure that is.
spec fn findings(lines: [Line]) -> [Line] { lines.filter(line => is_finding(line)) }

spec fn is_finding(line: Line) -> Bool {
  line is :fire(_) | :from(_) | :also(_) | :doubt(_) | :confirmed(_) | :unmatched(_)
}

spec fn outline(fire: Fire) -> [Line] {
  [Line.fire(fire)]
    + fire.support.map(track => Line.from(track))
    + fire.also.map(track => Line.also(track))
    + fire.doubts.map(doubt => Line.doubt(doubt))
    + if fire.confirmed is some(time) { [Line.confirmed(time)] } else { [] }
}

spec fn is_unconfirmed(line: Line) -> Bool {
  if line is :fire(fire) { fire.confirmed is none } else { line is not :confirmed(_) }
}

// The fire that the last of these lines is under, if any.
spec fn open_fire(lines: [Line]) -> Fire? {
  match try lines.last() {
    :fire(fire) => fire
    :unmatched(_) => none
    else => open_fire(lines[..lines.size - 1])
  }
}

// Each `likely` is true of the fire that it's under.
spec fn is_fair(lines: [Line], register: [Burn]) -> Bool {
  last = lines.last() else return true
  above = lines[..lines.size - 1]
  is_fair(above, register) and may_stand_under(last, open_fire(above), register, [])
}

pub spec fn may_stand_under(line: Line, heading: Fire?, register: [Burn], earlier: [Fire]) -> Bool {
  if line is :burn(note) and note.likeness is :likely {
    heading is some(fire) and burns.is_likely(register, note.burn, fire, earlier)
  } else {
    true
  }
}

// The first line is the heading, and the rest may stand under it.
spec fn is_section(lines: [Line], heading: Fire?, register: [Burn]) -> Bool {
  lines.size > 0
    and lines[0] is :fire(_) | :unmatched(_)
    and identical(open_fire(lines[..1]), heading)
    and every at in 1..lines.size {
      lines[at] is not :fire(_) | :unmatched(_)
        and may_stand_under(lines[at], heading, register, [])
    }
}

proof fn section_is_fair(above: [Line], section: [Line], heading: Fire?, register: [Burn]) {
  require is_fair(above, register), is_section(section, heading, register)
  claim is_fair(above + section, register) and identical(open_fire(above + section), heading)

  if section.size > 1 {
    section_is_fair(above, section[..section.size - 1], heading, register)
  }
}

pub fn report_lines(lists: Lists) -> List<Line> {
  // Each sighting is on exactly one line.
  claim every id: SightingId {
    times_on(result, id) == lists.entries.count(entry => entry.id == id)
  }

  // A burn never hides a fire. These lines come from the sightings alone, whatever is registered.
  claim if picture.build(lists.entries) returns seen {
    identical(
      findings(result),
      seen.fires.flat_map(fire => outline(fire))
        + seen.unmatched.map(track => Line.unmatched(track)),
    )
  }

  // No fire is passed off as a burn, and nor is a lone bearing.
  claim is_fair(result, lists.register)

  // A report trusts a fire only on its own bearings.
  claim every line in result { is_unconfirmed(line) }

  found = picture.build(lists.entries)
  var lines = List<Line>()
  for done, fire in found.fires {
    invariant every id: SightingId {
      times_on(lines, id) == found.fires[..done].sum(it => times_under(it, id))
    }

    invariant identical(findings(lines), found.fires[..done].flat_map(it => outline(it)))

    section = fire_lines(fire, found.fires, lists)
    proof section_is_fair(lines, section, fire, lists.register)
    lines.append(section)
  }

  for done, track in found.unmatched {
    invariant every id: SightingId {
      times_on(lines, id)
        == found.fires.sum(it => times_under(it, id)) + times_in(found.unmatched[..done], id)
    }

    lines.append(unmatched_lines(track, lists.register))
  }

  lines
}

pub fn fire_lines(
  fire: Fire,
  all_fires: [Fire],
  lists: Lists,
  earlier: [Fire] = [],  // The fires before it, if it's on a trail.
) -> List<Line> {
  claim every id: SightingId { times_on(result, id) == times_under(fire, id) }
  claim identical(findings(result), outline(fire))
  claim is_section(result, fire, lists.register)
  claim every line in result { may_stand_under(line, fire, lists.register, earlier) }

  var lines = evidence_lines(fire) + burn_lines(fire, lists.register, earlier)
  if not fire.is_confident() {
    lines.push(:advice(lookouts.advise(fire, all_fires, lists.roster, lists.entries)))
  }

  lines
}

fn evidence_lines(fire: Fire) -> List<Line> {
  claim every id: SightingId { times_on(result, id) == times_under(fire, id) }
  claim identical(result, outline(fire)) and result.all(line => is_finding(line))

  var lines: List<Line> = [:fire(fire)]
  lines.append(fire.support.map(track => Line.from(track)))
  lines.append(fire.also.map(track => Line.also(track)))
  lines.append(fire.doubts.map(doubt => Line.doubt(doubt)))
  if fire.confirmed is some(time) { lines.push(:confirmed(time)) }
  lines
}

fn burn_lines(fire: Fire, register: [Burn], earlier: [Fire]) -> List<Line> {
  claim every line in result {
    line is :rival(_, _) | :burn(_) and may_stand_under(line, fire, register, earlier)
  }

  fire.rivals.map(rival => Line.rival(rival, burns.burn_at_rival(register, fire, rival)))
    + burns.notes_on_fire(register, fire, earlier).map(note => Line.burn(note))
}

pub fn unmatched_lines(track: Track, register: [Burn]) -> List<Line> {
  claim every id: SightingId { times_on(result, id) == times_in_track(track, id) }
  claim identical(findings(result), [Line.unmatched(track)])
  claim is_section(result, none, register)

  var lines: List<Line> = [:unmatched(track)]
  for note in burns.notes_on_bearing(register, track) { lines.push(:burn(note)) }

  lines
}
