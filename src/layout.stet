// What a report says, line by line. replies.stet has the wording.
import ./burns { Burn, Note }
import ./doubts { Doubt }
import ./earth { Place }
import ./fires { times_under, Fire }
import ./lookouts { Advice, Lookout }
import ./picture
import ./sighting { Entry, Name, SightingId }
import ./tracks { times_in, times_in_track, Track }

pub type Line =
  | fire(Fire)
  | from(Track)
  | also(Track)
  | doubt(Doubt)
  | rival(place: Place, burn: Name?)
  | burn(Note)
  | advice(Advice?)
  | unmatched(Track)

spec fn times_on_line(line: Line, id: SightingId) -> Int {
  match line {
    :from(track) | :also(track) | :unmatched(track) => times_in_track(track, id)
    :fire(_) | :doubt(_) | :rival(_, _) | :burn(_) | :advice(_) => 0
  }
}

spec fn times_on(lines: [Line], id: SightingId) -> Int {
  lines.sum(line => times_on_line(line, id))
}

pub fn report_lines(entries: [Entry], roster: [Lookout], register: [Burn]) -> List<Line> {
  // Each sighting is on exactly one line.
  claim every id: SightingId {
    times_on(result, id) == entries.count(entry => entry.id == id)
  }

  found = picture.build(entries)
  var lines = List<Line>()
  for done, fire in found.fires {
    invariant every id: SightingId {
      times_on(lines, id) == found.fires[..done].sum(it => times_under(it, id))
    }

    lines.append(fire_lines(fire, register))
    if not fire.is_confident() {
      lines.push(:advice(lookouts.advise(fire, found.fires, roster)))
    }
  }

  for done, track in found.unmatched {
    invariant every id: SightingId {
      times_on(lines, id)
        == found.fires.sum(it => times_under(it, id)) + times_in(found.unmatched[..done], id)
    }

    lines.append(unmatched_lines(track, register))
  }

  lines
}

fn fire_lines(fire: Fire, register: [Burn]) -> List<Line> {
  claim every id: SightingId { times_on(result, id) == times_under(fire, id) }

  var lines: List<Line> = [:fire(fire)]
  for track in fire.support { lines.push(:from(track)) }
  for track in fire.also { lines.push(:also(track)) }
  for doubt in fire.doubts { lines.push(:doubt(doubt)) }
  for rival in fire.rivals {
    lines.push(:rival(rival, burns.burn_at_rival(register, fire, rival)))
  }

  for note in burns.notes_on_fire(register, fire) { lines.push(:burn(note)) }

  lines
}

fn unmatched_lines(track: Track, register: [Burn]) -> List<Line> {
  claim every id: SightingId { times_on(result, id) == times_in_track(track, id) }

  var lines: List<Line> = [:unmatched(track)]
  for note in burns.notes_on_bearing(register, track) { lines.push(:burn(note)) }

  lines
}
