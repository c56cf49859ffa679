// The wording of what the duty officer reads.
import time
import ./burns { Burn, Note }
import ./earth { Bearing, Degrees }
import ./fires { Fire }
import ./lookouts { Advice, Lookout }
import ./picture { Picture }
import ./sighting { Entry }
import ./tracks { Track }

// A listing is "OK n", and then n lines.
pub fn listing(lines: [Text]) -> Text {
  var reply = "OK {lines.size}"
  for line in lines { reply.add("\n{line}") }

  reply
}

pub fn report(picture: Picture, roster: [Lookout], register: [Burn]) -> Text {
  var lines = List<Text>()
  for fire in picture.fires {
    lines.append(fire_lines(fire, register))
    if not fire.is_confident() {
      lines.push(advice_line(lookouts.advise(fire, picture.fires, roster)))
    }
  }

  for track in picture.unmatched {
    lines.push("UNMATCHED {describe_track(track)}")
    lines.append(burns.notes_on_bearing(register, track).map(note_line))
  }

  listing(lines)
}

fn fire_lines(fire: Fire, register: [Burn]) -> List<Text> {
  precision = fire.fix.precision
  error = "{precision.long_error().ceil()}x{precision.short_error().ceil()}m"
  axis = whole_degrees(precision.long_axis()) % 180
  verdict = if fire.is_confident() { "confident" } else { "doubtful" }
  var lines: List<Text> = ["FIRE {verdict} {fire.fix.place} error={error} axis={axis}"]
  for track in fire.support { lines.push("  FROM {describe_track(track)}") }
  for track in fire.also { lines.push("  ALSO {describe_track(track)}") }
  for doubt in fire.doubts { lines.push("  DOUBT {doubt.name}: {doubt.meaning}") }
  for rival in fire.rivals {
    burn = burns.burn_at_rival(register, fire, rival)
    lines.push(if burn is some(name) { "  OR {rival} burn={name}" } else { "  OR {rival}" })
  }

  lines.append(burns.notes_on_fire(register, fire).map(note_line))
  lines
}

fn advice_line(advice: Advice?) -> Text {
  best = advice else return "  UNSETTLED no other lookout on duty is within sight"
  distance = (best.distance / 1_000.0).to_fixed(1)
  "  ASK {best.lookout} bearing={whole_degrees(best.bearing)} distance={distance}km"
}

fn note_line(note: Note) -> Text { "  BURN {note.burn} {note.likeness.word}" }

pub fn burn_line(burn: Burn) -> Text {
  "BURN {burn.name} {burn.centre} {burn.radius} {utc(burn.starts)} {utc(burn.ends)}"
}

pub fn lookout_line(lookout: Lookout) -> Text {
  "LOOKOUT {lookout.name} {lookout.position} {degrees(lookout.accuracy)}"
}

fn describe_track(track: Track) -> Text {
  latest = describe_entry(track.latest)
  if track.earlier.is_empty() { return latest }
  earlier = track.earlier.map(entry => "{entry.id}").join(",")
  "{latest} repeats={earlier}"
}

pub fn sighting_line(entry: Entry) -> Text { "SIGHTING {describe_entry(entry)}" }

fn describe_entry(entry: Entry) -> Text {
  sighting = entry.sighting
  angles = "{degrees(sighting.bearing)} {degrees(sighting.accuracy)}"
  "{entry.id} {sighting.lookout} {sighting.position} {angles} {utc(sighting.seen)}"
}

fn utc(moment: Moment) -> Text { time.Timestamp.of(moment).format_fixed(0) }

fn degrees(angle: Degrees) -> Text { angle.text().without_trailing_zeros() }

fn whole_degrees(bearing: Bearing) -> Int { (bearing.units + 50) / 100 % 360 }
