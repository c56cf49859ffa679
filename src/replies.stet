// The wording of what the duty officer reads.
import time
import ./burns { Burn }
import ./earth { Bearing, Degrees }
import ./fires { Fire }
import ./lookouts { Advice, Lookout }
import ./layout { Line }
import ./lists { Lists }
import ./motion { Motion }
import ./rounds
import ./sighting { Entry, Name, SightingId }
import ./tracks { Track }
import ./trail_layout { TrailLine }

// A listing is "OK n", and then n lines.
pub fn listing(lines: [Text]) -> Text {
  claim result.bytes == "OK {lines.size}".bytes + lines.flat_map(line => "\n{line}".bytes)

  var reply = "OK {lines.size}"
  for line in lines { reply.add("\n{line}") }

  reply
}

pub fn report(lists: Lists) -> Text {
  // Every line is sent, once and in order.
  claim if layout.report_lines(lists) returns lines { result == listing(lines.map(report_line)) }

  listing(layout.report_lines(lists).map(report_line))
}

fn report_line(line: Line) -> Text {
  // The words that the duty officer acts on are on just the lines that mean them.
  claim result.starts_with("FIRE ") == (line is :fire(_))
  claim result.starts_with("FIRE confident") == (line is :fire(fire) and fire.doubts.is_empty())
  claim result.starts_with("  CONFIRMED ") == (line is :confirmed(_))
  claim (result.starts_with("  BURN ") and result.ends_with(" likely"))
    == (line is :burn(note) and note.likeness is :likely)
  claim if line is :burn(note) { result.starts_with("  BURN {note.burn} ") }

  // A sighting's line has its id and those of its repeats, and no other line looks like one.
  claim match line {
    :from(track) => shows(result, "  FROM ", track)
    :also(track) => shows(result, "  ALSO ", track)
    :unmatched(track) => shows(result, "UNMATCHED ", track)
    else => not (result.starts_with("  FROM ")
      or result.starts_with("  ALSO ")
      or result.starts_with("UNMATCHED "))
  }

  match line {
    :fire(fire) => fire_line(fire)
    :from(track) => "  FROM {describe_track(track)}"
    :also(track) => "  ALSO {describe_track(track)}"
    :doubt(doubt) => "  DOUBT {doubt.name}: {doubt.meaning}"
    :confirmed(moment) => "  CONFIRMED {utc(moment)}"
    :rival(place, some(burn)) => "  OR {place} burn={burn}"
    :rival(place, none) => "  OR {place}"
    :burn(note) => "  BURN {note.burn} {note.likeness.word}"
    :advice(advice) => advice_line(advice)
    :unmatched(track) => "UNMATCHED {describe_track(track)}"
  }
}

spec fn shows(text: [u8], label: [u8], track: Track) -> Bool {
  text.starts_with(label + "{track.latest.id} ".bytes)
    and (track.earlier.is_empty()
      or text.ends_with(
        " repeats=".bytes + track.earlier.map(entry => "{entry.id}").join(",").bytes
      ))
}

fn fire_line(fire: Fire) -> Text {
  precision = fire.fix.precision
  error = "{precision.long_error().ceil()}x{precision.short_error().ceil()}m"
  axis = whole_degrees(precision.long_axis()) % 180
  "FIRE {verdict(fire)} {fire.fix.place} error={error} axis={axis}"
}

fn verdict(fire: Fire) -> Str {
  if fire.is_confident() { "confident" } else { "doubtful" }
}

fn advice_line(advice: Advice?) -> Text {
  best = advice else return "  UNSETTLED no other lookout on duty is within sight"
  distance = (best.distance / 1_000.0).to_fixed(1)
  again = list_field("again", best.again)
  given = list_field("given", best.given)
  "  ASK {best.lookout} bearing={whole_degrees(best.bearing)} distance={distance}km{again}{given}"
}

pub fn trails(lists: Lists, minutes: rounds.Minutes) -> Text {
  // Every line is sent, once and in order.
  claim if trail_layout.lines(lists, minutes) returns lines {
    result == listing(lines.map(line => trail_line(line, lists.names)))
  }

  listing(trail_layout.lines(lists, minutes).map(line => trail_line(line, lists.names)))
}

fn trail_line(line: TrailLine, names: Map<SightingId, Name>) -> Text {
  // Each line has the words that the duty officer acts on.
  claim match line {
    :trail(_, _, _) => result.starts_with("TRAIL ")
    :report(shown) => result.starts_with(report_line(shown))
    :escaped(burn) => result == "  ESCAPED {burn}"
    :was(fire) => result.starts_with("  WAS ")
      and result.ends_with(" ids=".bytes + fire.ids().sorted().map(id => "{id}").join(",").bytes)
  }

  match line {
    :trail(trail, age, motion) =>
      "TRAIL {utc(trail.last().time())} age={age / 1m}min {describe_motion(motion)}"
        + names_field(trail.ids(), names)
    :report(:unmatched(track)) => report_line(:unmatched(track)) + names_field(track.ids(), names)
    :report(shown) => report_line(shown)
    :escaped(burn) => "  ESCAPED {burn}"
    :was(fire) => "  WAS {utc(fire.time())} {verdict(fire)} {fire.fix.place}"
      + list_field("ids", fire.ids().sorted())
  }
}

fn describe_motion(motion: Motion) -> Text {
  match motion {
    :unknown => "unknown"
    :still => "still"
    :moving(heading, speed) => "heading={whole_degrees(heading)} speed={speed.to_fixed(1)}km/h"
  }
}

fn names_field(ids: [SightingId], names: Map<SightingId, Name>) -> Text {
  list_field("names", ids.filter_map(id => names.get(id)).sorted())
}

// A field such as " given=6,9", which is left out if there are no items.
fn list_field<T: Shown>(label: Str, items: [T]) -> Text {
  if items.is_empty() { "" } else { " {label}={items.map(item => "{item}").join(",")}" }
}

pub fn burn_line(burn: Burn) -> Text {
  "BURN {burn.name} {burn.centre} {burn.radius} {utc(burn.starts)} {utc(burn.ends)}"
}

pub fn lookout_line(lookout: Lookout) -> Text {
  "LOOKOUT {lookout.name} {lookout.position} {degrees(lookout.accuracy)}"
}

fn describe_track(track: Track) -> Text {
  describe_entry(track.latest) + list_field("repeats", track.earlier.map(entry => entry.id))
}

pub fn sighting_line(entry: Entry) -> Text { "SIGHTING {describe_entry(entry)}" }

fn describe_entry(entry: Entry) -> Text {
  sighting = entry.sighting
  angles = "{degrees(sighting.bearing)} {degrees(sighting.accuracy)}"
  "{entry.id} {sighting.lookout} {sighting.position} {angles} {utc(sighting.seen)}"
}

fn utc(moment: Moment) -> Text { time.Timestamp.of(moment).format_fixed(0) }

fn degrees(angle: Degrees) -> Text { angle.text().without_trailing_zeros() }

fn whole_degrees(bearing: Bearing) -> Int { (bearing.units + 50) / 100 % 360 }
