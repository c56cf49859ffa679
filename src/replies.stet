// The wording of what the duty officer reads.
import time
import ./earth { Degrees }
import ./sighting { Entry }

// A listing is "OK n", and then n lines.
pub fn listing(lines: [Text]) -> Text {
  var reply = "OK {lines.size}"
  for line in lines { reply.add("\n{line}") }

  reply
}

pub fn sighting_line(entry: Entry) -> Text { "SIGHTING {describe_entry(entry)}" }

fn describe_entry(entry: Entry) -> Text {
  sighting = entry.sighting
  angles = "{degrees(sighting.bearing)} {degrees(sighting.accuracy)}"
  seen = time.Timestamp.of(sighting.seen).format_fixed(0)
  "{entry.id} {sighting.lookout} {sighting.position} {angles} {seen}"
}

fn degrees(angle: Degrees) -> Text { angle.text().without_trailing_zeros() }
