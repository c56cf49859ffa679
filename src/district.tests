// Helpers for tests, which lay out a made-up district in kilometres east and north of its middle.
import ./earth { Bearing, Position }
import ./sighting { Accuracy, Entry, Name, Sighting, SightingId }

pub const noon = Moment.from_seconds(1_578_358_800)

pub fn km(east: F64, north: F64) -> Position {
  Position { latitude: -37.0 + north / 110.98, longitude: 145.0 + east / 89.01 }
}

pub fn looks(
  lookout: Name,
  position: Position,
  bearing: Bearing,
  accuracy: Accuracy = 1,
  seen: Moment = noon,
) -> Sighting {
  Sighting { lookout, position, bearing, accuracy, seen }
}

pub fn sees(
  lookout: Name,
  position: Position,
  smoke: Position,
  accuracy: Accuracy = 1,
  seen: Moment = noon,
) -> Sighting {
  looks(lookout, position, position.place().bearing_to(smoke.place()), accuracy, seen)
}

// Numbers the sightings from 1.
pub fn listed(sightings: [Sighting]) -> List<Entry> {
  List.filled_by(sightings.size, at => Entry { id: SightingId(at + 1), sighting: sightings[at] })
}
