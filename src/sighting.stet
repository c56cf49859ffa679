// What a lookout reports.
import ./earth { Bearing, Degrees, Position }

pub type Name = Text where is_name(it)

fn is_name(text: Str) -> Bool {
  1 <= text.size <= 32 and text.bytes.all(c => c is 'a'..='z' | '0'..='9' | '-')
}

// The smoke is within this many degrees of the bearing, 19 times in 20.
pub type Accuracy = Degrees where 0.1 <= it <= 30

pub data Sighting {
  lookout: Name,
  position: Position,
  bearing: Bearing,
  accuracy: Accuracy,
  seen: Moment,
}

// A lookout who moves further than this many metres, as a crew in a truck can, has a new post.
const post_radius = 200.0

pub spec fn share_post(a: Sighting, b: Sighting) -> Bool {
  opaque
  a.lookout == b.lookout and a.position.place().distance_to(b.position.place()) <= 200.0
}

pub fn Sighting.is_from(self, lookout: Name, post: Position) -> Bool {
  @lookout == lookout and @position.place().distance_to(post.place()) <= post_radius
}

// These count from 1, so that they're easy to read out over a radio.
pub type SightingId = distinct Int

// A sighting that's on the list.
pub data Entry { id: SightingId, sighting: Sighting }

pub fn latest_time(entries: [Entry]) -> Moment {
  entries.map(entry => entry.sighting.seen).max() else panic("a list with a fire has sightings")
}
