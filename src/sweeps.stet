// A lookout who sees several plumes gives their bearings in one sweep. Those plumes were told
// apart, and must never be put together.
import ./earth { Bearing }
import ./sighting { share_post, Entry, Sighting, SightingId }

// Different bearings that a lookout takes within this time are of different plumes.
pub const sweep_time = 2m

// One post gave them different bearings less than 2 minutes apart.
pub spec fn told_apart(a: Sighting, b: Sighting) -> Bool {
  a.bearing != b.bearing and -2m < a.seen - b.seen < 2m and share_post(a, b) and share_post(b, a)
}

pub fn are_two_plumes(a: Sighting, b: Sighting) -> Bool {
  claim result or not told_apart(a, b)

  -sweep_time < a.seen - b.seen < sweep_time
    and a.bearing != b.bearing
    and a.is_from(b.lookout, b.position)
}

// For each sighting, the bearings of the other plumes that its lookout told it apart from.
pub type Sweeps { others: Map<SightingId, List<Bearing>> }

pub fn Sweeps.new(entries: [Entry]) -> Sweeps {
  others = Map.of(entries, entry => {
    sweep = entries.filter(other => are_two_plumes(entry.sighting, other.sighting))
    (entry.id, sweep.map(other => other.sighting.bearing))
  })

  Sweeps { others }
}

// Whether any of these sightings was told apart from another plume.
pub fn Sweeps.any_told_apart(self, ids: [SightingId]) -> Bool {
  ids.any(id => not @others[id].is_empty())
}

// Whether `newer` is closer to another plume of the older sweep, which the newer sweep has no
// closer bearing on. If it replaced `older` anyway, the plume that `older` was on would be lost.
pub fn Sweeps.is_of_another_plume(self, newer: Entry, older: Entry) -> Bool {
  @others[older.id].any(plume => {
    miss = earth.angle_between(newer.sighting.bearing, plume)
    miss < earth.angle_between(newer.sighting.bearing, older.sighting.bearing)
      and @others[newer.id].all(other => earth.angle_between(other, plume) >= miss)
  })
}
