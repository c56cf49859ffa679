// A fire as it's reported. No other module can make one, so its claims hold whatever the search
// does.
import ./earth { Place }
import ./fixes { Fix }
import ./tracks { Track }

pub type Fire { pub readonly fix: Fix, pub readonly support: List<Track> }
  // No fire is placed behind a lookout who supports it.
  claim every track in @support { track.ray().distance_ahead(@fix.place) > 0.0 }

// Returns none if the bearings don't agree on a place near `start`.
pub fn locate(take support: List<Track>, start: Place) -> Fire? {
  claim if result is some(fire) { identical(fire.support, old support) }

  fix = try fixes.fit(support.map(track => track.ray()), start)
  Fire { fix, support }
}
