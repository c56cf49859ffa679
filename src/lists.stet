// A copy of the saved lists at one moment, which a REPORT or a TRAILS is worked out from.
import ./burns { Burn }
import ./lookouts { Lookout }
import ./sighting { Entry, Name, SightingId }

pub data Lists {
  entries: List<Entry>,
  roster: List<Lookout> = [],
  register: List<Burn> = [],
  names: Map<SightingId, Name> = Map(),
}
