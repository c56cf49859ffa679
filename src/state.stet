// The stored data, and the rules that every change to it has to follow.
import server/saved_state
import server/store
import ./burns { Burn }
import ./lists { Lists }
import ./lookouts { Lookout }
import ./rejection { Rejection }
import ./sighting { Entry, Name, Sighting, SightingId }

const max_sightings = 2_000
const max_sightings_per_lookout = 250  // So that one stuck sender can't shut out the rest.
const max_lookouts = 200
const max_departures = 200
const max_burns = 2_000
const max_clock_error = 5m

data SightingIndexes { lookout: store.Index<Name> }

SightingIndexes is store.Indexes<SightingId, Sighting> {
  fn add_keys(edit self, _id: SightingId, row: Sighting) { @lookout.add(row.lookout) }
}

// A lookout's latest OFF. `number` gives their order, since times can tie or be set back.
pub data Departure { at: Moment, number: Int }

pub type State {
  pub readonly sightings: store.Table<SightingId, Sighting, store.InMemory, SightingIndexes> =
    store.Table(max_rows: max_sightings),
  sightings_received: Int = 0,
  pub readonly on_duty: store.Table<Name, Lookout> = store.Table(max_rows: max_lookouts),
  pub readonly departures: store.Table<Name, Departure> = store.Table(max_rows: max_departures),
  departures_received: Int = 0,
  pub readonly burns: store.Table<Name, Burn> = store.Table(max_rows: max_burns),
  pub readonly names: store.Table<SightingId, Name> = store.Table(max_rows: max_sightings),
}

pub State is store.Tables

pub const database = saved_state.Database<State>.new()

pub State is saved_state.Stored {
  fn rules(before: State, after: State, edit tx: saved_state.Tx) {
    is_unaltered =
      after.sightings.all_changes(before.sightings, (_, was, now) => was is none or now is none)
    is_kept = tx.keeps_rule("a sighting is never altered", is_unaltered)
    proved require is_kept
  }
}

pub fn State.lists(self) -> Lists {
  Lists {
    entries: @entries(),
    roster: @roster(),
    register: @burn_register(),
    names: @names.all().to_map(),
  }
}

// ## Sightings

pub spec fn State.sightings_from(self, name: Name) -> Int {
  @sightings.rows_with(it => it.lookout, name).size()
}

// A sighting that's already listed keeps its id, so it's safe to send a line again.
pub fn State.add_sighting(edit self, sighting: Sighting, now: Moment) -> SightingId {
  if sighting.seen > now + max_clock_error { fail Rejection.future }

  own = @sightings.all_with_key(it => it.lookout, sighting.lookout).keys()
  if own.first_where(id => @sightings.get(id) == sighting) is some(id) { return id }
  if own.size >= max_sightings_per_lookout { fail Rejection.full("sightings from this lookout") }
  if @sightings.size() >= max_sightings { fail Rejection.full("sightings") }

  Sighting { lookout: name, position, accuracy, seen, .. } = sighting
  if @sighting_updates_roster(name, seen) {
    @put_on_duty(Lookout { name, position, accuracy, as_of: seen })
  }

  @sightings_received += 1
  id = SightingId(@sightings_received)
  @sightings.insert(id, sighting)
  id
}

// If one of the ids is wrong, the others may be too, so none is cleared.
pub fn State.clear(edit self, ids: [SightingId]) {
  for id in ids {
    if not @sightings.has(id) { fail Rejection.missing("sighting {id}") }
  }

  for id in ids {
    @sightings.remove(id)
    @names.remove(id)
  }
}

// Returns how many it cleared.
pub fn State.clear_before(edit self, cutoff: Moment, now: Moment) -> Size {
  if cutoff > now + max_clock_error { fail Rejection.future }

  ids = @sightings.all().keys().filter(id => @sightings.get(id) is some(row) and row.seen < cutoff)
  @clear(ids)
  ids.size
}

pub fn State.entries(self) -> List<Entry> {
  // A report is given every saved sighting, and nothing else.
  claim identical(result.map(entry => (entry.id, entry.sighting)), @sightings.entries())

  @sightings.all().to_list().map(((id, sighting)) => Entry { id, sighting })
}

// ## Names

// This replaces the sighting's name, and moves a name that's in use.
pub fn State.pin_name(edit self, name: Name, id: SightingId) {
  if not @sightings.has(id) { fail Rejection.missing("sighting {id}") }
  if @sighting_named(name) is some(other) { @names.remove(other) }
  @names.put(id, name)
}

pub fn State.unpin_name(edit self, name: Name) {
  id = @sighting_named(name) else fail Rejection.missing("name {name}")
  @names.remove(id)
}

fn State.sighting_named(self, name: Name) -> SightingId? {
  @names.all().keys().first_where(id => @names.get(id) == name)
}

// ## Lookouts

// A sighting that arrives late says nothing of where its lookout is now, or whether they're on
// duty.
fn State.sighting_updates_roster(self, name: Name, seen: Moment) -> Bool {
  if @on_duty.get(name) is some(known) { return known.as_of <= seen }
  if @departures.get(name) is some(departure) and seen <= departure.at { return false }
  @on_duty.size() < max_lookouts
}

pub fn State.put_on_duty(edit self, lookout: Lookout) {
  if @on_duty.size() >= max_lookouts and not @on_duty.has(lookout.name) {
    fail Rejection.full("lookouts")
  }

  @on_duty.put(lookout.name, lookout)
}

pub fn State.stand_down(edit self, name: Name, now: Moment) {
  if not @on_duty.has(name) { fail Rejection.missing("lookout {name}") }
  @on_duty.remove(name)

  @departures_received += 1
  if @departures.size() >= max_departures and not @departures.has(name) {
    @departures.remove(@first_to_depart())
  }

  @departures.put(name, Departure { at: now, number: @departures_received })
}

fn State.first_to_depart(self) -> Name {
  first = @departures.all().to_list().min_by(((_, departure)) => departure.number)
  (name, _) = first else panic("somebody has gone off")
  name
}

pub fn State.roster(self) -> List<Lookout> { @on_duty.all().values() }

// ## Burns

// This replaces any burn of the same name.
pub fn State.register_burn(edit self, burn: Burn) {
  if @burns.size() >= max_burns and not @burns.has(burn.name) { fail Rejection.full("burns") }
  @burns.put(burn.name, burn)
}

pub fn State.cancel_burn(edit self, name: Name) {
  if not @burns.has(name) { fail Rejection.missing("burn {name}") }
  @burns.remove(name)
}

pub fn State.burn_register(self) -> List<Burn> { @burns.all().values() }
