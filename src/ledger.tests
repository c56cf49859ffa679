// A plain model of the server's lists and who may change them, written from README.md and NOTES.md.
import ./burns { Burn }
import ./district { km, noon }
import ./earth { Position }
import ./lists { Lists }
import ./lookouts { Lookout }
import ./muddle { Look, OfFour, OfThree, Permit }
import ./printed { degrees, utc }
import ./retrace
import ./sighting { Accuracy, Entry, Name, SightingId }

pub type User = nobody | tower_0 | tower_1 | officer
pub type Listing = sightings | lookouts | burns | report | trails

pub type Order =
  | sight(Look)
  | on(tower: OfFour)
  | off(tower: OfFour)
  | clear(id: OfFour)
  | clear_before(quarter_hours: OfFour)
  | burn(Permit, block: OfThree)
  | cancel(block: OfThree)
  | pin(spot: OfThree, id: OfFour)
  | unpin(spot: OfThree)
  | list(Listing)

pub data Duty { position: Position, accuracy: Accuracy, as_of: Moment }

pub data Ledger {
  entries: List<Entry> = [],
  last_id: Int = 0,
  roster: Map<Name, Duty> = Map(),
  went_off: Map<Name, Moment> = Map(),
  register: Map<Name, Burn> = Map(),
  pins: Map<Name, Int> = Map(),
}

pub const denied = "ERR denied: log in as an officer, or as the lookout that this is about"

const depot = km(20.0, 30.0)

fn exact(position: Position) -> Text { "{position.latitude} {position.longitude}" }

pub fn Order.line(self) -> Text {
  match self {
    :sight(look) => {
      it = look.sighting()
      "SIGHT {it.lookout} {exact(it.position)} {it.bearing} {it.accuracy} {it.seen}"
    }
    :on(tower) => "ON Tower-{tower} {exact(depot)} 2"
    :off(tower) => "OFF tower-{tower}"
    :clear(id) => "CLEAR {id}"
    :clear_before(quarters) => "CLEAR BEFORE {noon + 15m * quarters}"
    :burn(permit, block) => {
      it = permit.burn(block)
      "BURN {it.name} {exact(it.centre)} {it.radius} {it.starts} {it.ends}"
    }
    :cancel(block) => "CANCEL block-{block}"
    :pin(spot, id) => "NAME Spot-{spot} {id}"
    :unpin(spot) => "UNNAME SPOT-{spot}"
    :list(listing) => listing.name.upper_ascii()
  }
}

pub fn User.may_give(self, order: Order) -> Bool {
  tower = match order {
    :sight(look) => look.tower
    :on(tower) | :off(tower) => tower
    else => return self is :officer
  }

  (self, tower) is (:officer, _) | (:tower_0, 0) | (:tower_1, 1)
}

// Returns the reply, or none for a report, which the model can't work out.
pub fn Ledger.carry_out(edit self, order: Order, now: Moment) -> Text? {
  match order {
    :sight(look) => return "OK {@add(look)}"
    :on(tower) => {
      if not @has_room_for("tower-{tower}") { return "ERR full list of lookouts" }
      @roster["tower-{tower}"] = Duty { position: depot, accuracy: 2, as_of: now }
    }
    :off(tower) => {
      if @roster.swap_remove("tower-{tower}") is none { return "ERR missing lookout tower-{tower}" }
      @went_off["tower-{tower}"] = now
    }
    :clear(id) => {
      at = @entries.find_where(entry => Int(entry.id) == id) else return "ERR missing sighting {id}"
      @entries.remove(at)
      @drop_loose_pins()
    }
    :clear_before(quarters) => {
      if noon + 15m * quarters - now > 5m {
        return "ERR future time: check your clock and time zone"
      }

      count = @entries.size
      @entries.retain(entry => entry.sighting.seen >= noon + 15m * quarters)
      @drop_loose_pins()
      return "OK {count - @entries.size} cleared"
    }
    :burn(permit, block) => @register["block-{block}"] = permit.burn(block)
    :cancel(block) => if @register.swap_remove("block-{block}") is none {
      return "ERR missing burn block-{block}"
    }
    :pin(spot, id) => {
      if not @entries.any(entry => Int(entry.id) == id) { return "ERR missing sighting {id}" }
      @pins.retain((_, pinned) => pinned != id)
      @pins["spot-{spot}"] = id
    }
    :unpin(spot) => if @pins.swap_remove("spot-{spot}") is none {
      return "ERR missing name spot-{spot}"
    }
    :list(listing) => return @listed(listing)
  }

  "OK"
}

fn Ledger.drop_loose_pins(edit self) {
  ids = @entries.map(entry => Int(entry.id))
  @pins.retain((_, id) => ids.has(id))
}

pub fn Ledger.lookouts(self) -> List<Lookout> {
  @roster.map((name, it) => {
    Lookout { name, position: it.position, accuracy: it.accuracy, as_of: it.as_of }
  })
}

fn Ledger.trails(self) -> Text {
  lists = Lists {
    entries: @entries,
    roster: @lookouts().sorted_by(it => it.name[..]),
    register: @register.values().sorted_by(it => it.name[..]),
    names: Map.of_pairs(@pins.map((name, id) => (SightingId(id), name))),
  }

  retrace.trails(lists, 10)
}

fn Ledger.has_room_for(self, name: Name) -> Bool { @roster.size < 200 or @roster.has(name) }

fn Ledger.add(edit self, look: Look) -> SightingId {
  sighting = look.sighting()
  if @entries.first_where(entry => entry.sighting == sighting) is some(entry) { return entry.id }

  duty = Duty { position: sighting.position, accuracy: sighting.accuracy, as_of: sighting.seen }
  has_gone_since = not @roster.has(sighting.lookout)
    and @went_off.get(sighting.lookout) is some(off)
    and sighting.seen <= off
  if @has_room_for(sighting.lookout) and not has_gone_since {
    edit known = @roster.get_or_insert(sighting.lookout, duty)
    if known.as_of <= duty.as_of { known = duty }
  }

  @last_id += 1
  @entries.push(Entry { id: SightingId(@last_id), sighting })
  SightingId(@last_id)
}

pub fn Ledger.listed(self, listing: Listing) -> Text? {
  lines: List<Text> = match listing {
    :sightings => @entries.map(entry => {
      it = entry.sighting
      angles = "{degrees(it.bearing)} {degrees(it.accuracy)}"
      "SIGHTING {entry.id} {it.lookout} {it.position} {angles} {utc(it.seen)}"
    })
    :lookouts =>
      @roster.map((name, it) => "LOOKOUT {name} {it.position} {degrees(it.accuracy)}").sorted()
    :burns => @register
      .map((name, it) => {
        "BURN {name} {it.centre} {it.radius} {utc(it.starts)} {utc(it.ends)}"
      })
      .sorted()
    :report => return none
    :trails => return @trails()
  }

  "OK {lines.size}" + lines.map(line => "\n{line}").join("")
}
