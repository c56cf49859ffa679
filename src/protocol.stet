// Parses a line into a request. README.md lists the commands.
import time
import ./burns { Burn, Radius }
import ./earth { Bearing, Declination, Degrees, Latitude, Longitude, Position }
import ./rejection { Field, Rejection }
import ./rounds { Minutes }
import ./sighting { Accuracy, Name, Sighting, SightingId }

pub type Role = officer | lookout
pub type Request = login(role: Role, token: Text) | query(Query) | command(Command)
pub type Query = sightings | lookouts | burns | report | trails(Minutes)

pub type Command =
  | sight(Sighting)
  | clear(ids: List<SightingId>)
  | clear_before(cutoff: Moment)
  | on_duty(name: Name, position: Position, accuracy: Accuracy)
  | off_duty(name: Name)
  | burn(Burn)
  | cancel(name: Name)
  | pin_name(name: Name, id: SightingId)
  | unpin_name(name: Name)

table Verb  | form: Str {
  login     | "LOGIN OFFICER token, or LOGIN LOOKOUT token"
  sight     | "SIGHT lookout latitude longitude bearing accuracy time"
  clear     | "CLEAR id ..., or CLEAR BEFORE time"
  sightings | "SIGHTINGS"
  on        | "ON lookout latitude longitude accuracy"
  off       | "OFF lookout"
  lookouts  | "LOOKOUTS"
  burn      | "BURN name latitude longitude radius starts ends"
  cancel    | "CANCEL burn"
  burns     | "BURNS"
  report    | "REPORT"
  trails    | "TRAILS [minutes]"
  name      | "NAME name id"
  unname    | "UNNAME name"
}

pub fn parse(line: [u8], declination: Declination? = none) -> Request {
  text = line.utf8() else fail Rejection.unknown
  words = text.words().list()
  first = words.first() else fail Rejection.unknown
  verb = Verb.from_name(first.lower_ascii()) else fail Rejection.unknown
  match (verb, words[1..]) {
    (:login, [role, token]) =>
      :login(Role.from_name(role.lower_ascii()) else fail Rejection.usage(verb.form), token)
    (:sight, [lookout, latitude, longitude, bearing, accuracy, seen]) => :command(:sight(Sighting {
      lookout: parse_name(lookout),
      position: parse_position(latitude, longitude),
      bearing: parse_bearing(bearing, declination),
      accuracy: parse_accuracy(accuracy),
      seen: parse_time(seen),
    }))
    (:clear, [word, cutoff]) if word.equals_no_case_ascii("before") =>
      :command(:clear_before(parse_time(cutoff)))
    (:clear, ids) if not ids.is_empty() => :command(:clear(ids.map(id => parse_id(id))))
    (:sightings, []) => :query(:sightings)
    (:on, [name, latitude, longitude, accuracy]) => :command(
      :on_duty(parse_name(name), parse_position(latitude, longitude), parse_accuracy(accuracy))
    )
    (:off, [name]) => :command(:off_duty(parse_name(name)))
    (:lookouts, []) => :query(:lookouts)
    (:burn, [name, latitude, longitude, metres, from, until]) => {
      radius =
        Radius.of(metres.to_int() else fail Rejection.bad(:radius)) else fail Rejection.bad(:radius)
      (starts, ends) = (parse_time(from), parse_time(until))
      if ends <= starts { fail Rejection.bad(:hours) }
      centre = parse_position(latitude, longitude)
      :command(:burn(Burn { name: parse_name(name), centre, radius, starts, ends }))
    }
    (:cancel, [name]) => :command(:cancel(parse_name(name)))
    (:burns, []) => :query(:burns)
    (:report, []) => :query(:report)
    (:trails, []) => :query(:trails(rounds.default_minutes))
    (:trails, [minutes]) => :query(:trails(parse_minutes(minutes)))
    (:name, [name, id]) => :command(:pin_name(parse_name(name), parse_id(id)))
    (:unname, [name]) => :command(:unpin_name(parse_name(name)))
    else => fail Rejection.usage(verb.form)
  }
}

pub fn parse_name(word: Str) -> Name { Name.of(word.lower_ascii()) else fail Rejection.bad(:label) }

fn parse_id(word: Str) -> SightingId {
  SightingId(word.parse_digits(10) else fail Rejection.bad(:id))
}

fn parse_minutes(word: Str) -> Minutes {
  number = word.to_int() else fail Rejection.bad(:minutes)
  Minutes.of(number) else fail Rejection.bad(:minutes)
}

fn parse_number(word: Str, field: Field) -> F64 { word.to_float() else fail Rejection.bad(field) }

fn parse_position(north: Str, east: Str) -> Position {
  latitude = Latitude.of(parse_number(north, :latitude)) else fail Rejection.bad(:latitude)
  longitude = Longitude.of(parse_number(east, :longitude)) else fail Rejection.bad(:longitude)
  Position { latitude, longitude }
}

// Reads an angle of up to one turn, to the nearest hundredth of a degree.
fn parse_degrees(word: Str, field: Field) -> Degrees {
  hundredths = (parse_number(word, field) * 100.0).round()
  Degrees.units(hundredths.to_int(0, 36_000) else fail Rejection.bad(field))
}

// A bearing is true unless it ends in M, for magnetic.
fn parse_bearing(word: Str, declination: Declination?) -> Bearing {
  magnetic = word.strip_suffix("M") else word.strip_suffix("m")
  reading = parse_degrees(magnetic else word, :bearing)
  if magnetic is none { return earth.bearing_of(reading) }
  earth.bearing_of(reading + (declination else fail Rejection.magnetic))
}

fn parse_accuracy(word: Str) -> Accuracy {
  Accuracy.of(parse_degrees(word, :accuracy)) else fail Rejection.bad(:accuracy)
}

fn parse_time(word: Str) -> Moment { time.parse(word) else fail Rejection.bad(:time) }
