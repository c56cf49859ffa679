// What the scenes share: talking to the server, the lookouts' bearings, and shortened replies.
import server/scenarios { write_bytes }
import ../ledger { User }

// ## Talking to the server

pub const officer_token = "officer-0123456789"
pub const west_token = "west-0123456789abc"

pub fn token_for(user: User) -> Text {
  if user is :officer { officer_token } else { "{user.name}-0123456789" }
}

// Sends a request on the named connection, which stays open. Returns the reply, which is empty if
// there wasn't one.
pub fn say(connection: Str, request: Str) -> Text {
  write_bytes(connection, "{request}\n", 10s).bytes().utf8_lossy().trim_end()
}

// The same, as the duty officer.
pub fn send(connection: Str, request: Str) -> Text {
  _ = say(connection, "LOGIN OFFICER {officer_token}")
  say(connection, request)
}

// ## What the lookouts see

// Three sightings of a fire at -36.9 145.1, written as the server lists them.
pub const west = "west -37.00000 145.00000 38.78 1 2020-01-07T03:00:00Z"
pub const east = "east -37.00000 145.20000 321.22 1 2020-01-07T03:01:00Z"
pub const north = "north -36.80000 145.10000 180 1 2020-01-07T03:02:00Z"

pub table Tower | post: Str {
  ida           | "-37.00 145.00"
  hope          | "-37.00 145.20"
  camel         | "-36.90 145.35"
}

// A set has a bearing from each tower in that order, or a dash for none.
pub const set_a = "38.8/321.2/270"    // -36.9 145.1
pub const set_b = "35.7/324.3/273.4"  // 1.3 km north of A
pub const set_c = "40.8/330.2/273.7"  // 1.8 km east of B
pub const set_d = "28.2/331.8/283.9"  // 5.5 km north of A
pub const set_e = "36.4/323.6/272.5"  // 1 km north of A

// What set A gives, with an accuracy of 1.
pub const fire_a = "FIRE confident -36.89996 145.10000 error=279x276m axis=179"

// A burn around A, from 11:00 to 19:00 local time.
pub const stubble = "BURN stubble -36.90 145.10 300 2027-01-07T00:00:00Z 2027-01-07T08:00:00Z"

// Sends a set, or just some towers' part of it. The clock is local, so replies show 14:00 as 03:00.
pub fn sight(set: Str, clock: Str, accuracy: Int = 1, from: [Tower] = Tower.all) {
  bearings = set.split('/').list()
  for tower in from {
    bearing = bearings[Int(tower)]
    if bearing == "-" { continue }
    line = "SIGHT {tower.name} {tower.post} {bearing} {accuracy} 2027-01-07T{clock}:00+11:00"
    expect send("desk", line).starts_with("OK")
  }
}

// ## Replies in short

// The report on one line, with each sighting cut down to its id and its repeats.
pub fn outline() -> Text {
  lines = send("desk", "REPORT").lines()[1..].map(line => {
    words = line.words().list()
    match words[0] {
      "FROM" | "ALSO" | "UNMATCHED" => (words[..2] + words[8..]).join(" ")
      "DOUBT" | "ASK" => "{words[0]} {words[1].trim_suffix(":")}"
      else => words.join(" ")
    }
  })

  lines.join(", ")
}

// The trails on one line, without their times, positions, doubts and FROM lines.
pub fn trail_outline(request: Str = "TRAILS") -> Text {
  lines = send("desk", request).lines()[1..].filter_map(line => {
    words = line.words().list()
    rest = match words[0] {
      "FROM" | "DOUBT" => return none
      "TRAIL" => words[2..]
      "FIRE" => words[1..2]
      "WAS" => words[5..]
      else => words[1..]
    }

    some("{words[0]} {rest.join(" ")}")
  })

  lines.join(", ")
}

// Each FIRE and WAS line's verdict and each doubt's name, in the order that TRAILS gives them.
pub fn verdicts() -> Text {
  lines = send("desk", "TRAILS").lines().filter_map(line => match line.words().list() {
    ["FIRE", verdict, ..] | ["WAS", _, verdict, ..] => some(verdict)
    ["DOUBT", name, ..] => some(name.trim_suffix(":"))
    else => none
  })

  lines.join(" ")
}
