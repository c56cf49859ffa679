// The names that an officer pins to sightings.
import tasks
import server/scenarios { power_loss, start }
import ../main { with_server }
import ./desk { send, set_a, sight, west }

with scenarios

// What the first TRAIL line has after its age.
fn trail_ending(connection: Str) -> Text {
  send(connection, "TRAILS").lines()[1].words().list()[3..].join(" ")
}

test "a name survives a power failure, and stays until it's replaced, moved, cleared or removed" {
  with_server(() => {
    for clock in ["14:00", "14:15"] { sight(set_a, clock) }
    expect send("desk", "NAME ridge 1\nNAME gully 5") == "OK\nOK"
    power_loss()
    start([])
    expect trail_ending("later") == "still names=gully,ridge"

    for (request, reply, ending) in [
      ("NAME creek 5", "OK", "still names=creek,ridge"),
      ("NAME ridge 4", "OK", "still names=creek,ridge"),
      ("CLEAR 1 2 3", "OK", "unknown names=creek,ridge"),
      ("CLEAR 5", "OK", "unknown names=ridge"),
      ("UNNAME creek", "ERR missing name creek", "unknown names=ridge"),
      ("NAME ridge 5", "ERR missing sighting 5", "unknown names=ridge"),
      ("NAME ridge 4", "OK", "unknown names=ridge"),
      ("UNNAME ridge", "OK", "unknown"),
    ] {
      expect send("later", request) == reply and trail_ending("later") == ending
    }
  })
}

test "a name needs the usual form, and a listed sighting" {
  with_server(() => {
    expect send("desk", "NAME ridge 9") == "ERR missing sighting 9"
    sight(set_a, "14:00", from: [:ida])
    expect send("desk", "NAME mt_ida 1") == "ERR bad name: use 1 to 32 letters, digits and hyphens"
  })
}

test "a repeat's name ends its UNMATCHED line in TRAILS, and no other listing has names" {
  with_server(() => {
    for clock in ["14:00", "14:05"] { sight(set_a, clock, from: [:ida]) }
    before = ["REPORT", "SIGHTINGS"].map(request => send("desk", request))
    expect send("desk", "NAME gully 1\nNAME spot 2") == "OK\nOK"
    expect send("desk", "TRAILS").ends_with("03:05:00Z repeats=1 names=gully,spot")
    expect ["REPORT", "SIGHTINGS"].map(request => send("desk", request)) == before
  })
}

test "whatever fails while a name is moved, it's on one sighting, and the new one if acknowledged" {
  with_server(() => {
    for clock in ["14:00", "15:00"] { sight(set_a, clock, from: [:ida]) }
    expect send("desk", "NAME ridge 1") == "OK"
    reply = simulate(() => send("desk", "NAME ridge 2"))
    power_loss()
    start([])

    is_named = send("later", "TRAILS").lines()[1..].map(line => line.ends_with(" names=ridge"))
    expect is_named == [true, false] or (is_named == [false, true] and reply != "OK")
  })
}

test "a sighting that's named and cleared at once leaves no name, and TRAILS shows one moment" {
  with_server(() => {
    expect send("desk", "SIGHT {west}") == "OK 1"
    requests: List<Text> = ["NAME ridge 1", "CLEAR 1", "TRAILS"]
    replies = simulate(only: [], () => tasks.map(requests, request => send(request, request)))
    expect replies[0] is "OK" | "ERR missing sighting 1" and replies[1] == "OK"
    expect replies[2] == "OK 0"
      or replies[2] == "OK 1\nUNMATCHED 1 {west}"
      or (replies[2] == "OK 1\nUNMATCHED 1 {west} names=ridge" and replies[0] == "OK")
    expect send("desk", "UNNAME ridge") == "ERR missing name ridge"
  })
}
