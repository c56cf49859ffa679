// The list of sightings: what goes on it, what comes off, and what survives a failure.
import tasks
import server/scenarios { day, move_clock, power_loss, start }
import ../main { with_server }
import ./desk { east, north, say, send, west }

with scenarios

test "a sighting is listed once, however often it's sent, and survives a power failure" {
  with_server(() => {
    for _ in 0..2 { expect send("desk", "SIGHT {west}") == "OK 1" }
    power_loss()
    start([])
    expect send("later", "SIGHTINGS") == "OK 1\nSIGHTING 1 {west}"
  })
}

test "a sighting stays until it's cleared, and its id isn't used again" {
  with_server(() => {
    for line in [west, east, north] { _ = send("desk", "SIGHT {line}") }
    move_clock(day * 400)
    expect send("desk", "CLEAR 3 4") == "ERR missing sighting 4"
    expect send("desk", "CLEAR 3 3") == "OK"
    expect send("desk", "CLEAR BEFORE 2020-01-07T03:01:00Z") == "OK 1 cleared"
    expect send("desk", "REPORT") == "OK 1\nUNMATCHED 2 {east}"
    expect send("desk", "SIGHT {north}") == "OK 4"
  })
}

test "a CLEAR BEFORE that's over 5 minutes ahead is refused, and clears nothing" {
  with_server(() => {
    for line in [west, east, north] { _ = send("desk", "SIGHT {line}") }
    for ahead in [6m, day * 365] {
      expect say("desk", "CLEAR BEFORE {Clock.now() + ahead}")
        == "ERR future time: check your clock and time zone"
      expect say("desk", "SIGHTINGS").starts_with("OK 3\n")
    }

    expect say("desk", "CLEAR BEFORE {Clock.now() + 4m}") == "OK 3 cleared"
  })
}

test "lookouts who report at once are all heard" {
  with_server(() => {
    replies = simulate(only: [], () => {
      tasks.map([west, east, north], line => send(line, "SIGHT {line}"))
    })

    expect replies.sorted() == ["OK 1", "OK 2", "OK 3"]
  })
}

test "whatever fails, an acknowledged sighting is kept, and sending it again is safe" {
  with_server(() => {
    reply = simulate(() => send("desk", "SIGHT {west}"))
    listing = send("later", "SIGHTINGS")
    expect listing == "OK 1\nSIGHTING 1 {west}" or (listing == "OK 0" and reply != "OK 1")
    expect send("later", "SIGHT {west}") == "OK 1"
  })
}

test "whatever fails while several lookouts report, each acknowledged sighting keeps its id" {
  with_server(() => {
    expect send("desk", "SIGHT {west}") == "OK 1"
    lines = [east, north]
    replies = simulate(() => tasks.map(lines, line => send(line, "SIGHT {line}")))
    power_loss()
    start([])

    listing = send("later", "SIGHTINGS")
    expect listing.contains("SIGHTING 1 {west}")
    for at, line in lines {
      expect listing.count(line) <= 1
      if replies[at].strip_prefix("OK ") is some(id) {
        expect listing.contains("SIGHTING {id} {line}")
      }
    }
  })
}
