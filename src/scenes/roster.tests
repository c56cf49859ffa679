// Who is on duty.
import tasks
import server/scenarios { checkpoint, power_loss, start }
import ../main { with_server }
import ./desk { outline, send, set_a, sight, west }

with scenarios

test "a full roster still lists a new lookout's smoke, and doesn't put them on duty" {
  with_server(() => {
    for tower in 1..=200 { expect send("desk", "ON t{tower} -37 145 1") == "OK" }
    roster = send("desk", "LOOKOUTS")
    expect send("desk", "SIGHT ida -37 145 38.8 1 2027-01-07T03:00:00Z") == "OK 1"
    expect outline() == "UNMATCHED 1"
    expect send("desk", "LOOKOUTS") == roster and roster.starts_with("OK 200\n")
    expect send("desk", "ON ida -37 145 1") == "ERR full list of lookouts"
  })
}

test "a sighting from before an OFF leaves its lookout off duty, even after a restart" {
  with_server(() => {
    expect send("desk", "SIGHT ida -37 145 38.8 1 2027-01-07T03:00:00Z") == "OK 1"
    expect send("desk", "OFF ida") == "OK"
    power_loss()
    start([])
    expect send("later", "SIGHT ida -37 145 38.8 1 2027-01-07T03:05:00Z") == "OK 2"
    expect send("later", "LOOKOUTS") == "OK 0"

    expect send("later", "SIGHT ida -37 145 38.8 1 {Moment.from_ms(checkpoint().at) + 1m}")
      == "OK 3"
    expect send("later", "LOOKOUTS") == "OK 1\nLOOKOUT ida -37.00000 145.00000 1"
  })
}

test "OFF is accepted however many lookouts have gone off" {
  with_server(() => {
    for tower in 1..=202 {
      expect send("desk", "ON t{tower} -37 145 1\nOFF t{tower}") == "OK\nOK"
    }
  })
}

test "an OFF and a late sighting that arrive at once leave the lookout off duty" {
  with_server(() => {
    expect send("desk", "ON west -37 145 1") == "OK"
    requests: List<Text> = ["OFF west", "SIGHT {west}"]
    replies = simulate(only: [], () => tasks.map(requests, request => send(request, request)))
    expect replies == ["OK", "OK 1"] and send("desk", "LOOKOUTS") == "OK 0"
  })
}

test "clearing a mistyped sighting doesn't move its lookout back, but ON does" {
  with_server(() => {
    sight(set_a, "14:00", from: [:ida, :hope])
    expect send("desk", "SIGHT camel 36.9 145.35 270 1 2027-01-07T03:05:00Z") == "OK 3"
    expect send("desk", "CLEAR 3") == "OK"
    expect send("desk", "LOOKOUTS").lines().has("LOOKOUT camel 36.90000 145.35000 1")
    expect send("desk", "REPORT").contains("\n  UNSETTLED ")

    expect send("desk", "ON camel -36.9 145.35 1") == "OK"
    expect send("desk", "REPORT").ends_with("\n  ASK camel bearing=270 distance=22.3km")
  })
}
