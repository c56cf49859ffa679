// What REPORT lists, and how it shows one smoke that's sighted in several rounds.
import tasks
import server/scenarios
import ../main { with_server }
import ./desk { east, fire_a, north, outline, send, set_a, set_d, sight, west }

with scenarios

test "the report has each fire with its bearings, and then the sightings that match nothing" {
  with_server(() => {
    stray = "west -37.00000 145.00000 200 2.5 2020-01-07T03:00:00Z"
    again = west.replace("03:00", "03:10")
    for line in [west, east, north, stray, again] { _ = send("desk", "SIGHT {line}") }
    expect send("desk", "REPORT") == """
      OK 5
      FIRE confident -36.90000 145.10000 error=344x180m axis=0
        FROM 5 {again} repeats=1
        FROM 3 {north}
        FROM 2 {east}
      UNMATCHED 4 {stray}
      """
  })
}

test "a report that's made while sightings arrive and are cleared shows one moment" {
  with_server(() => {
    for line in [west, east] { _ = send("desk", "SIGHT {line}") }
    requests: List<Text> = ["REPORT", "SIGHT {north}", "CLEAR 1"]
    replies = simulate(only: [], () => tasks.map(requests, request => send(request, request)))
    expect replies[1..] == ["OK 3", "OK"]

    shown = [west, east, north].map(line => replies[0].count(line))
    expect shown[1] == 1 and shown.all(times => times <= 1)
    expect replies[0].count("FIRE") == if shown.sum() >= 2 { 1 } else { 0 }
    expect replies[0].contains("confident") == (shown.sum() == 3)
  })
}

// ## One smoke, sighted again

test "a rougher second round is shown under the fire of the first" {
  with_server(() => {
    sight(set_a, "14:00")
    sight(set_a, "14:10", accuracy: 2)
    expect send("desk", "REPORT") == """
      OK 7
      FIRE confident -36.89995 145.10000 error=279x276m axis=179
        FROM 1 ida -37.00000 145.00000 38.8 1 2027-01-07T03:00:00Z
        FROM 2 hope -37.00000 145.20000 321.2 1 2027-01-07T03:00:00Z
        FROM 3 camel -36.90000 145.35000 270 1 2027-01-07T03:00:00Z
        ALSO 4 ida -37.00000 145.00000 38.8 2 2027-01-07T03:10:00Z
        ALSO 5 hope -37.00000 145.20000 321.2 2 2027-01-07T03:10:00Z
        ALSO 6 camel -36.90000 145.35000 270 2 2027-01-07T03:10:00Z
      """
  })
}

test "lookouts who miss a round don't make a second fire" {
  with_server(() => {
    sight(set_a, "14:00")
    sight(set_a, "14:20", from: [:camel])
    sight(set_a, "14:40")
    expect outline() == "{fire_a}, FROM 5, FROM 6, FROM 7 repeats=4,3, ALSO 1, ALSO 2"
  })
}

test "hourly rounds make one fire, from the latest round that's still listed" {
  with_server(() => {
    for clock in ["14:00", "15:00", "16:00"] { sight(set_a, clock) }
    expect outline()
      == "{fire_a}, FROM 7, FROM 8, FROM 9, ALSO 4, ALSO 5, ALSO 6, ALSO 1, ALSO 2, ALSO 3"
    expect send("desk", "CLEAR 7 8 9") == "OK"
    expect outline() == "{fire_a}, FROM 4, FROM 5, FROM 6, ALSO 1, ALSO 2, ALSO 3"
  })
}

test "a later fire elsewhere is listed, and a lone later bearing stays unmatched" {
  with_server(() => {
    sight(set_a, "14:00")
    sight(set_d, "15:00", from: [:ida, :hope])
    sight(set_a, "17:00", from: [:camel])
    expect outline()
      == "{fire_a}, FROM 1, FROM 2, FROM 3, "
        + "FIRE doubtful -36.85008 145.10000 error=605x324m axis=0, FROM 4, FROM 5, "
        + "DOUBT unchecked, ASK camel, UNMATCHED 6"
  })
}

test "two doubtful crossings of one smoke make one fire, which is no less doubtful" {
  with_server(() => {
    sight(set_a, "14:00", from: [:ida, :hope])
    sight(set_a, "15:00", from: [:ida, :camel])
    expect outline()
      == "FIRE doubtful -36.90007 145.10000 error=344x276m axis=0, "
        + "FROM 1, FROM 2, ALSO 3, ALSO 4, DOUBT unchecked, ASK camel"
  })
}
