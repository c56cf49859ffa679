// What REPORT and TRAILS say about the registered burns.
import server/scenarios
import ../main { with_server }
import ./desk {
  east, fire_a, north, outline, send, set_a, set_b, set_e, verdicts, sight, stubble, trail_outline,
  west,
}

with scenarios

const late_stubble = stubble.replace("T00:00", "T03:05")

// ## In a report

test "a burn adds a note to a sighting or a fire, and hides neither" {
  with_server(() => {
    burn = "BURN stubble -36.90000 145.10000 500 2020-01-07T00:00:00Z 2020-01-07T08:00:00Z"
    for (line, likeness) in [(west, "possible"), (east, "possible"), (north, "likely")] {
      _ = send("desk", "SIGHT {line}")
      expect send("desk", burn) == "OK"
      expect send("desk", "BURNS") == "OK 1\n{burn}"
      with_burn = send("desk", "REPORT")
      expect send("desk", "CANCEL stubble") == "OK"
      without_burn = send("desk", "REPORT")

      note = "\n  BURN stubble {likeness}"
      expect with_burn.contains(note)
      expect with_burn.replace(note, "").lines()[1..] == without_burn.lines()[1..]
    }

    expect send("desk", "CANCEL stubble") == "ERR missing burn stubble"
  })
}

test "a fire that's seen again after a burn's hours is no longer likely that burn" {
  with_server(() => {
    hours = "2027-01-07T09:00:00+11:00 2027-01-07T17:00:00+11:00"
    expect send("desk", "BURN stubble -36.90 145.10 500 {hours}") == "OK"
    sight(set_a, "14:00")
    expect outline() == "{fire_a}, FROM 1, FROM 2, FROM 3, BURN stubble likely"
    sight(set_a, "18:00", from: [:ida, :hope])
    expect outline()
      == "{fire_a}, FROM 1, FROM 2, FROM 3, ALSO 4, ALSO 5, BURN stubble out-of-hours"
  })
}

test "a burn that's in its hours comes before nearer ones that have expired" {
  with_server(() => {
    for (name, latitude, hour) in [
      ("today", "-36.902", 8),
      ("old1", "-36.9001", 1),
      ("old2", "-36.9002", 1),
      ("old3", "-36.9003", 1),
    ] {
      hours = "2027-01-07T00:00:00Z 2027-01-07T0{hour}:00:00Z"
      expect send("desk", "BURN {name} {latitude} 145.10 500 {hours}") == "OK"
    }

    sight(set_a, "14:00")
    expect outline()
      == "{fire_a}, FROM 1, FROM 2, FROM 3, "
        + "BURN today likely, BURN old1 out-of-hours, BURN old2 out-of-hours"
  })
}

// ## A wildfire beside a burn, which no lookout told apart from it

test "a fire is only possibly a burn once a wildfire's sightings are its ALSO lines" {
  with_server(() => {
    expect send("desk", stubble) == "OK"
    sight(set_a, "14:00")
    expect outline() == "{fire_a}, FROM 1, FROM 2, FROM 3, BURN stubble likely"
    sight(set_b, "16:00", accuracy: 2)
    expect outline()
      == "{fire_a}, FROM 1, FROM 2, FROM 3, ALSO 4, ALSO 5, ALSO 6, BURN stubble possible"
  })
}

test "a fire is only possibly a burn once a wildfire's sightings are its repeats" {
  with_server(() => {
    expect send("desk", stubble) == "OK"
    sight(set_b, "13:57", accuracy: 2)
    sight(set_a, "14:00", accuracy: 2)
    expect outline()
      == "FIRE confident -36.89996 145.10000 error=558x552m axis=179, "
        + "FROM 4 repeats=1, FROM 5 repeats=2, FROM 6 repeats=3, BURN stubble possible"
  })
}

// From ida, the burn's circle begins at 37.57°.
test "a sighting may miss a likely burn by half its accuracy, and no more" {
  (bearing, word) =
    each(("36.7", "likely"), ("36.58", "likely"), ("36.56", "possible"), ("36.4", "possible"))
  with_server(() => {
    expect send("desk", stubble) == "OK"
    sight(set_a, "14:00")
    sight("{bearing}/321.2/270", "16:00", accuracy: 2)
    expect outline()
      == "{fire_a}, FROM 1, FROM 2, FROM 3, ALSO 4, ALSO 5, ALSO 6, BURN stubble {word}"
  })
}

// ## On a trail

test "a trail is likely a burn only if all its sightings are in the hours and point at it" {
  (is_late, first, motion, word) = each(
    (false, set_a, "still", "likely"),
    (true, set_a, "still", "possible"),
    (false, set_b, "heading=180 speed=5.3km/h", "possible"),
  )
  with_server(() => {
    expect send("desk", if is_late { late_stubble } else { stubble }) == "OK"
    sight(first, "14:00")
    sight(set_a, "14:15")
    expect trail_outline()
      == "TRAIL age=0min {motion}, FIRE confident, BURN stubble {word}, WAS ids=1,2,3"
  })
}

test "a fire that leaves a burn has escaped it, if it was there in the burn's hours" {
  (is_late, escaped) = each((false, "ESCAPED stubble, "), (true, ""))
  with_server(() => {
    expect send("desk", if is_late { late_stubble } else { stubble }) == "OK"
    sight(set_a, "14:00")
    sight(set_b, "14:15")
    expect trail_outline()
      == "TRAIL age=0min heading=0 speed=5.3km/h, FIRE confident, {escaped}WAS ids=1,2,3"
  })
}

test "a confirmed fire can have escaped a burn, or be likely one" {
  (set, motion, note) = each(
    (set_b, "heading=0 speed=5.2km/h", "ESCAPED stubble"),
    (set_a, "still", "BURN stubble likely"),
  )
  with_server(() => {
    expect send("desk", stubble) == "OK"
    sight(set_a, "14:00")
    sight(set, "14:15", from: [:ida, :hope])
    expect trail_outline()
      == "TRAIL age=0min {motion}, FIRE confident, "
        + "CONFIRMED 2027-01-07T03:00:00Z, {note}, WAS ids=1,2,3"
  })
}

// ## Where an escape isn't shown, as README.md warns

test "sightings that come every 10 minutes need shorter rounds to show an escape" {
  with_server(() => {
    expect send("desk", stubble) == "OK"
    sight(set_a, "14:00")
    sight(set_e, "14:10")
    sight("34.3/325.7/275.1", "14:20")
    expect trail_outline()
      == "TRAIL age=0min heading=0 speed=6.0km/h, FIRE confident, WAS ids=4,5,6, "
        + "TRAIL age=20min unknown, FIRE confident, BURN stubble likely"
    expect trail_outline("TRAILS 5")
      == "TRAIL age=0min heading=0 speed=6.0km/h, FIRE confident, "
        + "ESCAPED stubble, WAS ids=4,5,6, WAS ids=1,2,3"
  })
}

fn sight_an_escape() {
  expect send("desk", stubble) == "OK"
  sight(set_a, "14:00")
  sight(set_b, "14:15")
  expect trail_outline().contains("ESCAPED stubble")
}

test "sighting the burn again takes back its escape" {
  with_server(() => {
    sight_an_escape()
    sight(set_a, "14:30", from: [:ida, :hope])
    expect trail_outline()
      == "TRAIL age=0min heading=180 speed=5.3km/h, FIRE confident, "
        + "CONFIRMED 2027-01-07T03:15:00Z, BURN stubble possible, WAS ids=4,5,6, WAS ids=1,2,3"
  })
}

test "clearing a burn's early sightings takes back its escape" {
  with_server(() => {
    sight_an_escape()
    expect send("desk", "CLEAR BEFORE 2027-01-07T03:10:00Z") == "OK 3 cleared"
    expect trail_outline() == "TRAIL age=0min unknown, FIRE confident"
    expect send("desk", "TRAILS").contains("\nFIRE confident -36.88802 145.10001 ")
  })
}

test "a fire that was never placed inside a small burn hasn't escaped it" {
  with_server(() => {
    small = "BURN small -36.901 145.10 50 2027-01-07T00:00:00Z 2027-01-07T08:00:00Z"
    expect send("desk", small) == "OK"
    sight(set_a, "14:00")
    expect trail_outline() == "TRAIL age=0min unknown, FIRE confident, BURN small possible"
    sight(set_b, "14:15")
    expect trail_outline()
      == "TRAIL age=0min heading=0 speed=5.3km/h, FIRE confident, WAS ids=1,2,3"
  })
}

test "two towers alone give neither an escape nor a heading" {
  with_server(() => {
    expect send("desk", stubble) == "OK"
    sight(set_a, "14:00", from: [:ida, :hope])
    sight(set_b, "14:15", from: [:ida, :hope])
    expect trail_outline()
      == "TRAIL age=0min unknown, FIRE doubtful, "
        + "UNSETTLED no other lookout on duty is within sight, WAS ids=1,2"
    expect verdicts() == "doubtful unchecked doubtful"
  })
}
