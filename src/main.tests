// These tests run the real main on a simulated network, disk and clock.
import server/scenarios { checkpoint, send_sigterm, start, write_bytes }
import ./scenes/desk {
  east, fire_a, north, officer_token, outline, say, send, set_a, set_b, set_c, set_d, sight,
  stubble, token_for, trail_outline, verdicts, west, west_token,
}

with scenarios

pub fn with_server(scenario: fn()) {
  scenarios.run(
    main,
    settings: [
      "--listen",
      "127.0.0.1:8090",
      "OFFICERS=jo:{officer_token}",
      "LOOKOUTS=West:{west_token},tower-0:{token_for(:tower_0)},Tower-1:{token_for(:tower_1)}",
    ],
    scenario,
  )
}

test "a doubtful fire names a lookout to ask, while one is on duty" {
  with_server(() => {
    for line in [west, east] { _ = send("desk", "SIGHT {line}") }
    expect send("desk", "ON north -36.8 145.1 0.5") == "OK"
    expect send("desk", "LOOKOUTS").lines()[2] == "LOOKOUT north -36.80000 145.10000 0.5"
    expect send("desk", "REPORT").ends_with("\n  ASK north bearing=180 distance=11.1km")

    expect send("desk", "OFF north") == "OK"
    expect send("desk", "OFF north") == "ERR missing lookout north"
    expect send("desk", "REPORT").ends_with("UNSETTLED no other lookout on duty is within sight")
  })
}

test "a burn adds a note to a sighting or a fire, and hides neither" {
  with_server(() => {
    burn = "BURN stubble -36.90000 145.10000 500 2020-01-07T00:00:00Z 2020-01-07T08:00:00Z"
    for (line, likeness) in [(west, "possible"), (east, "possible"), (north, "likely")] {
      _ = send("desk", "SIGHT {line}")
      expect send("desk", burn) == "OK"
      expect send("desk", "BURNS") == "OK 1\n{burn}"
      with_burn = send("desk", "REPORT")
      expect send("desk", "CANCEL stubble") == "OK"
      without_burn = send("desk", "REPORT")

      note = "\n  BURN stubble {likeness}"
      expect with_burn.contains(note)
      expect with_burn.replace(note, "").lines()[1..] == without_burn.lines()[1..]
    }

    expect send("desk", "CANCEL stubble") == "ERR missing burn stubble"
  })
}

test "a slip keeps the connection open, and a line that isn't a command closes it" {
  with_server(() => {
    expect send("desk", "\r\nSIGHTINGS please") == "ERR usage SIGHTINGS"
    reply = write_bytes("desk", "HELLO\nSIGHT {west}\n", 1s)
    expect reply.bytes() == "ERR unknown command\n" and reply.is_closed()
    expect send("long", "x".repeat(5_000)) == "ERR long line"
    expect send("later", "SIGHTINGS") == "OK 0"
  })
}

test "a shutdown doesn't wait for an idle client" {
  with_server(() => {
    expect send("desk", "SIGHTINGS") == "OK 0"
    since = checkpoint()
    send_sigterm()
    expect since.exit_codes() == [0]
    expect checkpoint().at - since.at < 1000
  })
}

test "the server won't start if a lookout has an officer's token" {
  with_server(() => {
    send_sigterm()
    since = checkpoint()
    start(["LOOKOUTS=west:{officer_token}"])
    expect since.exit_codes() == [2]
  })
}

const new_token = "change-this-lookout-token"

// Restarts the server with one more lookout. Returns false if it wouldn't start, and otherwise
// expects that they can send a sighting.
fn starts_with_lookout(name: Str) -> Bool {
  send_sigterm()
  since = checkpoint()
  start(["LOOKOUTS=West:{west_token},{name}:{new_token}"])
  if since.exit_codes().is_empty() {
    expect say("tower", "LOGIN LOOKOUT {new_token}") == "OK"
    expect say("tower", "SIGHT {name} -37 145 38.8 1 2027-01-07T03:00:00Z") == "OK 1"
    return true
  }

  message = since.log_lines().join("\n")
  expect since.exit_codes() == [2] and since.output() == ""
  expect message.contains(name)
  expect not message.contains(new_token) and not message.contains(west_token)
  false
}

test "the server won't start if a lookout's name isn't valid, but capitals are fine" {
  (name, is_valid) = each(("mt_ida", false), ("Mt-Ida", true))
  with_server(() => { expect starts_with_lookout(name) == is_valid })
}

test "the server starts just when every lookout can send in their own name" {
  (piece, is_allowed) = each(
    ("z", true),
    ("Z", true),
    ("0", true),
    ("-", true),
    ("_", false),
    (".", false),
    ("'", false),
    (" ", false),
    ("é", false),
  )
  name = "a".repeat(each(1, 30, 31)) + "{piece}a"
  with_server(() => {
    expect starts_with_lookout(name) == (is_allowed and name.size <= 32)
  })
}

test "an officer's name can be anything" {
  with_server(() => {
    send_sigterm()
    start(["OFFICERS=duty_officer:{officer_token}"])
    expect send("desk", "SIGHT {west}") == "OK 1"
  })
}

// ## One smoke that's sighted in several rounds

test "a fire that's seen again after a burn's hours is no longer likely that burn" {
  with_server(() => {
    hours = "2027-01-07T09:00:00+11:00 2027-01-07T17:00:00+11:00"
    expect send("desk", "BURN stubble -36.90 145.10 500 {hours}") == "OK"
    sight(set_a, "14:00")
    expect outline() == "{fire_a}, FROM 1, FROM 2, FROM 3, BURN stubble likely"
    sight(set_a, "18:00", from: [:ida, :hope])
    expect outline()
      == "{fire_a}, FROM 1, FROM 2, FROM 3, ALSO 4, ALSO 5, BURN stubble out-of-hours"
  })
}

// ## A wildfire beside a burn, which no lookout told apart from it

test "a fire is only possibly a burn once a wildfire's sightings are its ALSO lines" {
  with_server(() => {
    expect send("desk", stubble) == "OK"
    sight(set_a, "14:00")
    expect outline() == "{fire_a}, FROM 1, FROM 2, FROM 3, BURN stubble likely"
    sight(set_b, "16:00", accuracy: 2)
    expect outline()
      == "{fire_a}, FROM 1, FROM 2, FROM 3, ALSO 4, ALSO 5, ALSO 6, BURN stubble possible"
  })
}

test "a fire is only possibly a burn once a wildfire's sightings are its repeats" {
  with_server(() => {
    expect send("desk", stubble) == "OK"
    sight(set_b, "13:57", accuracy: 2)
    sight(set_a, "14:00", accuracy: 2)
    expect outline()
      == "FIRE confident -36.89996 145.10000 error=558x552m axis=179, "
        + "FROM 4 repeats=1, FROM 5 repeats=2, FROM 6 repeats=3, BURN stubble possible"
  })
}

// From ida, the burn's circle begins at 37.57°.
test "a sighting may miss a likely burn by half its accuracy, and no more" {
  (bearing, word) =
    each(("36.7", "likely"), ("36.58", "likely"), ("36.56", "possible"), ("36.4", "possible"))
  with_server(() => {
    expect send("desk", stubble) == "OK"
    sight(set_a, "14:00")
    sight("{bearing}/321.2/270", "16:00", accuracy: 2)
    expect outline()
      == "{fire_a}, FROM 1, FROM 2, FROM 3, ALSO 4, ALSO 5, ALSO 6, BURN stubble {word}"
  })
}

// ## Bearings that are too old to cross with an answer

const ask_camel = "  ASK camel bearing=270 distance=22.3km"

fn asks(request: Str = "REPORT") -> List<Text> {
  send("desk", request).lines().filter(line => line.starts_with("  ASK")).map(line => "{line}")
}

test "after an answer that comes too late, ASK names the lookouts whose fresh bearings settle it" {
  with_server(() => {
    sight(set_a, "14:00", from: [:ida])
    sight(set_a, "14:01", from: [:hope])
    sight(set_a, "14:32", from: [:camel])
    expect asks() == ["{ask_camel} again=hope,ida"]

    sight(set_a, "14:35", from: [:ida, :hope])
    expect outline() == "{fire_a}, FROM 4, FROM 5, FROM 3, ALSO 2, ALSO 1"
  })
}

test "a bearing is too old once any sighting is more than 30 minutes later" {
  (clock, ending) = each(("14:31", " again=ida"), ("14:30", ""))
  with_server(() => {
    sight(set_a, "14:00", from: [:ida])
    sight(set_a, "14:01", from: [:hope])
    sight("-/-/90", clock)
    expect asks() == ["{ask_camel}{ending}"]
  })
}

// ## A lookout who has another fire in line

// The second fire is doubtful, and both are due west of camel.
fn sight_two_in_line() {
  sight(set_a, "14:00")
  sight("330.7/294.7/-", "14:00")
}

test "a lookout who has already given a fire's bearing is passed over for one who can settle it" {
  with_server(() => {
    expect send("desk", "ON alex -36.92 145.38 1") == "OK"
    sight_two_in_line()
    for request in ["REPORT", "TRAILS"] {
      expect asks(request) == ["  ASK alex bearing=273 distance=40.2km"]
    }

    expect send("desk", "SIGHT alex -36.92 145.38 273 1 2027-01-07T03:05:00Z") == "OK 6"
    expect outline().count("FIRE confident") == 2
  })
}

test "if there's nobody else, ASK has the lines on which the lookout gave that bearing" {
  ask = "  ASK camel bearing=270 distance=37.4km"
  with_server(() => {
    sight_two_in_line()
    expect asks() == ["{ask} given=3"]
    sight(set_a, "14:05", from: [:camel])
    expect asks() == ["{ask} given=6"] and asks("TRAILS") == ["{ask} given=6"]

    sight(set_a, "15:00")
    expect asks() == ["{ask} again=hope,ida given=6,9"]
    expect asks("TRAILS") == ["{ask} again=hope,ida given=6"]
  })
}

// ## More burns than a fire has lines for

test "a burn that's in its hours comes before nearer ones that have expired" {
  with_server(() => {
    for (name, latitude, hour) in [
      ("today", "-36.902", 8),
      ("old1", "-36.9001", 1),
      ("old2", "-36.9002", 1),
      ("old3", "-36.9003", 1),
    ] {
      hours = "2027-01-07T00:00:00Z 2027-01-07T0{hour}:00:00Z"
      expect send("desk", "BURN {name} {latitude} 145.10 500 {hours}") == "OK"
    }

    sight(set_a, "14:00")
    expect outline()
      == "{fire_a}, FROM 1, FROM 2, FROM 3, "
        + "BURN today likely, BURN old1 out-of-hours, BURN old2 out-of-hours"
  })
}

// ## Following fires through the afternoon

test "a fire that moves is one trail, whose heading follows the wind" {
  with_server(() => {
    expect send("desk", "TRAILS") == "OK 0"
    sight(set_a, "14:00")
    sight(set_b, "14:15")
    expect send("desk", "NAME Ridge 1") == "OK"
    expect send("desk", "TRAILS") == """
      OK 6
      TRAIL 2027-01-07T03:15:00Z age=0min heading=0 speed=5.3km/h names=ridge
      FIRE confident -36.88802 145.10001 error=306x284m axis=171
        FROM 4 ida -37.00000 145.00000 35.7 1 2027-01-07T03:15:00Z
        FROM 5 hope -37.00000 145.20000 324.3 1 2027-01-07T03:15:00Z
        FROM 6 camel -36.90000 145.35000 273.4 1 2027-01-07T03:15:00Z
        WAS 2027-01-07T03:00:00Z confident -36.89996 145.10000 ids=1,2,3
      """

    sight(set_c, "14:30")
    expect trail_outline()
      == "TRAIL age=0min heading=90 speed=7.2km/h names=ridge, "
        + "FIRE confident, WAS ids=4,5,6, WAS ids=1,2,3"
  })
}

test "a fire that's over 90 minutes later or 5 km away starts a new trail" {
  new_trail = "TRAIL age=0min unknown, FIRE confident"
  (set, clock, expected) = each(
    (set_a, "15:30", "TRAIL age=0min still, FIRE confident, WAS ids=1,2,3"),
    (set_a, "15:31", "{new_trail}, TRAIL age=91min unknown, FIRE confident"),
    (set_d, "14:15", "{new_trail}, TRAIL age=15min unknown, FIRE confident"),
  )
  with_server(() => {
    sight(set_a, "14:00")
    sight(set, clock)
    expect trail_outline() == expected
  })
}

test "a round can split bearings that a longer one crosses" {
  with_server(() => {
    sight(set_a, "14:00", from: [:ida, :hope])
    sight(set_a, "14:11", from: [:camel])
    expect send("desk", "NAME spot 3") == "OK"
    expect trail_outline()
      == "TRAIL age=11min unknown, FIRE doubtful, ASK camel bearing=270 distance=22.3km, "
        + "UNMATCHED 3 camel -36.90000 145.35000 270 1 2027-01-07T03:11:00Z names=spot"
    expect trail_outline("TRAILS 11") == "TRAIL age=0min unknown names=spot, FIRE confident"
  })
}

test "a trail's age is rounded down, and it and again= go by the whole list" {
  with_server(() => {
    sight(set_a, "14:00", from: [:ida])
    sight(set_a, "14:01", from: [:hope])
    expect send("desk", "SIGHT camel -36.9 145.35 270 1 2027-01-07T03:30:59.9Z") == "OK 3"
    expect trail_outline().starts_with(
      "TRAIL age=29min unknown, FIRE doubtful, ASK camel bearing=270 distance=22.3km again=ida, "
    )
  })
}

test "a WAS line has the ids of repeats and ALSO sightings, in order, and its latest FROM time" {
  with_server(() => {
    sight(set_a, "14:08", accuracy: 2)
    for clock in ["14:00", "14:04", "14:30"] { sight(set_a, clock) }

    was = send("desk", "TRAILS").lines()[6].words().list()
    expect (was[1], was[5]) == ("2027-01-07T03:04:00Z", "ids=1,2,3,4,5,6,7,8,9")
  })
}

test "a round's length is refused unless it's a whole number from 1 to 30" {
  with_server(() => {
    for minutes in ["0", "31", "2.5"] {
      expect send("desk", "TRAILS {minutes}") == "ERR bad minutes: use a whole number from 1 to 30"
    }
  })
}

const late_stubble = stubble.replace("T00:00", "T03:05")

test "a trail is likely a burn only if all its sightings are in the hours and point at it" {
  (is_late, first, motion, word) = each(
    (false, set_a, "still", "likely"),
    (true, set_a, "still", "possible"),
    (false, set_b, "heading=180 speed=5.3km/h", "possible"),
  )
  with_server(() => {
    expect send("desk", if is_late { late_stubble } else { stubble }) == "OK"
    sight(first, "14:00")
    sight(set_a, "14:15")
    expect trail_outline()
      == "TRAIL age=0min {motion}, FIRE confident, BURN stubble {word}, WAS ids=1,2,3"
  })
}

test "a fire that leaves a burn has escaped it, if it was there in the burn's hours" {
  (is_late, escaped) = each((false, "ESCAPED stubble, "), (true, ""))
  with_server(() => {
    expect send("desk", if is_late { late_stubble } else { stubble }) == "OK"
    sight(set_a, "14:00")
    sight(set_b, "14:15")
    expect trail_outline()
      == "TRAIL age=0min heading=0 speed=5.3km/h, FIRE confident, {escaped}WAS ids=1,2,3"
  })
}

// ## A tower misses a round

test "a known fire that only two towers sight is confirmed in TRAILS, and doubtful in REPORT" {
  with_server(() => {
    sight(set_a, "14:00")
    sight(set_b, "14:15", from: [:ida, :hope])
    before = send("desk", "REPORT")
    expect send("desk", "TRAILS") == """
      OK 6
      TRAIL 2027-01-07T03:15:00Z age=0min heading=0 speed=5.2km/h
      FIRE confident -36.88817 145.10000 error=396x284m axis=0
        FROM 4 ida -37.00000 145.00000 35.7 1 2027-01-07T03:15:00Z
        FROM 5 hope -37.00000 145.20000 324.3 1 2027-01-07T03:15:00Z
        CONFIRMED 2027-01-07T03:00:00Z
        WAS 2027-01-07T03:00:00Z confident -36.89996 145.10000 ids=1,2,3
      """

    expect before.contains("FIRE doubtful -36.88817 145.10000") and not before.contains("CONFIRMED")
    expect send("desk", "REPORT") == before

    expect send("desk", "CLEAR 3") == "OK"
    expect verdicts() == "doubtful unchecked doubtful"
  })
}

test "a confirmed fire doesn't confirm another" {
  with_server(() => {
    sight(set_a, "14:00")
    sight(set_b, "14:15", from: [:ida, :hope])
    sight(set_c, "14:30", from: [:ida, :hope])
    expect trail_outline()
      == "TRAIL age=0min heading=0 speed=5.2km/h, FIRE doubtful, "
        + "ASK camel bearing=274 distance=20.5km, WAS ids=4,5, WAS ids=1,2,3"
    expect verdicts() == "doubtful unchecked confident confident"
    expect send("desk", "TRAILS")
      .contains("\n  WAS 2027-01-07T03:15:00Z confident -36.88817 145.10000 ids=4,5\n")
  })
}

test "a fire confirms others for 90 minutes" {
  (clock, opening, verdict) = each(
    ("15:30", "still, FIRE confident, CONFIRMED 2027-01-07T03:00:00Z", "confident"),
    ("15:31", "unknown, FIRE doubtful, {ask_camel.trim()}", "doubtful unchecked"),
  )
  with_server(() => {
    sight(set_a, "14:00")
    for time in ["14:45", clock] { sight(set_a, time, from: [:ida, :hope]) }
    expect trail_outline() == "TRAIL age=0min {opening}, WAS ids=4,5, WAS ids=1,2,3"
    expect verdicts() == "{verdict} confident confident"
  })
}

test "a later fire doesn't confirm an earlier one" {
  with_server(() => {
    sight(set_a, "14:00", from: [:ida, :hope])
    sight(set_b, "14:15")
    expect trail_outline() == "TRAIL age=0min unknown, FIRE confident, WAS ids=1,2"
    expect verdicts() == "confident doubtful"
  })
}

test "CONFIRMED has the time of the latest fire that confirms it" {
  with_server(() => {
    sight(set_a, "14:00")
    sight(set_b, "14:15")
    sight(set_b, "14:30", from: [:ida, :hope])
    expect trail_outline()
      == "TRAIL age=0min heading=0 speed=2.6km/h, FIRE confident, "
        + "CONFIRMED 2027-01-07T03:15:00Z, WAS ids=4,5,6, WAS ids=1,2,3"
  })
}

test "a confirmed fire can have escaped a burn, or be likely one" {
  (set, motion, note) = each(
    (set_b, "heading=0 speed=5.2km/h", "ESCAPED stubble"),
    (set_a, "still", "BURN stubble likely"),
  )
  with_server(() => {
    expect send("desk", stubble) == "OK"
    sight(set_a, "14:00")
    sight(set, "14:15", from: [:ida, :hope])
    expect trail_outline()
      == "TRAIL age=0min {motion}, FIRE confident, "
        + "CONFIRMED 2027-01-07T03:00:00Z, {note}, WAS ids=1,2,3"
  })
}

test "a contested fire isn't confirmed" {
  with_server(() => {
    sight(set_a, "14:00")
    for set in [set_a, set_b] { sight(set, "14:15", from: [:ida, :hope]) }
    sections = trail_outline().split_text("TRAIL ").list()[1..]
    expect sections.size == 2 and not sections.any(section => section.contains("CONFIRMED"))
    expect verdicts() == "doubtful unchecked contested confident doubtful unchecked contested"
  })
}

test "a vague fire isn't confirmed" {
  with_server(() => {
    sight(set_a, "14:00")
    sight(set_a, "14:15", accuracy: 10, from: [:ida, :hope])
    reply = send("desk", "TRAILS")
    expect reply.contains(" error=3434x2755m ") and not reply.contains("CONFIRMED")
    expect verdicts() == "doubtful unchecked vague confident"
  })
}

// The truck faces ida across the smoke, and their bearings cross at 11.5°.
test "nearly parallel bearings aren't confirmed, even with an error under 2 km" {
  with_server(() => {
    expect send("desk", stubble) == "OK"
    sight(set_a, "14:00")
    sight(set_a, "14:15", from: [:ida])
    expect send("desk", "SIGHT truck -36.87 145.145 230.3 1 2027-01-07T03:15:00Z") == "OK 5"
    expect send("desk", "TRAILS").contains("-36.89985 145.10022 error=1610x105m")
    expect trail_outline()
      == "TRAIL age=0min unknown, FIRE doubtful, BURN stubble possible, "
        + "ASK hope bearing=321 distance=14.2km, WAS ids=1,2,3"
    expect verdicts() == "doubtful parallel unchecked confident"
  })
}

test "a trail isn't still when its doubtful last fire is beyond the errors" {
  (second, accuracy, motion) =
    each((set_a, 1, "unknown"), (set_a, 10, "still"), (set_b, 1, "heading=0 speed=5.3km/h"))
  with_server(() => {
    sight(set_a, "14:00")
    sight(second, "14:15")
    sight("30.6/329.4/-", "14:30", accuracy)
    expect trail_outline()
      == "TRAIL age=0min {motion}, FIRE doubtful, "
        + "ASK camel bearing=280 distance=22.6km, WAS ids=4,5,6, WAS ids=1,2,3"
  })
}
