// How TRAILS follows a fire from round to round.
import server/scenarios
import ../main { with_server }
import ./desk { send, set_a, set_b, set_c, set_d, sight, stubble, trail_outline, verdicts }

with scenarios

test "a fire that moves is one trail, whose heading follows the wind" {
  with_server(() => {
    expect send("desk", "TRAILS") == "OK 0"
    sight(set_a, "14:00")
    sight(set_b, "14:15")
    expect send("desk", "NAME Ridge 1") == "OK"
    expect send("desk", "TRAILS") == """
      OK 6
      TRAIL 2027-01-07T03:15:00Z age=0min heading=0 speed=5.3km/h names=ridge
      FIRE confident -36.88802 145.10001 error=306x284m axis=171
        FROM 4 ida -37.00000 145.00000 35.7 1 2027-01-07T03:15:00Z
        FROM 5 hope -37.00000 145.20000 324.3 1 2027-01-07T03:15:00Z
        FROM 6 camel -36.90000 145.35000 273.4 1 2027-01-07T03:15:00Z
        WAS 2027-01-07T03:00:00Z confident -36.89996 145.10000 ids=1,2,3
      """

    sight(set_c, "14:30")
    expect trail_outline()
      == "TRAIL age=0min heading=90 speed=7.2km/h names=ridge, "
        + "FIRE confident, WAS ids=4,5,6, WAS ids=1,2,3"
  })
}

test "a fire that's over 90 minutes later or 5 km away starts a new trail" {
  new_trail = "TRAIL age=0min unknown, FIRE confident"
  (set, clock, expected) = each(
    (set_a, "15:30", "TRAIL age=0min still, FIRE confident, WAS ids=1,2,3"),
    (set_a, "15:31", "{new_trail}, TRAIL age=91min unknown, FIRE confident"),
    (set_d, "14:15", "{new_trail}, TRAIL age=15min unknown, FIRE confident"),
  )
  with_server(() => {
    sight(set_a, "14:00")
    sight(set, clock)
    expect trail_outline() == expected
  })
}

test "a round can split bearings that a longer one crosses" {
  with_server(() => {
    sight(set_a, "14:00", from: [:ida, :hope])
    sight(set_a, "14:11", from: [:camel])
    expect send("desk", "NAME spot 3") == "OK"
    expect trail_outline()
      == "TRAIL age=11min unknown, FIRE doubtful, ASK camel bearing=270 distance=22.3km, "
        + "UNMATCHED 3 camel -36.90000 145.35000 270 1 2027-01-07T03:11:00Z names=spot"
    expect trail_outline("TRAILS 11") == "TRAIL age=0min unknown names=spot, FIRE confident"
  })
}

test "a trail's age is rounded down, and it and again= go by the whole list" {
  with_server(() => {
    sight(set_a, "14:00", from: [:ida])
    sight(set_a, "14:01", from: [:hope])
    expect send("desk", "SIGHT camel -36.9 145.35 270 1 2027-01-07T03:30:59.9Z") == "OK 3"
    expect trail_outline().starts_with(
      "TRAIL age=29min unknown, FIRE doubtful, ASK camel bearing=270 distance=22.3km again=ida, "
    )
  })
}

test "a WAS line has the ids of repeats and ALSO sightings, in order, and its latest FROM time" {
  with_server(() => {
    sight(set_a, "14:08", accuracy: 2)
    for clock in ["14:00", "14:04", "14:30"] { sight(set_a, clock) }

    was = send("desk", "TRAILS").lines()[6].words().list()
    expect (was[1], was[5]) == ("2027-01-07T03:04:00Z", "ids=1,2,3,4,5,6,7,8,9")
  })
}

test "a round's length is refused unless it's a whole number from 1 to 30" {
  with_server(() => {
    for minutes in ["0", "31", "2.5"] {
      expect send("desk", "TRAILS {minutes}") == "ERR bad minutes: use a whole number from 1 to 30"
    }
  })
}

test "a trail isn't still when its doubtful last fire is beyond the errors" {
  (second, accuracy, motion) =
    each((set_a, 1, "unknown"), (set_a, 10, "still"), (set_b, 1, "heading=0 speed=5.3km/h"))
  with_server(() => {
    sight(set_a, "14:00")
    sight(second, "14:15")
    sight("30.6/329.4/-", "14:30", accuracy)
    expect trail_outline()
      == "TRAIL age=0min {motion}, FIRE doubtful, "
        + "ASK camel bearing=280 distance=22.6km, WAS ids=4,5,6, WAS ids=1,2,3"
  })
}

// ## A tower misses a round

test "a known fire that only two towers sight is confirmed in TRAILS, and doubtful in REPORT" {
  with_server(() => {
    sight(set_a, "14:00")
    sight(set_b, "14:15", from: [:ida, :hope])
    before = send("desk", "REPORT")
    expect send("desk", "TRAILS") == """
      OK 6
      TRAIL 2027-01-07T03:15:00Z age=0min heading=0 speed=5.2km/h
      FIRE confident -36.88817 145.10000 error=396x284m axis=0
        FROM 4 ida -37.00000 145.00000 35.7 1 2027-01-07T03:15:00Z
        FROM 5 hope -37.00000 145.20000 324.3 1 2027-01-07T03:15:00Z
        CONFIRMED 2027-01-07T03:00:00Z
        WAS 2027-01-07T03:00:00Z confident -36.89996 145.10000 ids=1,2,3
      """

    expect before.contains("FIRE doubtful -36.88817 145.10000") and not before.contains("CONFIRMED")
    expect send("desk", "REPORT") == before

    expect send("desk", "CLEAR 3") == "OK"
    expect verdicts() == "doubtful unchecked doubtful"
  })
}

test "a confirmed fire doesn't confirm another" {
  with_server(() => {
    sight(set_a, "14:00")
    sight(set_b, "14:15", from: [:ida, :hope])
    sight(set_c, "14:30", from: [:ida, :hope])
    expect trail_outline()
      == "TRAIL age=0min heading=0 speed=5.2km/h, FIRE doubtful, "
        + "ASK camel bearing=274 distance=20.5km, WAS ids=4,5, WAS ids=1,2,3"
    expect verdicts() == "doubtful unchecked confident confident"
    expect send("desk", "TRAILS")
      .contains("\n  WAS 2027-01-07T03:15:00Z confident -36.88817 145.10000 ids=4,5\n")
  })
}

test "a fire confirms others for 90 minutes" {
  (clock, opening, verdict) = each(
    ("15:30", "still, FIRE confident, CONFIRMED 2027-01-07T03:00:00Z", "confident"),
    (
      "15:31",
      "unknown, FIRE doubtful, ASK camel bearing=270 distance=22.3km",
      "doubtful unchecked",
    ),
  )
  with_server(() => {
    sight(set_a, "14:00")
    for time in ["14:45", clock] { sight(set_a, time, from: [:ida, :hope]) }
    expect trail_outline() == "TRAIL age=0min {opening}, WAS ids=4,5, WAS ids=1,2,3"
    expect verdicts() == "{verdict} confident confident"
  })
}

test "a later fire doesn't confirm an earlier one" {
  with_server(() => {
    sight(set_a, "14:00", from: [:ida, :hope])
    sight(set_b, "14:15")
    expect trail_outline() == "TRAIL age=0min unknown, FIRE confident, WAS ids=1,2"
    expect verdicts() == "confident doubtful"
  })
}

test "CONFIRMED has the time of the latest fire that confirms it" {
  with_server(() => {
    sight(set_a, "14:00")
    sight(set_b, "14:15")
    sight(set_b, "14:30", from: [:ida, :hope])
    expect trail_outline()
      == "TRAIL age=0min heading=0 speed=2.6km/h, FIRE confident, "
        + "CONFIRMED 2027-01-07T03:15:00Z, WAS ids=4,5,6, WAS ids=1,2,3"
  })
}

test "a contested fire isn't confirmed" {
  with_server(() => {
    sight(set_a, "14:00")
    for set in [set_a, set_b] { sight(set, "14:15", from: [:ida, :hope]) }
    sections = trail_outline().split_text("TRAIL ").list()[1..]
    expect sections.size == 2 and not sections.any(section => section.contains("CONFIRMED"))
    expect verdicts() == "doubtful unchecked contested confident doubtful unchecked contested"
  })
}

test "a vague fire isn't confirmed" {
  with_server(() => {
    sight(set_a, "14:00")
    sight(set_a, "14:15", accuracy: 10, from: [:ida, :hope])
    reply = send("desk", "TRAILS")
    expect reply.contains(" error=3434x2755m ") and not reply.contains("CONFIRMED")
    expect verdicts() == "doubtful unchecked vague confident"
  })
}

// The truck faces ida across the smoke, and their bearings cross at 11.5°.
test "nearly parallel bearings aren't confirmed, even with an error under 2 km" {
  with_server(() => {
    expect send("desk", stubble) == "OK"
    sight(set_a, "14:00")
    sight(set_a, "14:15", from: [:ida])
    expect send("desk", "SIGHT truck -36.87 145.145 230.3 1 2027-01-07T03:15:00Z") == "OK 5"
    expect send("desk", "TRAILS").contains("-36.89985 145.10022 error=1610x105m")
    expect trail_outline()
      == "TRAIL age=0min unknown, FIRE doubtful, BURN stubble possible, "
        + "ASK hope bearing=321 distance=14.2km, WAS ids=1,2,3"
    expect verdicts() == "doubtful parallel unchecked confident"
  })
}
