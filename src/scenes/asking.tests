// Whom the officer is told to ask about a doubtful fire.
import server/scenarios
import ../main { with_server }
import ./desk { east, fire_a, outline, send, set_a, sight, west }

with scenarios

const ask_camel = "  ASK camel bearing=270 distance=22.3km"

fn asks(request: Str = "REPORT") -> List<Text> {
  send("desk", request).lines().filter(line => line.starts_with("  ASK")).map(line => "{line}")
}

// The second fire is doubtful, and both are due west of camel.
fn sight_two_in_line() {
  sight(set_a, "14:00")
  sight("330.7/294.7/-", "14:00")
}

test "a doubtful fire names a lookout to ask, while one is on duty" {
  with_server(() => {
    for line in [west, east] { _ = send("desk", "SIGHT {line}") }
    expect send("desk", "ON north -36.8 145.1 0.5") == "OK"
    expect send("desk", "LOOKOUTS").lines()[2] == "LOOKOUT north -36.80000 145.10000 0.5"
    expect send("desk", "REPORT").ends_with("\n  ASK north bearing=180 distance=11.1km")

    expect send("desk", "OFF north") == "OK"
    expect send("desk", "OFF north") == "ERR missing lookout north"
    expect send("desk", "REPORT").ends_with("UNSETTLED no other lookout on duty is within sight")
  })
}

// ## Bearings that are too old to cross with an answer

test "after an answer that comes too late, ASK names the lookouts whose fresh bearings settle it" {
  with_server(() => {
    sight(set_a, "14:00", from: [:ida])
    sight(set_a, "14:01", from: [:hope])
    sight(set_a, "14:32", from: [:camel])
    expect asks() == ["{ask_camel} again=hope,ida"]

    sight(set_a, "14:35", from: [:ida, :hope])
    expect outline() == "{fire_a}, FROM 4, FROM 5, FROM 3, ALSO 2, ALSO 1"
  })
}

test "a bearing is too old once any sighting is more than 30 minutes later" {
  (clock, ending) = each(("14:31", " again=ida"), ("14:30", ""))
  with_server(() => {
    sight(set_a, "14:00", from: [:ida])
    sight(set_a, "14:01", from: [:hope])
    sight("-/-/90", clock)
    expect asks() == ["{ask_camel}{ending}"]
  })
}

// ## A lookout who has another fire in line

test "a lookout who has already given a fire's bearing is passed over for one who can settle it" {
  with_server(() => {
    expect send("desk", "ON alex -36.92 145.38 1") == "OK"
    sight_two_in_line()
    for request in ["REPORT", "TRAILS"] {
      expect asks(request) == ["  ASK alex bearing=273 distance=40.2km"]
    }

    expect send("desk", "SIGHT alex -36.92 145.38 273 1 2027-01-07T03:05:00Z") == "OK 6"
    expect outline().count("FIRE confident") == 2
  })
}

test "if there's nobody else, ASK has the lines on which the lookout gave that bearing" {
  ask = "  ASK camel bearing=270 distance=37.4km"
  with_server(() => {
    sight_two_in_line()
    expect asks() == ["{ask} given=3"]
    sight(set_a, "14:05", from: [:camel])
    expect asks() == ["{ask} given=6"] and asks("TRAILS") == ["{ask} given=6"]

    sight(set_a, "15:00")
    expect asks() == ["{ask} again=hope,ida given=6,9"]
    expect asks("TRAILS") == ["{ask} again=hope,ida given=6"]
  })
}
