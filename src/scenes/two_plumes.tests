// Two close plumes that the lookouts told apart, and later looks at just one of them.
import server/scenarios
import ../main { with_server }
import ./desk { fire_a, outline, send, set_a, set_b, set_e, sight, stubble, trail_outline }

with scenarios

test "two close plumes that the lookouts told apart stay two fires" {
  with_server(() => {
    sight(set_a, "14:00")
    sight("39.8/322.2/-", "14:01")
    expect outline()
      == "{fire_a}, FROM 1, FROM 2, FROM 3, "
        + "FIRE doubtful -36.90012 145.10357 error=344x276m axis=177, FROM 4, FROM 5, "
        + "DOUBT unchecked, ASK camel"
  })
}

test "different bearings on one smoke are two fires if they're less than 2 minutes apart" {
  (clock, places, repeats) = each(
    ("14:01", "-36.90007 145.10018, -36.89972 145.10018", ""),
    ("14:02", "-36.89984 145.10036", "FROM 4 repeats=1, FROM 5 repeats=2, FROM 6 repeats=3"),
  )
  with_server(() => {
    sight(set_a, "14:00")
    sight("38.9/321.3/270.1", clock)
    fires = outline().split_text("FIRE ").list()[1..]
    expect fires.all(fire => fire.starts_with("confident "))
    expect fires.map(fire => fire.words().list()[1..3].join(" ")).join(", ") == places
    expect outline().ends_with(repeats)
  })
}

test "a repeat of a burn's smoke doesn't swallow the wildfire that was sighted just after it" {
  with_server(() => {
    hours = "2027-01-07T09:00:00+11:00 2027-01-07T17:00:00+11:00"
    expect send("desk", "BURN stubble -36.90 145.10 200 {hours}") == "OK"
    sight(set_a, "14:00", accuracy: 2)
    sight(set_e, "14:01", accuracy: 2)
    sight(set_a, "14:10", accuracy: 2)
    expect outline()
      == "FIRE confident -36.89996 145.10000 error=558x552m axis=179, "
        + "FROM 7 repeats=1, FROM 8 repeats=2, FROM 9 repeats=3, BURN stubble likely, "
        + "FIRE confident -36.89100 145.10000 error=598x563m axis=172, FROM 4, FROM 5, FROM 6"
  })
}

test "a fire that's sighted again an hour later takes in its own duplicate, and not its neighbour" {
  with_server(() => {
    sight(set_a, "14:00", accuracy: 2)
    sight(set_e, "14:01", accuracy: 2)
    sight(set_e, "15:00")
    expect outline()
      == "FIRE confident -36.89100 145.10000 error=299x282m axis=172, "
        + "FROM 7, FROM 8, FROM 9, ALSO 4, ALSO 5, ALSO 6, "
        + "FIRE confident -36.89996 145.10000 error=558x552m axis=179, FROM 1, FROM 2, FROM 3"
  })
}

test "a wildfire stays on the report when the burn beside it is sighted again" {
  (accuracy, wildfire, place) = each(
    (2, "35.5/318.7/269.8", "-36.89927 145.08961"),
    (5, "31/315.5/269.5", "-36.89889 145.07586"),
  )
  with_server(() => {
    expect send("desk", stubble) == "OK"
    sight(set_a, "14:00", accuracy)
    sight(wildfire, "14:00", accuracy)
    sight(set_a, "14:20", accuracy, from: [:camel])
    sight(set_a, "14:40", accuracy)

    [_, burn, other] = outline().split_text("FIRE ").list() else panic("there are two fires")
    expect burn.starts_with("confident ") and burn.contains("BURN stubble likely")
    expect other.starts_with("confident {place} ") and other.contains("FROM 4, FROM 5")
    expect not other.contains("likely")
  })
}

test "a rougher second look at one fire leaves it and its neighbour as they were" {
  (clock, accuracy) = (each("14:01", "14:15", "14:30"), each(2, 5))
  with_server(() => {
    sight(set_a, "14:00")
    sight("-/324.4/274.5", "14:00")
    before = outline()
    expect before.starts_with(
      "{fire_a}, FROM 1, FROM 2, FROM 3, FIRE doubtful -36.88370 145.09639 "
    )

    sight(set_a, clock, accuracy, from: [:ida])
    expect outline() == "{before}, UNMATCHED 6"
  })
}

test "plumes that a lookout told apart across the end of a round are two trails" {
  (clock, ending) =
    each(("14:11", "TRAIL age=1min unknown, FIRE confident"), ("14:12", "WAS ids=1,2,3"))
  with_server(() => {
    sight(set_a, "14:00", from: [:ida, :hope])
    sight(set_a, "14:10", from: [:camel])
    sight(set_b, clock)
    expect trail_outline() == "TRAIL age=0min unknown, FIRE confident, {ending}"
  })
}
