import ./district {
  km, listed, looks, noon, sees, sighted, smoke, sure, three_towers, two_towers, unchecked,
}
import ./picture

fn fire_of(sightings: [Sighting]) -> Fire { picture.build(listed(sightings)).fires[0] }

// It's confident if all three lookouts saw it, at noon and in the next two minutes.
fn fire_seen_by(count: Size) -> Fire {
  fire_of(List.filled_by(count, at => three_towers[at].sees(smoke, 1m * at)))
}

fn burn_at(centre: Position, radius: Radius = 500, name: Name = "stubble") -> Burn {
  Burn { name, centre, radius, starts: noon, ends: noon + 2m }
}

test "a confident fire inside a burn is likely that burn, and a doubtful one only possibly" {
  expect burn_at(smoke).likeness(fire_seen_by(3)) == :likely
  expect burn_at(smoke).likeness(fire_seen_by(2)) == :possible
}

test "a fire just outside a burn is possibly that burn, and one well outside isn't" {
  expect burn_at(km(10.6, 15.0)).likeness(fire_seen_by(3)) == :possible
  expect burn_at(km(11.5, 15.0)).likeness(fire_seen_by(3)) is none
}

test "smoke before or after a burn's hours is flagged" {
  burn =
    each(Burn { ..burn_at(smoke), starts: noon + 1s }, Burn { ..burn_at(smoke), ends: noon + 1m })
  expect burn.likeness(fire_seen_by(3)) == :out_of_hours
}

test "the three nearest burns are noted" {
  register = [4, 1, 3, 2].map(n => burn_at(km(10.0, 15.0 + F64(n)), 5_000, "block-{n}"))
  expect notes_on_fire(register, fire_seen_by(3)).map(note => note.burn)
    == ["block-1", "block-2", "block-3"]
}

test "a lone bearing notes the burns that are ahead of it, in sight and in their hours" {
  track = picture.build(listed([looks("ida", km(0.0, 0.0), 0)])).unmatched[0]
  register = [
    burn_at(km(0.6, 10.0), name: "ahead"),
    burn_at(km(0.0, -0.2), name: "around"),
    burn_at(km(1.5, 10.0), name: "aside"),
    burn_at(km(0.0, -1.0), name: "behind"),
    burn_at(km(0.0, 90.0), name: "far"),
    Burn { ..burn_at(km(0.0, 10.0), name: "later"), starts: noon + 1m },
  ]
  expect notes_on_bearing(register, track).map(note => note.burn) == ["around", "ahead"]
}

test "a rival place names the burn that it's in, during that burn's hours" {
  rival = km(14.0, 25.0)
  fire = fire_seen_by(2)
  expect burn_at_rival([burn_at(rival)], fire, rival.place()) == "stubble"
  others = [burn_at(smoke), Burn { ..burn_at(rival), starts: noon + 1s }]
  expect burn_at_rival(others, fire, rival.place()) is none
}

test "a duplicate's sightings and their repeats count toward a burn's hours" {
  sightings =
    sighted(smoke, -70m, from: two_towers) + sighted(smoke, -1h, from: two_towers) + sighted(smoke)
  [fire] = picture.build(listed(sightings)).fires else panic("it's one fire")
  in_time = Burn { ..burn_at(smoke), starts: noon - 70m }
  too_late = Burn { ..in_time, starts: noon - 69m }
  expect in_time.likeness(fire) == :likely and too_late.likeness(fire) == :out_of_hours
  expect burn_at_rival([in_time], fire, smoke.place()) == "stubble"
  expect burn_at_rival([too_late], fire, smoke.place()) is none
}

test "a bearing from inside a burn points at it, and one from just outside has to face it" {
  crew = km(10.0, 14.0)
  sightings = sighted(smoke, from: two_towers) + [sees("c", crew, smoke)]
  fire = fire_of(sightings)
  expect burn_at(km(10.0, 13.0), 3_000).likeness(fire) == :likely

  behind = burn_at(km(10.0, 13.0), 990)
  expect not behind.is_pointed_at_by(looks("c", crew, 0, 30))
  expect behind.is_pointed_at_by(looks("c", crew, 100))
  expect not behind.is_pointed_at_by(looks("c", crew, 96))
}

// ## Burns and trails

test "a burn that's likely for the whole trail comes before nearer ones that began too late" {
  late = [1, 2, 3].map(n => burn_at(km(10.0, 15.0 + F64(n)), 5_000, "late-{n}"))
  register = late + [Burn { ..burn_at(km(10.0, 19.0), 5_000, "all-day"), starts: noon - 1h }]
  notes = notes_on_fire(register, fire_of(sure(0.0, 0m)), [fire_of(sure(0.0, -1h))])
  expect notes.map(note => "{note.burn} {note.likeness.word}")
    == ["all-day likely", "late-1 possible", "late-2 possible"]
}

test "a fire has escaped once it's outside the circle by more than its long error" {
  trail = [fire_of(sure(0.0, 0m)), fire_of(sure(1.0, 3h))]
  clearance = smoke.place().distance_to(trail[1].fix.place) - trail[1].fix.precision.long_error()
  radius = clearance.floor().to_int(1, 1_000) else panic("it's about 700 m")
  expect escaped([burn_at(smoke, radius)], trail) == ["stubble"]
  expect escaped([burn_at(smoke, radius + 1)], trail) == []
}

test "a doubtful fire neither makes an escape nor undoes one" {
  register = [burn_at(smoke)]
  expect escaped(register, [fire_of(unchecked(0.0, 0m)), fire_of(sure(2.0, 1h))]) == []
  expect escaped(register, [fire_of(sure(0.0, 0m)), fire_of(unchecked(2.0, 1h))]) == []

  escape = [fire_of(sure(0.0, 0m)), fire_of(sure(2.0, 1h))]
  expect escaped(register, escape[..] + [fire_of(unchecked(0.0, 2h))]) == ["stubble"]
  expect escaped(register, escape[..] + [fire_of(sure(0.0, 2h))]) == []
}

test "one and the same fire has to be inside both the circle and the hours" {
  (time, is_in_hours) = each((-1us, false), (0m, true), (2m, true), (2m + 1us, false))
  trail = [fire_of(sure(0.0, time)), fire_of(sure(2.0, 1h))]
  expect escaped([burn_at(smoke)], trail).size == if is_in_hours { 1 } else { 0 }
  expect escaped([burn_at(smoke)], [fire_of(sure(0.0, -1h)), fire_of(sure(2.0, 0m))]) == []
}

test "every burn that was escaped is named, alphabetically" {
  register = [4, 10, 3, 2].map(n => burn_at(smoke, name: "block-{n}"))
  expect escaped(register, [fire_of(sure(0.0, 0m)), fire_of(sure(2.0, 1h))])
    == ["block-10", "block-2", "block-3", "block-4"]
}
