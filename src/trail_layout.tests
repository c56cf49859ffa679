import ./district { km, noon }
import ./muddle { Muddle }
import ./replies
import ./retrace
import ./earth

fn checked_trails(lists: Lists, minutes: Minutes) -> Text {
  reply = replies.trails(lists, minutes)
  expect reply == retrace.trails(lists, minutes)
  reply
}

test "TRAILS replies as the model does" (drawn: Muddle, seed: Int, minutes: Minutes) {
  for day in [drawn, muddle.busy(seed)] {
    for length in [minutes, 1, 30] { _ = checked_trails(day.lists(), length) }
  }
}

test "on windy days, TRAILS replies as the model does, and has every kind of line" {
  kinds: List<Text> = [
    " heading=", " still", " unknown", " names=", " again=", " likely", " possible", "  ESCAPED",
    "  CONFIRMED", "  WAS", "UNMATCHED",
  ]
  all = List.filled_by(100, seed => {
    day = district.windy_day(seed, F64(seed % 4))
    register = List.filled_by(day.fires.size, at => {
      Burn {
        name: "block-{at}",
        centre: day.fires[at],
        radius: 500 * (at + 1),
        starts: noon + 5m * (at % 2),
        ends: noon + 1h * (at + 1),
      }
    })

    names = Map.of(day.entries[..9], entry => (entry.id, Name("n{10 - Int(entry.id)}")))
    lists = Lists { entries: day.entries, roster: muddle.roster(), register, names }
    checked_trails(lists, [10, 3, 17][seed % 3])
  })

  expect kinds.filter(kind => all.count(reply => reply.contains(kind)) < 10) == []
}

test "five fires that run at 3 km/h for two hours are mostly one trail each, heading north" {
  var trail_count = 0, whole = 0, headings = 0, northerly = 0
  for seed in 0..100 {
    day = district.windy_day(seed, 3.0)
    for trail in trails.follow(day.entries, 10).trails {
      trail_count += 1
      if trail.fires.size == 9 { whole += 1 }
      if motion.of_trail(trail) is :moving(heading, _) {
        headings += 1
        if earth.angle_between(heading, 0) <= 30 { northerly += 1 }
      }
    }
  }

  expect 500 <= trail_count <= 525 and whole >= 475
  expect headings >= 450 and northerly * 50 >= headings * 49
}
