import ./audit { audit }
import ./muddle { Muddle }

fn report_on(day: Muddle, register: [Burn]) -> Text {
  report(picture.build(day.entries()), muddle.roster(), register)
}

test "a printed report keeps the rules" (day: Muddle) {
  _ = audit(report_on(day, day.register()), day.entries(), day.register())
}

test "printed reports on busy days keep the rules, and have every kind of line" {
  kinds: List<Text> = [
    "FIRE confident", "  ALSO", "repeats=", "DOUBT parallel", "DOUBT unchecked", "DOUBT vague",
    "DOUBT contested", " burn=", " likely", " possible", " out-of-hours", "  ASK", "UNMATCHED",
  ]
  replies = List.filled_by(1_000, seed => {
    day = muddle.busy(seed)
    reply = report_on(day, day.register())
    _ = audit(reply, day.entries(), day.register())
    reply
  })

  expect kinds.filter(kind => replies.count(reply => reply.contains(kind)) < 10) == []
}
