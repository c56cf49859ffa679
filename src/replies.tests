import ./audit { audit }
import ./muddle { Muddle }

fn report_on(day: Muddle, register: [Burn]) -> Text {
  report(day.entries(), muddle.roster(), register)
}

test "a printed report keeps the rules" (day: Muddle) {
  _ = audit(report_on(day, day.register()), day.entries(), day.register())
}

test "printed reports on busy days keep the rules, and have every kind of line" {
  kinds: List<Text> = [
    "FIRE confident", "  ALSO", "repeats=", "DOUBT parallel", "DOUBT unchecked", "DOUBT vague",
    "DOUBT contested", " burn=", " likely", " possible", " out-of-hours", "  ASK", "UNMATCHED",
  ]
  replies = List.filled_by(1_000, seed => {
    day = muddle.busy(seed)
    reply = report_on(day, day.register())
    _ = audit(reply, day.entries(), day.register())
    reply
  })

  expect kinds.filter(kind => replies.count(reply => reply.contains(kind)) < 10) == []
}

// The report's lines, without what it says about burns.
fn without_burns(reply: Str) -> Text {
  lines = reply.lines()[1..].filter(line => not line.starts_with("  BURN "))
  lines.map(line => line.cut_text(" burn=").0).join("\n")
}

test "burns add notes to a report, and change nothing else in it" (drawn: Muddle, seed: Int) {
  for day in [drawn, muddle.busy(seed)] {
    expect without_burns(report_on(day, day.register()))
      == report_on(day, []).lines()[1..].join("\n")
  }
}
