// A valid SIGHT line with one word replaced.
fn sight_with(at: Int, word: Str) -> Text {
  var words: List<Text> = ["SIGHT", "ida", "-36.8", "144.7", "45", "1", "2020-01-07T14:05:00+11:00"]
  words[at] = word
  words.join(" ")
}

test "case and spacing don't matter, 360 is north, and a time keeps its offset" {
  request = parse(" sight  Mt-Ida -36.8 144.7 360 1.256 2020-01-07T14:05:00+11:00\r")
  :command(:sight(sighting)) = request else panic("that's a sighting")
  expect sighting.lookout == "mt-ida" and "{sighting.position}" == "-36.80000 144.70000"
  expect sighting.bearing == 0 and sighting.accuracy == 1.26
  expect sighting.seen == time.parse("2020-01-07T03:05:00Z")
}

test "a field that's out of range is named" {
  expect parse(sight_with(1, "a/b")) fails :bad(:label)
  expect parse(sight_with(2, "144.7")) fails :bad(:latitude)
  expect parse(sight_with(3, "180.1")) fails :bad(:longitude)
  expect parse(sight_with(4, each("-1", "360.1"))) fails :bad(:bearing)
  expect parse(sight_with(5, each("0", "30.1"))) fails :bad(:accuracy)
  expect parse(sight_with(6, "2020-01-07T14:05:00")) fails :bad(:time)
}

test "a number has to be finite" {
  expect parse(sight_with(each(2..6), each("nan", "inf", "-inf", "1e999", "x"))) fails :bad(_)
}

expect parse("SIGHT ida") fails :usage(_)
expect parse("CLEAR") fails :usage(_)
expect parse("CLEAR 1 two") fails :bad(:id)
expect parse("HELLO") fails :unknown

test "no word in any field panics" (word: Text) {
  for at in 0..7 {
    _ = parse(sight_with(at, word)) catch _ {}
  }
}

test "a burn needs some area and some time" {
  (dawn, dusk) = ("2020-01-07T06:00:00+11:00", "2020-01-07T20:00:00+11:00")
  expect parse("BURN b -37 145 {each("0", "20001", "1.5")} {dawn} {dusk}") fails :bad(:radius)
  expect parse("BURN b -37 145 500 {each(dawn, dusk)} {dawn}") fails :bad(:hours)
}

test "a magnetic bearing is turned into a true one, or refused if the declination isn't known" {
  expect parse(sight_with(4, "355M"), 11.5) == parse(sight_with(4, "6.5"))
  expect parse(sight_with(4, "1m"), -1.5) == parse(sight_with(4, "359.5"))
  expect parse(sight_with(4, "355"), 11.5) == parse(sight_with(4, "355"))
  expect parse(sight_with(4, "355M")) fails :magnetic
}

test "a round is a whole number of minutes from 1 to 30, and 10 by default" {
  expect parse("trails") == :query(:trails(10))
  for minutes in 1..=30 { expect parse("TRAILS {minutes}") == :query(:trails(minutes)) }

  expect parse("TRAILS {each("0", "31", "-1", "2.5", "1e1", "ten", "9".repeat(30))}") fails :bad(
    :minutes
  )
  expect parse("TRAILS 5 minutes") fails :usage(_)
}
