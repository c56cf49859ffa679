// Helpers for tests, which read a report back from its text, as the duty officer has to.
import time
import ./earth { Degrees, Position }
import ./sighting { Entry, Sighting }

// A FROM, ALSO or UNMATCHED line, with its repeats looked up in the list.
pub data Row { latest: Entry, repeats: List<Entry> }

pub data PrintedFire {
  is_confident: Bool,
  position: Position,
  long_error: Int,
  from: List<Row> = [],
  also: List<Row> = [],
  doubts: List<Text> = [],
  rivals: List<Position> = [],
  burns: List<(Text, Text)> = [],  // Each burn's name, and the word after it.
  has_advice: Bool = false,
  asked: Text? = none,
  ask_ending: Text? = none,  // What an ASK line has after its distance.
}

pub data Printed { fires: List<PrintedFire> = [], unmatched: List<Row> = [] }

pub fn Row.entries(self) -> List<Entry> { [@latest] + @repeats }
pub fn Row.sightings(self) -> List<Sighting> { @entries().map(entry => entry.sighting) }

pub fn PrintedFire.entries(self) -> List<Entry> { (@from + @also).flat_map(row => row.entries()) }
pub fn PrintedFire.sightings(self) -> List<Sighting> { @entries().map(entry => entry.sighting) }

// Fails the test if a line is out of place, or doesn't match the sighting whose id it has.
pub fn read_report(reply: Str, entries: [Entry]) -> Printed {
  lines = reply.lines()
  expect lines[0] == "OK {lines.size - 1}"

  var report = Printed {}
  for line in lines[1..] {
    words = line.words().list()
    match words {
      ["FIRE", verdict, north, east, error, _] => {
        expect report.unmatched.is_empty() and verdict is "confident" | "doubtful"
        report.fires.push(PrintedFire {
          is_confident: verdict == "confident",
          position: position(north, east),
          long_error: whole(error.trim_prefix("error=").cut('x').0),
        })
      }
      ["UNMATCHED", ..] => report.unmatched.push(read_row(words[1..], entries))
      ["BURN", _, word] if not report.unmatched.is_empty() => expect word == "possible"
      else => {
        expect report.unmatched.is_empty()
        last = report.fires.size - 1
        report.fires[last].add_line(words, entries)
      }
    }
  }

  report
}

fn PrintedFire.add_line(edit self, words: [Str], entries: [Entry]) {
  match words {
    ["FROM", ..] => @from.push(read_row(words[1..], entries))
    ["ALSO", ..] => @also.push(read_row(words[1..], entries))
    ["DOUBT", name, ..] => @doubts.push(name.trim_suffix(":"))
    ["OR", north, east, ..] => @rivals.push(position(north, east))
    ["BURN", name, word] => @burns.push((name, word))
    ["ASK", name, _, _, ..] => {
      @has_advice = true
      @asked = name
      @ask_ending = words[4..].join(" ")
    }
    ["UNSETTLED", ..] => {
      expect words.last() == "sight"
      @has_advice = true
    }
    else => panic("no such line is in README.md")
  }
}

fn read_row(words: [Str], entries: [Entry]) -> Row {
  latest = entry_numbered(words[0], entries)
  sighting = latest.sighting
  expect words[1] == sighting.lookout
  expect (decimal(words[2]) - sighting.position.latitude).abs() < 0.000_006
  expect (decimal(words[3]) - sighting.position.longitude).abs() < 0.000_006
  expect decimal(words[4]) == degrees(sighting.bearing)
  expect decimal(words[5]) == degrees(sighting.accuracy)
  expect time.parse(words[6]) == sighting.seen

  ids = words[7..].flat_map(word => word.trim_prefix("repeats=").split(',').list())
  Row { latest, repeats: ids.map(id => entry_numbered(id, entries)) }
}

fn entry_numbered(word: Str, entries: [Entry]) -> Entry {
  id = whole(word)
  entries.first_where(entry => Int(entry.id) == id) else panic("the report made up an id")
}

fn position(north: Str, east: Str) -> Position {
  Position { latitude: decimal(north), longitude: decimal(east) }
}

pub fn whole(word: Str) -> Int { word.to_int() else panic("it's a whole number") }
fn decimal(word: Str) -> F64 { word.to_float() else panic("it's a number") }
pub fn degrees(angle: Degrees) -> F64 { F64(angle.units) / 100.0 }
pub fn utc(moment: Moment) -> Text { "{moment}".replace(".000Z", "Z") }
