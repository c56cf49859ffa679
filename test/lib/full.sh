# For the scripts that fill the built server's lists. Each has a server of its own, so its sightings
# count from 1.
. "$(dirname "${BASH_SOURCE[0]}")/server.sh"

# Functions for the awk programs that write requests.
helpers='
# A random position in the district.
function spot() { return (-37 + rand() / 2) " " (145 + rand() / 2) }

# The time so many minutes into 2020, up to the end of February.
function at(minutes,   day) {
  day = int(minutes / 1440)
  return sprintf("2020-%02d-%02dT%02d:%02d:00Z", day < 31 ? 1 : 2, 1 + day % 31, minutes / 60 % 24, minutes % 60)
}

# Bearings on one smoke from two posts. Eight trucks take turns, since each may only send 250.
function two_post_round(number, minutes) {
  print "SIGHT truck-" 2 * number % 8, "-37 145.2 321.2 1", at(minutes)
  print "SIGHT truck-" (2 * number + 1) % 8, "-37 145 38.8 1", at(minutes)
}
'

# Sends the lines that the awk program $2 prints, and fails unless $1 of them are accepted.
send_lines() {
  awk "$helpers $2" >&3 &
  [ "$(timeout 200 head -n "$1" <&3 | grep -c '^OK')" = "$1" ] || fail 'a line was refused'
}

# Starts the server with no room for another burn or lookout.
start_full_server() {
  start_server
  send_lines 2200 'BEGIN {
    srand(2)
    for (n = 0; n < 200; n++) print "ON truck-" n, spot(), (n % 2 ? 0.1 : 30)
    for (n = 0; n < 2000; n++) {
      print "BURN block-" n, spot(), 20000, "2020-01-07T00:00:00Z 2020-01-07T08:00:00Z"
    }
  }'
}

# Saves a listing in report.txt, and fails unless it shows each id from $1 to $2 once.
read_report() {
  read -r -t 60 status count <&3
  [ "$status" = OK ] || fail "the report was $status $count"
  timeout 20 head -n "$count" <&3 > report.txt
  awk '$1 == "FROM" || $1 == "ALSO" || $1 == "UNMATCHED" {
    print $2
    if (sub(/^repeats=/, "", $NF)) { gsub(/,/, "\n", $NF); print $NF }
  }
  $1 == "WAS" { sub(/^ids=/, "", $NF); gsub(/,/, "\n", $NF); print $NF }' report.txt | sort -n > shown.txt
  seq "$1" "$2" | cmp - shown.txt || fail "the report doesn't show each sighting once"
}

# Fails unless $1 lines of report.txt match the pattern $2.
expect_count() {
  found=$(grep -c "$2" report.txt || true)
  [ "$found" = "$1" ] || fail "expected $1 lines like '$2', but got $found"
}

# Clears the list, and fails unless it had $1 sightings.
clear_list() { ask 'CLEAR BEFORE 2021-01-01T00:00:00Z' "OK $1 cleared"; }
