#!/bin/bash
# Fills every list of the built server, with a costly mix of sharp and rough bearings. Checks that
# REPORT and TRAILS still show each sighting once, and that a lookout is heard while each is worked
# out. Then fills the list again with 1,000 hourly rounds on one smoke, and with 999 rounds that a
# third tower misses after the first. Last, 330 pairs of plumes each get a rough second look.
. "$(dirname "$0")/lib/server.sh"

# Saves the report in report.txt, and fails unless it shows each id from $1 to $2 once.
read_report() {
  read -r -t 60 status count <&3
  [ "$status" = OK ] || fail "the report was $status $count"
  timeout 20 head -n "$count" <&3 > report.txt
  awk '$1 == "FROM" || $1 == "ALSO" || $1 == "UNMATCHED" {
    print $2
    if (sub(/^repeats=/, "", $NF)) { gsub(/,/, "\n", $NF); print $NF }
  }
  $1 == "WAS" { sub(/^ids=/, "", $NF); gsub(/,/, "\n", $NF); print $NF }' report.txt | sort -n > shown.txt
  seq "$1" "$2" | cmp - shown.txt || fail "the report doesn't show each sighting once"
}

start_server
connect 4

awk 'function spot() { return (-37 + rand() / 2) " " (145 + rand() / 2) }
BEGIN {
  srand(1)
  for (n = 0; n < 2000; n++) {
    print "SIGHT truck-" n % 200, spot(), rand() * 360, (n % 2 ? 0.1 : 30), "2020-01-07T03:00:00Z"
    print "BURN block-" n, spot(), 20000, "2020-01-07T00:00:00Z 2020-01-07T08:00:00Z"
  }
}' >&3 &
[ "$(timeout 200 head -n 4000 <&3 | grep -c '^OK')" = 4000 ] || fail 'a line was refused'

truck=0
for request in REPORT TRAILS; do
  echo "$request" >&3
  sleep 0.1
  echo "OFF truck-$((truck++))" >&4
  read -r -t 20 reply <&4
  [ "$reply" = OK ] || fail "the lookout got $reply"
  if read -r -t 0 <&3; then fail "the lookout had to wait for $request"; fi

  read_report 1 2000
done

echo 'CLEAR BEFORE 2021-01-01T00:00:00Z' >&3
read -r -t 20 _ <&3
awk 'BEGIN {
  for (n = 0; n < 2000; n++) {
    hour = int(n / 2)
    seen = sprintf("2020-%02d-%02dT%02d:00:00Z", 1 + hour / 672, 1 + hour / 24 % 28, hour % 24)
    print "SIGHT truck-" n % 8, (n % 2 ? "-37 145 38.8" : "-37 145.2 321.2"), 1, seen
  }
}' >&3 &
[ "$(timeout 200 head -n 2000 <&3 | grep -c '^OK')" = 2000 ] || fail 'a round was refused'
echo REPORT >&3
read_report 2001 4000
[ "$(grep -c '^FIRE' report.txt) $(grep -c '^  ALSO' report.txt)" = '1 1998' ] \
  || fail "the rounds aren't all under one fire"

seq 2001 4000 | awk '{ print "NAME spot-" $1, $1 }' >&3 &
[ "$(timeout 200 head -n 2000 <&3 | grep -c '^OK')" = 2000 ] || fail 'a name was refused'
echo TRAILS >&3
read_report 2001 4000

# The rounds skip the last three days of January, which ends the first trail at sighting 3344.
[ "$(grep -c '^TRAIL' report.txt) $(grep -c '^  WAS' report.txt)" = '2 998' ] \
  || fail "each month's rounds aren't one trail"
{ seq -s , -f 'spot-%g' 3345 4000; seq -s , -f 'spot-%g' 2001 3344; } > names.txt
sed -n 's/.* names=//p' report.txt | cmp - names.txt || fail "the trails don't have their names"

echo 'CLEAR BEFORE 2021-01-01T00:00:00Z' >&3
read -r -t 20 _ <&3
awk 'BEGIN {
  print "SIGHT camel -36.9 145.35 270 1 2020-01-01T00:00:00Z"
  for (n = 0; n < 1998; n++) {
    minute = int(n / 2) * 15
    seen = sprintf("2020-01-%02dT%02d:%02d:00Z", 1 + minute / 1440, minute / 60 % 24, minute % 60)
    print "SIGHT truck-" n % 8, (n % 2 ? "-37 145 38.8" : "-37 145.2 321.2"), 1, seen
  }
}' >&3 &
[ "$(timeout 200 head -n 1999 <&3 | grep -c '^OK')" = 1999 ] || fail 'a round was refused'
echo TRAILS >&3
read_report 4001 5999
[ "$(grep -c '^TRAIL' report.txt) $(grep -c ' confident ' report.txt)" = '1 7' ] \
  || fail "the first round doesn't confirm just the six in the next 90 minutes"

echo 'CLEAR BEFORE 2021-01-01T00:00:00Z' >&3
read -r -t 20 _ <&3
awk 'BEGIN {
  for (n = 0; n < 330; n++) {
    west = 115 + 2 * (n % 20)
    south = -37 + 2 * int(n / 20)
    sight("ida", 0, 0, 38.8, 1, "00")
    sight("hope", 0, 0.2, 321.2, 1, "00")
    sight("camel", 0.1, 0.35, 270, 1, "00")
    sight("hope", 0, 0.2, 324.4, 1, "00")
    sight("camel", 0.1, 0.35, 274.5, 1, "00")
    sight("ida", 0, 0, 38.8, 2, "15")
  }
}
function sight(name, north, east, bearing, accuracy, minute) {
  stretch = cos(37 * 0.0174533) / cos(south * 0.0174533)
  printf "SIGHT %s-%d %.5f %.5f %s %s 2020-01-07T03:%s:00Z\n",
    name, n % 60, south + north, west + east * stretch, bearing, accuracy, minute
}' >&3 &
[ "$(timeout 200 head -n 1980 <&3 | grep -c '^OK')" = 1980 ] || fail 'a sweep was refused'
echo REPORT >&3
read_report 6000 7979
[ "$(grep -c '^FIRE confident' report.txt) $(grep -c '^UNMATCHED.* ida-' report.txt)" = '330 330' ] \
  || fail "a second look has upset a fire"

stop_server
