#!/bin/bash
# Fills the list with a costly mix of sharp and rough bearings. REPORT and TRAILS still show each
# sighting once, and a lookout is heard while each is worked out.
. "$(dirname "$0")/lib/full.sh"

start_full_server
connect 4
send_lines 2000 'BEGIN {
  srand(1)
  for (n = 0; n < 2000; n++) {
    print "SIGHT truck-" n % 200, spot(), rand() * 360, (n % 2 ? 0.1 : 30), "2020-01-07T03:00:00Z"
  }
}'

truck=0
for request in REPORT TRAILS; do
  echo "$request" >&3
  sleep 0.1
  ask "OFF truck-$((truck++))" OK 4
  if read -r -t 0 <&3; then fail "the lookout had to wait for $request"; fi

  read_report 1 2000
done

clear_list 2000
stop_server
